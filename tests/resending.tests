import doodles { PacketSize }
import ./crossing
import ./hosts { Host, Packet, Pair, Setup, noisy_sticker }

fn new_links(max_packet: PacketSize) -> Pair {
  Pair.new([], [], Setup { width: 640, height: 480, max_packet })
}

// At each contact, both try again, each makes one packet, and then both packets arrive.
fn Pair.catch_up_in_short_contacts(edit self) {
  for _ in 0..1000 {
    if @is_in_step() { return }
    @try_again()
    (from_ship, from_home) = (@ship.send(), @home.send())
    if from_ship is some(packet) { _ = @home.receive(packet) }
    if from_home is some(packet) { _ = @ship.receive(packet) }
  }

  fail hosts.NotInStep {}
}

test "trying again doesn't resend a small picture while a large one comes the other way" {
  (max_packet, small, large, limit) = each((65_535, 120, 512, 130_000), (340, 7, 128, 25_000))
  var pair = new_links(max_packet)
  _ = pair.ship.draw(noisy_sticker(1, u16(small)))
  _ = pair.home.draw(noisy_sticker(2, u16(large)))
  pair.catch_up_in_short_contacts()
  expect pair.ship.bytes_sent <= limit
  expect pair.settle() succeeds
}

test "trying again doesn't resend the parts of a picture that have arrived" {
  (max_packet, side, limit) = each((340, 128, 100_000), (65_535, 512, 1_300_000))
  var pair = new_links(max_packet)
  _ = pair.home.draw(noisy_sticker(2, u16(side)))
  pair.catch_up_in_short_contacts()
  expect pair.home.bytes_sent <= limit
  expect pair.settle() succeeds
}

test "no picture is paid for twice" (seed: u32) { expect crossing.play(seed) succeeds }

// Tries again many times, with one packet each time. All but the last are lost.
fn Host.last_of_tries(edit self, tries: Int) -> Packet {
  for _ in 1..tries {
    @link.try_again()
    _ = @send()
  }

  @link.try_again()
  @send() else panic("a try sends a packet")
}

fn Pair.take_turns(edit self, turns: Int) {
  for _ in 0..turns {
    if @ship.send() is some(packet) { _ = @home.receive(packet) }
    if @home.send() is some(packet) { _ = @ship.receive(packet) }
  }
}

test "a late packet from before a restart doesn't make a large mark start again" {
  (tries, turns) = each((300, 200), (150, 100))
  var pair = new_links(340)
  _ = pair.settle()
  held = pair.ship.last_of_tries(tries)
  pair.ship.restart([])
  _ = pair.settle()
  _ = pair.ship.draw(noisy_sticker(1))
  pair.take_turns(turns)
  _ = pair.home.receive(held)
  expect not pair.home.is_in_step()
  pair.try_again()
  expect pair.settle().bytes <= 85_000
}

// For one of these counts, nothing in the packet shows that it's late.
test "nor does one from before both sides restarted" {
  var pair = new_links(340)
  _ = pair.ship.receive(pair.home.last_of_tries(each(1..10)))
  held = pair.ship.last_of_tries(300)
  pair = new_links(340)
  _ = pair.settle()
  _ = pair.ship.draw(noisy_sticker(1))
  pair.take_turns(200)
  _ = pair.home.receive(held)
  pair.try_again()
  expect pair.settle().bytes <= 85_000
}

test "a late request from before a restart doesn't have a picture sent again" {
  var pair = new_links(340)
  _ = pair.settle()
  _ = pair.home.last_of_tries(300)
  pair.home.bytes_sent = 0
  _ = pair.ship.draw(noisy_sticker(1))
  pair.home.receive_all(pair.ship.send_all())
  held = pair.home.last_of_tries(1)
  pair.home.restart([])
  pair.take_turns(200)
  _ = pair.ship.receive(held)
  expect pair.settle().bytes <= 85_000
}

test "a side that restarts while it sends a picture only sends the rest" {
  var pair = new_links(340)
  _ = pair.settle()
  _ = pair.ship.draw(noisy_sticker(1))
  pair.take_turns(each(50, 200))
  pair.ship.restart(pair.ship.drawing.history())
  expect pair.settle().bytes <= 85_000
}
