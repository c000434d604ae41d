import doodles { PacketSize }
import ./crossing
import ./hosts { Pair, Setup, noisy_sticker }

fn new_links(max_packet: PacketSize) -> Pair {
  Pair.new([], [], Setup { width: 640, height: 480, max_packet })
}

// At each contact, both try again, each makes one packet, and then both packets arrive.
fn Pair.catch_up_in_short_contacts(edit self) {
  for _ in 0..1000 {
    if @is_in_step() { return }
    @try_again()
    (from_ship, from_home) = (@ship.send(), @home.send())
    if from_ship is some(packet) { _ = @home.receive(packet) }
    if from_home is some(packet) { _ = @ship.receive(packet) }
  }

  fail hosts.NotInStep {}
}

test "trying again doesn't resend a small picture while a large one comes the other way" {
  (max_packet, small, large, limit) = each((65_535, 120, 512, 130_000), (340, 7, 128, 25_000))
  var pair = new_links(max_packet)
  _ = pair.ship.draw(noisy_sticker(1, u16(small)))
  _ = pair.home.draw(noisy_sticker(2, u16(large)))
  pair.catch_up_in_short_contacts()
  expect pair.ship.bytes_sent <= limit
  expect pair.settle() succeeds
}

test "trying again doesn't resend the parts of a picture that have arrived" {
  (max_packet, side, limit) = each((340, 128, 100_000), (65_535, 512, 1_300_000))
  var pair = new_links(max_packet)
  _ = pair.home.draw(noisy_sticker(2, u16(side)))
  pair.catch_up_in_short_contacts()
  expect pair.home.bytes_sent <= limit
  expect pair.settle() succeeds
}

test "no picture is paid for twice" (seed: u32) { expect crossing.play(seed) succeeds }

test "a late packet from before a restart doesn't make a large mark start again" {
  (tries, turns) = each((300, 200), (150, 100))
  var pair = new_links(340), held = List<hosts.Packet>()
  _ = pair.settle()
  for _ in 0..tries {
    pair.ship.link.try_again()
    held = [pair.ship.send() else panic("a try sends a packet")]
  }

  pair.ship.restart([])
  _ = pair.settle()
  _ = pair.ship.draw(noisy_sticker(1))
  for _ in 0..turns {
    if pair.ship.send() is some(packet) { _ = pair.home.receive(packet) }
    if pair.home.send() is some(packet) { _ = pair.ship.receive(packet) }
  }

  pair.home.receive_all(held)
  expect not pair.home.is_in_step()
  pair.try_again()
  expect pair.settle().bytes <= 85_000
}
