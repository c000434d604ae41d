import doodles { Color, Drawing, Link }
import ./helpers { red }
import ./hosts { Host, Pair, dash }
import ./storm

test "a new link isn't in step until it has heard the other side" {
  var pair = Pair.new([], [])
  expect not pair.ship.is_in_step() and not pair.home.is_in_step()
  expect pair.settle().rounds <= 2
}

test "a small mark travels in the very next packet" {
  var pair = Pair.in_step([])
  _ = pair.ship.draw(dash(30))
  expect not pair.ship.is_in_step()

  packet = pair.ship.send() else panic("nothing was sent")
  areas = pair.home.receive(packet)
  for x in 30..=50 {
    for y in 8..=12 {
      expect pair.home.drawing.pixel(x, y) == red
      expect areas.any(area => 0 <= x - area.x < area.width and 0 <= y - area.y < area.height)
    }
  }

  expect pair.home.receive(packet) == []
  expect pair.settle().rounds == 1
  expect pair.ship.send() is none and pair.home.send() is none
}

test "each undo and redo of a small mark travels in the very next packet, and none acts twice" {
  var pair = Pair.in_step([]), earlier = List<hosts.Packet>()
  stamp = pair.ship.draw(each(dash(30), hosts.noisy_sticker(1, side: 6))).stamp
  for turn in 0..6 {
    _ = pair.settle()
    change = if turn % 2 == 0 {
      pair.ship.drawing.undo(stamp)
    } else {
      pair.ship.drawing.redo(stamp)
    }

    expect not pair.ship.is_in_step()
    packet = pair.ship.send() else panic("nothing was sent")
    expect pair.home.receive(packet) == change.areas
    for late in earlier { expect pair.home.receive(late) == [] }
    expect pair.home.drawing.history() == [change.message]
    earlier.push(packet)
  }
}

test "a redo reaches a side that has restarted without the mark" {
  var pair = Pair.in_step([])
  stamp = pair.ship.draw(dash(30)).stamp
  undo = pair.ship.drawing.undo(stamp).message
  _ = pair.settle()
  pair.home.restart(each([undo].list(), []))
  _ = pair.ship.drawing.redo(stamp)
  _ = pair.settle()
  expect pair.home.drawing.pixel(30, 10) == red
}

test "a damaged or shortened packet is refused, and changes nothing" {
  var pair = Pair.in_step([])
  message = pair.ship.draw(dash(30))
  packet = pair.ship.send() else panic("nothing was sent")
  for at in 0..packet.size {
    expect pair.home.receive(packet[..at]) fails :damaged
    for bit in 0..8 {
      var damaged = copy packet
      damaged[at] ^= 1 << bit
      expect pair.home.receive(damaged) fails :damaged
    }
  }

  expect pair.home.drawing.history() == [] and pair.home.is_in_step() and pair.home.send() is none
  expect pair.home.receive(packet) != []
  expect pair.home.drawing.history() == [message]
}

test "a packet for another drawing number, canvas size or paper is refused" {
  var pair = Pair.in_step([])
  _ = pair.ship.draw(dash(30))
  packet = pair.ship.send() else panic("nothing was sent")
  (number, width, height, paper) = each(
    (hosts.drawing_number + 1, 1920, 1080, doodles.white),
    (hosts.drawing_number, 640, 480, doodles.white),
    (hosts.drawing_number, 1920, 1080, Color { red: 255, green: 255, blue: 254 }),
  )

  drawing = Drawing.new(2, width, height, paper)
  var stranger = Host { drawing, link: Link.open(drawing, number, 340) }
  _ = stranger.send_all()
  expect stranger.receive(packet) fails :other_drawing
  expect stranger.drawing.history() == [] and stranger.send() is none
}

test "a held answer doesn't vouch for a later mark, and one side's retry mends a loss" {
  var pair = Pair.in_step([])
  first = pair.ship.draw(dash(30))
  pair.home.receive_all(pair.ship.send_all())
  held = pair.home.send_all()
  second = pair.ship.draw(dash(90))
  _ = pair.ship.send_all()
  pair.ship.receive_all(held)
  _ = pair.ship.send_all()
  expect not pair.ship.is_in_step()

  pair.ship.link.try_again()
  _ = pair.settle()
  expect pair.home.drawing.history() == [first, second]
}

test "a link keeps its rules through any storm" (seed: u32) { expect storm.play(seed) succeeds }

test "it does so with a device on the earlier release too" (seed: u32) {
  expect storm.play(seed, is_ship_out_of_date: true) succeeds
}

test "and through the rare storms in which a restart is easy to miss" {
  expect storm.play(each(34_239, 37_642, 40_207)) succeeds
}
