import codec
import doodles { Area, Color, Drawing, Line, Link }
import ./helpers { blue, dot, red }
import ./hosts { Host, Pair, Setup, dash }
import ./storm

const setup = Setup { width: 640, height: 480 }

test "a new link isn't in step until it has heard the other side" {
  var pair = Pair.new([], [])
  expect not pair.ship.is_in_step() and not pair.home.is_in_step()
  expect pair.settle().rounds <= 2
}

test "a small mark travels in the very next packet" {
  var pair = Pair.in_step([])
  _ = pair.ship.draw(dash(30))
  expect not pair.ship.is_in_step()

  packet = pair.ship.send() else panic("nothing was sent")
  areas = pair.home.receive(packet)
  for x in 30..=50 {
    for y in 8..=12 {
      expect pair.home.drawing.pixel(x, y) == red
      expect areas.any(area => 0 <= x - area.x < area.width and 0 <= y - area.y < area.height)
    }
  }

  expect pair.home.receive(packet) == []
  expect pair.settle().rounds == 1
  expect pair.ship.send() is none and pair.home.send() is none
}

test "a link's first packet, and one with a new mark, keep their bytes" {
  var pair = Pair.new([], [], setup)
  hello = try pair.ship.send()
  expect codec.hex(hello) == "1900ffffff8002e0010e0800000000000000000100f9b4e4f4"
  _ = pair.home.receive(hello)
  _ = pair.settle()
  _ = pair.ship.draw(:stroke(dot(100, 100), red))
  expect pair.ship.send_all().map(packet => codec.hex(packet)) == [
    "2e00ffffff8002e0010e1053f1225ca5cbebd803010713000100505c18a30100ff0000ff0a6400640001995463f8",
  ]
}

test "links work on colored paper, with a negative number and packets of different sizes" {
  paper = Color { red: 250, green: 240, blue: 220 }
  (at_sea, at_home) = (Drawing.new(1, 640, 480, paper), Drawing.new(2, 640, 480, paper))
  var pair = Pair {
    ship: Host { drawing: at_sea, link: Link.open(at_sea, -7, 200) },
    home: Host { drawing: at_home, link: Link.open(at_home, -7, 65_535) },
  }

  _ = pair.ship.draw(:stroke(dot(100, 100, 30), blue))
  _ = pair.home.draw(:eraser(dot(100, 100)), later: 1s)
  _ = pair.ship.draw(:stroke(dot(100, 100, 5), Color { ..red, alpha: 128 }), later: 2s)
  _ = pair.settle()
  expect pair.pixel(100, 100) == Color { red: 253, green: 120, blue: 110 }
  expect pair.pixel(108, 100) == paper and pair.pixel(120, 100) == blue
}

test "marks that paint nothing are still caught up" {
  var pair = Pair.new([], [], setup)
  marks: List<doodles.Mark> = [
    :stroke(Line { points: [], radius: 10 }, red),
    :stroke(dot(-100, -100), red),
    :stroke(dot(16, 16), Color { ..red, alpha: 0 }),
  ]

  changes = marks.map(mark => pair.ship.drawing.draw(mark, Moment.epoch()))
  expect changes[0].areas == [] and changes[1].areas == []
  expect changes[2].areas == [Area { x: 6, y: 6, width: 21, height: 21 }]
  _ = pair.settle()
  for drawing in [pair.ship.drawing, pair.home.drawing] {
    expect drawing.history() == changes.map(change => change.message)
    expect drawing.rgba(drawing.whole_area()) == List.filled(640 * 480 * 4, u8(255))
  }
}

test "each undo and redo of a small mark travels in the very next packet, and none acts twice" {
  var pair = Pair.in_step([]), earlier = List<hosts.Packet>()
  stamp = pair.ship.draw(each(dash(30), hosts.noisy_sticker(1, side: 6))).stamp
  for turn in 0..6 {
    _ = pair.settle()
    change = if turn % 2 == 0 {
      pair.ship.drawing.undo(stamp)
    } else {
      pair.ship.drawing.redo(stamp)
    }

    expect not pair.ship.is_in_step()
    packet = pair.ship.send() else panic("nothing was sent")
    expect pair.home.receive(packet) == change.areas
    for late in earlier { expect pair.home.receive(late) == [] }
    expect pair.home.drawing.history() == [change.message]
    earlier.push(packet)
  }
}

test "a redo reaches a side that has restarted without the mark" {
  var pair = Pair.in_step([])
  stamp = pair.ship.draw(dash(30)).stamp
  undo = pair.ship.drawing.undo(stamp).message
  _ = pair.settle()
  pair.home.restart(each([undo].list(), []))
  _ = pair.ship.drawing.redo(stamp)
  _ = pair.settle()
  expect pair.home.drawing.pixel(30, 10) == red
}

test "a damaged or shortened packet is refused, and changes nothing" {
  var pair = Pair.in_step([])
  message = pair.ship.draw(dash(30))
  packet = pair.ship.send() else panic("nothing was sent")
  for at in 0..packet.size {
    expect pair.home.receive(packet[..at]) fails :damaged
    for bit in 0..8 {
      var damaged = copy packet
      damaged[at] ^= 1 << bit
      expect pair.home.receive(damaged) fails :damaged
    }
  }

  expect pair.home.drawing.history() == [] and pair.home.is_in_step() and pair.home.send() is none
  expect pair.home.receive(packet) != []
  expect pair.home.drawing.history() == [message]
}

test "a packet for another drawing number, canvas size or paper is refused" {
  var pair = Pair.in_step([])
  _ = pair.ship.draw(dash(30))
  packet = pair.ship.send() else panic("nothing was sent")
  (number, width, height, paper) = each(
    (hosts.drawing_number + 1, 1920, 1080, doodles.white),
    (hosts.drawing_number, 640, 480, doodles.white),
    (hosts.drawing_number, 1920, 1080, Color { red: 255, green: 255, blue: 254 }),
  )

  drawing = Drawing.new(2, width, height, paper)
  var stranger = Host { drawing, link: Link.open(drawing, number, 340) }
  _ = stranger.send_all()
  expect stranger.receive(packet) fails :other_drawing
  expect stranger.drawing.history() == [] and stranger.send() is none
}

test "a held answer doesn't vouch for a later mark, and one side's retry mends a loss" {
  var pair = Pair.in_step([])
  first = pair.ship.draw(dash(30))
  pair.home.receive_all(pair.ship.send_all())
  held = pair.home.send_all()
  second = pair.ship.draw(dash(90))
  _ = pair.ship.send_all()
  pair.ship.receive_all(held)
  _ = pair.ship.send_all()
  expect not pair.ship.is_in_step()

  pair.ship.link.try_again()
  _ = pair.settle()
  expect pair.home.drawing.history() == [first, second]
}

test "a link keeps its rules through any storm" (seed: u32) { expect storm.play(seed) succeeds }

test "it does so with a device on the earlier release too" (seed: u32) {
  expect storm.play(seed, ship_release: :earlier) succeeds
}

test "and through the rare storms in which a restart is easy to miss" {
  expect storm.play(each(34_239, 37_642, 40_207)) succeeds
}
