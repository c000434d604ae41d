import doodles
import random
import ./hosts { Pair, Setup, dash, noisy_sticker }

const picture_size = 128 * 128 * 4

// The sides take turns, and the last packet each way is lost.
fn Pair.contact(edit self, packets_each: Int, is_home_first: Bool) {
  for turn in 0..packets_each * 2 {
    is_lost = turn >= packets_each * 2 - 2
    if (turn % 2 == 0) == is_home_first {
      if @home.send() is some(packet) and not is_lost { _ = @ship.receive(packet) }
    } else if @ship.send() is some(packet) and not is_lost {
      _ = @home.receive(packet)
    }
  }

  @try_again()
}

// Home has placed a sticker, and the ship has got a few packets of its picture.
fn under_way() -> Pair {
  var pair = Pair.in_step([])
  _ = pair.home.draw(noisy_sticker(1))
  pair.contact(10, true)
  pair
}

// "20 turns" may be 20 packets each, or 20 between them.
test "a sticker gets across in 30 short contacts, and only shows once it's whole" {
  (packets_each, is_home_first) = (each(10, 20), each(false, true))
  var pair = if each(false, true) { Pair.in_step([]) } else { Pair.new([], []) }
  message = pair.home.draw(noisy_sticker(1))
  corner = doodles.Area { x: 0, y: 0, width: 128, height: 128 }
  paper = pair.ship.drawing.rgba(corner)
  for _ in 0..30 {
    pair.contact(packets_each, is_home_first)
    expect (pair.ship.drawing.rgba(corner) == paper) == pair.ship.drawing.history().is_empty()
  }

  expect pair.ship.drawing.history() == [message]
  expect pair.ship.drawing.rgba(corner) == pair.home.drawing.rgba(corner)
}

test "a stroke of any length gets across, in packets of any size" {
  var pair =
    Pair.in_step([], Setup { width: 64, height: 64, max_packet: each(200, 201, 340, 65_535) })
  var rng = random.new(1)
  for count in List.filled_by(60, i => 140 + i) + [0, 1, 1000, 70_000] {
    _ = pair.ship.draw(hosts.pen_stroke(edit rng, count))
    expect pair.settle().bytes <= 250 + count * 14 / 10
  }
}

test "a small sticker travels in the very next packet, and so does one with a known picture" {
  var pair = Pair.in_step([])
  _ = pair.home.draw(noisy_sticker(1))
  _ = pair.settle()
  message = pair.ship.draw(each(noisy_sticker(2, side: 6), noisy_sticker(1, x: 500)))
  _ = pair.home.receive(pair.ship.send() else panic("nothing was sent"))
  expect pair.home.drawing.history().has(message)
}

test "moving the only sticker doesn't send its picture again" {
  var pair = Pair.in_step([])
  first = pair.home.draw(noisy_sticker(1))
  _ = pair.settle()
  _ = pair.home.drawing.undo(first.stamp)
  _ = pair.home.draw(noisy_sticker(1, x: 500))
  expect pair.settle().bytes < 200
}

test "a redo doesn't send a picture to a side that still shows it" {
  var pair = Pair.in_step([])
  stamp = pair.home.draw(noisy_sticker(1)).stamp
  has_another = each(false, true)
  if has_another { _ = pair.ship.draw(noisy_sticker(1, x: 500)) }
  _ = pair.settle()
  _ = pair.home.drawing.undo(stamp)

  // With no other sticker, the ship only keeps the picture because the undo is lost.
  if has_another { _ = pair.settle() } else { _ = pair.home.send_all() }
  _ = pair.home.drawing.redo(stamp)
  expect pair.settle().bytes < 300
}

test "a sticker that's undone and redone on its way gets across" {
  var pair = under_way()
  stamp = pair.home.drawing.history()[0].stamp
  _ = pair.home.drawing.undo(stamp)
  for _ in 0..each(0..4) { _ = pair.round() }
  redo = pair.home.drawing.redo(stamp).message
  expect pair.settle().bytes < picture_size * 125 / 100 and pair.ship.drawing.history() == [redo]
}

test "a picture stops when its sticker is undone" {
  var pair = under_way()
  undo = pair.home.drawing.undo(pair.home.drawing.history()[0].stamp).message
  expect pair.settle().bytes < 5000 and pair.ship.drawing.history() == [undo]
}

test "a picture stops when the other side gets it some other way" {
  var pair = under_way()
  _ = pair.ship.drawing.receive_all(pair.home.drawing.history())
  pair.home.receive_all(pair.ship.send_all())
  expect pair.settle().bytes < 5000
}

test "a stroke that's undone after it was asked for travels only as its undo" {
  var pair = Pair.in_step([]), rng = random.new(1)
  message = pair.ship.draw(hosts.pen_stroke(edit rng, 5000))
  for _ in 0..each(0, 1, 2) { expect pair.round() }
  undo = pair.ship.drawing.undo(message.stamp).message
  expect pair.settle().bytes < 300 and pair.home.drawing.history() == [undo]
}

test "a small new mark doesn't wait for a picture" {
  var pair = under_way()
  message = pair.home.draw(dash(500))
  _ = pair.ship.receive(pair.home.send() else panic("nothing was sent"))
  expect pair.ship.drawing.history() == [message]
}

test "neither repeats of every request nor impatient hosts send a picture twice" {
  var pair = Pair.in_step([]), requests = List<hosts.Packet>()
  _ = pair.home.draw(noisy_sticker(1))
  is_impatient = each(false, true)
  for _ in 0..6 {
    if is_impatient { pair.try_again() }
    answers = pair.home.send_all()
    requests.append(pair.ship.send_all())
    pair.home.receive_all(requests)
    pair.ship.receive_all(answers)
  }

  expect pair.settle().bytes < picture_size * 125 / 100
}
