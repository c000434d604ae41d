import doodles { Message }
import random
import ./helpers { awkward_messages, drawn, redone, undone, undone_again }
import ./hosts { Host, Packet, Pair, Setup, dash, noisy_sticker, pen_drawing }

const small = Setup { width: 64, height: 64 }

fn Host.stickers(self) -> Int {
  @drawing.history().count(message => message.action is :draw(:sticker(_, _)))
}

test "both sides end with what either had" (
  at_sea: List<Message>,
  at_home: List<Message>,
  both: List<Message>,
) {
  var pair = Pair.new(at_sea + both, both + at_home, Setup { width: 4, height: 4, max_packet: 200 })
  _ = pair.settle()
  expect pair.ship.drawing.history()
    == Host.new(3, at_sea + at_home + both, Setup { width: 4, height: 4 }).drawing.history()
}

test "messages at the limits of their numbers are caught up" {
  var pair = Pair.new(awkward_messages(), [], small)
  expected = pair.ship.drawing.history()
  _ = pair.settle()
  expect pair.home.drawing.history() == expected
}

test "a picture is sent once for 50 stickers, and not again after both restart" {
  var pair = Pair.new([], []), from_ship = List<Packet>()
  placed = List.filled_by(
    50,
    i => pair.home.draw(noisy_sticker(1, x: i16(i % 10 * 130), y: i16(i / 10 * 130))),
  )
  for _ in 0..10 {
    packets = pair.ship.send_all()
    pair.ship.receive_all(pair.home.send_all())
    pair.home.receive_all(packets)
    from_ship.append(packets)
  }

  expect pair.settle().bytes <= 100_000

  pair.ship.restart(pair.ship.drawing.history())
  pair.home.restart(pair.home.drawing.history())
  _ = pair.home.drawing.undo(placed[0].stamp)
  _ = pair.home.draw(noisy_sticker(1, y: 800))

  // The old request for the picture may turn up again.
  if each(false, true) { pair.home.receive_all(from_ship[..from_ship.size - 1]) }
  expect pair.settle().bytes <= 5000
  expect pair.ship.stickers() == 50 and pair.home.stickers() == 50
}

test "a picture isn't sent to a side that has it in a sticker of its own" {
  var pair = Pair.new([drawn(1, 1, noisy_sticker(1))], [drawn(2, 2, noisy_sticker(1, x: 9))], small)
  expect pair.settle().bytes < 1000 and pair.ship.stickers() == 2
}

test "undos, other authors' marks and a clash are caught up" {
  stroke_a = drawn(1, 1, dash(0))
  var pair = Pair.new([stroke_a], [stroke_a])
  undo_a = pair.ship.drawing.undo(stroke_a.stamp).message
  sticker = pair.ship.draw(noisy_sticker(1))
  undo_sticker = pair.ship.drawing.undo(sticker.stamp).message
  (stroke_b, loser, winner) =
    (drawn(2, 3, dash(100)), drawn(3, 4, dash(200)), drawn(3, 4, dash(300)))
  (at_sea, at_home) = each((loser, winner), (winner, loser))
  pair.ship.restart(pair.ship.drawing.history() + [at_sea])
  pair.home.restart([stroke_a, stroke_b, at_home])

  expect pair.settle().bytes <= 5000
  expect pair.home.drawing.history() == [undo_a, stroke_b, winner, undo_sticker]
}

test "a mark isn't sent to a side that has its undo" {
  sticker = drawn(1, 1, noisy_sticker(1))
  var pair = Pair.new([Message { ..sticker, action: :undo }], [sticker], small)
  expect pair.settle().bytes < 500
}

test "only the last of a mark's undos and redos is sent" {
  var rng = random.new(1)
  large = each(noisy_sticker(1, side: 32), hosts.pen_stroke(edit rng, 4096))
  made = [
    drawn(1, 1, large),
    undone(1, 1),
    redone(1, 1, 1, large),
    undone_again(1, 1, 1),
    redone(1, 1, 2, large),
  ]

  (at_sea, at_home) = (each(0..5), each(0..5))
  (first, last) = (min(at_sea, at_home), max(at_sea, at_home))
  has_picture = large is :sticker(_, _) and first % 2 == 0
  must_travel = first < last and last % 2 == 0 and not has_picture
  var pair = Pair.new([made[at_sea]], [made[at_home]], small)
  expect pair.settle().bytes < if must_travel { 5500 } else { 500 }
  expect pair.home.drawing.history() == [made[last]]
}

test "a device that restarts gets everything back from an old link, with nobody trying again" {
  history = pen_drawing(40)
  var pair = Pair.new(history, history[..each(0, 20, 40)], small)
  _ = pair.settle()
  pair.home.restart(history[..each(0, 20, 39)])
  pair.ship.receive_all(pair.home.send_all())
  expect not pair.ship.is_in_step()
  _ = pair.settle()
  expect pair.home.drawing.history() == history
}

test "one side's single retry mends losses in both directions" {
  var pair = Pair.in_step(pen_drawing(each(0..6)), small)
  for x in 0..3 {
    _ = pair.ship.draw(dash(i16(x)))
    _ = pair.home.draw(noisy_sticker(x, side: 12))
    expect pair.ship.send_all() != [] and pair.home.send_all() != []
  }

  if each(false, true) { pair.ship.link.try_again() } else { pair.home.link.try_again() }
  expect pair.settle() succeeds
}

test "what both sides get some other way costs little" {
  var pair = if each(false, true) { Pair.in_step([], small) } else { Pair.new([], [], small) }
  history = pen_drawing(2000)
  _ = pair.ship.drawing.receive_all(history)
  _ = pair.home.drawing.receive_all(history)
  expect pair.settle().bytes < 3000
}

test "old marks are caught up while people draw without a pause" {
  history = pen_drawing(300)
  var pair = Pair.in_step(history, small), rng = random.new(1)
  pair.home.restart(history.filter(_ => rng.chance(0.9)))
  (points, drawers) = (each(2, 500), each((true, false), (false, true), (true, true)))
  for _ in 0..30 {
    if drawers.0 { _ = pair.ship.draw(hosts.pen_stroke(edit rng, points)) }
    if drawers.1 { _ = pair.home.draw(hosts.pen_stroke(edit rng, points)) }
    expect pair.round()
  }

  expect pair.home.drawing.history()[..300] == history
  expect pair.settle() succeeds
}

test "marks pass through a device with two links" {
  var first = Pair.new(pen_drawing(100), [], small)
  var aunt = Host.new(3, [drawn(1, 3, noisy_sticker(1, 20))], small)
  var onward = doodles.Link.open(first.home.drawing, hosts.drawing_number, 200)
  for _ in 0..30 {
    _ = first.round()
    for packet in aunt.send_all() { _ = onward.receive(edit first.home.drawing, packet) }
    while onward.next_packet(first.home.drawing) is some(packet) { _ = aunt.receive(packet) }
  }

  expect first.is_in_step() and aunt.is_in_step() and onward.is_in_step(first.home.drawing)
  expect aunt.drawing.history() == first.ship.drawing.history()
    and aunt.drawing.history().size == 101
}

test "losses in a fixed pattern don't keep hitting the same answer" {
  patterns = [each(1..7), each(1..7)]
  history = pen_drawing(40)
  var rng = random.new(1), turns = [0, 0]
  var pair =
    Pair.new(rng.sample(history, 25), rng.sample(history, 25), Setup { ..small, max_packet: 200 })
  for _ in 0..3000 {
    if pair.is_in_step() { break }
    _ = pair.lossy_round((packets, who) => in_pattern(packets, patterns[who], edit turns[who]))
  }

  expect pair.is_in_step()
}

// Each of three bits in turn says whether a packet gets through.
fn in_pattern(packets: [Packet], bits: Int, edit turn: Int) -> List<Packet> {
  packets.filter(_ => {
    turn += 1
    (bits >> (turn % 3)) & 1 == 1
  })
}
