// Catching up beneath many translucent strokes should take seconds. It has to be optimized, so
// test/glazes.sh builds it.

import doodles { Color, Line, Mark, Message, Point, Stamp }
import random { Rng }
import /tests/displays { Display }
import /tests/helpers { in_turn, undos_of }
import /tests/hosts { Host, Pair, Setup }
import ./checks { check, check_time, time_to_receive }

const setup = Setup { width: 640, height: 480 }
const time_limit = 20s

fn any_stroke(edit rng: Rng, canvas: Setup, alpha: u8) -> Mark {
  var x = rng.below(canvas.width), y = rng.below(canvas.height)
  points = List.filled_by(60, _ => {
    x = rng.between(max(x - 5, 0), min(x + 5, canvas.width - 1))
    y = rng.between(max(y - 5, 0), min(y + 5, canvas.height - 1))
    Point { x: i16(x), y: i16(y) }
  })

  [red, green, blue] = rng.bytes(3) else panic("that's three bytes")
  :stroke(Line { points, radius: 30 }, Color { red, green, blue, alpha })
}

fn catch_up(title: Str, at_sea: [Message], at_home: [Message], loss: F64 = 0.0) {
  var pair = Pair.new(at_sea, at_home, setup), rng = random.new(2)
  start = Clock.monotonic()
  while not pair.is_in_step() {
    _ = pair.lossy_round((packets, _) => packets.filter(_ => not rng.chance(loss)))
    check_time(Clock.monotonic() - start, time_limit)
  }

  Console.print("{title}: {(Clock.monotonic() - start).ms()} ms")
  _ = pair.settle()
  expected = Display.of(Host.new(3, at_sea + at_home, setup).drawing)
  check("the ship's picture", Display.of(pair.ship.drawing) == expected)
  check("home's picture", Display.of(pair.home.drawing) == expected)
}

type Lateness = glazes | erasers | stickers | undos | redos
type Order = oldest_first | newest_first | shuffled

// On this canvas, 12,000 strokes lie about as deep as 100,000 do on the larger one.
const small = Setup { width: 128, height: 128 }

// How many times as long the late messages may take as drawing the strokes above them did.
const max_slowdown = 30

fn any_late_mark(edit rng: Rng, lateness: Lateness) -> Mark {
  corner = Point { x: i16(rng.below(small.width)), y: i16(rng.below(small.height)) }
  match lateness {
    :glazes | :undos | :redos => any_stroke(edit rng, small, u8(rng.below(255)))
    :erasers => :eraser(Line { points: [corner, Point { ..corner, x: corner.x + 9 }], radius: 0 })
    :stickers => hosts.noisy_sticker(rng.below(9), 16, corner.x, corner.y)
  }
}

// Whatever comes late, in any order and in batches as small as a packet's, doesn't cost a replay of
// all the strokes. It leaves the picture that drawing everything in turn gives.
fn arrive_late(edit rng: Rng, lateness: Lateness, order: Order) {
  (least_alpha, batch_size) = (rng.between(40, 200), rng.between(1, 3))
  strokes =
    List.filled_by(12_000, _ => any_stroke(edit rng, small, u8(rng.between(least_alpha, 254))))
  var early = in_turn(strokes, 1s, authors: 2)
  marks = early.filter(_ => rng.chance(0.25)).map(above => {
    Message {
      stamp: Stamp { ..above.stamp, author: 0 },
      action: :draw(any_late_mark(edit rng, lateness)),
    }
  })

  var in_order = Host.new(1, [], small)
  shown = if lateness is :undos {
    copy early
  } else {
    (early + marks).sorted_by(sent => sent.stamp)
  }

  limit = time_to_receive(edit in_order.drawing, shown, 1).total * max_slowdown

  if lateness is :undos { early.extend(marks) }
  if lateness is :redos { early.append(undos_of(marks)) }
  var host = Host.new(1, early, small)
  var late = match lateness {
    :undos => undos_of(marks)
    :redos => marks.filter_map(sent => Message { ..sent, action: :redo(1, try sent.action.mark()) })
    else => marks
  }

  if order is :newest_first { late.reverse() }
  if order is :shuffled { rng.shuffle(edit late) }
  took = time_to_receive(edit host.drawing, late, batch_size).total
  Console.print("{lateness.name}, {order.name}, by {batch_size}: {took.ms()} of {limit.ms()} ms")
  check("the picture", Display.of(host.drawing) == Display.of(in_order.drawing))
  check_time(took, limit)
}

fn main() {
  var rng = random.new(1)
  for lateness in Lateness.all {
    for order in Order.all { arrive_late(edit rng, lateness, order) }
  }

  marks = List.filled_by(100_000, _ => any_stroke(edit rng, setup, 128))
  strokes = in_turn(marks, 1s, authors: 2)
  by_ship = strokes.filter(stroke => stroke.stamp.author == 1)
  by_home = strokes.filter(stroke => stroke.stamp.author == 2)
  catch_up("each side has half", by_ship, by_home)
  catch_up("home has none, and packets are lost", strokes, [], loss: 0.2)
  catch_up("only undos are missing", strokes, strokes + undos_of(by_home))
}
