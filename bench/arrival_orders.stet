// Times a long voyage's worth of marks on a 1920 x 1080 canvas, in several orders of arrival, and
// fails unless every order gives the same picture.
//
// Its one argument is the number of marks.

import doodles { Color, Drawing, Line, Mark, Message, Picture, Point, Stamp }
import random { Rng }

const width = 1920
const height = 1080

data PicturesDiffer { order: Text }

fn any_point(edit rng: Rng) -> Point {
  Point { x: i16(rng.below(width)), y: i16(rng.below(height)) }
}

// A finger's path: 40 points, a few pixels apart.
fn scribble(edit rng: Rng) -> Line {
  var at = any_point(edit rng), dx = 0, dy = 0
  points = List.filled_by(40, _ => {
    dx = (dx + rng.below(7) - 3).clamp(-9, 9)
    dy = (dy + rng.below(7) - 3).clamp(-9, 9)
    at = Point { x: i16(at.x + dx), y: i16(at.y + dy) }
    at
  })

  Line { points, radius: u8(1 + rng.below(12)) }
}

// An opaque disc with a soft edge, 64 pixels across.
fn sticker() -> Picture {
  var rgba = List<u8>()
  for y in -32..32 {
    for x in -32..32 {
      rgba.extend([250, 200, 40, u8((1024 - x * x - y * y).clamp(0, 255))])
    }
  }

  Picture { width: 64, height: 64, rgba }
}

fn any_mark(edit rng: Rng) -> Mark {
  color = Color { red: u8(rng.below(256)), green: u8(rng.below(256)), blue: u8(rng.below(256)) }
  match rng.below(100) {
    0..=1 => :sticker(any_point(edit rng), sticker())
    2..=9 => :eraser(scribble(edit rng))
    10..=29 => :stroke(scribble(edit rng), Color { ..color, alpha: 100 })
    else => :stroke(scribble(edit rng), color)
  }
}

fn timed(label: Str, calls: Int, work: fn()) {
  start = Clock.monotonic()
  work()
  took = Clock.monotonic() - start
  Console.print(
    "{label.pad_end(22)} {"{took.ms()} ms".pad_start(9)}  {(F64(took.micros()) / F64(calls)).to_fixed(1)} us each"
  )
}

fn receive_each(label: Str, messages: [Message]) -> Drawing {
  var drawing = Drawing.new(0, width, height)
  timed(label, messages.size, () => for message in messages { _ = drawing.receive(message) })
  drawing
}

fn check_picture(order: Str, drawing: Drawing, expected: List<u8>?) {
  if drawing.rgba(drawing.whole_area()) != expected { fail PicturesDiffer { order } }
}

fn main() -> u8 {
  count = Env.args().first()?.to_int() else 0
  if count < 1 {
    Log.line("usage: bench MARKS")
    return 2
  }

  var rng = random.new(1)
  var messages = List.filled_by(count, i => {
    Message { stamp: Stamp { time: 1 + i, author: u8(i % 2) }, action: :draw(any_mark(edit rng)) }
  })

  var drawing = receive_each("in order", messages)
  var expected: List<u8>? = none
  timed("read the whole canvas", 1, () => { expected = drawing.rgba(drawing.whole_area()) })
  check_picture("newest first", receive_each("newest first", messages.reversed()), expected)
  rng.shuffle(edit messages)
  check_picture("shuffled", receive_each("shuffled", messages), expected)

  var batched = Drawing.new(0, width, height)
  timed("shuffled, in one batch", count, () => { _ = batched.receive_all(messages) })
  check_picture("in one batch", batched, expected)
  timed("repeats", count, () => for message in messages { _ = drawing.receive(message) })
  check_picture("repeats", drawing, expected)

  (undone, kept) = (messages[..count.ceil_div(2)], messages[count.ceil_div(2)..])
  timed(
    "undo half of them",
    undone.size,
    () => for message in undone {
      _ = drawing.receive(Message { stamp: message.stamp, action: :undo })
    },
  )

  batched = Drawing.new(0, width, height)
  _ = batched.receive_all(kept)
  check_picture("undo", drawing, batched.rgba(batched.whole_area()))
  0
}
