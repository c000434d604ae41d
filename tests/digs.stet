// Digging up buried marks should take about as long as loading them into a new drawing does. This
// compares the two on a large canvas. It has to be optimized, so test/digs.sh builds it.

import doodles { Color, Drawing, Line, Mark, Message, Point, Stamp }

const side = 8192

// This leaves room for a busy machine.
const max_slowdown = 8
const max_tries = 3

data TooSlow { digging: Duration, loading: Duration }
data WrongPicture {}

fn point(x: Int, y: Int) -> Point { Point { x: i16(x), y: i16(y) } }

fn drawn(time: doodles.Time, mark: Mark) -> Message {
  Message { stamp: Stamp { time, author: 1 }, action: :draw(mark) }
}

// A dab in the middle of each tile, which covers it.
fn mosaic() -> List<Mark> {
  across = side / 32
  List.filled_by(across * across, i => {
    line = Line { points: [point(i % across * 32 + 16, i / across * 32 + 16)], radius: 23 }
    Mark.stroke(line, Color { red: u8.wrap(i), green: 0, blue: 0 })
  })
}

// Enough erasers of the whole canvas to bury all that's older.
fn wipes(first_time: Int) -> List<Message> {
  var points = List<Point>()
  for y in 0..=side by 256 { points.extend([point(0, y), point(side, y)]) }
  List.filled_by(5, i => drawn(first_time + i, :eraser(Line { points: copy points, radius: 255 })))
}

fn time_to_receive(edit drawing: Drawing, messages: [Message]) -> Duration {
  start = Clock.monotonic()
  _ = drawing.receive_all(messages)
  Clock.monotonic() - start
}

fn compare(marks: [Mark]) {
  history = List.filled_by(marks.size, i => drawn(1 + i, marks[i]))
  var loaded = Drawing.new(1, side, side), dug = Drawing.new(1, side, side)
  loading = time_to_receive(edit loaded, history)

  erasers = wipes(1 + marks.size)
  _ = dug.receive_all(history + erasers)
  digging = time_to_receive(edit dug, erasers.map(eraser => Message { ..eraser, action: :undo }))

  if dug.rgba(dug.whole_area()) != loaded.rgba(loaded.whole_area()) { fail WrongPicture {} }
  Console.print("{digging.ms()} ms to dig, {loading.ms()} ms to load")
  if digging > loading * max_slowdown { fail TooSlow { digging, loading } }
}

// Other programs can slow one try, but a slow algorithm slows them all.
fn check(marks: [Mark]) {
  for _ in 1..max_tries {
    compare(marks) catch TooSlow(_) { continue }
    return
  }

  compare(marks)
}

fn main() { check(mosaic()) }
