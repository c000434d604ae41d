// Digging up buried marks should take about as long as loading them into a new drawing does,
// whatever they are. This compares the two on a large canvas. It has to be optimized, so
// test/digs.sh builds it.

import doodles { Color, Drawing, Line, Mark, Message, Picture, Point }
import random { Rng }
import /tests/helpers { drawn, in_turn, point, undos_of }
import ./checks { TooSlow, check, check_time, time_to_receive }

const side = 8192
const tiles_across = side / 32
const tile_count = tiles_across * tiles_across

// This leaves room for a busy machine.
const max_slowdown = 8
const max_tries = 3

type Style = mosaic | dabs | stickers | long_lines | specks | washes
type Uncovering = in_one_batch | newest_first | oldest_first

fn any_point(edit rng: Rng) -> Point { point(rng.below(side), rng.below(side)) }

fn stroke(edit rng: Rng, points: [Point], radius: u8, alpha: u8 = 255) -> Mark {
  :stroke(Line { points, radius }, Color { red: u8(rng.below(256)), green: 0, blue: 0, alpha })
}

// The styles differ in the order in which they fill the tiles, and in how many they leave unfilled.
fn any_marks(edit rng: Rng, style: Style) -> List<Mark> {
  match style {
    :mosaic => List.filled_by(tile_count, i => {
      stroke(edit rng, [point(i % tiles_across * 32 + 16, i / tiles_across * 32 + 16)], 23)
    })
    :dabs => List.filled_by(2 * tile_count, _ => stroke(edit rng, [any_point(edit rng)], 30))
    :stickers => List.filled_by(tile_count / 8, _ => {
      picture = Picture { width: 64, height: 64, rgba: [u8(0), 99, 0, 255].repeat(64 * 64) }
      Mark.sticker(any_point(edit rng), picture)
    })
    :long_lines => List.filled_by(10_000, _ => {
      stroke(edit rng, [any_point(edit rng), any_point(edit rng)], 8)
    })
    :specks => List.filled_by(2 * tile_count, _ => stroke(edit rng, [any_point(edit rng)], 2))
    :washes => List.filled_by(tile_count / 4, _ => {
      stroke(edit rng, [any_point(edit rng)], 90, alpha: if rng.chance(0.5) { 60 } else { 255 })
    })
  }
}

// Enough erasers of the whole canvas to bury all that's older.
fn wipes(first_time: Int) -> List<Message> {
  var points = List<Point>()
  for y in 0..=side by 256 { points.extend([point(0, y), point(side, y)]) }
  List.filled_by(5, i => drawn(first_time + i, 1, :eraser(Line {
    points: copy points,
    radius: 255,
  })))
}

fn compare(history: [Message], uncovering: Uncovering) {
  var loaded = Drawing.new(1, side, side), dug = Drawing.new(1, side, side)
  loading = time_to_receive(edit loaded, history, history.size).total

  erasers = wipes(1 + history.size)
  _ = dug.receive_all(history + erasers)
  undos = undos_of(erasers)
  timing = match uncovering {
    :in_one_batch => time_to_receive(edit dug, undos, undos.size)
    :newest_first => time_to_receive(edit dug, undos.reversed(), 1)
    :oldest_first => time_to_receive(edit dug, undos, 1)
  }

  check("the picture", dug.rgba(dug.whole_area()) == loaded.rgba(loaded.whole_area()))
  digging = timing.slowest_call
  Console.print("  {digging.ms()} ms to dig, {loading.ms()} ms to load")
  check_time(digging, loading * max_slowdown)
}

// Other programs can slow one try, but a slow algorithm slows them all.
fn compare_with_retries(history: [Message], uncovering: Uncovering) {
  for _ in 1..max_tries {
    compare(history, uncovering) catch TooSlow(_) { continue }
    return
  }

  compare(history, uncovering)
}

fn main() -> u8 {
  var rng = random.new(1), status: u8 = 0
  for i, style in Style.all {
    uncovering = Uncovering.all[i % Uncovering.all.size]
    Console.print("{style.name}, uncovered {uncovering.name}")
    marks = any_marks(edit rng, style)
    compare_with_retries(in_turn(marks, 1ms), uncovering) catch e {
      Log.line("{style.name}: {e}")
      status = 1
    }
  }

  status
}
