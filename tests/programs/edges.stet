// Plays random histories whose canvases, points, brushes, pictures and stamps are at the edges of
// what their types allow, since most calls aren't proved never to panic. It compares a sample of
// the pixels with the plain painter's. It has to be optimized, so test/edges.sh builds it.

import doodles { Area, Color, Drawing, Line, Mark, Message, Picture, Point, Stamp, white }
import random { Rng }
import /tests/plain { Tracker }
import ./checks { check }

const history_count = 500

fn one_of(edit rng: Rng, choices: [Int]) -> Int { choices[rng.below(choices.size)] }

fn near(edit rng: Rng, center: Int, reach: Int) -> i16 {
  i16((center + rng.between(-reach, reach)).clamp(-32_768, 32_767))
}

fn any_coordinate(edit rng: Rng, side: Int) -> i16 {
  anywhere = rng.between(-32_768, 32_767)
  (edge, reach) = (one_of(edit rng, [-32_768, 0, side, 32_767, anywhere]), 300 >> rng.below(10))
  near(edit rng, edge, reach)
}

fn any_point(edit rng: Rng, canvas: Area) -> Point {
  Point { x: any_coordinate(edit rng, canvas.width), y: any_coordinate(edit rng, canvas.height) }
}

fn any_alpha(edit rng: Rng) -> u8 { u8(one_of(edit rng, [0, 1, 128, 255, 255, 255])) }

fn any_line(edit rng: Rng, canvas: Area) -> Line {
  radius = u8(one_of(edit rng, [0, 1, 31, 32, 33, 254, 255]))
  if rng.chance(0.25) {
    return Line { points: List.filled_by(rng.below(4), _ => any_point(edit rng, canvas)), radius }
  }

  var at = any_point(edit rng, canvas)
  points = List.filled_by(one_of(edit rng, [1, 2, 17, 64, 65, 66, 129]), _ => {
    at = Point { x: near(edit rng, at.x, 10), y: near(edit rng, at.y, 10) }
    at
  })

  Line { points, radius }
}

fn any_picture(edit rng: Rng) -> Picture {
  long = if rng.chance(0.1) { 65_535 } else { one_of(edit rng, [0, 1, 15, 16, 17, 33, 70]) }
  short = rng.below(if long == 65_535 { 3 } else { 70 })
  (width, height) = if rng.chance(0.5) { (long, short) } else { (short, long) }
  var rgba = rng.bytes(width * height * 4)
  for at in 3..rgba.size by 4 { rgba[at] = any_alpha(edit rng) }
  Picture { width: u16(width), height: u16(height), rgba }
}

fn any_mark(edit rng: Rng, canvas: Area) -> Mark {
  color = Color { red: u8(rng.below(256)), green: 255, blue: 0, alpha: any_alpha(edit rng) }
  match rng.below(6) {
    0 => :sticker(any_point(edit rng, canvas), any_picture(edit rng))
    1 => :eraser(any_line(edit rng, canvas))
    else => :stroke(any_line(edit rng, canvas), color)
  }
}

fn any_message(edit rng: Rng, canvas: Area, undo_chance: F64) -> Message {
  time = one_of(edit rng, [1, (1 << 55) - 15]) + rng.below(15)
  Message {
    stamp: Stamp { time, author: u8(one_of(edit rng, [0, 255])) },
    action: if rng.chance(undo_chance) { :undo } else { :draw(any_mark(edit rng, canvas)) },
  }
}

// Turns a mark into a redo of it, and an undo into the undo of a redo.
fn with_redos(edit rng: Rng, message: Message) -> Message {
  number = one_of(edit rng, [1, 2, 256, (1 << 56) - 1])
  Message {
    stamp: message.stamp,
    action: if message.action is :draw(mark) { :redo(number, mark) } else { :undo_redo(number) },
  }
}

fn any_side(edit rng: Rng) -> Int {
  one_of(edit rng, [1, 31, 32, 33, 100, 32_737, 32_767, 32_768])
}

fn holds(area: Area, x: Int, y: Int) -> Bool {
  area.x <= x < area.x + area.width and area.y <= y < area.y + area.height
}

fn play(seed: Int) {
  var rng = random.new(seed), drawing = Drawing.new(255, any_side(edit rng), any_side(edit rng))
  canvas = drawing.whole_area()
  samples = List.filled_by(60, _ => {
    point = any_point(edit rng, canvas)
    (Int(point.x).clamp(0, canvas.width - 1), Int(point.y).clamp(0, canvas.height - 1))
  })

  // It's only here for its history.
  var tracker = Tracker.new(1, 1, white)
  for round in 0..15 {
    batch = List.filled_by(one_of(edit rng, [0, 1, 1, 5, 40]), _ => {
      if round >= 12 {
        return with_redos(edit rng, any_message(edit rng, canvas, 0.4))
      }

      any_message(edit rng, canvas, if round < 8 { 0.03 } else { 0.9 })
    })

    before = samples.map(((x, y)) => drawing.pixel(x, y))
    areas = drawing.receive_all(batch)
    _ = tracker.receive_all(batch)
    history = tracker.history()
    check("the saved history", doodles.decode(doodles.encode(drawing.history())) == history)
    for i, (x, y) in samples {
      color = plain.pixel_of(history, x, y, white)
      check("a pixel", drawing.pixel(x, y) == color)
      rgba = drawing.rgba(Area { x, y, width: 1, height: 1 })
      check("a pixel's bytes", rgba == [color.red, color.green, color.blue, 255])
      check("the areas", before[i] == color or areas.any(area => holds(area, x, y)))
    }
  }
}

fn main() -> u8 {
  for seed in 0..history_count {
    play(seed) catch e {
      Log.line("history {seed} differs from the plain painter in {e.what}")
      return 1
    }
  }

  0
}
