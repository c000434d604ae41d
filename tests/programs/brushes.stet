// Compares the brush's shape, which no proof covers, with the plain painter's. It's too slow for a
// test that isn't optimized, so test/brushes.sh builds it.

import doodles { Color, Drawing, Line, Point }
import random
import /tests/helpers { point }
import /tests/plain

data WrongShape { line: Line, x: Int, y: Int }

fn check_shape(a: Point, b: Point, radius: u8, side: doodles.Side) {
  line = Line { points: [a, b], radius }
  var drawing = Drawing.new(1, side, side)
  _ = drawing.draw(:stroke(line, Color { red: 0, green: 0, blue: 0 }), Moment.epoch())
  rgba = drawing.rgba(drawing.whole_area()) else panic("it's the whole canvas")
  for y in 0..side {
    for x in 0..side {
      if (rgba[(y * side + x) * 4] == 0) != plain.line_covers(line, x, y) {
        fail WrongShape { line, x, y }
      }
    }
  }
}

fn main() {
  var rng = random.new(1)

  // Every shape in the built-in table, and those just outside it.
  for radius in 0..=33 {
    for dy in -10..=10 {
      for dx in -10..=10 {
        (x, y) = (radius + 11 + rng.below(32), radius + 11 + rng.below(32))
        check_shape(point(x, y), point(x + dx, y + dy), u8(radius), 2 * radius + 56)
      }
    }
  }

  // Every brush, on segments of each order of length.
  for radius in 0..=255 {
    side = 2 * radius + 56
    for reach in [0, 3, 30, 300, 3000, 30_000] {
      (x, y) = (side / 2 + rng.between(-16, 16), side / 2 + rng.between(-16, 16))
      end = point(x + rng.between(-reach, reach), y + rng.between(-reach, reach))
      check_shape(point(x, y), end, u8(radius), side)
    }
  }
}
