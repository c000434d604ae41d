import random { Rng }
import /tests/plain
import ./marks { Line }

fn somewhere_from(start: Int, edit rng: Rng) -> i16 {
  i16((start + (rng.between(-65_535, 65_535) >> rng.below(17))).clamp(-32_768, 32_767))
}

// The shape is convex, so a span is right if both of its ends are.
fn check_span(line: Line, y: Int, left: Int, right: Int) {
  expect plain.line_covers(line, left, y) and plain.line_covers(line, right, y)
  expect left == 0 or not plain.line_covers(line, left - 1, y)
  expect right == 32_767 or not plain.line_covers(line, right + 1, y)
}

// A row is empty if its pixels that are nearest to the segment are.
fn check_empty_row(line: Line, y: Int) {
  (a, b) = (line.points[0], line.points[1])
  down = y.clamp(min(a.y, b.y), max(a.y, b.y)) - a.y
  nearest: Int = if a.y == b.y {
    max(a.x, b.x)
  } else {
    a.x + (Int(b.x) - a.x) * down / (Int(b.y) - a.y)
  }

  for x in nearest - 1..=nearest + 1 { expect not plain.line_covers(line, x.clamp(0, 32_767), y) }
}

test "each row of a sweep ends where a round brush does, at any length and place" (seed: u32) {
  var rng = random.new(seed)
  for _ in 0..50 {
    radius = u8(rng.below(256) >> rng.below(8))
    a = Point { x: somewhere_from(0, edit rng), y: somewhere_from(0, edit rng) }
    b = Point { x: somewhere_from(a.x, edit rng), y: somewhere_from(a.y, edit rng) }
    near = [Int(a.y), b.y, rng.between(min(a.y, b.y), max(a.y, b.y))][rng.below(3)]
    top = (near + rng.between(-Int(radius), radius)).clamp(0, 32_767) / tile_size * tile_size

    line = Line { points: [a, b], radius }
    spans = Sweep.new(a, b, radius).spans(Brush.new(radius), i16(top))
    for k in 0..tile_size {
      if spans.left[k] <= spans.right[k] {
        check_span(line, top + k, spans.left[k], spans.right[k])
      } else {
        check_empty_row(line, top + k)
      }
    }
  }
}
