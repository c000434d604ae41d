test "steps on each side of every depth's limits come back" {
  step = each(0, 7, 8, 9, 127, 128, 129, 2047, 2048, 2049, 32_767, 32_768, 65_535)
  (low, high) = (i16.min_value(), i16(step - 32_768))
  (a, b) = each((low, high), (high, low))
  line = Line {
    points: [Point { x: a, y: a }, each(Point { x: b, y: a }, Point { x: a, y: b })],
    radius: 3,
  }

  expect PackedLine.new(line).unpack() == line
}

test "any line comes back" (line: Line) { expect PackedLine.new(line).unpack() == line }

test "a point near the one before takes a byte" {
  points = List.filled_by(101, i => Point { x: i16(i * 7), y: i16(i * -8) })
  expect PackedLine.new(Line { points, radius: 0 }).digits.size == 100
}
