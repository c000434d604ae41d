test "a listed step has the spans of its sweep" (top: u8, size: u8, across: u8, down: u8) {
  radius = size % (max_radius + 1)
  a = Point { x: 500, y: 100 + i16(top) }
  b = Point { x: a.x + across % 19 - max_step, y: a.y + down % 19 - max_step }
  expect is_listed(a, b)
  for row in Int(min(a.y, b.y) - radius) / 32..=Int(max(a.y, b.y) + radius) / 32 {
    expect Step.new(a, b, radius).spans(i16(row * 32))
      == Sweep.new(a, b, radius).spans(Brush.new(radius), i16(row * 32))
  }
}
