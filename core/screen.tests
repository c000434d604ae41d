import random

const extent = Extent { width: 70, height: 40 }

test "an area reads as its pixels do, in painted tiles and blank ones" (seed: u32) {
  var rng = random.new(seed), screen = Screen.new(extent, 7)
  for _ in 0..4 {
    tile = rng.below(6)
    screen.make_block(tile)
    for edit pixel in screen.block(tile) { pixel = u32.wrap(rng.next()) }
  }

  (x, y) = (rng.below(71), rng.below(41))
  area = Area { x, y, width: rng.below(71 - x), height: rng.below(41 - y) }
  expect screen.rgba(area).load_le32s(pixel => pixel) == List.filled_by(
    area.width * area.height,
    at => screen.pixel(x + at % area.width, y + at / area.width),
  )
}

test "painting changes just the mask's pixels" (seed: u32) {
  var rng = random.new(seed), mask = grid.no_pixels
  for edit bits in mask { bits = u32.wrap(rng.next() >> rng.below(64)) }
  before = List.filled_by(block_size, _ => u32.wrap(rng.next()) | 0xff00_0000)
  color = u32.wrap(rng.next())
  picture = Picture { width: 33, height: 34, rgba: rng.bytes(33 * 34 * 4) }

  var filled = copy before, tinted = copy before, stuck = copy before
  fill(edit filled, mask, color)
  tint(edit tinted, mask, color)
  stick(edit stuck, mask, picture, 1, 2)
  for at, under in before {
    (x, y) = (at % 32, at / 32)
    top = picture.rgba.load_le32(((y + 2) * 33 + x + 1) * 4)
    painted = (color, pixels.blend(color, under), pixels.blend(top, under))
    expected = if grid.has_bit(mask[y], x) { painted } else { (under, under, under) }
    expect (filled[at], tinted[at], stuck[at]) == expected
  }
}
