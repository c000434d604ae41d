import random

test "the planes act as a number for each pixel" (seed: u32) {
  var rng = random.new(seed), levels = PixelLevels.new(), numbers = [0; 1024]
  for highest in 1..20 {
    levels.make_room(highest)
    var mask = grid.no_pixels
    for edit bits in mask { bits = u32.wrap(rng.next()) }
    level: Size? = if rng.chance(0.5) { rng.below(highest + 1) } else { none }
    if level is some(number) { levels.set(mask, number) } else { levels.increment(mask) }

    limit = rng.below(highest + 1)
    above = levels.above(limit)
    for at, edit number in numbers {
      if grid.has_bit(mask[at / 32], at % 32) { number = level else (number + 1) }
      expect grid.has_bit(above[at / 32], at % 32) == (number > limit)
    }
  }
}
