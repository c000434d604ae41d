// The level of each pixel in a tile, which is the position of its newest solid among the tile's
// layers. These are the "per-pixel order stamps" of SPEC.md. In the code, only a mark has a stamp.
//
// They're stored a bit at a time: plane b is a mask of the pixels whose level has bit b set. So a
// few vector operations compare or set all 1,024 of them, and there are only as many planes as
// needed.

import ./grid { Mask, Spot, has, tile_size }

pub type PixelLevels { planes: List<Mask> = [] }

type Bit = u32 where it <= 1

pub spec fn PixelLevels.at(self, spot: Spot) -> Int {
  opaque

  number(@planes, @planes.size, spot)
}

pub spec fn PixelLevels.has_room_for(self, level: Int) -> Bool { level < weight(@planes.size) }

// A pixel's level, as far as the first few planes give it.
spec fn number(planes: [Mask], count: Int, spot: Spot) -> Int {
  claim 0 <= result < weight(count)

  if count <= 0 or count > planes.size { return 0 }
  number(planes, count - 1, spot) + if has(planes[count - 1], spot) { weight(count - 1) } else { 0 }
}

// What a bit in this plane is worth.
spec fn weight(plane: Int) -> Int {
  claim result >= 1

  if plane <= 0 { 1 } else { 2 * weight(plane - 1) }
}

pub fn PixelLevels.new() -> PixelLevels {
  claim every spot: Spot { result.at(spot) == 0 }

  PixelLevels {}
}

// Call this before any level might reach `highest`.
pub inline fn PixelLevels.make_room(edit self, highest: Size) {
  claim @has_room_for(highest)
  claim every spot: Spot { @at(spot) == (old self).at(spot) }

  @planes.grow_to(highest.bit_width(), grid.no_pixels)
  proof fits_its_width(highest, @planes.size)
}

pub inline fn PixelLevels.set(edit self, mask: Mask, level: Size) {
  require level.bit_width() <= @planes.size
  claim every spot: Spot {
    @at(spot) == if has(mask, spot) { level } else { (old self).at(spot) }
  }

  proof fits_its_width(level, @planes.size)
  var rest = level
  spec var low = 0
  for done, edit plane in @planes {
    invariant level == low + rest * weight(done) and 0 <= low < weight(done)
    invariant every spot: Spot {
      number(@planes, done, spot)
        == if has(mask, spot) { low } else { number(old @planes, done, spot) }
    }

    set_plane(edit plane, mask, u32(rest & 1))
    spec low += (rest & 1) * weight(done)
    rest >>= 1
  }
}

inline fn set_plane(edit plane: Mask, mask: Mask, bit: Bit) {
  claim every spot: Spot {
    has(plane, spot) == if has(mask, spot) { bit == 1 } else { has(old plane, spot) }
  }

  for y in 0..tile_size { plane[y] = (plane[y] & ~mask[y]) | ((0 -% bit) & mask[y]) }
}

// Adds 1 to the levels of the mask's pixels.
pub inline fn PixelLevels.increment(edit self, mask: Mask) {
  claim every spot: Spot {
    spec sum = (old self).at(spot) + Int(has(mask, spot))
    if (old self).has_room_for(sum) { @at(spot) == sum }
  }

  var carry = mask
  for done, edit plane in @planes {
    invariant every spot: Spot {
      number(@planes, done, spot) + (if has(carry, spot) { weight(done) } else { 0 })
        == number(old @planes, done, spot) + Int(has(mask, spot))
    }

    add_to_plane(edit plane, edit carry)
  }
}

inline fn add_to_plane(edit plane: Mask, edit carry: Mask) {
  claim every spot: Spot {
    has(plane, spot) == (has(old plane, spot) != has(old carry, spot))
  }

  claim every spot: Spot {
    has(carry, spot) == (has(old plane, spot) and has(old carry, spot))
  }

  for y in 0..tile_size {
    invariant every k in 0..y {
      plane[k] == (old plane)[k] ^ (old carry)[k] and carry[k] == (old plane)[k] & (old carry)[k]
    }

    (plane[y], carry[y]) = (plane[y] ^ carry[y], plane[y] & carry[y])
  }
}

// Returns the pixels whose level is higher than this one.
pub inline fn PixelLevels.above(self, level: Size) -> Mask {
  require level.bit_width() <= @planes.size
  claim every spot: Spot { has(result, spot) == (@at(spot) > level) }

  proof fits_its_width(level, @planes.size)
  var higher = grid.no_pixels, rest = level
  spec var low = 0
  for done, plane in @planes {
    invariant level == low + rest * weight(done) and 0 <= low < weight(done)
    invariant every spot: Spot { has(higher, spot) == (number(@planes, done, spot) > low) }

    compare_plane(plane, u32(rest & 1), edit higher)
    spec low += (rest & 1) * weight(done)
    rest >>= 1
  }

  higher
}

inline fn compare_plane(plane: Mask, bit: Bit, edit higher: Mask) {
  claim every spot: Spot {
    has(higher, spot)
      == if bit == 1 {
        has(plane, spot) and has(old higher, spot)
      } else {
        has(plane, spot) or has(old higher, spot)
      }
  }

  is_clear = bit -% 1
  for y in 0..tile_size {
    higher[y] = (plane[y] & higher[y]) | (is_clear & (plane[y] | higher[y]))
  }
}

proof fn fits_its_width(level: Size, planes: Int) {
  require level.bit_width() <= planes
  claim level < weight(planes)

  prove every n in 0..planes + 1 { weight(n) == 1 << n }
}
