// The order stamp of each pixel in a tile, as a small number.
//
// They're stored a bit at a time: plane b is a mask of the pixels whose stamp has bit b set. So a
// few vector operations compare or set all 1,024 of them, and there are only as many planes as
// needed.

import ./grid { Mask, tile_size }

pub type PixelStamps { planes: List<Mask> = [] }

// Every stamp starts at 0.
pub fn PixelStamps.new() -> PixelStamps { PixelStamps {} }

// Call this before any stamp might reach `highest`.
pub inline fn PixelStamps.make_room(edit self, highest: Size) {
  @planes.grow_to(highest.bit_width(), grid.no_pixels)
}

pub inline fn PixelStamps.set(edit self, mask: Mask, stamp: Size) {
  require stamp.bit_width() <= @planes.size

  var rest = stamp
  for edit plane in @planes {
    bit = 0 -% u32(rest & 1)
    for y in 0..tile_size { plane[y] = (plane[y] & ~mask[y]) | (bit & mask[y]) }
    rest >>= 1
  }
}

// Adds 1 to the stamps of the mask's pixels.
pub inline fn PixelStamps.increment(edit self, mask: Mask) {
  var carry = mask
  for edit plane in @planes {
    for y in 0..tile_size {
      (plane[y], carry[y]) = (plane[y] ^ carry[y], plane[y] & carry[y])
    }
  }
}

// Returns the pixels whose stamp is higher than this one.
pub inline fn PixelStamps.above(self, stamp: Size) -> Mask {
  require stamp.bit_width() <= @planes.size

  var higher = grid.no_pixels, rest = stamp
  for plane in @planes {
    is_clear = u32(rest & 1) -% 1
    for y in 0..tile_size {
      higher[y] = (plane[y] & higher[y]) | (is_clear & (plane[y] | higher[y]))
    }

    rest >>= 1
  }

  higher
}
