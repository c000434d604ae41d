// The canvas is cut into square tiles, and a set of pixels in a tile is a mask of bits.

import masks

pub const tile_size = 32

// The length of a canvas's side. A Point can't reach any further.
pub type Side = Int where 1 <= it <= 32_768

pub data Extent { width: Side, height: Side }

// Bit x of row y stands for the tile's pixel (x, y).
pub type Mask = [u32; tile_size]

pub const no_pixels: Mask = [0; tile_size]

// The pixels that a mark covers in one tile. `column` and `row` count tiles.
pub data Patch { column: Int, row: Int, mask: Mask }

// Returns the bits of a mask's row from `first` to `last`, including both.
pub fn bits_between(first: Int, last: Int) -> u32 {
  require 0 <= first <= last < tile_size
  claim every x in 0..32 { has_bit(result, x) == (first <= x <= last) }

  (u32(0xffff_ffff) <<% first) & (u32(0xffff_ffff) >> (tile_size - 1 - last))
}

pub inline fn has_bit(bits: u32, x: Int) -> Bool {
  require 0 <= x < tile_size

  bits & (u32(1) << x) != 0
}

// Calls `visit` with each row that has a pixel. One vector test finds them all, which is faster
// than a branch for each row.
pub inline fn each_row(mask: Mask, visit: fn(masks.Lane32, u32)) {
  var rows = masks.bitmask_x32(y => mask[y] != 0)
  while rows != 0 {
    y = rows.trailing_zeros()
    visit(y, mask[y])
    rows &= rows - 1
  }
}

pub inline fn overlap(a: Mask, b: Mask) -> Mask {
  var both = no_pixels
  for y in 0..tile_size { both[y] = a[y] & b[y] }
  both
}
