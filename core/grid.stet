// The canvas is cut into square tiles, and a set of pixels in a tile is a mask of bits.

import masks

pub const tile_size = 32

// The length of a canvas's side. A Point can't reach any further.
pub type Side = Int where 1 <= it <= 32_768

pub data Extent { width: Side, height: Side }

pub fn Extent.columns(self) -> Int { @width.ceil_div(tile_size) }
pub fn Extent.tile_count(self) -> Int { @columns() * @height.ceil_div(tile_size) }

// The column or the row of a tile.
pub type Place = u16 where it < 1024

// A rectangle of tiles, which includes all four of its sides.
pub data Window { left: Place, top: Place, right: Place, bottom: Place }

pub inline fn Window.overlap(self, other: Window) -> Window? {
  (left, right) = (max(@left, other.left), min(@right, other.right))
  (top, bottom) = (max(@top, other.top), min(@bottom, other.bottom))
  if (left <= right) & (top <= bottom) { Window { left, top, right, bottom } } else { none }
}

// Returns the tiles under a rectangle of pixels, which includes all four of its sides. Returns none
// if none of those pixels is on the canvas.
pub inline fn Extent.window(self, left: Int, top: Int, right: Int, bottom: Int) -> Window? {
  (first_x, last_x) = (max(left, 0), min(right, @width - 1))
  (first_y, last_y) = (max(top, 0), min(bottom, @height - 1))
  if first_x > last_x or first_y > last_y { return none }
  Window {
    left: u16(first_x / tile_size),
    top: u16(first_y / tile_size),
    right: u16(last_x / tile_size),
    bottom: u16(last_y / tile_size),
  }
}

pub inline fn Extent.has_whole_tile(self, column: Int, row: Int) -> Bool {
  column < @width / tile_size and row < @height / tile_size
}

// Returns those of a tile's pixels that are on the canvas.
pub inline fn Extent.pixels_in(self, column: Int, row: Int) -> Mask {
  bits = bits_between(0, min(@width - column * tile_size, tile_size) - 1)
  rows = i32(@height - row * tile_size)
  var mask = no_pixels
  for y in 0..tile_size {
    mask[y] = if i32(y) < rows { bits } else { 0 }
  }

  mask
}

// Bit x of row y stands for the tile's pixel (x, y).
pub type Mask = [u32; tile_size]

pub const no_pixels: Mask = [0; tile_size]

// Returns the bits of a mask's row from `first` to `last`, including both.
pub fn bits_between(first: Int, last: Int) -> u32 {
  require 0 <= first <= last < tile_size
  claim every x in 0..32 { has_bit(result, x) == (first <= x <= last) }

  (u32(0xffff_ffff) <<% first) & (u32(0xffff_ffff) >> (tile_size - 1 - last))
}

pub inline fn has_bit(bits: u32, x: Int) -> Bool {
  require 0 <= x < tile_size

  bits & (u32(1) << x) != 0
}

pub inline fn each_bit(bits: u64, visit: fn(masks.Lane64)) {
  var left = bits
  while left != 0 {
    visit(left.trailing_zeros())
    left &= left - 1
  }
}

pub inline fn is_empty(mask: Mask) -> Bool {
  masks.bitmask_x16(y => mask[y] | mask[y + 16] != 0) == 0
}

// Calls `visit` with each half of a row that has a pixel. One vector test finds them all, which is
// faster than a branch for each.
pub inline fn each_half_row(mask: Mask, visit: fn(masks.Lane64, u16)) {
  var halves = [u16(0); tile_size * 2]
  for y in 0..tile_size {
    (halves[2 * y], halves[2 * y + 1]) = (u16.wrap(mask[y]), u16(mask[y] >> 16))
  }

  each_bit(masks.bitmask_x64(k => halves[k] != 0), k => visit(k, halves[k]))
}

pub inline fn overlap(a: Mask, b: Mask) -> Mask {
  var both = no_pixels
  for y in 0..tile_size { both[y] = a[y] & b[y] }
  both
}

pub inline fn union(a: Mask, b: Mask) -> Mask {
  var either = no_pixels
  for y in 0..tile_size { either[y] = a[y] | b[y] }
  either
}

pub inline fn without(a: Mask, b: Mask) -> Mask {
  var rest = no_pixels
  for y in 0..tile_size { rest[y] = a[y] & ~b[y] }
  rest
}
