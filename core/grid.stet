// The canvas is cut into square tiles, and a set of pixels in a tile is a mask of bits.

import masks

pub const tile_size = 32

// The length of a canvas's side. A Point can't reach any further.
pub type Side = Int where 1 <= it <= 32_768

pub data Extent { width: Side, height: Side }

pub fn Extent.columns(self) -> Int { @width.ceil_div(tile_size) }
pub fn Extent.tile_count(self) -> Int { @columns() * @height.ceil_div(tile_size) }

// The column or the row of a tile.
pub type Place = u16 where it < 1024

// A rectangle of tiles, which includes all four of its sides.
pub data Window { left: Place, top: Place, right: Place, bottom: Place }

pub spec fn Window.has(self, column: Int, row: Int) -> Bool {
  @left <= column <= @right and @top <= row <= @bottom
}

pub spec fn Window.lies_in(self, other: Window) -> Bool {
  other.left <= @left and @right <= other.right and other.top <= @top and @bottom <= other.bottom
}

pub inline fn Window.overlap(self, other: Window) -> Window? {
  (left, right) = (max(@left, other.left), min(@right, other.right))
  (top, bottom) = (max(@top, other.top), min(@bottom, other.bottom))
  if (left <= right) & (top <= bottom) { Window { left, top, right, bottom } } else { none }
}

// Returns the tiles under a rectangle of pixels, which includes all four of its sides. Returns none
// if none of those pixels is on the canvas.
pub inline fn Extent.window(self, left: Int, top: Int, right: Int, bottom: Int) -> Window? {
  (first_x, last_x) = (max(left, 0), min(right, @width - 1))
  (first_y, last_y) = (max(top, 0), min(bottom, @height - 1))
  if first_x > last_x or first_y > last_y { return none }
  Window {
    left: u16(first_x / tile_size),
    top: u16(first_y / tile_size),
    right: u16(last_x / tile_size),
    bottom: u16(last_y / tile_size),
  }
}

// Whether a tile's pixel is on the canvas.
pub spec fn Extent.has(self, column: Int, row: Int, spot: Spot) -> Bool {
  opaque

  x_of(column, spot) < @width and y_of(row, spot) < @height
}

pub inline fn Extent.has_whole_tile(self, column: Int, row: Int) -> Bool {
  column < @width / tile_size and row < @height / tile_size
}

// Returns those of a tile's pixels that are on the canvas.
pub inline fn Extent.pixels_in(self, column: Int, row: Int) -> Mask {
  claim every spot: Spot { has(result, spot) == @has(column, row, spot) } by {
    unfold has(result, spot)
  }

  bits = bits_between(0, min(@width - column * tile_size, tile_size) - 1)
  rows = i32(@height - row * tile_size)
  var mask = no_pixels
  for y in 0..tile_size {
    mask[y] = if i32(y) < rows { bits } else { 0 }
  }

  mask
}

// Bit x of row y stands for the tile's pixel (x, y).
pub type Mask = [u32; tile_size]

pub const no_pixels: Mask = [0; tile_size]

// One of a tile's pixels, counted row by row.
pub type Spot = Int where 0 <= it < tile_size * tile_size

pub spec fn spot_of(x: Int, y: Int) -> Spot {
  y.floor_mod(tile_size) * tile_size + x.floor_mod(tile_size)
}

pub spec fn x_of(column: Int, spot: Spot) -> Int { column * tile_size + spot % tile_size }
pub spec fn y_of(row: Int, spot: Spot) -> Int { row * tile_size + spot / tile_size }

pub spec fn has(mask: Mask, spot: Spot) -> Bool {
  opaque

  has_bit(mask[spot / tile_size], spot % tile_size)
}

pub proof fn no_pixels_has_none(spot: Spot) {
  about has(no_pixels, spot)
  claim not has(no_pixels, spot)
}

// Returns the bits of a mask's row from `first` to `last`, including both.
pub fn bits_between(first: Int, last: Int) -> u32 {
  require 0 <= first <= last < tile_size
  claim every x in 0..32 { has_bit(result, x) == (first <= x <= last) }

  (u32(0xffff_ffff) <<% first) & (u32(0xffff_ffff) >> (tile_size - 1 - last))
}

pub inline fn has_bit(bits: u32, x: Int) -> Bool {
  require 0 <= x < tile_size

  bits & (u32(1) << x) != 0
}

// Clears the lowest bit that's set, and returns which it was.
pub inline fn take_lowest(edit bits: u64) -> masks.Lane64 {
  require bits != 0
  claim ((old bits) >> result) & 1 == 1
  claim every k in 0..64 {
    if k < result { ((old bits) >> k) & 1 == 0 }
  }

  claim every k in 0..64 {
    ((bits >> k) & 1 == 1) == (((old bits) >> k) & 1 == 1 and k != result)
  }

  lowest = bits.trailing_zeros()
  bits &= bits - 1
  lowest
}

pub inline fn is_empty(mask: Mask) -> Bool {
  claim result == every spot: Spot { not has(mask, spot) }

  prove every y in 0..tile_size {
    if mask[y] != 0 { has(mask, y * tile_size + mask[y].trailing_zeros()) }
  }

  masks.bitmask_x16(y => mask[y] | mask[y + 16] != 0) == 0
}

// Returns the row that has these two halves.
pub inline fn joined(low: u16, high: u16) -> u32 {
  claim every x in 0..32 {
    has_bit(result, x)
      == if x < 16 { (u64(low) >> x) & 1 == 1 } else { (u64(high) >> (x - 16)) & 1 == 1 }
  }

  u32(low) | (u32(high) << 16)
}

// Returns each half of each row.
pub inline fn half_rows(mask: Mask) -> [u16; tile_size * 2] {
  claim every spot: Spot {
    has(mask, spot) == (result[spot / 16] & (u16(1) << (spot % 16)) != 0)
  }

  var halves = [u16(0); tile_size * 2]
  for y in 0..tile_size {
    invariant every k in 0..y {
      halves[2 * k] == u16.wrap(mask[k]) and halves[2 * k + 1] == mask[k] >> 16
    }

    (halves[2 * y], halves[2 * y + 1]) = (u16.wrap(mask[y]), u16(mask[y] >> 16))
  }

  halves
}

pub inline fn overlap(a: Mask, b: Mask) -> Mask {
  claim every spot: Spot { has(result, spot) == (has(a, spot) and has(b, spot)) }

  var both = no_pixels
  for y in 0..tile_size { both[y] = a[y] & b[y] }
  both
}

pub inline fn union(a: Mask, b: Mask) -> Mask {
  claim every spot: Spot { has(result, spot) == (has(a, spot) or has(b, spot)) }

  var either = no_pixels
  for y in 0..tile_size { either[y] = a[y] | b[y] }
  either
}

pub inline fn without(a: Mask, b: Mask) -> Mask {
  claim every spot: Spot { has(result, spot) == (has(a, spot) and not has(b, spot)) }

  var rest = no_pixels
  for y in 0..tile_size { rest[y] = a[y] & ~b[y] }
  rest
}
