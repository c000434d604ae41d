// Colors as the canvas stores them.

import ./marks { Color }

// Red is in the lowest byte, and then come green, blue and alpha.
pub type Pixel = u32

pub fn pack(color: Color) -> Pixel {
  claim unpack(result) == color

  u32(color.red) | (u32(color.green) << 8) | (u32(color.blue) << 16) | (u32(color.alpha) << 24)
}

pub fn unpack(pixel: Pixel) -> Color {
  Color {
    red: u8.wrap(pixel),
    green: u8.wrap(pixel >> 8),
    blue: u8.wrap(pixel >> 16),
    alpha: u8.wrap(pixel >> 24),
  }
}

pub inline fn alpha_of(pixel: Pixel) -> u32 { pixel >> 24 }

// Lays `top` over `under`, and rounds each channel to the nearest value. The result is opaque.
pub inline fn blend(top: Pixel, under: Pixel) -> Pixel {
  tested claim every shift in [0, 8, 16] {
    (result >> shift) & 0xff == mixed((top >> shift) & 0xff, (under >> shift) & 0xff, top >> 24)
  }

  alpha = alpha_of(top)
  red_and_blue = mix_pair(top & 0xff_00ff, under & 0xff_00ff, alpha)
  green = mix_pair((top >> 8) & 0xff, (under >> 8) & 0xff, alpha)
  red_and_blue | (green <<% 8) | 0xff00_0000
}

spec fn mixed(top: Int, under: Int, alpha: Int) -> Int {
  (top * alpha + under * (255 - alpha) + 127) / 255
}

// Mixes two channels at once, one in each half of the word. No sum carries out of its half, and
// adding a sum's high byte before the shift makes that a division by 255.
inline fn mix_pair(top: u32, under: u32, alpha: u32) -> u32 {
  sums = top *% alpha +% under *% (255 -% alpha) +% 0x80_0080
  ((sums +% ((sums >> 8) & 0xff_00ff)) >> 8) & 0xff_00ff
}

// Half of a tile's row, which fills one vector and one line of the cache.
pub const strip_size = 16

pub type Strip = [Pixel; strip_size]

// A translucent color that's ready to blend. `low` and `high` are its share of the two bytes in
// each half of a pixel, with 128 added for the rounding.
pub type Tint { clearness: u16, low: Halves, high: Halves }

type Halves = [u16; strip_size * 2]

pub inline fn Tint.new(color: Pixel) -> Tint {
  alpha = alpha_of(color)
  red_and_blue = (color & 0xff_00ff) * alpha + 0x80_0080
  green_and_alpha = (((color >> 8) & 0xff) | 0xff_0000) * alpha + 0x80_0080
  Tint {
    clearness: u16(255 - alpha),
    low: halves([red_and_blue; strip_size]),
    high: halves([green_and_alpha; strip_size]),
  }
}

// The same as `blend` on each pixel of an opaque strip.
pub inline fn Tint.over(self, under: Strip) -> Strip {
  var mixes = halves(under), strip = under
  for k in 0..strip_size * 2 {
    low = divide_by_255((mixes[k] & 0xff) *% @clearness +% @low[k])
    high = divide_by_255((mixes[k] >> 8) *% @clearness +% @high[k])
    mixes[k] = low | (high <<% 8)
  }

  for x in 0..strip_size { strip[x] = u32(mixes[2 * x]) | (u32(mixes[2 * x + 1]) << 16) }
  strip
}

inline fn divide_by_255(sum: u16) -> u16 { u16((u32(sum) * 257) >> 16) }

inline fn halves(strip: Strip) -> Halves {
  var both = [u16(0); strip_size * 2]
  for x in 0..strip_size {
    (both[2 * x], both[2 * x + 1]) = (u16.wrap(strip[x]), u16(strip[x] >> 16))
  }

  both
}

pub inline fn load(rgba: [u8], edit row: [Pixel]) {
  require rgba.size == row.size * 4

  for x, edit pixel in row { pixel = rgba.load_le32(x * 4) }
}

pub inline fn store(row: [Pixel], edit rgba: [u8]) {
  require rgba.size == row.size * 4

  for x, pixel in row { rgba.store_le32(x * 4, pixel) }
}
