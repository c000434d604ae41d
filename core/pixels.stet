// Colors as the canvas stores them.

import ./marks { Color }

// Red is in the lowest byte, and then come green, blue and alpha.
pub type Pixel = u32

pub fn pack(color: Color) -> Pixel {
  claim unpack(result) == color

  u32(color.red) | (u32(color.green) << 8) | (u32(color.blue) << 16) | (u32(color.alpha) << 24)
}

pub fn unpack(pixel: Pixel) -> Color {
  Color {
    red: u8.wrap(pixel),
    green: u8.wrap(pixel >> 8),
    blue: u8.wrap(pixel >> 16),
    alpha: u8.wrap(pixel >> 24),
  }
}

pub inline fn alpha_of(pixel: Pixel) -> u32 { pixel >> 24 }

// Lays `top` over `under`, and rounds each channel to the nearest value. The result is opaque.
pub inline fn blend(top: Pixel, under: Pixel) -> Pixel {
  tested claim every shift in [0, 8, 16] {
    (result >> shift) & 0xff == mixed((top >> shift) & 0xff, (under >> shift) & 0xff, top >> 24)
  }

  alpha = alpha_of(top)
  red_and_blue = mix_pair(top & 0xff_00ff, under & 0xff_00ff, alpha)
  green = mix_pair((top >> 8) & 0xff, (under >> 8) & 0xff, alpha)
  red_and_blue | (green <<% 8) | 0xff00_0000
}

spec fn mixed(top: Int, under: Int, alpha: Int) -> Int {
  (top * alpha + under * (255 - alpha) + 127) / 255
}

// Mixes two channels at once, one in each half of the word. No sum carries out of its half, and
// adding a sum's high byte before the shift makes that a division by 255.
inline fn mix_pair(top: u32, under: u32, alpha: u32) -> u32 {
  sums = top *% alpha +% under *% (255 -% alpha) +% 0x80_0080
  ((sums +% ((sums >> 8) & 0xff_00ff)) >> 8) & 0xff_00ff
}

pub fn load(rgba: [u8], edit row: [Pixel]) {
  require rgba.size == row.size * 4

  for x, edit pixel in row { pixel = rgba.load_le32(x * 4) }
}

pub fn store(row: [Pixel], edit rgba: [u8]) {
  require rgba.size == row.size * 4

  for x, pixel in row { rgba.store_le32(x * 4, pixel) }
}
