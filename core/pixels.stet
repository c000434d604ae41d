// Colors as the canvas stores them.

import ./marks { Color }

// Red is in the lowest byte, and then come green, blue and alpha.
pub type Pixel = u32

pub fn pack(color: Color) -> Pixel {
  claim unpack(result) == color

  u32(color.red) | (u32(color.green) << 8) | (u32(color.blue) << 16) | (u32(color.alpha) << 24)
}

pub fn unpack(pixel: Pixel) -> Color {
  Color {
    red: u8.wrap(pixel),
    green: u8.wrap(pixel >> 8),
    blue: u8.wrap(pixel >> 16),
    alpha: u8.wrap(pixel >> 24),
  }
}

pub fn store(row: [Pixel], edit rgba: [u8]) {
  require rgba.size == row.size * 4

  for x, pixel in row { rgba.store_le32(x * 4, pixel) }
}
