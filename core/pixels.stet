// Colors as the canvas stores them.

import ./marks { Color }

// Red is in the lowest byte, and then come green, blue and alpha.
pub type Pixel = u32

pub const black: Pixel = 0xff00_0000
pub const white: Pixel = 0xffff_ffff

pub fn pack(color: Color) -> Pixel {
  claim unpack(result) == color
  claim result
    == color.red
      + 0x100 * Int(color.green)
      + 0x1_0000 * Int(color.blue)
      + 0x100_0000 * Int(color.alpha)

  u32(color.red) | (u32(color.green) << 8) | (u32(color.blue) << 16) | (u32(color.alpha) << 24)
}

pub fn unpack(pixel: Pixel) -> Color {
  Color {
    red: u8.wrap(pixel),
    green: u8.wrap(pixel >> 8),
    blue: u8.wrap(pixel >> 16),
    alpha: u8.wrap(pixel >> 24),
  }
}

pub inline fn alpha_of(pixel: Pixel) -> u32 { pixel >> 24 }

// Lays `top` over `under`, and rounds each channel to the nearest value. The result is opaque.
pub spec fn over(top: Pixel, under: Pixel) -> Pixel {
  opaque

  claim is_opaque(result)
  claim if is_opaque(top) { result == top }
  claim if alpha_of(top) == 0 and is_opaque(under) { result == under }

  (a, b) = (unpack(top), unpack(under))
  pack(Color {
    red: mixed(a.red, b.red, a.alpha),
    green: mixed(a.green, b.green, a.alpha),
    blue: mixed(a.blue, b.blue, a.alpha),
  })
}

pub spec fn is_opaque(pixel: Pixel) -> Bool { alpha_of(pixel) == 255 }

pub spec fn is_no_lighter(one: Pixel, other: Pixel) -> Bool {
  opaque

  (a, b) = (unpack(one), unpack(other))
  a.red <= b.red and a.green <= b.green and a.blue <= b.blue
}

pub proof fn blending_keeps_the_order(top: Pixel, dark: Pixel, light: Pixel) {
  require is_no_lighter(dark, light)
  claim is_no_lighter(over(top, dark), over(top, light))
}

pub inline fn blend(top: Pixel, under: Pixel) -> Pixel {
  claim result == over(top, under)

  alpha = alpha_of(top)
  red_and_blue = mix_pair(top & 0xff_00ff, under & 0xff_00ff, alpha)
  green = mix_pair((top >> 8) & 0xff, (under >> 8) & 0xff, alpha)
  red_and_blue | (green <<% 8) | 0xff00_0000
}

spec fn mixed(top: u8, under: u8, alpha: u8) -> u8 { u8((weighted(top, under, alpha) + 127) / 255) }

spec fn weighted(top: u8, under: u8, alpha: u8) -> Int {
  claim 0 <= result <= 255 * 255

  Int(top) * alpha + Int(under) * (255 - alpha)
}

// Mixes two channels at once, one in each half of the word. No sum carries out of its half.
inline fn mix_pair(top: u32, under: u32, alpha: u32) -> u32 {
  proved require top & 0xff_00ff == top, under & 0xff_00ff == under, alpha <= 255
  claim result
    == mixed(u8.wrap(top), u8.wrap(under), u8(alpha))
      + 65_536 * Int(mixed(u8.wrap(top >> 16), u8.wrap(under >> 16), u8(alpha)))

  spec low = weighted(u8.wrap(top), u8.wrap(under), u8(alpha))
  spec high = weighted(u8.wrap(top >> 16), u8.wrap(under >> 16), u8(alpha))
  prove top == u8.wrap(top) + 65_536 * Int(u8.wrap(top >> 16))
  prove under == u8.wrap(under) + 65_536 * Int(u8.wrap(under >> 16))
  prove top * alpha + under * (255 - alpha) == low + 65_536 * high
  sums = top *% alpha +% under *% (255 -% alpha) +% 0x80_0080
  divide_pair(sums)
}

// Adding each sum's high byte before the shift makes that a division by 255.
inline fn divide_pair(sums: u32) -> u32 {
  spec low = sums % 65_536
  spec high = sums / 65_536

  proved require 128 <= low <= 65_153, 128 <= high <= 65_153
  claim result == (low - 1) / 255 + 65_536 * ((high - 1) / 255)

  ((sums +% ((sums >> 8) & 0xff_00ff)) >> 8) & 0xff_00ff
}

// Half of a tile's row, which fills one vector and one line of the cache.
pub const strip_size = 16

pub type Strip = [Pixel; strip_size]

// A translucent color that's ready to blend. `low` and `high` are its share of the two bytes in
// each half of a pixel, with 128 added for the rounding.
pub type Tint { clearness: u16, low: Halves, high: Halves, pub readonly color: ProofOnly<Pixel> }
  claim @clearness == 255 - alpha_of(@color)
  claim every x in 0..strip_size {
    @low[2 * x] == share(unpack(@color).red, @color)
      and @low[2 * x + 1] == share(unpack(@color).blue, @color)
      and @high[2 * x] == share(unpack(@color).green, @color)
      and @high[2 * x + 1] == share(255, @color)
  }

spec fn share(channel: u8, color: Pixel) -> Int {
  claim 128 <= result <= 255 * 255 + 128

  Int(channel) * alpha_of(color) + 128
}

type Halves = [u16; strip_size * 2]

pub inline fn Tint.new(color: Pixel) -> Tint {
  alpha = alpha_of(color)
  red_and_blue = (color & 0xff_00ff) * alpha + 0x80_0080
  green_and_alpha = (((color >> 8) & 0xff) | 0xff_0000) * alpha + 0x80_0080
  Tint {
    clearness: u16(255 - alpha),
    low: halves([red_and_blue; strip_size]),
    high: halves([green_and_alpha; strip_size]),
    color: proof_only(color),
  }
}

// The same as `blend` on each pixel of an opaque strip.
pub inline fn Tint.over(self, under: Strip) -> Strip {
  claim every x in 0..strip_size {
    if is_opaque(under[x]) { result[x] == over(@color, under[x]) }
  }

  var mixes = halves(under), strip = under
  spec before = mixes
  for k in 0..strip_size * 2 {
    invariant every i in 0..strip_size * 2 {
      mixes[i] == if i < k { tinted(before[i], @clearness, @low[i], @high[i]) } else { before[i] }
    }

    mixes[k] = tinted(mixes[k], @clearness, @low[k], @high[k])
  }

  for x in 0..strip_size {
    proof if is_opaque(under[x]) {
      halves_blend(@color, under[x], mixes[2 * x], mixes[2 * x + 1])
    }

    strip[x] = u32(mixes[2 * x]) | (u32(mixes[2 * x + 1]) << 16)
  }

  strip
}

inline fn tinted(half: u16, clearness: u16, low: u16, high: u16) -> u16 {
  divide_by_255((half & 0xff) *% clearness +% low)
    | (divide_by_255((half >> 8) *% clearness +% high) <<% 8)
}

proof fn halves_blend(color: Pixel, under: Pixel, low: u16, high: u16) {
  spec top = unpack(color)
  spec below = unpack(under)
  spec clearness = u16(255 - alpha_of(color))

  require is_opaque(under)
  require low
    == tinted(u16.wrap(under), clearness, u16(share(top.red, color)), u16(share(top.green, color)))
  require high
    == tinted(u16(under >> 16), clearness, u16(share(top.blue, color)), u16(share(255, color)))

  claim u32(low) | (u32(high) << 16) == over(color, under)

  half_blends(color, top.red, top.green, u16.wrap(under))
  half_blends(color, top.blue, 255, u16(under >> 16))
  prove high == Int(mixed(top.blue, below.blue, top.alpha)) + 256 * 255
}

proof fn half_blends(color: Pixel, low: u8, high: u8, half: u16) {
  spec alpha = unpack(color).alpha

  claim tinted(half, u16(255 - alpha_of(color)), u16(share(low, color)), u16(share(high, color)))
    == mixed(low, u8.wrap(half), alpha) + 256 * Int(mixed(high, u8.wrap(half >> 8), alpha))

  channel_blends(color, low, half & 0xff)
  channel_blends(color, high, half >> 8)
}

proof fn channel_blends(color: Pixel, top: u8, under: u16) {
  spec sum = under *% u16(255 - alpha_of(color)) +% u16(share(top, color))

  require under <= 255

  claim divide_by_255(sum) == mixed(top, u8(under), unpack(color).alpha)
}

inline fn divide_by_255(sum: u16) -> u16 { u16((u32(sum) * 257) >> 16) }

inline fn halves(strip: Strip) -> Halves {
  claim every x in 0..strip_size {
    result[2 * x] == strip[x] % 65_536 and result[2 * x + 1] == strip[x] / 65_536
  }

  var both = [u16(0); strip_size * 2]
  for x in 0..strip_size {
    (both[2 * x], both[2 * x + 1]) = (u16.wrap(strip[x]), u16(strip[x] >> 16))
  }

  both
}

pub spec fn is_stored(pixel: Pixel, rgba: [u8], at: Int) -> Bool {
  0 <= at <= rgba.size - 4
    and unpack(pixel)
      == Color { red: rgba[at], green: rgba[at + 1], blue: rgba[at + 2], alpha: rgba[at + 3] }
}

pub inline fn store(row: [Pixel], edit rgba: [u8]) {
  require rgba.size == row.size * 4
  claim every x, pixel in row { is_stored(pixel, rgba, x * 4) }

  for x, pixel in row { rgba.store_le32(x * 4, pixel) }
}
