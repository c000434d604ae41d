import /tests/plain

test "blending matches the plain version" (top: Color, under: Color) {
  expect unpack(blend(pack(top), pack(under))) == plain.over(top, under)
}

test "blending the lightest and darkest values matches it at every alpha" {
  for alpha in 0..256 {
    top = Color { red: 255, green: 0, blue: 255, alpha: u8(alpha) }
    for under in [Color { red: 255, green: 255, blue: 0 }, Color { red: 0, green: 0, blue: 255 }] {
      expect unpack(blend(pack(top), pack(under))) == plain.over(top, under)
    }
  }
}

test "a tint matches blending, at every alpha and over every value" (color: u32) {
  for alpha in 0..256 {
    top = (color & 0xff_ffff) | (u32(alpha) << 24)
    for first in 0..256 by strip_size {
      var under = [Pixel(0); strip_size]
      for x, edit pixel in under { pixel = (u32(first + x) * 0x01_0101) | 0xff00_0000 }
      expect Tint.new(top).over(under)[..] == under.map(pixel => blend(top, pixel))
    }
  }
}
