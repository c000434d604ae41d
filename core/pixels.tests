import /tests/plain

test "blending matches the plain version" (top: Color, under: Color) {
  expect unpack(blend(pack(top), pack(under))) == plain.over(top, under)
}

test "blending the lightest and darkest values matches it at every alpha" {
  for alpha in 0..256 {
    top = Color { red: 255, green: 0, blue: 255, alpha: u8(alpha) }
    for under in [Color { red: 255, green: 255, blue: 0 }, Color { red: 0, green: 0, blue: 255 }] {
      expect unpack(blend(pack(top), pack(under))) == plain.over(top, under)
    }
  }
}
