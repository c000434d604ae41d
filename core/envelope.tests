data Subject { number: Int, width: Side, height: Side, paper: Color } where paper.alpha == 255

fn Subject.label(self) -> Label { label_of(@number, @width, @height, @paper) }

test "a packet opens for its own drawing, and for no other" (
  mine: Subject,
  other: Subject,
  contents: List<u8>,
) {
  packet = seal(mine.label(), contents)
  expect open(mine.label(), packet) == contents
  for yours in [
    Subject { ..mine, number: other.number },
    Subject { ..mine, width: other.width },
    Subject { ..mine, height: other.height },
    Subject { ..mine, paper: other.paper },
  ] {
    if yours != mine { expect open(yours.label(), packet) fails :other_drawing }
  }
}

test "damage to the label isn't taken for another drawing" {
  label = label_of(Int.min_value(), 32_768, 1, Color { red: 1, green: 2, blue: 3 })
  var packet = seal(label, "hello")
  packet[2 + each(0..label.size)] ^= 1
  expect open(label, packet) fails :damaged
}
