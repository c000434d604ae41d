import /tests/helpers { across, awkward_messages, blue, drawn, redone, undone, undone_again }
import ./writer

test "what's written is read without the plain reader" (messages: List<Message>) {
  expect decode_in_parts(writer.plain_encode(messages), 1 << 40) == messages
}

test "numbers at the limits of each size are read, in parts of any size" {
  expect decode_in_parts(writer.plain_encode(awkward_messages()), each(1, 100, 1 << 20))
    == awkward_messages()
}

test "a picture that looks like the start of a message isn't misread" {
  inner = writer.plain_encode([undone(300, 1)])[6..].list()
  picture = Picture { width: 3, height: 1, rgba: inner }
  messages: List<Message> = [drawn(1, 1, :sticker(Point { x: 0, y: 0 }, picture))]
  expect read_parts(writer.plain_encode(messages)[6..], 1) is none
  expect decode_in_parts(writer.plain_encode(messages), 1) == messages
  expect decode(writer.plain_encode(messages)) == messages
}

test "damaged or short bytes are only accepted if the plain reader agrees" {
  encoded = writer.plain_encode([
    drawn(1 << 54, 30, :stroke(across(-30, 7), blue)),
    drawn(
      3,
      2,
      :sticker(Point { x: 4, y: 300 }, Picture { width: 1, height: 1, rgba: [1, 2, 3, 4] }),
    ),
    undone(256, 1),
    redone(4, 1, 1, :eraser(across(0, 1))),
    undone_again(5, 1, 24),
    drawn(2, 2, :eraser(Line { points: [Point { x: 24, y: each(i16(0), 24, -300) }], radius: 0 })),
  ])

  for at in 0..encoded.size {
    expect decode_in_parts(encoded[..at], 40) is none
    var damaged = copy encoded
    for byte in 0..256 {
      damaged[at] = u8(byte)
      if decode_in_parts(damaged, 40) is some(messages) { expect plain_decode(damaged) == messages }
    }
  }
}

test "another spelling of a message is still read" {
  // This is an ordinary list, which holds a record with its own names.
  usual = writer.plain_encode([undone(5, 1)])
  expect decode(concat([[0x61, 0x82], usual[2..]])) == [undone(5, 1)]
}
