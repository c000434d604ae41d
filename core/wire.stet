// The parts of Stet's binary format that messages use (`stet doc BYTES.binary`). A name there is
// two bytes, and a record's fields go in the order of those numbers.

import ./ledger { Action, Message }
import ./marks { Color, Line, Mark, Picture, Point }

// The kinds of value, as the top three bits of the first byte.
pub const natural: u8 = 0x00
pub const negative: u8 = 0x20
pub const byte_run: u8 = 0x40
pub const empty_list: u8 = 0x60
pub const records: u8 = 0xa0

pub type Kind = u8 where it & 0x1f == 0

// A number below this is in the first byte. Otherwise that holds this plus the number's size
// less 1.
pub const one_byte_follows: u8 = 24

// A number has to use as few bytes as it can.
pub inline fn extra_bytes(number: Size) -> Int {
  claim result == size_of(number)

  if number < one_byte_follows { 0 } else { (number.bit_width() + 7) / 8 }
}

// Two fields: stamp and action.
pub const message_names: [u8; 5] = [0x02, 0xc6, 0x0d, 0x9b, 0xea]

// Two fields: x and y.
pub const point_names: [u8; 5] = [0x02, 0x8b, 0xad, 0xf8, 0xb2]

// A record of time and author.
pub const stamp: [u8; 5] = [0x82, 0xd8, 0xc6, 0x2c, 0xf5]

// A record of radius and points.
pub const line: [u8; 5] = [0x82, 0x09, 0x41, 0x53, 0xdb]

// A record of x and y.
pub const point: [u8; 5] = [0x82, 0x8b, 0xad, 0xf8, 0xb2]

// A record of alpha, blue, red and green.
pub const color: [u8; 9] = [0x84, 0x20, 0x30, 0x36, 0x77, 0x28, 0xc0, 0xa1, 0xed]

// A record of height, rgba and width.
pub const picture: [u8; 7] = [0x83, 0xff, 0x6e, 0xa1, 0xe5, 0x98, 0xfb]

// The cases of an action.
pub const draw: [u8; 3] = [0xc1, 0x98, 0x5c]
pub const undo: [u8; 3] = [0xc0, 0x7f, 0x0f]
pub const redo: [u8; 3] = [0xc2, 0x2f, 0x6a]
pub const undo_redo: [u8; 3] = [0xc1, 0x35, 0x01]

// The cases of a mark.
pub const stroke: [u8; 3] = [0xc2, 0x13, 0xb4]
pub const eraser: [u8; 3] = [0xc1, 0x4a, 0x6f]
pub const sticker: [u8; 3] = [0xc2, 0x5e, 0xf3]

// The rest says how messages are spelled. The writer is proved to write exactly this, and the
// reader to read exactly this.

pub spec fn packet_bytes(messages: [Message]) -> List<u8> {
  list_head(messages.size, message_names) + messages.flat_map(message_bytes)
}

pub spec fn message_bytes(message: Message) -> List<u8> {
  stamp
    + head(natural, message.stamp.time)
    + head(natural, message.stamp.author)
    + action_bytes(message.action)
}

pub spec fn action_bytes(action: Action) -> List<u8> {
  match action {
    :draw(mark) => draw + mark_bytes(mark)
    :undo => undo
    :redo(number, mark) => redo + head(natural, number) + mark_bytes(mark)
    :undo_redo(number) => undo_redo + head(natural, number)
  }
}

pub spec fn mark_bytes(mark: Mark) -> List<u8> {
  match mark {
    :stroke(track, ink) => stroke + line_bytes(track) + color_bytes(ink)
    :eraser(track) => eraser + line_bytes(track)
    :sticker(corner, image) => sticker + point + point_bytes(corner) + picture_bytes(image)
  }
}

pub spec fn line_bytes(track: Line) -> List<u8> {
  line
    + head(natural, track.radius)
    + list_head(track.points.size, point_names)
    + track.points.flat_map(point_bytes)
}

pub spec fn color_bytes(ink: Color) -> List<u8> {
  color
    + head(natural, ink.alpha)
    + head(natural, ink.blue)
    + head(natural, ink.red)
    + head(natural, ink.green)
}

pub spec fn picture_bytes(image: Picture) -> List<u8> {
  picture
    + head(natural, image.height)
    + head(byte_run, image.rgba.size)
    + image.rgba
    + head(natural, image.width)
}

pub spec fn point_bytes(at: Point) -> List<u8> { coordinate_bytes(at.x) + coordinate_bytes(at.y) }

pub spec fn coordinate_bytes(coordinate: i16) -> List<u8> {
  kind = if coordinate < 0 { negative } else { natural }
  number = if coordinate < 0 { -1 - Int(coordinate) } else { Int(coordinate) }
  if number < one_byte_follows { return [u8(kind + number)] }
  if number < 256 { return [u8(kind + one_byte_follows), u8(number)] }
  [u8(kind + one_byte_follows + 1), u8(number % 256), u8(number / 256)]
}

pub spec fn list_head(count: Int, names: [u8]) -> List<u8> {
  if count == 0 { [empty_list] } else { head(records, count) + names }
}

// A value's kind and its number.
pub spec fn head(kind: u8, number: Int) -> List<u8> {
  opaque

  claim result.size == 1 + size_of(number)

  [kind | low_bits(number)] + range_list(0, size_of(number)).map(i => byte_of(number, i))
}

// What a number puts in the first byte.
pub spec fn low_bits(number: Int) -> u8 {
  u8(
    if number < one_byte_follows { max(number, 0) } else { one_byte_follows + size_of(number) - 1 }
  )
}

pub spec fn byte_of(number: Int, i: Int) -> u8 {
  if 0 <= i < 8 and 0 <= number <= 1 << 56 { u8.wrap(u64(number) >> (8 * i)) } else { 0 }
}

// How many bytes of a number follow the first.
pub spec fn size_of(number: Int) -> Int {
  claim 0 <= result <= 8

  if number < one_byte_follows { return 0 }
  1
    + Int(number >= 1 << 8)
    + Int(number >= 1 << 16)
    + Int(number >= 1 << 24)
    + Int(number >= 1 << 32)
    + Int(number >= 1 << 40)
    + Int(number >= 1 << 48)
    + Int(number >= 1 << 56)
}
