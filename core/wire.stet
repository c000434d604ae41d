// The parts of Stet's binary format that messages use (`stet doc BYTES.binary`). A name there is
// two bytes, and a record's fields go in the order of those numbers.

// The kinds of value, as the top three bits of the first byte.
pub const natural: u8 = 0x00
pub const negative: u8 = 0x20
pub const byte_run: u8 = 0x40
pub const empty_list: u8 = 0x60
pub const records: u8 = 0xa0

// A number below this is in the first byte. Otherwise that holds this plus the number's size
// less 1.
pub const one_byte_follows: u8 = 24

// A number has to use as few bytes as it can.
pub inline fn extra_bytes(number: Size) -> Int {
  if number < one_byte_follows { 0 } else { (number.bit_width() + 7) / 8 }
}

// Two fields: stamp and action.
pub const message_names: [u8; 5] = [0x02, 0xc6, 0x0d, 0x9b, 0xea]

// Two fields: x and y.
pub const point_names: [u8; 5] = [0x02, 0x8b, 0xad, 0xf8, 0xb2]

// A record of time and author.
pub const stamp: [u8; 5] = [0x82, 0xd8, 0xc6, 0x2c, 0xf5]

// A record of radius and points.
pub const line: [u8; 5] = [0x82, 0x09, 0x41, 0x53, 0xdb]

// A record of x and y.
pub const point: [u8; 5] = [0x82, 0x8b, 0xad, 0xf8, 0xb2]

// A record of alpha, blue, red and green.
pub const color: [u8; 9] = [0x84, 0x20, 0x30, 0x36, 0x77, 0x28, 0xc0, 0xa1, 0xed]

// A record of height, rgba and width.
pub const picture: [u8; 7] = [0x83, 0xff, 0x6e, 0xa1, 0xe5, 0x98, 0xfb]

// The case undo.
pub const undo: [u8; 3] = [0xc0, 0x7f, 0x0f]

// The case draw, and then each case of a mark.
pub const stroke: [u8; 6] = [0xc1, 0x98, 0x5c, 0xc2, 0x13, 0xb4]
pub const eraser: [u8; 6] = [0xc1, 0x98, 0x5c, 0xc1, 0x4a, 0x6f]
pub const sticker: [u8; 6] = [0xc1, 0x98, 0x5c, 0xc2, 0x5e, 0xf3]
