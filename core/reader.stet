// Reads messages that are spelled exactly as writer.stet spells them. The format allows other
// spellings too, so anything else is left to `bytes.try_decode` to accept or refuse.

import bytes
import parallel
import ./ledger { Action, Message }
import ./marks { Color, Line, Picture, Point }
import ./stamps { Stamp, Time }
import ./wire

pub fn plain_decode(encoded: [u8]) -> List<Message>? { bytes.try_decode<List<Message>>(encoded) }

pub fn decode(encoded: [u8]) -> List<Message>? {
  tested claim same as plain_decode

  decode_in_parts(encoded, 1 << 20) else plain_decode(encoded)
}

fn decode_in_parts(encoded: [u8], part_size: Size) -> List<Message>? {
  require part_size > 0

  var head = Reader { input: encoded }
  count = try head.list_head(wire.message_names)
  body = encoded[head.at..]
  messages = try if body.size <= part_size { read_all(body) } else { read_parts(body, part_size) }
  if messages.size == count { messages } else { none }
}

// Each part starts at what looks like a message. If every part then holds whole messages, those
// guesses were right.
fn read_parts(body: [u8], part_size: Size) -> List<Message>? {
  require part_size > 0

  var parts = List<[u8]>(), rest = body
  while rest.size > part_size and rest[part_size..].find_bytes(wire.stamp) is some(offset) {
    parts.push(rest[..part_size + offset])
    rest = rest[part_size + offset..]
  }

  parts.push(rest)
  lists = parallel.map(parts, read_all)
  var messages = List<Message>()
  messages.reserve_exact(lists.sum(list => list?.size else 0))
  for list in take lists { messages.append(try list) }
  messages
}

fn read_all(input: [u8]) -> List<Message>? {
  var reader = Reader { input }, messages = List<Message>()
  while reader.skip(wire.stamp) {
    time = try Time.of(try reader.number(wire.natural))
    author = try reader.byte()
    messages.push(Message { stamp: Stamp { time, author }, action: try reader.action() })
  }

  if reader.at == input.size { messages } else { none }
}

type Reader { input: [u8], at: Size = 0 }

fn Reader.action(edit self) -> Action? {
  if @skip(wire.stroke) {
    line = try @line()
    return :draw(:stroke(line, try @color()))
  }

  if @skip(wire.eraser) { return :draw(:eraser(try @line())) }
  if @skip(wire.undo) { return :undo }
  if not (@skip(wire.sticker) and @skip(wire.point)) { return none }
  corner = try point_at(@input, edit @at)
  :draw(:sticker(corner, try @picture()))
}

inline fn Reader.color(edit self) -> Color? {
  if not @skip(wire.color) { return none }
  (alpha, blue, red, green) = (try @byte(), try @byte(), try @byte(), try @byte())
  Color { red, green, blue, alpha }
}

fn Reader.picture(edit self) -> Picture? {
  if not @skip(wire.picture) { return none }
  height = try u16.of(try @number(wire.natural))
  size = try @number(wire.byte_run)
  rgba = try @input.slice(@at, @at + size)
  @at += size
  width = try u16.of(try @number(wire.natural))
  if size == Int(width) * height * 4 { Picture { width, height, rgba } } else { none }
}

inline fn Reader.line(edit self) -> Line? {
  if not @skip(wire.line) { return none }
  radius = try @byte()
  count = try @list_head(wire.point_names)

  // A point takes at least two bytes, so a false count can't claim much memory.
  if count > (@input.size - @at) / 2 { return none }
  var points = List.filled(count, Point { x: 0, y: 0 }), at = @at
  for edit point in points { point = try point_at(@input, edit at) }
  @at = at
  Line { points, radius }
}

inline fn point_at(input: [u8], edit at: Size) -> Point? {
  // On a large canvas, most points are two positive numbers of two bytes.
  if input.le64(at) is some(word)
      and word & 0xff00_00ff == (u64(wire.one_byte_follows) + 1) * 0x100_0001 {
    point = Point { x: i16.wrap(word >> 8), y: i16.wrap(word >> 32) }
    if min(point.x, point.y) >= 256 {
      at += 6
      return point
    }
  }

  x = try coordinate_at(input, edit at)
  Point { x, y: try coordinate_at(input, edit at) }
}

// Neighboring points take the same branches, so the next one needn't wait for this one's size.
inline fn coordinate_at(input: [u8], edit at: Size) -> i16? {
  word = try (input.le32(at) else last_word(input, at))
  first = word & ~u32(wire.negative) & 0xff
  sign = i16.wrap(i32.wrap(word <<% 26) >> 31)
  if first == wire.one_byte_follows + 1 and i16.wrap(word >> 8) >= 256 {
    at += 3
    return i16.wrap(word >> 8) ^ sign
  }

  if first == wire.one_byte_follows and u8.wrap(word >> 8) >= wire.one_byte_follows {
    at += 2
    return i16(u8.wrap(word >> 8)) ^ sign
  }

  if first >= wire.one_byte_follows { return none }
  at += 1
  i16(first) ^ sign
}

// A number that's cut short gets zeros, and so is refused for being too small for its size.
fn last_word(input: [u8], at: Size) -> u32? {
  if at < input.size { u32.wrap(input[at..].load_le64_padded()) } else { none }
}

inline fn Reader.list_head(edit self, names: [u8]) -> Size? {
  if @skip([wire.empty_list]) { return 0 }
  count = try @number(wire.records)
  if count > 0 and @skip(names) { count } else { none }
}

inline fn Reader.byte(edit self) -> u8? { u8.of(try @number(wire.natural)) }

// Reads the number of a value of this kind. No message has one of more than seven bytes.
inline fn Reader.number(edit self, kind: u8) -> Size? {
  first = (try @input.get(@at)) ^ kind
  @at += 1
  if first < wire.one_byte_follows { return first }
  size = Int(first) - wire.one_byte_follows + 1
  if size > 7 or size > @input.size - @at { return none }
  number = Int(@input[@at..].load_le64_padded() & ((u64(1) << (8 * size)) - 1))
  @at += size
  if wire.extra_bytes(number) == size { number } else { none }
}

// Moves past these bytes if they come next.
inline fn Reader.skip(edit self, expected: [u8]) -> Bool {
  is_next = @input[@at..].starts_with(expected)
  if is_next { @at += expected.size }
  is_next
}
