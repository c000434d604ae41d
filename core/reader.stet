// Reads messages that are spelled exactly as writer.stet spells them. The format allows other
// spellings too, so anything else is left to `bytes.try_decode` to accept or refuse.

import bytes
import parallel
import ./ledger { Action, Message, RedoNumber }
import ./marks { Color, Line, Mark, Picture, Point }
import ./stamps { Stamp, Time }
import ./wire

pub fn plain_decode(encoded: [u8]) -> List<Message>? { bytes.try_decode<List<Message>>(encoded) }

pub fn decode(encoded: [u8]) -> List<Message>? {
  tested claim same as plain_decode
  claim never panics
  claim every written: List<Message> {
    if encoded == wire.packet_bytes(written) { result == written }
  }

  decode_in_parts(encoded, 1 << 20) else plain_decode(encoded)
}

fn decode_in_parts(encoded: [u8], part_size: Size) -> List<Message>? {
  require part_size > 0
  claim never panics
  claim terminates
  claim if result is some(found) { encoded == wire.packet_bytes(found) }
  claim every written: List<Message> {
    if encoded == wire.packet_bytes(written) { result == written }
  }

  var head = Reader { input: encoded }
  count = try head.list_head(wire.message_names)
  body = encoded[head.at..]
  in_parts = if body.size > part_size { read_parts(body, part_size) } else { none }
  prove if in_parts is some(found) { read_all(body) == found }
  messages = try (in_parts else read_all(body))
  if messages.size == count { messages } else { none }
}

// Each part starts at what looks like a message. If every part then holds whole messages, those
// guesses were right.
fn read_parts(body: [u8], part_size: Size) -> List<Message>? {
  require part_size > 0
  claim never panics
  claim terminates
  claim if result is some(found) { body == found.flat_map(wire.message_bytes) }

  var parts = List<[u8]>(), rest = body
  while rest.size > part_size and rest[part_size..].find_bytes(wire.stamp) is some(offset) {
    invariant parts.flat_map(part => part) + rest == body and parts.size + rest.size <= body.size
    invariant parts.is_empty() or not rest.is_empty()
    decreases rest.size

    parts.push(rest[..part_size + offset])
    rest = rest[part_size + offset..]
  }

  parts.push(rest)
  lists = parallel.map(parts, read_all)
  var messages = List<Message>()
  prove every i in 0..parts.size { (lists[i]?.size else 0) <= parts[i].size }
  prove parts.sum(part => part.size) == body.size
  messages.reserve_exact(lists.sum(list => list?.size else 0))
  for i, list in take lists {
    invariant messages.flat_map(wire.message_bytes) == parts[..i].flat_map(part => part)
    invariant messages.size <= parts[..i].sum(part => part.size)

    messages.append(try list)
  }

  messages
}

fn read_all(input: [u8]) -> List<Message>? {
  claim never panics
  claim terminates
  claim if result is some(found) {
    input == found.flat_map(wire.message_bytes) and found.size <= input.size
  }

  claim every written: List<Message> {
    if input == written.flat_map(wire.message_bytes) { result == written }
  }

  var reader = Reader { input }, messages = List<Message>()
  while reader.at < input.size {
    invariant input == messages.flat_map(wire.message_bytes) + reader.rest()
    invariant every written: List<Message> {
      if input == written.flat_map(wire.message_bytes) {
        messages.is_prefix_of(written)
          and reader.rest() == written[messages.size..].flat_map(wire.message_bytes)
      }
    }

    decreases input.size - reader.at

    prove every written: List<Message> {
      if input == written.flat_map(wire.message_bytes) {
        messages.size < written.size
          and reader.rest()
            == wire.message_bytes(written[messages.size])
              + written[messages.size + 1..].flat_map(wire.message_bytes)
      }
    }

    messages.push(try reader.message())
  }

  messages
}

// Each method that reads a value makes two claims: it has moved past exactly the bytes of what it
// returns, and if a value's bytes come next, it returns that value.
type Reader { input: [u8], at: Size = 0 }
  claim @at <= @input.size
  claim every method { @input == old @input }

spec fn Reader.rest(self) -> [u8] { @input[@at..] }

inline fn Reader.message(edit self) -> Message? {
  claim if result is some(found) { (old self).rest() == wire.message_bytes(found) + @rest() }
  claim every written: Message {
    if (old self).rest().starts_with(wire.message_bytes(written)) { result == written }
  }

  if not @skip(wire.stamp) { return none }
  time = try Time.of(try @number(wire.natural))
  author = try @byte()
  Message { stamp: Stamp { time, author }, action: try @action() }
}

fn Reader.action(edit self) -> Action? {
  claim if result is some(found) { (old self).rest() == wire.action_bytes(found) + @rest() }
  claim every written: Action {
    if (old self).rest().starts_with(wire.action_bytes(written)) { result == written }
  }

  if @skip(wire.draw) { return :draw(try @mark()) }
  if @skip(wire.undo) { return :undo }
  if @skip(wire.undo_redo) {
    return :undo_redo(try RedoNumber.of(try @number(wire.natural)))
  }

  if not @skip(wire.redo) { return none }
  number = try RedoNumber.of(try @number(wire.natural))
  :redo(number, try @mark())
}

fn Reader.mark(edit self) -> Mark? {
  claim if result is some(found) { (old self).rest() == wire.mark_bytes(found) + @rest() }
  claim every written: Mark {
    if (old self).rest().starts_with(wire.mark_bytes(written)) { result == written }
  }

  if @skip(wire.stroke) {
    line = try @line()
    return :stroke(line, try @color())
  }

  if @skip(wire.eraser) { return :eraser(try @line()) }
  if not (@skip(wire.sticker) and @skip(wire.point)) { return none }
  corner = try point_at(@input, edit @at)
  :sticker(corner, try @picture())
}

inline fn Reader.color(edit self) -> Color? {
  claim if result is some(found) { (old self).rest() == wire.color_bytes(found) + @rest() }
  claim every written: Color {
    if (old self).rest().starts_with(wire.color_bytes(written)) { result == written }
  }

  if not @skip(wire.color) { return none }
  (alpha, blue, red, green) = (try @byte(), try @byte(), try @byte(), try @byte())
  Color { red, green, blue, alpha }
}

fn Reader.picture(edit self) -> Picture? {
  claim if result is some(found) { (old self).rest() == wire.picture_bytes(found) + @rest() }
  claim every written: Picture {
    if (old self).rest().starts_with(wire.picture_bytes(written)) { result == written }
  }

  if not @skip(wire.picture) { return none }
  height = try u16.of(try @number(wire.natural))
  size = try @number(wire.byte_run)
  rgba = try @input.slice(@at, @at + size)
  @at += size
  width = try u16.of(try @number(wire.natural))
  if size == Int(width) * height * 4 { Picture { width, height, rgba } } else { none }
}

inline fn Reader.line(edit self) -> Line? {
  claim if result is some(found) { (old self).rest() == wire.line_bytes(found) + @rest() }
  claim every written: Line {
    if (old self).rest().starts_with(wire.line_bytes(written)) { result == written }
  }

  if not @skip(wire.line) { return none }
  radius = try @byte()
  count = try @list_head(wire.point_names)
  Line { points: try @points(count), radius }
}

inline fn Reader.points(edit self, count: Size) -> List<Point>? {
  claim if result is some(found) { found.size == count }
  claim if result is some(found) {
    (old self).rest() == found.flat_map(wire.point_bytes) + @rest()
  }

  claim every written: List<Point> {
    if written.size == count and (old self).rest().starts_with(written.flat_map(wire.point_bytes)) {
      result == written
    }
  }

  prove every written: List<Point> {
    written.flat_map(wire.point_bytes).size >= 2 * written.size
  } by {
    points_take_two_bytes(written)
  }

  // A point takes at least two bytes, so a false count can't claim much memory.
  if count > (@input.size - @at) / 2 { return none }
  var points = List.filled(count, Point { x: 0, y: 0 }), at = @at
  for i, edit point in points {
    invariant at <= @input.size and @rest() == points[..i].flat_map(wire.point_bytes) + @input[at..]
    invariant every written: List<Point> {
      if written.size == count and @rest().starts_with(written.flat_map(wire.point_bytes)) {
        points[..i] == written[..i]
          and @input[at..].starts_with(written[i..].flat_map(wire.point_bytes))
      }
    }

    point = try point_at(@input, edit at)
  }

  @at = at
  points
}

proof fn points_take_two_bytes(points: [Point]) {
  claim points.flat_map(wire.point_bytes).size >= 2 * points.size
}

inline fn point_at(input: [u8], edit at: Size) -> Point? {
  proved require at <= input.size
  claim at <= input.size
  claim if result is some(found) { input[old at..] == wire.point_bytes(found) + input[at..] }
  claim every written: Point {
    if input[old at..].starts_with(wire.point_bytes(written)) { result == written }
  }

  // On a large canvas, most points are two positive numbers of two bytes.
  if input.le64(at) is some(word)
      and word & 0xff00_00ff == (u64(wire.one_byte_follows) + 1) * 0x100_0001 {
    point = Point { x: i16.wrap(word >> 8), y: i16.wrap(word >> 32) }
    if min(point.x, point.y) >= 256 {
      at += 6
      return point
    }
  }

  x = try coordinate_at(input, edit at)
  Point { x, y: try coordinate_at(input, edit at) }
}

// Neighboring points take the same branches, so the next one needn't wait for this one's size.
inline fn coordinate_at(input: [u8], edit at: Size) -> i16? {
  proved require at <= input.size
  claim at <= input.size
  claim if result is some(found) {
    input[old at..] == wire.coordinate_bytes(found) + input[at..]
  }

  claim every written: i16 {
    if input[old at..].starts_with(wire.coordinate_bytes(written)) { result == written }
  }

  word = try (input.le32(at) else last_word(input, at))
  first = word & ~u32(wire.negative) & 0xff
  sign = i16.wrap(i32.wrap(word <<% 26) >> 31)
  if first == wire.one_byte_follows + 1 and i16.wrap(word >> 8) >= 256 {
    at += 3
    return i16.wrap(word >> 8) ^ sign
  }

  if first == wire.one_byte_follows and u8.wrap(word >> 8) >= wire.one_byte_follows {
    at += 2
    return i16(u8.wrap(word >> 8)) ^ sign
  }

  if first >= wire.one_byte_follows { return none }
  at += 1
  i16(first) ^ sign
}

// A number that's cut short gets zeros, and so is refused for being too small for its size.
fn last_word(input: [u8], at: Size) -> u32? {
  if at < input.size { u32.wrap(input[at..].load_le64_padded()) } else { none }
}

inline fn Reader.list_head(edit self, names: [u8]) -> Size? {
  claim if result is some(found) { (old self).rest() == wire.list_head(found, names) + @rest() }
  claim every written: Size {
    if written < 1 << 56 and (old self).rest().starts_with(wire.list_head(written, names)) {
      result == written
    }
  }

  if @skip([wire.empty_list]) { return 0 }
  count = try @number(wire.records)
  if count > 0 and @skip(names) { count } else { none }
}

inline fn Reader.byte(edit self) -> u8? {
  claim if result is some(found) {
    (old self).rest() == wire.head(wire.natural, found) + @rest()
  }

  claim every written: u8 {
    if (old self).rest().starts_with(wire.head(wire.natural, written)) { result == written }
  }

  u8.of(try @number(wire.natural))
}

// Reads the number of a value of this kind. No message has one of more than seven bytes.
inline fn Reader.number(edit self, kind: wire.Kind) -> Size? {
  claim if result is some(found) { (old self).rest() == wire.head(kind, found) + @rest() }
  claim every written: Size {
    if written < 1 << 56 and (old self).rest().starts_with(wire.head(kind, written)) {
      result == written
    }
  }

  prove every written: Size {
    if written < 1 << 56 and @rest().starts_with(wire.head(kind, written)) {
      @input[@at] ^ kind == wire.low_bits(written)
        and has_digits(@input[@at + 1..], written, wire.size_of(written))
    }
  } by {
    kind_comes_off(kind, wire.low_bits(written))
  }

  first = (try @input.get(@at)) ^ kind
  @at += 1
  if first < wire.one_byte_follows { return first }
  size = Int(first) - wire.one_byte_follows + 1
  if size > 7 or size > @input.size - @at { return none }
  number = number_in(@input[@at..], size)
  @at += size
  prove if wire.size_of(number) == size { @input[old @at..@at] == wire.head(kind, number) } by {
    prove @input[old @at] == kind | wire.low_bits(number)
  }

  if wire.extra_bytes(number) == size { number } else { none }
}

// Returns the number in the first few bytes.
inline fn number_in(input: [u8], size: Int) -> Size {
  require 1 <= size <= 7, size <= input.size
  claim has_digits(input, result, size)
  claim every written: Size {
    if wire.size_of(written) == size and has_digits(input, written, size) { result == written }
  }

  word = input.load_le64_padded()
  number = Int(word & ((u64(1) << (8 * size)) - 1))
  prove every i in 0..8 {
    if i < size { u8.wrap(u64(number) >> (8 * i)) == u8.wrap(word >> (8 * i)) }
  } by bits

  prove every written: Size {
    if wire.size_of(written) == size and has_digits(input, written, size) { number == written }
  } by {
    same_digits(u64(number), u64(written), size)
  }

  number
}

spec fn has_digits(input: [u8], number: Int, size: Int) -> Bool {
  size <= input.size and every i in 0..size { input[i] == wire.byte_of(number, i) }
}

proof fn kind_comes_off(kind: wire.Kind, bits: u8) {
  require bits < 32
  claim (kind | bits) ^ kind == bits by bits
}

proof fn same_digits(a: u64, b: u64, size: Int) {
  require 1 <= size <= 7, a >> (8 * size) == 0, b >> (8 * size) == 0
  require every i in 0..8 {
    if i < size { u8.wrap(a >> (8 * i)) == u8.wrap(b >> (8 * i)) }
  }

  claim a == b by bits
}

// Moves past these bytes if they come next.
inline fn Reader.skip(edit self, expected: [u8]) -> Bool {
  claim result == (old self).rest().starts_with(expected)
  claim if result { (old self).rest() == expected + @rest() } else { @at == old @at }

  is_next = @input[@at..].starts_with(expected)
  if is_next { @at += expected.size }
  is_next
}
