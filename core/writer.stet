// Writes messages as the same bytes that `bytes.encode` does, but faster. It measures them first,
// so that it allocates once, and several cores can each write a part of a long list.

import bytes
import parallel
import ./ledger { Message }
import ./marks { Line, Point }
import ./wire

pub fn plain_encode(messages: List<Message>) -> List<u8> {
  claim bytes.try_decode<List<Message>>(result) == messages

  bytes.encode(messages)
}

pub fn encode(messages: List<Message>) -> List<u8> {
  tested claim same as plain_encode

  encode_in_parts(messages, 2048)
}

fn encode_in_parts(messages: [Message], part_size: Size) -> List<u8> {
  require part_size > 0

  var size = list_head_size(messages.size), at: Size = 0
  if messages.size <= part_size {
    var out = List.filled(size + messages.sum(message_size), u8(0))
    put_list_head(edit out, edit at, messages.size, wire.message_names)
    put_messages(edit out[at..], messages)
    return out
  }

  parts = messages.chunks(part_size).list()
  var bounds: List<Int> = [size]
  for bytes_in_part in parallel.map(parts, part => part.sum(message_size)) {
    size += bytes_in_part
    bounds.push(size)
  }

  var out = List.filled(size, u8(0))
  put_list_head(edit out, edit at, messages.size, wire.message_names)
  parallel.parts(edit out, bounds, (number, edit room) => put_messages(edit room, parts[number]))
  out
}

fn put_messages(edit out: [u8], messages: [Message]) {
  var at: Size = 0
  for message in messages {
    put(edit out, edit at, wire.stamp)
    put_head(edit out, edit at, wire.natural, message.stamp.time)
    put_head(edit out, edit at, wire.natural, message.stamp.author)
    match message.action {
      :undo => put(edit out, edit at, wire.undo)
      :draw(:stroke(line, color)) => {
        put(edit out, edit at, wire.stroke)
        put_line(edit out, edit at, line)
        put(edit out, edit at, wire.color)
        for channel in [color.alpha, color.blue, color.red, color.green] {
          put_head(edit out, edit at, wire.natural, channel)
        }
      }
      :draw(:eraser(line)) => {
        put(edit out, edit at, wire.eraser)
        put_line(edit out, edit at, line)
      }
      :draw(:sticker(corner, picture)) => {
        put(edit out, edit at, wire.sticker)
        put(edit out, edit at, wire.point)
        at += put_points(edit out[at..], [corner])
        put(edit out, edit at, wire.picture)
        put_head(edit out, edit at, wire.natural, picture.height)
        put_head(edit out, edit at, wire.byte_run, picture.rgba.size)
        put(edit out, edit at, picture.rgba)
        put_head(edit out, edit at, wire.natural, picture.width)
      }
    }
  }
}

fn put_line(edit out: [u8], edit at: Size, line: Line) {
  put(edit out, edit at, wire.line)
  put_head(edit out, edit at, wire.natural, line.radius)
  put_list_head(edit out, edit at, line.points.size, wire.point_names)
  at += put_points(edit out[at..], line.points)
}

inline fn put_list_head(edit out: [u8], edit at: Size, count: Size, names: [u8]) {
  if count == 0 {
    put(edit out, edit at, [wire.empty_list])
  } else {
    put_head(edit out, edit at, wire.records, count)
    put(edit out, edit at, names)
  }
}

inline fn put(edit out: [u8], edit at: Size, part: [u8]) {
  out[at..at + part.size].copy_from(part)
  at += part.size
}

// Puts a value's kind and its number.
inline fn put_head(edit out: [u8], edit at: Size, kind: u8, number: Size) {
  extra = wire.extra_bytes(number)
  out[at] = kind | u8(if extra == 0 { number } else { wire.one_byte_follows + extra - 1 })
  for i in 0..extra { out[at + 1 + i] = u8.wrap(number >> (8 * i)) }
  at += 1 + extra
}

const run_size = 64

// Returns how many bytes it wrote. It may spoil the three after those.
simd fn put_points(edit out: [u8], points: [Point]) -> Size {
  var at: Size = 0, words = [u32(0); 2 * run_size]
  for run in points.chunks(run_size) {
    for i in 0..min(run.size, run_size) {
      (words[2 * i], words[2 * i + 1]) = (coded(run[i].x), coded(run[i].y))
    }

    for word in words[..2 * run.size] {
      size: Int = word >> 24
      if at + 4 <= out.size {
        out.store_le32(at, word)
      } else {
        for i in 0..size { out[at + i] = u8.wrap(word >> (8 * i)) }
      }

      at += size
    }
  }

  at
}

// Returns a coordinate's one to three bytes, with their number in the top byte.
inline fn coded(coordinate: i16) -> u32 {
  sign = i32(coordinate) >> 15
  (kind, number) = (u32(sign & wire.negative), u32.wrap(i32(coordinate) ^ sign))
  if number < wire.one_byte_follows {
    kind | number | (1 << 24)
  } else if number < 256 {
    kind | wire.one_byte_follows | (number <<% 8) | (2 << 24)
  } else {
    kind | (wire.one_byte_follows + 1) | (number <<% 8) | (3 << 24)
  }
}

fn message_size(message: Message) -> Int {
  action_size = match message.action {
    :undo => wire.undo.size
    :draw(:stroke(line, color)) => {
      channels =
        [color.alpha, color.blue, color.red, color.green].sum(channel => head_size(channel))
      wire.stroke.size + line_size(line) + wire.color.size + channels
    }
    :draw(:eraser(line)) => wire.eraser.size + line_size(line)
    :draw(:sticker(corner, picture)) => {
      heads = head_size(picture.height) + head_size(picture.rgba.size) + head_size(picture.width)
      names = wire.sticker.size + wire.point.size + wire.picture.size
      names + points_size([corner]) + heads + picture.rgba.size
    }
  }

  wire.stamp.size + head_size(message.stamp.time) + head_size(message.stamp.author) + action_size
}

fn line_size(line: Line) -> Int {
  wire.line.size
    + head_size(line.radius)
    + list_head_size(line.points.size)
    + points_size(line.points)
}

// Both kinds of list have two names.
inline fn list_head_size(count: Size) -> Int {
  if count == 0 { 1 } else { head_size(count) + wire.point_names.size }
}

inline fn head_size(number: Size) -> Int { 1 + wire.extra_bytes(number) }

simd fn points_size(points: [Point]) -> Int {
  var size = 0
  for run in points.chunks(1 << 16) {
    // A run is short enough that its sum fits, and narrow sums are quicker.
    var sum: u32 = 0
    for point in run {
      sum = sum +% (coded(point.x) >> 24) +% (coded(point.y) >> 24)
    }

    size += sum
  }

  size
}
