// Writes messages as the same bytes that `bytes.encode` does, but faster. It measures them first,
// so that it allocates once, and several cores can each write a part of a long list.

import bytes
import parallel
import ./ledger { Action, Message }
import ./marks { Color, Line, Mark, Picture, Point }
import ./wire

pub fn plain_encode(messages: List<Message>) -> List<u8> {
  claim bytes.try_decode<List<Message>>(result) == messages

  bytes.encode(messages)
}

pub fn encode(messages: List<Message>) -> List<u8> {
  tested claim same as plain_encode
  claim result == wire.packet_bytes(messages)

  encode_in_parts(messages, 2048)
}

fn encode_in_parts(messages: [Message], part_size: Size) -> List<u8> {
  require part_size > 0
  claim result == wire.packet_bytes(messages)

  var size = list_head_size(messages.size), at: Size = 0
  if messages.size <= part_size {
    var out = List.filled(size + body_size(messages), u8(0))
    put_list_head(edit out, edit at, messages.size, wire.message_names)
    put_messages(edit out[at..], messages)
    return out
  }

  parts = messages.chunks(part_size).list()
  var bounds: List<Int> = [size]
  for done, bytes_in_part in parallel.map(parts, body_size) {
    invariant bounds.size == done + 1
      and size == bounds[done]
      and bounds[0] == list_head_size(messages.size)
    invariant every k in 0..done {
      bounds[k + 1] == bounds[k] + parts[k].flat_map(wire.message_bytes).size
    }

    size += bytes_in_part
    bounds.push(size)
  }

  var out = List.filled(size, u8(0))
  put_list_head(edit out, edit at, messages.size, wire.message_names)
  spec head = wire.list_head(messages.size, wire.message_names)
  parallel.parts(edit out, bounds, (number, edit room) => {
    invariant out[..bounds[number]]
      == head + parts[..number].flat_map(part => part).flat_map(wire.message_bytes)

    put_messages(edit room, parts[number])
  })

  out
}

fn put_messages(edit out: [u8], messages: [Message]) {
  proved require out.size == messages.flat_map(wire.message_bytes).size
  claim out == messages.flat_map(wire.message_bytes)

  var at: Size = 0
  for i, message in messages {
    invariant at <= out.size and out[..at] == messages[..i].flat_map(wire.message_bytes)

    put_message(edit out, edit at, message)
  }
}

inline fn put_message(edit out: [u8], edit at: Size, message: Message) {
  claim at <= out.size and out[..at] == (old out)[..old at] + wire.message_bytes(message)

  put(edit out, edit at, wire.stamp)
  put_head(edit out, edit at, wire.natural, message.stamp.time)
  put_head(edit out, edit at, wire.natural, message.stamp.author)
  put_action(edit out, edit at, message.action)
}

inline fn put_action(edit out: [u8], edit at: Size, action: Action) {
  claim at <= out.size and out[..at] == (old out)[..old at] + wire.action_bytes(action)

  match action {
    :draw(mark) => {
      put(edit out, edit at, wire.draw)
      put_mark(edit out, edit at, mark)
    }
    :undo => put(edit out, edit at, wire.undo)
    :redo(number, mark) => {
      put(edit out, edit at, wire.redo)
      put_head(edit out, edit at, wire.natural, number)
      put_mark(edit out, edit at, mark)
    }
    :undo_redo(number) => {
      put(edit out, edit at, wire.undo_redo)
      put_head(edit out, edit at, wire.natural, number)
    }
  }
}

inline fn put_mark(edit out: [u8], edit at: Size, mark: Mark) {
  claim at <= out.size and out[..at] == (old out)[..old at] + wire.mark_bytes(mark)

  match mark {
    :stroke(line, color) => {
      put(edit out, edit at, wire.stroke)
      put_line(edit out, edit at, line)
      put_color(edit out, edit at, color)
    }
    :eraser(line) => {
      put(edit out, edit at, wire.eraser)
      put_line(edit out, edit at, line)
    }
    :sticker(corner, picture) => {
      put(edit out, edit at, wire.sticker)
      put(edit out, edit at, wire.point)
      put_points(edit out, edit at, [corner])
      put_picture(edit out, edit at, picture)
    }
  }
}

inline fn put_color(edit out: [u8], edit at: Size, color: Color) {
  claim at <= out.size and out[..at] == (old out)[..old at] + wire.color_bytes(color)

  put(edit out, edit at, wire.color)
  put_head(edit out, edit at, wire.natural, color.alpha)
  put_head(edit out, edit at, wire.natural, color.blue)
  put_head(edit out, edit at, wire.natural, color.red)
  put_head(edit out, edit at, wire.natural, color.green)
}

inline fn put_picture(edit out: [u8], edit at: Size, picture: Picture) {
  claim at <= out.size and out[..at] == (old out)[..old at] + wire.picture_bytes(picture)

  put(edit out, edit at, wire.picture)
  put_head(edit out, edit at, wire.natural, picture.height)
  put_head(edit out, edit at, wire.byte_run, picture.rgba.size)
  put(edit out, edit at, picture.rgba)
  put_head(edit out, edit at, wire.natural, picture.width)
}

inline fn put_points(edit out: [u8], edit at: Size, points: [Point]) {
  claim at <= out.size and out[..at] == (old out)[..old at] + points.flat_map(wire.point_bytes)

  at += write_points(edit out[at..], points)
}

fn put_line(edit out: [u8], edit at: Size, line: Line) {
  claim at <= out.size and out[..at] == (old out)[..old at] + wire.line_bytes(line)

  put(edit out, edit at, wire.line)
  put_head(edit out, edit at, wire.natural, line.radius)
  put_list_head(edit out, edit at, line.points.size, wire.point_names)
  put_points(edit out, edit at, line.points)
}

inline fn put_list_head(edit out: [u8], edit at: Size, count: Size, names: [u8]) {
  claim at <= out.size and out[..at] == (old out)[..old at] + wire.list_head(count, names)

  if count == 0 {
    put(edit out, edit at, [wire.empty_list])
  } else {
    put_head(edit out, edit at, wire.records, count)
    put(edit out, edit at, names)
  }
}

inline fn put(edit out: [u8], edit at: Size, part: [u8]) {
  claim at <= out.size and out[..at] == (old out)[..old at] + part

  out[at..at + part.size].copy_from(part)
  at += part.size
}

// Puts a value's kind and its number.
inline fn put_head(edit out: [u8], edit at: Size, kind: u8, number: Size) {
  claim at <= out.size and out[..at] == (old out)[..old at] + wire.head(kind, number)

  extra = wire.extra_bytes(number)
  out[at] = kind | u8(if extra == 0 { number } else { wire.one_byte_follows + extra - 1 })
  for i in 0..extra { out[at + 1 + i] = u8.wrap(number >> (8 * i)) }
  at += 1 + extra
}

const run_size = 64

// Returns how many bytes it wrote. It may spoil the three after those.
simd fn write_points(edit out: [u8], points: [Point]) -> Size {
  claim result <= out.size and out[..result] == points.flat_map(wire.point_bytes)

  var at: Size = 0, words = [u32(0); 2 * run_size]
  spec var done = 0
  for run in points.chunks(run_size) {
    invariant 0 <= done <= points.size
      and _rest.remaining().flat_map(part => part) == points[done..]
    invariant at <= out.size and out[..at] == points[..done].flat_map(wire.point_bytes)

    for i in 0..min(run.size, run_size) {
      (words[2 * i], words[2 * i + 1]) = (coded(run[i].x), coded(run[i].y))
    }

    spec before = out[..at]
    prove every k in 0..2 * run.size {
      words[k] == coded(if k % 2 == 0 { run[k / 2].x } else { run[k / 2].y })
    }

    for k, word in words[..2 * run.size] {
      invariant at <= out.size and out[..at] == before + words[..k].flat_map(bytes_in)

      put_word(edit out, edit at, word)
    }

    proof words_spell(words[..2 * run.size], run)
    prove points[..done + run.size] == points[..done] + run
    spec done += run.size
  }

  at
}

inline fn put_word(edit out: [u8], edit at: Size, word: u32) {
  proved require 1 <= word >> 24 <= 3
  claim at <= out.size and out[..at] == (old out)[..old at] + bytes_in(word)

  size: Int = word >> 24
  if at + 4 <= out.size {
    out.store_le32(at, word)
  } else {
    for i in 0..size { out[at + i] = u8.wrap(word >> (8 * i)) }
  }

  at += size
}

spec fn bytes_in(word: u32) -> List<u8> {
  if word >> 24 == 1 { return [u8.wrap(word)] }
  if word >> 24 == 2 { return [u8.wrap(word), u8.wrap(word >> 8)] }
  [u8.wrap(word), u8.wrap(word >> 8), u8.wrap(word >> 16)]
}

proof fn words_spell(words: [u32], points: [Point]) {
  require words.size == 2 * points.size
  require every k in 0..points.size {
    words[2 * k] == coded(points[k].x) and words[2 * k + 1] == coded(points[k].y)
  }

  decreases points.size
  claim words.flat_map(bytes_in) == points.flat_map(wire.point_bytes)

  if points.size == 0 { return }
  spec last = points.size - 1
  words_spell(words[..2 * last], points[..last])
}

// Returns a coordinate's one to three bytes, with their number in the top byte.
inline fn coded(coordinate: i16) -> u32 {
  claim 1 <= result >> 24 <= 3 and bytes_in(result) == wire.coordinate_bytes(coordinate)
  claim result >> 24 == wire.coordinate_bytes(coordinate).size

  sign = i32(coordinate) >> 15
  (kind, number) = (u32(sign & wire.negative), u32.wrap(i32(coordinate) ^ sign))
  if number < wire.one_byte_follows {
    kind | number | (1 << 24)
  } else if number < 256 {
    kind | wire.one_byte_follows | (number <<% 8) | (2 << 24)
  } else {
    kind | (wire.one_byte_follows + 1) | (number <<% 8) | (3 << 24)
  }
}

fn body_size(messages: [Message]) -> Int {
  claim result == messages.flat_map(wire.message_bytes).size

  messages.sum(message_size)
}

fn message_size(message: Message) -> Int {
  claim result == wire.message_bytes(message).size

  action_size = match message.action {
    :draw(mark) => wire.draw.size + mark_size(mark)
    :undo => wire.undo.size
    :redo(number, mark) => wire.redo.size + head_size(number) + mark_size(mark)
    :undo_redo(number) => wire.undo_redo.size + head_size(number)
  }

  wire.stamp.size + head_size(message.stamp.time) + head_size(message.stamp.author) + action_size
}

inline fn mark_size(mark: Mark) -> Int {
  claim result == wire.mark_bytes(mark).size

  match mark {
    :stroke(line, color) => {
      channels =
        [color.alpha, color.blue, color.red, color.green].sum(channel => head_size(channel))
      wire.stroke.size + line_size(line) + wire.color.size + channels
    }
    :eraser(line) => wire.eraser.size + line_size(line)
    :sticker(corner, picture) => {
      heads = head_size(picture.height) + head_size(picture.rgba.size) + head_size(picture.width)
      names = wire.sticker.size + wire.point.size + wire.picture.size
      names + points_size([corner]) + heads + picture.rgba.size
    }
  }
}

fn line_size(line: Line) -> Int {
  claim result == wire.line_bytes(line).size

  wire.line.size
    + head_size(line.radius)
    + list_head_size(line.points.size)
    + points_size(line.points)
}

// Both kinds of list have two names.
inline fn list_head_size(count: Size) -> Int {
  if count == 0 { 1 } else { head_size(count) + wire.point_names.size }
}

inline fn head_size(number: Size) -> Int { 1 + wire.extra_bytes(number) }

simd fn points_size(points: [Point]) -> Int {
  claim result == points.flat_map(wire.point_bytes).size

  var size = 0
  spec var done = 0
  for run in points.chunks(1 << 16) {
    invariant 0 <= done <= points.size
      and _rest.remaining().flat_map(part => part) == points[done..]
    invariant size == points[..done].flat_map(wire.point_bytes).size

    // A run is short enough that its sum fits, and narrow sums are quicker.
    var sum: u32 = 0
    for i, point in run {
      invariant sum <= 6 * i and sum == run[..i].flat_map(wire.point_bytes).size

      sum = sum +% (coded(point.x) >> 24) +% (coded(point.y) >> 24)
    }

    size += sum
    prove points[..done + run.size] == points[..done] + run
    spec done += run.size
  }

  size
}
