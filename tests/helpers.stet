// Colors, marks and messages for the tests and benchmarks.

import /doodles {
  Author, Color, Drawing, Line, Mark, Message, Picture, Point, RedoNumber, Stamp, Time,
}

pub const seafarer: Author = 1
pub const child: Author = 2

pub const red = Color { red: 255, green: 0, blue: 0 }
pub const green = Color { red: 0, green: 255, blue: 0 }
pub const blue = Color { red: 0, green: 0, blue: 255 }

pub fn point(x: Int, y: Int) -> Point { Point { x: i16(x), y: i16(y) } }

// A line along the top row, one pixel wide.
pub fn across(left: i16, right: i16) -> Line {
  Line { points: [Point { x: left, y: 0 }, Point { x: right, y: 0 }], radius: 0 }
}

pub fn dot(x: i16, y: i16, radius: u8 = 10) -> Line { Line { points: [Point { x, y }], radius } }

pub fn drawn(time: Time, author: Author, mark: Mark) -> Message {
  Message { stamp: Stamp { time, author }, action: :draw(mark) }
}

pub fn undone(time: Time, author: Author) -> Message {
  Message { stamp: Stamp { time, author }, action: :undo }
}

pub fn redone(time: Time, author: Author, number: RedoNumber, mark: Mark) -> Message {
  Message { stamp: Stamp { time, author }, action: :redo(number, mark) }
}

pub fn undone_again(time: Time, author: Author, number: RedoNumber) -> Message {
  Message { stamp: Stamp { time, author }, action: :undo_redo(number) }
}

// Marks at even gaps from time 1, by the first few authors in turn.
pub fn in_turn(marks: [Mark], gap: Duration, authors: Int = 1) -> List<Message> {
  List.filled_by(marks.size, i => drawn(1 + i * gap.ms(), u8(1 + i % authors), marks[i]))
}

pub fn undos_of(messages: [Message]) -> List<Message> {
  messages.map(message => Message { stamp: message.stamp, action: :undo })
}

// The drawing's pixels, row by row.
pub fn picture_of(drawing: Drawing) -> List<Color> {
  List.filled_by(drawing.width() * drawing.height(), at => {
    drawing.pixel(at % drawing.width(), at / drawing.width()) else panic("it's on the canvas")
  })
}

// The drawing's pixels as a letter each, with "." for white and "?" for a mixed color.
pub fn letters_of(drawing: Drawing) -> Text {
  letters = Map.of_pairs([(red, "r"), (green, "g"), (blue, "b"), (doodles.white, ".")])
  picture_of(drawing).map(color => letters.get(color) else "?").join("")
}

// Messages of every kind, whose numbers lie on each side of the sizes at which their bytes change.
pub fn awkward_messages() -> List<Message> {
  limits: List<i16> = [0, 23, 24, 255, 256, 32_767]
  coordinates = limits + limits.map(limit => -1 - limit)
  points = coordinates.flat_map(x => coordinates.map(y => Point { x, y })).repeat(2)
  var messages = List<Message>()
  for bits in 8..55 by 8 {
    messages.extend([undone((1 << bits) - 1, 23), undone(1 << bits, 24)])
  }

  for count in [0, 1, 5, 6, 23, 24, 64, 65, 255, 256] {
    line = Line { points: points[..count], radius: u8.wrap(count) }
    picture = Picture {
      width: u16(count),
      height: 1,
      rgba: List.filled_by(count * 4, i => u8.wrap(i)),
    }

    messages.push(drawn(1 + count, 0, :stroke(line, Color { red: 1, green: 23, blue: 24 })))
    messages.push(drawn((1 << 55) - 1, 255, :eraser(line)))
    messages.push(drawn(1, 1, :sticker(points[count], picture)))
  }

  for i, number in [1, 23, 24, 127, 128, 255, 256, (1 << 56) - 1] {
    messages.extend([
      redone(1 + i, 3, number, :eraser(across(0, 1))),
      undone_again(1 + i, 4, number),
    ])
  }

  messages
}
