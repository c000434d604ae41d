import /doodles { Author, Color, Drawing, Line, Mark, Message, Point, Stamp, Time }

pub const seafarer: Author = 1
pub const child: Author = 2

pub const red = Color { red: 255, green: 0, blue: 0 }
pub const green = Color { red: 0, green: 255, blue: 0 }
pub const blue = Color { red: 0, green: 0, blue: 255 }

// A line along the top row, one pixel wide.
pub fn across(left: i16, right: i16) -> Line {
  Line { points: [Point { x: left, y: 0 }, Point { x: right, y: 0 }], radius: 0 }
}

pub fn drawn(time: Time, author: Author, mark: Mark) -> Message {
  Message { stamp: Stamp { time, author }, action: :draw(mark) }
}

pub fn undone(time: Time, author: Author) -> Message {
  Message { stamp: Stamp { time, author }, action: :undo }
}

// The drawing's pixels, row by row.
pub fn picture_of(drawing: Drawing) -> List<Color> {
  List.filled_by(drawing.width() * drawing.height(), at => {
    drawing.pixel(at % drawing.width(), at / drawing.width()) else panic("it's on the canvas")
  })
}

// The drawing's pixels as a letter each, with "." for white and "?" for a mixed color.
pub fn letters_of(drawing: Drawing) -> Text {
  letters = Map.of_pairs([(red, "r"), (green, "g"), (blue, "b"), (doodles.white, ".")])
  picture_of(drawing).map(color => letters.get(color) else "?").join("")
}
