// What people draw.

// An alpha of 255 is opaque, and one of 0 is invisible.
pub data Color { red: u8, green: u8, blue: u8, alpha: u8 = 255 }

Color is Ordered

// A pixel, counted from the top left. It may be off the canvas.
pub data Point { x: i16, y: i16 }

Point is Ordered

// The track of a round brush. It covers each pixel that's within `radius` + 1/2 of the straight
// segments between its points, so it's 2 * `radius` + 1 pixels wide. One point makes a dot.
pub data Line { points: List<Point>, radius: u8 }

Line is Ordered

// Pixels row by row, as bytes of red, green, blue and alpha. The colors aren't premultiplied.
pub data Picture { width: u16, height: u16, rgba: List<u8> }
  where rgba.size == Int(width) * height * 4

Picture is Ordered

// A sticker's point is where its top left corner goes.
pub type Mark = stroke(Line, Color) | eraser(Line) | sticker(Point, Picture)

// Asks for the start of a line's points, ahead of reading them.
pub inline fn prefetch(mark: Mark) {
  if mark is :stroke(line, _) | :eraser(line) {
    for at in 0..min(line.points.size, 256) by 16 { line.points.prefetch(at) }
  }
}

// An arbitrary order of all marks, which every device agrees on.
pub fn sorts_before(a: Mark, b: Mark) -> Bool {
  match (a, b) {
    (:stroke(line, color), :stroke(other_line, other_color)) => if line == other_line {
      color < other_color
    } else {
      line < other_line
    }
    (:eraser(line), :eraser(other_line)) => line < other_line
    (:sticker(corner, picture), :sticker(other_corner, other_picture)) => if corner
        == other_corner {
      picture < other_picture
    } else {
      corner < other_corner
    }
    else => kind_number(a) < kind_number(b)
  }
}

table kind_number(mark: Mark) -> Int {
  :stroke(_, _)  => 0
  :eraser(_)     => 1
  :sticker(_, _) => 2
}
