// A slow and obvious painter, written from the rules. It shares only its types with the package.

import /doodles { Color, Line, Message, Picture, Point }

// Paints the marks that weren't undone, oldest first, and returns the pixels row by row.
pub fn paint(messages: [Message], width: Int, height: Int, paper: Color) -> List<Color> {
  var picture = List.filled(width * height, paper)
  for message in messages.sorted_by(message => (message.stamp.time, message.stamp.author)) {
    :draw(mark) = message.action else continue
    if messages.has(Message { stamp: message.stamp, action: :undo }) { continue }
    for at, edit pixel in picture {
      (x, y) = (at % width, at / width)
      match mark {
        :stroke(line, color) => if line_covers(line, x, y) { pixel = over(color, pixel) }
        :eraser(line) => if line_covers(line, x, y) { pixel = paper }
        :sticker(corner, image) => if color_at(image, x - corner.x, y - corner.y) is some(color) {
          pixel = over(color, pixel)
        }
      }
    }
  }

  picture
}

fn color_at(image: Picture, x: Int, y: Int) -> Color? {
  if x < 0 or y < 0 or x >= image.width or y >= image.height { return none }
  at = (y * image.width + x) * 4
  rgba = image.rgba
  Color { red: rgba[at], green: rgba[at + 1], blue: rgba[at + 2], alpha: rgba[at + 3] }
}

pub fn over(top: Color, under: Color) -> Color {
  Color {
    red: mix(top.red, under.red, top.alpha),
    green: mix(top.green, under.green, top.alpha),
    blue: mix(top.blue, under.blue, top.alpha),
  }
}

fn mix(top: Int, under: Int, alpha: Int) -> u8 {
  u8((top * alpha + under * (255 - alpha) + 127) / 255)
}

pub fn line_covers(line: Line, x: Int, y: Int) -> Bool {
  for i, point in line.points {
    if segment_covers(line.points[max(i - 1, 0)], point, line.radius, x, y) { return true }
  }

  false
}

// Whether the pixel is within radius + 1/2 of the nearest point of the segment.
fn segment_covers(a: Point, b: Point, radius: Int, x: Int, y: Int) -> Bool {
  limit = (2 * radius + 1) * (2 * radius + 1)
  (dx, dy) = (Int(b.x) - a.x, Int(b.y) - a.y)
  along = (x - a.x) * dx + (y - a.y) * dy
  length_squared = dx * dx + dy * dy
  if along <= 0 { return 4 * ((x - a.x).pow(2) + (y - a.y).pow(2)) <= limit }
  if along >= length_squared { return 4 * ((x - b.x).pow(2) + (y - b.y).pow(2)) <= limit }
  across = i128((x - a.x) * dy - (y - a.y) * dx)
  4 * across * across <= i128(limit) * length_squared
}
