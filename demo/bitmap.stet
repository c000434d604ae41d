// Writes drawings as a BMP file.

import doodles { Color, Drawing }

const gap = 8
const gap_color = Color { red: 60, green: 60, blue: 70 }
const header_size = 54

// Puts the drawings in a row, with a frame around each.
pub fn side_by_side(drawings: [Drawing]) -> List<u8> {
  width = gap + drawings.sum(drawing => drawing.width() + gap)
  height = gap + (drawings.map(drawing => drawing.height()).max() else 0) + gap
  var out = header(width, height)
  for y in reverse 0..height {
    for _ in 0..gap { put(edit out, gap_color) }
    for drawing in drawings {
      for x in 0..drawing.width() + gap { put(edit out, drawing.pixel(x, y - gap) else gap_color) }
    }
  }

  out
}

fn header(width: Int, height: Int) -> List<u8> {
  var out = copy "BM".bytes
  for field in [header_size + width * height * 4, 0, header_size, 40, width, height] {
    out.put_le32(u32(field))
  }

  out.put_le16(1)   // One plane.
  out.put_le16(32)  // Bits in a pixel.
  out.grow_to(header_size, 0)
  out
}

fn put(edit out: List<u8>, color: Color) { out.extend([color.blue, color.green, color.red, 255]) }
