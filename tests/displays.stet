// A host's screen, which only changes where it's told to.

import /doodles { Area, Color, Drawing }

pub data Display { rgba: List<u8> }

// Shows all of the drawing.
pub fn Display.of(drawing: Drawing) -> Display {
  Display { rgba: drawing.rgba(drawing.whole_area()) else panic("it's the whole canvas") }
}

// Copies just the areas that one call returned.
pub fn Display.show(edit self, drawing: Drawing, areas: [Area]) {
  for i, area in areas {
    rgba = drawing.rgba(area) else panic("an area is off the canvas")
    if rgba.is_empty() { panic("an area is empty") }
    if areas[..i].any(other => overlap(area, other)) { panic("two areas overlap") }
    for y, row in rgba.chunks(area.width * 4).list() {
      at = ((area.y + y) * drawing.width() + area.x) * 4
      @rgba[at..at + row.size].copy_from(row)
    }
  }
}

// Its pixels, row by row.
pub fn Display.picture(self) -> List<Color> {
  List.filled_by(@rgba.size / 4, i => {
    [red, green, blue, alpha] = @rgba[i * 4..i * 4 + 4] else panic("that's four bytes")
    Color { red, green, blue, alpha }
  })
}

fn overlap(a: Area, b: Area) -> Bool {
  a.x < b.x + b.width and b.x < a.x + a.width and a.y < b.y + b.height and b.y < a.y + a.height
}
