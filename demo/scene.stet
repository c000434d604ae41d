// The marks that the demo's two people make.

import doodles { Color, Line, Mark, Picture, Point }
import math { pi }

pub const width = 480
pub const height = 360

fn rgb(hex: u32, alpha: u8 = 255) -> Color {
  Color { red: u8.wrap(hex >> 16), green: u8.wrap(hex >> 8), blue: u8.wrap(hex), alpha }
}

fn through(radius: u8, points: [(i16, i16)]) -> Line {
  Line { points: points.map(((x, y)) => Point { x, y }), radius }
}

// Follows `at` as its argument goes from 0 to 1.
fn curve(radius: u8, at: fn(F64) -> (F64, F64)) -> Line {
  points = List.filled_by(81, i => {
    (x, y) = at(F64(i) / 80.0)
    Point { x: i16(x.to_int_clamped(-999, 999)), y: i16(y.to_int_clamped(-999, 999)) }
  })

  Line { points, radius }
}

fn wave(radius: u8, y: F64, phase: F64) -> Line {
  curve(radius, t => (t * 520.0 - 20.0, y + 5.0 * (t * 36.0 + phase).sin()))
}

pub fn sky_and_sea() -> List<Mark> {
  [
    :stroke(through(150, [(0, 110), (480, 110)]), rgb(0xa8dcf7)),
    :stroke(wave(30, 258.0, 0.0), rgb(0x4aa8de)),
    :stroke(wave(30, 300.0, 2.0), rgb(0x2f86c9)),
    :stroke(wave(30, 348.0, 4.0), rgb(0x2268ad)),
  ]
}

pub fn boat() -> List<Mark> {
  [
    :stroke(through(2, [(135, 222), (135, 105)]), rgb(0x5b3a21)),
    :stroke(
      through(8, [(148, 122), (196, 200), (148, 200), (148, 140), (182, 194)]),
      rgb(0xfff6e0),
    ),
    :stroke(through(10, [(156, 168), (166, 190), (154, 190)]), rgb(0xfff6e0)),
    :stroke(
      through(7, [(123, 142), (92, 201), (123, 201), (123, 155), (106, 194), (116, 194)]),
      rgb(0xffd166),
    ),
    :stroke(through(3, [(138, 101), (154, 105), (138, 108)]), rgb(0xe63946)),
    :stroke(through(9, [(72, 222), (206, 222), (186, 238), (92, 238), (72, 222)]), rgb(0xc1440e)),
    :stroke(wave(7, 246.0, 1.0), rgb(0xffffff, 90)),
  ]
}

pub fn storm() -> Mark {
  :stroke(through(14, [(40, 40), (440, 90), (60, 150), (430, 220), (200, 320)]), rgb(0x333344))
}

pub fn rainbow() -> List<Mark> {
  var marks = List<Mark>()
  for i, hex in [u32(0xff3b30), 0xff9500, 0xffe600, 0x34c759, 0x5856d6] {
    size = 170.0 - 11.0 * F64(i)
    arc = curve(6, t => (270.0 - size * (t * pi).cos(), 222.0 - size * (t * pi).sin()))
    marks.push(:stroke(arc, rgb(hex, 140)))
  }

  marks
}

// A sticker with an opaque middle, and rays that fade out.
pub fn sun() -> List<Mark> {
  var rgba = List<u8>()
  for y in -60..60 {
    for x in -60..60 {
      distance = F64(x * x + y * y).sqrt()
      reach = 48.0 + 11.0 * (12.0 * F64(y).atan2(F64(x))).cos()
      alpha = (255.0 * (reach - distance) / (reach - 26.0)).to_int_clamped(0, 255)
      rgba.extend([255, 205, 40, u8(alpha)])
    }
  }

  [:sticker(Point { x: 356, y: 0 }, Picture { width: 120, height: 120, rgba })]
}

// These rub out Monday's sky, though it hasn't reached home yet.
pub fn clouds() -> List<Mark> {
  [
    :eraser(through(13, [(34, 66), (112, 66)])),
    :eraser(through(19, [(62, 52), (84, 54)])),
    :eraser(through(12, [(296, 100), (370, 100)])),
    :eraser(through(18, [(322, 87), (342, 89)])),
  ]
}

pub fn whale() -> List<Mark> {
  skin = rgb(0x4b4276)
  [
    :stroke(through(26, [(310, 296), (352, 298)]), skin),
    :stroke(through(9, [(360, 310), (392, 300), (404, 280)]), skin),
    :stroke(through(6, [(388, 266), (404, 278), (422, 270)]), skin),
    :stroke(through(3, [(304, 291)]), rgb(0xffffff)),
    :stroke(through(1, [(289, 304), (299, 309), (311, 307)]), rgb(0xffffff)),
    :stroke(
      through(2, [(308, 252), (316, 249), (322, 266), (328, 249), (336, 252)]),
      rgb(0xc9f3ff),
    ),
  ]
}
