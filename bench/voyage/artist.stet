// Makes up the marks of a long voyage, one sitting at a time.

import doodles { Area, Color, Line, Mark, Picture, Point }
import random { Rng }

pub const width = 1920
pub const height = 1080

// A steady hand changes its speed a little at each point. A shaky one picks a new direction, and a
// hasty one leaves its points far apart.
pub table Hand | max_step: Int | max_change: Int {
  steady       | 5             | 1
  shaky        | 4             | 8
  hasty        | 24            | 6
}

pub type Artist { rng: Rng, hand: Hand, stickers: List<Picture> }

pub fn Artist.new(seed: Int, hand: Hand) -> Artist {
  Artist { rng: random.new(seed), hand, stickers: List.filled_by(12, i => soft_disc(i)) }
}

fn soft_disc(number: Int) -> Picture {
  side = 64 + number * 64 / 11
  var rgba = List<u8>()
  for y in 0..side {
    for x in 0..side {
      inset = side - ((2 * x + 1 - side).pow(2) + (2 * y + 1 - side).pow(2)).isqrt()
      rgba.extend([u8(number * 20), u8(x), u8(y * 2), u8((inset * 12).clamp(0, 255))])
    }
  }

  Picture { width: u16(side), height: u16(side), rgba }
}

// Returns marks that keep to one patch. About half of the translucent ones come in long runs.
pub fn Artist.sitting(edit self, count: Size) -> List<Mark> {
  patch = @part_of(Area { x: 0, y: 0, width, height }, 500, 300)
  var marks = List<Mark>()
  while marks.size < count {
    if @rng.below(1500) == 0 { marks.append(@shading(patch)) } else { marks.push(@mark(patch)) }
  }

  marks.truncate(count)
  marks
}

fn Artist.mark(edit self, patch: Area) -> Mark {
  match @rng.below(86) {
    0..=59 => :stroke(@line(patch, 1, 12), @color(255))
    60..=67 => :eraser(@line(patch, 1, 12))
    68..=81 => :stroke(@line(patch, 5, 30), @pale_color())
    82 => :stroke(@line(patch, 60, 255), if @rng.chance(0.5) { @color(255) } else { @pale_color() })
    else => :sticker(@point_in(patch), @stickers[@rng.below(12)])
  }
}

// Hundreds of translucent strokes over one spot, in one color or in many.
fn Artist.shading(edit self, patch: Area) -> List<Mark> {
  spot = @part_of(patch, 120, 120)
  only_color: Color? = if @rng.chance(0.5) { @pale_color() } else { none }
  count = 100 + @rng.below(400)
  List.filled_by(count, _ => :stroke(@line(spot, 5, 30), only_color else @pale_color()))
}

// The line turns back at the edges of `area`.
fn Artist.line(edit self, area: Area, min_radius: Int, max_radius: Int) -> Line {
  (step, change) = (@hand.max_step, @hand.max_change)
  var at = @point_in(area), dx = @up_to(step), dy = @up_to(step)
  count = 20 + @rng.below(181)
  points = List.filled_by(count, _ => {
    dx = (dx + @up_to(change)).clamp(-step, step)
    dy = (dy + @up_to(change)).clamp(-step, step)
    if not (area.x <= at.x + dx < area.x + area.width) { dx = -dx }
    if not (area.y <= at.y + dy < area.y + area.height) { dy = -dy }
    at = Point { x: i16(at.x + dx), y: i16(at.y + dy) }
    at
  })

  Line { points, radius: u8(min_radius + @rng.below(max_radius - min_radius + 1)) }
}

fn Artist.up_to(edit self, limit: Int) -> Int { @rng.below(2 * limit + 1) - limit }

fn Artist.color(edit self, alpha: u8) -> Color {
  bits = @rng.next()
  Color { red: u8.wrap(bits), green: u8.wrap(bits >> 8), blue: u8.wrap(bits >> 16), alpha }
}

fn Artist.pale_color(edit self) -> Color { @color(u8(16 + @rng.below(185))) }

fn Artist.point_in(edit self, area: Area) -> Point {
  Point { x: i16(area.x + @rng.below(area.width)), y: i16(area.y + @rng.below(area.height)) }
}

fn Artist.part_of(edit self, area: Area, across: Int, down: Int) -> Area {
  corner =
    @point_in(Area { ..area, width: area.width - across + 1, height: area.height - down + 1 })
  Area { x: corner.x, y: corner.y, width: across, height: down }
}
