// The shapes of short segments by narrow brushes, which are most of what a finger or a pen draws.
// They're worked out by spans.stet when the package is built.

import ./grid { tile_size }
import ./marks { Point }
import ./spans { Brush, Edge, Spans, Sweep, no_spans }

pub const max_radius = 32
pub const max_step = 9

const shapes_across = 2 * max_step + 1

// Stands for a row that a shape doesn't reach.
const absent: i8 = -128

// The right side of every shape, relative to the top of its segment: by radius, then dy, then dx.
// There's a band of padding between them, so that a band can start at any of a shape's rows.
const sides: List<i8> = all_sides()

// Where each radius starts in `sides`.
const starts: List<i32> = List.filled_by(max_radius + 1, radius => {
  i32(tile_size + List.filled_by(radius, r => stride(u8(r))).sum() * shapes_across * (max_step + 1))
})

inline fn stride(radius: u8) -> i32 { 2 * i32(radius) + max_step + tile_size }

fn all_sides() -> List<i8> {
  var all = List.filled(tile_size, absent)
  for radius in 0..=max_radius {
    brush = Brush.new(u8(radius))
    top = Point { x: 100, y: i16(radius) }
    for dy in 0..=max_step {
      for dx in -max_step..=max_step {
        sweep = Sweep.new(top, Point { x: i16(top.x + dx), y: i16(top.y + dy) }, u8(radius))
        height = 2 * radius + 1 + dy
        for y in 0..height by tile_size {
          right = sweep.spans(brush, i16(y)).right
          for x in right.first_items(height - y) { all.push(i8(x - top.x)) }
        }

        all.grow_by(stride(u8(radius)) - height, absent)
      }
    }
  }

  all
}

// Whether the table has the shape of a segment, for any radius up to `max_radius`. It leaves out
// one whose pixels might lie beyond the last Point.
pub inline fn is_listed(a: Point, b: Point) -> Bool {
  ((i32(a.x) - b.x).abs() <= max_step)
    & ((i32(a.y) - b.y).abs() <= max_step)
    & (a.x.abs() <= 32_767 - max_radius - max_step)
}

// A listed segment. Row y of its right side is at `right + y` in the table, and its left side is
// the right side of its mirror image.
pub data Step { x: i16, left: i32, right: i32 }

// The result means nothing unless the segment is listed.
pub inline fn Step.new(a: Point, b: Point, radius: u8) -> Step {
  require radius <= max_radius
  claim never panics

  is_downward = a.y <= b.y
  dx = if is_downward { i32(b.x) - a.x } else { i32(a.x) - b.x }
  (top, bottom) = (i32(min(a.y, b.y)), i32(max(a.y, b.y)))
  upright = (bottom - top) * shapes_across + max_step
  origin = starts[radius] +% (i32(radius) - top)
  Step {
    x: if is_downward { a.x } else { b.x },
    left: origin +% (upright - dx) *% stride(radius),
    right: origin +% (upright + dx) *% stride(radius),
  }
}

// Returns the spans in the band that starts at `band_top`, which the shape has to reach.
pub inline fn Step.spans(self, band_top: i16) -> Spans {
  claim result == @spans_at(band_top) and result.is_tidy()

  spans_around(@x, band_at(Int(@left) + band_top), band_at(Int(@right) + band_top))
}

// The same, for any band.
pub spec fn Step.spans_at(self, band_top: i16) -> Spans {
  opaque

  (left, right) = (Int(@left) + band_top, Int(@right) + band_top)
  if min(left, right) < 0 or max(left, right) + tile_size > sides.size { return no_spans }
  spans_around(@x, band_at(left), band_at(right))
}

inline fn spans_around(x: i16, leftward: Edge, rightward: Edge) -> Spans {
  claim never panics
  claim result.is_tidy()

  var spans = no_spans
  for k in 0..tile_size {
    (left, right) = (x -% leftward[k], x +% rightward[k])
    has_pixels = (rightward[k] != absent) & (left <= right)
    spans.left[k] = if has_pixels { left } else { spans.left[k] }
    spans.right[k] = if has_pixels { right } else { spans.right[k] }
  }

  spans
}

inline fn band_at(at: Int) -> Edge {
  require 0 <= at <= sides.size - tile_size
  claim never panics

  window = sides[at..at + tile_size]
  var band = [i16(0); tile_size]
  for k in 0..tile_size { band[k] = window[k] }
  band
}
