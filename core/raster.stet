// Works out which pixels a line covers, one band at a time.
//
// Neighboring segments overlap, so their spans usually merge into one span for each row. Only when
// a segment's don't are the merged spans turned into masks.

import masks
import ./grid { Extent, Mask, Place, Window, tile_size }
import ./marks { Line, Point }
import ./spans { Brush, Spans, Sweep, no_spans }
import ./steps { Step }

// Returns the tiles that a line might reach, or none if that's no tile of the canvas.
pub simd fn window_of(line: Line, extent: Extent) -> Window? {
  first = try line.points.first()
  var left = first.x, right = first.x, top = first.y, bottom = first.y
  for point in line.points {
    (left, right) = (min(left, point.x), max(right, point.x))
    (top, bottom) = (min(top, point.y), max(bottom, point.y))
  }

  radius = Int(line.radius)
  extent.window(left - radius, top - radius, right + radius, bottom + radius)
}

const group_size = 64

// Consecutive segments. Each one is either a Step, whose fields are here, or a Sweep.
data Group {
  // The rows of each segment's two ends.
  tops: [i16; group_size],
  bottoms: [i16; group_size],
  xs: [i16; group_size],
  lefts: [i32; group_size],
  rights: [i32; group_size],
  is_step: u64,
  is_sweep: u64,
  // The number of sweeps in the groups before this one.
  first_sweep: Size,
}

// Working space, which is kept to save allocating it for each line.
pub type Tracer {
  groups: List<Group> = [],
  sweeps: List<Sweep> = [],
  brush: Brush,
  // One for each column of the window. They're empty between bands.
  band: List<Mask> = [],
}

pub fn Tracer.new() -> Tracer { Tracer { brush: Brush.new(0) } }

// Calls `visit` with the column, row and mask of each tile of the window in which the line covers a
// pixel, row by row.
pub inline fn Tracer.trace(
  edit self,
  line: Line,
  extent: Extent,
  window: Window,
  visit: fn(Place, Place, Mask),
) {
  @split(line)
  @band.grow_to(Int(window.right) - window.left + 1, grid.no_pixels)
  if not @sweeps.is_empty() and @brush.radius != line.radius { @brush = Brush.new(line.radius) }
  for row in Int(window.top)..=Int(window.bottom) {
    band_top = i16(row * tile_size)
    highest = band_top - line.radius
    lowest = band_top.saturating_add(tile_size - 1 + i16(line.radius))
    var merged = no_spans, reached = no_columns
    for group in @groups {
      near = masks.bitmask_x64(k => (group.bottoms[k] >= highest) & (group.tops[k] <= lowest))
      grid.each_bit(near & group.is_step, k => {
        step = Step { x: group.xs[k], left: group.lefts[k], right: group.rights[k] }
        merge(edit merged, step.spans(band_top), edit @band, window, edit reached)
      })

      grid.each_bit(near & group.is_sweep, k => {
        sweep = @sweeps[group.first_sweep + (group.is_sweep & ((u64(1) << k) - 1)).count_ones()]
        merge(edit merged, sweep.spans(@brush, band_top), edit @band, window, edit reached)
      })
    }

    flush(merged, edit @band, window, edit reached)
    for column in reached.first..=reached.last {
      var mask = replace(edit @band[column - window.left], grid.no_pixels)
      if not extent.has_whole_tile(column, row) {
        mask = grid.overlap(mask, extent.pixels_in(column, row))
      }

      if not grid.is_empty(mask) { visit(u16(column), u16(row), mask) }
    }
  }
}

inline fn Tracer.split(edit self, line: Line) {
  @groups.clear()
  @sweeps.clear()
  last = line.points.last() else return
  radius = line.radius

  // A dot is one segment of no length.
  count = max(line.points.size - 1, 1)
  for start in 0..count by group_size {
    size = min(count - start, group_size)
    given = line.points[start..].first_items(group_size + 1)
    var points = [last; group_size + 1]
    points[..given.size].copy_from(given)
    var tops = [i16(0); group_size], bottoms = tops, xs = tops
    for k in 0..group_size {
      (a, b) = (points[k], points[k + 1])
      (tops[k], bottoms[k]) = (min(a.y, b.y), max(a.y, b.y))
    }

    is_used = u64.max_value() >> (group_size - size)
    var lefts = [i32(0); group_size], rights = lefts, is_step: u64 = 0
    if radius <= steps.max_radius {
      is_step = is_used & masks.bitmask_x64(k => steps.is_listed(points[k], points[k + 1]))
      for k in 0..group_size {
        step = Step.new(points[k], points[k + 1], radius)
        (xs[k], lefts[k], rights[k]) = (step.x, step.left, step.right)
      }
    }

    (is_sweep, first_sweep) = (is_used & ~is_step, @sweeps.size)
    @groups.push(Group { tops, bottoms, xs, lefts, rights, is_step, is_sweep, first_sweep })
    grid.each_bit(is_sweep, k => @sweeps.push(Sweep.new(points[k], points[k + 1], radius)))
  }
}

// The columns of tiles from `first` to `last`, including both.
data Columns { first: Int, last: Int }

const no_columns = Columns { first: Int.max_value(), last: -1 }

// Adds `next` to `merged`, after flushing that if they'd leave a gap in some row.
inline fn merge(
  edit merged: Spans,
  next: Spans,
  edit band: [Mask],
  window: Window,
  edit reached: Columns,
) {
  gaps = masks.bitmask_x32(y => {
    (next.left[y] <= next.right[y])
      & (merged.left[y] <= merged.right[y])
      & (max(next.left[y], merged.left[y]) > min(next.right[y], merged.right[y]))
  })

  if gaps != 0 {
    flush(replace(edit merged, no_spans), edit band, window, edit reached)
  }

  for y in 0..tile_size {
    merged.left[y] = min(merged.left[y], next.left[y])
    merged.right[y] = max(merged.right[y], next.right[y])
  }
}

// Adds the spans' pixels to the band's masks.
inline fn flush(merged: Spans, edit band: [Mask], window: Window, edit reached: Columns) {
  var left = i16.max_value(), right = i16.min_value()
  for y in 0..tile_size {
    (left, right) = (min(left, merged.left[y]), max(right, merged.right[y]))
  }

  first = max(Int(left).floor_div(tile_size), window.left)
  last = min(Int(right).floor_div(tile_size), window.right)
  reached = Columns { first: min(reached.first, first), last: max(reached.last, last) }
  for column in first..last + 1 {
    x = i32(column * tile_size)
    edit mask = band[column - window.left]
    for y in 0..tile_size {
      before = u32(max(i32(merged.left[y]) - x, 0))
      after = u32(max(x + (tile_size - 1) - merged.right[y], 0))
      from_left = if before < 32 { u32.max_value() <<% before } else { 0 }
      to_right = if after < 32 { u32.max_value() >> after } else { 0 }
      mask[y] |= from_left & to_right
    }
  }
}
