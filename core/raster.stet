// Works out which pixels a line covers, one band at a time.

import masks
import ./band { Band }
import ./grid { Extent, Mask, Place, Spot, Window, has, tile_size }
import ./marks { Line, Point }
import ./spans { Brush, Spans, Sweep, no_spans }
import ./steps { Step }

// Returns the tiles that a line might reach, or none if that's no tile of the canvas.
pub simd fn window_of(line: Line, extent: Extent) -> Window? {
  claim never panics

  // It has every pixel of the canvas that's within the brush's reach of a box between two points.
  claim every a in line.points {
    every b in line.points {
      every x in max(min(a.x, b.x) - line.radius, 0)..min(
        max(a.x, b.x) + line.radius + 1,
        extent.width,
      ) {
        every y in max(min(a.y, b.y) - line.radius, 0)..min(
          max(a.y, b.y) + line.radius + 1,
          extent.height,
        ) {
          result is some(window) and window.has(x / tile_size, y / tile_size)
        }
      }
    }
  }

  first = try line.points.first()
  var left = first.x, right = first.x, top = first.y, bottom = first.y
  for i, point in line.points {
    invariant every seen in line.points[..i] { left <= seen.x <= right and top <= seen.y <= bottom }

    (left, right) = (min(left, point.x), max(right, point.x))
    (top, bottom) = (min(top, point.y), max(bottom, point.y))
  }

  radius = Int(line.radius)
  extent.window(left - radius, top - radius, right + radius, bottom + radius)
}

// A line covers the pixels that any of its segments does.
pub spec fn covers(line: Line, column: Int, row: Place, spot: Spot) -> Bool {
  opaque

  any i in 0..segment_count(line) { segment_covers(line, i, column, row, spot) }
}

// A dot is one segment of no length.
spec fn segment_count(line: Line) -> Int { max(line.points.size - 1, min(line.points.size, 1)) }

// The last point stands in for any after it.
spec fn point_at(line: Line, i: Int) -> Point {
  line.points.get(min(i, line.points.size - 1)) else Point { x: 0, y: 0 }
}

spec fn segment_covers(line: Line, i: Int, column: Int, row: Place, spot: Spot) -> Bool {
  opaque

  (a, b) = (point_at(line, i), point_at(line, i + 1))
  is_near(a, b, line.radius, row) and spans_of(a, b, line.radius, row).has(column, spot)
}

spec fn is_near(a: Point, b: Point, radius: u8, row: Place) -> Bool {
  min(a.y, b.y) - radius - tile_size < Int(row) * tile_size <= max(a.y, b.y) + radius
}

// That these spans are the shape of a round brush is only tested.
spec fn spans_of(a: Point, b: Point, radius: u8, row: Place) -> Spans {
  opaque

  if radius <= steps.max_radius and steps.is_listed(a, b) {
    Step.new(a, b, radius).spans_at(i16(row * tile_size))
  } else {
    Sweep.new(a, b, radius).spans(Brush.new(radius), i16(row * tile_size))
  }
}

const group_size = 64

// Consecutive segments. Each one is either a Step, whose fields are here, or a Sweep.
data Group {
  // The rows of each segment's two ends.
  tops: [i16; group_size],
  bottoms: [i16; group_size],
  xs: [i16; group_size],
  lefts: [i32; group_size],
  rights: [i32; group_size],
  is_step: u64,
  is_sweep: u64,
  // The number of sweeps in the groups before this one.
  first_sweep: Size,
  // Each sweep's number within this group.
  numbers: [u8; group_size],
}

// Whether the group has the line's segments from `start` on.
spec fn Group.holds(self, line: Line, start: Int, sweeps: [Sweep]) -> Bool {
  every k in 0..group_size { @holds_one(k, line, start + k, sweeps) }
}

spec fn Group.holds_one(self, k: masks.Lane64, line: Line, i: Int, sweeps: [Sweep]) -> Bool {
  opaque

  (a, b, radius) = (point_at(line, i), point_at(line, i + 1), line.radius)
  is_listed = radius <= steps.max_radius and steps.is_listed(a, b)
  @tops[k] == min(a.y, b.y)
    and @bottoms[k] == max(a.y, b.y)
    and has_bit(@is_step, k) == (i < segment_count(line) and is_listed)
    and has_bit(@is_sweep, k) == (i < segment_count(line) and not is_listed)
    and (not is_listed or @step(k) == Step.new(a, b, radius))
    and (not has_bit(@is_sweep, k)
      or sweeps.get(@first_sweep + @numbers[k]) == Sweep.new(a, b, radius))
}

inline fn Group.step(self, k: masks.Lane64) -> Step {
  Step { x: @xs[k], left: @lefts[k], right: @rights[k] }
}

// Working space, which is kept to save allocating it for each line.
pub type Tracer { groups: List<Group> = [], sweeps: List<Sweep> = [], brush: Brush }
  claim @brush == Brush.new(@brush.radius)

pub fn Tracer.new() -> Tracer { Tracer { brush: Brush.new(0) } }

pub spec fn Tracer.is_ready_for(self, line: Line) -> Bool {
  opaque

  @groups.size * group_size >= segment_count(line)
    and (every g, group in @groups { group.holds(line, g * group_size, @sweeps) })
    and (@sweeps.is_empty() or @brush.radius == line.radius)
}

pub inline fn Tracer.start(edit self, line: Line) {
  claim @is_ready_for(line)

  @groups.clear()
  @sweeps.clear()
  if line.points.is_empty() { return }
  for done in 0..max(line.points.size - 1, 1).ceil_div(group_size) {
    invariant @groups.size == done
    invariant every g, group in @groups { group.holds(line, g * group_size, @sweeps) }

    group = Group.new(line, done * group_size, edit @sweeps)

    @groups.push(group)
  }

  if not @sweeps.is_empty() and @brush.radius != line.radius { @brush = Brush.new(line.radius) }
}

inline fn Group.new(line: Line, start: Size, edit sweeps: List<Sweep>) -> Group {
  proved require start < segment_count(line)
  claim result.holds(line, start, sweeps) and (old sweeps).is_prefix_of(sweeps)

  radius = line.radius
  given = line.points[start..].first_items(group_size + 1)
  var points = [line.points[line.points.size - 1]; group_size + 1]
  points[..given.size].copy_from(given)
  var tops = [i16(0); group_size], bottoms = tops, xs = tops
  for k in 0..group_size {
    (a, b) = (points[k], points[k + 1])
    (tops[k], bottoms[k]) = (min(a.y, b.y), max(a.y, b.y))
  }

  is_used = lowest_bits(max(given.size - 1, 1))
  var lefts = [i32(0); group_size], rights = lefts, is_listed: u64 = 0
  if radius <= steps.max_radius {
    is_listed = masks.bitmask_x64(k => steps.is_listed(points[k], points[k + 1]))
    for k in 0..group_size {
      step = Step.new(points[k], points[k + 1], radius)
      (xs[k], lefts[k], rights[k]) = (step.x, step.left, step.right)
    }
  }

  (is_step, is_sweep, first_sweep) = (is_used & is_listed, is_used & ~is_listed, sweeps.size)
  numbers = push_sweeps(points, radius, is_sweep, edit sweeps)
  group = Group { tops, bottoms, xs, lefts, rights, is_step, is_sweep, first_sweep, numbers }

  group
}

inline fn lowest_bits(count: Int) -> u64 {
  require 1 <= count <= 64
  claim every k in 0..64 { has_bit(result, k) == (k < count) }

  u64.max_value() >> (64 - count)
}

// Returns each sweep's number among those that it has pushed.
inline fn push_sweeps(
  points: [Point; group_size + 1],
  radius: u8,
  is_sweep: u64,
  edit sweeps: List<Sweep>,
) -> [u8; group_size] {
  claim (old sweeps).is_prefix_of(sweeps)
  claim every k in 0..group_size {
    if has_bit(is_sweep, k) {
      sweeps.get(old sweeps.size + result[k]) == Sweep.new(points[k], points[k + 1], radius)
    }
  }

  var left = is_sweep, numbers = [u8(0); group_size], count: u8 = 0
  while left != 0 {
    invariant (old sweeps).is_prefix_of(sweeps) and sweeps.size == old sweeps.size + count
    invariant every k in 0..group_size {
      if has_bit(is_sweep, k) and not has_bit(left, k) {
        sweeps.get(old sweeps.size + numbers[k]) == Sweep.new(points[k], points[k + 1], radius)
      }
    }

    next = grid.take_lowest(edit left)
    sweeps.push(Sweep.new(points[next], points[next + 1], radius))
    numbers[next] = count
    count += 1
  }

  numbers
}

// Adds the pixels that the line covers in one row of the window's tiles to a band that's blank.
internal inline fn Tracer.trace(self, line: Line, window: Window, row: Place, edit band: Band) {
  proved require @is_ready_for(line) and band.is_blank()
  claim band.lies_in(window)
  claim every column in Int(window.left)..window.right + 1 {
    every spot: Spot {
      band.has(window, column, spot) == covers(line, column, row, spot)
    }
  }

  var merged = no_spans
  for g, group in @groups {
    invariant every column in Int(window.left)..window.right + 1 {
      every spot: Spot {
        band.or_spans_have(merged, window, column, spot)
          == any i in 0..min(g * group_size, segment_count(line)) {
            segment_covers(line, i, column, row, spot)
          }
      }
    }

    @trace_group(group, proof_only(g * group_size), line, window, row, edit merged, edit band)
  }

  band.flush(merged, window)
}

inline fn Tracer.trace_group(
  self,
  group: Group,
  start: ProofOnly<Int>,
  line: Line,
  window: Window,
  row: Place,
  edit merged: Spans,
  edit band: Band,
) {
  proved require group.holds(line, start, @sweeps)
    and (@sweeps.is_empty() or @brush.radius == line.radius)
  proved require merged.is_tidy() and band.lies_in(window)
  claim merged.is_tidy() and band.lies_in(window)
  claim every column in Int(window.left)..window.right + 1 {
    every spot: Spot {
      band.or_spans_have(merged, window, column, spot)
        == ((old band).or_spans_have(old merged, window, column, spot)
          or any i in start..min(start + group_size, segment_count(line)) {
            segment_covers(line, i, column, row, spot)
          })
    }
  }

  band_top = i16(row * tile_size)
  highest = band_top - line.radius
  lowest = band_top.saturating_add(tile_size - 1 + i16(line.radius))
  near = masks.bitmask_x64(k => (group.bottoms[k] >= highest) & (group.tops[k] <= lowest))
  var left = near & (group.is_step | group.is_sweep)
  spec wanted = left
  prove every i in start..start + group_size {
    has_bit(wanted, i - start)
      == (i < segment_count(line)
        and is_near(point_at(line, i), point_at(line, i + 1), line.radius, row))
  }

  while left != 0 {
    invariant every k in 0..group_size {
      if has_bit(left, k) { has_bit(wanted, k) }
    }

    invariant every column in Int(window.left)..window.right + 1 {
      every spot: Spot {
        band.or_spans_have(merged, window, column, spot)
          == ((old band).or_spans_have(old merged, window, column, spot)
            or any i in start..min(start + group_size, segment_count(line)) {
              not has_bit(left, i - start) and segment_covers(line, i, column, row, spot)
            })
      }
    }

    k = grid.take_lowest(edit left)
    next = @spans(group, k, proof_only(line), proof_only(start + k), row)
    band.merge(edit merged, next, window)
  }
}

inline fn Tracer.spans(
  self,
  group: Group,
  k: masks.Lane64,
  line: ProofOnly<Line>,
  i: ProofOnly<Int>,
  row: Place,
) -> Spans {
  spec a = point_at(line, i)
  spec b = point_at(line, i + 1)

  proved require group.holds_one(k, line, i, @sweeps)
    and (@sweeps.is_empty() or @brush.radius == line.radius)
  proved require i < segment_count(line) and is_near(a, b, line.radius, row)
  claim result == spans_of(a, b, line.radius, row) and result.is_tidy()
  claim every column: Int {
    every spot: Spot {
      result.has(column, spot) == segment_covers(line, i, column, row, spot)
    }
  }

  band_top = i16(row * tile_size)
  if (group.is_step >> k) & 1 == 1 { return group.step(k).spans(band_top) }

  @sweeps[group.first_sweep + group.numbers[k]].spans(@brush, band_top)
}
