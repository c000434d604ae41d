// The pixels that a line covers in one row of a window's tiles.
//
// Neighboring segments overlap, so their spans usually merge into one span for each row. Only when
// a segment's don't are the merged spans turned into masks.

import masks
import ./grid { Mask, Spot, Window, has, tile_size }
import ./spans { Spans, no_spans }

pub data Band {
  // One for each column of the window.
  masks: List<Mask> = [],
  // The columns that may have a pixel, including both of these.
  first: Int = Int.max_value(),
  last: Int = -1,
}

pub spec fn Band.has(self, window: Window, column: Int, spot: Spot) -> Bool {
  @masks.get(column - window.left) is some(mask) and has(mask, spot)
}

pub spec fn Band.or_spans_have(
  self,
  merged: Spans,
  window: Window,
  column: Int,
  spot: Spot,
) -> Bool {
  @has(window, column, spot) or merged.has(column, spot)
}

pub spec fn Band.is_blank(self) -> Bool {
  @first == Int.max_value() and @last == -1 and every mask in @masks { mask == grid.no_pixels }
}

pub spec fn Band.lies_in(self, window: Window) -> Bool {
  window.left <= @first
    and @last <= window.right
    and every i, mask in @masks { @first <= window.left + i <= @last or mask == grid.no_pixels }
}

// Adds `next` to `merged`, after flushing that if they'd leave a gap in some row.
internal inline fn Band.merge(edit self, edit merged: Spans, next: Spans, window: Window) {
  proved require merged.is_tidy() and next.is_tidy() and @lies_in(window)
  claim merged.is_tidy() and @lies_in(window)
  claim every column in Int(window.left)..window.right + 1 {
    every spot: Spot {
      @or_spans_have(merged, window, column, spot)
        == ((old self).or_spans_have(old merged, window, column, spot) or next.has(column, spot))
    }
  }

  gaps = masks.bitmask_x32(y => has_gap(merged, next, y))
  if gaps != 0 { @flush(replace(edit merged, no_spans), window) }
  widen(edit merged, next)
}

inline fn has_gap(a: Spans, b: Spans, y: masks.Lane32) -> Bool {
  (b.left[y] <= b.right[y])
    & (a.left[y] <= a.right[y])
    & (max(b.left[y], a.left[y]) > min(b.right[y], a.right[y]))
}

inline fn widen(edit merged: Spans, next: Spans) {
  proved require merged.is_tidy() and next.is_tidy()
  proved require every y in 0..tile_size { not has_gap(merged, next, y) }
  claim merged.is_tidy()
  claim every column in 0..1024 {
    every spot: Spot {
      merged.has(column, spot) == ((old merged).has(column, spot) or next.has(column, spot))
    }
  }

  for y in 0..tile_size {
    merged.left[y] = min(merged.left[y], next.left[y])
    merged.right[y] = max(merged.right[y], next.right[y])
  }
}

// Adds the spans' pixels to the masks.
internal inline fn Band.flush(edit self, merged: Spans, window: Window) {
  proved require @lies_in(window)
  claim @lies_in(window)
  claim every column in Int(window.left)..window.right + 1 {
    every spot: Spot {
      @has(window, column, spot) == (old self).or_spans_have(merged, window, column, spot)
    }
  }

  (left, right) = ends(merged)
  first = max(Int(left).floor_div(tile_size), window.left)
  last = min(Int(right).floor_div(tile_size), window.right)
  (@first, @last) = (min(@first, first), max(@last, last))
  for next in first..last + 1 { add_spans(edit @masks[next - window.left], merged, next) }
}

inline fn ends(merged: Spans) -> (i16, i16) {
  claim every y in 0..tile_size { result.0 <= merged.left[y] and merged.right[y] <= result.1 }

  var left = i16.max_value(), right = i16.min_value()
  for y in 0..tile_size {
    (left, right) = (min(left, merged.left[y]), max(right, merged.right[y]))
  }

  (left, right)
}

inline fn add_spans(edit mask: Mask, merged: Spans, column: Int) {
  require 0 <= column < 1024
  claim every spot: Spot {
    has(mask, spot) == (has(old mask, spot) or merged.has(column, spot))
  }

  x = i32(column * tile_size)
  for y in 0..tile_size {
    invariant every k in 0..tile_size {
      mask[k]
        == if k < y {
          (old mask)[k] | span_bits(merged.left[k], merged.right[k], x)
        } else {
          (old mask)[k]
        }
    }

    mask[y] |= span_bits(merged.left[y], merged.right[y], x)
  }
}

// Returns a span's pixels in a mask's row that starts at `x`.
inline fn span_bits(left: i16, right: i16, x: i32) -> u32 {
  require 0 <= x < 32_768
  claim every k in 0..tile_size { grid.has_bit(result, k) == (left <= x + k <= right) } by bits

  before = u32(max(i32(left) - x, 0))
  after = u32(max(x + (tile_size - 1) - right, 0))
  from_left = if before < 32 { u32.max_value() <<% before } else { 0 }
  to_right = if after < 32 { u32.max_value() >> after } else { 0 }
  from_left & to_right
}
