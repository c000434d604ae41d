// Rectangles of pixels that need showing again.

import masks
import ./grid { Extent, Mask, Spot, tile_size }
import ./scene { Square }

pub data Area { x: Int, y: Int, width: Int, height: Int }

pub fn is_inside(area: Area, extent: Extent) -> Bool {
  0 <= area.x <= extent.width
    and 0 <= area.width <= extent.width - area.x
    and 0 <= area.y <= extent.height
    and 0 <= area.height <= extent.height - area.y
}

pub spec fn holds(area: Area, x: Int, y: Int) -> Bool {
  area.x <= x < area.x + area.width and area.y <= y < area.y + area.height
}

pub spec fn has(area: Area, square: Square, spot: Spot) -> Bool {
  holds(area, grid.x_of(square.column, spot), grid.y_of(square.row, spot))
}

// Whether it has a pixel, and all of them are in this tile and on the canvas.
pub spec fn lies_in(area: Area, square: Square) -> Bool {
  square.left()
      <= area.x
      < area.x + area.width
      <= min(square.left() + tile_size, square.extent.width)
    and square.top()
      <= area.y
      < area.y + area.height
      <= min(square.top() + tile_size, square.extent.height)
}

// Returns the smallest area that holds these pixels of a tile.
internal inline fn around(mask: Mask, square: Square) -> Area? {
  proved require every spot: Spot {
    if grid.has(mask, spot) { square.has(spot) }
  }

  claim every spot: Spot {
    if grid.has(mask, spot) { result is some(area) and has(area, square, spot) }
  }

  claim if result is some(area) { lies_in(area, square) }

  prove every y in 0..tile_size {
    every x in 0..tile_size {
      if grid.has_bit(mask[y], x) {
        square.left() + x < square.extent.width and square.top() + y < square.extent.height
      }
    }
  }

  (top, bottom) = try ends(masks.bitmask_x32(y => mask[y] != 0))
  columns = columns_of(mask)
  prove every spot: Spot {
    if grid.has(mask, spot) { grid.has_bit(columns, spot % tile_size) }
  }

  (left, right) = try ends(columns)

  Area {
    x: square.left() + left,
    y: square.top() + top,
    width: right - left + 1,
    height: bottom - top + 1,
  }
}

// Returns the first and the last bit that's set.
inline fn ends(bits: u32) -> (masks.Lane32, masks.Lane32)? {
  claim every x in 0..32 {
    if grid.has_bit(bits, x) { result is some((first, last)) and first <= x <= last }
  }

  claim if result is some((first, last)) { first <= last and grid.has_bit(bits, last) }

  if bits == 0 { return none }

  (bits.trailing_zeros(), bits.bit_width() - 1)
}

inline fn columns_of(mask: Mask) -> u32 {
  claim every x in 0..tile_size {
    grid.has_bit(result, x) == any y in 0..tile_size { grid.has_bit(mask[y], x) }
  }

  var columns: u32 = 0
  for bits in mask { columns |= bits }

  columns
}

// How far along a tile starts, if the rows of tiles are laid end to end.
pub spec fn start_of(square: Square) -> Int { Int(square.row) * 32_768 + square.left() }

spec fn mileage(x: Int, y: Int) -> Int { y / tile_size * 32_768 + x }

pub spec fn any_has(areas: [Area], square: Square, spot: Spot) -> Bool {
  opaque

  any area in areas { has(area, square, spot) }
}

// Whether each area is on the canvas and in one row of tiles, and comes after the one before it and
// before `end`.
pub spec fn are_in_order(areas: [Area], extent: Extent, end: Int) -> Bool {
  opaque

  (every area in areas {
    area.x >= 0
      and area.y >= 0
      and 0 < area.width <= extent.width - area.x
      and 0 < area.height <= extent.height - area.y
      and area.y / tile_size == (area.y + area.height - 1) / tile_size
      and mileage(area.x + area.width, area.y) <= end
  })
    and every j in 0..areas.size {
      every i in 0..j {
        mileage(areas[i].x + areas[i].width, areas[i].y) <= mileage(areas[j].x, areas[j].y)
      }
    }
}

pub proof fn order_lasts(areas: [Area], extent: Extent, end: Int, later: Int) {
  require areas.is_empty() or (are_in_order(areas, extent, end) and end <= later)
  claim are_in_order(areas, extent, later)
}

// Whether each area is on the canvas, and no pixel is in two of them.
pub spec fn are_apart(areas: [Area], extent: Extent) -> Bool {
  opaque

  (every area in areas { is_inside(area, extent) }) and every j in 0..areas.size {
    every i in 0..j { not overlap(areas[i], areas[j]) }
  }
}

spec fn overlap(a: Area, b: Area) -> Bool {
  a.x < b.x + b.width and b.x < a.x + a.width and a.y < b.y + b.height and b.y < a.y + a.height
}

pub proof fn order_keeps_apart(areas: [Area], extent: Extent, end: Int) {
  require areas.is_empty() or are_in_order(areas, extent, end)
  claim are_apart(areas, extent)
}

// Adds a tile's area to those of the tiles before it. It's joined to the last one if that's in the
// same row of tiles and reaches its left side, so a wide mark makes a few strips and not many
// squares.
internal fn push_joined(edit areas: List<Area>, area: Area, square: ProofOnly<Square>) {
  proved require lies_in(area, square) and are_in_order(areas, square.extent, start_of(square))
  claim are_in_order(areas, square.extent, start_of(square) + tile_size)

  claim every other: Square {
    every spot: Spot {
      if any_has(old areas, other, spot) or has(area, other, spot) { any_has(areas, other, spot) }
    }
  }

  if edit areas.last() is some(last) and continues(last, area) {
    top = min(last.y, area.y)
    bottom = max(last.y + last.height, area.y + area.height)
    last = Area { x: last.x, y: top, width: last.width + area.width, height: bottom - top }
  } else {
    areas.push(area)
  }
}

fn continues(left: Area, right: Area) -> Bool {
  left.x + left.width == right.x and left.y / tile_size == right.y / tile_size
}
