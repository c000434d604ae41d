// Rectangles of pixels that need showing again.

import masks
import ./grid { Extent, Mask, tile_size }

pub data Area { x: Int, y: Int, width: Int, height: Int }

pub fn is_inside(area: Area, extent: Extent) -> Bool {
  0 <= area.x <= extent.width
    and 0 <= area.width <= extent.width - area.x
    and 0 <= area.y <= extent.height
    and 0 <= area.height <= extent.height - area.y
}

// Returns the smallest area that holds the pixels of a mask whose top left corner is at (left,
// top).
pub inline fn around(mask: Mask, left: Int, top: Int) -> Area? {
  claim every y in 0..tile_size {
    every x in 0..tile_size {
      if grid.has_bit(mask[y], x) { result is some(area) and holds(area, left + x, top + y) }
    }
  }

  rows = masks.bitmask_x32(y => mask[y] != 0)
  if rows == 0 { return none }
  (first, last) = (rows.trailing_zeros(), rows.bit_width() - 1)
  var columns: u32 = 0
  for y, bits in mask {
    invariant every above in 0..y { mask[above] & columns == mask[above] }

    columns |= bits
  }

  prove every x in 0..tile_size {
    if grid.has_bit(columns, x) { columns.trailing_zeros() <= x < columns.bit_width() }
  } by bits

  start = Int(columns.trailing_zeros())
  Area {
    x: left + start,
    y: top + first,
    width: columns.bit_width() - start,
    height: last - first + 1,
  }
}

// Adds a tile's area to those of the tiles before it. It's joined to the last one if that's in the
// same row of tiles and reaches its left side, so a wide mark makes a few strips and not many
// squares.
pub fn push_joined(edit areas: List<Area>, area: Area) {
  if edit areas.last() is some(last) and continues(last, area) {
    top = min(last.y, area.y)
    bottom = max(last.y + last.height, area.y + area.height)
    last = Area { x: last.x, y: top, width: last.width + area.width, height: bottom - top }
  } else {
    areas.push(area)
  }
}

fn continues(left: Area, right: Area) -> Bool {
  left.x + left.width == right.x and left.y / tile_size == right.y / tile_size
}

spec fn holds(area: Area, x: Int, y: Int) -> Bool {
  area.x <= x < area.x + area.width and area.y <= y < area.y + area.height
}
