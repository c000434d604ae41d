// All the tiles of a canvas, row by row.

import ./grid { Extent, Place, Window }
import ./pixels { Pixel }
import ./scene { Square }
import ./tile { Tile }

pub data Tiles {
  extent: Extent,
  columns: u16,
  paper: Pixel,
  // A tile takes no memory until something is drawn in it.
  all: List<Box<Tile>?>,
}

pub fn Tiles.new(extent: Extent, paper: Pixel) -> Tiles {
  Tiles {
    extent,
    columns: u16(extent.columns()),
    paper,
    all: List.filled_by(extent.tile_count(), _ => none),
  }
}

pub inline fn Tiles.index(self, column: Place, row: Place) -> u32 { u32(row) * @columns + column }

// Returns a tile, which is made if this is its first mark.
pub inline fn Tiles.at(edit self, column: Place, row: Place) -> edit Tile {
  edit place = @all[@index(column, row)]
  if place is none {
    place = new_tile(Square { extent: @extent, paper: @paper, column, row })
  }

  edit tile = place else panic("it was just made")
  tile.value
}

fn new_tile(square: Square) -> Box<Tile> { Box.of(Tile.new(square)) }

// Returns the smallest window that holds the tiles of this one whose index passes a test.
pub inline fn Tiles.narrow(self, window: Window, is_wanted: fn(u32) -> Bool) -> Window? {
  var left = window.right, right = window.left, top: Place? = none, bottom = window.top
  for row in window.top..=window.bottom {
    var first = window.left, last = window.right
    while first < last and not is_wanted(@index(first, row)) { first += 1 }
    if not is_wanted(@index(first, row)) { continue }
    while last > first and not is_wanted(@index(last, row)) { last -= 1 }
    (left, right, top, bottom) = (min(left, first), max(right, last), top else row, row)
  }

  Window { left, top: try top, right, bottom }
}

// Returns the smallest window that holds these tiles.
pub fn Tiles.window_around(self, indexes: [u32]) -> Window? {
  columns = indexes.map(index => u16(index % @columns))
  (top, bottom) = (u16(try indexes.min() / @columns), u16(try indexes.max() / @columns))
  Window { left: try columns.min(), top, right: try columns.max(), bottom }
}
