// Hands the parts of each mark to the tiles that they lie in.

import ./areas { Area }
import ./grid { Extent, Place, tile_size }
import ./layers { Layer, MaskPool }
import ./ledger { Ledger }
import ./marks { Mark }
import ./pieces { Cutter }
import ./pixels { Pixel }
import ./screen { Screen }
import ./stamps { Rank }
import ./tile { Coat, Supplies, Tile }

pub type Canvas {
  pub readonly extent: Extent,
  pub readonly screen: Screen,
  paper: Pixel,
  tiles: Tiles,
  pool: MaskPool = MaskPool.new(),
  // The tiles that have something to finish.
  touched: List<u32> = [],
  // Working space.
  cutter: Cutter,
  coats: List<Coat> = [],
}

// Row by row. A tile takes no memory until something is drawn in it.
type Tiles { columns: u16, all: List<Box<Tile>?>, is_touched: List<Bool> }

inline fn Tiles.index(self, column: Place, row: Place) -> u32 { u32(row) * @columns + column }

inline fn Tiles.made_at(edit self, column: Place, row: Place) -> edit Tile {
  edit place = @all[@index(column, row)]
  if place is none {
    place = Box.of(Tile.new(column * tile_size, row * tile_size))
  }

  edit tile = place else panic("it was just made")
  tile.value
}

pub fn Canvas.new(extent: Extent, paper: Pixel) -> Canvas {
  count = extent.tile_count()
  tiles = Tiles {
    columns: u16(extent.columns()),
    all: List.filled_by(count, _ => none),
    is_touched: List.filled(count, false),
  }

  Canvas {
    extent,
    screen: Screen.new(extent, paper),
    paper,
    tiles,
    cutter: Cutter.new(extent, paper),
  }
}

// Paints a mark at once on a canvas that's finished, and returns the areas that need showing again.
pub simd fn Canvas.add(edit self, rank: Rank, mark: Mark, ledger: Ledger) -> List<Area> {
  window = pieces.window_of(mark, @extent) else return []
  @cutter.cut(mark, window, edit @pool)
  supplies = Supplies { masks: @pool.masks, ledger, paper: @paper }
  var found = List<Area>(), changed = grid.no_pixels
  for i, piece in @cutter.pieces {
    edit block = @screen.block(@tiles.index(piece.column, piece.row))
    edit tile = @tiles.made_at(piece.column, piece.row)
    layer = Layer { rank, slot: piece.slot, paint: piece.paint }
    changed = grid.union(changed, tile.add(layer, supplies, edit block, edit @coats))
    if @cutter.pieces.get(i + 1) is some(next)
        and (next.column, next.row) == (piece.column, piece.row) {
      continue
    }

    if areas.around(replace(edit changed, grid.no_pixels), tile.left, tile.top) is some(area) {
      areas.push_joined(edit found, area)
    }
  }

  found
}

// Adds a mark for `finish` to paint. Until then, no later call may be for a newer rank.
pub fn Canvas.stage(edit self, rank: Rank, mark: Mark) {
  window = pieces.window_of(mark, @extent) else return
  @cutter.cut(mark, window, edit @pool)
  for piece in @cutter.pieces {
    @tiles.made_at(piece.column, piece.row)
      .stage(Layer { rank, slot: piece.slot, paint: piece.paint })
    @tiles.touch(@tiles.index(piece.column, piece.row), edit @touched)
  }
}

// Takes out a mark that was added with this rank. The pixels are wrong until `finish`.
pub fn Canvas.remove(edit self, rank: Rank, mark: Mark) {
  window = pieces.window_of(mark, @extent) else return
  for row in window.top..=window.bottom {
    for column in window.left..=window.right {
      index = @tiles.index(column, row)
      edit tile = @tiles.all[index] else continue
      tile.remove(rank, edit @pool)
      @tiles.touch(index, edit @touched)
    }
  }
}

inline fn Tiles.touch(edit self, index: u32, edit touched: List<u32>) {
  if not replace(edit @is_touched[index], true) { touched.push(index) }
}

// Returns the areas that need showing again, which don't overlap.
pub simd fn Canvas.finish(edit self, ledger: Ledger) -> List<Area> {
  claim @is_finished()
  claim if (old self).is_finished() { identical(self, old self) and result.is_empty() }

  if @touched.is_empty() { return [] }
  supplies = Supplies { masks: @pool.masks, ledger, paper: @paper }
  var found = List<Area>()
  for index in @touched.take().sorted() {
    @tiles.is_touched[index] = false
    edit tile = @tiles.all[index] else panic("a tile is made before it's touched")
    changed = tile.finish(supplies, edit @screen.block(index), edit @coats)
    if areas.around(changed, tile.left, tile.top) is some(area) {
      areas.push_joined(edit found, area)
    }
  }

  found
}

pub spec fn Canvas.is_finished(self) -> Bool { @touched.is_empty() }
