// All the tiles of a canvas, row by row, with their floors and their pixels. Each call here changes
// one tile.

part proofs/tiles

import ./areas
import ./grid { Extent, Mask, Place, Spot, Window, has }
import ./layers { Layer, MaskPool }
import ./ledger { Ledger }
import ./painter { Coat, Supplies }
import ./pixels { Pixel }
import ./scene { Part, Scene, Square }
import ./screen { Screen }
import ./proofs/stack
import ./stamps { Rank }
import ./tile { Finished, Tile, stays_covered, tile_shows_the_scene }

pub type Tiles {
  pub readonly extent: Extent,
  pub readonly paper: Pixel,
  columns: u16,
  // A tile takes no memory until something is drawn in it.
  all: List<Box<Tile>?>,
  // A tile has the layers of every mark from its floor up, and those hide all the rest.
  pub readonly floors: List<Rank>,
  pub readonly screen: Screen,
  // Working space.
  coats: List<Coat> = [],
}
  claim pixels.is_opaque(@paper) and @columns == @extent.columns() and @screen.columns == @columns
  claim @floors.size == @extent.tile_count()
    and @all.size == @floors.size
    and @screen.tile_count() == @floors.size
  claim every i in 0..@count() { @cell(i).is_sound() }
  claim every pub method {
    @extent == old @extent and @paper == old @paper and @count() == (old self).count()
  }

internal fn Tiles.new(extent: Extent, paper: Pixel) -> Tiles {
  proved require pixels.is_opaque(paper)
  claim result.extent == extent and result.paper == paper
  claim every i in 0..result.count() {
    result.cell(i).is_finished() and every layer: Layer { not result.cell(i).has(layer) }
  }

  Tiles {
    extent,
    paper,
    columns: u16(extent.columns()),
    all: List.filled_by(extent.tile_count(), _ => none),
    floors: List.filled(extent.tile_count(), stamps.paper_rank),
    screen: Screen.new(extent, paper),
  }
}

pub inline fn Tiles.index(self, column: Place, row: Place) -> u32 {
  require column < @columns
  claim if result < @count() { @cell(result).square == @square(column, row) }
  claim every i in 0..@count() {
    if @cell(i).square.column == column and @cell(i).square.row == row { i == result }
  }

  u32(row) * @columns + column
}

pub inline fn Tiles.square(self, column: Place, row: Place) -> Square {
  Square { extent: @extent, paper: @paper, column, row }
}

// Asks for a tile's newest layers ahead of an `add`.
pub inline fn Tiles.prefetch(self, column: Place, row: Place) {
  if @all[@index(column, row)] is some(tile) { tile.prefetch() }
}

// Makes a tile, if this is its first mark.
inline fn Tiles.make(edit self, index: u32) {
  spec before = (old self).cell(index)

  claim @all.get(index) is some(some(_)) and @is_the_same_outside(index, old self)
  claim every layer: Layer { @cell(index).has(layer) == before.has(layer) }
  claim @cell(index).is_finished() == before.is_finished()
  claim every rank: Rank { @cell(index).can_stage(rank) == before.can_stage(rank) }

  if @all[index] is none {
    @all[index] = new_tile(@square(u16(index % @columns), u16(index / @columns)))
  }
}

fn new_tile(square: Square) -> Box<Tile> { Box.of(Tile.new(square)) }

// Paints a layer at once, and returns the pixels that may have changed.
internal inline fn Tiles.add(
  edit self,
  index: u32,
  layer: Layer,
  pool: MaskPool,
  ledger: Ledger,
) -> Mask {
  spec before = (old self).cell(index)

  proved require @can_take(index, layer, pool) and layer.rank >= before.floor
  proved require before.is_at_rest()
    and before.follows(ledger)
    and ledger.mark_at(layer.rank) == layer.part.mark
  claim @is_the_same_outside(index, old self) and @is_backed_by(pool)
  claim @cell(index).has_gained(layer, before) and @cell(index).is_at_rest()
  claim every spot: Spot {
    if has(result, spot) {
      before.square.has(spot)
    } else {
      @cell(index).block[spot] == before.block[spot]
    }
  }

  @make(index)
  proof open_up(@cell(index))
  @screen.make_block(index)
  spec unpainted = @screen
  edit tile = @all[index] else panic("it was just made")
  visible =
    tile.add(layer, Supplies { masks: pool.masks, ledger }, edit @screen.block(index), edit @coats)
  proof screen.other_blocks_are_apart(unpainted, index, @screen)

  proof open_up(@cell(index))
  visible
}

internal inline fn Tiles.bury_if_crowded(edit self, index: u32, edit pool: MaskPool) {
  spec before = (old self).cell(index)

  proved require @is_backed_by(pool) and before.is_at_rest()
  claim @is_the_same_outside(index, old self)
    and @is_backed_by(pool)
    and pool.keeps_all_but(before.square, old pool)
  claim @cell(index).has_buried(before) and @cell(index).is_at_rest()

  edit tile = @all[index] else return
  if not tile.is_crowded() { return }
  proof open_up(before)
  tile.bury(edit @floors[index], edit pool)
  proof open_up(@cell(index))
}

// Adds a layer for `finish` to paint.
internal inline fn Tiles.stage(edit self, index: u32, layer: Layer, pool: MaskPool) {
  spec before = (old self).cell(index)

  proved require @can_take(index, layer, pool)
    and layer.rank >= before.floor
    and before.can_stage(layer.rank)
  claim @is_the_same_outside(index, old self) and @is_backed_by(pool)
  claim @cell(index).has_gained(layer, before)
    and @cell(index).can_stage(layer.rank)
    and @cell(index).floor >= before.floor

  @make(index)
  proof open_up(@cell(index))
  edit tile = @all[index] else panic("it was just made")
  if tile.stage(layer, pool.masks) { @floors[index] = layer.rank }
  proof open_up(@cell(index))
}

// Takes out the layers of this rank. Returns whether that leaves pixels to `finish`.
internal inline fn Tiles.remove(edit self, index: u32, rank: Rank, edit pool: MaskPool) -> Bool {
  spec before = (old self).cell(index)

  proved require index < @count()
    and @is_backed_by(pool)
    and rank >= before.floor
    and before.can_stage(rank)
  claim @is_the_same_outside(index, old self)
    and @is_backed_by(pool)
    and @cell(index).can_stage(rank)
  claim every layer: Layer {
    @cell(index).has(layer) == (before.has(layer) and layer.rank != rank)
  }

  claim if before.is_finished() and not result { @cell(index).is_finished() }

  proof open_up(before)
  edit tile = @all[index] else return false
  is_stale = tile.remove(rank, edit pool)
  proof open_up(@cell(index))
  is_stale
}

// Brings a tile's pixels up to date, apart from any holes.
internal fn Tiles.finish(edit self, index: u32, edit pool: MaskPool, ledger: Ledger) -> Finished {
  spec before = (old self).cell(index)

  proved require index < @count() and @is_backed_by(pool) and before.follows(ledger)
  claim @is_the_same_outside(index, old self)
    and @is_backed_by(pool)
    and @cell(index).has_buried(before)
  claim if result.has_holes {
    @cell(index).is_digging() and not before.is_dug()
  } else {
    @cell(index).is_finished()
  }

  claim every spot: Spot {
    if @cell(index).block[spot] != before.block[spot] or @cell(index).is_stale(spot) {
      result.area is some(area) and areas.has(area, before.square, spot)
    }
  }

  claim if result.area is some(area) { areas.lies_in(area, before.square) }
  claim if before.is_digging() {
    every spot: Spot {
      before.is_stale(spot) or @cell(index).block[spot] == before.block[spot]
    }
  }

  proof open_up(before)
  @screen.make_block(index)
  spec unpainted = @screen
  edit tile = @all[index] else panic("a tile is made before it's touched")
  spec whole = tile.value
  tile.drop_below(@floors[index], edit pool)
  proof if before.is_covered() and before.starts_at(before.floor) {
    stays_covered(whole, tile.value)
  }

  supplies = Supplies { masks: pool.masks, ledger }
  finished = tile.finish(@floors[index], supplies, edit @screen.block(index), edit @coats)
  proof screen.other_blocks_are_apart(unpainted, index, @screen)
  prove @cell(index).is_sound()

  proof open_up(@cell(index))
  finished
}

// Puts back a layer from beneath the floor. If it fills the last hole, it's the new floor, and this
// returns true.
internal inline fn Tiles.restore(edit self, index: u32, layer: Layer, pool: MaskPool) -> Bool {
  spec before = (old self).cell(index)

  proved require @can_take(index, layer, pool) and layer.rank < before.floor and before.is_digging()
  claim @is_the_same_outside(index, old self) and @is_backed_by(pool)
  claim @cell(index).has_gained(layer, before) and @cell(index).is_still_digging(before)
  claim @cell(index).floor == if result { layer.rank } else { before.floor }
  claim if result { @cell(index).is_covered() and layer.part.is_solid }

  proof open_up(before)
  edit tile = @all[index] else panic("a tile is made before it's dug")
  is_filled = tile.restore(layer, pool.masks)
  if is_filled { @floors[index] = layer.rank }
  proof open_up(@cell(index))
  is_filled
}

// Call this when a dig has run out of marks.
internal fn Tiles.clear_floor(edit self, index: u32) {
  spec before = (old self).cell(index)

  require index < @floors.size
  proved require index >= @count() or before.is_digging()
  claim @is_the_same_outside(index, old self) and @cell(index).floor == stamps.paper_rank
  claim @cell(index).is_still_digging(before)
    and every layer: Layer { @cell(index).has(layer) == before.has(layer) }

  @floors[index] = stamps.paper_rank
}

// Returns the smallest window that holds the tiles of this one whose index and floor pass a test.
pub inline fn Tiles.narrow(self, window: Window, is_wanted: fn(u32, Rank) -> Bool) -> Window? {
  require window.left <= window.right
  claim if result is some(part) { part.lies_in(window) }
  claim every i in 0..@count() {
    if @is_in(i, window) and is_wanted(u32(i), @floors[i]) {
      result is some(part) and @is_in(i, part)
    }
  }

  var left = window.right, right = window.left, top: Place? = none, bottom = window.top
  for row in window.top..window.bottom + 1 {
    invariant if top is some(highest) {
      Window { left, top: highest, right, bottom }.lies_in(window) and highest <= row
    }

    invariant window.left <= left and right <= window.right
    invariant every i in 0..@count() {
      if @is_in(i, window) and @cell(i).square.row < row and is_wanted(u32(i), @floors[i]) {
        top is some(highest) and @is_in(i, Window { left, top: highest, right, bottom })
      }
    }

    (first, last) = @wanted_ends(window.left, window.right, row, is_wanted) else continue
    (left, right, top, bottom) = (min(left, first), max(right, last), top else row, row)
  }

  Window { left, top: try top, right, bottom }
}

inline fn Tiles.wanted_ends(
  self,
  left: Place,
  right: Place,
  row: Place,
  is_wanted: fn(u32, Rank) -> Bool,
) -> (Place, Place)? {
  spec strip = Window { left, top: row, right, bottom: row }

  claim if result is some((first, last)) { left <= first and last <= right }
  claim every i in 0..@count() {
    if @is_in(i, strip) and is_wanted(u32(i), @floors[i]) {
      result is some((first, last)) and first <= @cell(i).square.column <= last
    }
  }

  var first = left, last = right
  while not is_wanted(@index(first, row), @floors[@index(first, row)]) {
    if first >= right { return none }
    first += 1
  }

  while last > first and not is_wanted(@index(last, row), @floors[@index(last, row)]) { last -= 1 }

  (first, last)
}

// Returns the smallest window that holds these tiles.
pub fn Tiles.window_around(self, indexes: [u32]) -> Window? {
  claim every index in indexes {
    result is some(window) and (index >= @count() or @is_in(index, window))
  }

  columns = indexes.map(index => u16(index % @columns))
  rows = indexes.map(index => u16(index / @columns))
  Window {
    left: try columns.min(),
    top: try rows.min(),
    right: try columns.max(),
    bottom: try rows.max(),
  }
}
