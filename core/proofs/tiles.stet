// The terms that the tiles' claims use.

part of tiles

// All that's kept for one tile.
pub spec data Cell { square: Square, tile: Tile?, floor: Rank, block: List<Pixel> }
  where block.size == screen.block_size

pub spec fn Tiles.count(self) -> Int { @floors.size }

pub spec fn Tiles.cell(self, index: Int) -> Cell {
  Cell {
    square: square_at(@extent, @paper, index),
    tile: tile_at(@all, index),
    floor: @floors.get(index) else 0,
    block: @screen.block_of(index),
  }
}

spec fn tile_at(all: [Box<Tile>?], index: Int) -> Tile? {
  if 0 <= index < all.size { unboxed(all[index]) } else { none }
}

spec fn unboxed(place: Box<Tile>?) -> Tile? {
  opaque

  claim if place is some(tile) {
    result is some(value) and identical(value, tile.value)
  } else {
    result is none
  }

  if place is some(tile) { tile.value } else { none }
}

pub spec fn square_at(extent: Extent, paper: Pixel, index: Int) -> Square {
  opaque

  claim result.extent == extent and result.paper == paper and result.column < extent.columns()
  claim if 0 <= index < extent.tile_count() {
    result.row * extent.columns() + result.column == index
  }

  claim if 0 <= index < extent.tile_count() {
    result.row == index / extent.columns() and result.column == index % extent.columns()
  }

  place = index.clamp(0, extent.tile_count() - 1)
  Square {
    extent,
    paper,
    column: u16(place % extent.columns()),
    row: u16(place / extent.columns()),
  }
}

spec fn Cell.is_sound(self) -> Bool {
  opaque

  tile = @tile
    else return @floor == stamps.paper_rank and every spot: Spot { @block[spot] == @square.paper }
  tile.square == @square
    and tile.is_valid()
    and tile.is_shown_in(@block)
    and tile.rests_on(@floor)
    and every layer in tile.staged { layer.rank >= @floor }
}

pub spec fn Cell.has(self, layer: Layer) -> Bool {
  opaque

  claim if result { layer.part.square == @square }

  @tile is some(tile) and tile.has(layer) and layer.part.square == @square
}

pub spec fn Cell.has_part(self, part: Part) -> Bool {
  any layer: Layer { @has(layer) and layer.part == part }
}

pub spec fn Cell.starts_at(self, rank: Int) -> Bool {
  every layer: Layer {
    if @has(layer) { layer.rank >= rank }
  }
}

pub spec fn Cell.is_finished(self) -> Bool {
  opaque

  if @tile is some(tile) { tile.is_finished() }
}

pub spec fn Cell.is_at_rest(self) -> Bool { @is_finished() and @starts_at(@floor) }

// Whether a batch hasn't gone down past this rank yet.
pub spec fn Cell.can_stage(self, rank: Rank) -> Bool {
  opaque

  claim if @is_finished() { result }

  if @tile is some(tile) {
    every layer in tile.staged { layer.rank >= rank }
  }
}

pub spec fn Cell.is_digging(self) -> Bool {
  opaque

  @tile is some(tile) and tile.is_digging()
}

pub spec fn Cell.is_covered(self) -> Bool {
  opaque

  @tile is some(tile) and tile.is_covered()
}

pub spec fn Cell.is_stale(self, spot: Spot) -> Bool {
  opaque

  @tile is some(tile) and tile.is_stale(spot)
}

// Whether each layer from the floor up is part of a mark that counts.
pub spec fn Cell.follows(self, ledger: Ledger) -> Bool {
  every layer: Layer {
    if @has(layer) and layer.rank >= @floor { ledger.mark_at(layer.rank) == layer.part.mark }
  }
}

pub spec fn Cell.has_gained(self, layer: Layer, before: Cell) -> Bool {
  every other: Layer { @has(other) == (before.has(other) or other == layer) }
}

pub spec fn Cell.has_buried(self, before: Cell) -> Bool {
  @floor >= before.floor
    and every layer: Layer { @has(layer) == (before.has(layer) and layer.rank >= @floor) }
}

pub spec fn Cell.is_still_digging(self, before: Cell) -> Bool {
  @is_digging()
    and @block == before.block
    and every spot: Spot { @is_stale(spot) == before.is_stale(spot) }
}

// Whether a `finish` will leave no holes.
pub spec fn Cell.is_dug(self) -> Bool {
  @floor == stamps.paper_rank or (@is_covered() and @starts_at(@floor))
}

pub spec fn Tiles.is_backed_by(self, pool: MaskPool) -> Bool {
  every i in 0..@count() {
    every layer: Layer {
      if @cell(i).has(layer) { pool.backs(layer) }
    }
  }
}

pub spec fn Tiles.is_the_same_outside(self, index: Int, before: Tiles) -> Bool {
  every i in 0..@count() { i == index or identical(@cell(i), before.cell(i)) }
}

// Whether the layer belongs in this tile, and isn't there yet.
pub spec fn Tiles.can_take(self, index: Int, layer: Layer, pool: MaskPool) -> Bool {
  0 <= index < @count()
    and @is_backed_by(pool)
    and pool.backs(layer)
    and layer.part.square == @cell(index).square
    and every other: Layer {
      if @cell(index).has(other) { stack.are_apart(other, layer) }
    }
}

pub spec fn Tiles.is_in(self, index: Int, window: Window) -> Bool {
  window.has(@cell(index).square.column, @cell(index).square.row)
}

// The terms above are opaque, to keep the canvas's proofs small. This says what they mean.
proof fn open_up(cell: Cell) {
  require cell.is_sound()
  claim if cell.tile is some(tile) {
    tile.square == cell.square
      and tile.is_valid()
      and tile.is_shown_in(cell.block)
      and tile.rests_on(cell.floor)
      and (every layer in tile.staged { layer.rank >= cell.floor })
  }

  claim every layer: Layer {
    cell.has(layer) == (cell.tile is some(tile) and tile.has(layer))
  }

  claim if cell.tile is some(tile) {
    cell.is_finished() == tile.is_finished()
      and cell.is_digging() == tile.is_digging()
      and cell.is_covered() == tile.is_covered()
      and (every spot: Spot { cell.is_stale(spot) == tile.is_stale(spot) })
      and every rank: Rank {
        cell.can_stage(rank) == every layer in tile.staged { layer.rank >= rank }
      }
  }
}

// Whether its layers from the floor up are exactly the parts of the scene's marks.
pub spec fn Cell.matches(self, scene: Scene) -> Bool {
  @has_only(scene) and every part: Part {
    if part.counts(scene, @square) and part.rank >= @floor { @has_part(part) }
  }
}

pub spec fn Cell.has_only(self, scene: Scene) -> Bool {
  every layer: Layer {
    if @has(layer) and layer.rank >= @floor { scene.get(layer.rank) == layer.part.mark }
  }
}

pub proof fn cell_shows_the_scene(tiles: Tiles, index: Int, scene: Scene, spot: Spot) {
  spec cell = tiles.cell(index)

  require 0 <= index < tiles.count() and cell.is_at_rest() and cell.matches(scene)
  require cell.square.has(spot) and not scene.has(stamps.paper_rank)

  claim cell.block[spot] == cell.square.painted(scene, stamps.last_rank, spot)

  open_up(cell)
  if cell.tile is some(tile) {
    tile_shows_the_scene(tile, cell.block, scene, cell.floor, spot)
    return
  }

  unfold cell.is_sound()
  prove every rank: Rank {
    if scene.get(rank) is some(mark) { not cell.square.is_reached(mark, spot) }
  } by {
    spec part = Part {
      square: cell.square,
      rank,
      mark: scene[rank],
      is_solid: pixels.is_opaque(cell.square.color(scene[rank], spot)),
    }

    prove part.is_empty() and not part.covers(spot) by { unfold part.is_empty() }
  }

  stack.layers_show_the_scene([], scene, cell.square, 0, stamps.last_rank, spot)
}

// The tile that a pixel is in.
pub spec fn Tiles.index_of(self, x: Int, y: Int) -> Int {
  y / grid.tile_size * @columns + x / grid.tile_size
}

pub proof fn finds_the_pixel(tiles: Tiles, x: Int, y: Int) {
  spec cell = tiles.cell(tiles.index_of(x, y))
  spec spot = grid.spot_of(x, y)

  require 0 <= x < tiles.extent.width and 0 <= y < tiles.extent.height

  claim 0 <= tiles.index_of(x, y) < tiles.count() and tiles.screen.at(x, y) == cell.block[spot]
  claim cell.square == tiles.square(u16(x / grid.tile_size), u16(y / grid.tile_size))
    and cell.square.has(spot)
  claim grid.x_of(cell.square.column, spot) == x and grid.y_of(cell.square.row, spot) == y
}

pub proof fn indexes_go_row_by_row(tiles: Tiles, a: Int, b: Int) {
  require 0 <= a < b < tiles.count()
  claim areas.start_of(tiles.cell(a).square) + grid.tile_size
    <= areas.start_of(tiles.cell(b).square)
}

pub proof fn older_can_be_staged(tiles: Tiles, older: Rank, rank: Rank) {
  require older <= rank
  claim every i in 0..tiles.count() {
    if tiles.cell(i).can_stage(rank) { tiles.cell(i).can_stage(older) }
  }
}
