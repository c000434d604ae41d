// Hands the parts of each mark to the tiles that they lie in.

import ./areas { Area }
import ./grid { Extent, Window }
import ./layers { Layer, MaskPool }
import ./ledger { Ledger }
import ./marks { Mark }
import ./pieces { Cutter }
import ./pile { Pile }
import ./pixels { Pixel }
import ./screen { Screen }
import ./stamps { Rank, Ranked }
import ./painter { Coat, Supplies }
import ./tile { Finished }
import ./tiles { Tiles }

pub type Canvas {
  pub readonly extent: Extent,
  pub readonly screen: Screen,
  tiles: Tiles,
  // A tile has the layers of every mark from its floor up, and those hide all the rest.
  floors: List<Rank>,
  pool: MaskPool = MaskPool.new(),
  // Where each mark went, for digging it up. That includes marks that no longer count.
  sites: Pile<Site> = Pile {},
  // The tiles that have something to finish.
  touched: List<u32> = [],
  is_touched: List<Bool>,
  // Working space.
  cutter: Cutter,
  coats: List<Coat> = [],
}

data Site { rank: Rank, window: Window }

Site is Ranked {
  fn order(self) -> Rank { @rank }
}

pub fn Canvas.new(extent: Extent, paper: Pixel) -> Canvas {
  Canvas {
    extent,
    screen: Screen.new(extent, paper),
    tiles: Tiles.new(extent, paper),
    floors: List.filled(extent.tile_count(), stamps.paper_rank),
    is_touched: List.filled(extent.tile_count(), false),
    cutter: Cutter.new(extent, paper),
  }
}

// Paints a mark at once on a canvas that's finished, and returns the areas that need showing again.
pub simd fn Canvas.add(edit self, rank: Rank, mark: Mark, ledger: Ledger) -> List<Area> {
  if not @cut(rank, mark) { return [] }
  for piece in @cutter.pieces { @tiles.at(piece.column, piece.row).prefetch() }
  var found = List<Area>(), changed = grid.no_pixels
  found.reserve(@cutter.pieces.size)
  for i, piece in @cutter.pieces {
    index = @tiles.index(piece.column, piece.row)
    if rank < @floors[index] {
      @pool.release(piece.layer)
      continue
    }

    edit tile = @tiles.at(piece.column, piece.row)
    supplies = Supplies { masks: @pool.masks, ledger }
    visible = tile.add(piece.layer, supplies, edit @screen.block(index), edit @coats)
    changed = grid.union(changed, visible)
    if @cutter.pieces.get(i + 1) is some(next) and next.shares_tile(piece) { continue }
    if areas.around(replace(edit changed, grid.no_pixels), tile.square) is some(area) {
      areas.push_joined(edit found, area)
    }

    if tile.is_crowded() { tile.bury(edit @floors[index], edit @pool) }
  }

  found
}

// Adds a mark for `finish` to paint. Until then, no later call may be for a newer rank.
pub simd fn Canvas.stage(edit self, rank: Rank, mark: Mark) {
  if not @cut(rank, mark) { return }
  for piece in @cutter.pieces {
    index = @tiles.index(piece.column, piece.row)
    if rank < @floors[index] {
      @pool.release(piece.layer)
      continue
    }

    edit tile = @tiles.at(piece.column, piece.row)
    if tile.stage(piece.layer, @pool.masks) { @floors[index] = rank }
    if not replace(edit @is_touched[index], true) { @touched.push(index) }
  }
}

// Notes where a new mark is, and cuts it into pieces. Returns false if it can't be seen anywhere.
fn Canvas.cut(edit self, rank: Rank, mark: Mark) -> Bool {
  window = pieces.window_of(mark, @extent) else return false
  @sites.add(Site { rank, window })
  unburied = @tiles.narrow(window, index => rank >= @floors[index]) else return false
  @cutter.cut(rank, mark, unburied, edit @pool)
  true
}

// Takes out a mark that was added with this rank. The pixels are wrong until `finish`.
pub fn Canvas.remove(edit self, rank: Rank, mark: Mark) {
  window = pieces.window_of(mark, @extent) else return
  for row in window.top..=window.bottom {
    for column in window.left..=window.right {
      index = @tiles.index(column, row)
      if rank < @floors[index] { continue }
      edit tile = @tiles.all[index] else continue
      if not tile.remove(rank, edit @pool) { continue }
      if not replace(edit @is_touched[index], true) { @touched.push(index) }
    }
  }
}

// Returns the areas that need showing again, which don't overlap.
pub simd fn Canvas.finish(edit self, ledger: Ledger) -> List<Area> {
  claim @is_finished()
  claim if (old self).is_finished() { identical(self, old self) and result.is_empty() }

  if @touched.is_empty() { return [] }
  var found = List<Area>(), holed = List<u32>()
  for index in @touched.take().sorted() {
    @is_touched[index] = false
    finished = @finish_tile(index, ledger)
    if finished.has_holes { holed.push(index) }
    if finished.area is some(area) { areas.push_joined(edit found, area) }
  }

  @dig(holed, ledger)
  for index in holed { _ = @finish_tile(index, ledger) }
  found
}

fn Canvas.finish_tile(edit self, index: u32, ledger: Ledger) -> Finished {
  edit tile = @tiles.all[index] else panic("a tile is made before it's touched")
  tile.drop_below(@floors[index], edit @pool)
  supplies = Supplies { masks: @pool.masks, ledger }
  finished = tile.finish(@floors[index], supplies, edit @screen.block(index), edit @coats)
  if not finished.has_holes and tile.is_crowded() { tile.bury(edit @floors[index], edit @pool) }
  finished
}

// Lowers these tiles' floors, a mark at a time, until their holes are filled or the marks run out.
fn Canvas.dig(edit self, holed: [u32], ledger: Ledger) {
  var bounds = @tiles.window_around(holed) else return
  var digging = Set.of(holed)
  highest = holed.map(index => @floors[index]).max() else return
  _ = @sites.settle()
  var previous = highest
  for site in reverse @sites.sorted[..@sites.sorted.partition_point(site => site.rank < highest)] {
    nearby = site.window.overlap(bounds) else continue
    if site.rank == previous or @buried_part(site.rank, nearby, digging) is none { continue }

    // A mark that replaced another has two sites, so its own window is the one to go by.
    previous = site.rank
    some(:draw(mark)) = ledger.entries.get(stamps.stamp_of(site.rank))?.unpack() else continue
    near = pieces.window_of(mark, @extent)?.overlap(bounds) else continue
    window = @buried_part(site.rank, near, digging) else continue

    @cutter.cut(site.rank, mark, window, edit @pool)
    count = digging.size
    for piece in @cutter.pieces {
      index = @tiles.index(piece.column, piece.row)
      if site.rank >= @floors[index] or not digging.has(index) {
        @pool.release(piece.layer)
        continue
      }

      edit tile = @tiles.at(piece.column, piece.row)
      if tile.restore(piece.layer, @pool.masks) {
        @floors[index] = site.rank
        _ = digging.swap_remove(index)
      }
    }

    if digging.size < count { bounds = @tiles.window_around(digging.keys()) else return }
  }

  for index in digging { @floors[index] = stamps.paper_rank }
}

// Narrows a window to those of the tiles being dug that lack the mark of this rank.
fn Canvas.buried_part(self, rank: Rank, window: Window, digging: Set<u32>) -> Window? {
  @tiles.narrow(window, index => rank < @floors[index] and digging.has(index))
}

pub spec fn Canvas.is_finished(self) -> Bool { @touched.is_empty() }
