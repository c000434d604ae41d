// Hands the parts of each mark to the tiles that they lie in.

import ./areas { Area }
import ./grid { Extent, Window }
import ./layers { MaskPool }
import ./ledger { Ledger }
import ./marks { Mark }
import ./pieces { Cutter }
import ./pile { Pile }
import ./pixels { Pixel }
import ./stamps { Rank, Ranked }
import ./tiles { Tiles }

pub type Canvas {
  pub readonly tiles: Tiles,
  pool: MaskPool = MaskPool.new(),
  // Where each mark went, for digging it up. That includes marks that no longer count.
  sites: Pile<Site> = Pile {},
  // The tiles that have something to finish.
  touched: List<u32> = [],
  is_touched: List<Bool>,
  cutter: Cutter,
}

data Site { rank: Rank, window: Window }

Site is Ranked {
  fn order(self) -> Rank { @rank }
}

pub fn Canvas.new(extent: Extent, paper: Pixel) -> Canvas {
  Canvas {
    tiles: Tiles.new(extent, paper),
    is_touched: List.filled(extent.tile_count(), false),
    cutter: Cutter.new(extent, paper),
  }
}

// Paints a mark at once on a canvas that's finished, and returns the areas that need showing again.
pub simd fn Canvas.add(edit self, rank: Rank, mark: Mark, ledger: Ledger) -> List<Area> {
  @cut(rank, mark)
  for piece in @cutter.pieces { @tiles.prefetch(piece.column, piece.row) }
  var found = List<Area>(), changed = grid.no_pixels
  found.reserve(@cutter.pieces.size)
  for done, piece in @cutter.pieces {
    index = @tiles.index(piece.column, piece.row)
    if rank < @tiles.floors[index] {
      @pool.release(piece.layer)
      continue
    }

    changed = grid.union(changed, @tiles.add(index, piece.layer, @pool, ledger))
    if @cutter.pieces.get(done + 1) is some(next) and next.shares_tile(piece) { continue }
    square = @tiles.square(piece.column, piece.row)
    if areas.around(replace(edit changed, grid.no_pixels), square) is some(area) {
      areas.push_joined(edit found, area)
    }

    @tiles.bury_if_crowded(index, edit @pool)
  }

  found
}

// Adds a mark for `finish` to paint. Until then, no later call may be for a newer rank.
pub simd fn Canvas.stage(edit self, rank: Rank, mark: Mark) {
  @cut(rank, mark)
  for piece in @cutter.pieces {
    index = @tiles.index(piece.column, piece.row)
    if rank < @tiles.floors[index] {
      @pool.release(piece.layer)
      continue
    }

    @tiles.stage(index, piece.layer, @pool)
    if not replace(edit @is_touched[index], true) { @touched.push(index) }
  }
}

// Notes where a new mark is, and cuts it into pieces. It may leave out those that are buried.
fn Canvas.cut(edit self, rank: Rank, mark: Mark) {
  @cutter.clear()
  window = pieces.window_of(mark, @tiles.extent) else return
  @sites.add(Site { rank, window })
  unburied = @tiles.narrow(window, index => rank >= @tiles.floors[index]) else return
  @cutter.cut(rank, mark, unburied, edit @pool)
}

// Takes out a mark that was added with this rank. The pixels are wrong until `finish`.
pub fn Canvas.remove(edit self, rank: Rank, mark: Mark) {
  window = pieces.window_of(mark, @tiles.extent) else return
  for row in window.top..=window.bottom {
    for column in window.left..=window.right {
      index = @tiles.index(column, row)
      if rank < @tiles.floors[index] or not @tiles.remove(index, rank, edit @pool) { continue }
      if not replace(edit @is_touched[index], true) { @touched.push(index) }
    }
  }
}

// Returns the areas that need showing again, which don't overlap.
pub simd fn Canvas.finish(edit self, ledger: Ledger) -> List<Area> {
  claim @is_finished()
  claim if (old self).is_finished() { identical(self, old self) and result.is_empty() }

  if @touched.is_empty() { return [] }
  var found = List<Area>(), holed = List<u32>()
  for index in @touched.take().sorted() {
    @is_touched[index] = false
    finished = @tiles.finish(index, edit @pool, ledger)
    if finished.has_holes { holed.push(index) } else { @tiles.bury_if_crowded(index, edit @pool) }
    if finished.area is some(area) { areas.push_joined(edit found, area) }
  }

  @dig(holed, ledger)
  for index in holed {
    _ = @tiles.finish(index, edit @pool, ledger)
    @tiles.bury_if_crowded(index, edit @pool)
  }

  found
}

// Lowers these tiles' floors, a mark at a time, until their holes are filled or the marks run out.
fn Canvas.dig(edit self, holed: [u32], ledger: Ledger) {
  var bounds = @tiles.window_around(holed) else return
  var digging = Set.of(holed)
  highest = holed.map(index => @tiles.floors[index]).max() else return
  _ = @sites.settle()
  var previous = highest
  for site in reverse @sites.sorted[..@sites.sorted.partition_point(site => site.rank < highest)] {
    nearby = site.window.overlap(bounds) else continue
    if site.rank == previous or @buried_part(site.rank, nearby, digging) is none { continue }

    // A mark that replaced another has two sites, so its own window is the one to go by.
    previous = site.rank
    some(:draw(mark)) = ledger.entries.get(stamps.stamp_of(site.rank))?.unpack() else continue
    near = pieces.window_of(mark, @tiles.extent)?.overlap(bounds) else continue
    window = @buried_part(site.rank, near, digging) else continue

    @cutter.cut(site.rank, mark, window, edit @pool)
    count = digging.size
    for piece in @cutter.pieces {
      index = @tiles.index(piece.column, piece.row)
      if site.rank >= @tiles.floors[index] or not digging.has(index) {
        @pool.release(piece.layer)
      } else if @tiles.restore(index, piece.layer, @pool) {
        _ = digging.swap_remove(index)
      }
    }

    if digging.size < count { bounds = @tiles.window_around(digging.keys()) else return }
  }

  for index in digging { @tiles.clear_floor(index) }
}

// Narrows a window to those of the tiles being dug that lack the mark of this rank.
fn Canvas.buried_part(self, rank: Rank, window: Window, digging: Set<u32>) -> Window? {
  @tiles.narrow(window, index => rank < @tiles.floors[index] and digging.has(index))
}

pub spec fn Canvas.is_finished(self) -> Bool { @touched.is_empty() }
