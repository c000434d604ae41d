// Hands the parts of each mark to the tiles that they lie in.

part proofs/canvas

import ./areas { Area }
import ./grid { Extent, Spot, Window, has, tile_size }
import ./layers { Layer, MaskPool }
import ./ledger { Ledger }
import ./marks { Mark }
import ./pieces { Cutter, Piece }
import ./pile { Pile }
import ./pixels { Pixel }
import ./scene { Part, Scene, Square }
import ./stamps { Rank, Ranked }
import ./tiles { Cell, Tiles }
import ./touched { Touched }

pub type Canvas {
  // The marks that have been added and not removed.
  pub readonly scene: ProofOnly<Scene> = proof_only(SpecMap<Rank, Mark>()),
  pub readonly tiles: Tiles,
  pool: MaskPool = MaskPool.new(),
  // Where each mark went, for digging it up. That includes marks that no longer count.
  sites: Pile<Site> = Pile {},
  touched: Touched,
  cutter: Cutter,
}

data Site { rank: Rank, window: Window }

Site is Ranked {
  fn order(self) -> Rank { @rank }
}

pub fn Canvas.new(extent: Extent, paper: Pixel) -> Canvas {
  proved require pixels.is_opaque(paper)
  claim result.is_valid()
    and result.is_finished()
    and every rank: Rank { not result.scene.has(rank) }
  claim result.tiles.extent == extent and result.tiles.paper == paper

  Canvas {
    tiles: Tiles.new(extent, paper),
    touched: Touched.new(extent.tile_count()),
    cutter: Cutter.new(extent, paper),
  }
}

// Paints a mark at once on a canvas that's finished, and returns the areas that need showing again.
pub simd fn Canvas.add(edit self, rank: Rank, mark: Mark, ledger: Ledger) -> List<Area> {
  @cut(rank, mark)
  for piece in @cutter.pieces { @tiles.prefetch(piece.column, piece.row) }
  var found = List<Area>(), changed = grid.no_pixels
  found.reserve(@cutter.pieces.size)
  for done, piece in @cutter.pieces {
    index = @tiles.index(piece.column, piece.row)
    if rank < @tiles.floors[index] {
      @pool.release(piece.layer)
      continue
    }

    changed = grid.union(changed, @tiles.add(index, piece.layer, @pool, ledger))
    if @cutter.pieces.get(done + 1) is some(next) and next.shares_tile(piece) { continue }
    square = @tiles.square(piece.column, piece.row)
    if areas.around(replace(edit changed, grid.no_pixels), square) is some(area) {
      areas.push_joined(edit found, area)
    }

    @tiles.bury_if_crowded(index, edit @pool)
  }

  found
}

// Adds a mark for `finish` to paint. Until then, no later call may be for a newer rank.
pub simd fn Canvas.stage(edit self, rank: Rank, mark: Mark) {
  proved require @is_valid() and @can_stage(rank) and not @scene.has(rank)
  claim @is_valid() and @can_stage(rank) and identical(@scene, (old @scene).with_entry(rank, mark))

  @cut(rank, mark)
  for done, piece in @cutter.pieces {
    invariant @has_dealt(done, old @tiles) and @notes_its_work() and @can_stage(rank)

    index = @tiles.index(piece.column, piece.row)
    is_buried = rank < @tiles.floors[index]
    spec before = @tiles
    proof next_piece_is_new(self, old self, rank, mark, done, index)
    if is_buried {
      @pool.release(piece.layer)
    } else {
      @tiles.stage(index, piece.layer, @pool)
      @touched.add(index)
    }

    proof one_more_is_dealt(old @tiles, before, @tiles, @cutter.pieces, done, index)
  }

  proof dealing_adds_the_mark(old self, rank, mark, self)
}

// Notes where a new mark is, and cuts it into pieces. It may leave out those that are buried.
fn Canvas.cut(edit self, rank: Rank, mark: Mark) {
  proved require @is_tidy()
  claim identical(@scene, (old @scene).with_entry(rank, mark))
  claim @has_dealt(0, @tiles) and are_all_pieces_of(rank, mark, @cutter.pieces, @tiles) by {
    none_is_dealt(@tiles, @cutter.pieces)
    unfold are_all_pieces_of(rank, mark, @cutter.pieces, @tiles)
    unfold has_sites(old @sites, old @scene, @tiles.extent)
    unfold has_sites(@sites, @scene, @tiles.extent)
  }

  @scene = proof_only(@scene.with_entry(rank, mark))
  prove every part: Part {
    part.is_empty()
      or (pieces.window_of(part.mark, part.square.extent) is some(own)
        and own.has(part.square.column, part.square.row))
  } by {
    pieces.lies_in_its_window(part)
  }

  @cutter.clear()
  window = pieces.window_of(mark, @tiles.extent) else return
  @sites.add(Site { rank, window })
  unburied = @tiles.narrow(window, index => rank >= @tiles.floors[index]) else return
  @cut_in(unburied, rank, mark)
}

inline fn Canvas.cut_in(edit self, window: Window, rank: Rank, mark: Mark) {
  proved require @is_tidy()
    and pieces.window_of(mark, @tiles.extent) is some(whole)
    and window.lies_in(whole)
  claim @is_tidy() and are_pieces_of(rank, mark, @cutter.pieces, @tiles)
  claim every piece in @cutter.pieces { @pool.backs(piece.layer) }
  claim every i in 0..@tiles.count() {
    if @tiles.is_in(i, window) {
      has_pieces_for(@tiles.cell(i).square, rank, mark, @cutter.pieces)
    }
  }

  @cutter.cut(rank, mark, window, edit @pool)
}

// Takes out a mark that was added with this rank. The pixels are wrong until `finish`.
pub fn Canvas.remove(edit self, rank: Rank, mark: Mark) {
  proved require @is_valid() and @can_stage(rank) and @scene.get(rank) == mark
  claim @is_valid() and @can_stage(rank) and identical(@scene, (old @scene).without(rank))

  @scene = proof_only(@scene.without(rank))
  prove has_sites(@sites, @scene, @tiles.extent) by {
    unfold has_sites(@sites, old @scene, @tiles.extent)
    unfold has_sites(@sites, @scene, @tiles.extent)
  }

  prove every i in 0..@tiles.count() {
    @tiles.cell(i).matches(@scene)
      or (pieces.window_of(mark, @tiles.extent) is some(own) and @tiles.is_in(i, own))
  } by {
    prove every layer: Layer { not (@tiles.cell(i).has(layer) and layer.part.mark == mark) } by {
      pieces.lies_in_its_window(layer.part)
    }
  }

  window = pieces.window_of(mark, @tiles.extent) else return
  for row in window.top..window.bottom + 1 {
    invariant @has_removed(rank, window, window.left, row, old @scene)

    for column in window.left..window.right + 1 {
      invariant @has_removed(rank, window, column, row, old @scene)

      index = @tiles.index(column, row)
      if rank >= @tiles.floors[index] and @tiles.remove(index, rank, edit @pool) {
        @touched.add(index)
      }

      prove @tiles.cell(index).matches(@scene)
    }
  }
}

// Returns the areas that need showing again, which don't overlap.
pub simd fn Canvas.finish(edit self, ledger: Ledger) -> List<Area> {
  claim @is_finished()
  claim if (old self).is_finished() { identical(self, old self) and result.is_empty() }

  if @touched.is_empty() { return [] }
  var found = List<Area>(), holed = List<u32>()
  for index in @touched.take_all() {
    finished = @tiles.finish(index, edit @pool, ledger)
    if finished.has_holes { holed.push(index) } else { @tiles.bury_if_crowded(index, edit @pool) }
    if finished.area is some(area) { areas.push_joined(edit found, area) }
  }

  @dig(holed, ledger)
  for index in holed {
    _ = @tiles.finish(index, edit @pool, ledger)
    @tiles.bury_if_crowded(index, edit @pool)
  }

  found
}

// Lowers these tiles' floors, a mark at a time, until their holes are filled or the marks run out.
fn Canvas.dig(edit self, holed: [u32], ledger: Ledger) {
  var bounds = @tiles.window_around(holed) else return
  var digging = Set.of(holed)
  highest = holed.map(index => @tiles.floors[index]).max() else return
  _ = @sites.settle()
  var previous = highest
  for site in reverse @sites.sorted[..@sites.sorted.partition_point(site => site.rank < highest)] {
    nearby = site.window.overlap(bounds) else continue
    if site.rank == previous or @buried_part(site.rank, nearby, digging) is none { continue }

    // A mark that replaced another has two sites, so its own window is the one to go by.
    previous = site.rank
    some(:draw(mark)) = ledger.entries.get(stamps.stamp_of(site.rank))?.unpack() else continue
    near = pieces.window_of(mark, @tiles.extent)?.overlap(bounds) else continue
    window = @buried_part(site.rank, near, digging) else continue

    @cutter.cut(site.rank, mark, window, edit @pool)
    count = digging.size
    for piece in @cutter.pieces {
      index = @tiles.index(piece.column, piece.row)
      if site.rank >= @tiles.floors[index] or not digging.has(index) {
        @pool.release(piece.layer)
      } else if @tiles.restore(index, piece.layer, @pool) {
        _ = digging.swap_remove(index)
      }
    }

    if digging.size < count { bounds = @tiles.window_around(digging.keys()) else return }
  }

  for index in digging { @tiles.clear_floor(index) }
}

// Narrows a window to those of the tiles being dug that lack the mark of this rank.
fn Canvas.buried_part(self, rank: Rank, window: Window, digging: Set<u32>) -> Window? {
  @tiles.narrow(window, index => rank < @tiles.floors[index] and digging.has(index))
}
