// Hands the parts of each mark to the tiles that they lie in.

part digging, proofs/canvas, proofs/digging

import ./areas { Area }
import ./grid { Extent, Mask, Spot, Window, has, tile_size }
import ./layers { Layer, MaskPool }
import ./ledger { Ledger }
import ./marks { Mark }
import ./pieces { Cutter, Piece }
import ./pile { Pile }
import ./pixels { Pixel }
import ./scene { Part, Scene, Square }
import ./stamps { Rank, Ranked }
import ./tiles { Cell, Tiles, indexes_go_row_by_row }
import ./touched { Touched }

pub type Canvas {
  // The marks that have been added and not removed.
  pub readonly scene: ProofOnly<Scene> = proof_only(SpecMap<Rank, Mark>()),
  pub readonly tiles: Tiles,
  pool: MaskPool = MaskPool.new(),
  // Where each mark went, for digging it up. That includes marks that no longer count.
  sites: Pile<Site> = Pile {},
  touched: Touched,
  cutter: Cutter,
}

data Site { rank: Rank, window: Window }

Site is Ranked {
  fn order(self) -> Rank { @rank }
}

internal fn Canvas.new(extent: Extent, paper: Pixel) -> Canvas {
  proved require pixels.is_opaque(paper)
  claim result.is_valid()
    and result.is_finished()
    and every rank: Rank { not result.scene.has(rank) }
  claim result.tiles.extent == extent and result.tiles.paper == paper

  Canvas {
    tiles: Tiles.new(extent, paper),
    touched: Touched.new(extent.tile_count()),
    cutter: Cutter.new(extent, paper),
  }
}

// Paints a mark at once, and returns the areas that need showing again.
internal simd fn Canvas.add(edit self, rank: Rank, mark: Mark, ledger: Ledger) -> List<Area> {
  proved require @is_valid() and @is_finished() and not @scene.has(rank)
  proved require is_scene_of(@scene.with_entry(rank, mark), ledger)
  claim @is_valid() and @is_finished() and @follows(ledger) and @is_reported(result, old self)

  @cut(rank, mark)
  for piece in @cutter.pieces { @tiles.prefetch(piece.column, piece.row) }
  var found = List<Area>(), changed = grid.no_pixels
  found.reserve(@cutter.pieces.size)
  for done in 0..@cutter.pieces.size {
    @add_piece(done, rank, ledger, edit found, edit changed, proof_only(old self), proof_only(mark))
  }

  proof dealing_adds_the_mark(old self, rank, mark, self)
  proof areas.order_keeps_apart(found, @tiles.extent, 1 << 30)
  found
}

// `changed` carries the pixels of a tile's first piece over to its second.
inline fn Canvas.add_piece(
  edit self,
  done: Size,
  rank: Rank,
  ledger: Ledger,
  edit found: List<Area>,
  edit changed: Mask,
  start: ProofOnly<Canvas>,
  mark: ProofOnly<Mark>,
) {
  proved require start.is_valid()
    and not start.scene.has(rank)
    and is_scene_of(start.scene.with_entry(rank, mark), ledger)
  proved require are_all_pieces_of(rank, mark, @cutter.pieces, start.tiles)
    and @has_painted(done, rank, found, changed, start.tiles)
  claim @has_painted(done + 1, rank, found, changed, start.tiles)

  piece = @cutter.pieces[done]
  index = @tiles.index(piece.column, piece.row)
  is_buried = rank < @tiles.floors[index]
  square = @tiles.square(piece.column, piece.row)
  spec next_start = start_of_rest(@cutter.pieces, done + 1)
  proof next_piece_is_new(self, start, rank, mark, done, index)
  proof areas.order_lasts(found, @tiles.extent, areas.start_of(square), next_start)
  if is_buried {
    @pool.release(piece.layer)
    proof one_more_is_dealt(start.tiles, old @tiles, @tiles, @cutter.pieces, done, index)
    return
  }

  changed = grid.union(changed, @tiles.add(index, piece.layer, @pool, ledger))
  if not (@cutter.pieces.get(done + 1) is some(next) and next.shares_tile(piece)) {
    if areas.around(replace(edit changed, grid.no_pixels), square) is some(area) {
      areas.push_joined(edit found, area, proof_only(square))
      proof areas.order_lasts(found, @tiles.extent, areas.start_of(square) + tile_size, next_start)
    }

    @tiles.bury_if_crowded(index, edit @pool)
  }

  proof one_more_is_dealt(start.tiles, old @tiles, @tiles, @cutter.pieces, done, index)
}

// Adds a mark for `finish` to paint. Until then, no later call may be for a newer rank.
internal simd fn Canvas.stage(edit self, rank: Rank, mark: Mark) {
  proved require @is_valid() and @can_stage(rank) and not @scene.has(rank)
  claim @is_valid() and @can_stage(rank) and identical(@scene, (old @scene).with_entry(rank, mark))

  @cut(rank, mark)
  for done, piece in @cutter.pieces {
    invariant @has_dealt(done, old @tiles) and @notes_its_work() and @can_stage(rank)

    index = @tiles.index(piece.column, piece.row)
    is_buried = rank < @tiles.floors[index]
    spec before = @tiles
    proof next_piece_is_new(self, old self, rank, mark, done, index)
    if is_buried {
      @pool.release(piece.layer)
    } else {
      @tiles.stage(index, piece.layer, @pool)
      @touched.add(index)
    }

    proof one_more_is_dealt(old @tiles, before, @tiles, @cutter.pieces, done, index)
  }

  proof dealing_adds_the_mark(old self, rank, mark, self)
}

// Notes where a new mark is, and cuts it into pieces. It may leave out those that are buried.
fn Canvas.cut(edit self, rank: Rank, mark: Mark) {
  proved require @is_tidy()
  claim identical(@scene, (old @scene).with_entry(rank, mark))
  claim @has_dealt(0, @tiles) and are_all_pieces_of(rank, mark, @cutter.pieces, @tiles) by {
    none_is_dealt(@tiles, @cutter.pieces)
    unfold are_all_pieces_of(rank, mark, @cutter.pieces, @tiles)
    unfold has_sites(old @sites, old @scene, @tiles.extent)
    unfold has_sites(@sites, @scene, @tiles.extent)
  }

  @scene = proof_only(@scene.with_entry(rank, mark))
  prove every part: Part {
    part.is_empty()
      or (pieces.window_of(part.mark, part.square.extent) is some(own)
        and own.has(part.square.column, part.square.row))
  } by {
    pieces.lies_in_its_window(part)
  }

  @cutter.clear()
  window = pieces.window_of(mark, @tiles.extent) else return
  @sites.add(Site { rank, window })
  unburied = @tiles.narrow(window, (_, floor) => rank >= floor) else return
  @cut_in(unburied, rank, mark)
}

inline fn Canvas.cut_in(edit self, window: Window, rank: Rank, mark: Mark) {
  proved require @is_tidy()
    and pieces.window_of(mark, @tiles.extent) is some(whole)
    and window.lies_in(whole)
  claim @is_tidy() and are_pieces_of(rank, mark, @cutter.pieces, @tiles)
  claim every piece in @cutter.pieces { @pool.backs(piece.layer) }
  claim every i in 0..@tiles.count() {
    if @tiles.is_in(i, window) {
      has_pieces_for(@tiles.cell(i).square, rank, mark, @cutter.pieces)
    }
  }

  @cutter.cut(rank, mark, window, edit @pool)
}

// Takes out a mark that was added with this rank. The pixels are wrong until `finish`.
internal fn Canvas.remove(edit self, rank: Rank, mark: Mark) {
  proved require @is_valid() and @can_stage(rank) and @scene.get(rank) == mark
  claim @is_valid() and @can_stage(rank) and identical(@scene, (old @scene).without(rank))

  @scene = proof_only(@scene.without(rank))
  prove has_sites(@sites, @scene, @tiles.extent) by {
    unfold has_sites(@sites, old @scene, @tiles.extent)
    unfold has_sites(@sites, @scene, @tiles.extent)
  }

  prove every i in 0..@tiles.count() {
    @tiles.cell(i).matches(@scene)
      or (pieces.window_of(mark, @tiles.extent) is some(own) and @tiles.is_in(i, own))
  } by {
    prove every layer: Layer { not (@tiles.cell(i).has(layer) and layer.part.mark == mark) } by {
      pieces.lies_in_its_window(layer.part)
    }
  }

  window = pieces.window_of(mark, @tiles.extent) else return
  for row in window.top..window.bottom + 1 {
    invariant @has_removed(rank, window, window.left, row, old @scene)

    for column in window.left..window.right + 1 {
      invariant @has_removed(rank, window, column, row, old @scene)

      index = @tiles.index(column, row)
      if rank >= @tiles.floors[index] and @tiles.remove(index, rank, edit @pool) {
        @touched.add(index)
      }

      prove @tiles.cell(index).matches(@scene)
    }
  }
}

// Returns the areas that need showing again.
internal simd fn Canvas.finish(edit self, ledger: Ledger) -> List<Area> {
  proved require @is_valid() and @follows(ledger)
  claim @is_valid() and @is_finished() and @is_reported(result, old self)
  claim if (old self).is_finished() { identical(self, old self) and result.is_empty() }

  var found = List<Area>(), holed = List<u32>()
  if @touched.is_empty() { return found }
  indexes = @touched.take_all()
  spec var end = 0
  for done, index in indexes {
    invariant @is_reporting(found, holed, old @tiles)
    invariant every i in 0..@tiles.count() {
      @tiles.cell(i).is_at_rest() or holed.has(u32(i)) or indexes[done..].has(u32(i))
    }

    invariant every i in holed { done > 0 and i <= indexes[done - 1] }

    invariant found.is_empty() or areas.are_in_order(found, @tiles.extent, end)
    invariant end
      == if done == 0 {
        0
      } else {
        areas.start_of(@tiles.cell(indexes[done - 1]).square) + tile_size
      }

    spec square = @tiles.cell(index).square
    proof if done > 0 { indexes_go_row_by_row(@tiles, indexes[done - 1], index) }
    spec end = areas.start_of(square) + tile_size
    @finish_tile(index, ledger, edit found, edit holed, proof_only(old @tiles))
  }

  proof areas.order_keeps_apart(found, @tiles.extent, end)
  @dig(holed, ledger)
  @fill_holes(holed, ledger)
  found
}

inline fn Canvas.finish_tile(
  edit self,
  index: u32,
  ledger: Ledger,
  edit found: List<Area>,
  edit holed: List<u32>,
  start: ProofOnly<Tiles>,
) {
  spec square = (old @tiles).cell(index).square

  proved require @is_reporting(found, holed, start)
    and @follows(ledger)
    and index < @tiles.count()
    and not holed.has(index)
  proved require areas.are_in_order(found, @tiles.extent, areas.start_of(square))
  claim @is_reporting(found, holed, start) and @tiles.is_the_same_outside(index, old @tiles)
  claim holed == old holed + [index] or (holed == old holed and @tiles.cell(index).is_at_rest())
  claim areas.are_in_order(found, @tiles.extent, areas.start_of(square) + tile_size)

  proof areas.order_lasts(
    found,
    @tiles.extent,
    areas.start_of(square),
    areas.start_of(square) + tile_size,
  )
  finished = @tiles.finish(index, edit @pool, ledger)
  if finished.has_holes { holed.push(index) } else { @tiles.bury_if_crowded(index, edit @pool) }
  prove @tiles.cell(index).matches(@scene)
  if finished.area is some(area) { areas.push_joined(edit found, area, proof_only(square)) }
}

inline fn Canvas.fill_holes(edit self, holed: [u32], ledger: Ledger) {
  proved require @matches_its_scene() and @follows(ledger)
  proved require every j in 0..holed.size {
    every i in 0..j { holed[i] < holed[j] }
  }

  proved require every index in holed {
    index < @tiles.count() and @tiles.cell(index).is_digging() and @tiles.cell(index).is_dug()
  }

  claim @has_filled(holed, old @tiles)

  for done, index in holed {
    invariant @has_filled(holed[..done], old @tiles)

    prove identical(@tiles.cell(index), (old @tiles).cell(index))
    _ = @tiles.finish(index, edit @pool, ledger)
    @tiles.bury_if_crowded(index, edit @pool)
    prove @tiles.cell(index).matches(@scene)
  }
}
