// The terms that the canvas's claims use, and the lemmas behind them.

part of canvas

// What's true of a canvas between any two calls.
pub spec fn Canvas.is_valid(self) -> Bool { @matches_its_scene() and @notes_its_work() }

spec fn Canvas.matches_its_scene(self) -> Bool {
  @is_tidy() and every i in 0..@tiles.count() { @tiles.cell(i).matches(@scene) }
}

spec fn Canvas.is_tidy(self) -> Bool {
  @tiles.is_backed_by(@pool)
    and @cutter.extent == @tiles.extent
    and @cutter.paper == @tiles.paper
    and has_sites(@sites, @scene, @tiles.extent)
}

spec fn has_sites(sites: Pile<Site>, scene: Scene, extent: Extent) -> Bool {
  opaque

  pile.in_order(sites.sorted) and every rank: Rank {
    if site_of(scene, rank, extent) is some(site) { sites.has(site) }
  }
}

spec fn site_of(scene: Scene, rank: Rank, extent: Extent) -> Site? {
  Site { rank, window: try pieces.window_of(try scene.get(rank), extent) }
}

spec fn Canvas.notes_its_work(self) -> Bool {
  @touched.is_flagged.size == @tiles.count()
    and every i in 0..@tiles.count() { @touched.has(i) or @tiles.cell(i).is_at_rest() }
}

pub spec fn Canvas.is_finished(self) -> Bool { @touched.is_empty() }

pub spec fn Canvas.can_stage(self, rank: Rank) -> Bool {
  every i in 0..@tiles.count() { @tiles.cell(i).can_stage(rank) }
}

pub spec fn Canvas.follows(self, ledger: Ledger) -> Bool { is_scene_of(@scene, ledger) }

pub spec fn is_scene_of(scene: Scene, ledger: Ledger) -> Bool {
  every rank: Rank { scene.get(rank) == ledger.mark_at(rank) }
}

// Whether these are parts of the mark that no tile has yet, in order.
spec fn are_pieces_of(rank: Rank, mark: Mark, cut: [Piece], tiles: Tiles) -> Bool {
  (every piece in cut {
    piece.layer.rank == rank
      and piece.layer.part.mark == mark
      and piece.layer.part.square == tiles.square(piece.column, piece.row)
      and every i in 0..tiles.count() { not tiles.cell(i).has(piece.layer) }
  })
    and every j in 0..cut.size {
      every i in 0..j {
        pieces.turn_of(cut[i].layer.part) < pieces.turn_of(cut[j].layer.part)
      }
    }
}

// Whether they include all of the mark that lies in this tile.
spec fn has_pieces_for(square: Square, rank: Rank, mark: Mark, cut: [Piece]) -> Bool {
  every part: Part {
    if part.square == square and part.rank == rank and part.mark == mark and not part.is_empty() {
      any piece in cut { piece.layer.part == part }
    }
  }
}

spec fn are_all_pieces_of(rank: Rank, mark: Mark, cut: [Piece], tiles: Tiles) -> Bool {
  opaque

  are_pieces_of(rank, mark, cut, tiles) and every i in 0..tiles.count() {
    rank < tiles.cell(i).floor or has_pieces_for(tiles.cell(i).square, rank, mark, cut)
  }
}

// Whether the tile has gained those of the first few pieces that are its own, and has lost only
// what's buried.
spec fn is_dealt(cell: Cell, before: Cell, cut: [Piece], done: Int) -> Bool {
  opaque

  0 <= done <= cut.size
    and cell.floor >= before.floor
    and cell.square == before.square
    and (every layer: Layer {
      if cell.has(layer) {
        before.has(layer) or any k in 0..done { cut[k].layer == layer }
      }
    })
    and (every layer: Layer {
      if before.has(layer) and layer.rank >= cell.floor { cell.has(layer) }
    })
    and every k in 0..done {
      if cut[k].layer.part.square == cell.square and cut[k].layer.rank >= cell.floor {
        cell.has(cut[k].layer)
      }
    }
}

spec fn Canvas.has_dealt(self, done: Int, before: Tiles) -> Bool {
  0 <= done
    and @is_tidy()
    and @tiles.extent == before.extent
    and @tiles.paper == before.paper
    and (every k in done..@cutter.pieces.size { @pool.backs(@cutter.pieces[k].layer) })
    and every i in 0..@tiles.count() {
      is_dealt(@tiles.cell(i), before.cell(i), @cutter.pieces, done)
    }
}

proof fn none_is_dealt(tiles: Tiles, cut: [Piece]) {
  claim every i in 0..tiles.count() { is_dealt(tiles.cell(i), tiles.cell(i), cut, 0) }
}

proof fn next_piece_is_new(
  canvas: Canvas,
  before: Canvas,
  rank: Rank,
  mark: Mark,
  done: Size,
  index: u32,
) {
  spec cut = canvas.cutter.pieces
  spec cell = canvas.tiles.cell(index)

  require before.is_valid()
    and not before.scene.has(rank)
    and are_all_pieces_of(rank, mark, cut, before.tiles)
  require done < cut.size and index < canvas.tiles.count() and canvas.has_dealt(done, before.tiles)
  require cell.square == canvas.tiles.square(cut[done].column, cut[done].row)

  claim cut[done].layer.rank == rank
    and cut[done].layer.part.mark == mark
    and cut[done].layer.part.square == cell.square
  claim every k in done + 1..cut.size { cut[k].layer.slot != cut[done].layer.slot }
  claim if cut.get(done + 1) is some(next) and next.shares_tile(cut[done]) {
    next.layer.part.square == cell.square
  } else {
    every k in done + 1..cut.size {
      areas.start_of(cell.square) + tile_size <= areas.start_of(cut[k].layer.part.square)
    }
  }

  claim every i in 0..canvas.tiles.count() { not canvas.tiles.cell(i).has(cut[done].layer) }
  claim cell.has_only(before.scene.with_entry(rank, mark))
  claim if rank >= cell.floor { canvas.tiles.can_take(index, cut[done].layer, canvas.pool) }

  unfold are_all_pieces_of(rank, mark, cut, before.tiles)
  unfold is_dealt(cell, before.tiles.cell(index), cut, done)
  prove every i in 0..canvas.tiles.count() { not canvas.tiles.cell(i).has(cut[done].layer) } by {
    unfold is_dealt(canvas.tiles.cell(i), before.tiles.cell(i), cut, done)
  }
}

proof fn one_more_is_dealt(
  start: Tiles,
  before: Tiles,
  after: Tiles,
  cut: [Piece],
  done: Size,
  index: u32,
) {
  spec was = before.cell(index)
  spec now = after.cell(index)

  require after.extent == before.extent
    and after.paper == before.paper
    and after.is_the_same_outside(index, before)
  require every i in 0..before.count() { is_dealt(before.cell(i), start.cell(i), cut, done) }
  require done < cut.size
    and index < before.count()
    and cut[done].layer.part.square == was.square
    and now.floor >= was.floor
  require every layer: Layer {
    spec is_given = was.has(layer) or layer == cut[done].layer
    if now.has(layer) { is_given } else { not is_given or layer.rank < now.floor }
  }

  claim every i in 0..after.count() { is_dealt(after.cell(i), start.cell(i), cut, done + 1) } by {
    unfold is_dealt(before.cell(i), start.cell(i), cut, done)
  }
}

proof fn dealing_adds_the_mark(before: Canvas, rank: Rank, mark: Mark, after: Canvas) {
  spec cut = after.cutter.pieces

  require before.is_valid()
    and not before.scene.has(rank)
    and are_all_pieces_of(rank, mark, cut, before.tiles)
  require after.has_dealt(cut.size, before.tiles)
    and identical(after.scene, before.scene.with_entry(rank, mark))

  claim every i in 0..after.tiles.count() { after.tiles.cell(i).matches(after.scene) } by {
    unfold is_dealt(after.tiles.cell(i), before.tiles.cell(i), cut, cut.size)
    prove before.tiles.cell(i).matches(before.scene)
  }
}

// Whether just the window's tiles from (column, row) on may still have the mark.
spec fn Canvas.has_removed(
  self,
  rank: Rank,
  window: Window,
  column: Int,
  row: Int,
  before: Scene,
) -> Bool {
  @is_tidy() and @notes_its_work() and @can_stage(rank) and every i in 0..@tiles.count() {
    cell = @tiles.cell(i)
    is_ahead = cell.square.row > row or (cell.square.row == row and cell.square.column >= column)
    if @tiles.is_in(i, window) and is_ahead { cell.matches(before) } else { cell.matches(@scene) }
  }
}

// Whether the areas hold every pixel that has changed.
pub spec fn Canvas.is_reported(self, found: [Area], before: Canvas) -> Bool {
  areas.are_apart(found, @tiles.extent) and every i in 0..@tiles.count() {
    every spot: Spot {
      is_reported(@tiles.cell(i), before.tiles.cell(i), found, spot)
    }
  }
}

spec fn is_reported(cell: Cell, before: Cell, found: [Area], spot: Spot) -> Bool {
  cell.block[spot] == before.block[spot] or areas.any_has(found, cell.square, spot)
}

// Where the areas of the pieces from this one on can start.
spec fn start_of_rest(cut: [Piece], done: Int) -> Int {
  if cut.get(done) is some(piece) { areas.start_of(piece.layer.part.square) } else { 1 << 30 }
}

spec fn Canvas.has_painted(
  self,
  done: Int,
  rank: Rank,
  found: [Area],
  changed: Mask,
  before: Tiles,
) -> Bool {
  next = @cutter.pieces.get(done)?.layer.part.square
  @has_dealt(done, before)
    and areas.are_in_order(found, @tiles.extent, start_of_rest(@cutter.pieces, done))
    and (every spot: Spot {
      if has(changed, spot) { next is some(square) and square.has(spot) }
    })
    and every i in 0..@tiles.count() {
      cell = @tiles.cell(i)
      cell.is_at_rest() and every spot: Spot {
        if has(changed, spot) and next == cell.square {
          rank >= cell.floor
        } else {
          is_reported(cell, before.cell(i), found, spot)
        }
      }
    }
}

spec fn Canvas.are_holed(self, holed: [u32]) -> Bool {
  every index in holed {
    index < @tiles.count()
      and @tiles.cell(index).is_digging()
      and @tiles.cell(index).starts_at(@tiles.cell(index).floor)
  }
}

// Whether the areas have each pixel that has changed, and each hole that's still to be filled.
spec fn Canvas.is_reporting(self, found: [Area], holed: [u32], before: Tiles) -> Bool {
  @matches_its_scene()
    and @are_holed(holed)
    and (every i in 0..@tiles.count() {
      every spot: Spot { is_reported(@tiles.cell(i), before.cell(i), found, spot) }
    })
    and every index in holed {
      every spot: Spot {
        if @tiles.cell(index).is_stale(spot) {
          areas.any_has(found, @tiles.cell(index).square, spot)
        }
      }
    }
}

spec fn Canvas.has_filled(self, holed: [u32], before: Tiles) -> Bool {
  @matches_its_scene() and every i in 0..@tiles.count() {
    (now, was) = (@tiles.cell(i), before.cell(i))
    if holed.has(u32(i)) {
      now.is_at_rest()
        and every spot: Spot { was.is_stale(spot) or now.block[spot] == was.block[spot] }
    } else {
      identical(now, was)
    }
  }
}
