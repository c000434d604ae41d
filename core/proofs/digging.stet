// The terms that a dig's claims use, and the lemmas behind them.

part of canvas

// Whether a dig is done with the tile.
spec fn is_left(cell: Cell, before: Cell, had_holes: Bool, scene: Scene) -> Bool {
  if had_holes {
    cell.is_still_digging(before) and cell.is_dug() and cell.matches(scene)
  } else {
    identical(cell, before)
  }
}

// Whether a dig has only added layers of the scene's marks, none of them older than this rank.
spec fn is_dug_to(rank: Int, cell: Cell, before: Cell, scene: Scene) -> Bool {
  cell.is_still_digging(before)
    and cell.starts_at(min(rank, cell.floor))
    and cell.matches(scene)
    and every layer: Layer {
      if cell.has(layer) { scene.get(layer.rank) == layer.part.mark }
    }
}

spec fn has_mark(cell: Cell, scene: Scene, rank: Rank) -> Bool {
  every part: Part {
    if part.rank == rank and part.counts(scene, cell.square) { cell.has_part(part) }
  }
}

proof fn marks_lie_in_their_sites(tiles: Tiles, scene: Scene, rank: Rank) {
  claim every i in 0..tiles.count() {
    has_mark(tiles.cell(i), scene, rank)
      or (site_of(scene, rank, tiles.extent) is some(site) and tiles.is_in(i, site.window))
  }
}

spec fn Canvas.has_dug_to(
  self,
  rank: Rank,
  digging: Set<u32>,
  holed: Set<u32>,
  before: Tiles,
) -> Bool {
  @is_tidy() and every i in 0..@tiles.count() {
    if digging.has(u32(i)) {
      holed.has(u32(i)) and is_dug_to(rank, @tiles.cell(i), before.cell(i), @scene)
    } else {
      is_left(@tiles.cell(i), before.cell(i), holed.has(u32(i)), @scene)
    }
  }
}

// Whether the tiles that are being dug have the mark of this rank, unless it's still to come.
spec fn Canvas.has_all_but_sites(
  self,
  count: Int,
  previous: Rank,
  rank: Rank,
  digging: Set<u32>,
) -> Bool {
  (rank < previous
      and site_of(@scene, rank, @tiles.extent) is some(site)
      and any k in 0..count { @sites.sorted.get(k) == site })
    or every i in 0..@tiles.count() {
      if digging.has(u32(i)) { has_mark(@tiles.cell(i), @scene, rank) }
    }
}

// Whether the tile has every mark that's newer than this rank, and no other beneath its floor.
spec fn is_dug_down_to(rank: Rank, cell: Cell, scene: Scene) -> Bool {
  is_dug_to(rank + 1, cell, cell, scene)
    and every newer: Rank { newer <= rank or has_mark(cell, scene, newer) }
}

spec fn Canvas.can_dig_up(self, rank: Rank, digging: Set<u32>) -> Bool {
  @is_tidy() and every i in 0..@tiles.count() {
    if digging.has(u32(i)) { is_dug_down_to(rank, @tiles.cell(i), @scene) }
  }
}

spec fn is_dug_up(rank: Rank, cell: Cell, before: Cell, is_digging: Bool, scene: Scene) -> Bool {
  if not is_digging { return is_left(cell, before, true, scene) }
  is_dug_to(rank, cell, before, scene) and every other: Rank {
    if other == rank or has_mark(before, scene, other) { has_mark(cell, scene, other) }
  }
}

spec fn Canvas.has_dug_up(
  self,
  rank: Rank,
  digging: Set<u32>,
  holed: Set<u32>,
  before: Tiles,
) -> Bool {
  @is_tidy() and every i in 0..@tiles.count() {
    if holed.has(u32(i)) {
      is_dug_up(rank, @tiles.cell(i), before.cell(i), digging.has(u32(i)), @scene)
    } else {
      not digging.has(u32(i)) and identical(@tiles.cell(i), before.cell(i))
    }
  }
}

// Whether the tile has gained those of these pieces that are its own.
spec fn is_restored(cell: Cell, before: Cell, rank: Rank, is_digging: Bool, cut: [Piece]) -> Bool {
  cell.square == before.square
    and cell.is_still_digging(before)
    and (every layer: Layer {
      if cell.has(layer) {
        before.has(layer) or any piece in cut { piece.layer == layer }
      } else {
        not before.has(layer)
      }
    })
    and (every piece in cut {
      if piece.layer.part.square == cell.square { cell.has(piece.layer) }
    })
    and if is_digging {
      cell.floor == before.floor
    } else {
      cell.floor == rank and cell.is_covered() and any piece in cut {
        piece.layer.part.square == cell.square and piece.layer.part.is_solid
      }
    }
}

proof fn restoring_digs_up(
  cell: Cell,
  before: Cell,
  rank: Rank,
  is_digging: Bool,
  cut: [Piece],
  scene: Scene,
  mark: Mark,
) {
  require is_dug_down_to(rank, before, scene) and rank < before.floor and scene.get(rank) == mark
  require every piece in cut { piece.layer.rank == rank and piece.layer.part.mark == mark }
  require has_pieces_for(before.square, rank, mark, cut)
    and is_restored(cell, before, rank, is_digging, cut)
  claim is_dug_up(rank, cell, before, is_digging, scene)
}
