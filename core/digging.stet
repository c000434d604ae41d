// Digs up buried marks, to fill the holes that an undo has left.

part of canvas

// Lowers these tiles' floors, a mark at a time, until their holes are filled or the marks run out.
fn Canvas.dig(edit self, holed: [u32], ledger: Ledger) {
  proved require @matches_its_scene() and @follows(ledger) and @are_holed(holed)
  claim @is_tidy() and every i in 0..@tiles.count() {
    is_left(@tiles.cell(i), (old @tiles).cell(i), holed.has(u32(i)), @scene)
  }

  if holed.is_empty() { return }
  var digging = Set.of(holed)
  @settle_sites()
  @dig_down(edit digging, ledger)
  spec dug = @tiles
  bare = digging.keys()
  for done, index in bare {
    invariant @is_tidy()
    invariant every i in 0..@tiles.count() {
      if bare[..done].has(u32(i)) {
        is_left(@tiles.cell(i), (old @tiles).cell(i), true, @scene)
      } else {
        identical(@tiles.cell(i), dug.cell(i))
      }
    }

    prove digging.has(index) and not bare[..done].has(index)
    @tiles.clear_floor(index)
    prove every part: Part {
      if part.counts(@scene, dug.cell(index).square) { @tiles.cell(index).has_part(part) }
    } by {
      prove has_mark(dug.cell(index), @scene, part.rank) and dug.cell(index).has_part(part)
    }

    prove is_left(@tiles.cell(index), (old @tiles).cell(index), true, @scene)
  }
}

inline fn Canvas.settle_sites(edit self) {
  proved require has_sites(@sites, @scene, @tiles.extent)
  claim has_sites(@sites, @scene, @tiles.extent) and @sites.loose.is_empty()

  _ = @sites.settle()
}

// Goes down through the marks. A tile that's still in `digging` at the end has all of them.
inline fn Canvas.dig_down(edit self, edit digging: Set<u32>, ledger: Ledger) {
  proved require @matches_its_scene()
    and @follows(ledger)
    and @are_holed(digging.keys())
    and @sites.loose.is_empty()
  claim @has_dug_to(stamps.paper_rank, digging, old digging, old @tiles)
  claim every i in 0..@tiles.count() {
    if digging.has(u32(i)) {
      every rank: Rank { has_mark(@tiles.cell(i), @scene, rank) }
    }
  }

  holed = digging.keys()
  prove every i: u32 { digging.has(u32(i)) == holed.has(u32(i)) }
  var bounds = @tiles.window_around(holed) else return
  var shrink_at = holed.size / 2
  var previous = holed.map(index => @tiles.floors[index]).max() else return
  prove every i in 0..@tiles.count() {
    if digging.has(u32(i)) { @tiles.cell(i).floor <= previous }
  }

  count = @sites.sorted.partition_point(site => site.rank < previous)
  proof unfold has_sites(@sites, @scene, @tiles.extent)
  prove every rank: Rank { @has_all_but_sites(count, previous, rank, digging) } by {
    marks_lie_in_their_sites(@tiles, @scene, rank)
  }

  for at in reverse 0..count {
    invariant @has_dug_to(previous, digging, old digging, old @tiles)
    invariant every i in 0..@tiles.count() {
      if digging.has(u32(i)) { @tiles.is_in(i, bounds) }
    }

    invariant every k in 0..at { @sites.sorted[k].rank <= previous }
    invariant every rank: Rank { @has_all_but_sites(at, previous, rank, digging) }

    site = @sites.sorted[at]
    proof marks_lie_in_their_sites(@tiles, @scene, site.rank)
    if site.rank == previous or @buried_part(site, bounds, digging) is none { continue }
    @dig_up(site.rank, bounds, edit digging, ledger)
    previous = site.rank

    // Shrinking the bounds visits every tile that's left, so it waits until half have been filled.
    if digging.size <= shrink_at {
      bounds = @tiles.window_around(digging.keys()) else return
      shrink_at = digging.size / 2
    }
  }
}

// Gives the mark of this rank, if there is one, to the tiles that are being dug.
inline fn Canvas.dig_up(
  edit self,
  rank: Rank,
  bounds: Window,
  edit digging: Set<u32>,
  ledger: Ledger,
) {
  proved require @can_dig_up(rank, digging) and @follows(ledger)
  proved require every i in 0..@tiles.count() {
    if digging.has(u32(i)) { @tiles.is_in(i, bounds) }
  }

  claim @has_dug_up(rank, digging, old digging, old @tiles)

  proof marks_lie_in_their_sites(@tiles, @scene, rank)
  prove @scene.get(rank) == ledger.mark_at(rank)
  action = ledger.entries.get(stamps.stamp_of(rank))?.unpack() else return
  mark = action.mark() else return

  // A mark that replaced another has two sites, so its own window is the one to go by.
  own = pieces.window_of(mark, @tiles.extent) else return
  window = @buried_part(Site { rank, window: own }, bounds, digging) else return
  @cut_in(window, rank, mark)
  @restore(rank, proof_only(mark), edit digging)
}

// Hands the pieces that were just cut to the tiles that are being dug.
inline fn Canvas.restore(edit self, rank: Rank, mark: ProofOnly<Mark>, edit digging: Set<u32>) {
  proved require @can_dig_up(rank, digging) and @scene.get(rank) == mark
  proved require are_pieces_of(rank, mark, @cutter.pieces, @tiles)
    and every piece in @cutter.pieces { @pool.backs(piece.layer) }
  proved require every i in 0..@tiles.count() {
    if digging.has(u32(i)) and rank < @tiles.cell(i).floor {
      has_pieces_for(@tiles.cell(i).square, rank, mark, @cutter.pieces)
    }
  }

  claim @has_dug_up(rank, digging, old digging, old @tiles)

  for done, piece in @cutter.pieces {
    invariant @is_tidy()
      and every k in done..@cutter.pieces.size { @pool.backs(@cutter.pieces[k].layer) }
    invariant every i in 0..@tiles.count() {
      spec before = (old @tiles).cell(i)
      if (old digging).has(u32(i)) and rank < before.floor {
        is_restored(@tiles.cell(i), before, rank, digging.has(u32(i)), @cutter.pieces[..done])
      } else {
        identical(@tiles.cell(i), before) and digging.has(u32(i)) == (old digging).has(u32(i))
      }
    }

    index = @tiles.index(piece.column, piece.row)
    is_wanted = rank < @tiles.floors[index] and digging.has(index)
    prove every i in 0..@tiles.count() {
      (@tiles.cell(i).square == piece.layer.part.square) == (i == index)
    }

    if not is_wanted {
      prove every i in 0..@tiles.count() { not @tiles.cell(i).has(piece.layer) }
      @pool.release(piece.layer)
    } else if @tiles.restore(index, piece.layer, @pool) {
      _ = digging.swap_remove(index)
    }
  }

  prove every i in 0..@tiles.count() {
    if (old digging).has(u32(i)) and rank < (old @tiles).cell(i).floor {
      is_dug_up(rank, @tiles.cell(i), (old @tiles).cell(i), digging.has(u32(i)), @scene)
    }
  } by {
    restoring_digs_up(
      @tiles.cell(i),
      (old @tiles).cell(i),
      rank,
      digging.has(u32(i)),
      @cutter.pieces,
      @scene,
      mark,
    )
  }
}

// Narrows a site's window to those of the tiles being dug that lack its mark.
inline fn Canvas.buried_part(self, site: Site, bounds: Window, digging: Set<u32>) -> Window? {
  claim if result is some(part) { part.lies_in(site.window) }
  claim every i in 0..@tiles.count() {
    if digging.has(u32(i))
        and site.rank < @tiles.cell(i).floor
        and @tiles.is_in(i, site.window)
        and @tiles.is_in(i, bounds) {
      result is some(part) and @tiles.is_in(i, part)
    }
  }

  near = try site.window.overlap(bounds)
  @tiles.narrow(near, (index, floor) => site.rank < floor and digging.has(index))
}
