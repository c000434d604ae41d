// The terms that a tile's claims use, and the lemmas behind them.

part of tile

pub spec fn Tile.all(self) -> [Layer] { @sorted.layers + @loose + @staged }

pub spec fn Tile.has(self, layer: Layer) -> Bool {
  @sorted.layers.has(layer) or @loose.has(layer) or @staged.has(layer)
}

pub spec fn Tile.is_stale(self, spot: Spot) -> Bool { has(@stale, spot) }
pub spec fn Tile.color(self, spot: Spot) -> Pixel { shade(@sorted.layers, spot, @square.paper) }

// What's true of a tile between any two calls.
pub spec fn Tile.is_valid(self) -> Bool {
  is_opaque(@square.paper)
    and are_distinct(@all())
    and @is_staging()
    and (every layer: Layer {
      if @has(layer) { layer.part.square == @square }
    })
    and (every spot: Spot {
      if @is_stale(spot) { @square.has(spot) }
    })
    and every layer in @loose {
      every spot: Spot {
        if layer.covers(spot) {
          @is_stale(spot) or is_hidden(@sorted.layers, layer.rank, spot)
        }
      }
    }
}

spec fn Tile.is_staging(self) -> Bool {
  (every spot: Spot { has(@on_canvas, spot) == @square.has(spot) })
    and (every j in 0..@staged.size {
      every i in 0..j { @staged[i].rank >= @staged[j].rank }
    })
    and every spot: Spot {
      if @staged.size >= undo_margin and @square.has(spot) {
        has(@open, spot) or is_hidden(@staged, -1, spot)
      }
    }
}

pub spec fn Tile.is_finished(self) -> Bool {
  @staged.is_empty() and every spot: Spot { not @is_stale(spot) }
}

pub spec fn Tile.is_digging(self) -> Bool {
  @staged.is_empty() and every spot: Spot {
    if @square.has(spot) { has(@open, spot) or @has_solid_on(spot) }
  }
}

pub spec fn Tile.is_covered(self) -> Bool {
  @staged.is_empty() and every spot: Spot {
    if @square.has(spot) { @has_solid_on(spot) }
  }
}

spec fn Tile.has_solid_on(self, spot: Spot) -> Bool {
  is_hidden(@sorted.layers, -1, spot) or is_hidden(@loose, -1, spot)
}

// Whether `finish` will paint the pixel without looking at what's there.
spec fn Tile.is_pending(self, spot: Spot) -> Bool {
  @is_stale(spot) or any layer in @staged {
    layer.hides(spot) and not is_hidden(@sorted.layers, layer.rank, spot)
  }
}

pub spec fn Tile.is_shown_in(self, block: [Pixel]) -> Bool {
  block.size == block_size and every spot: Spot { @is_pending(spot) or block[spot] == @color(spot) }
}

// Whether a block that showed `before` shows this tile too.
pub spec fn Tile.looks_like(self, before: Tile) -> Bool {
  every spot: Spot {
    @is_pending(spot) or (not before.is_pending(spot) and @color(spot) == before.color(spot))
  }
}

// Whether the solids from this rank up hide all that's beneath them, apart from the stale pixels.
pub spec fn Tile.rests_on(self, floor: Int) -> Bool {
  every spot: Spot {
    if floor > stamps.paper_rank and @square.has(spot) {
      @is_stale(spot)
        or is_hidden(@sorted.layers, floor - 1, spot)
        or is_hidden(@staged, floor - 1, spot)
    }
  }
}

pub spec fn Tile.starts_at(self, floor: Int) -> Bool {
  every layer: Layer {
    if @has(layer) { layer.rank >= floor }
  }
}

pub spec fn Tile.is_backed_by(self, pool: MaskPool) -> Bool {
  every layer: Layer {
    if @has(layer) { pool.backs(layer) }
  }
}

spec fn Tile.owns_masks_in(self, pool: MaskPool) -> Bool {
  are_distinct(@all())
    and every layer in @all() { pool.backs(layer) and layer.part.square == @square }
}

pub spec fn Tile.can_paint_from(self, supplies: Supplies) -> Bool {
  every layer: Layer {
    if @has(layer) { supplies.can_paint(layer, @square) }
  }
}

// Whether the layer belongs in this tile, and isn't there yet.
pub spec fn Tile.lacks(self, layer: Layer) -> Bool {
  layer.part.square == @square and every other: Layer {
    if @has(other) { are_apart(other, layer) }
  }
}

pub spec fn Tile.is_ready_for(self, layer: Layer, supplies: Supplies, block: [Pixel]) -> Bool {
  @is_valid()
    and @is_finished()
    and @is_shown_in(block)
    and @lacks(layer)
    and @can_paint_from(supplies)
    and supplies.can_paint(layer, @square)
}

pub spec fn Tile.has_added(self, layer: Layer, before: Tile) -> Bool {
  @is_valid()
    and (every other: Layer { @has(other) == (before.has(other) or other == layer) })
    and every floor: Rank {
      if before.rests_on(floor) { @rests_on(floor) }
    }
}

pub spec fn Tile.has_dropped_below(
  self,
  floor: Rank,
  before: Tile,
  pool: MaskPool,
  pool_before: MaskPool,
) -> Bool {
  @is_valid()
    and @looks_like(before)
    and @rests_on(floor)
    and @staged == before.staged
    and @stale == before.stale
    and (every layer: Layer { @has(layer) == (before.has(layer) and layer.rank >= floor) })
    and @is_backed_by(pool)
    and pool.keeps_all_but(@square, pool_before)
}

spec fn is_without(rank: Rank, after: [Layer], before: [Layer]) -> Bool {
  every layer: Layer {
    after.has(layer) == (before.has(layer) and layer.rank != rank)
  }
}

// Whether the mask has gained just the pixels of the layers of this rank.
spec fn has_gone(gone: Mask, before: Mask, list: [Layer], rank: Rank) -> Bool {
  every spot: Spot {
    has(gone, spot)
      == (has(before, spot) or any layer in list { layer.rank == rank and layer.covers(spot) })
  }
}

// Whether a pixel is marked wherever these staged layers call for that.
spec fn Tile.is_surveyed(
  self,
  staged: [Layer],
  is_stale: Bool,
  is_changed: Bool,
  spot: Spot,
) -> Bool {
  (is_stale or not @is_stale(spot))
    and (is_changed or not is_stale)
    and (not is_changed or (@square.has(spot) and (@is_stale(spot) or not staged.is_empty())))
    and every layer in staged {
      if layer.covers(spot) {
        is_stale
          or is_hidden(@sorted.layers, layer.rank, spot)
          or (is_changed and layer.rank > @sorted.newest())
      }
    }
}

spec fn is_ready_to_replay(
  sorted: [Layer],
  painted: Rank,
  is_changed: Bool,
  spot: Spot,
  paper: Pixel,
  pixel: Pixel,
) -> Bool {
  if not is_changed { return pixel == shade(sorted, spot, paper) }
  is_hidden(sorted, painted, spot)
    or pixel == shade(sorted[..layers.count_up_to(sorted, painted)], spot, paper)
}

proof fn lists_share_nothing(tile: Tile, count: Size) {
  require are_distinct(tile.all()) and count <= tile.sorted.layers.size
  claim are_distinct(tile.sorted.layers[..count]) and are_distinct(tile.loose)
  claim every a in tile.sorted.layers {
    every b in tile.loose { a.part != b.part }
  }

  stack.fewer_are_distinct(tile.sorted.layers[..count], tile.all())
  stack.fewer_are_distinct(tile.loose, tile.all())
}

pub proof fn stays_covered(before: Tile, after: Tile) {
  require before.is_covered() and after.staged.is_empty() and after.square == before.square
  require every layer: Layer {
    if before.has(layer) { after.has(layer) }
  }

  claim after.is_covered()
}

proof fn buried_layers_are_not_missed(before: Tile, floor: Rank, after: Tile) {
  require before.is_valid() and before.rests_on(floor)
  require after.square == before.square
    and after.staged == before.staged
    and after.stale == before.stale
  require stack.is_part_of(after.all(), before.all())
  require every layer: Layer {
    after.sorted.layers.has(layer) == (before.sorted.layers.has(layer) and layer.rank >= floor)
  }

  claim are_distinct(after.all()) and after.looks_like(before) and after.rests_on(floor)

  stack.fewer_are_distinct(after.all(), before.all())
  stack.more_layers_hide_more(after.sorted.layers, before.sorted.layers)
  prove every spot: Spot {
    if before.is_pending(spot) { after.is_pending(spot) }
  }

  prove every spot: Spot {
    after.is_pending(spot) or after.color(spot) == before.color(spot)
  } by {
    // A pixel that isn't pending has a solid above the floor, so it never showed what's dropped.
    prove if floor > 0 and before.square.has(spot) {
      is_hidden(before.sorted.layers, floor - 1, spot)
    }

    stack.only_what_shows_counts(
      before.sorted.layers, after.sorted.layers, spot, before.square.paper,
    )
  }
}

proof fn removed_layers_leave_stale_pixels(before: Tile, rank: Rank, after: Tile) {
  require before.is_valid() and after.square == before.square
  require are_distinct(after.all())
  require is_without(rank, after.sorted.layers, before.sorted.layers)
    and is_without(rank, after.staged, before.staged)
  require every spot: Spot {
    if before.is_stale(spot) { after.is_stale(spot) }
  }

  require every layer: Layer {
    every spot: Spot {
      if (before.sorted.layers.has(layer) or before.staged.has(layer))
          and layer.rank == rank
          and layer.covers(spot) {
        after.is_stale(spot) or is_hidden(after.sorted.layers, rank, spot)
      }
    }
  }

  claim after.looks_like(before)
  claim every floor: Rank {
    if before.rests_on(floor) { after.rests_on(floor) }
  }

  claim every layer in before.loose {
    every spot: Spot {
      if layer.covers(spot) {
        after.is_stale(spot) or is_hidden(after.sorted.layers, layer.rank, spot)
      }
    }
  }

  stack.more_layers_hide_more(after.sorted.layers, before.sorted.layers)
  prove every layer in before.staged {
    every spot: Spot {
      if layer.hides(spot) and not is_hidden(before.sorted.layers, layer.rank, spot) {
        after.is_pending(spot)
      }
    }
  }

  prove every spot: Spot {
    after.is_stale(spot) or after.color(spot) == before.color(spot)
  } by {
    stack.only_what_shows_counts(
      before.sorted.layers, after.sorted.layers, spot, before.square.paper,
    )
  }
}

// On a pixel that isn't stale, the layers that join the sorted ones are hidden or go on top.
proof fn settling_shows_nothing_new(
  tile: Tile,
  settled: [Layer],
  is_changed: Bool,
  spot: Spot,
  pixel: Pixel,
) {
  require tile.is_valid() and tile.is_surveyed(tile.staged, false, is_changed, spot)
  require tile.is_pending(spot) or pixel == tile.color(spot)
  require settled.size <= Size.max_items()
  require stack.is_stack(settled) and every layer: Layer { settled.has(layer) == tile.has(layer) }
  claim is_ready_to_replay(
    settled,
    tile.sorted.newest(),
    is_changed,
    spot,
    tile.square.paper,
    pixel,
  )

  if is_changed and is_hidden(settled, tile.sorted.newest(), spot) { return }
  prove pixel == tile.color(spot)
  stack.more_layers_hide_more(tile.sorted.layers, settled)
  prove every layer in settled {
    if layer.covers(spot) {
      tile.sorted.layers.has(layer)
        or is_hidden(tile.sorted.layers, layer.rank, spot)
        or (is_changed and layer.rank > tile.sorted.newest())
    }
  }

  if not is_changed {
    stack.only_what_shows_counts(tile.sorted.layers, settled, spot, tile.square.paper)
    return
  }

  spec low = settled[..layers.count_up_to(settled, tile.sorted.newest())]
  prove every layer: Layer {
    low.has(layer) == (tile.has(layer) and layer.rank <= tile.sorted.newest())
  }

  stack.only_what_shows_counts(tile.sorted.layers, low, spot, tile.square.paper)
}

pub proof fn tile_shows_the_scene(
  tile: Tile,
  block: [Pixel],
  scene: Scene,
  floor: Rank,
  spot: Spot,
) {
  require tile.is_valid()
    and tile.is_finished()
    and tile.is_shown_in(block)
    and tile.rests_on(floor)
  require tile.square.has(spot) and not scene.has(stamps.paper_rank)
  require every layer: Layer {
    if tile.has(layer) {
      layer.rank >= floor and scene.get(layer.rank) == layer.part.mark
    }
  }

  require every part: Part {
    if part.counts(scene, tile.square) and part.rank >= floor {
      any layer: Layer { tile.has(layer) and layer.part == part }
    }
  }

  claim block[spot] == tile.square.painted(scene, stamps.last_rank, spot)

  spec sorted = tile.sorted.layers
  prove every rank: Rank {
    if rank >= floor and scene.get(rank) is some(mark) and tile.square.is_reached(mark, spot) {
      is_hidden(sorted, rank, spot)
        or any layer in sorted { layer.rank == rank and layer.covers(spot) }
    }
  } by {
    spec part = Part {
      square: tile.square,
      rank,
      mark: scene[rank],
      is_solid: is_opaque(tile.square.color(scene[rank], spot)),
    }

    prove every layer: Layer {
      if layer.part == part { layer.covers(spot) }
    }

    prove any layer: Layer { tile.has(layer) and layer.part == part }
  }

  stack.layers_show_the_scene(sorted, scene, tile.square, floor, stamps.last_rank, spot)
}
