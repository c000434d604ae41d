// One square of the canvas.
//
// A tile keeps its layers in order. An opaque layer, or "solid", that comes late takes just the
// pixels that no newer solid covers, so it slips beneath newer work.
//
// A translucent layer, or "glaze", depends on what's beneath it. When that changes, the layers are
// replayed on just those pixels, from the newest solid there upward. sorted_layers.stet has the
// caches that make both jobs quick.
//
// Once solids cover the whole tile, the layers beneath them are dropped. The rank of the oldest
// layer that's kept is the tile's "floor". If an undo opens a hole down to it, the canvas digs up
// older marks to fill that.

part proofs/tile

import ./areas { Area }
import ./grid { Mask, Spot, has }
import ./layers { Layer, MaskPool }
import ./painter { Coat, Supplies }
import ./pixels { Pixel, is_opaque, over }
import ./scene { Part, Scene, Square }
import ./screen { block_size }
import ./proofs/stack { are_apart, are_distinct, is_hidden, laid, shade }
import ./sorted_layers { Cause, SortedLayers }
import ./stamps { Rank }

pub type Tile {
  pub readonly square: Square,
  sorted: SortedLayers = SortedLayers.new(),
  // A layer is only left loose, in no order, if newer solids hide all of it.
  loose: List<Layer> = [],
  // Layers that wait for `finish`, newest first.
  pub readonly staged: List<Layer> = [],
  // The pixels that are wrong until `finish` replays the layers on them.
  stale: Mask = grid.no_pixels,
  // The pixels that a batch or a dig has yet to cover, on its way down.
  open: Mask = grid.no_pixels,
  on_canvas: Mask,
  // The number of layers at which it's worth looking for some to drop.
  limit: Size = min_growth,
}

const min_growth = 24

// The top few layers are the likeliest to be undone, so nothing is dropped for being beneath those.
const undo_margin = 4

pub fn Tile.new(square: Square) -> Tile {
  claim result.square == square and result.is_finished() and result.all().is_empty()
  claim if is_opaque(square.paper) { result.is_valid() }
  claim every spot: Spot { result.color(spot) == square.paper }

  Tile { square, on_canvas: square.extent.pixels_in(square.column, square.row) }
}

// Asks for the newest layers ahead of an `add`.
pub inline fn Tile.prefetch(self) { @sorted.layers.prefetch(@sorted.layers.size - 1) }

// Paints a layer at once, and returns the pixels that no newer solid hides.
internal inline fn Tile.add(
  edit self,
  layer: Layer,
  supplies: Supplies,
  edit block: [Pixel],
  edit coats: List<Coat>,
) -> Mask {
  proved require @is_ready_for(layer, supplies, block)
  claim @has_added(layer, old self) and @is_finished() and @is_shown_in(block)
  claim every spot: Spot {
    if has(result, spot) { layer.covers(spot) } else { block[spot] == (old block)[spot] }
  }

  if layer.rank < @sorted.newest() { return @slip_in(layer, supplies, edit block, edit coats) }
  mask = layer.mask_in(supplies.masks)
  @sorted.push(layer)
  proof stack.one_more_is_distinct((old self).all(), layer, @all())
  painter.paint(layer, mask, @square, supplies, edit block)
  mask
}

simd fn Tile.slip_in(
  edit self,
  layer: Layer,
  supplies: Supplies,
  edit block: [Pixel],
  edit coats: List<Coat>,
) -> Mask {
  proved require @is_ready_for(layer, supplies, block)
  claim @has_added(layer, old self) and @is_finished() and @is_shown_in(block)
  claim every spot: Spot {
    if has(result, spot) { layer.covers(spot) } else { block[spot] == (old block)[spot] }
  }

  @sorted.update_levels(supplies.masks)
  (position, hidden) = @sorted.find_place(layer.rank)
  visible = grid.without(layer.mask_in(supplies.masks), hidden)
  if grid.is_empty(visible) {
    @loose.push(layer)
    proof stack.one_more_is_distinct((old self).all(), layer, @all())
    return visible
  }

  @sorted.insert(layer, position, visible, hidden)
  proof stack.one_more_is_distinct((old self).all(), layer, @all())
  prove @sorted.layers.without(position) == old @sorted.layers
  prove every spot: Spot { has(visible, spot) or block[spot] == @color(spot) } by {
    stack.one_slips_in(@sorted.layers, position, spot, @square.paper)
  }

  _ = @sorted.paint_beneath(
    visible,
    :late_layer(position),
    @square,
    supplies,
    edit block,
    edit coats,
  )
  visible
}

// Adds a layer that's no newer than any other since the last `finish`. Returns whether it's a new
// floor.
internal inline fn Tile.stage(edit self, layer: Layer, masks: [Mask]) -> Bool {
  proved require @is_valid() and @lacks(layer) and layers.has_mask(masks, layer)
  proved require every other in @staged { other.rank >= layer.rank }
  claim @has_added(layer, old self) and @looks_like(old self) and @staged == old @staged + [layer]
  claim if result { @rests_on(layer.rank) }

  @staged.push(layer)
  proof stack.one_more_is_distinct((old self).all(), layer, @all())
  if @staged.size == undo_margin { @open = @on_canvas }
  @staged.size > undo_margin and close(edit @open, layer, masks)
}

// Puts back a layer from beneath the floor. Returns whether it fills the last hole.
internal inline fn Tile.restore(edit self, layer: Layer, masks: [Mask]) -> Bool {
  proved require @is_valid() and @lacks(layer) and layers.has_mask(masks, layer)
  proved require @is_digging() and @rests_on(layer.rank + 1)
  claim @has_added(layer, old self) and @looks_like(old self) and @is_digging()
  claim every spot: Spot { @is_stale(spot) == (old self).is_stale(spot) }
  claim if result { @is_covered() and layer.part.is_solid }

  @loose.push(layer)
  proof stack.one_more_is_distinct((old self).all(), layer, @all())
  close(edit @open, layer, masks)
}

// Takes a solid's pixels out of the open ones. Returns whether it leaves none.
inline fn close(edit open: Mask, layer: Layer, masks: [Mask]) -> Bool {
  proved require layers.has_mask(masks, layer)
  claim every spot: Spot {
    has(open, spot) == (has(old open, spot) and not layer.hides(spot))
  }

  claim if result {
    every spot: Spot { not has(open, spot) }
  }

  if not layer.is_solid() { return false }
  open = grid.without(open, layer.mask_in(masks))
  grid.is_empty(open)
}

pub inline fn Tile.is_crowded(self) -> Bool { @sorted.layers.size + @loose.size >= @limit }

// Drops the layers that solids have buried, on a tile that's finished.
internal simd fn Tile.bury(edit self, edit floor: Rank, edit pool: MaskPool) {
  proved require @is_valid() and @is_finished() and @is_backed_by(pool)
  proved require @rests_on(floor) and @starts_at(floor)
  claim floor >= old floor and @has_dropped_below(floor, old self, pool, old pool)

  var open = copy @on_canvas
  below_margin = @sorted.layers[..max(@sorted.layers.size - undo_margin, 0)]
  layers.prefetch_top(below_margin, pool.masks)
  for at, layer in reverse below_margin {
    invariant floor == old floor
    invariant every spot: Spot {
      if @square.has(spot) {
        has(open, spot) or any i in at..below_margin.size { @sorted.layers[i].hides(spot) }
      }
    }

    layers.prefetch_below(below_margin, at, pool.masks)
    if close(edit open, layer, pool.masks) {
      floor = layer.rank
      break
    }
  }

  @drop_below(floor, edit pool)
  count = @sorted.layers.size + @loose.size
  @limit = count + max(count / 2, min_growth)
}

internal fn Tile.drop_below(edit self, floor: Rank, edit pool: MaskPool) {
  proved require @is_valid() and @is_backed_by(pool) and @rests_on(floor)
  proved require every layer in @staged { layer.rank >= floor }
  claim @has_dropped_below(floor, old self, pool, old pool)

  count = @sorted.layers.find_where(layer => layer.rank >= floor) else @sorted.layers.size
  proof lists_share_nothing(self, count)
  pool.release_below(floor, @sorted.layers[..count])
  pool.release_below(floor, @loose)
  @sorted.remove_oldest(count)
  @loose.retain(layer => layer.rank >= floor)
  proof buried_layers_are_not_missed(old self, floor, self)
  prove every layer: Layer {
    @has(layer) == ((old self).has(layer) and layer.rank >= floor)
  }

  prove @is_valid()
  prove @is_backed_by(pool)
}

// Takes out the layers of this rank, if there are any. Returns whether that leaves pixels to
// `finish`.
internal simd fn Tile.remove(edit self, rank: Rank, edit pool: MaskPool) -> Bool {
  proved require @is_valid() and @is_backed_by(pool)
  proved require every layer in @staged { layer.rank >= rank }
  claim @is_valid() and @looks_like(old self) and @is_backed_by(pool)
  claim every layer: Layer {
    @has(layer) == ((old self).has(layer) and layer.rank != rank)
  }

  claim every layer in @staged { (old @staged).has(layer) }
  claim pool.keeps_all_but(@square, old pool)
  claim every floor: Rank {
    if floor <= rank and (old self).rests_on(floor) { @rests_on(floor) }
  }

  claim if (old self).is_finished() and not result { @is_finished() }

  var gone = grid.no_pixels
  @remove_staged(rank, edit gone, edit pool)
  position = @remove_sorted(rank, edit gone, edit pool)
  @remove_loose(rank, edit pool)
  drop_hidden(edit gone, @sorted.layers[position..], pool.masks)
  is_stale = not grid.is_empty(gone)
  if is_stale { @stale = grid.union(@stale, gone) }
  proof removed_layers_leave_stale_pixels(old self, rank, self)
  is_stale
}

inline fn Tile.remove_staged(edit self, rank: Rank, edit gone: Mask, edit pool: MaskPool) {
  proved require @owns_masks_in(pool)
    and @is_staging()
    and every layer in @staged { layer.rank >= rank }
  claim @owns_masks_in(pool) and pool.keeps_all_but(@square, old pool) and @is_staging()
  claim is_without(rank, @staged, old @staged) and has_gone(gone, old gone, old @staged, rank)

  while @staged.last() is some(last) and last.rank == rank {
    invariant @staged.is_prefix_of(old @staged)
    invariant every i in @staged.size..old @staged.size { (old @staged)[i].rank == rank }

    spec before = @all()
    layer = @staged.remove(@staged.size - 1)
    proof stack.one_less_is_distinct(before, layer, @all())
    gone = grid.union(gone, layer.mask_in(pool.masks))
    pool.release(layer)
    @open = @on_canvas
  }
}

// Returns where the layers were.
inline fn Tile.remove_sorted(edit self, rank: Rank, edit gone: Mask, edit pool: MaskPool) -> Size {
  proved require @owns_masks_in(pool)
  claim @owns_masks_in(pool) and pool.keeps_all_but(@square, old pool)
  claim is_without(rank, @sorted.layers, old @sorted.layers)
    and has_gone(gone, old gone, old @sorted.layers, rank)
  claim result <= @sorted.layers.size
    and every layer in @sorted.layers[result..] { layer.rank > rank }

  var position = layers.count_up_to(@sorted.layers, rank)
  spec end = position
  while position > 0 and @sorted.layers[position - 1].rank == rank {
    invariant @owns_masks_in(pool) and pool.keeps_all_but(@square, old pool)
    invariant position <= end
      and @sorted.layers == (old @sorted.layers)[..position] + (old @sorted.layers)[end..]
    invariant every i in position..end { (old @sorted.layers)[i].rank == rank }
    invariant every spot: Spot {
      has(gone, spot)
        == (has(old gone, spot) or any i in position..end { (old @sorted.layers)[i].covers(spot) })
    }

    position -= 1
    spec before = @all()
    layer = @sorted.remove(position)
    proof stack.one_less_is_distinct(before, layer, @all())
    gone = grid.union(gone, layer.mask_in(pool.masks))
    pool.release(layer)
  }

  position
}

inline fn Tile.remove_loose(edit self, rank: Rank, edit pool: MaskPool) {
  proved require @owns_masks_in(pool)
  claim @owns_masks_in(pool) and pool.keeps_all_but(@square, old pool)
  claim is_without(rank, @loose, old @loose)

  while @loose.find_last_where(layer => layer.rank == rank) is some(at) {
    invariant @owns_masks_in(pool) and pool.keeps_all_but(@square, old pool)
    invariant every layer in @loose { (old @loose).has(layer) }
    invariant every layer in old @loose { layer.rank == rank or @loose.has(layer) }

    spec before = @all()
    found = @loose.swap_remove(at)
    proof stack.one_less_is_distinct(before, found, @all())
    pool.release(found)
  }
}

inline fn drop_hidden(edit mask: Mask, above: [Layer], masks: [Mask]) {
  proved require every layer in above { layers.has_mask(masks, layer) }
  claim every spot: Spot {
    has(mask, spot) == (has(old mask, spot) and every layer in above { not layer.hides(spot) })
  }

  if grid.is_empty(mask) { return }
  for at, layer in above {
    invariant every spot: Spot {
      has(mask, spot) == (has(old mask, spot) and every i in 0..at { not above[i].hides(spot) })
    }

    if close(edit mask, layer, masks) { return }
  }
}

// `area` needs showing again. If the tile `has_holes`, those stay stale, and it needs older layers
// and another `finish`.
pub data Finished { area: Area?, has_holes: Bool }

// Brings the block up to date.
internal simd fn Tile.finish(
  edit self,
  floor: Rank,
  supplies: Supplies,
  edit block: [Pixel],
  edit coats: List<Coat>,
) -> Finished {
  proved require @is_valid() and @is_shown_in(block) and @can_paint_from(supplies)
  proved require @rests_on(floor) and @starts_at(floor)
  claim @is_valid() and @is_shown_in(block) and @rests_on(floor)
  claim every layer: Layer { @has(layer) == (old self).has(layer) }
  claim if result.has_holes {
    @is_digging() and floor > stamps.paper_rank and not (old self).is_covered()
  } else {
    @is_finished()
  }

  claim every spot: Spot {
    if block[spot] != (old block)[spot] or @is_stale(spot) {
      result.area is some(area) and areas.has(area, @square, spot)
    }
  }

  claim if result.area is some(area) { areas.lies_in(area, @square) }
  claim if (old @staged).is_empty() {
    every spot: Spot {
      (old self).is_stale(spot) or block[spot] == (old block)[spot]
    }
  }

  painted = @sorted.newest()
  if @staged.last() is some(oldest) and oldest.rank < painted {
    @sorted.update_levels(supplies.masks)
  }

  (stale, changed) = @survey(supplies.masks)
  spec before = self
  @stale = grid.no_pixels
  @loose.append(@staged.take())
  prove every spot: Spot { has(changed, spot) or block[spot] == @color(spot) }
  area = areas.around(changed, @square) else return Finished { area: none, has_holes: false }
  @settle()
  proof stack.more_layers_hide_more(before.sorted.layers, @sorted.layers)
  proof stack.more_layers_hide_more(before.loose, @sorted.layers)
  proof stack.more_layers_hide_more(before.staged, @sorted.layers)
  prove every layer in @sorted.layers { layer.rank >= floor } by { prove @sorted.layers.has(layer) }
  prove every spot: Spot {
    has(stale, spot)
      or is_ready_to_replay(
        @sorted.layers,
        painted,
        has(changed, spot),
        spot,
        @square.paper,
        block[spot],
      )
  } by {
    settling_shows_nothing_new(before, @sorted.layers, has(changed, spot), spot, block[spot])
  }

  bare = @repaint(changed, stale, painted, floor, supplies, edit block, edit coats)
  prove every spot: Spot {
    if floor > 0 and @square.has(spot) {
      has(bare, spot) or is_hidden(@sorted.layers, floor - 1, spot)
    }
  }

  has_holes = floor > stamps.paper_rank and not grid.is_empty(bare)
  if has_holes { (@stale, @open) = (bare, bare) }
  Finished { area, has_holes }
}

// Paints the changed pixels as `painter.replay` does. If there's a floor, it returns the stale
// pixels that have no solid.
inline fn Tile.repaint(
  edit self,
  changed: Mask,
  stale: Mask,
  painted: Rank,
  floor: Rank,
  supplies: Supplies,
  edit block: [Pixel],
  edit coats: List<Coat>,
) -> Mask {
  spec sorted = old @sorted.layers

  proved require painter.can_replay(sorted, changed, stale, painted, @square, supplies, block)
  proved require are_distinct(sorted)
  claim every spot: Spot {
    block[spot] == if has(changed, spot) { @color(spot) } else { (old block)[spot] }
  }

  claim every spot: Spot {
    if floor > stamps.paper_rank {
      has(result, spot) == (has(stale, spot) and not is_hidden(sorted, -1, spot))
    }
  }

  // With nothing stale, the new layers all go on top.
  if grid.is_empty(stale) {
    all = @sorted.layers
    return painter.replay(all, changed, stale, painted, @square, supplies, edit block, edit coats)
  }

  cause = Cause.stale_pixels(stale, painted)
  if @sorted.paint_beneath(changed, cause, @square, supplies, edit block, edit coats)
      is some(bare) {
    return bare
  }

  var holes = stale
  if floor > stamps.paper_rank { drop_hidden(edit holes, @sorted.layers, supplies.masks) }
  holes
}

// Returns the pixels that have to be replayed from their newest solid, and then those together with
// the ones that staged layers only go on top of.
inline fn Tile.survey(self, masks: [Mask]) -> (Mask, Mask) {
  proved require @is_valid() and every layer in @staged { layers.has_mask(masks, layer) }
  claim every spot: Spot {
    @is_surveyed(@staged, has(result.0, spot), has(result.1, spot), spot)
  }

  var stale = @stale, on_top = grid.no_pixels
  painted = @sorted.newest()
  for done, layer in @staged {
    invariant every spot: Spot {
      @is_surveyed(@staged[..done], has(stale, spot), has(stale, spot) or has(on_top, spot), spot)
    }

    mask = layer.mask_in(masks)
    if layer.rank > painted {
      on_top = grid.union(on_top, mask)
    } else if not grid.is_empty(grid.without(mask, stale)) {
      (_, hidden) = @sorted.find_place(layer.rank)
      stale = grid.union(stale, grid.without(mask, hidden))
    }
  }

  (stale, grid.union(stale, on_top))
}

inline fn Tile.settle(edit self) {
  proved require are_distinct(@all()) and @staged.is_empty()
  claim are_distinct(@sorted.layers) and @loose.is_empty()
  claim every layer: Layer { @sorted.layers.has(layer) == (old self).has(layer) }

  if not @loose.is_empty() { @sorted.merge(@loose.take()) }
}
