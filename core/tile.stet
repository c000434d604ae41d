// One square of the canvas.
//
// A tile keeps its layers in order. Each pixel's level is the position, from 1, of the newest
// opaque layer, or "solid", that covers it. A solid that comes late takes just the pixels whose
// level is below its own, so it slips beneath newer work.
//
// A translucent layer, or "glaze", depends on what's beneath it. When that changes, the layers are
// replayed on just those pixels, from the newest solid there upward. Where glazes lie deep, a
// "veil" saves most of those replays.
//
// Once solids cover the whole tile, the layers beneath them are dropped. The rank of the oldest
// layer that's kept is the tile's "floor". If an undo opens a hole down to it, the canvas digs up
// older marks to fill that.

part proofs/tile

import ./areas { Area }
import ./grid { Mask, Spot, has }
import ./layers { Layer, MaskPool, is_rising }
import ./painter { Coat, Supplies }
import ./pile { Pile }
import ./pixel_levels { PixelLevels }
import ./pixels { Pixel, is_opaque, over }
import ./scene { Part, Scene, Square }
import ./screen { block_size }
import ./proofs/stack { are_apart, are_distinct, is_hidden, laid, shade }
import ./stamps { Rank }
import ./veil { Veil }

pub type Tile {
  pub readonly square: Square,
  // A layer is only left loose if newer solids hide all of it.
  layers: Pile<Layer> = Pile {},
  // A mark that goes on top doesn't need the levels, so they only catch up when a late one comes.
  // They take account of the first `leveled` sorted layers.
  levels: PixelLevels = PixelLevels.new(),
  leveled: Size = 0,
  veil: Veil = Veil.new(),
  // Layers that wait for `finish`, newest first.
  pub readonly staged: List<Layer> = [],
  // The pixels that are wrong until `finish` replays the layers on them.
  stale: Mask = grid.no_pixels,
  // The pixels that a batch or a dig has yet to cover, on its way down.
  open: Mask = grid.no_pixels,
  on_canvas: Mask,
  // The number of layers at which it's worth looking for some to drop.
  limit: Size = min_growth,
}

const min_growth = 24

// The top few layers are the likeliest to be undone, so nothing is dropped for being beneath those.
const undo_margin = 4

pub fn Tile.new(square: Square) -> Tile {
  claim result.square == square and result.is_finished() and result.all().is_empty()
  claim if is_opaque(square.paper) { result.is_valid() }
  claim every spot: Spot { result.color(spot) == square.paper }

  Tile { square, on_canvas: square.extent.pixels_in(square.column, square.row) }
}

// Asks for the newest layers ahead of an `add`.
pub inline fn Tile.prefetch(self) { @layers.sorted.prefetch(@layers.sorted.size - 1) }

// Paints a layer at once, and returns the pixels that no newer solid hides.
internal inline fn Tile.add(
  edit self,
  layer: Layer,
  supplies: Supplies,
  edit block: [Pixel],
  edit coats: List<Coat>,
) -> Mask {
  proved require @is_ready_for(layer, supplies, block)
  claim @has_added(layer, old self) and @is_finished() and @is_shown_in(block)
  claim every spot: Spot {
    if has(result, spot) { layer.covers(spot) } else { block[spot] == (old block)[spot] }
  }

  if layer.rank < @newest() { return @slip_in(layer, supplies, edit block, edit coats) }
  mask = layer.mask_in(supplies.masks)
  @layers.sorted.push(layer)
  @veil.note_change(layer.rank)
  proof stack.one_more_is_distinct((old self).all(), layer, @all())
  painter.paint(layer, mask, @square, supplies, edit block)
  mask
}

simd fn Tile.slip_in(
  edit self,
  layer: Layer,
  supplies: Supplies,
  edit block: [Pixel],
  edit coats: List<Coat>,
) -> Mask {
  proved require @is_ready_for(layer, supplies, block)
  claim @has_added(layer, old self) and @is_finished() and @is_shown_in(block)
  claim every spot: Spot {
    if has(result, spot) { layer.covers(spot) } else { block[spot] == (old block)[spot] }
  }

  @update_levels(supplies.masks)
  position = layers.count_up_to(@layers.sorted, layer.rank)
  hidden = @levels.above(position)
  prove every spot: Spot {
    has(hidden, spot) == is_hidden(@layers.sorted, layer.rank, spot)
  }

  visible = grid.without(layer.mask_in(supplies.masks), hidden)
  if grid.is_empty(visible) {
    @layers.loose.push(layer)
    proof stack.one_more_is_distinct((old self).all(), layer, @all())
    return visible
  }

  @insert(layer, position, visible, hidden)
  prove @layers.sorted.without(position) == old @layers.sorted
  prove every spot: Spot { has(visible, spot) or block[spot] == @color(spot) } by {
    stack.one_slips_in(@layers.sorted, position, spot, @square.paper)
  }

  _ = @paint_beneath(visible, :late_layer(position), supplies, edit block, edit coats)
  visible
}

inline fn Tile.insert(edit self, layer: Layer, position: Size, visible: Mask, hidden: Mask) {
  proved require @is_valid()
    and @lacks(layer)
    and position == layers.count_up_to(@layers.sorted, layer.rank)
  proved require @leveled == @layers.sorted.size and @levels.has_room_for(@leveled + 1)
  proved require every spot: Spot {
    has(hidden, spot) == (@levels.at(spot) > position)
      and has(visible, spot) == (layer.covers(spot) and not has(hidden, spot))
  }

  claim @has_added(layer, old self)
  claim @layers.sorted
    == (old @layers.sorted)[..position] + [layer] + (old @layers.sorted)[position..]

  @layers.sorted.insert(position, layer)
  @veil.note_change(layer.rank)
  @levels.increment(hidden)
  @leveled += 1
  if layer.is_solid() { @levels.set(visible, position + 1) }
  proof stack.one_more_is_distinct((old self).all(), layer, @all())
  proof levels_make_way(old @levels, old @layers.sorted, layer, position, @levels, @layers.sorted)
}

// Adds a layer that's no newer than any other since the last `finish`. Returns whether it's a new
// floor.
internal inline fn Tile.stage(edit self, layer: Layer, masks: [Mask]) -> Bool {
  proved require @is_valid() and @lacks(layer) and layers.has_mask(masks, layer)
  proved require every other in @staged { other.rank >= layer.rank }
  claim @has_added(layer, old self) and @looks_like(old self) and @staged == old @staged + [layer]
  claim if result { @rests_on(layer.rank) }

  @staged.push(layer)
  proof stack.one_more_is_distinct((old self).all(), layer, @all())
  if @staged.size == undo_margin { @open = @on_canvas }
  @staged.size > undo_margin and close(edit @open, layer, masks)
}

// Puts back a layer from beneath the floor. Returns whether it fills the last hole.
internal inline fn Tile.restore(edit self, layer: Layer, masks: [Mask]) -> Bool {
  proved require @is_valid() and @lacks(layer) and layers.has_mask(masks, layer)
  proved require @is_digging() and @rests_on(layer.rank + 1)
  claim @has_added(layer, old self) and @looks_like(old self) and @is_digging()
  claim every spot: Spot { @is_stale(spot) == (old self).is_stale(spot) }
  claim if result { @is_covered() and layer.part.is_solid }

  @layers.loose.push(layer)
  proof stack.one_more_is_distinct((old self).all(), layer, @all())
  close(edit @open, layer, masks)
}

// Takes a solid's pixels out of the open ones. Returns whether it leaves none.
inline fn close(edit open: Mask, layer: Layer, masks: [Mask]) -> Bool {
  proved require layers.has_mask(masks, layer)
  claim every spot: Spot {
    has(open, spot) == (has(old open, spot) and not layer.hides(spot))
  }

  claim if result {
    every spot: Spot { not has(open, spot) }
  }

  if not layer.is_solid() { return false }
  open = grid.without(open, layer.mask_in(masks))
  grid.is_empty(open)
}

pub inline fn Tile.is_crowded(self) -> Bool { @layers.sorted.size + @layers.loose.size >= @limit }

// Drops the layers that solids have buried, on a tile that's finished.
internal simd fn Tile.bury(edit self, edit floor: Rank, edit pool: MaskPool) {
  proved require @is_valid() and @is_finished() and @is_backed_by(pool)
  proved require @rests_on(floor) and @starts_at(floor)
  claim floor >= old floor and @has_dropped_below(floor, old self, pool, old pool)

  var open = copy @on_canvas
  below_margin = @layers.sorted[..max(@layers.sorted.size - undo_margin, 0)]
  layers.prefetch_top(below_margin, pool.masks)
  for at, layer in reverse below_margin {
    invariant floor == old floor
    invariant every spot: Spot {
      if @square.has(spot) {
        has(open, spot) or any i in at..below_margin.size { @layers.sorted[i].hides(spot) }
      }
    }

    layers.prefetch_below(below_margin, at, pool.masks)
    if close(edit open, layer, pool.masks) {
      floor = layer.rank
      break
    }
  }

  @drop_below(floor, edit pool)
  count = @layers.sorted.size + @layers.loose.size
  @limit = count + max(count / 2, min_growth)
}

internal fn Tile.drop_below(edit self, floor: Rank, edit pool: MaskPool) {
  proved require @is_valid() and @is_backed_by(pool) and @rests_on(floor)
  proved require every layer in @staged { layer.rank >= floor }
  claim @has_dropped_below(floor, old self, pool, old pool)

  count = @layers.sorted.find_where(layer => layer.rank >= floor) else @layers.sorted.size
  proof lists_share_nothing(self, count)
  pool.release_below(floor, @layers.sorted[..count])
  pool.release_below(floor, @layers.loose)
  if count > 0 {
    @veil.note_change(@layers.sorted[count - 1].rank)
    @layers.sorted.remove_range(0, count)
    @forget_levels_from(0)
  }

  @layers.loose.retain(layer => layer.rank >= floor)
  proof buried_layers_are_not_missed(old self, floor, self)
  prove @has_levels()

  prove every layer: Layer {
    @has(layer) == ((old self).has(layer) and layer.rank >= floor)
  }

  prove @is_valid()
  prove @is_backed_by(pool)
}

// Takes out the layers of this rank, if there are any. Returns whether that leaves pixels to
// `finish`.
internal simd fn Tile.remove(edit self, rank: Rank, edit pool: MaskPool) -> Bool {
  proved require @is_valid() and @is_backed_by(pool)
  proved require every layer in @staged { layer.rank >= rank }
  claim @is_valid() and @looks_like(old self) and @is_backed_by(pool)
  claim every layer: Layer {
    @has(layer) == ((old self).has(layer) and layer.rank != rank)
  }

  claim every layer in @staged { (old @staged).has(layer) }
  claim pool.keeps_all_but(@square, old pool)
  claim every floor: Rank {
    if floor <= rank and (old self).rests_on(floor) { @rests_on(floor) }
  }

  claim if (old self).is_finished() and not result { @is_finished() }

  var gone = grid.no_pixels
  @remove_staged(rank, edit gone, edit pool)
  position = @remove_sorted(rank, edit gone, edit pool)
  @remove_loose(rank, edit pool)
  drop_hidden(edit gone, @layers.sorted[position..], pool.masks)
  is_stale = not grid.is_empty(gone)
  if is_stale { @stale = grid.union(@stale, gone) }
  proof removed_layers_leave_stale_pixels(old self, rank, self)
  is_stale
}

inline fn Tile.remove_staged(edit self, rank: Rank, edit gone: Mask, edit pool: MaskPool) {
  proved require @owns_masks_in(pool)
    and @is_staging()
    and every layer in @staged { layer.rank >= rank }
  claim @owns_masks_in(pool) and pool.keeps_all_but(@square, old pool) and @is_staging()
  claim is_without(rank, @staged, old @staged) and has_gone(gone, old gone, old @staged, rank)

  while @staged.last() is some(last) and last.rank == rank {
    invariant @owns_masks_in(pool) and pool.keeps_all_but(@square, old pool) and @is_staging()
    invariant @staged.is_prefix_of(old @staged)
    invariant every i in @staged.size..old @staged.size { (old @staged)[i].rank == rank }
    invariant every spot: Spot {
      has(gone, spot)
        == (has(old gone, spot)
          or any i in @staged.size..old @staged.size { (old @staged)[i].covers(spot) })
    }

    spec before = @all()
    layer = @staged.remove(@staged.size - 1)
    proof stack.one_less_is_distinct(before, layer, @all())
    gone = grid.union(gone, layer.mask_in(pool.masks))
    pool.release(layer)
    @open = @on_canvas
  }
}

// Returns where the layers were.
inline fn Tile.remove_sorted(edit self, rank: Rank, edit gone: Mask, edit pool: MaskPool) -> Size {
  proved require @owns_masks_in(pool) and is_rising(@layers.sorted) and @has_levels()
  proved require @veil.fits(@layers.sorted)
  claim @veil.fits(@layers.sorted)
  claim @owns_masks_in(pool)
    and pool.keeps_all_but(@square, old pool)
    and is_rising(@layers.sorted)
    and @has_levels()
  claim is_without(rank, @layers.sorted, old @layers.sorted)
    and has_gone(gone, old gone, old @layers.sorted, rank)
  claim result <= @layers.sorted.size
    and every layer in @layers.sorted[result..] { layer.rank > rank }

  var position = layers.count_up_to(@layers.sorted, rank)
  spec end = position
  while position > 0 and @layers.sorted[position - 1].rank == rank {
    invariant @owns_masks_in(pool) and pool.keeps_all_but(@square, old pool) and @has_levels()
    invariant @veil.fits(@layers.sorted)
    invariant position <= end
      and @layers.sorted == (old @layers.sorted)[..position] + (old @layers.sorted)[end..]
    invariant every i in position..end { (old @layers.sorted)[i].rank == rank }
    invariant every spot: Spot {
      has(gone, spot)
        == (has(old gone, spot) or any i in position..end { (old @layers.sorted)[i].covers(spot) })
    }

    position -= 1
    spec before = self
    layer = @layers.sorted.remove(position)
    proof stack.one_less_is_distinct(before.all(), layer, @all())
    prove if position >= @leveled {
      @layers.sorted[..@leveled] == before.layers.sorted[..@leveled]
    }

    gone = grid.union(gone, layer.mask_in(pool.masks))
    pool.release(layer)
    @forget_levels_from(position)
    @veil.note_change(rank)
  }

  position
}

inline fn Tile.remove_loose(edit self, rank: Rank, edit pool: MaskPool) {
  proved require @owns_masks_in(pool)
  claim @owns_masks_in(pool) and pool.keeps_all_but(@square, old pool)
  claim is_without(rank, @layers.loose, old @layers.loose)

  while @layers.loose.find_last_where(layer => layer.rank == rank) is some(at) {
    invariant @owns_masks_in(pool) and pool.keeps_all_but(@square, old pool)
    invariant every layer in @layers.loose { (old @layers.loose).has(layer) }
    invariant every layer in old @layers.loose { layer.rank == rank or @layers.loose.has(layer) }

    spec before = @all()
    found = @layers.loose.swap_remove(at)
    proof stack.one_less_is_distinct(before, found, @all())
    pool.release(found)
  }
}

inline fn drop_hidden(edit mask: Mask, above: [Layer], masks: [Mask]) {
  proved require every layer in above { layers.has_mask(masks, layer) }
  claim every spot: Spot {
    has(mask, spot) == (has(old mask, spot) and every layer in above { not layer.hides(spot) })
  }

  if grid.is_empty(mask) { return }
  for at, layer in above {
    invariant every spot: Spot {
      has(mask, spot) == (has(old mask, spot) and every i in 0..at { not above[i].hides(spot) })
    }

    if close(edit mask, layer, masks) { return }
  }
}

// `area` needs showing again. If the tile `has_holes`, those stay stale, and it needs older layers
// and another `finish`.
pub data Finished { area: Area?, has_holes: Bool }

// Brings the block up to date.
internal simd fn Tile.finish(
  edit self,
  floor: Rank,
  supplies: Supplies,
  edit block: [Pixel],
  edit coats: List<Coat>,
) -> Finished {
  proved require @is_valid() and @is_shown_in(block) and @can_paint_from(supplies)
  proved require @rests_on(floor) and @starts_at(floor)
  claim @is_valid() and @is_shown_in(block) and @rests_on(floor)
  claim every layer: Layer { @has(layer) == (old self).has(layer) }
  claim if result.has_holes {
    @is_digging() and floor > stamps.paper_rank and not (old self).is_covered()
  } else {
    @is_finished()
  }

  claim every spot: Spot {
    if block[spot] != (old block)[spot] or @is_stale(spot) {
      result.area is some(area) and areas.has(area, @square, spot)
    }
  }

  claim if result.area is some(area) { areas.lies_in(area, @square) }
  claim if (old @staged).is_empty() {
    every spot: Spot {
      (old self).is_stale(spot) or block[spot] == (old block)[spot]
    }
  }

  painted = @newest()
  if @staged.last() is some(oldest) and oldest.rank < painted { @update_levels(supplies.masks) }
  (stale, changed) = @survey(supplies.masks)
  spec before = self
  @stale = grid.no_pixels
  @layers.loose.append(@staged.take())
  prove every spot: Spot { has(changed, spot) or block[spot] == @color(spot) }
  area = areas.around(changed, @square) else return Finished { area: none, has_holes: false }
  @settle()
  proof stack.more_layers_hide_more(before.layers.sorted, @layers.sorted)
  proof stack.more_layers_hide_more(before.layers.loose, @layers.sorted)
  proof stack.more_layers_hide_more(before.staged, @layers.sorted)
  prove every layer in @layers.sorted { layer.rank >= floor } by { prove @layers.sorted.has(layer) }
  prove every spot: Spot {
    has(stale, spot)
      or is_ready_to_replay(
        @layers.sorted,
        painted,
        has(changed, spot),
        spot,
        @square.paper,
        block[spot],
      )
  } by {
    settling_shows_nothing_new(before, @layers.sorted, has(changed, spot), spot, block[spot])
  }

  bare = @repaint(changed, stale, painted, floor, supplies, edit block, edit coats)
  prove every spot: Spot {
    if floor > 0 and @square.has(spot) {
      has(bare, spot) or is_hidden(@layers.sorted, floor - 1, spot)
    }
  }

  has_holes = floor > stamps.paper_rank and not grid.is_empty(bare)
  if has_holes { (@stale, @open) = (bare, bare) }
  Finished { area, has_holes }
}

// Paints the changed pixels as `painter.replay` does, by the veil if it can. If there's a floor, it
// returns the stale pixels that have no solid.
inline fn Tile.repaint(
  edit self,
  changed: Mask,
  stale: Mask,
  painted: Rank,
  floor: Rank,
  supplies: Supplies,
  edit block: [Pixel],
  edit coats: List<Coat>,
) -> Mask {
  spec sorted = old @layers.sorted

  proved require painter.can_replay(sorted, changed, stale, painted, @square, supplies, block)
  proved require are_distinct(sorted) and @veil.fits(sorted)
  claim @veil.fits(sorted)
  claim every spot: Spot {
    block[spot] == if has(changed, spot) { @color(spot) } else { (old block)[spot] }
  }

  claim every spot: Spot {
    if floor > stamps.paper_rank {
      has(result, spot) == (has(stale, spot) and not is_hidden(sorted, -1, spot))
    }
  }

  // With nothing stale, the new layers all go on top.
  if grid.is_empty(stale) {
    all = @layers.sorted
    return painter.replay(all, changed, stale, painted, @square, supplies, edit block, edit coats)
  }

  cause = Cause.stale_pixels(stale, painted)
  if @paint_beneath(changed, cause, supplies, edit block, edit coats) is some(bare) { return bare }
  var holes = stale
  if floor > stamps.paper_rank { drop_hidden(edit holes, @layers.sorted, supplies.masks) }
  holes
}

// What has changed beneath the top layers, as `painter.slip_in` or `painter.replay` takes it.
type Cause = late_layer(Size) | stale_pixels(Mask, Rank)

// Paints the changed pixels by the veil if it can, and otherwise by a replay. If it has replayed
// stale pixels, it returns those that have no solid.
inline fn Tile.paint_beneath(
  edit self,
  changed: Mask,
  cause: Cause,
  supplies: Supplies,
  edit block: [Pixel],
  edit coats: List<Coat>,
) -> Mask? {
  if @veil.paint(@layers.sorted, changed, @square, supplies, edit block) { return none }
  var bare: Mask? = none
  glazes = match cause {
    :late_layer(position) =>
      painter.slip_in(@layers.sorted, position, changed, @square, supplies, edit block, edit coats)
    :stale_pixels(stale, painted) => {
      bare = painter.replay(
        @layers.sorted,
        changed,
        stale,
        painted,
        @square,
        supplies,
        edit block,
        edit coats,
      )
      coats.size
    }
  }

  @veil.note_replay(glazes)
  bare
}

// Returns the pixels that have to be replayed from their newest solid, and then those together with
// the ones that staged layers only go on top of.
inline fn Tile.survey(self, masks: [Mask]) -> (Mask, Mask) {
  proved require @is_valid() and every layer in @staged { layers.has_mask(masks, layer) }
  claim every spot: Spot {
    @is_surveyed(@staged, has(result.0, spot), has(result.1, spot), spot)
  }

  var stale = @stale, on_top = grid.no_pixels
  painted = @newest()
  for done, layer in @staged {
    invariant every spot: Spot {
      @is_surveyed(@staged[..done], has(stale, spot), has(stale, spot) or has(on_top, spot), spot)
    }

    mask = layer.mask_in(masks)
    if layer.rank > painted {
      on_top = grid.union(on_top, mask)
    } else if not grid.is_empty(grid.without(mask, stale)) {
      hidden = @levels.above(layers.count_up_to(@layers.sorted, layer.rank))
      prove every spot: Spot {
        if has(hidden, spot) { is_hidden(@layers.sorted, layer.rank, spot) }
      } by {
        levels_tell_what_is_hidden(self, layer.rank, spot)
      }

      stale = grid.union(stale, grid.without(mask, hidden))
    }
  }

  (stale, grid.union(stale, on_top))
}

inline fn Tile.settle(edit self) {
  proved require are_distinct(@all())
    and is_rising(@layers.sorted)
    and @has_levels()
    and @veil.fits(@layers.sorted)
    and @staged.is_empty()
  claim are_distinct(@layers.sorted)
    and is_rising(@layers.sorted)
    and @has_levels()
    and @veil.fits(@layers.sorted)
    and @layers.loose.is_empty()
  claim every layer: Layer { @layers.sorted.has(layer) == (old self).has(layer) }

  for done, layer in @layers.loose {
    invariant @veil.fits(@layers.sorted)
    invariant every i in 0..done { not @veil.depends_on(@layers.loose[i].rank) }

    @veil.note_change(layer.rank)
  }

  kept = @layers.settle()
  @forget_levels_from(kept)
}

// Also makes room for one more layer's level.
inline fn Tile.update_levels(edit self, masks: [Mask]) {
  proved require @has_levels() and every layer in @layers.sorted { layers.has_mask(masks, layer) }
  claim @has_levels() and @leveled == @layers.sorted.size and @levels.has_room_for(@leveled + 1)

  @levels.make_room(@layers.sorted.size + 1)
  for layer in @layers.sorted[@leveled..] {
    if layer.is_solid() { layers.prefetch(masks, layer.slot) }
  }

  for position in @leveled..@layers.sorted.size {
    invariant every spot: Spot { is_level(@levels.at(spot), @layers.sorted[..position], spot) }

    layer = @layers.sorted[position]
    if layer.is_solid() { @levels.set(layer.mask_in(masks), position + 1) }
  }

  @leveled = @layers.sorted.size
}

// Call this when the sorted layers from this position on have moved. If those were all glazes, the
// levels are still right for the rest.
inline fn Tile.forget_levels_from(edit self, position: Size) {
  if position >= @leveled { return }
  if grid.is_empty(@levels.above(position)) {
    @leveled = position
  } else {
    (@levels, @leveled) = (PixelLevels.new(), 0)
  }
}

inline fn Tile.newest(self) -> Rank { @layers.sorted.last()?.rank else stamps.paper_rank }
