// One square of the canvas.
//
// A tile keeps its layers in order. Each pixel's stamp is the position, from 1, of the newest
// opaque layer, or "solid", that covers it. A solid that comes late takes just the pixels whose
// stamp is below its own, so it slips beneath newer work.
//
// A translucent layer, or "glaze", depends on what's beneath it. When that changes, the layers are
// replayed on just those pixels, from the newest solid there upward.
//
// Once solids cover the whole tile, the layers beneath them are dropped. The rank of the oldest
// layer that's kept is the tile's "floor". If an undo opens a hole down to it, the canvas digs up
// older marks to fill that.

import ./areas { Area }
import ./grid { Mask }
import ./layers { Layer, MaskPool }
import ./pile { Pile }
import ./painter { Coat, Supplies }
import ./scene { Square }
import ./pixel_stamps { PixelStamps }
import ./pixels { Pixel }
import ./stamps { Rank }

pub type Tile {
  pub readonly square: Square,
  // A layer is only left loose if newer solids hide all of it.
  layers: Pile<Layer> = Pile {},
  // A mark that goes on top doesn't need the stamps, so they only catch up when a late one comes.
  // They take account of the first `stamped` sorted layers.
  stamps: PixelStamps = PixelStamps.new(),
  stamped: Size = 0,
  // Layers that wait for `finish`, newest first.
  staged: List<Layer> = [],
  // The pixels that are wrong until `finish` replays the layers on them.
  stale: Mask = grid.no_pixels,
  // The pixels that a batch or a dig has yet to cover, on its way down.
  open: Mask = grid.no_pixels,
  on_canvas: Mask,
  // The number of layers at which it's worth looking for some to drop.
  limit: Size = min_growth,
}

const min_growth = 24

// The top few layers are the likeliest to be undone, so nothing is dropped for being beneath those.
const undo_margin = 4

pub fn Tile.new(square: Square) -> Tile {
  Tile { square, on_canvas: square.extent.pixels_in(square.column, square.row) }
}

// Asks for the newest layers ahead of an `add`.
pub inline fn Tile.prefetch(self) { @layers.sorted.prefetch(@layers.sorted.size - 1) }

// Paints a layer at once, and returns the pixels that no newer solid hides.
pub inline fn Tile.add(
  edit self,
  layer: Layer,
  supplies: Supplies,
  edit block: [Pixel],
  edit coats: List<Coat>,
) -> Mask {
  if layer.rank < @newest() { return @slip_in(layer, supplies, edit block, edit coats) }
  mask = supplies.masks[layer.slot]
  @layers.sorted.push(layer)
  painter.paint(layer, mask, @square, supplies, edit block)
  mask
}

simd fn Tile.slip_in(
  edit self,
  layer: Layer,
  supplies: Supplies,
  edit block: [Pixel],
  edit coats: List<Coat>,
) -> Mask {
  @update_stamps(supplies.masks)
  position = layers.count_up_to(@layers.sorted, layer.rank)
  hidden = @stamps.above(position)
  visible = grid.without(supplies.masks[layer.slot], hidden)
  if grid.is_empty(visible) {
    @layers.loose.push(layer)
    return visible
  }

  @layers.sorted.insert(position, layer)
  @stamps.increment(hidden)
  @stamped += 1
  for above in @layers.sorted[position + 1..] {
    if not above.is_solid() { layers.prefetch(supplies.masks, above.slot) }
  }

  if layer.is_solid() {
    @stamps.set(visible, position + 1)
    painter.paint(layer, visible, @square, supplies, edit block)
    painter.glaze(@layers.sorted[position + 1..], visible, @square, supplies, edit block)
  } else {
    // Glazes of one color can be blended in any order, so only the others call for a replay.
    var others = grid.no_pixels
    for above in @layers.sorted[position + 1..] {
      if above.is_solid() { continue }
      if above.paint != layer.paint or layers.is_sticker(layer.paint) {
        others = grid.union(others, supplies.masks[above.slot])
      }
    }

    painter.paint(layer, grid.without(visible, others), @square, supplies, edit block)
    stale = grid.overlap(visible, others)
    if not grid.is_empty(stale) {
      _ = painter.replay(
        @layers.sorted,
        stale,
        stale,
        stamps.paper_rank,
        @square,
        supplies,
        edit block,
        edit coats,
      )
    }
  }

  visible
}

// Adds a layer that's no newer than any other since the last `finish`. Returns whether it's a new
// floor.
pub inline fn Tile.stage(edit self, layer: Layer, mask: Mask) -> Bool {
  @staged.push(layer)
  if @staged.size == undo_margin { @open = @on_canvas }
  @staged.size > undo_margin and @closes(layer, mask)
}

// Puts back a layer from beneath the floor. Returns whether it fills the last hole.
pub inline fn Tile.restore(edit self, layer: Layer, mask: Mask) -> Bool {
  @layers.loose.push(layer)
  @closes(layer, mask)
}

inline fn Tile.closes(edit self, layer: Layer, mask: Mask) -> Bool {
  if not layer.is_solid() { return false }
  @open = grid.without(@open, mask)
  grid.is_empty(@open)
}

pub inline fn Tile.is_crowded(self) -> Bool { @layers.sorted.size + @layers.loose.size >= @limit }

// Drops the layers that solids have buried, on a tile that's finished.
pub simd fn Tile.bury(edit self, edit floor: Rank, edit pool: MaskPool) {
  var open = @on_canvas
  below_margin = @layers.sorted[..max(@layers.sorted.size - undo_margin, 0)]
  layers.prefetch_top(below_margin, pool.masks)
  for at, layer in reverse below_margin {
    layers.prefetch_below(below_margin, at, pool.masks)
    if layer.is_solid() { open = grid.without(open, layer.mask_in(pool.masks)) }
    if grid.is_empty(open) {
      floor = layer.rank
      break
    }
  }

  @drop_below(floor, edit pool)
  count = @layers.sorted.size + @layers.loose.size
  @limit = count + max(count / 2, min_growth)
}

pub fn Tile.drop_below(edit self, floor: Rank, edit pool: MaskPool) {
  count = @layers.sorted.find_where(layer => layer.rank >= floor) else @layers.sorted.size
  if count > 0 {
    for layer in @layers.sorted[..count] { pool.release(layer) }
    @layers.sorted.remove_range(0, count)
    @forget_stamps_from(0)
  }

  @layers.loose.retain(layer => {
    if layer.rank < floor { pool.release(layer) }
    layer.rank >= floor
  })
}

// Takes out the layers of this rank, if there are any. Returns whether that leaves pixels to
// `finish`.
pub simd fn Tile.remove(edit self, rank: Rank, edit pool: MaskPool) -> Bool {
  var gone = grid.no_pixels
  while @staged.last() is some(last) and last.rank == rank {
    gone = grid.union(gone, pool.masks[last.slot])
    pool.release(last)
    @staged.pop()
    @open = @on_canvas
  }

  var position = layers.count_up_to(@layers.sorted, rank)
  while position > 0 and @layers.sorted[position - 1].rank == rank {
    position -= 1
    layer = @layers.sorted.remove(position)
    gone = grid.union(gone, pool.masks[layer.slot])
    pool.release(layer)
    @forget_stamps_from(position)
  }

  while @layers.loose.find_last_where(layer => layer.rank == rank) is some(at) {
    pool.release(@layers.loose.swap_remove(at))
  }

  for above in @layers.sorted[position..] {
    if grid.is_empty(gone) { break }
    if above.is_solid() { gone = grid.without(gone, pool.masks[above.slot]) }
  }

  if grid.is_empty(gone) { return false }
  @stale = grid.union(@stale, gone)
  true
}

// `area` needs showing again. If the tile `has_holes`, those stay stale, and it needs older layers
// and another `finish`.
pub data Finished { area: Area?, has_holes: Bool }

// Brings the block up to date. The layers below the floor have to have been dropped.
pub simd fn Tile.finish(
  edit self,
  floor: Rank,
  supplies: Supplies,
  edit block: [Pixel],
  edit coats: List<Coat>,
) -> Finished {
  var stale = replace(edit @stale, grid.no_pixels), on_top = grid.no_pixels
  painted = @newest()
  if @staged.last() is some(oldest) and oldest.rank < painted { @update_stamps(supplies.masks) }
  for layer in @staged {
    mask = supplies.masks[layer.slot]
    if layer.rank > painted {
      on_top = grid.union(on_top, mask)
    } else if not grid.is_empty(grid.without(mask, stale)) {
      stale = grid.union(
        stale,
        grid.without(mask, @stamps.above(layers.count_up_to(@layers.sorted, layer.rank))),
      )
    }
  }

  @layers.loose.append(@staged.take())
  changed = grid.union(stale, on_top)
  area = areas.around(changed, @square.left(), @square.top())
    else return Finished { area: none, has_holes: false }
  @forget_stamps_from(@layers.settle())
  bare = painter.replay(
    @layers.sorted,
    changed,
    stale,
    painted,
    @square,
    supplies,
    edit block,
    edit coats,
  )
  has_holes = floor > stamps.paper_rank and not grid.is_empty(bare)
  if has_holes { (@stale, @open) = (bare, bare) }
  Finished { area, has_holes }
}

// Also makes room for one more layer's stamp.
inline fn Tile.update_stamps(edit self, masks: [Mask]) {
  @stamps.make_room(@layers.sorted.size + 1)
  for layer in @layers.sorted[@stamped..] {
    if layer.is_solid() { layers.prefetch(masks, layer.slot) }
  }

  for position in @stamped..@layers.sorted.size {
    layer = @layers.sorted[position]
    if layer.is_solid() { @stamps.set(masks[layer.slot], position + 1) }
  }

  @stamped = @layers.sorted.size
}

// Call this when the sorted layers from this position on have moved.
fn Tile.forget_stamps_from(edit self, position: Int) {
  if position < @stamped { (@stamps, @stamped) = (PixelStamps.new(), 0) }
}

inline fn Tile.newest(self) -> Rank { @layers.sorted.last()?.rank else stamps.paper_rank }
