// A tile's layers, oldest first, with two caches that save going through them all. Only this module
// can change the list, and each change has to prove that the caches still fit it.
//
// The first cache is the levels. A pixel's level is the position, from 1, of the newest solid that
// covers it, so a late layer shows on just the pixels whose level is below its own. The second is
// the veil, which saves most replays where glazes lie deep.

part proofs/sorted_layers

import ./grid { Mask, Spot, has }
import ./layers { Layer, is_rising }
import ./painter { Coat, Supplies }
import ./pile { Pile }
import ./pixel_levels { PixelLevels }
import ./pixels { Pixel }
import ./proofs/stack { are_distinct, is_hidden, shade }
import ./scene { Square }
import ./stamps { Rank }
import ./veil { Veil }

pub type SortedLayers { pub readonly layers: List<Layer> = [], caches: Caches = Caches {} }
  claim is_rising(@layers) and @caches.fit(@layers)

type Caches {
  // A mark that goes on top doesn't need the levels, so they only catch up when a late one comes.
  // They take account of the first `leveled` layers.
  levels: PixelLevels = PixelLevels.new(),
  leveled: Size = 0,
  veil: Veil = Veil.new(),
}

// The levels go by position, so they need the first one that has changed. The veil goes by rank, so
// it needs the newest that has come or gone.
inline fn Caches.note_change(edit self, position: Size, rank: Rank) {
  @veil.note_change(rank)
  if position >= @leveled { return }

  // If only glazes have moved, the levels are still right for the layers beneath them.
  if grid.is_empty(@levels.above(position)) {
    @leveled = position
  } else {
    (@levels, @leveled) = (PixelLevels.new(), 0)
  }
}

pub fn SortedLayers.new() -> SortedLayers {
  claim result.layers.is_empty()

  SortedLayers {}
}

pub inline fn SortedLayers.newest(self) -> Rank { @layers.last()?.rank else stamps.paper_rank }

internal inline fn SortedLayers.push(edit self, layer: Layer) {
  proved require layer.rank >= @newest()
  claim @layers == old @layers + [layer]

  @caches.note_change(@layers.size, layer.rank)
  @layers.push(layer)
}

// Late layers tend to come in runs, so this mends the levels where the other changes forget them.
internal inline fn SortedLayers.insert(
  edit self,
  layer: Layer,
  position: Size,
  visible: Mask,
  hidden: Mask,
) {
  proved require @is_leveled() and position == layers.count_up_to(@layers, layer.rank)
  proved require every spot: Spot {
    has(hidden, spot) == is_hidden(@layers, layer.rank, spot)
      and has(visible, spot) == (layer.covers(spot) and not has(hidden, spot))
  }

  claim @layers == (old @layers)[..position] + [layer] + (old @layers)[position..]

  @layers.insert(position, layer)
  @caches.veil.note_change(layer.rank)
  @caches.levels.increment(hidden)
  @caches.leveled += 1
  if layer.is_solid() { @caches.levels.set(visible, position + 1) }
}

internal inline fn SortedLayers.remove(edit self, position: Size) -> Layer {
  proved require position < @layers.size
  claim result == (old @layers)[position] and @layers == (old @layers).without(position)

  layer = @layers.remove(position)
  @caches.note_change(position, layer.rank)
  layer
}

internal inline fn SortedLayers.remove_oldest(edit self, count: Size) {
  proved require count <= @layers.size
  claim @layers == (old @layers)[count..]

  if count == 0 { return }
  @caches.note_change(0, @layers[count - 1].rank)
  @layers.remove_range(0, count)
}

pub inline fn SortedLayers.merge(edit self, take loose: List<Layer>) {
  claim is_permutation(@layers, old @layers + old loose)

  var newest = stamps.paper_rank
  for done, layer in loose {
    invariant every i in 0..done { loose[i].rank <= newest }

    newest = max(newest, layer.rank)
  }

  var both = Pile { sorted: @layers.take(), loose }
  kept = both.settle()
  @layers = take both.sorted
  @caches.note_change(kept, newest)
}

internal inline fn SortedLayers.update_levels(edit self, masks: [Mask]) {
  proved require every layer in @layers { layers.has_mask(masks, layer) }
  claim @is_leveled()

  @caches.levels.make_room(@layers.size + 1)
  for layer in @layers[@caches.leveled..] {
    if layer.is_solid() { layers.prefetch(masks, layer.slot) }
  }

  for position in @caches.leveled..@layers.size {
    layer = @layers[position]
    if layer.is_solid() { @caches.levels.set(layer.mask_in(masks), position + 1) }
  }

  @caches.leveled = @layers.size
}

// Returns where a layer of this rank would go, and pixels that newer solids would hide. After
// `update_levels`, that's all of those pixels.
pub inline fn SortedLayers.find_place(self, rank: Rank) -> (Size, Mask) {
  claim result.0 == layers.count_up_to(@layers, rank)
  claim every spot: Spot {
    if has(result.1, spot) { is_hidden(@layers, rank, spot) }
  }

  claim every spot: Spot {
    if @is_leveled() and is_hidden(@layers, rank, spot) { has(result.1, spot) }
  }

  position = layers.count_up_to(@layers, rank)
  (position, @caches.levels.above(position))
}

// What has changed beneath the top layers, as `painter.slip_in` or `painter.replay` takes it.
pub type Cause = late_layer(Size) | stale_pixels(Mask, Rank)

// Paints the changed pixels by the veil if it can, and otherwise by a replay. If it has replayed
// stale pixels, it returns those that have no solid.
internal inline fn SortedLayers.paint_beneath(
  edit self,
  changed: Mask,
  cause: Cause,
  square: Square,
  supplies: Supplies,
  edit block: [Pixel],
  edit coats: List<Coat>,
) -> Mask? {
  proved require are_distinct(@layers)
  proved require match cause {
    :late_layer(position) =>
      painter.can_slip_in(@layers, position, changed, square, supplies, block)
    :stale_pixels(stale, painted) =>
      painter.can_replay(@layers, changed, stale, painted, square, supplies, block)
  }

  claim every spot: Spot {
    block[spot]
      == if has(changed, spot) { shade(@layers, spot, square.paper) } else { (old block)[spot] }
  }

  claim every spot: Spot {
    if result is some(bare) and cause is :stale_pixels(stale, _) {
      has(bare, spot) == (has(stale, spot) and not is_hidden(@layers, -1, spot))
    }
  }

  if @caches.veil.paint(@layers, changed, square, supplies, edit block) { return none }
  var bare: Mask? = none
  glazes = match cause {
    :late_layer(position) =>
      painter.slip_in(@layers, position, changed, square, supplies, edit block, edit coats)
    :stale_pixels(stale, painted) => {
      bare =
        painter.replay(@layers, changed, stale, painted, square, supplies, edit block, edit coats)
      coats.size
    }
  }

  @caches.veil.note_replay(glazes)
  bare
}
