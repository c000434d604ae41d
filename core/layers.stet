// The part of a mark that lies in one tile, and is either opaque or translucent.

import ./grid { Mask, Spot }
import ./pixels { Pixel }
import ./scene { Part, Square }
import ./proofs/stack as stacks
import ./stamps { Rank, Ranked }

// A color, or one of the two values below, which say to use the pixels of the layer's sticker.
pub type Paint = u32

pub const opaque_sticker: Paint = 1
pub const translucent_sticker: Paint = 2

// Invisible colors all look alike, which leaves room for the stickers' values.
pub fn paint_of(color: Pixel) -> Paint {
  claim result != opaque_sticker and result != translucent_sticker

  if pixels.alpha_of(color) == 0 { 0 } else { color }
}

pub inline fn is_sticker(paint: Paint) -> Bool {
  paint == opaque_sticker or paint == translucent_sticker
}

// The place of a mask in a MaskPool.
pub type Slot = u32

pub type Layer {
  pub readonly rank: Rank,
  pub readonly slot: Slot,
  pub readonly paint: Paint,
  pub readonly part: ProofOnly<Part>,
}
  claim @rank == @part.rank and @paint == paint_for(@part) and is_solid(@paint) == @part.is_solid
  claim not @part.is_empty()

pub spec fn paint_for(part: Part) -> Paint {
  opaque

  match part.mark {
    :stroke(_, color) => paint_of(pixels.pack(color))
    :eraser(_) => part.square.paper
    :sticker(_, _) => if part.is_solid { opaque_sticker } else { translucent_sticker }
  }
}

pub Layer is Ranked {
  fn order(self) -> Rank { @rank }
}

pub inline fn Layer.is_solid(self) -> Bool { is_solid(@paint) }

pub inline fn is_solid(paint: Paint) -> Bool {
  (pixels.alpha_of(paint) == 255) | (paint == opaque_sticker)
}

pub spec fn Layer.covers(self, spot: Spot) -> Bool {
  opaque

  claim if result {
    @part.square.has(spot) and pixels.is_opaque(@color(spot)) == @part.is_solid
  }

  claim if result and not is_sticker(@paint) { @color(spot) == @paint } by {
    unfold paint_for(@part)
    unfold @part.square.color(@part.mark, spot)
  }

  @part.covers(spot)
}

pub spec fn Layer.hides(self, spot: Spot) -> Bool { @part.is_solid and @covers(spot) }
pub spec fn Layer.color(self, spot: Spot) -> Pixel { @part.color(spot) }

pub spec fn has_mask(masks: [Mask], layer: Layer) -> Bool {
  masks.get(layer.slot) is some(mask) and layer.part.has_mask(mask)
}

internal inline fn Layer.mask_in(self, masks: [Mask]) -> Mask {
  proved require has_mask(masks, self)
  claim every spot: Spot { grid.has(result, spot) == @covers(spot) }

  masks[@slot]
}

// Returns how many of these layers, which are oldest first, are no newer than the rank.
pub inline fn count_up_to(stack: [Layer], rank: Rank) -> Size {
  claim result <= stack.size
  claim if is_rising(stack) {
    every i, layer in stack { (layer.rank <= rank) == (i < result) }
  }

  stack.partition_point(layer => layer.rank <= rank)
}

pub spec fn is_rising(stack: [Layer]) -> Bool {
  every j in 0..stack.size {
    every i in 0..j { stack[i].rank <= stack[j].rank }
  }
}

// Holds the masks of all of a canvas's layers, so that a list of layers is quick to search and
// shift.
pub type MaskPool {
  pub readonly masks: List<Mask> = [],
  free: List<Slot> = [],
  // What each slot that's in use holds the mask of.
  pub readonly parts: ProofOnly<SpecMap<Slot, Part>> = proof_only(SpecMap<Slot, Part>()),
}
  claim every slot: Slot {
    if @parts.get(slot) is some(part) { @masks.get(slot) is some(mask) and part.has_mask(mask) }
  }
  claim every slot in @free { not @parts.has(slot) }
  claim every j in 0..@free.size {
    every i in 0..j { @free[i] != @free[j] }
  }

pub fn MaskPool.new() -> MaskPool { MaskPool {} }

pub spec fn MaskPool.backs(self, layer: Layer) -> Bool { @parts.get(layer.slot) == layer.part }

// Whether it still has every mask that `before` had.
pub spec fn MaskPool.extends(self, before: MaskPool) -> Bool {
  every slot: Slot {
    if before.parts.get(slot) is some(part) { @parts.get(slot) == part }
  }
}

// Whether it still has every mask that `before` had for other tiles.
pub spec fn MaskPool.keeps_all_but(self, square: Square, before: MaskPool) -> Bool {
  every slot: Slot {
    if before.parts.get(slot) is some(part) and part.square != square { @parts.get(slot) == part }
  }
}

// Stores a part's mask, and returns its layer.
internal inline fn MaskPool.add(
  edit self,
  rank: Rank,
  paint: Paint,
  mask: Mask,
  part: ProofOnly<Part>,
) -> Layer {
  proved require rank == part.rank and paint == paint_for(part) and is_solid(paint) == part.is_solid
  proved require part.has_mask(mask) and not part.is_empty()
  claim result.part == part and @backs(result) and @extends(old self)
  claim not (old @parts).has(result.slot)

  var slot = u32(@masks.size)
  if @free.pop() is some(spare) {
    if @free.get(@free.size - 8) is some(later) { prefetch(@masks, later) }
    slot = spare
    @masks[slot] = mask
  } else {
    @masks.push(mask)
  }

  @parts = proof_only(@parts.with_entry(slot, part))
  Layer { rank, slot, paint, part }
}

internal inline fn MaskPool.release(edit self, layer: Layer) {
  proved require @backs(layer)
  claim every slot: Slot {
    slot == layer.slot or @parts.get(slot) == (old @parts).get(slot)
  }

  @free.push(layer.slot)
  @parts = proof_only(@parts.without(layer.slot))
}

// Releases those of the layers that are older than `floor`.
internal inline fn MaskPool.release_below(edit self, floor: Rank, list: [Layer]) {
  proved require stacks.are_distinct(list) and every layer in list { @backs(layer) }
  claim every slot: Slot {
    @parts.get(slot) == (old @parts).get(slot)
      or any layer in list { layer.slot == slot and layer.rank < floor }
  }

  for layer in list {
    if layer.rank < floor { @release(layer) }
  }
}

// Masks are scattered through the pool, so a loop over layers asks for each one ahead of its turn.
pub inline fn prefetch(masks: [Mask], slot: Slot) {
  masks[slot].prefetch(0)
  masks[slot].prefetch(16)
}

const lookahead = 8

// A loop down the layers calls this first, and then `prefetch_below` at each one.
pub inline fn prefetch_top(stack: [Layer], masks: [Mask]) {
  for layer in stack.last_items(lookahead) { prefetch(masks, layer.slot) }
}

pub inline fn prefetch_below(stack: [Layer], at: Size, masks: [Mask]) {
  stack.prefetch(at - 3 * lookahead)
  if at >= lookahead { prefetch(masks, stack[at - lookahead].slot) }
}
