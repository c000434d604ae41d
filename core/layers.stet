// The part of a mark that lies in one tile, and is either opaque or translucent.

import ./grid { Mask }
import ./pixels { Pixel }
import ./stamps { Rank, Ranked }

// A color, or one of the two values below, which say to use the pixels of the layer's sticker.
pub type Paint = u32

pub const opaque_sticker: Paint = 1
pub const translucent_sticker: Paint = 2

// Invisible colors all look alike, which leaves room for the stickers' values.
pub fn paint_of(color: Pixel) -> Paint {
  claim result != opaque_sticker and result != translucent_sticker

  if pixels.alpha_of(color) == 0 { 0 } else { color }
}

pub inline fn is_sticker(paint: Paint) -> Bool {
  paint == opaque_sticker or paint == translucent_sticker
}

// The place of a mask in a MaskPool.
pub type Slot = u32

pub data Layer { rank: Rank, slot: Slot, paint: Paint }

pub Layer is Ranked {
  fn order(self) -> Rank { @rank }
}

pub inline fn Layer.is_solid(self) -> Bool {
  (pixels.alpha_of(@paint) == 255) | (@paint == opaque_sticker)
}

// Holds the masks of all of a canvas's layers, so that a list of layers is quick to search and
// shift.
pub type MaskPool { pub readonly masks: List<Mask> = [], free: List<Slot> = [] }

pub fn MaskPool.new() -> MaskPool { MaskPool {} }

pub inline fn MaskPool.add(edit self, mask: Mask) -> Slot {
  if @free.pop() is some(slot) {
    if @free.get(@free.size - 8) is some(later) { prefetch(@masks, later) }
    @masks[slot] = mask
    return slot
  }

  @masks.push(mask)
  u32(@masks.size - 1)
}

pub inline fn MaskPool.release(edit self, slot: Slot) { @free.push(slot) }

// Masks are scattered through the pool, so a loop over layers asks for each one ahead of its turn.
pub inline fn prefetch(masks: [Mask], slot: Slot) {
  masks[slot].prefetch(0)
  masks[slot].prefetch(16)
}

const lookahead = 8

// Calls `visit` with each layer from the last to the first, until it returns false.
pub inline fn descend(stack: [Layer], masks: [Mask], visit: fn(Layer) -> Bool) {
  for layer in stack.last_items(lookahead) { prefetch(masks, layer.slot) }
  for at, layer in reverse stack {
    stack.prefetch(at - 3 * lookahead)
    if at >= lookahead { prefetch(masks, stack[at - lookahead].slot) }
    if not visit(layer) { return }
  }
}
