// Paints layers on a tile's block.

import ./grid { Mask, Spot, has }
import ./layers { Layer, is_rising }
import ./ledger { Ledger }
import ./pixels { Pixel, is_opaque, over }
import ./scene { Square }
import ./screen { block_size }
import ./proofs/stack as stacks { is_hidden, laid, shade }
import ./stamps { Rank }

// What a tile paints from.
pub data Supplies { masks: [Mask], ledger: read Ledger }

pub spec fn Supplies.can_paint(self, layer: Layer, square: Square) -> Bool {
  layers.has_mask(@masks, layer)
    and @ledger.mark_at(layer.rank) == layer.part.mark
    and layer.part.square == square
}

// A glaze, and the pixels that a replay has to blend it on.
pub data Coat { layer: Layer, mask: Mask }

// Lays a layer over some of the pixels that it covers.
internal inline fn paint(
  layer: Layer,
  mask: Mask,
  square: Square,
  supplies: Supplies,
  edit block: [Pixel],
) {
  proved require block.size == block_size and supplies.can_paint(layer, square)
  proved require every spot: Spot {
    if has(mask, spot) {
      layer.covers(spot) and (layer.is_solid() or is_opaque(block[spot]))
    }
  }

  claim every spot: Spot {
    block[spot]
      == if has(mask, spot) {
        over(layer.color(spot), (old block)[spot])
      } else {
        (old block)[spot]
      }
  }

  if pixels.alpha_of(layer.paint) == 255 {
    screen.fill(edit block, mask, layer.paint)
  } else if layers.is_sticker(layer.paint) {
    paint_sticker(layer, mask, square, supplies.ledger, edit block)
  } else {
    screen.tint(edit block, mask, layer.paint)
  }
}

simd fn paint_sticker(
  layer: Layer,
  mask: Mask,
  square: Square,
  marks: Ledger,
  edit block: [Pixel],
) {
  proved require block.size == block_size
    and marks.mark_at(layer.rank) == layer.part.mark
    and layer.part.square == square
  claim every spot: Spot {
    block[spot]
      == if has(mask, spot) {
        over(layer.color(spot), (old block)[spot])
      } else {
        (old block)[spot]
      }
  }

  some(:sticker(corner, picture)) = marks.entries.get(stamps.stamp_of(layer.rank))?.content
    else panic("a sticker's layers go when it does")
  screen.stick(edit block, mask, picture.value, square.left() - corner.x, square.top() - corner.y)
}

// The block has to show all the layers but the one at this position, which is `visible` wherever no
// later solid hides it.
pub spec fn can_slip_in(
  stack: [Layer],
  position: Size,
  visible: Mask,
  square: Square,
  supplies: Supplies,
  block: [Pixel],
) -> Bool {
  block.size == block_size
    and is_opaque(square.paper)
    and is_rising(stack)
    and position < stack.size
    and (every layer in stack { supplies.can_paint(layer, square) })
    and (every spot: Spot {
      block[spot] == shade(stack.without(position), spot, square.paper)
    })
    and every spot: Spot {
      has(visible, spot)
        == (stack[position].covers(spot)
          and every later in stack[position + 1..] { not later.hides(spot) })
    }
}

// Paints the layer at this position, and returns how many glazes it had to go through.
internal inline fn slip_in(
  stack: [Layer],
  position: Size,
  visible: Mask,
  square: Square,
  supplies: Supplies,
  edit block: [Pixel],
  edit coats: List<Coat>,
) -> Size {
  proved require can_slip_in(stack, position, visible, square, supplies, block)
  claim every spot: Spot { block[spot] == shade(stack, spot, square.paper) }
  claim every spot: Spot { has(visible, spot) or block[spot] == (old block)[spot] }

  (layer, above) = (stack[position], stack[position + 1..])
  prove every spot: Spot {
    has(visible, spot) or block[spot] == shade(stack, spot, square.paper)
  } by {
    stacks.one_slips_in(stack, position, spot, square.paper)
  }

  var glazes: Size = 0
  for later in above {
    if later.is_solid() { continue }
    layers.prefetch(supplies.masks, later.slot)
    glazes += 1
  }

  if layer.is_solid() {
    paint(layer, visible, square, supplies, edit block)
    glaze(above, visible, square, supplies, edit block)
    return glazes
  }

  // Glazes of one color can be blended in any order, so only the others call for a replay.
  others = other_glazes(above, layer.paint, supplies.masks)
  paint(layer, grid.without(visible, others), square, supplies, edit block)
  stale = grid.overlap(visible, others)
  if grid.is_empty(stale) { return glazes }
  _ = replay(stack, stale, stale, stamps.paper_rank, square, supplies, edit block, edit coats)
  max(glazes, coats.size)
}

// Returns the pixels of the glazes that may not be of this color.
inline fn other_glazes(stack: [Layer], color: layers.Paint, masks: [Mask]) -> Mask {
  proved require every layer in stack { layers.has_mask(masks, layer) }
  claim every layer in stack {
    every spot: Spot {
      if is_other_glaze(layer, color) and layer.covers(spot) { has(result, spot) }
    }
  }

  var others = grid.no_pixels
  for layer in stack {
    if is_other_glaze(layer, color) { others = grid.union(others, layer.mask_in(masks)) }
  }

  others
}

inline fn is_other_glaze(layer: Layer, color: layers.Paint) -> Bool {
  not layer.is_solid() and (layer.paint != color or layers.is_sticker(color))
}

// Blends these layers, oldest first, on pixels that none of their solids covers.
inline fn glaze(
  stack: [Layer],
  mask: Mask,
  square: Square,
  supplies: Supplies,
  edit block: [Pixel],
) {
  proved require block.size == block_size
    and every layer in stack { supplies.can_paint(layer, square) }
  proved require every spot: Spot {
    if has(mask, spot) {
      is_opaque(block[spot]) and every layer in stack { not layer.hides(spot) }
    }
  }

  claim every spot: Spot {
    block[spot]
      == if has(mask, spot) { shade(stack, spot, (old block)[spot]) } else { (old block)[spot] }
  }

  for layer in stack {
    if layer.is_solid() { continue }
    paint(layer, grid.overlap(mask, layer.mask_in(supplies.masks)), square, supplies, edit block)
  }
}

// Apart from those that are `stale`, the `changed` pixels have to show the layers up to the rank
// `painted` already, unless a newer solid is about to cover them.
pub spec fn can_replay(
  stack: [Layer],
  changed: Mask,
  stale: Mask,
  painted: Rank,
  square: Square,
  supplies: Supplies,
  block: [Pixel],
) -> Bool {
  block.size == block_size
    and is_opaque(square.paper)
    and is_rising(stack)
    and (every layer in stack { supplies.can_paint(layer, square) })
    and every spot: Spot {
      if has(stale, spot) {
        has(changed, spot)
      } else {
        not has(changed, spot)
          or is_hidden(stack, painted, spot)
          or block[spot] == shade(stack[..layers.count_up_to(stack, painted)], spot, square.paper)
      }
    }
}

// Paints the `changed` pixels, and returns the stale ones that have no solid.
internal simd fn replay(
  stack: [Layer],
  changed: Mask,
  stale: Mask,
  painted: Rank,
  square: Square,
  supplies: Supplies,
  edit block: [Pixel],
  edit coats: List<Coat>,
) -> Mask {
  spec shown = layers.count_up_to(stack, painted)

  proved require can_replay(stack, changed, stale, painted, square, supplies, block)
  claim every spot: Spot {
    block[spot]
      == if has(changed, spot) { shade(stack, spot, square.paper) } else { (old block)[spot] }
  }

  claim every spot: Spot {
    has(result, spot) == (has(stale, spot) and not is_hidden(stack, -1, spot))
  }

  // Going down, each pixel takes the first solid that it meets, and the glazes on the way are
  // noted.
  var open = changed, at: Size = stack.size
  coats.clear()
  layers.prefetch_top(stack, supplies.masks)
  while at > 0 and not grid.is_empty(open) {
    invariant every spot: Spot {
      if has(open, spot) or not has(changed, spot) { block[spot] == (old block)[spot] }
    }

    invariant every spot: Spot {
      if has(open, spot) {
        has(changed, spot)
          and (has(stale, spot) or at >= shown)
          and every i in at..stack.size { not stack[i].hides(spot) }
      } else {
        not has(stale, spot) or is_hidden(stack, -1, spot)
      }
    }

    invariant every spot: Spot {
      spec base = if has(open, spot) { shade(stack[..at], spot, square.paper) } else { block[spot] }
      if has(changed, spot) {
        is_opaque(base) and coated(coats, spot, base) == shade(stack, spot, square.paper)
      }
    }

    at -= 1
    layers.prefetch_below(stack, at, supplies.masks)
    layer = stack[at]

    if layer.rank <= painted { open = grid.overlap(open, stale) }

    mask = grid.overlap(open, layer.mask_in(supplies.masks))
    if grid.is_empty(mask) { continue }
    if layer.is_solid() {
      paint(layer, mask, square, supplies, edit block)
      open = grid.without(open, mask)
    } else {
      coats.push(Coat { layer, mask })
    }
  }

  bare = grid.overlap(open, stale)
  screen.fill(edit block, bare, square.paper)

  lay_coats(coats, proof_only(changed), square, supplies, edit block)
  bare
}

inline fn lay_coats(
  coats: [Coat],
  changed: ProofOnly<Mask>,
  square: Square,
  supplies: Supplies,
  edit block: [Pixel],
) {
  proved require block.size == block_size and are_ready(coats, changed, square, supplies)
  proved require every spot: Spot {
    if has(changed, spot) { is_opaque(block[spot]) }
  }

  claim every spot: Spot {
    block[spot]
      == if has(changed, spot) { coated(coats, spot, (old block)[spot]) } else { (old block)[spot] }
  }

  for at, coat in reverse coats {
    invariant every spot: Spot {
      if has(changed, spot) {
        is_opaque(block[spot])
          and coated(coats[..at], spot, block[spot]) == coated(coats, spot, (old block)[spot])
      } else {
        block[spot] == (old block)[spot]
      }
    }

    paint(coat.layer, coat.mask, square, supplies, edit block)
  }
}

// The color that the coats give a pixel, if they're laid on `base` from last to first.
spec fn coated(coats: [Coat], spot: Spot, base: Pixel) -> Pixel {
  last = coats.last() else return base
  coated(
    coats[..coats.size - 1],
    spot,
    if has(last.mask, spot) { over(last.layer.color(spot), base) } else { base },
  )
}

spec fn are_ready(coats: [Coat], changed: Mask, square: Square, supplies: Supplies) -> Bool {
  every coat in coats {
    supplies.can_paint(coat.layer, square) and every spot: Spot {
      if has(coat.mask, spot) { has(changed, spot) and coat.layer.covers(spot) }
    }
  }
}
