// Enough glazes hide what's beneath them as well as a solid does, since each blend is rounded. So a
// tile that has had a long replay works out which pixels its top layers settle by themselves. A
// change further down then needs no replay there.
//
// A lighter base never gives a darker blend. So if the layers give a pixel one color on black and
// on white, they give it that color on anything.

import ./grid { Mask, Spot, has }
import ./layers { Layer }
import ./painter { Supplies }
import ./pixels { Pixel, is_opaque }
import ./scene { Square }
import ./screen { block_size }
import ./proofs/stack as stacks { is_stack, shade }
import ./stamps { Rank }

// `depth` is how many layers are worth trying, whenever there's no sheet, or else 0.
pub type Veil { depth: Size = 0, sheet: Box<Sheet>? = none }

// What the layers above a rank look like, on the pixels that they settle.
type Sheet {
  above: Rank,
  depth: Size,
  settled: Mask,
  colors: [Pixel; block_size],
  layers: ProofOnly<List<Layer>>,
}
  claim is_stack(@layers) and every layer in @layers { layer.rank > @above }
  claim every spot: Spot {
    if has(@settled, spot) {
      shade(@layers, spot, pixels.black) == @colors[spot]
        and shade(@layers, spot, pixels.white) == @colors[spot]
    }
  }

// Fewer layers than this seldom settle much of a tile.
const min_depth = 64

// A sheet is only made if it's this many times thinner than the replay that it might save.
const min_saving = 4

pub fn Veil.new() -> Veil {
  claim result.fits([])

  Veil {}
}

// Whether the stack's top layers are those that the sheet was made from.
pub spec fn Veil.fits(self, stack: [Layer]) -> Bool {
  every layer: Layer {
    if @sheet is some(sheet) and layer.rank > sheet.above {
      stack.has(layer) == sheet.layers.has(layer)
    }
  }
}

pub inline fn Veil.depends_on(self, rank: Rank) -> Bool {
  @sheet is some(sheet) and rank > sheet.above
}

// Call this when a layer of this rank joins or leaves the stack.
pub inline fn Veil.note_change(edit self, rank: Rank) {
  if @depends_on(rank) { @sheet = none }
}

// Call this when the veil was no help, with the number of glazes that had to be gone through.
pub inline fn Veil.note_replay(edit self, glazes: Size) {
  deeper = max(2 * (@sheet?.depth else 0), min_depth)
  if glazes >= deeper * min_saving { self = Veil { depth: deeper } } else { @depth = 0 }
}

// Paints the mask's pixels if the stack's top layers settle all of them, and returns whether it
// did.
internal inline fn Veil.paint(
  edit self,
  stack: [Layer],
  mask: Mask,
  square: Square,
  supplies: Supplies,
  edit block: [Pixel],
) -> Bool {
  proved require block.size == block_size and is_opaque(square.paper)
  proved require is_stack(stack) and @fits(stack)
  proved require every layer in stack { supplies.can_paint(layer, square) }
  claim @fits(stack)
  claim every spot: Spot {
    block[spot]
      == if result and has(mask, spot) {
        shade(stack, spot, square.paper)
      } else {
        (old block)[spot]
      }
  }

  if @sheet is none and 0 < @depth <= stack.size / min_saving {
    @sheet = new_sheet(stack, @depth, square, supplies)
  }

  sheet = @sheet else return false
  if not grid.is_empty(grid.without(mask, sheet.settled)) { return false }
  prove every spot: Spot {
    if has(mask, spot) { sheet.colors[spot] == shade(stack, spot, square.paper) }
  } by {
    // The stack's top has the sheet's layers, so it too looks the same on black and on white.
    spec start = layers.count_up_to(stack, sheet.above)
    stacks.the_top_is_a_stack(stack, sheet.above, start)
    stacks.only_what_shows_counts(stack[start..], sheet.layers, spot, pixels.black)

    // The prover can do without this step, but the argument needs white as much as black.
    stacks.only_what_shows_counts(stack[start..], sheet.layers, spot, pixels.white)
    stacks.glazes_can_hide_the_base(stack, start, spot, square.paper)
  }

  screen.paste(edit block, mask, sheet.colors)
  true
}

simd fn new_sheet(stack: [Layer], depth: Size, square: Square, supplies: Supplies) -> Box<Sheet> {
  proved require is_stack(stack) and depth < stack.size
  proved require every layer in stack { supplies.can_paint(layer, square) }
  claim every layer: Layer {
    result.layers.has(layer) == (stack.has(layer) and layer.rank > result.above)
  }

  above = stack[stack.size - depth - 1].rank
  start = layers.count_up_to(stack, above)
  top = stack[start..]
  proof stacks.the_top_is_a_stack(stack, above, start)
  var on_black = [pixels.black; block_size], on_white = [pixels.white; block_size]
  for layer in top { layers.prefetch(supplies.masks, layer.slot) }
  for done, layer in top {
    invariant every spot: Spot {
      on_black[spot] == shade(top[..done], spot, pixels.black)
        and on_white[spot] == shade(top[..done], spot, pixels.white)
    }

    mask = layer.mask_in(supplies.masks)
    painter.paint(layer, mask, square, supplies, edit on_black)
    painter.paint(layer, mask, square, supplies, edit on_white)
  }

  settled = screen.matching(on_black, on_white)
  Box.of(Sheet { above, depth, settled, colors: on_black, layers: proof_only(top) })
}
