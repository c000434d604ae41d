// What a list of layers looks like at one pixel. This file is only for proofs.

import ../grid { Spot }
import ../layers { Layer, is_rising }
import ../pixels { Pixel, is_opaque, over }
import ../scene { Scene, Square }

// The color that the layers give a pixel, if they're laid on `base` from first to last.
pub spec fn shade(stack: [Layer], spot: Spot, base: Pixel) -> Pixel {
  claim if is_opaque(base) { is_opaque(result) }

  last = stack.last() else return base
  laid(last, spot, shade(stack[..stack.size - 1], spot, base))
}

pub spec fn laid(layer: Layer, spot: Spot, under: Pixel) -> Pixel {
  if layer.covers(spot) { over(layer.color(spot), under) } else { under }
}

// Whether a solid that's newer than this rank covers the pixel.
pub spec fn is_hidden(stack: [Layer], rank: Int, spot: Spot) -> Bool {
  any layer in stack { layer.rank > rank and layer.hides(spot) }
}

// Two layers only share a rank if they're the solid and the glaze of one mark.
pub spec fn are_apart(a: Layer, b: Layer) -> Bool {
  a.part.square == b.part.square
    and (a.rank != b.rank or (a.part.mark == b.part.mark and a.part.is_solid != b.part.is_solid))
}

pub spec fn are_distinct(stack: [Layer]) -> Bool {
  opaque

  (every layer: Layer { stack.count_of(layer) <= 1 }) and every a in stack {
    every b in stack { a == b or are_apart(a, b) }
  }
}

pub spec fn is_part_of(fewer: [Layer], all: [Layer]) -> Bool {
  every layer: Layer { fewer.count_of(layer) <= all.count_of(layer) }
}

pub spec fn is_stack(stack: [Layer]) -> Bool { are_distinct(stack) and is_rising(stack) }

pub proof fn fewer_are_distinct(fewer: [Layer], all: [Layer]) {
  require are_distinct(all) and is_part_of(fewer, all)
  claim are_distinct(fewer)
  claim every layer in fewer { all.has(layer) }
}

pub proof fn one_more_is_distinct(before: [Layer], layer: Layer, after: [Layer]) {
  require are_distinct(before) and every other in before { are_apart(other, layer) }
  require every other: Layer {
    after.count_of(other) == before.count_of(other) + Int(other == layer)
  }

  claim are_distinct(after)
  claim every other: Layer { after.has(other) == (before.has(other) or other == layer) }
}

pub proof fn one_less_is_distinct(before: [Layer], layer: Layer, after: [Layer]) {
  require are_distinct(before)
  require every other: Layer {
    before.count_of(other) == after.count_of(other) + Int(other == layer)
  }

  claim are_distinct(after) and before.has(layer)
  claim every other in after { before.has(other) and other.part != layer.part }
  claim every other in before { other == layer or after.has(other) }
}

pub proof fn more_layers_hide_more(fewer: [Layer], more: [Layer]) {
  require every layer: Layer {
    if fewer.has(layer) { more.has(layer) }
  }

  claim every rank: Int {
    every spot: Spot {
      if is_hidden(fewer, rank, spot) { is_hidden(more, rank, spot) }
    }
  }
}

proof fn shades_join(low: [Layer], high: [Layer], spot: Spot, base: Pixel) {
  decreases high.size
  claim shade(low + high, spot, base) == shade(high, spot, shade(low, spot, base))

  if high.size == 0 { return }
  shades_join(low, high[..high.size - 1], spot, base)
}

proof fn a_solid_hides_the_base(stack: [Layer], spot: Spot, one: Pixel, other: Pixel) {
  require any layer in stack { layer.hides(spot) }
  decreases stack.size
  claim shade(stack, spot, one) == shade(stack, spot, other)

  if not stack[stack.size - 1].hides(spot) {
    a_solid_hides_the_base(stack[..stack.size - 1], spot, one, other)
  }
}

proof fn one_color_blends_in_any_order(stack: [Layer], spot: Spot, color: Pixel, base: Pixel) {
  require every layer in stack {
    if layer.covers(spot) { layer.color(spot) == color }
  }

  decreases stack.size
  claim shade(stack, spot, over(color, base)) == over(color, shade(stack, spot, base))

  if stack.size > 0 {
    one_color_blends_in_any_order(stack[..stack.size - 1], spot, color, base)
  }
}

proof fn shading_keeps_the_order(stack: [Layer], spot: Spot, dark: Pixel, light: Pixel) {
  require pixels.is_no_lighter(dark, light)
  decreases stack.size
  claim pixels.is_no_lighter(shade(stack, spot, dark), shade(stack, spot, light))

  if stack.size == 0 { return }
  spec (rest, last) = (stack[..stack.size - 1], stack[stack.size - 1])
  shading_keeps_the_order(rest, spot, dark, light)
  pixels.blending_keeps_the_order(
    last.color(spot),
    shade(rest, spot, dark),
    shade(rest, spot, light),
  )
}

// If the top layers give a pixel one color on black and on white, nothing beneath them matters.
pub proof fn glazes_can_hide_the_base(stack: [Layer], start: Size, spot: Spot, base: Pixel) {
  spec top = stack[start..]

  require start <= stack.size and is_opaque(base)
  require shade(top, spot, pixels.black) == shade(top, spot, pixels.white)

  claim shade(stack, spot, base) == shade(top, spot, pixels.black)

  spec under = shade(stack[..start], spot, base)
  shades_join(stack[..start], top, spot, base)
  shading_keeps_the_order(top, spot, pixels.black, under)
  shading_keeps_the_order(top, spot, under, pixels.white)
}

// The end of a stack is a stack, of just the layers above some rank.
pub proof fn the_top_is_a_stack(stack: [Layer], rank: Int, start: Size) {
  require is_stack(stack) and start <= stack.size
  require every i, layer in stack { (layer.rank <= rank) == (i < start) }
  claim is_stack(stack[start..])
  claim every layer: Layer {
    stack[start..].has(layer) == (stack.has(layer) and layer.rank > rank)
  }
}

// What one layer adds to the others' color.
pub proof fn one_slips_in(stack: [Layer], position: Size, spot: Spot, base: Pixel) {
  require position < stack.size

  spec layer = stack[position]
  spec above = stack[position + 1..]
  spec before = shade(stack.without(position), spot, base)
  spec after = shade(stack, spot, base)
  spec is_beneath_a_solid = any later in above { later.hides(spot) }
  spec is_one_color = every later in above {
    if later.covers(spot) { later.color(spot) == layer.color(spot) }
  }

  claim if is_beneath_a_solid or not layer.covers(spot) { after == before }
  claim if layer.hides(spot) { after == shade(above, spot, layer.color(spot)) }
  claim if layer.covers(spot) and is_one_color { after == over(layer.color(spot), before) }

  spec under = shade(stack[..position], spot, base)
  shades_join(stack[..position], above, spot, base)
  shades_join(stack[..position + 1], above, spot, base)
  if is_beneath_a_solid {
    a_solid_hides_the_base(above, spot, under, laid(layer, spot, under))
  }

  if is_one_color {
    one_color_blends_in_any_order(above, spot, layer.color(spot), under)
  }
}

// Whether `other` has each of the stack's layers that can be seen at the pixel.
pub spec fn shows_only(stack: [Layer], other: [Layer], spot: Spot) -> Bool {
  every layer in stack {
    if layer.covers(spot) { other.has(layer) or is_hidden(stack, layer.rank, spot) }
  }
}

pub proof fn only_what_shows_counts(a: [Layer], b: [Layer], spot: Spot, base: Pixel) {
  require is_stack(a) and is_stack(b) and shows_only(a, b, spot) and shows_only(b, a, spot)
  decreases a.size + b.size
  claim shade(a, spot, base) == shade(b, spot, base)

  // Go down both stacks together, passing over the layers that miss the pixel.
  if a.size > 0 { the_last_is_on_top(a, spot) }
  if b.size > 0 { the_last_is_on_top(b, spot) }
  if a.size > 0 and not a[a.size - 1].covers(spot) {
    only_what_shows_counts(a[..a.size - 1], b, spot, base)
    return
  }

  if b.size > 0 and not b[b.size - 1].covers(spot) {
    only_what_shows_counts(a, b[..b.size - 1], spot, base)
    return
  }

  if a.size == 0 and b.size == 0 { return }

  // Each one's top layer shows, so it's in the other too, and is on top there.
  prove a.size > 0 and b.size > 0 and a[a.size - 1] == b[b.size - 1]
  if not a[a.size - 1].hides(spot) {
    only_what_shows_counts(a[..a.size - 1], b[..b.size - 1], spot, base)
  }
}

pub proof fn the_last_is_on_top(stack: [Layer], spot: Spot) {
  require is_stack(stack) and stack.size > 0

  spec rest = stack[..stack.size - 1]
  spec last = stack[stack.size - 1]

  claim is_stack(rest)
  claim every layer in rest {
    if layer.covers(spot) and last.covers(spot) { layer.rank < last.rank }
  }

  prove stack == rest + [last]
}

// A tile's layers give a pixel the scene's color, if they're all of the marks on it from a floor
// up, and hide what's beneath that.
pub proof fn layers_show_the_scene(
  stack: [Layer],
  scene: Scene,
  square: Square,
  floor: Int,
  top: Int,
  spot: Spot,
) {
  require is_stack(stack) and top >= 0
  require every layer in stack {
    0 < layer.rank and floor <= layer.rank and layer.part.counts(scene, square)
  }

  require every layer in stack {
    if layer.covers(spot) { layer.rank <= top }
  }

  require every rank in max(floor, 1)..top + 1 {
    if scene.get(rank) is some(mark) and square.is_reached(mark, spot) {
      is_hidden(stack, rank, spot)
        or any layer in stack { layer.rank == rank and layer.covers(spot) }
    }
  }

  require floor == 0 or is_hidden(stack, floor - 1, spot)
  decreases stack.size + top
  claim shade(stack, spot, square.paper) == square.painted(scene, top, spot)

  if stack.size > 0 { the_last_is_on_top(stack, spot) }
  if stack.size > 0 and not stack[stack.size - 1].covers(spot) {
    layers_show_the_scene(stack[..stack.size - 1], scene, square, floor, top, spot)
    return
  }

  if stack.size > 0 and stack[stack.size - 1].rank == top {
    if not stack[stack.size - 1].hides(spot) {
      layers_show_the_scene(stack[..stack.size - 1], scene, square, floor, top - 1, spot)
    }

    return
  }

  if top > 0 {
    layers_show_the_scene(stack, scene, square, floor, top - 1, spot)
  }
}
