// Works out which pixels a mark covers. It uses only whole numbers, so every device agrees.

import ./grid { Extent, Patch, tile_size }
import ./marks { Line, Point }

// Returns one patch for each tile of the canvas in which the line covers a pixel.
pub fn line_patches(line: Line, extent: Extent) -> List<Patch> {
  var stencil = Stencil.around(line, extent) else return []
  brush = Brush.new(line.radius)
  var from = line.points[0]
  for to in line.points {
    if from.y <= to.y { stencil.sweep(brush, from, to) } else { stencil.sweep(brush, to, from) }
    from = to
  }

  stencil.patches
}

// A disc. `half_widths` says how far it reaches to each side, for each row from its center out.
type Brush { radius: u8, half_widths: List<Int> }

fn Brush.new(radius: u8) -> Brush {
  // A whole number is at most (r + 1/2)^2 exactly when it's at most r^2 + r.
  limit: Int = radius * (radius + 1)
  Brush { radius, half_widths: List.filled_by(Int(radius) + 1, y => (limit - y * y).isqrt()) }
}

// Gathers a line's pixels into patches, so that a pixel which it crosses twice is painted once.
type Stencil {
  extent: Extent,
  first_column: Int,
  first_row: Int,
  columns: Int,
  // For each tile that the line might reach: its position in `patches` plus 1, or 0 if it has none.
  slots: List<u32>,
  patches: List<Patch> = [],
}

// Returns none if the line has no points, or lies wholly to one side of the canvas.
fn Stencil.around(line: Line, extent: Extent) -> Stencil? {
  var low = try line.points.first(), high = low
  for point in line.points {
    low = Point { x: min(low.x, point.x), y: min(low.y, point.y) }
    high = Point { x: max(high.x, point.x), y: max(high.y, point.y) }
  }

  radius = Int(line.radius)
  (left, right) = (max(low.x - radius, 0), min(high.x + radius, extent.width - 1))
  (top, bottom) = (max(low.y - radius, 0), min(high.y + radius, extent.height - 1))
  if left > right or top > bottom { return none }

  (first_column, first_row) = (left / tile_size, top / tile_size)
  columns = right / tile_size - first_column + 1
  rows = bottom / tile_size - first_row + 1
  Stencil { extent, first_column, first_row, columns, slots: List.filled(columns * rows, u32(0)) }
}

// Adds what the brush covers on its way from `top` down to `bottom`. Each side of that shape
// follows the disc at the top, then a straight edge for `dy` rows, and then the disc at the bottom.
fn Stencil.sweep(edit self, brush: Brush, top: Point, bottom: Point) {
  require top.y <= bottom.y

  (dx, dy) = (Int(bottom.x) - top.x, Int(bottom.y) - top.y)
  radius = Int(brush.radius)
  diameter_squared = (2 * radius + 1) * (2 * radius + 1)
  length_squared = dx * dx + dy * dy

  // From here on, x and y are relative to `top`. A pixel is between the two straight edges if
  // |x * dy - y * dx| <= reach.
  reach = (diameter_squared * length_squared / 4).isqrt()

  // The last row on which each side follows the top disc.
  slant = if dx == 0 { 0 } else { (diameter_squared * dx * dx / (4 * length_squared)).isqrt() }
  (left_turn, right_turn) = if dx >= 0 { (slant, -slant - 1) } else { (-slant - 1, slant) }

  for y in max(-radius, -Int(top.y))..=min(dy + radius, @extent.height - 1 - top.y) {
    left = if y <= left_turn {
      -brush.half_widths[y.abs()]
    } else if y <= left_turn + dy {
      (y * dx - reach).ceil_div(dy)
    } else {
      dx - brush.half_widths[(y - dy).abs()]
    }

    right = if y <= right_turn {
      brush.half_widths[y.abs()]
    } else if y <= right_turn + dy {
      (y * dx + reach).floor_div(dy)
    } else {
      dx + brush.half_widths[(y - dy).abs()]
    }

    @add_span(top.y + y, max(top.x + left, 0), min(top.x + right, @extent.width - 1))
  }
}

// Adds the pixels of row `y` from `left` to `right`, including both.
inline fn Stencil.add_span(edit self, y: Int, left: Int, right: Int) {
  require y >= 0, left >= 0

  row = y / tile_size
  var x = left
  while x <= right {
    column = x / tile_size
    edit slot = @slots[(row - @first_row) * @columns + column - @first_column]
    if slot == 0 {
      @patches.push(Patch { column, row, mask: grid.no_pixels })
      slot = u32(@patches.size)
    }

    start = column * tile_size
    bits = grid.bits_between(x - start, min(right - start, tile_size - 1))
    @patches[slot - 1].mask[y % tile_size] |= bits
    x = start + tile_size
  }
}
