// The shape that a round brush makes along one straight segment, as a span of pixels in each row.
// It uses only whole numbers, so every device agrees.

import ./grid { Spot, tile_size }
import ./marks { Point }

// A number for each row of a band, which is a row of tiles.
pub type Edge = [i16; tile_size]

// A row's span includes both of its ends, and is empty if `left` is beyond `right`.
pub data Spans { left: Edge, right: Edge }

pub const no_spans = Spans {
  left: [i16.max_value(); tile_size],
  right: [i16.min_value(); tile_size],
}

pub spec fn Spans.has(self, column: Int, spot: Spot) -> Bool {
  @left[spot / tile_size] <= grid.x_of(column, spot) <= @right[spot / tile_size]
}

// Whether each empty row is that of `no_spans`, so that merging it with another adds nothing.
pub spec fn Spans.is_tidy(self) -> Bool {
  every y in 0..tile_size {
    @left[y] <= @right[y] or (@left[y] == 32_767 and @right[y] == -32_768)
  }
}

// A disc. `half_widths` says how far it reaches to each side, from its top row down, with a band of
// padding at each end.
pub type Brush { pub readonly radius: u8, half_widths: List<u8> }
  claim @half_widths.size >= tile_size

pub fn Brush.new(radius: u8) -> Brush {
  claim never panics
  claim result.radius == radius

  // A whole number is at most (r + 1/2)^2 exactly when it's at most r^2 + r.
  limit: Int = radius * (radius + 1)
  center = tile_size + Int(radius)
  var half_widths = List.filled(2 * center + 1, u8(0))
  for y in 0..=Int(radius) {
    half_widths[center + y] = u8((limit - y * y).isqrt())
    half_widths[center - y] = half_widths[center + y]
  }

  Brush { radius, half_widths }
}

// Returns the half widths of a band that starts `y` rows below the center.
inline fn Brush.band(self, y: Int) -> [u8; tile_size] {
  at = (y + tile_size + @radius).clamp(0, @half_widths.size - tile_size)
  window = @half_widths[at..at + tile_size]
  var band = [u8(0); tile_size]
  for k in 0..tile_size { band[k] = window[k] }
  band
}

type Offset = Int where -65_536 <= it <= 65_536

// What a brush covers on its way down from `top`. Each side of that shape follows the disc at the
// top, then a straight edge for `dy` rows, and then the disc at the bottom.
pub type Sweep {
  top: Point,
  dx: Offset,
  dy: Offset,
  // Relative to `top`, a pixel is between the straight edges if |x * dy - y * dx| <= reach.
  reach: u32,
  // How many rows from a disc's center the straight edges touch it.
  slant: u8,
}

pub inline fn Sweep.new(a: Point, b: Point, radius: u8) -> Sweep {
  claim never panics

  (top, bottom) = if a.y <= b.y { (a, b) } else { (b, a) }
  (dx, dy) = (Int(bottom.x) - top.x, Int(bottom.y) - top.y)
  diameter_squared: Int = (2 * radius + 1) * (2 * radius + 1)
  length_squared = dx * dx + dy * dy
  reach = (diameter_squared * length_squared / 4).isqrt()
  slant_squared = if dx == 0 { 0 } else { diameter_squared * dx * dx / (4 * length_squared) }
  slant = slant_squared.isqrt()
  Sweep { top, dx, dy, reach: u32(reach), slant: u8(slant) }
}

// Returns the spans in the band that starts at `band_top`, cut to the columns that a canvas can
// have.
pub inline fn Sweep.spans(self, brush: Brush, band_top: i16) -> Spans {
  claim never panics
  claim result.is_tidy()

  y = Int(band_top) - @top.y
  leftward = @side(brush, y, -@dx)
  rightward = @side(brush, y, @dx)
  (first, last) = (i32(-Int(brush.radius) - y), i32(@dy + brush.radius - y))
  var spans = no_spans
  for k in 0..tile_size {
    // These only wrap in the rows that the shape doesn't reach, which are then left out.
    left = max(i32(@top.x) -% leftward[k], 0)
    right = min(i32(@top.x) +% rightward[k], 32_767)
    has_pixels = (first <= i32(k)) & (i32(k) <= last) & (left <= right)
    spans.left[k] = if has_pixels { i16.wrap(left) } else { spans.left[k] }
    spans.right[k] = if has_pixels { i16.wrap(right) } else { spans.right[k] }
  }

  spans
}

// A straight edge is followed in fixed point. Over a band it falls short by less than 2^-19, and a
// fraction over `dy` is either whole or at least 2^-16 from that, so adding 2^-19 makes it exact.
const fraction_bits = 24

// Returns how far to the right of `top` a sweep by `dx` reaches, in the band that starts `y` rows
// below it. The left side is that of the mirror image.
inline fn Sweep.side(self, brush: Brush, y: Offset, dx: Offset) -> [i32; tile_size] {
  // Counted from the band's top, this is the last row that follows the top disc.
  turn = (if dx >= 0 { -Int(@slant) - 1 } else { Int(@slant) }) - y
  (above, below) = (brush.band(y), brush.band(y - @dy))
  var side = [i32(0); tile_size]
  for k in 0..tile_size {
    side[k] = if i32(k) <= i32(turn) { i32(above[k]) } else { i32(dx) + below[k] }
  }

  if @dy > 0 and turn < tile_size - 1 and turn + @dy >= 0 {
    start = ((y * dx + @reach) * (1 << fraction_bits)).floor_div(@dy) + tile_size
    slope = (dx * (1 << fraction_bits)).floor_div(@dy)
    (whole, fraction) = (i32.wrap(start >> fraction_bits), i32(start & 0xff_ffff))
    (whole_step, fraction_step) = (i32.wrap(slope >> fraction_bits), i32(slope & 0xff_ffff))
    for k in 0..tile_size {
      // The sum fits in each row that the edge runs through, even if a part of it wraps.
      x = whole +% i32(k) *% whole_step +% ((fraction + i32(k) * fraction_step) >> fraction_bits)
      side[k] = if (i32(turn) < i32(k)) & (i32(k) <= i32(turn + @dy)) { x } else { side[k] }
    }
  }

  side
}
