// The pixels as they're shown, in a block for each tile, and the loops that paint and read them.

import masks
import ./areas { Area }
import ./grid { Extent, Mask, Spot, has, tile_size }
import ./marks { Picture }
import ./pixels { Pixel, Strip, Tint, is_opaque, over, strip_size }

// A block is a tile's pixels, row by row.
pub const block_size = tile_size * tile_size

pub type Screen {
  pub readonly columns: Int,
  // The number of each tile's block. Tiles that haven't been painted share block 0, which is blank.
  numbers: List<u32>,
  // The blocks, and then a spare strip, so that a whole strip can be read from any pixel.
  pixels: List<Pixel>,
}
  claim @pixels.size % block_size == strip_size and @pixels.size > block_size
  claim every number in @numbers { number < @pixels.size / block_size }
  claim every i, a in @numbers {
    every j, b in @numbers { i == j or a == 0 or a != b }
  }
  claim every at in 0..block_size { @pixels[at] == @pixels[0] }
  claim every at in @pixels.size - strip_size..@pixels.size { @pixels[at] == @pixels[0] }

pub spec fn Screen.tile_count(self) -> Int { @numbers.size }

pub spec fn Screen.owns_block(self, tile: Int) -> Bool {
  @numbers.get(tile) is some(number) and number > 0
}

pub spec fn Screen.block_of(self, tile: Int) -> List<Pixel> {
  opaque

  claim result.size == block_size

  start = Int(@numbers.get(tile) else 0) * block_size
  @pixels[start..start + block_size]
}

pub fn Screen.new(extent: Extent, paper: Pixel) -> Screen {
  claim result.columns == extent.columns() and result.tile_count() == extent.tile_count()
  claim every tile: Int {
    every spot: Spot { result.block_of(tile)[spot] == paper }
  }

  Screen {
    columns: extent.columns(),
    numbers: List.filled(extent.tile_count(), u32(0)),
    pixels: List.filled(block_size + strip_size, paper),
  }
}

// Gives a tile a block of its own, unless it has one.
pub inline fn Screen.make_block(edit self, tile: Int) {
  claim @owns_block(tile) and @tile_count() == (old self).tile_count()
  claim every other: Int { @block_of(other) == (old self).block_of(other) }

  if @numbers[tile] > 0 { return }
  @numbers[tile] = u32(@pixels.size / block_size)
  @pixels.grow_by(block_size, @pixels[0])
}

// Returns a tile's own block, to paint in.
pub inline fn Screen.block(self, tile: Int) -> edit [Pixel] {
  require @numbers[tile] > 0

  start = Int(@numbers[tile]) * block_size
  @pixels[start..start + block_size]
}

// Painting in one tile's block leaves the others alone.
pub proof fn other_blocks_are_apart(before: Screen, tile: Int, after: Screen) {
  require before.owns_block(tile)
    and after.numbers == before.numbers
    and after.pixels.size == before.pixels.size
  require every at in 0..before.pixels.size {
    at / block_size == before.numbers[tile] or after.pixels[at] == before.pixels[at]
  }

  claim every other: Int {
    other == tile or after.block_of(other) == before.block_of(other)
  }
}

pub spec fn Screen.at(self, x: Int, y: Int) -> Pixel {
  require x >= 0, y >= 0

  @block_of(y / tile_size * @columns + x / tile_size)[grid.spot_of(x, y)]
}

pub fn Screen.pixel(self, x: Size, y: Size) -> Pixel {
  claim result == @at(x, y)

  number: Int = @numbers[y / tile_size * @columns + x / tile_size]
  @pixels[number * block_size + y % tile_size * tile_size + x % tile_size]
}

// Whether the bytes from `start` on are `count` pixels of the screen's row, from (x, y) on.
spec fn Screen.is_copied(self, out: [u8], start: Int, x: Size, y: Size, count: Int) -> Bool {
  0 <= start
    and start + count * 4 <= out.size
    and every k in 0..count { pixels.is_stored(@at(x + k, y), out, start + k * 4) }
}

// Whether the bytes start with the area's first few rows.
pub spec fn Screen.has_rows(self, out: [u8], area: Area, rows: Int) -> Bool {
  require 0 <= area.x <= 32_768, 0 <= area.y <= 32_768, rows <= 32_768

  every row in 0..rows {
    @is_copied(out, row * area.width * 4, area.x, area.y + row, area.width)
  }
}

// Returns an area's pixels row by row, as four bytes each.
pub simd fn Screen.rgba(self, area: Area) -> List<u8> {
  require 0 <= area.x <= 32_768, 0 <= area.width <= 32_768
  require 0 <= area.y <= 32_768, 0 <= area.height <= 32_768
  claim result.size == area.width * area.height * 4 and @has_rows(result, area, area.height)

  var out = List<u8>()
  if area.width == 0 { return out }
  out.reserve_exact((area.width * area.height + strip_size) * 4)
  (first, last) = (area.x / tile_size, (area.x + area.width - 1) / tile_size)
  bottom = area.y + area.height
  spec var rows = 0
  for band in area.y / tile_size..bottom.ceil_div(tile_size) {
    invariant rows == (band * tile_size - area.y).clamp(0, area.height)

    numbers = @numbers[band * @columns..][first..=last]
    for y in max(area.y, band * tile_size)..min(bottom, (band + 1) * tile_size) {
      invariant rows == y - area.y
        and out.size == rows * area.width * 4
        and @has_rows(out, area, rows)

      @copy_row(numbers, area.x, y, area.width, edit out)
      spec rows += 1
    }
  }

  out
}

// `numbers` are the blocks that the row runs through. It copies whole strips, and then cuts off
// what it didn't need.
inline fn Screen.copy_row(self, numbers: [u32], x: Size, y: Size, width: Size, edit out: List<u8>) {
  proved require width > 0 and numbers.size == (x + width - 1) / tile_size - x / tile_size + 1
  proved require every i, number in numbers {
    @numbers.get(y / tile_size * @columns + x / tile_size + i) == number
  }

  claim (old out).is_prefix_of(out) and out.size == old out.size + width * 4
  claim @is_copied(out, old out.size, x, y, width)

  (start, skipped, last) = (out.size, x % tile_size, numbers.size - 1)
  in_first = min(tile_size - skipped, width)
  spec run = Run { start, x }
  @copy_run(numbers[0], skipped, y, in_first, edit out, proof_only(run))
  if last == 0 { return }
  for i in 1..last {
    invariant (old out).is_prefix_of(out) and out.size == start + (i * tile_size - skipped) * 4

    @copy_run(numbers[i], 0, y, tile_size, edit out, proof_only(run))
  }

  @copy_run(numbers[last], 0, y, skipped + width - last * tile_size, edit out, proof_only(run))
}

// Where a row starts, in the bytes and on the screen.
spec data Run { start: Size, x: Size }

// Carries on a row with `count` pixels of one block.
inline fn Screen.copy_run(
  self,
  number: u32,
  skipped: Size,
  y: Size,
  count: Int,
  edit out: List<u8>,
  run: ProofOnly<Run>,
) {
  spec done = (old out.size - run.start) / 4

  proved require done >= 0
    and out.size == run.start + done * 4
    and @is_copied(out, run.start, run.x, y, done)
  proved require (run.x + done) % tile_size == skipped and 0 <= count <= tile_size - skipped
  proved require @numbers.get(y / tile_size * @columns + (run.x + done) / tile_size) == number
  claim (old out).is_prefix_of(out) and out.size == old out.size + count * 4
  claim @is_copied(out, run.start, run.x, y, done + count)

  (at, end) = (Int(number) * block_size + y % tile_size * tile_size + skipped, out.size + count * 4)
  @copy_strip(at, edit out)
  if count > strip_size { @copy_strip(at + strip_size, edit out) }
  out.truncate(end)
}

inline fn Screen.copy_strip(self, at: Int, edit out: List<u8>) {
  claim (old out).is_prefix_of(out) and out.size == old out.size + strip_size * 4
  claim 0 <= at <= @pixels.size - strip_size
  claim every k in at..at + strip_size {
    pixels.is_stored(@pixels[k], out, old out.size + (k - at) * 4)
  }

  var bytes = [u8(0); strip_size * 4]
  pixels.store(@pixels[at..at + strip_size], edit bytes)
  out.extend(bytes)
}

// Returns the pixels that have the same color in both blocks.
pub inline fn matching(one: [Pixel], other: [Pixel]) -> Mask {
  require one.size == block_size, other.size == block_size
  claim every spot: Spot { has(result, spot) == (one[spot] == other[spot]) }

  var same = grid.no_pixels
  for y in 0..tile_size {
    same[y] = masks.bitmask_x32(x => one[y * tile_size + x] == other[y * tile_size + x])
  }

  same
}

// Gives the mask's pixels an opaque color.
pub inline fn fill(edit block: [Pixel], mask: Mask, color: Pixel) {
  require block.size == block_size
  claim every spot: Spot {
    block[spot] == if has(mask, spot) { color } else { (old block)[spot] }
  }

  paint(edit block, mask, (_, _) => [color; strip_size])
}

// Gives the mask's pixels the colors that they have in another block.
pub inline fn paste(edit block: [Pixel], mask: Mask, source: [Pixel]) {
  require block.size == block_size, source.size == block_size
  claim every spot: Spot {
    block[spot] == if has(mask, spot) { source[spot] } else { (old block)[spot] }
  }

  paint(edit block, mask, (number, _) => strip_at(source, number))
}

// Lays a translucent color over the mask's pixels.
pub inline fn tint(edit block: [Pixel], mask: Mask, color: Pixel) {
  require block.size == block_size
  claim every spot: Spot { has(mask, spot) or block[spot] == (old block)[spot] }
  claim every spot: Spot {
    if has(mask, spot) and is_opaque((old block)[spot]) {
      block[spot] == over(color, (old block)[spot])
    }
  }

  top = Tint.new(color)
  paint(edit block, mask, (_, under) => top.over(under))
}

// Lays a picture over the mask's pixels. The block starts at the picture's pixel (left, top).
pub inline fn stick(edit block: [Pixel], mask: Mask, picture: Picture, left: i32, top: i32) {
  require block.size == block_size
  claim every spot: Spot {
    spec color = pixel_of(picture, left + spot % tile_size, top + spot / tile_size)
    block[spot] == if has(mask, spot) { over(color, (old block)[spot]) } else { (old block)[spot] }
  }

  paint(edit block, mask, (number, under) => {
    blended(strip_of(picture, left + number % 2 * strip_size, top + number / 2), under)
  })
}

inline fn blended(take strip: Strip, under: Strip) -> Strip {
  claim every x in 0..strip_size { result[x] == over(strip[x], under[x]) }

  if masks.bitmask_x16(x => pixels.alpha_of(strip[x]) < 255) != 0 {
    for x in 0..strip_size { strip[x] = pixels.blend(strip[x], under[x]) }
  }

  strip
}

pub spec fn pixel_of(picture: Picture, x: Int, y: Int) -> Pixel {
  word_at(picture.rgba, (y * picture.width + x) * 4)
}

spec fn word_at(rgba: [u8], at: Int) -> Pixel {
  if 0 <= at <= rgba.size - 4 { rgba.load_le32(at) } else { 0 }
}

// Returns the strip that starts at (x, y). Its pixels that are outside the picture mean nothing.
pub inline fn strip_of(picture: Picture, x: Int, y: Int) -> Strip {
  require -(1 << 32) <= x <= 1 << 32, -(1 << 32) <= y <= 1 << 32
  claim never panics
  claim every k in 0..strip_size { result[k] == pixel_of(picture, x + k, y) }

  at = (y * picture.width + x) * 4
  rgba = picture.rgba[..]
  var strip = [Pixel(0); strip_size]
  if 0 <= at <= rgba.size - strip_size * 4 {
    for k in 0..strip_size { strip[k] = rgba.load_le32(at + k * 4) }
  } else {
    cut = cut_strip(rgba, at)
    for k in 0..strip_size { strip[k] = cut[k] }
  }

  strip
}

fn cut_strip(rgba: [u8], at: Int) -> Strip {
  require at <= 1 << 60
  claim every x in 0..strip_size { result[x] == word_at(rgba, at + x * 4) }

  var strip = [Pixel(0); strip_size]
  for x in 0..strip_size { strip[x] = rgba.le32(at + x * 4) else 0 }
  strip
}

// One vector test finds all the strips that have a pixel, which is faster than a branch for each.
inline fn paint(edit block: [Pixel], mask: Mask, painted: fn(Int, Strip) -> Strip) {
  require block.size == block_size
  claim every spot: Spot {
    block[spot]
      == if has(mask, spot) {
        painted(spot / strip_size, strip_at(old block, spot / strip_size))[spot % strip_size]
      } else {
        (old block)[spot]
      }
  }

  halves = grid.half_rows(mask)
  var left = masks.bitmask_x64(k => halves[k] != 0)
  while left != 0 {
    invariant every spot: Spot {
      block[spot]
        == if has(mask, spot) and not has_bit(left, spot / strip_size) {
          painted(spot / strip_size, strip_at(old block, spot / strip_size))[spot % strip_size]
        } else {
          (old block)[spot]
        }
    }

    number = grid.take_lowest(edit left)
    (bits, under) = (halves[number], strip_at(block, number))
    prove every x in 0..strip_size {
      block[number * strip_size + x] == (old block)[number * strip_size + x]
    }

    put_strip(edit block, number, bits, painted(number, under), under)
  }
}

inline fn strip_at(block: [Pixel], number: masks.Lane64) -> Strip {
  require block.size == block_size
  claim every x in 0..strip_size { result[x] == block[number * strip_size + x] }

  var strip = [Pixel(0); strip_size]
  for x in 0..strip_size { strip[x] = block[number * strip_size + x] }
  strip
}

inline fn put_strip(
  edit block: [Pixel],
  number: masks.Lane64,
  bits: u16,
  top: Strip,
  under: Strip,
) {
  require block.size == block_size
  claim every spot: Spot {
    spec x = spot % strip_size
    block[spot]
      == if spot / strip_size != number {
        (old block)[spot]
      } else if bits & (u16(1) << x) != 0 {
        top[x]
      } else {
        under[x]
      }
  }

  for x in 0..strip_size {
    block[number * strip_size + x] = if bits & (u16(1) << x) != 0 { top[x] } else { under[x] }
  }
}
