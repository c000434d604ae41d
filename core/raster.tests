import random
import /tests/plain
import ./layers { MaskPool }
import ./pieces { Cutter }

data Patch { column: Int, row: Int, mask: Mask }

fn line_of(radius: u8, points: [(i16, i16)]) -> Line {
  Line { points: points.map(((x, y)) => Point { x, y }), radius }
}

fn line_patches(line: Line, extent: Extent) -> List<Patch> {
  patches_in(line, extent, window_of(line, extent) else return [])
}

fn patches_in(line: Line, extent: Extent, window: Window) -> List<Patch> {
  var cutter = Cutter.new(extent, 0xffff_ffff), pool = MaskPool.new()
  cutter.cut(256, :eraser(line), window, edit pool)
  cutter.pieces.map(piece => Patch {
    column: piece.column,
    row: piece.row,
    mask: pool.masks[piece.layer.slot],
  })
}

fn have_pixel(patches: [Patch], x: Int, y: Int) -> Bool {
  patches.any(patch => {
    patch.column == x / 32 and patch.row == y / 32 and grid.has_bit(patch.mask[y % 32], x % 32)
  })
}

fn check_against_plain(line: Line, extent: Extent) {
  patches = line_patches(line, extent)
  var covered = 0
  for y in 0..extent.height {
    for x in 0..extent.width {
      is_covered = plain.line_covers(line, x, y)
      expect have_pixel(patches, x, y) == is_covered
      covered += Int(is_covered)
    }
  }

  // No patch is empty, and no pixel is off the canvas or in two patches.
  expect patches.all(patch => patch.mask != grid.no_pixels)
  expect patches.sum(patch => patch.mask.sum(bits => Int(bits.count_ones()))) == covered
}

test "a line has round ends" {
  patches = line_patches(line_of(2, [(2, 2), (7, 3)]), Extent { width: 10, height: 6 })
  rows = List.filled_by(6, y => {
    List.filled_by(10, x => if have_pixel(patches, x, y) { "#" } else { "." }).join("")
  })

  expect rows == [
    ".####.....",
    "#########.",
    "##########",
    "##########",
    ".#########",
    ".....####.",
  ]
}

test "a line with no points, or off the canvas, covers nothing" {
  extent = Extent { width: 40, height: 40 }
  expect line_patches(line_of(9, []), extent) == []
  expect line_patches(line_of(9, [(-10, 0), (-10, 50)]), extent) == []
  expect line_patches(line_of(0, [(-9, 1), (1, -9)]), extent) == []
}

test "every short segment matches the plain version" {
  for radius in [u8(0), 1, 2, 5] {
    for x in 0..=12 {
      for y in 0..=12 {
        line = line_of(radius, [(6, 6), (i16(x), i16(y))])
        check_against_plain(line, Extent { width: 14, height: 14 })
      }
    }
  }
}

type Nearby = i16 where -20 <= it <= 90
type FewPoints = List<(Nearby, Nearby)> where it.size <= 5

test "lines across tiles and edges match the plain version" (points: FewPoints, radius: u8) {
  line = Line { points: points.map(((x, y)) => Point { x, y }), radius: radius % 24 }
  check_against_plain(line, Extent { width: 70, height: 45 })
}

test "any segment matches the plain version" (a: Point, b: Point, radius: u8) {
  check_against_plain(Line { points: [a, b], radius }, Extent { width: 40, height: 40 })
}

test "the longest segments match the plain version" {
  radius = each(u8(0), 255)
  shift = each(i16(0), 700)
  line = line_of(radius, [(-32_768 + shift, -32_768), (32_767, 32_767)])
  check_against_plain(line, Extent { width: 40, height: 40 })
}

// Compares just the tile that holds the pixel (x, y), on the largest canvas.
fn check_tile_against_plain(line: Line, x: Int, y: Int) {
  extent = Extent { width: 32_768, height: 32_768 }
  window = extent.window(x, y, x, y) else return
  patches = patches_in(line, extent, window)
  expect patches.size <= 1
  for at in 0..1024 {
    (column, row) = (x / 32 * 32 + at % 32, y / 32 * 32 + at / 32)
    expect have_pixel(patches, column, row) == plain.line_covers(line, column, row)
  }
}

test "the edges of long segments match the plain version" (seed: u32) {
  var rng = random.new(seed)
  (x, y) = (rng.below(32_768), rng.below(32_768))
  (dx, dy) = (rng.between(-32_767, 32_767) >> rng.below(12), rng.below(32_768) >> rng.below(16))
  ends = [(x - dx, y - dy), (x + dx, y + dy)].map(((a, b)) => {
    (i16(min(a, 32_767)), i16(min(b, 32_767)))
  })

  radius = rng.below(256) >> rng.below(8)
  check_tile_against_plain(line_of(u8(radius), ends), x + radius * 2 / 3, y + radius * 2 / 3)
}

test "scribbles match the plain version, in the middle and in the corners" (seed: u32) {
  var rng = random.new(seed)
  center = each(0, 16_000, 32_767)
  (step, radius) = (1 + rng.below(14), rng.below(40) >> rng.below(4))
  var x = center, y = center
  points = List.filled_by([2, 9, 64, 65, 66, 130][rng.below(6)], _ => {
    (x, y) = (min(x + rng.between(-step, step), 32_767), min(y + rng.between(-step, step), 32_767))
    (i16(x), i16(y))
  })

  check_tile_against_plain(line_of(u8(radius), points), max(x - radius, 0), max(y, 0))
}
