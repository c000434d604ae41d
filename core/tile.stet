// One square of the canvas.
//
// Each pixel holds the color and the rank of the newest opaque mark that covers it. An opaque mark
// takes the pixels whose rank is below its own, so one that comes late slips beneath newer work.

import masks
import ./grid { Mask, tile_size }
import ./pixels { Pixel }
import ./stamps { Rank }

type PixelRow = [Pixel; tile_size]
type RankRow = [Rank; tile_size]

// The part of a mark that lies in one tile.
pub data Layer { rank: Rank, mask: Mask, color: Pixel }

pub type Tile {
  ranks: [RankRow; tile_size],
  pub readonly shown: [PixelRow; tile_size],
  // The pixels that have been painted since the last `finish`.
  changed: Mask = grid.no_pixels,
}

pub fn Tile.new(paper: Pixel) -> Tile {
  Tile {
    ranks: [[stamps.paper_rank; tile_size]; tile_size],
    shown: [[paper; tile_size]; tile_size],
  }
}

// Returns the pixels that need showing again.
pub fn Tile.finish(edit self) -> Mask { replace(edit @changed, grid.no_pixels) }

pub simd fn Tile.add_solid(edit self, layer: Layer) {
  for y, bits in layer.mask {
    if bits == 0 { continue }
    won = slip_beneath(edit @ranks[y], bits, layer.rank)
    copy_where(edit @shown[y], won, [layer.color; tile_size])
    @changed[y] |= won
  }
}

// Gives `rank` to those of the pixels in `bits` that hold an older one, and returns which they
// were.
inline fn slip_beneath(edit ranks: RankRow, bits: u32, rank: Rank) -> u32 {
  won = bits & older_than(ranks, rank)
  for x in 0..tile_size {
    ranks[x] = if grid.has_bit(won, x) { rank } else { ranks[x] }
  }

  won
}

inline fn older_than(ranks: RankRow, rank: Rank) -> u32 { masks.bitmask_x32(x => ranks[x] < rank) }

inline fn copy_where(edit row: PixelRow, bits: u32, from: PixelRow) {
  for x in 0..tile_size {
    row[x] = if grid.has_bit(bits, x) { from[x] } else { row[x] }
  }
}
