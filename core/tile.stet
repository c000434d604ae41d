// One square of the canvas.
//
// Each pixel holds the color and the rank of the newest opaque mark, or "solid", that covers it. A
// solid takes the pixels whose rank is below its own, so one that comes late slips beneath newer
// work, with no replay.
//
// A translucent mark, or "glaze", depends on what's beneath it, so the tile keeps its glazes in
// order. A pixel shows its solid color under the glazes that are newer than its rank. When
// something beneath a glaze changes, the glazes are replayed on just those pixels.
//
// The solids are kept too, but only so that removing one can uncover the others.

import masks
import ./grid { Mask, tile_size }
import ./pixels { Pixel }
import ./stamps { Rank }

pub type PixelRow = [Pixel; tile_size]
type RankRow = [Rank; tile_size]

// One color, or one for each pixel of the tile.
pub type Paint = flat(Pixel) | block(Frozen<[PixelRow; tile_size]>)

// The part of a mark that lies in one tile.
pub data Layer { rank: Rank, mask: Mask, paint: Paint }

inline fn Layer.colors(self, y: Int) -> PixelRow {
  match @paint {
    :flat(color) => [color; tile_size]
    :block(rows) => rows.value[y]
  }
}

pub type Tile {
  ranks: [RankRow; tile_size],
  solid_colors: [PixelRow; tile_size],
  pub readonly shown: [PixelRow; tile_size],
  // In no particular order.
  solids: List<Layer> = [],
  // Oldest first.
  glazes: List<Layer> = [],
  // The pixels that have been painted since the last `finish`.
  changed: Mask = grid.no_pixels,
  // The pixels whose `shown` is wrong until `finish` replays the glazes on them.
  stale: Mask = grid.no_pixels,
}

pub fn Tile.new(paper: Pixel) -> Tile {
  blank = [[paper; tile_size]; tile_size]
  Tile { ranks: [[stamps.paper_rank; tile_size]; tile_size], solid_colors: blank, shown: blank }
}

pub simd fn Tile.add_solid(edit self, take layer: Layer) {
  claim every y in 0..tile_size {
    every x in 0..tile_size {
      if (old @ranks)[y][x] > (old layer).rank { @keeps_pixel(old self, x, y) }
    }
  }

  is_under_glaze = @has_glaze_after(layer.rank)
  grid.each_row(layer.mask, (y, bits) => {
    won = slip_beneath(edit @ranks[y], bits, layer.rank)
    if won == 0 { return }
    colors = layer.colors(y)
    copy_where(edit @solid_colors[y], won, colors)
    if is_under_glaze { @stale[y] |= won } else { copy_where(edit @shown[y], won, colors) }
    @changed[y] |= won
  })

  @solids.push(layer)
}

spec fn Tile.keeps_pixel(self, before: Tile, x: Int, y: Int) -> Bool {
  @ranks[y][x] == before.ranks[y][x]
    and @solid_colors[y][x] == before.solid_colors[y][x]
    and @shown[y][x] == before.shown[y][x]
}

pub simd fn Tile.add_glaze(edit self, take layer: Layer) {
  if @has_glaze_after(layer.rank) {
    _ = @expose(layer)
    @glazes.insert(@first_glaze_after(layer.rank), layer)
    return
  }

  grid.each_row(layer.mask, (y, bits) => {
    visible = bits & older_than(@ranks[y], layer.rank)
    blend_where(edit @shown[y], visible, layer.colors(y))
    @changed[y] |= visible
  })

  @glazes.push(layer)
}

pub fn Tile.remove_solid(edit self, rank: Rank, paper: Pixel) {
  claim every y in 0..tile_size {
    every x in 0..tile_size {
      if (old @ranks)[y][x] > rank { @keeps_pixel(old self, x, y) }
    }
  }

  position = @solids.find_last_where(solid => solid.rank == rank) else panic("it was added")
  exposed = @expose(@solids.swap_remove(position))
  if exposed != grid.no_pixels { @replay_solids(exposed, paper) }
}

pub fn Tile.remove_glaze(edit self, rank: Rank) {
  position = @glazes.find_last_where(glaze => glaze.rank == rank) else panic("it was added")
  _ = @expose(@glazes.remove(position))
}

// Marks those of a layer's pixels that no newer solid hides as stale, and returns them.
simd fn Tile.expose(edit self, layer: Layer) -> Mask {
  claim every y in 0..tile_size {
    every x in 0..tile_size {
      if grid.has_bit(result[y], x) { @ranks[y][x] <= layer.rank }
    }
  }

  var exposed = grid.no_pixels
  grid.each_row(layer.mask, (y, bits) => {
    exposed[y] = bits & masks.bitmask_x32(x => @ranks[y][x] <= layer.rank)
    @stale[y] |= exposed[y]
    @changed[y] |= exposed[y]
  })

  exposed
}

simd fn Tile.replay_solids(edit self, mask: Mask, paper: Pixel) {
  claim every y in 0..tile_size {
    every x in 0..tile_size { grid.has_bit(mask[y], x) or @keeps_pixel(old self, x, y) }
  }

  grid.each_row(mask, (y, bits) => {
    set_where(edit @ranks[y], bits, stamps.paper_rank)
    copy_where(edit @solid_colors[y], bits, [paper; tile_size])
  })

  // Any order would do. The last to arrive are mostly the newest, so this one paints the least.
  for solid in reverse @solids {
    grid.each_row(grid.overlap(mask, solid.mask), (y, bits) => {
      won = slip_beneath(edit @ranks[y], bits, solid.rank)
      if won != 0 { copy_where(edit @solid_colors[y], won, solid.colors(y)) }
    })
  }
}

// Brings `shown` up to date, and returns the pixels that need showing again.
pub fn Tile.finish(edit self) -> Mask {
  if @stale != grid.no_pixels { @replay_glazes(replace(edit @stale, grid.no_pixels)) }
  replace(edit @changed, grid.no_pixels)
}

simd fn Tile.replay_glazes(edit self, mask: Mask) {
  var oldest = Int.max_value()
  grid.each_row(mask, (y, bits) => {
    copy_where(edit @shown[y], bits, @solid_colors[y])
    oldest = min(oldest, oldest_where(@ranks[y], bits))
  })

  // The glazes before these are hidden at every pixel of the mask.
  for glaze in @glazes[@first_glaze_after(oldest)..] {
    grid.each_row(grid.overlap(mask, glaze.mask), (y, bits) => {
      blend_where(edit @shown[y], bits & older_than(@ranks[y], glaze.rank), glaze.colors(y))
    })
  }
}

fn Tile.has_glaze_after(self, rank: Rank) -> Bool {
  @glazes.last() is some(last) and last.rank > rank
}

fn Tile.first_glaze_after(self, rank: Rank) -> Size {
  @glazes.partition_point(glaze => glaze.rank <= rank)
}

// Gives `rank` to those of the pixels in `bits` that hold an older one, and returns which they
// were.
inline fn slip_beneath(edit ranks: RankRow, bits: u32, rank: Rank) -> u32 {
  claim every x in 0..tile_size {
    grid.has_bit(result, x) == (grid.has_bit(bits, x) and (old ranks)[x] < rank)
      and ranks[x] == if grid.has_bit(result, x) { rank } else { (old ranks)[x] }
  }

  won = bits & older_than(ranks, rank)
  set_where(edit ranks, won, rank)
  won
}

inline fn set_where(edit ranks: RankRow, bits: u32, rank: Rank) {
  for x in 0..tile_size {
    ranks[x] = if grid.has_bit(bits, x) { rank } else { ranks[x] }
  }
}

inline fn older_than(ranks: RankRow, rank: Rank) -> u32 { masks.bitmask_x32(x => ranks[x] < rank) }

inline fn oldest_where(ranks: RankRow, bits: u32) -> Rank {
  var oldest = Int.max_value()
  for x in 0..tile_size {
    oldest = min(oldest, if grid.has_bit(bits, x) { ranks[x] } else { Int.max_value() })
  }

  oldest
}

inline fn copy_where(edit row: PixelRow, bits: u32, from: PixelRow) {
  for x in 0..tile_size {
    row[x] = if grid.has_bit(bits, x) { from[x] } else { row[x] }
  }
}

inline fn blend_where(edit row: PixelRow, bits: u32, top: PixelRow) {
  for x in 0..tile_size {
    blended = pixels.blend(top[x], row[x])
    row[x] = if grid.has_bit(bits, x) { blended } else { row[x] }
  }
}
