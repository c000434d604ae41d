// Hands the parts of each mark to the tiles that they lie in.

import ./grid { Extent, Patch, tile_size }
import ./marks { Line, Mark }
import ./pixels { Pixel }
import ./raster
import ./stamps { Rank }
import ./tile { Layer, Tile }

pub type Canvas {
  pub readonly extent: Extent,
  paper: Pixel,
  columns: Int,
  // Row by row. A tile takes no memory until something is drawn in it.
  tiles: List<Box<Tile>?>,
}

pub fn Canvas.new(extent: Extent, paper: Pixel) -> Canvas {
  columns = extent.width.ceil_div(tile_size)
  count = columns * extent.height.ceil_div(tile_size)
  Canvas { extent, paper, columns, tiles: List.filled_by(count, _ => none) }
}

pub fn Canvas.add(edit self, rank: Rank, mark: Mark) {
  match mark {
    :stroke(line, color) => @add_line(rank, line, pixels.pack(color))
    // Since an eraser is just a stroke of paper, it can't affect a newer mark.
    :eraser(line) => @add_line(rank, line, @paper)
  }
}

fn Canvas.add_line(edit self, rank: Rank, line: Line, color: Pixel) {
  for patch in raster.line_patches(line, @extent) {
    edit place = @tiles[patch.row * @columns + patch.column]
    if place is none { place = Box.of(Tile.new(@paper)) }
    if edit place is some(tile) { tile.add_solid(Layer { rank, mask: patch.mask, color }) }
  }
}

pub fn Canvas.pixel(self, x: Int, y: Int) -> Pixel {
  require 0 <= x < @extent.width, 0 <= y < @extent.height

  tile = @tiles[y / tile_size * @columns + x / tile_size] else return @paper
  tile.shown[y % tile_size][x % tile_size]
}
