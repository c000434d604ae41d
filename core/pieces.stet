// Cuts a mark into pieces that each lie in one tile, and are either opaque or translucent.

import masks
import ./grid { Extent, Patch, tile_size }
import ./marks { Line, Mark, Picture, Point }
import ./pixels { Pixel }
import ./raster { Tracer }
import ./tile { Paint }

pub data Piece { patch: Patch, paint: Paint, is_opaque: Bool }

// A tile gets at most one piece of each kind, and those two have no pixel in common.
pub fn cut(mark: Mark, extent: Extent, paper: Pixel, edit tracer: Tracer) -> List<Piece> {
  match mark {
    :stroke(line, color) => cut_line(line, pixels.pack(color), extent, edit tracer)
    // Since an eraser is just a stroke of paper, it can't affect a newer mark.
    :eraser(line) => cut_line(line, paper, extent, edit tracer)
    :sticker(corner, picture) => cut_sticker(corner, picture, extent)
  }
}

fn cut_line(line: Line, color: Pixel, extent: Extent, edit tracer: Tracer) -> List<Piece> {
  is_opaque = pixels.alpha_of(color) == 255
  window = raster.window_of(line, extent) else return []
  var patches = List<Patch>()
  tracer.trace(line, extent, window, edit patches)
  patches.map(patch => Piece { patch, paint: :flat(color), is_opaque })
}

simd fn cut_sticker(corner: Point, picture: Picture, extent: Extent) -> List<Piece> {
  (left, right) = (max(Int(corner.x), 0), min(Int(corner.x) + picture.width, extent.width))
  (top, bottom) = (max(Int(corner.y), 0), min(Int(corner.y) + picture.height, extent.height))
  if left >= right or top >= bottom { return [] }

  var pieces = List<Piece>()
  for row in top / tile_size..bottom.ceil_div(tile_size) {
    for column in left / tile_size..right.ceil_div(tile_size) {
      (tile_left, tile_top) = (column * tile_size, row * tile_size)
      (first, end) = (max(left, tile_left), min(right, tile_left + tile_size))
      var block = [[Pixel(0); tile_size]; tile_size]
      var opaque = grid.no_pixels, translucent = grid.no_pixels
      for y in max(top - tile_top, 0)..min(bottom - tile_top, tile_size) {
        at = ((tile_top + y - corner.y) * picture.width + first - corner.x) * 4
        rgba = picture.rgba[at..at + (end - first) * 4]
        pixels.load(rgba, edit block[y][first - tile_left..end - tile_left])
        opaque[y] = masks.bitmask_x32(x => pixels.alpha_of(block[y][x]) == 255)
        translucent[y] = masks.bitmask_x32(x => pixels.alpha_of(block[y][x]) > 0) & ~opaque[y]
      }

      paint = Paint.block(Frozen.of(block))
      for (mask, is_opaque) in [(opaque, true), (translucent, false)] {
        if mask == grid.no_pixels { continue }
        pieces.push(Piece { patch: Patch { column, row, mask }, paint, is_opaque })
      }
    }
  }

  pieces
}
