// Cuts a mark into pieces that each lie in one tile, and are either opaque or translucent.

import masks
import ./band { Band }
import ./grid { Extent, Place, Window, tile_size }
import ./layers { Layer, MaskPool, Paint, Slot }
import ./marks { Line, Mark, Picture, Point }
import ./pixels { Pixel, strip_size }
import ./raster { Tracer }
import ./screen
import ./stamps { Rank }

pub data Piece { column: Place, row: Place, slot: Slot, paint: Paint }

pub inline fn Piece.layer(self, rank: Rank) -> Layer { Layer { rank, slot: @slot, paint: @paint } }

pub inline fn Piece.shares_tile(self, other: Piece) -> Bool {
  (@column == other.column) & (@row == other.row)
}

// Returns the tiles that a mark might reach, or none if that's no tile of the canvas.
pub fn window_of(mark: Mark, extent: Extent) -> Window? {
  match mark {
    :stroke(line, _) | :eraser(line) => raster.window_of(line, extent)
    :sticker(corner, picture) => {
      (left, top) = (Int(corner.x), Int(corner.y))
      extent.window(left, top, left + picture.width - 1, top + picture.height - 1)
    }
  }
}

pub type Cutter {
  extent: Extent,
  paper: Pixel,
  tracer: Tracer = Tracer.new(),
  band: Band = Band {},
  // Those of the last mark that was cut, row by row. If a tile has two, the translucent one is
  // first, and they have no pixel in common.
  pub readonly pieces: List<Piece> = [],
}
  claim @band.is_blank()

pub fn Cutter.new(extent: Extent, paper: Pixel) -> Cutter { Cutter { extent, paper } }

// The window has to lie within the mark's own.
pub fn Cutter.cut(edit self, mark: Mark, window: Window, edit pool: MaskPool) {
  @pieces.clear()
  match mark {
    :stroke(line, color) => @cut_line(line, layers.paint_of(pixels.pack(color)), window, edit pool)
    // Since an eraser is just a stroke of paper, it can't affect a newer mark.
    :eraser(line) => @cut_line(line, @paper, window, edit pool)
    :sticker(corner, picture) => @cut_sticker(corner, picture, window, edit pool)
  }
}

simd fn Cutter.cut_line(edit self, line: Line, paint: Paint, window: Window, edit pool: MaskPool) {
  @tracer.start(line)
  @band.masks.grow_to(Int(window.right) - window.left + 1, grid.no_pixels)
  for row in Int(window.top)..window.bottom + 1 {
    invariant @band.is_blank()

    @tracer.trace(line, window, u16(row), edit @band)
    for column in @band.first..@band.last + 1 {
      invariant every i, mask in @band.masks {
        column <= window.left + i <= @band.last or mask == grid.no_pixels
      }

      var mask = replace(edit @band.masks[column - window.left], grid.no_pixels)
      if not @extent.has_whole_tile(column, row) {
        mask = grid.overlap(mask, @extent.pixels_in(column, row))
      }

      if grid.is_empty(mask) { continue }
      @pieces.push(Piece { column: u16(column), row: u16(row), slot: pool.add(mask), paint })
    }

    (@band.first, @band.last) = (Int.max_value(), -1)
  }
}

simd fn Cutter.cut_sticker(
  edit self,
  corner: Point,
  picture: Picture,
  window: Window,
  edit pool: MaskPool,
) {
  for row in window.top..=window.bottom {
    for column in window.left..=window.right {
      // This is the tile's corner, as a pixel of the picture.
      (left, top) = (Int(column) * tile_size - corner.x, Int(row) * tile_size - corner.y)
      inside = grid.bits_between(max(-left, 0), min(picture.width - left, tile_size) - 1)
      var opaque = grid.no_pixels, translucent = grid.no_pixels
      for y in max(-top, 0)..min(picture.height - top, tile_size) {
        var full: u32 = 0, any: u32 = 0
        for start in 0..tile_size by strip_size {
          strip = screen.strip_of(picture, left + start, top + y)
          full |= u32(masks.bitmask_x16(x => pixels.alpha_of(strip[x]) == 255)) << start
          any |= u32(masks.bitmask_x16(x => pixels.alpha_of(strip[x]) > 0)) << start
        }

        (opaque[y], translucent[y]) = (full & inside, any & ~full & inside)
      }

      on_canvas = @extent.pixels_in(column, row)
      for (mask, paint) in [
        (translucent, layers.translucent_sticker),
        (opaque, layers.opaque_sticker),
      ] {
        kept = grid.overlap(mask, on_canvas)
        if not grid.is_empty(kept) {
          @pieces.push(Piece { column, row, slot: pool.add(kept), paint })
        }
      }
    }
  }
}
