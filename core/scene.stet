// What the picture should be. The spec functions are only for proofs, so they're written to be
// plain and not fast.

import ./grid { Extent, Mask, Place, Spot, has }
import ./marks { Mark, Picture, Point }
import ./pixels { Pixel, is_opaque, over }
import ./raster
import ./screen
import ./stamps { Rank }

// The marks that count.
pub type Scene = SpecMap<Rank, Mark>

// Where a tile is.
pub data Square { extent: Extent, paper: Pixel, column: Place, row: Place }

pub inline fn Square.left(self) -> i32 { i32(@column) * grid.tile_size }
pub inline fn Square.top(self) -> i32 { i32(@row) * grid.tile_size }

// A pixel's color, once the marks up to this rank have been laid on the paper, oldest first.
pub spec fn Square.painted(self, scene: Scene, rank: Int, spot: Spot) -> Pixel {
  if rank <= stamps.paper_rank { return @paper }
  under = @painted(scene, rank - 1, spot)
  if scene.get(rank) is some(mark) and @is_reached(mark, spot) {
    over(@color(mark, spot), under)
  } else {
    under
  }
}

// Whether the pixel is on the canvas.
pub spec fn Square.has(self, spot: Spot) -> Bool { @extent.has(@column, @row, spot) }

// Whether the mark puts a color on the pixel.
pub spec fn Square.is_reached(self, mark: Mark, spot: Spot) -> Bool {
  opaque

  claim if result { @has(spot) }

  @has(spot) and match mark {
    :stroke(line, _) | :eraser(line) => {
      raster.window_of(line, @extent) is some(window)
        and window.has(@column, @row)
        and raster.covers(line, @column, @row, spot)
    }
    :sticker(corner, picture) => {
      0 <= grid.x_of(@column, spot) - corner.x < picture.width
        and 0 <= grid.y_of(@row, spot) - corner.y < picture.height
        and pixels.alpha_of(@sticker_color(corner, picture, spot)) > 0
    }
  }
}

// The color that it puts there.
pub spec fn Square.color(self, mark: Mark, spot: Spot) -> Pixel {
  opaque

  match mark {
    :stroke(_, color) => if color.alpha == 0 { 0 } else { pixels.pack(color) }
    :eraser(_) => @paper
    :sticker(corner, picture) => @sticker_color(corner, picture, spot)
  }
}

pub spec fn Square.sticker_color(self, corner: Point, picture: Picture, spot: Spot) -> Pixel {
  screen.pixel_of(picture, grid.x_of(@column, spot) - corner.x, grid.y_of(@row, spot) - corner.y)
}

// A mark's opaque pixels in one tile, or else its translucent ones.
pub data Part { square: Square, rank: Rank, mark: Mark, is_solid: Bool }

pub spec fn Part.covers(self, spot: Spot) -> Bool {
  @square.is_reached(@mark, spot) and is_opaque(@color(spot)) == @is_solid
}

pub spec fn Part.color(self, spot: Spot) -> Pixel { @square.color(@mark, spot) }

pub spec fn Part.is_empty(self) -> Bool {
  opaque

  every spot: Spot { not @covers(spot) }
}

pub spec fn Part.has_mask(self, mask: Mask) -> Bool {
  opaque

  every spot: Spot { has(mask, spot) == @covers(spot) }
}

// Whether the part is one of this tile's, of a mark in the scene.
pub spec fn Part.counts(self, scene: Scene, square: Square) -> Bool {
  @square == square and scene.get(@rank) == @mark and not @is_empty()
}

// From a rank at which two scenes agree on a pixel, only the newer marks matter.
pub proof fn same_marks_paint_alike(
  square: Square,
  a: Scene,
  b: Scene,
  low: Rank,
  high: Rank,
  spot: Spot,
) {
  require low <= high and square.painted(a, low, spot) == square.painted(b, low, spot)
  require every rank: Rank {
    if low < rank <= high { a.get(rank) == b.get(rank) }
  }

  decreases high
  claim square.painted(a, high, spot) == square.painted(b, high, spot)

  if high > low { same_marks_paint_alike(square, a, b, low, high - 1, spot) }
}

pub proof fn no_marks_paint_nothing(
  square: Square,
  scene: Scene,
  low: Rank,
  high: Rank,
  spot: Spot,
) {
  require low <= high and every rank: Rank {
    if low < rank { not scene.has(rank) }
  }

  decreases high
  claim square.painted(scene, high, spot) == square.painted(scene, low, spot)

  if high > low { no_marks_paint_nothing(square, scene, low, high - 1, spot) }
}
