// Cuts a mark into pieces that each lie in one tile, and are either opaque or translucent.

import masks
import ./band { Band }
import ./grid { Extent, Mask, Place, Spot, Window, has, tile_size }
import ./layers { Layer, MaskPool, Paint }
import ./marks { Line, Mark, Picture, Point }
import ./pixels { Pixel, Strip, strip_size }
import ./raster { Tracer }
import ./scene { Part, Square }
import ./screen
import ./stamps { Rank }

pub data Piece { column: Place, row: Place, layer: Layer }

pub inline fn Piece.shares_tile(self, other: Piece) -> Bool {
  (@column == other.column) & (@row == other.row)
}

// Returns the tiles that a mark might reach, or none if that's no tile of the canvas.
pub fn window_of(mark: Mark, extent: Extent) -> Window? {
  claim never panics

  match mark {
    :stroke(line, _) | :eraser(line) => raster.window_of(line, extent)
    :sticker(corner, picture) => {
      (left, top) = (Int(corner.x), Int(corner.y))
      extent.window(left, top, left + picture.width - 1, top + picture.height - 1)
    }
  }
}

pub proof fn lies_in_its_window(part: Part) {
  require not part.is_empty()
  claim window_of(part.mark, part.square.extent) is some(window)
    and window.has(part.square.column, part.square.row)
}

// What's to be cut: a mark's parts in one window of a canvas.
pub spec data Job { extent: Extent, paper: Pixel, rank: Rank, mark: Mark, window: Window }

pub spec fn Job.part(self, column: Place, row: Place, is_solid: Bool) -> Part {
  Part {
    square: Square { extent: @extent, paper: @paper, column, row },
    rank: @rank,
    mark: @mark,
    is_solid,
  }
}

pub spec fn Job.has(self, part: Part) -> Bool {
  part == @part(part.square.column, part.square.row, part.is_solid)
    and @window.has(part.square.column, part.square.row)
}

// Parts are cut row by row. If a tile has two, the translucent one is first.
pub spec fn turn_of(part: Part) -> Int {
  turn_at(part.square.column, part.square.row) + Int(part.is_solid)
}

spec fn turn_at(column: Int, row: Int) -> Int { row * 2048 + column * 2 }

// Whether the pieces are the job's parts before this turn, in order, less those that are empty.
spec fn Job.is_cut_up_to(self, turn: Int, pieces: [Piece], pool: MaskPool) -> Bool {
  (every piece in pieces {
    piece.layer.part == @part(piece.column, piece.row, piece.layer.part.is_solid)
      and @window.has(piece.column, piece.row)
      and turn_of(piece.layer.part) < turn
      and pool.backs(piece.layer)
  })
    and (every j in 0..pieces.size {
      every i in 0..j {
        turn_of(pieces[i].layer.part) < turn_of(pieces[j].layer.part)
      }
    })
    and every part: Part {
      if @has(part) and turn_of(part) < turn and not part.is_empty() {
        any piece in pieces { piece.layer.part == part }
      }
    }
}

pub spec fn Job.is_cut(self, pieces: [Piece], pool: MaskPool) -> Bool {
  @is_cut_up_to(turn_at(0, 1024), pieces, pool)
}

// Whether the pool has only grown, and the pieces are in slots that weren't in use.
pub spec fn are_new(pieces: [Piece], pool: MaskPool, before: MaskPool) -> Bool {
  pool.extends(before) and every piece in pieces { not before.parts.has(piece.layer.slot) }
}

// Working space.
pub type Cutter {
  pub readonly extent: Extent,
  pub readonly paper: Pixel,
  tracer: Tracer = Tracer.new(),
  band: Band = Band {},
  // Those of the last mark that was cut.
  pub readonly pieces: List<Piece> = [],
}
  claim @band.is_blank()

pub fn Cutter.new(extent: Extent, paper: Pixel) -> Cutter { Cutter { extent, paper } }

pub fn Cutter.clear(edit self) { @pieces.clear() }

internal fn Cutter.cut(edit self, rank: Rank, mark: Mark, window: Window, edit pool: MaskPool) {
  spec job = Job { extent: old @extent, paper: old @paper, rank, mark, window }

  proved require pixels.is_opaque(@paper)
  proved require window_of(mark, @extent) is some(whole) and window.lies_in(whole)
  claim job.is_cut(@pieces, pool) and are_new(@pieces, pool, old pool)

  @pieces.clear()
  match mark {
    :stroke(line, color) =>
      @cut_line(rank, line, layers.paint_of(pixels.pack(color)), window, edit pool, proof_only(job))
    // Since an eraser is just a stroke of paper, it can't affect a newer mark.
    :eraser(line) => @cut_line(rank, line, @paper, window, edit pool, proof_only(job))
    :sticker(corner, picture) =>
      @cut_sticker(rank, corner, picture, window, edit pool, proof_only(job))
  }
}

// Whether the job's mark is this line, all in one color.
spec fn Job.is_line(self, line: Line, paint: Paint) -> Bool {
  (raster.window_of(line, @extent) is some(whole) and @window.lies_in(whole))
    and not layers.is_sticker(paint)
    and match @mark {
      :stroke(own, color) => own == line and paint == layers.paint_of(pixels.pack(color))
      :eraser(own) => own == line and paint == @paper
      :sticker(_, _) => false
    }
}

proof fn parts_of_a_line(job: Job, line: Line, paint: Paint, part: Part) {
  require job.is_line(line, paint) and job.has(part)
  claim layers.paint_for(part) == paint
  claim every spot: Spot {
    part.covers(spot)
      == (part.is_solid == layers.is_solid(paint)
        and part.square.has(spot)
        and raster.covers(line, part.square.column, part.square.row, spot))
  }
}

simd fn Cutter.cut_line(
  edit self,
  rank: Rank,
  line: Line,
  paint: Paint,
  window: Window,
  edit pool: MaskPool,
  job: ProofOnly<Job>,
) {
  proved require job.extent == @extent and job.rank == rank and job.window == window
  proved require job.is_line(line, paint) and @pieces.is_empty()
  claim job.is_cut(@pieces, pool) and are_new(@pieces, pool, old pool)

  @tracer.start(line)
  @band.masks.grow_to(Int(window.right) - window.left + 1, grid.no_pixels)
  for row in Int(window.top)..window.bottom + 1 {
    invariant job.is_cut_up_to(turn_at(0, row), @pieces, pool)

    @tracer.trace(line, window, u16(row), edit @band)
    spec traced = @band
    prove every part: Part {
      if job.has(part) and part.square.row == row and not part.is_empty() {
        traced.first <= part.square.column <= traced.last
          and part.is_solid == layers.is_solid(paint)
      }
    } by {
      parts_of_a_line(job, line, paint, part)
      prove every spot: Spot {
        if part.covers(spot) { traced.has(window, part.square.column, spot) }
      }
    }

    for column in @band.first..@band.last + 1 {
      invariant are_new(@pieces, pool, old pool)
      invariant job.is_cut_up_to(turn_at(min(column, 1024), row), @pieces, pool)

      var mask = replace(edit @band.masks[column - window.left], grid.no_pixels)
      prove every spot: Spot {
        has(mask, spot) == raster.covers(line, column, u16(row), spot)
      }

      keep_on_canvas(edit mask, @extent, u16(column), u16(row))
      spec part = job.part(u16(column), u16(row), layers.is_solid(paint))
      proof parts_of_a_line(job, line, paint, part)
      push_piece(edit @pieces, u16(column), u16(row), rank, paint, mask, edit pool, job)
    }

    (@band.first, @band.last) = (Int.max_value(), -1)
  }
}

inline fn keep_on_canvas(edit mask: Mask, extent: Extent, column: Place, row: Place) {
  claim every spot: Spot {
    has(mask, spot) == (has(old mask, spot) and extent.has(column, row, spot))
  }

  if not extent.has_whole_tile(column, row) {
    mask = grid.overlap(mask, extent.pixels_in(column, row))
  }
}

// Adds the piece whose turn it is, unless it's empty.
inline fn push_piece(
  edit pieces: List<Piece>,
  column: Place,
  row: Place,
  rank: Rank,
  paint: Paint,
  mask: Mask,
  edit pool: MaskPool,
  job: ProofOnly<Job>,
) {
  spec part = job.part(column, row, layers.is_solid(paint))

  proved require job.has(part) and rank == job.rank and paint == layers.paint_for(part)
  proved require every spot: Spot { has(mask, spot) == part.covers(spot) }
  proved require job.is_cut_up_to(turn_of(part), pieces, pool)
  claim job.is_cut_up_to(turn_of(part) + 1, pieces, pool) and pool.extends(old pool)
  claim every piece in pieces {
    (old pieces).has(piece) or not (old pool.parts).has(piece.layer.slot)
  }

  if grid.is_empty(mask) { return }
  pieces.push(Piece { column, row, layer: pool.add(rank, paint, mask, proof_only(part)) })
}

simd fn Cutter.cut_sticker(
  edit self,
  rank: Rank,
  corner: Point,
  picture: Picture,
  window: Window,
  edit pool: MaskPool,
  job: ProofOnly<Job>,
) {
  proved require job
    == Job { extent: @extent, paper: @paper, rank, mark: :sticker(corner, picture), window }
  proved require @pieces.is_empty()
  claim job.is_cut(@pieces, pool) and are_new(@pieces, pool, old pool)

  for row in Int(window.top)..window.bottom + 1 {
    invariant job.is_cut_up_to(turn_at(0, row), @pieces, pool) and are_new(@pieces, pool, old pool)

    for column in Int(window.left)..window.right + 1 {
      invariant job.is_cut_up_to(turn_at(column, row), @pieces, pool)
        and are_new(@pieces, pool, old pool)

      square = Square { extent: @extent, paper: @paper, column: u16(column), row: u16(row) }
      (translucent, opaque) = sticker_masks(corner, picture, square)
      push_piece(
        edit @pieces,
        square.column,
        square.row,
        rank,
        layers.translucent_sticker,
        translucent,
        edit pool,
        job,
      )
      push_piece(
        edit @pieces,
        square.column,
        square.row,
        rank,
        layers.opaque_sticker,
        opaque,
        edit pool,
        job,
      )
    }
  }
}

// Returns a sticker's translucent pixels in one tile, and its opaque ones.
inline fn sticker_masks(corner: Point, picture: Picture, square: Square) -> (Mask, Mask) {
  spec mark = Mark.sticker(corner, picture)

  claim every spot: Spot {
    spec is_opaque = pixels.is_opaque(square.color(mark, spot))
    has(result.0, spot) == (square.is_reached(mark, spot) and not is_opaque)
      and has(result.1, spot) == (square.is_reached(mark, spot) and is_opaque)
  }

  // This is the tile's corner, as a pixel of the picture.
  (left, top) = (Int(square.column) * tile_size - corner.x, Int(square.row) * tile_size - corner.y)
  inside = grid.bits_between(max(-left, 0), min(picture.width - left, tile_size) - 1)
  var opaque = grid.no_pixels, visible = grid.no_pixels
  for y in max(-top, 0)..min(picture.height - top, tile_size) {
    invariant every spot: Spot {
      spec alpha = pixels.alpha_of(square.sticker_color(corner, picture, spot))
      spec is_done =
        0 <= top + spot / tile_size < top + y and 0 <= left + spot % tile_size < picture.width
      has(opaque, spot) == (is_done and alpha == 255)
        and has(visible, spot) == (is_done and alpha > 0)
    }

    (full, any) = sticker_row(picture, left, top + y)
    set_row(edit opaque, y, full, inside)
    set_row(edit visible, y, any, inside)
  }

  keep_on_canvas(edit opaque, square.extent, square.column, square.row)
  keep_on_canvas(edit visible, square.extent, square.column, square.row)
  (grid.without(visible, opaque), opaque)
}

inline fn set_row(edit mask: Mask, y: masks.Lane32, bits: u32, inside: u32) {
  claim every spot: Spot {
    has(mask, spot)
      == if spot / tile_size == y {
        grid.has_bit(bits, spot % tile_size) and grid.has_bit(inside, spot % tile_size)
      } else {
        has(old mask, spot)
      }
  }

  mask[y] = bits & inside
}

// Returns which of the 32 pixels from (left, y) on are opaque, and which aren't invisible.
inline fn sticker_row(picture: Picture, left: Int, y: Int) -> (u32, u32) {
  claim every x in 0..tile_size {
    spec alpha = pixels.alpha_of(screen.pixel_of(picture, left + x, y))
    grid.has_bit(result.0, x) == (alpha == 255) and grid.has_bit(result.1, x) == (alpha > 0)
  }

  (low, high) = (screen.strip_of(picture, left, y), screen.strip_of(picture, left + strip_size, y))
  (alphas_above(low, high, 254), alphas_above(low, high, 0))
}

inline fn alphas_above(low: Strip, high: Strip, limit: u32) -> u32 {
  claim every x in 0..tile_size {
    grid.has_bit(result, x)
      == (pixels.alpha_of(if x < strip_size { low[x] } else { high[x - strip_size] }) > limit)
  }

  grid.joined(
    masks.bitmask_x16(x => pixels.alpha_of(low[x]) > limit),
    masks.bitmask_x16(x => pixels.alpha_of(high[x]) > limit),
  )
}
