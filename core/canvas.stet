// Hands the parts of each mark to the tiles that they lie in.

import ./areas { Area }
import ./grid { Extent, Patch, tile_size }
import ./marks { Mark }
import ./pieces
import ./pixels { Pixel }
import ./raster { Tracer }
import ./stamps { Rank }
import ./tile { Layer, Tile }

pub type Canvas {
  pub readonly extent: Extent,
  paper: Pixel,
  columns: Int,
  // Row by row. A tile takes no memory until something is drawn in it.
  tiles: List<Box<Tile>?>,
  // The tiles that marks have reached since the last `finish`.
  touched: Set<Int> = Set(),
  tracer: Tracer = Tracer.new(),
}

pub fn Canvas.new(extent: Extent, paper: Pixel) -> Canvas {
  columns = extent.width.ceil_div(tile_size)
  count = columns * extent.height.ceil_div(tile_size)
  Canvas { extent, paper, columns, tiles: List.filled_by(count, _ => none) }
}

pub fn Canvas.add(edit self, rank: Rank, mark: Mark) {
  for piece in pieces.cut(mark, @extent, @paper, edit @tracer) {
    @edit_tile(piece.patch, (edit tile) => {
      layer = Layer { rank, mask: piece.patch.mask, paint: piece.paint }
      if piece.is_opaque { tile.add_solid(layer) } else { tile.add_glaze(layer) }
    })
  }
}

// Takes out a mark that was added with this rank.
pub fn Canvas.remove(edit self, rank: Rank, mark: Mark) {
  paper = @paper
  for piece in pieces.cut(mark, @extent, paper, edit @tracer) {
    @edit_tile(piece.patch, (edit tile) => {
      if piece.is_opaque { tile.remove_solid(rank, paper) } else { tile.remove_glaze(rank) }
    })
  }
}

// Changes the tile that a patch lies in, which is made if this is its first mark.
fn Canvas.edit_tile(edit self, patch: Patch, change: fn(edit Tile)) {
  index = patch.row * @columns + patch.column
  @touched.add(index)
  if @tiles[index] is none { @tiles[index] = Box.of(Tile.new(@paper)) }
  if edit @tiles[index] is some(tile) { change(edit tile) }
}

// Returns the areas that need showing again, which don't overlap.
pub fn Canvas.finish(edit self) -> List<Area> {
  claim @is_finished()
  claim if (old self).is_finished() { identical(self, old self) and result.is_empty() }

  if @touched.is_empty() { return [] }
  var changed = List<Area>()
  for index in replace(edit @touched, Set()).keys().sorted() {
    edit tile = @tiles[index] else panic("a tile is made when it's first touched")
    (left, top) = (index % @columns * tile_size, index / @columns * tile_size)
    if areas.around(tile.finish(), left, top) is some(area) {
      areas.push_joined(edit changed, area)
    }
  }

  changed
}

pub spec fn Canvas.is_finished(self) -> Bool { @touched.is_empty() }

pub fn Canvas.pixel(self, x: Int, y: Int) -> Pixel {
  require 0 <= x < @extent.width, 0 <= y < @extent.height

  tile = @tiles[y / tile_size * @columns + x / tile_size] else return @paper
  tile.shown[y % tile_size][x % tile_size]
}

// Returns an area's pixels row by row, as four bytes each.
pub fn Canvas.rgba(self, area: Area) -> List<u8> {
  require areas.is_inside(area, @extent)

  var out = List.filled(area.width * area.height * 4, u8(0)), at = 0
  blank = [@paper; tile_size]
  right = area.x + area.width
  for y in area.y..area.y + area.height {
    var x = area.x
    while x < right {
      start = x % tile_size
      count = min(tile_size - start, right - x)
      row = if @tiles[y / tile_size * @columns + x / tile_size] is some(tile) {
        tile.shown[y % tile_size][..]
      } else {
        blank[..]
      }

      pixels.store(row[start..start + count], edit out[at..at + count * 4])
      x += count
      at += count * 4
    }
  }

  out
}
