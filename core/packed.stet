// Lines as they're stored. A point usually takes one byte, since it's near the one before.

import masks
import ./marks { Line, Point }

// A step is the difference between two neighboring points, plus `bias`, modulo 2^16. `digits` has
// `depth` bytes for each step: first the lowest hex digits of every step's x and y, then the next.
pub type PackedLine { first: Point?, radius: u8, depth: Depth, digits: List<u8> }

type Depth = u8 where 1 <= it <= 4

inline fn bias(depth: Depth) -> u16 { u16(1) << (4 * depth - 1) }

pub simd fn PackedLine.new(line: Line) -> PackedLine {
  tested claim result.unpack() == line

  count = max(line.points.size - 1, 0)
  (from, to) = (line.points.first_items(count), line.points.last_items(count))
  var lanes = [u32(0); run_size], longest: u32 = 0
  each_index(count, (i, lane) => {
    // Each bit says whether two neighboring bits differ, so the highest shows what the step needs.
    step = difference(to[i], from[i])
    lanes[lane] |= step ^ (step >> 1)
  })

  for bits in lanes { longest |= bits & 0x7fff_7fff }
  depth: Depth = u8(u16.wrap(longest | (longest >> 16)).bit_width() / 4 + 1)
  var digits = List.filled(count * depth, u8(0))
  for place in 0..Int(depth) {
    edit row = digits[place * count..(place + 1) * count]
    each_index(count, (i, _) => {
      step = difference(to[i], from[i])
      x = ((step +% bias(depth)) >> (4 * place)) & 0xf
      y = (((step >> 16) +% bias(depth)) >> (4 * place)) & 0xf
      row[i] = u8(x | (y << 4))
    })
  }

  PackedLine { first: line.points.first(), radius: line.radius, depth, digits }
}

const run_size = 16

// Visits each index below `count`, some of them twice, so that the last few fill a vector too.
inline fn each_index(count: Size, visit: fn(Size, masks.Lane16)) {
  if count < run_size {
    for i in 0..count { visit(i, i) }
    return
  }

  for next in 0..count by run_size {
    start = min(next, count - run_size)
    for lane in 0..run_size { visit(start + lane, lane) }
  }
}

// Returns the step in x in the low half, and that in y in the high half.
inline fn difference(to: Point, from: Point) -> u32 {
  (a, b) = (as_word(to), as_word(from))
  ((a -% b) & 0xffff) | ((a & 0xffff_0000) -% (b & 0xffff_0000))
}

inline fn as_word(point: Point) -> u32 { u32(u16.wrap(point.x)) | (u32(u16.wrap(point.y)) << 16) }

pub simd fn PackedLine.unpack(self) -> Line {
  first = @first else return Line { points: [], radius: @radius }
  count = @digits.size / @depth
  unbiased = i16.wrap(0 -% bias(@depth))
  var points = List.filled(count + 1, Point { x: unbiased, y: unbiased })
  points[0] = first
  edit steps = points[1..]
  for place in 0..Int(@depth) {
    row = @digits[place * count..(place + 1) * count]
    for i in 0..count {
      steps[i] = Point {
        x: steps[i].x +% (i16(row[i] & 0xf) <<% (4 * place)),
        y: steps[i].y +% (i16(row[i] >> 4) <<% (4 * place)),
      }
    }
  }

  var at = first
  for edit step in steps {
    at = Point { x: at.x +% step.x, y: at.y +% step.y }
    step = at
  }

  Line { points, radius: @radius }
}
