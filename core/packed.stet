// Lines as they're stored, and as a link sends them. A point usually takes one byte, since it's
// near the one before.

import cursor { Cursor }
import ./marks { Line, Point }

// A step is the difference between two neighboring points, plus `bias`, modulo 2^16. `digits` has
// `depth` bytes for each step: first the lowest hex digits of every step's x and y, then the next.
pub type PackedLine { first: Point?, radius: u8, depth: Depth, digits: List<u8> }
  claim @digits.size / @depth < Size.max_items()

type Depth = u8 where 1 <= it <= 4
type DigitPlace = Int where 0 <= it < 4

inline fn bias(depth: Depth) -> u16 { u16(1) << (4 * depth - 1) }

pub simd fn PackedLine.new(line: Line) -> PackedLine {
  claim result.line() == line

  count = max(line.points.size - 1, 0)
  (from, to) = (line.points.first_items(count), line.points.last_items(count))
  depth = depth_for(from, to)
  var digits = List.filled(count * depth, u8(0))
  for place in 0..Int(depth) {
    invariant has_digits(digits, line.points, depth, place)

    write_digits(from, to, depth, place, edit digits[place * count..(place + 1) * count])
  }

  packed = PackedLine { first: line.points.first(), radius: line.radius, depth, digits }
  proof points_come_back(packed, line.points, line.points.size)
  packed
}

inline fn depth_for(from: [Point], to: [Point]) -> Depth {
  require from.size == to.size
  claim every i in 0..to.size { depth_of(edges(to[i], from[i])) <= result }

  var all: u32 = 0
  if to.size < run_size {
    for i in 0..to.size {
      invariant every k in 0..i { edges(to[k], from[k]) <= all }

      all = max(all, edges(to[i], from[i]))
    }

    return depth_of(all)
  }

  // The last run overlaps the one before, so that it fills a vector too.
  var lanes = [u32(0); run_size], done: Size = 0
  while done < to.size {
    invariant done <= to.size
    invariant every k in 0..done {
      any lane in 0..run_size { edges(to[k], from[k]) <= lanes[lane] }
    }

    start = min(done, to.size - run_size)
    spec before = lanes
    for lane in 0..run_size {
      invariant every k in 0..run_size { before[k] <= lanes[k] }
      invariant every k in start..start + lane { edges(to[k], from[k]) <= lanes[k - start] }

      lanes[lane] = max(lanes[lane], edges(to[start + lane], from[start + lane]))
    }

    done = start + run_size
  }

  for at, bits in lanes {
    invariant every lane in 0..at { lanes[lane] <= all }

    all = max(all, bits)
  }

  depth_of(all)
}

// Each bit says whether two neighboring bits of the step's x or y differ, so the highest shows how
// many digits it needs.
inline fn edges(to: Point, from: Point) -> u32 {
  step = difference(to, from)
  both = step ^ (step >> 1)
  (both | (both >> 16)) & 0x7fff
}

inline fn depth_of(bits: u32) -> Depth {
  1 + u8(bits >= 0x8) + u8(bits >= 0x80) + u8(bits >= 0x800)
}

const run_size = 16

inline fn write_digits(
  from: [Point],
  to: [Point],
  depth: Depth,
  place: DigitPlace,
  edit row: [u8],
) {
  require from.size == row.size, to.size == row.size
  claim every i in 0..row.size { row[i] == digit(to[i], from[i], depth, place) }

  if row.size < run_size {
    for i in 0..row.size { row[i] = digit(to[i], from[i], depth, place) }
    return
  }

  var done: Size = 0
  while done < row.size {
    start = min(done, row.size - run_size)
    for lane in 0..run_size {
      row[start + lane] = digit(to[start + lane], from[start + lane], depth, place)
    }

    done = start + run_size
  }
}

inline fn digit(to: Point, from: Point, depth: Depth, place: DigitPlace) -> u8 {
  step = difference(to, from)
  x = ((step +% bias(depth)) >> (4 * place)) & 0xf
  y = (((step >> 16) +% bias(depth)) >> (4 * place)) & 0xf
  u8(x | (y << 4))
}

// Returns the step in x in the low half, and that in y in the high half.
inline fn difference(to: Point, from: Point) -> u32 {
  (a, b) = (as_word(to), as_word(from))
  ((a -% b) & 0xffff) | ((a & 0xffff_0000) -% (b & 0xffff_0000))
}

inline fn as_word(point: Point) -> u32 { u32(u16.wrap(point.x)) | (u32(u16.wrap(point.y)) << 16) }

pub simd fn PackedLine.unpack(self) -> Line {
  claim result == @line()

  first = @first else return Line { points: [], radius: @radius }
  count = @digits.size / @depth
  var points = List.filled(count + 1, unbiased(@depth))
  for place in 0..Int(@depth) {
    invariant every i in 0..count { points[i + 1] == @step(i, place) }

    row = @digits[place * count..(place + 1) * count]
    for i in 0..count { points[i + 1] = with_digit(points[i + 1], row[i], place) }
  }

  var at = first
  points[0] = first
  for i in 0..count {
    invariant at == @point(first, i)

    at = moved(at, points[i + 1])
    points[i + 1] = at
  }

  Line { points, radius: @radius }
}

inline fn unbiased(depth: Depth) -> Point {
  Point { x: i16.wrap(0 -% bias(depth)), y: i16.wrap(0 -% bias(depth)) }
}

inline fn with_digit(step: Point, digits: u8, place: DigitPlace) -> Point {
  moved(step, Point { x: i16(digits & 0xf) <<% (4 * place), y: i16(digits >> 4) <<% (4 * place) })
}

inline fn moved(point: Point, step: Point) -> Point {
  Point { x: point.x +% step.x, y: point.y +% step.y }
}

pub fn PackedLine.put(self, edit out: List<u8>) {
  out.push(@radius)
  first = @first else return
  put_point(edit out, first)
  out.push(@depth)
  out.extend(@digits)
}

// Reads what `put` wrote, which has to be all that's left.
pub fn read_line(edit input: Cursor) -> Line? {
  radius = input.u8()
  if input.is_at_end() { return Line { points: [], radius } }
  first = read_point(edit input)
  depth = try Depth.of(input.u8())
  if input.remaining() % depth != 0 { return none }
  PackedLine { first, radius, depth, digits: input.bytes(input.remaining()) }.unpack()
}

pub fn put_point(edit out: List<u8>, point: Point) { out.put_le32(as_word(point)) }

pub fn read_point(edit input: Cursor) -> Point {
  Point { x: i16.wrap(input.le16()), y: i16.wrap(input.le16()) }
}

// The line that this stands for.
pub spec fn PackedLine.line(self) -> Line {
  first = @first else return Line { points: [], radius: @radius }
  Line {
    points: range_list(0, @digits.size / @depth + 1).map(i => @point(first, i)),
    radius: @radius,
  }
}

spec fn PackedLine.point(self, first: Point, i: Int) -> Point {
  if i <= 0 { first } else { moved(@point(first, i - 1), @step(i - 1, @depth)) }
}

// Step `i`, as far as its lowest few digits give it.
spec fn PackedLine.step(self, i: Int, places: Int) -> Point {
  if places <= 0 or places > 4 { return unbiased(@depth) }
  digits = @digits.get((places - 1) * (@digits.size / @depth) + i) else 0
  with_digit(@step(i, places - 1), digits, places - 1)
}

spec fn has_digits(digits: [u8], points: [Point], depth: Depth, places: Int) -> Bool {
  every place in 0..4 {
    every i in 0..points.size - 1 {
      if place < places {
        digits.get(place * (points.size - 1) + i) == digit(points[i + 1], points[i], depth, place)
      }
    }
  }
}

proof fn step_comes_back(to: Point, from: Point, depth: Depth) {
  spec one = with_digit(unbiased(depth), digit(to, from, depth, 0), 0)
  spec two = with_digit(one, digit(to, from, depth, 1), 1)
  spec three = with_digit(two, digit(to, from, depth, 2), 2)
  spec four = with_digit(three, digit(to, from, depth, 3), 3)

  require depth_of(edges(to, from)) <= depth

  claim if depth == 1 { moved(from, one) == to } by bits
  claim if depth == 2 { moved(from, two) == to } by bits
  claim if depth == 3 { moved(from, three) == to } by bits
  claim if depth == 4 { moved(from, four) == to } by bits
}

proof fn points_come_back(packed: PackedLine, points: [Point], count: Int) {
  require 0 <= count <= points.size
  require packed.digits.size == max(points.size - 1, 0) * packed.depth
  require has_digits(packed.digits, points, packed.depth, packed.depth)
  require every i in 0..points.size - 1 {
    depth_of(edges(points[i + 1], points[i])) <= packed.depth
  }

  claim every i in 0..count { packed.point(points[0], i) == points[i] }

  if count <= 1 { return }
  points_come_back(packed, points, count - 1)
  step_comes_back(points[count - 1], points[count - 2], packed.depth)
  prove packed.digits.size / packed.depth == points.size - 1
  prove moved(points[count - 2], packed.step(count - 2, packed.depth)) == points[count - 1] by {
    unfold packed.step(count - 2, packed.depth) 5
  }
}
