// Random histories that bury marks deeply and then undo them, with clashing stamps.

import doodles { Color, Drawing, Line, Mark, Message, Picture, Point, Stamp }
import random { Rng }

fn any_alpha(edit rng: Rng) -> u8 { [u8(255), 255, 255, 255, 0, 60, 60, 254][rng.below(8)] }

fn any_mark(edit rng: Rng, drawing: Drawing, max_radius: Int) -> Mark {
  var x = rng.between(-20, drawing.width() + 9), y = rng.between(-20, drawing.height() + 9)
  if rng.below(8) == 0 {
    (width, height) = (rng.below(70), rng.below(70))
    var rgba = rng.bytes(width * height * 4)
    is_opaque = rng.chance(0.5)
    for at in 3..rgba.size by 4 {
      rgba[at] = if is_opaque { 255 } else { any_alpha(edit rng) }
    }

    return :sticker(
      Point { x: i16(x), y: i16(y) },
      Picture { width: u16(width), height: u16(height), rgba },
    )
  }

  step = [3, 9, 12, 90][rng.below(4)]
  count = rng.below(140) >> rng.below(7)
  points = List.filled_by(count, _ => {
    (x, y) = (x + rng.between(-step, step), y + rng.between(-step, step))
    Point { x: i16(x), y: i16(y) }
  })

  line = Line { points, radius: u8(rng.below(max_radius + 1)) }
  if rng.below(8) == 0 { return :eraser(line) }
  :stroke(line, Color {
    red: u8(rng.below(3) * 99),
    green: 200,
    blue: 7,
    alpha: any_alpha(edit rng),
  })
}

// Wide translucent strokes, and now and then any other mark.
fn mostly_glaze(edit rng: Rng, drawing: Drawing, max_radius: Int) -> Mark {
  if rng.chance(0.02) { return any_mark(edit rng, drawing, max_radius) }
  place = Point { x: i16(rng.below(drawing.width())), y: i16(rng.below(drawing.height())) }
  [red, green, blue] = rng.bytes(3) else panic("that's three bytes")
  color = Color { red, green, blue, alpha: u8(rng.below(255)) }
  :stroke(Line { points: [place], radius: u8(rng.below(40)) }, color)
}

// Some of the marks so far are redone, and the newest of those are then undone again.
fn any_redos(edit rng: Rng, earlier: [Message], number: doodles.RedoNumber) -> List<Message> {
  var redos = List<Message>()
  for message in earlier {
    if message.action is :draw(mark) and rng.chance(0.4) {
      redos.push(Message { stamp: message.stamp, action: :redo(number, mark) })
    }
  }

  undone = redos.last_items(rng.below(redos.size + 1)).reversed()
  redos + undone.map(redo => Message { stamp: redo.stamp, action: :undo_redo(number) })
}

// Marks and undos come in waves, and then each is moved by some way or by none.
fn any_arrivals(
  edit rng: Rng,
  drawing: Drawing,
  has_redos: Bool,
  is_glazed: Bool,
) -> List<Message> {
  max_radius = [2, 12, 40, 255][rng.below(4)]
  var arrivals = List<Message>(), standing = List<Stamp>(), time = 1
  for wave in 1..=3 {
    for _ in 0..rng.below(if is_glazed { 1200 } else { 150 }) {
      time += Int(rng.chance(0.9))
      stamp = Stamp { time, author: u8(1 + rng.below(2)) }
      standing.push(stamp)
      mark = if is_glazed {
        mostly_glaze(edit rng, drawing, max_radius)
      } else {
        any_mark(edit rng, drawing, max_radius)
      }

      arrivals.push(Message { stamp, action: :draw(mark) })
    }

    for stamp in reverse standing.split_off(rng.below(standing.size + 1)) {
      if rng.chance(0.95) { arrivals.push(Message { stamp, action: :undo }) }
    }

    if has_redos { arrivals.append(any_redos(edit rng, arrivals, wave)) }
  }

  arrivals.append(arrivals.filter(_ => rng.chance(0.1)))
  reach = [1, 8, 60, 10_000][rng.below(4)]
  for i in 0..arrivals.size {
    arrivals.swap(i, i + rng.below(min(reach, arrivals.size - i)))
  }

  arrivals
}

// Returns a history as it arrives, in batches of every size.
pub fn any_batches(
  edit rng: Rng,
  drawing: Drawing,
  has_redos: Bool = false,
  is_glazed: Bool = false,
) -> List<List<Message>> {
  arrivals = any_arrivals(edit rng, drawing, has_redos, is_glazed)
  largest = [1, 4, 40, 600][rng.below(4)]
  var rest = arrivals[..], batches = List<List<Message>>()
  while not rest.is_empty() {
    batch = rest.first_items(1 + rng.below(largest) * rng.below(2))
    rest = rest[batch.size..]
    batches.push(batch)
  }

  batches
}
