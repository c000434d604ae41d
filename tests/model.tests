// Compares the package with the plain painter, on random histories.

import random { Rng }
import /doodles { Color, Drawing, Line, Mark, Message, Picture, Point }
import ./displays { Display }
import ./helpers { drawn, picture_of, undos_of }
import ./plain

// Four tiles, three of which the canvas's edge cuts short.
const width = 44
const height = 38
const paper: doodles.Paper = Color { red: 250, green: 240, blue: 220 }

fn any_byte(edit rng: Rng) -> u8 { u8(rng.below(256)) }

fn any_point(edit rng: Rng) -> Point {
  Point { x: i16(rng.below(width + 16) - 8), y: i16(rng.below(height + 16) - 8) }
}

fn any_line(edit rng: Rng) -> Line {
  Line {
    points: List.filled_by(1 + rng.below(3), _ => any_point(edit rng)),
    radius: u8(rng.below(12)),
  }
}

fn any_alpha(edit rng: Rng) -> u8 {
  match rng.below(8) {
    0..=3 => 255
    4 => [u8(0), 1, 254][rng.below(3)]
    else => any_byte(edit rng)
  }
}

fn any_color(edit rng: Rng) -> Color {
  Color {
    red: any_byte(edit rng),
    green: any_byte(edit rng),
    blue: any_byte(edit rng),
    alpha: any_alpha(edit rng),
  }
}

fn any_picture(edit rng: Rng) -> Picture {
  (columns, rows) = (rng.below(36), rng.below(20))
  var rgba = rng.bytes(columns * rows * 4)
  for at in 3..rgba.size by 4 { rgba[at] = any_alpha(edit rng) }
  Picture { width: u16(columns), height: u16(rows), rgba }
}

fn any_mark(edit rng: Rng) -> Mark {
  match rng.below(5) {
    0 => :eraser(any_line(edit rng))
    1 => :sticker(any_point(edit rng), any_picture(edit rng))
    else => :stroke(any_line(edit rng), any_color(edit rng))
  }
}

// Both authors make a mark at each time, and undo about a quarter of them.
fn any_history(edit rng: Rng) -> List<Message> {
  marks = List.filled_by(rng.below(20), i => drawn(1 + i / 2, u8(1 + i % 2), any_mark(edit rng)))
  marks + undos_of(marks.filter(_ => rng.chance(0.25)))
}

fn shuffled_with_repeats(messages: [Message], edit rng: Rng) -> List<Message> {
  var arrivals = messages + messages.filter(_ => rng.chance(0.3))
  rng.shuffle(edit arrivals)
  arrivals
}

test "any order of arrival, with repeats, gives the plain painter's picture" (seed: u32) {
  var rng = random.new(seed), drawing = Drawing.new(1, width, height, paper)
  history = any_history(edit rng)
  for message in shuffled_with_repeats(history, edit rng) { _ = drawing.receive(message) }
  expect picture_of(drawing) == plain.paint(history, width, height, paper)
}

test "a screen that copies only the returned areas is never stale" (seed: u32) {
  var rng = random.new(seed), drawing = Drawing.new(1, width, height, paper)
  var screen = Display.of(drawing)
  for message in shuffled_with_repeats(any_history(edit rng), edit rng) {
    areas = drawing.receive(message)
    screen.show(drawing, areas)
    expect screen.picture() == picture_of(drawing)
  }
}

test "batches of any size give the same picture, and leave no screen stale" (seed: u32) {
  var rng = random.new(seed), drawing = Drawing.new(1, width, height, paper)
  var screen = Display.of(drawing)
  history = any_history(edit rng)
  for batch in shuffled_with_repeats(history, edit rng).chunks(1 + rng.below(30)) {
    areas = drawing.receive_all(batch)
    screen.show(drawing, areas)
  }

  expect screen.picture() == picture_of(drawing)
  expect screen.picture() == plain.paint(history, width, height, paper)
}

test "each call gives exactly the plain tracker's areas and pixels" (seed: u32, is_batched: Bool) {
  var rng = random.new(seed), drawing = Drawing.new(1, width, height, paper)
  var tracker = plain.Tracker.new(width, height, paper)
  arrivals = shuffled_with_repeats(any_history(edit rng), edit rng)
  for batch in arrivals.chunks(if is_batched { 1 + rng.below(12) } else { 1 }) {
    areas = if is_batched { drawing.receive_all(batch) } else { drawing.receive(batch[0]) }
    expect areas == tracker.receive_all(batch)
    expect picture_of(drawing) == tracker.picture
  }
}

test "the newest own mark is the last of them in the history" (seed: u32) {
  var rng = random.new(seed), drawing = Drawing.new(1, 1, 1, paper)
  history = any_history(edit rng) + any_history(edit rng)
  for batch in shuffled_with_repeats(history, edit rng).chunks(1 + rng.below(3)) {
    _ = drawing.receive_all(batch)
    own = drawing.history().filter(message => message.stamp.author == 1 and message.action != :undo)
    expect drawing.newest_own_mark() == own.last()?.stamp
  }
}

test "a drawing that's rebuilt from its history carries on like the original" (seed: u32) {
  var rng = random.new(seed), original = Drawing.new(1, width, height, paper)
  history = any_history(edit rng)
  _ = original.receive_all(history.filter(_ => rng.chance(0.6)))
  var rebuilt = Drawing.new(1, width, height, paper)
  _ = rebuilt.receive_all(original.history())
  expect picture_of(rebuilt) == picture_of(original)

  mark = any_mark(edit rng)
  expect rebuilt.draw(mark, Moment.epoch()) == original.draw(mark, Moment.epoch())
  expect rebuilt.receive_all(history) == original.receive_all(history)
  expect picture_of(rebuilt) == picture_of(original)
}

test "a repeat changes nothing, and reports nothing" (seed: u32) {
  var rng = random.new(seed), drawing = Drawing.new(1, width, height, paper)
  history = any_history(edit rng)
  for message in history { _ = drawing.receive(message) }
  var before = copy drawing
  for message in shuffled_with_repeats(history, edit rng) { expect drawing.receive(message) == [] }
  expect picture_of(drawing) == picture_of(before) and drawing.history() == before.history()

  // A hidden second copy of a mark would show once the first was undone.
  for message in reverse history {
    undo = Message { ..message, action: :undo }
    expect drawing.newest_own_mark() == before.newest_own_mark()
    expect drawing.receive(undo) == before.receive(undo)
    expect picture_of(drawing) == picture_of(before)
  }
}

test "marks that share stamps give one picture in any order" (seed: u32) {
  var rng = random.new(seed)
  history = any_history(edit rng) + any_history(edit rng)
  pictures = List.filled_by(2, _ => {
    var drawing = Drawing.new(1, width, height, paper)
    for message in shuffled_with_repeats(history, edit rng) { _ = drawing.receive(message) }
    picture_of(drawing)
  })

  expect pictures[0] == pictures[1]
}

test "two people who draw at once over a bad connection end with one picture" (seed: u32) {
  var rng = random.new(seed), sent = List<Message>()
  var sides = [Drawing.new(1, width, height, paper), Drawing.new(2, width, height, paper)]
  for _ in 0..40 {
    edit side = sides[rng.below(2)]
    match rng.below(6) {
      // The clocks jump about, and often agree.
      0 | 1 => sent.push(side.draw(any_mark(edit rng), Moment.from_ms(rng.below(12))).message)
      2 => if side.newest_own_mark() is some(stamp) { sent.push(side.undo(stamp).message) }
      else => if rng.choice(sent) is some(message) { _ = side.receive(message) }
    }
  }

  expected = plain.paint(sent, width, height, paper)
  for edit side in sides {
    for message in shuffled_with_repeats(sent, edit rng) { _ = side.receive(message) }
    expect picture_of(side) == expected
  }
}

// What the author of a mark knows of it, with no thought for how messages say so.
type Standing = shown | taken_off | gone_for_good
data Made { message: Message, standing: Standing = :shown }

test "after any undos, redos and restarts, it's as if just the shown marks were drawn" (seed: u32) {
  var rng = random.new(seed), sent = List<Message>(), made = List<Made>()
  var sides = [Drawing.new(1, width, height, paper), Drawing.new(2, width, height, paper)]
  for _ in 0..150 {
    edit side = sides[rng.below(2)]
    if made.is_empty() or rng.chance(0.05) {
      message = side.draw(any_mark(edit rng), Moment.from_ms(rng.below(12))).message
      sent.push(message)
      made.push(Made { message })
    }

    edit picked = made[rng.below(made.size)]
    stamp = picked.message.stamp
    match rng.below(20) {
      0 => {
        saved = side.history()
        side = Drawing.new(side.author, width, height, paper)
        _ = side.receive_all(saved)
        for edit mark in made {
          if mark.message.stamp.author == side.author and mark.standing is :taken_off {
            mark.standing = :gone_for_good
          }
        }
      }
      1..=5 => if stamp.author == side.author {
        sent.push(side.undo(stamp).message)
        if picked.standing is :shown { picked.standing = :taken_off }
      }
      6..=14 => if stamp.author != side.author {
        expect side.redo(stamp) fails :not_yours
      } else if picked.standing is :taken_off {
        sent.push(side.redo(stamp).message)
        picked.standing = :shown
      } else {
        expect side.redo(stamp) fails :nothing_to_redo
      }
      else => _ = side.receive_all(sent.filter(_ => rng.chance(0.1)))
    }

    own = made.filter(mark => mark.message.stamp.author == side.author and mark.standing is :shown)
    expect side.newest_own_mark() == own.last()?.message.stamp
  }

  shown = made.filter(mark => mark.standing is :shown).map(mark => mark.message)
  expected = plain.paint(shown, width, height, paper)
  expect plain.paint(sent, width, height, paper) == expected
  for edit side in sides {
    for message in shuffled_with_repeats(sent, edit rng) { _ = side.receive(message) }
    expect picture_of(side) == expected
  }
}

test "adding or undoing a mark leaves alone each pixel of a newer opaque one" (seed: u32) {
  var rng = random.new(seed), drawing = Drawing.new(1, width, height, paper)
  (line, color) = (any_line(edit rng), Color { ..any_color(edit rng), alpha: 255 })
  _ = drawing.receive(drawn(1000, 1, :stroke(line, color)))
  covered = List
    .filled_by(width * height, at => (at % width, at / width))
    .filter(((x, y)) => plain.line_covers(line, x, y))
  for message in shuffled_with_repeats(any_history(edit rng), edit rng) {
    _ = drawing.receive(message)
    expect covered.all(((x, y)) => drawing.pixel(x, y) == color)
  }
}

// Enough broad marks to bury the older ones several times over, on a canvas of two low tiles.
fn deep_history(edit rng: Rng) -> List<Message> {
  List.filled_by(60 + rng.below(120), i => {
    mark = match any_mark(edit rng) {
      :stroke(line, color) => Mark.stroke(flattened(line), color)
      :eraser(line) => :eraser(flattened(line))
      :sticker(corner, picture) => :sticker(Point { x: corner.x, y: -2 }, picture)
    }

    drawn(1 + i / 2, u8(1 + i % 2), mark)
  })
}

fn flattened(line: Line) -> Line {
  Line { ..line, points: line.points.map(point => Point { x: point.x, y: point.y / 8 }) }
}

test "undoing digs up buried marks, with the plain pixels and areas" (seed: u32) {
  set_time_limit(120s)
  var rng = random.new(seed), drawing = Drawing.new(1, width, 1, paper)
  var tracker = plain.Tracker.new(width, 1, paper), arrivals = deep_history(edit rng)
  undos = undos_of(arrivals.reversed().filter(_ => rng.chance(0.9)))
  arrivals.extend(undos.first_items(rng.below(200)))

  // The marks come oldest first and their undos newest first, each moved by some way or by none.
  reach = [1, 10, 1000][rng.below(3)]
  for i in 0..arrivals.size {
    arrivals.swap(i, i + rng.below(min(reach, arrivals.size - i)))
  }

  for batch in arrivals.chunks([1, 1, 3, 25, 90][rng.below(5)]) {
    expect drawing.receive_all(batch) == tracker.receive_all(batch)
    expect picture_of(drawing) == tracker.picture
  }

  expect picture_of(drawing) == plain.paint(arrivals, width, 1, paper)
}

test "marks that replace others under a stamp are buried and dug up too" (seed: u32) {
  var rng = random.new(seed), drawing = Drawing.new(1, width, 2, paper)
  marks = shuffled_with_repeats(deep_history(edit rng) + deep_history(edit rng), edit rng)
  undos = undos_of(marks.filter(mark => mark.stamp.time > 12))
  for messages in [marks, undos] {
    for batch in messages.chunks([1, 30, 500][rng.below(3)]) { _ = drawing.receive_all(batch) }
    expect picture_of(drawing) == plain.paint(drawing.history(), width, 2, paper)
  }
}
