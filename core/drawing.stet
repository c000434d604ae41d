// One device's copy of the drawing, and the calls that doodles.stet offers on it.
//
// In this folder, a function that has a `proved require` is `internal` and not `pub`. Otherwise
// every program that imports the package would have to prove it again.

part rules

import ./areas { Area }
import ./canvas { Canvas }
import ./grid { Extent, Side }
import ./ledger { Action, Ledger, Message, Outcome, RedoNumber }
import ./marks { Color, Mark }
import ./own_marks { OwnMarks }
import ./pixels
import ./scene { Square }
import ./shelf { Shelf }
import ./tiles
import ./stamps { Author, Stamp }
import ./reader
import ./writer

pub type Paper = Color where it.alpha == 255

pub const white: Paper = Color { red: 255, green: 255, blue: 255 }

// What this device's own drawing, undoing or redoing did: the message to send to the others, and
// the areas to show again here.
pub data Change { message: Message, areas: List<Area> }

// A message has used the last time that there is. No clock gets that far, so it was damaged or
// forged.
pub data OutOfStamps {}

OutOfStamps is Shown {
  fn text(self) -> Text { "the drawing has no stamps left" }
}

pub type UndoRefusal = not_yours | no_such_mark

UndoRefusal is Shown {
  fn text(self) -> Text {
    match self {
      :not_yours => "only the author of a mark can undo it"
      :no_such_mark => "no mark has that stamp"
    }
  }
}

pub type RedoRefusal = not_yours | nothing_to_redo

RedoRefusal is Shown {
  fn text(self) -> Text {
    match self {
      :not_yours => "not yours"
      :nothing_to_redo => "nothing to redo"
    }
  }
}

// One device's copy of the drawing.
pub type Drawing {
  pub readonly author: Author,
  internal readonly ledger: Ledger,
  canvas: Canvas,
  own_marks: OwnMarks = OwnMarks.new(),
  shelf: Shelf = Shelf.new(),
  // Each stamp whose mark was undone, redone or overruled, in turn. Links look here for what has
  // changed, and at the end of the ledger's entries for what's new.
  internal readonly replaced: List<Stamp> = [],
}
  claim @own_marks.agrees_with(@ledger, @author)
  // The canvas shows exactly the ledger's marks. `pixel` and `rgba` say what that means.
  claim @canvas.is_valid() and @canvas.is_finished() and @canvas.follows(@ledger)
  claim every pub method { @has_canvas_of(old self) }
  claim every pub method except [undo] { identical(@shelf, old @shelf) }

spec fn Drawing.has_canvas_of(self, other: Drawing) -> Bool {
  @canvas.tiles.extent == other.canvas.tiles.extent
    and @canvas.tiles.paper == other.canvas.tiles.paper
}

spec fn Drawing.has_pixel(self, x: Int, y: Int) -> Bool { 0 <= x < @width() and 0 <= y < @height() }

spec fn Drawing.square_of(self, x: Int, y: Int) -> Square {
  require @has_pixel(x, y)

  @canvas.tiles.square(u16(x / grid.tile_size), u16(y / grid.tile_size))
}

// A pixel's color when the marks that count are laid on the paper, oldest first.
spec fn Drawing.painted(self, x: Int, y: Int) -> pixels.Pixel {
  require @has_pixel(x, y)

  @square_of(x, y).painted(@canvas.scene, stamps.last_rank, grid.spot_of(x, y))
}

// Whether the areas hold every pixel that has changed. They're on the canvas, and don't overlap.
internal spec fn Drawing.reports(self, found: [Area], before: Drawing) -> Bool {
  areas.are_apart(found, @canvas.tiles.extent) and every y in 0..@height() {
    every x in 0..@width() {
      @pixel(x, y) == before.pixel(x, y) or any area in found { areas.holds(area, x, y) }
    }
  }
}

// The color that a mark puts on a pixel, if it reaches it.
spec fn Drawing.ink(self, mark: Mark, x: Int, y: Int) -> pixels.Pixel? {
  require @has_pixel(x, y)

  (square, spot) = (@square_of(x, y), grid.spot_of(x, y))
  if square.is_reached(mark, spot) { square.color(mark, spot) } else { none }
}

// Whether the picture is that of `before`, with this mark laid over it.
spec fn Drawing.has_on_top(self, mark: Mark, before: Drawing) -> Bool {
  @has_canvas_of(before) and every y in 0..@height() {
    every x in 0..@width() {
      under = before.painted(x, y)
      @painted(x, y) == if @ink(mark, x, y) is some(ink) { pixels.over(ink, under) } else { under }
    }
  }
}

// Whether each pixel is as it was, wherever a mark that's newer than this stamp is opaque.
spec fn Drawing.keeps_work_after(self, stamp: Stamp, before: Drawing) -> Bool {
  every newer: Stamp {
    every y in 0..@height() {
      every x in 0..@width() {
        if newer > stamp
            and before.ledger.mark_of(newer) is some(mark)
            and @ink(mark, x, y) is some(ink)
            and pixels.is_opaque(ink) {
          @pixel(x, y) == before.pixel(x, y)
        }
      }
    }
  }
}

// Whether this is the message that counts for its stamp.
spec fn Drawing.holds(self, message: Message) -> Bool {
  @ledger.action_at(message.stamp) == message.action
}

// Every device needs the same paper, and an author that no other device has.
pub fn Drawing.new(author: Author, width: Side, height: Side, paper: Paper = white) -> Drawing {
  claim result.author == author and result.ledger.entries.is_empty()
  claim every stamp: Stamp { result.shelf.mark_of(stamp) is none }
  claim result.width() == width
    and result.height() == height
    and result.canvas.tiles.paper == pixels.pack(paper)

  canvas = Canvas.new(Extent { width, height }, pixels.pack(paper))
  Drawing { author, ledger: Ledger.new(), canvas }
}

pub fn Drawing.width(self) -> Side { @canvas.tiles.extent.width }
pub fn Drawing.height(self) -> Side { @canvas.tiles.extent.height }
pub fn Drawing.whole_area(self) -> Area { Area { x: 0, y: 0, width: @width(), height: @height() } }
internal fn Drawing.paper(self) -> Color { pixels.unpack(@canvas.tiles.paper) }

// Adds a mark by this device's author, on top of every mark that the device has received.
pub fn Drawing.draw(edit self, take mark: Mark, now: Moment) -> Change fails OutOfStamps {
  claim fails == any stamp, _ in old @ledger.entries { stamp.time == stamps.last_time }
  claim if succeeds {
    result.message.action == :draw(mark) and @ledger.has_taken([result.message], old @ledger)
  }

  claim if succeeds { @reports(result.areas, old self) }
  claim if fails { identical(self, old self) }
  claim if succeeds {
    result.message.stamp.author == @author and @holds(result.message)
  }

  claim if succeeds {
    every stamp, _ in old @ledger.entries { stamp < result.message.stamp }
  }

  // Its time is the clock's, moved forward no further than that takes.
  claim if succeeds {
    time = result.message.stamp.time
    time == max(now.ms(), 1)
      or (time > now.ms() and any stamp, _ in old @ledger.entries { time == stamp.time + 1 })
  }

  // The mark goes over the picture as it was.
  claim if succeeds { @has_on_top(mark, old self) }

  time = stamps.next_time(@ledger.latest, now) else fail OutOfStamps {}
  message = Message { stamp: Stamp { time, author: @author }, action: :draw(mark) }
  areas = @receive(message)
  proof newest_is_on_top(self, message.stamp, old mark, old self)
  Change { message, areas }
}

// Takes back one of this author's marks until it's redone. Undoing it again changes nothing.
pub fn Drawing.undo(edit self, stamp: Stamp) -> Change fails UndoRefusal {
  claim if succeeds { @ledger.mark_of(stamp) is none }
  claim if succeeds { @keeps_work_after(stamp, old self) }
  claim fails == (stamp.author != @author or not (old @ledger.entries).has(stamp))
  claim if fails { identical(self, old self) } else { @holds(result.message) }
  claim if succeeds {
    result.message == Message { stamp, action: Action.undoing((old @ledger.entries)[stamp].redos) }
  }

  claim if succeeds { @ledger.has_taken([result.message], old @ledger) }
  claim if succeeds { @reports(result.areas, old self) }
  claim every other: Stamp {
    other == stamp or @ledger.entries.get(other) == (old @ledger.entries).get(other)
  }

  // The shelf gains just the mark that's taken off, if there is one.
  claim every other: Stamp {
    @shelf.mark_of(other)
      == if succeeds and other == stamp and (old @ledger).has_mark(stamp) {
        (old @ledger).mark_of(stamp)
      } else {
        (old @shelf).mark_of(other)
      }
  }

  if stamp.author != @author { fail :not_yours }
  entry = @ledger.entries.get(stamp) else fail :no_such_mark
  message = Message { stamp, action: Action.undoing(entry.redos) }
  if entry.content is not :undo { @shelf.put(stamp, entry) }
  Change { message, areas: @receive(message) }
}

// Puts a mark back in its old place in the order. It has to be one that `undo` took off this
// drawing, since a history leaves those out.
pub fn Drawing.redo(edit self, stamp: Stamp) -> Change fails RedoRefusal {
  claim if stamp.author != @author {
    fails :not_yours
  } else if (old self).can_redo(stamp) {
    succeeds
  } else {
    fails :nothing_to_redo
  }

  claim if fails { identical(self, old self) } else { @holds(result.message) }
  claim if succeeds {
    result.message.stamp == stamp
      and result.message.action is :redo(number, mark)
      and number == (old @ledger.entries)[stamp].redos + 1
      and mark == @shelf.mark_of(stamp)
  }

  claim if succeeds { @ledger.has_taken([result.message], old @ledger) }
  claim if succeeds { @keeps_work_after(stamp, old self) }
  claim if succeeds { @reports(result.areas, old self) }

  // No other mark comes or goes, and nobody brings back another's.
  claim every other: Stamp {
    (other == stamp and other.author == @author)
      or @ledger.entries.get(other) == (old @ledger.entries).get(other)
  }

  if stamp.author != @author { fail :not_yours }
  entry = @ledger.entries.get(stamp) else fail :nothing_to_redo
  if entry.content is not :undo { fail :nothing_to_redo }
  mark = @shelf.get(stamp) else fail :nothing_to_redo
  number = RedoNumber.of(entry.redos + 1) else fail :nothing_to_redo
  message = Message { stamp, action: :redo(number, mark) }
  areas = @receive(message)
  Change { message, areas }
}

spec fn Drawing.can_redo(self, stamp: Stamp) -> Bool {
  @ledger.entries.get(stamp) is some(entry)
    and not @ledger.has_mark(stamp)
    and @shelf.mark_of(stamp) is not none
    and entry.redos < ledger.max_redos
}

// Returns this author's newest mark that hasn't been undone, which is the one for an undo button.
pub fn Drawing.newest_own_mark(self) -> Stamp? {
  claim if result is some(stamp) {
    stamp.author == @author and @ledger.mark_of(stamp) is not none
  }

  claim every stamp: Stamp {
    if stamp.author == @author and @ledger.mark_of(stamp) is not none {
      result is some(newest) and stamp <= newest
    }
  }

  @own_marks.newest()
}

// Paints a message from any device, in its place in the agreed order. Returns the areas that need
// showing again, which don't overlap.
pub fn Drawing.receive(edit self, message: Message) -> List<Area> {
  claim @keeps_work_after(message.stamp, old self)
  claim @reports(result, old self)
  claim if (old @ledger).ignores(message) { identical(self, old self) and result.is_empty() }

  // These carry the ledger's laws over to a drawing, in rules.stet.
  claim @ledger.has_taken([message], old @ledger)
  claim if (old @ledger).ignores(message) {
    identical(@ledger, old @ledger)
  } else {
    @holds(message)
  }

  claim every other: Stamp {
    other == message.stamp or @ledger.entries.get(other) == (old @ledger.entries).get(other)
  }

  outcome = record(edit @ledger, edit @own_marks, @author, message)
  if outcome is :replaced(_) | :replaced_undo { @replaced.push(message.stamp) }
  found = if outcome is :added | :replaced_undo and message.action.mark() is some(mark) {
    @canvas.add(stamps.rank_of(message.stamp), mark, @ledger)
  } else {
    stage(edit @canvas, message, outcome, proof_only(old @ledger), proof_only(@ledger))
    @canvas.finish(@ledger)
  }

  proof newer_work_stays(self, message.stamp, old self)
  proof tiles_report_pixels(self, found, old self)
  found
}

// The same as receiving each message, but it replays each tile at most once, and reports each pixel
// at most once. Use it when a connection comes back.
pub fn Drawing.receive_all(edit self, messages: [Message]) -> List<Area> {
  claim every stamp: Stamp {
    if every message in messages { message.stamp <= stamp } { @keeps_work_after(stamp, old self) }
  }

  claim @reports(result, old self)
  claim @ledger.has_taken(messages, old @ledger)
  claim if every message in messages { (old @ledger).ignores(message) } {
    identical(self, old self) and result.is_empty()
  }

  if messages is [only] { return @receive(only) }

  // The canvas takes a batch newest first.
  var order = List.filled_by(messages.size, i => i)
  order.sort_by_int(i => -stamps.rank_of(messages[i].stamp))
  spec batch = order.map(i => messages[i])
  for turn, i in order {
    invariant if batch.get(turn) is some(next) { @canvas.can_stage(stamps.rank_of(next.stamp)) }
    invariant @ledger.has_taken(batch[..turn], old @ledger)
    invariant if every message in messages { (old @ledger).ignores(message) } {
      identical(@ledger, old @ledger)
        and identical(@canvas, old @canvas)
        and identical(@own_marks, old @own_marks)
        and identical(@replaced, old @replaced)
    }

    if order.get(turn + 2) is some(later) and messages[later].action.mark() is some(mark) {
      marks.prefetch(mark)
    }

    spec before = @ledger
    outcome = record(edit @ledger, edit @own_marks, @author, messages[i])
    if outcome is :replaced(_) | :replaced_undo { @replaced.push(messages[i].stamp) }
    stage(edit @canvas, messages[i], outcome, proof_only(before), proof_only(@ledger))
    proof ledger.batches_join(old @ledger, batch[..turn], before, [messages[i]], @ledger)
  }

  prove every i in 0..messages.size { order.has(i) and batch.has(messages[i]) }

  found = @canvas.finish(@ledger)
  prove every stamp: Stamp {
    if every message in messages { message.stamp <= stamp } { @keeps_work_after(stamp, old self) }
  } by {
    newer_work_stays(self, stamp, old self)
  }

  proof tiles_report_pixels(self, found, old self)
  found
}

fn record(edit known: Ledger, edit own: OwnMarks, author: Author, message: Message) -> Outcome {
  proved require own.agrees_with(known, author)
  claim own.agrees_with(known, author) and known.has_taken([message], old known)
  claim (result is :ignored) == (old known).ignores(message)
  claim if result is :ignored {
    identical(known, old known) and identical(own, old own)
  } else {
    known.action_at(message.stamp) == message.action
  }

  claim every other: Stamp {
    other == message.stamp or known.entries.get(other) == (old known.entries).get(other)
  }

  claim is_outcome(result, message, old known, known)

  outcome = known.record(message)
  if outcome is not :ignored and message.stamp.author == author {
    own.update(message, known, proof_only(old known))
  }

  outcome
}

// Whether the outcome says how the message changed the marks that count.
spec fn is_outcome(outcome: Outcome, message: Message, before: Ledger, after: Ledger) -> Bool {
  rank = stamps.rank_of(message.stamp)
  drawn: Mark? = if message.action is :draw(mark) | :redo(_, mark) { mark } else { none }
  (every other: stamps.Rank {
    other == rank or after.mark_at(other) == before.mark_at(other)
  })
    and match outcome {
      :ignored => after.mark_at(rank) == before.mark_at(rank)
      :added | :replaced_undo => before.mark_at(rank) is none and after.mark_at(rank) == drawn
      :replaced(mark) => before.mark_at(rank) == mark and after.mark_at(rank) == drawn
    }
}

fn stage(
  edit canvas: Canvas,
  message: Message,
  outcome: Outcome,
  before: ProofOnly<Ledger>,
  after: ProofOnly<Ledger>,
) {
  proved require canvas.is_valid()
    and canvas.follows(before)
    and is_outcome(outcome, message, before, after)
  proved require canvas.can_stage(stamps.rank_of(message.stamp))
  claim canvas.is_valid() and canvas.follows(after)
  claim every older: stamps.Rank {
    if older <= stamps.rank_of(message.stamp) { canvas.can_stage(older) }
  } by {
    tiles.older_can_be_staged(canvas.tiles, older, stamps.rank_of(message.stamp))
  }

  rank = stamps.rank_of(message.stamp)
  match outcome {
    :ignored => return
    :added | :replaced_undo => {}
    :replaced(mark) => canvas.remove(rank, mark)
  }

  if message.action.mark() is some(mark) { canvas.stage(rank, mark) }
}

// Returns the messages that make up the drawing, oldest first, to save or to send again. A mark
// that was undone is left out, and its undo is kept.
pub fn Drawing.history(self) -> List<Message> {
  claim every message in result { @holds(message) }
  claim every stamp, _ in @ledger.entries {
    any message in result { message.stamp == stamp }
  }

  claim every i in 1..result.size { result[i - 1].stamp < result[i].stamp }

  @ledger.messages()
}

// Returns none if the pixel is off the canvas.
pub fn Drawing.pixel(self, x: Int, y: Int) -> Color? {
  claim never panics
  claim result == if @has_pixel(x, y) { pixels.unpack(@painted(x, y)) } else { none }

  if not (0 <= x < @width() and 0 <= y < @height()) { return none }
  proof screen_is_painted(self, x, y)
  pixels.unpack(@canvas.tiles.screen.pixel(x, y))
}

// Returns an area's pixels row by row, as bytes of red, green, blue and alpha. The alpha is always
// 255. Returns none if any of the area is off the canvas.
pub fn Drawing.rgba(self, area: Area) -> List<u8>? {
  claim (result is not none)
    == (0 <= area.x <= area.x + area.width <= @width()
      and 0 <= area.y <= area.y + area.height <= @height())
  claim if result is some(rgba) {
    rgba.size == area.width * area.height * 4 and every y in 0..area.height {
      every x in 0..area.width {
        pixels.is_stored(@painted(area.x + x, area.y + y), rgba, y * area.width * 4 + x * 4)
      }
    }
  }

  prove every y in 0..@height() {
    every x in 0..@width() { @canvas.tiles.screen.at(x, y) == @painted(x, y) }
  } by {
    screen_is_painted(self, x, y)
  }

  if areas.is_inside(area, @canvas.tiles.extent) { @canvas.tiles.screen.rgba(area) } else { none }
}
