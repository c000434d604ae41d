// Remembers the messages that have arrived, and decides which of them count.

import bytes { Bytes }
import parallel
import ./album { Album }
import ./marks { Color, Mark, Picture, Point }
import ./packed { PackedLine }
import ./stamps { Rank, Stamp, Time }

// How many times a mark has been redone. Only a forger gets near the limit, which is what seven
// bytes hold.
pub type Redos = Int where 0 <= it <= max_redos
pub type RedoNumber = Int where 1 <= it <= max_redos

pub const max_redos = (1 << 56) - 1

// A mark's actions all carry its stamp, and go `draw`, `undo`, `redo(1, _)`, `undo_redo(1)`,
// `redo(2, _)` and so on. The ledger keeps the last, so an earlier one can't return by arriving
// late. A redo brings the mark along, since the other side dropped it at the undo.
pub type Action = draw(Mark) | undo | redo(RedoNumber, Mark) | undo_redo(RedoNumber)

internal inline fn Action.showing(take mark: Mark, redos: Redos) -> Action {
  if redos == 0 { :draw(mark) } else { :redo(redos, mark) }
}

internal fn Action.undoing(redos: Redos) -> Action {
  if redos == 0 { :undo } else { :undo_redo(redos) }
}

// Returns none for an undo.
pub fn Action.mark(self) -> read Mark? {
  match self {
    :draw(mark) | :redo(_, mark) => mark
    :undo | :undo_redo(_) => none
  }
}

internal fn Action.redos(self) -> Redos {
  match self {
    :draw(_) | :undo => 0
    :redo(number, _) | :undo_redo(number) => number
  }
}

// What one device tells another.
pub data Message { stamp: Stamp, action: Action }

pub Message is Bytes

// An action as it's stored.
pub data Entry { content: Content, redos: Redos }

pub type Content =
  | stroke(PackedLine, Color)
  | eraser(PackedLine)
  | sticker(Point, Frozen<Picture>)
  | undo

pub fn Entry.new(action: Action, edit album: Album) -> Entry {
  claim result.action() == action

  content: Content = match action.mark() {
    some(:stroke(line, color)) => :stroke(PackedLine.new(line), color)
    some(:eraser(line)) => :eraser(PackedLine.new(line))
    some(:sticker(corner, picture)) => :sticker(corner, album.share(picture))
    none => :undo
  }

  Entry { content, redos: action.redos() }
}

pub spec fn Entry.action(self) -> Action {
  match @content {
    :stroke(packed, color) => Action.showing(:stroke(packed.line(), color), @redos)
    :eraser(packed) => Action.showing(:eraser(packed.line()), @redos)
    :sticker(corner, picture) => Action.showing(:sticker(corner, picture.value), @redos)
    :undo => Action.undoing(@redos)
  }
}

pub fn Entry.unpack(self) -> Action {
  claim result == @action()

  match @content {
    :stroke(line, color) => Action.showing(:stroke(line.unpack(), color), @redos)
    :eraser(line) => Action.showing(:eraser(line.unpack()), @redos)
    :sticker(corner, picture) => Action.showing(:sticker(corner, picture.value), @redos)
    :undo => Action.undoing(@redos)
  }
}

pub type Ledger {
  pub readonly entries: Map<Stamp, Entry>,
  pub readonly latest: Time?,
  album: Album,
}
  claim every stamp, _ in @entries { @latest is some(time) and stamp.time <= time }
  claim if @latest is some(time) {
    any stamp, _ in @entries { stamp.time == time }
  }

// What a message did to the ledger. `replaced` holds the mark that no longer counts.
pub type Outcome = ignored | added | replaced(Mark) | replaced_undo

pub fn Ledger.new() -> Ledger { Ledger { entries: Map(), latest: none, album: Album.new() } }

// The action that counts for a stamp.
pub spec fn Ledger.action_at(self, stamp: Stamp) -> Action? { @entries.get(stamp)?.action() }

// The mark that counts for a stamp.
pub spec fn Ledger.mark_of(self, stamp: Stamp) -> Mark? {
  if @action_at(stamp) is some(:draw(mark) | :redo(_, mark)) { mark } else { none }
}

// The mark that counts for a rank.
pub spec fn Ledger.mark_at(self, rank: Rank) -> Mark? {
  if rank >= 256 { @mark_of(stamps.stamp_of(rank)) } else { none }
}

pub spec fn Ledger.has_mark(self, stamp: Stamp) -> Bool {
  @entries.get(stamp) is some(entry) and entry.content is not :undo
}

pub spec fn Ledger.ignores(self, message: Message) -> Bool {
  @action_at(message.stamp) is some(known) and not overrules(message.action, known)
}

// Whether this is what `before` becomes on getting these messages. For each stamp, the action that
// counts is the one that overrules the rest. Nothing here depends on their order, or on repeats.
pub spec fn Ledger.has_taken(self, messages: [Message], before: Ledger) -> Bool {
  (every message in messages { @ignores(message) }) and every stamp: Stamp {
    @action_at(stamp) == before.action_at(stamp) or any message in messages {
      message.stamp == stamp and @action_at(stamp) == message.action and not before.ignores(message)
    }
  }
}

pub fn Ledger.record(edit self, message: Message) -> Outcome {
  spec known = (old self).action_at(message.stamp)

  claim (result is :ignored) == (old self).ignores(message)
  claim if result is :ignored {
    identical(self, old self)
  } else {
    @action_at(message.stamp) == message.action
  }

  claim if result is :replaced(mark) { (old self).mark_of(message.stamp) == mark }
  claim if result is :replaced_undo { known is some(:undo | :undo_redo(_)) }
  claim (result is :added) == (known is none)
  claim every other: Stamp {
    other == message.stamp or @entries.get(other) == (old @entries).get(other)
  }

  if edit @entries.get(message.stamp) is some(entry) {
    action = entry.unpack()
    if not overrules(message.action, action) { return :ignored }
    if action.mark() is some(:sticker(_, picture)) { @album.release(picture) }
    entry = Entry.new(message.action, edit @album)
    return match take action {
      :draw(mark) | :redo(_, mark) => :replaced(mark)
      :undo | :undo_redo(_) => :replaced_undo
    }
  }

  @entries[message.stamp] = Entry.new(message.action, edit @album)
  @latest = max(message.stamp.time, @latest else message.stamp.time)
  :added
}

// Returns the messages that count, oldest first.
pub fn Ledger.messages(self) -> List<Message> {
  claim every message in result { @action_at(message.stamp) == message.action }
  claim every stamp, _ in @entries {
    any message in result { message.stamp == stamp }
  }

  claim every i in 1..result.size { result[i - 1].stamp < result[i].stamp }

  var order = List.filled_by(@entries.size, i => i)
  order.sort_by_int(i => stamps.rank_of(@entries.key_at(i)))
  if order.size < 2048 { return order.map(i => @message_at(i)) }
  parallel.map(order, i => @message_at(i))
}

fn Ledger.message_at(self, position: Int) -> Message {
  Message { stamp: @entries.key_at(position), action: @entries.value_at(position).unpack() }
}

// Decides between two actions with the same stamp. The one with more redos wins, and after that an
// undo beats any mark. Two different marks can share a stamp if a device is restored from an old
// backup. Keeping whichever came first would leave the two sides with different pictures for good,
// so the choice depends only on the marks.
pub fn overrules(action: Action, known: Action) -> Bool {
  if action.redos() != known.redos() { return action.redos() > known.redos() }
  known_mark = known.mark() else return false
  mark = action.mark() else return true
  marks.sorts_before(known_mark, mark)
}

// `overrules` is a strict total order, which is why the ledger ends the same in any order of
// arrival.
pub proof fn actions_are_comparable(a: Action, b: Action) {
  claim overrules(a, b) or overrules(b, a) or a == b
  claim not (overrules(a, b) and overrules(b, a))
}

pub proof fn overruling_is_transitive(a: Action, b: Action, c: Action) {
  claim if overrules(a, b) and overrules(b, c) { overrules(a, c) }
}

// Getting two batches in turn is the same as getting them as one.
pub proof fn batches_join(
  start: Ledger,
  first: [Message],
  middle: Ledger,
  second: [Message],
  end: Ledger,
) {
  require middle.has_taken(first, start) and end.has_taken(second, middle)
  claim end.has_taken(first + second, start)

  prove every message in first { end.ignores(message) } by {
    stays_ignored(middle, second, end, message)
  }
}

// A repeat is ignored, whatever has come since the original.
pub proof fn stays_ignored(before: Ledger, others: [Message], after: Ledger, message: Message) {
  require before.ignores(message) and after.has_taken(others, before)
  claim after.ignores(message)

  if before.action_at(message.stamp) is some(known)
      and after.action_at(message.stamp) is some(now) {
    overruling_is_transitive(message.action, now, known)
  }
}

// The same messages give the same ledger, in any order and however often each comes.
pub proof fn order_is_ignored(
  start: Ledger,
  mine: [Message],
  one: Ledger,
  yours: [Message],
  other: Ledger,
) {
  require one.has_taken(mine, start) and other.has_taken(yours, start)
  require every message in mine { yours.has(message) }
  require every message in yours { mine.has(message) }
  claim every stamp: Stamp { one.action_at(stamp) == other.action_at(stamp) } by {
    if one.action_at(stamp) is some(a) and other.action_at(stamp) is some(b) {
      actions_are_comparable(a, b)
    }
  }
}
