// Remembers the messages that have arrived, and decides which of them count.

import bytes { Bytes }
import parallel
import ./album { Album }
import ./marks { Color, Mark, Picture, Point }
import ./packed { PackedLine }
import ./stamps { Rank, Stamp, Time }

// How many times a mark has been redone. Only a forger gets near the limit, which is what seven
// bytes hold.
pub type Redos = Int where 0 <= it <= max_redos
pub type RedoNumber = Int where 1 <= it <= max_redos

pub const max_redos = (1 << 56) - 1

// An undo carries the stamp of the mark that it takes back. It stays in the ledger in that mark's
// place, so the mark can't return by arriving later.
pub type Action = draw(Mark) | undo

// What one device tells another.
pub data Message { stamp: Stamp, action: Action }

pub Message is Bytes

// An action as it's stored.
pub type Entry =
  | stroke(PackedLine, Color)
  | eraser(PackedLine)
  | sticker(Point, Frozen<Picture>)
  | undo

pub fn Entry.new(action: Action, edit album: Album) -> Entry {
  claim result.action() == action

  match action {
    :draw(:stroke(line, color)) => :stroke(PackedLine.new(line), color)
    :draw(:eraser(line)) => :eraser(PackedLine.new(line))
    :draw(:sticker(corner, picture)) => :sticker(corner, album.share(picture))
    :undo => :undo
  }
}

spec fn Entry.action(self) -> Action {
  match self {
    :stroke(packed, color) => :draw(:stroke(packed.line(), color))
    :eraser(packed) => :draw(:eraser(packed.line()))
    :sticker(corner, picture) => :draw(:sticker(corner, picture.value))
    :undo => :undo
  }
}

pub fn Entry.unpack(self) -> Action {
  claim result == @action()

  match self {
    :stroke(line, color) => :draw(:stroke(line.unpack(), color))
    :eraser(line) => :draw(:eraser(line.unpack()))
    :sticker(corner, picture) => :draw(:sticker(corner, picture.value))
    :undo => :undo
  }
}

pub type Ledger {
  pub readonly entries: Map<Stamp, Entry>,
  pub readonly latest: Time?,
  album: Album,
}
  claim every stamp, _ in @entries { @latest is some(time) and stamp.time <= time }
  claim if @latest is some(time) {
    any stamp, _ in @entries { stamp.time == time }
  }

// What a message did to the ledger. `replaced` holds the mark that no longer counts.
pub type Outcome = ignored | added | replaced(Mark)

pub fn Ledger.new() -> Ledger { Ledger { entries: Map(), latest: none, album: Album.new() } }

// The action that counts for a stamp.
pub spec fn Ledger.action_at(self, stamp: Stamp) -> Action? { @entries.get(stamp)?.action() }

// The mark that counts for a rank.
pub spec fn Ledger.mark_at(self, rank: Rank) -> Mark? {
  if rank >= 256 and @action_at(stamps.stamp_of(rank)) is some(:draw(mark)) { mark } else { none }
}

pub spec fn Ledger.has_mark(self, stamp: Stamp) -> Bool {
  @entries.get(stamp) is some(entry) and entry is not :undo
}

pub spec fn Ledger.ignores(self, message: Message) -> Bool {
  @action_at(message.stamp) is some(known) and not overrules(message.action, known)
}

// Whether this is what `before` becomes on getting these messages. For each stamp, the action that
// counts is the one that overrules the rest. Nothing here depends on their order, or on repeats.
pub spec fn Ledger.has_taken(self, messages: [Message], before: Ledger) -> Bool {
  (every message in messages { @ignores(message) }) and every stamp: Stamp {
    @action_at(stamp) == before.action_at(stamp) or any message in messages {
      message.stamp == stamp and @action_at(stamp) == message.action and not before.ignores(message)
    }
  }
}

pub fn Ledger.record(edit self, message: Message) -> Outcome {
  spec known = (old self).action_at(message.stamp)

  claim (result is :ignored) == (old self).ignores(message)
  claim if result is :ignored {
    identical(self, old self)
  } else {
    @action_at(message.stamp) == message.action
  }

  claim if result is :replaced(mark) { known is some(:draw(before)) and before == mark }
  claim (result is :added) == (known is none)
  claim every other: Stamp {
    other == message.stamp or @entries.get(other) == (old @entries).get(other)
  }

  if edit @entries.get(message.stamp) is some(entry) {
    action = entry.unpack()
    if not overrules(message.action, action) { return :ignored }
    :draw(mark) = action else panic("nothing overrules an undo")
    if mark is :sticker(_, picture) { @album.release(picture) }
    entry = Entry.new(message.action, edit @album)
    return :replaced(mark)
  }

  @entries[message.stamp] = Entry.new(message.action, edit @album)
  @latest = max(message.stamp.time, @latest else message.stamp.time)
  :added
}

// Returns the messages that count, oldest first.
pub fn Ledger.messages(self) -> List<Message> {
  claim every message in result { @action_at(message.stamp) == message.action }
  claim every stamp, _ in @entries {
    any message in result { message.stamp == stamp }
  }

  claim every i in 1..result.size { result[i - 1].stamp < result[i].stamp }

  var order = List.filled_by(@entries.size, i => i)
  order.sort_by_int(i => stamps.rank_of(@entries.key_at(i)))
  if order.size < 2048 { return order.map(i => @message_at(i)) }
  parallel.map(order, i => @message_at(i))
}

fn Ledger.message_at(self, position: Int) -> Message {
  Message { stamp: @entries.key_at(position), action: @entries.value_at(position).unpack() }
}

// Decides between two actions with the same stamp. An undo beats any mark. Two different marks can
// share one if a device is restored from an old backup. Keeping whichever came first would leave
// the two sides with different pictures for good, so the choice depends only on the marks.
pub fn overrules(action: Action, known: Action) -> Bool {
  match (action, known) {
    (:draw(mark), :draw(known_mark)) => marks.sorts_before(known_mark, mark)
    (:undo, :draw(_)) => true
    (_, :undo) => false
  }
}

// `overrules` is a strict total order, which is why the ledger ends the same in any order of
// arrival.
pub proof fn actions_are_comparable(a: Action, b: Action) {
  claim overrules(a, b) or overrules(b, a) or a == b
  claim not (overrules(a, b) and overrules(b, a))
}

pub proof fn overruling_is_transitive(a: Action, b: Action, c: Action) {
  claim if overrules(a, b) and overrules(b, c) { overrules(a, c) }
}

// Getting two batches in turn is the same as getting them as one.
pub proof fn batches_join(
  start: Ledger,
  first: [Message],
  middle: Ledger,
  second: [Message],
  end: Ledger,
) {
  require middle.has_taken(first, start) and end.has_taken(second, middle)
  claim end.has_taken(first + second, start)

  prove every message in first { end.ignores(message) } by {
    stays_ignored(middle, second, end, message)
  }
}

// A repeat is ignored, whatever has come since the original.
pub proof fn stays_ignored(before: Ledger, others: [Message], after: Ledger, message: Message) {
  require before.ignores(message) and after.has_taken(others, before)
  claim after.ignores(message)

  if before.action_at(message.stamp) is some(known)
      and after.action_at(message.stamp) is some(now) {
    overruling_is_transitive(message.action, now, known)
  }
}

// The same messages give the same ledger, in any order and however often each comes.
pub proof fn order_is_ignored(
  start: Ledger,
  mine: [Message],
  one: Ledger,
  yours: [Message],
  other: Ledger,
) {
  require one.has_taken(mine, start) and other.has_taken(yours, start)
  require every message in mine { yours.has(message) }
  require every message in yours { mine.has(message) }
  claim every stamp: Stamp { one.action_at(stamp) == other.action_at(stamp) } by {
    if one.action_at(stamp) is some(a) and other.action_at(stamp) is some(b) {
      actions_are_comparable(a, b)
    }
  }
}
