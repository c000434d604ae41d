// Remembers the messages that have arrived, and decides which of them count.

import bytes { Bytes }
import parallel
import ./album { Album }
import ./marks { Color, Mark, Picture, Point }
import ./packed { PackedLine }
import ./stamps { Stamp, Time }

// An undo carries the stamp of the mark that it takes back. It stays in the ledger in that mark's
// place, so the mark can't return by arriving later.
pub type Action = draw(Mark) | undo

// What one device tells another.
pub data Message { stamp: Stamp, action: Action }

pub Message is Bytes

// An action as it's stored.
pub type Entry =
  | stroke(PackedLine, Color)
  | eraser(PackedLine)
  | sticker(Point, Frozen<Picture>)
  | undo

fn Entry.new(action: Action, edit album: Album) -> Entry {
  claim result.action() == action

  match action {
    :draw(:stroke(line, color)) => :stroke(PackedLine.new(line), color)
    :draw(:eraser(line)) => :eraser(PackedLine.new(line))
    :draw(:sticker(corner, picture)) => :sticker(corner, album.share(picture))
    :undo => :undo
  }
}

spec fn Entry.action(self) -> Action {
  match self {
    :stroke(packed, color) => :draw(:stroke(packed.line(), color))
    :eraser(packed) => :draw(:eraser(packed.line()))
    :sticker(corner, picture) => :draw(:sticker(corner, picture.value))
    :undo => :undo
  }
}

pub fn Entry.unpack(self) -> Action {
  claim result == @action()

  match self {
    :stroke(line, color) => :draw(:stroke(line.unpack(), color))
    :eraser(line) => :draw(:eraser(line.unpack()))
    :sticker(corner, picture) => :draw(:sticker(corner, picture.value))
    :undo => :undo
  }
}

pub type Ledger {
  pub readonly entries: Map<Stamp, Entry>,
  pub readonly latest: Time?,
  album: Album,
}
  claim every stamp, _ in @entries { @latest is some(time) and stamp.time <= time }

// What a message did to the ledger. `replaced` holds the mark that no longer counts.
pub type Outcome = ignored | added | replaced(Mark)

pub fn Ledger.new() -> Ledger { Ledger { entries: Map(), latest: none, album: Album.new() } }

// The action that counts for a stamp.
pub spec fn Ledger.action_at(self, stamp: Stamp) -> Action? { @entries.get(stamp)?.action() }

pub spec fn Ledger.ignores(self, message: Message) -> Bool {
  @action_at(message.stamp) is some(known) and not overrules(message.action, known)
}

pub fn Ledger.record(edit self, message: Message) -> Outcome {
  spec known = (old self).action_at(message.stamp)

  claim (result is :ignored) == (old self).ignores(message)
  claim if result is :ignored {
    identical(self, old self)
  } else {
    @action_at(message.stamp) == message.action
  }

  claim if result is :replaced(mark) { known is some(:draw(before)) and before == mark }
  claim (result is :added) == (known is none)
  claim every other: Stamp {
    other == message.stamp or @entries.get(other) == (old @entries).get(other)
  }

  if edit @entries.get(message.stamp) is some(entry) {
    action = entry.unpack()
    if not overrules(message.action, action) { return :ignored }
    :draw(mark) = action else panic("nothing overrules an undo")
    if mark is :sticker(_, picture) { @album.release(picture) }
    entry = Entry.new(message.action, edit @album)
    return :replaced(mark)
  }

  @entries[message.stamp] = Entry.new(message.action, edit @album)
  @latest = max(message.stamp.time, @latest else message.stamp.time)
  :added
}

// Returns the messages that count, oldest first.
pub fn Ledger.messages(self) -> List<Message> {
  var order = List.filled_by(@entries.size, i => i)
  order.sort_by_int(i => stamps.rank_of(@entries.key_at(i)))
  if order.size < 2048 { return order.map(i => @message_at(i)) }
  parallel.map(order, i => @message_at(i))
}

fn Ledger.message_at(self, position: Int) -> Message {
  Message { stamp: @entries.key_at(position), action: @entries.value_at(position).unpack() }
}

// Decides between two actions with the same stamp. An undo beats any mark. Two different marks can
// share one if a device is restored from an old backup. Keeping whichever came first would leave
// the two sides with different pictures for good, so the choice depends only on the marks.
pub fn overrules(action: Action, known: Action) -> Bool {
  match (action, known) {
    (:draw(mark), :draw(known_mark)) => marks.sorts_before(known_mark, mark)
    (:undo, :draw(_)) => true
    (_, :undo) => false
  }
}

// `overrules` is a strict total order, which is why the ledger ends the same in any order of
// arrival.
pub proof fn actions_are_comparable(a: Action, b: Action) {
  claim overrules(a, b) or overrules(b, a) or a == b
  claim not (overrules(a, b) and overrules(b, a))
}

pub proof fn overruling_is_transitive(a: Action, b: Action, c: Action) {
  claim if overrules(a, b) and overrules(b, c) { overrules(a, c) }
}
