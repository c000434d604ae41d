// Remembers the messages that have arrived, and decides which of them count.

import bytes { Bytes }
import ./marks { Mark }
import ./stamps { Author, Stamp, Time }

// An undo carries the stamp of the mark that it takes back. It stays in the ledger in that mark's
// place, so the mark can't return by arriving later.
pub type Action = draw(Mark) | undo

// What one device tells another.
pub data Message { stamp: Stamp, action: Action }

pub Message is Bytes

pub type Ledger { pub readonly actions: Map<Stamp, Action>, pub readonly latest: Time? }
  claim every stamp, _ in @actions { @latest is some(time) and stamp.time <= time }

// What a message did to the ledger. `replaced` holds the mark that no longer counts.
pub type Outcome = ignored | added | replaced(Mark)

pub fn Ledger.new() -> Ledger { Ledger { actions: Map(), latest: none } }

pub fn Ledger.record(edit self, message: Message) -> Outcome {
  if edit @actions.get(message.stamp) is some(known) {
    if not overrules(message.action, known) { return :ignored }
    :draw(mark) = replace(edit known, message.action) else panic("nothing overrules an undo")
    return :replaced(mark)
  }

  @actions[message.stamp] = message.action
  @latest = max(message.stamp.time, @latest else message.stamp.time)
  :added
}

pub fn Ledger.newest_mark_by(self, author: Author) -> Stamp? {
  var newest: Stamp? = none
  for stamp, action in @actions {
    if stamp.author != author or action is :undo { continue }
    if stamp >= (newest else stamp) { newest = stamp }
  }

  newest
}

// Decides between two actions with the same stamp. An undo beats any mark. Two different marks can
// share one if a device is restored from an old backup. Keeping whichever came first would leave
// the two sides with different pictures for good, so the choice depends only on the marks.
fn overrules(action: Action, known: Action) -> Bool {
  match (action, known) {
    (:draw(mark), :draw(known_mark)) => marks.sorts_before(known_mark, mark)
    (:undo, :draw(_)) => true
    (_, :undo) => false
  }
}
