// Remembers the messages that have arrived, and decides which of them count.

import bytes { Bytes }
import ./marks { Mark }
import ./stamps { Stamp, Time }

// An undo carries the stamp of the mark that it takes back. It stays in the ledger in that mark's
// place, so the mark can't return by arriving later.
pub type Action = draw(Mark) | undo

// What one device tells another.
pub data Message { stamp: Stamp, action: Action }

pub Message is Bytes

pub type Ledger { pub readonly actions: Map<Stamp, Action>, pub readonly latest: Time? }
  claim every stamp, _ in @actions { @latest is some(time) and stamp.time <= time }

// What a message did to the ledger. `replaced` holds the mark that no longer counts.
pub type Outcome = ignored | added | replaced(Mark)

pub fn Ledger.new() -> Ledger { Ledger { actions: Map(), latest: none } }

pub spec fn Ledger.ignores(self, message: Message) -> Bool {
  @actions.get(message.stamp) is some(known) and not overrules(message.action, known)
}

pub fn Ledger.record(edit self, message: Message) -> Outcome {
  spec known = (old @actions).get(message.stamp)

  claim (result is :ignored) == (old self).ignores(message)
  claim if result is :ignored {
    identical(self, old self)
  } else {
    @actions.get(message.stamp) == message.action
  }

  claim if result is :replaced(mark) { known is some(:draw(before)) and before == mark }
  claim (result is :added) == (known is none)
  claim every other: Stamp {
    other == message.stamp or @actions.get(other) == (old @actions).get(other)
  }

  if edit @actions.get(message.stamp) is some(action) {
    if not overrules(message.action, action) { return :ignored }
    :draw(mark) = replace(edit action, message.action) else panic("nothing overrules an undo")
    return :replaced(mark)
  }

  @actions[message.stamp] = message.action
  @latest = max(message.stamp.time, @latest else message.stamp.time)
  :added
}

// Decides between two actions with the same stamp. An undo beats any mark. Two different marks can
// share one if a device is restored from an old backup. Keeping whichever came first would leave
// the two sides with different pictures for good, so the choice depends only on the marks.
pub fn overrules(action: Action, known: Action) -> Bool {
  match (action, known) {
    (:draw(mark), :draw(known_mark)) => marks.sorts_before(known_mark, mark)
    (:undo, :draw(_)) => true
    (_, :undo) => false
  }
}

// `overrules` is a strict total order, which is why the ledger ends the same in any order of
// arrival.
pub proof fn actions_are_comparable(a: Action, b: Action) {
  claim overrules(a, b) or overrules(b, a) or a == b
  claim not (overrules(a, b) and overrules(b, a))
}

pub proof fn overruling_is_transitive(a: Action, b: Action, c: Action) {
  claim if overrules(a, b) and overrules(b, c) { overrules(a, c) }
}
