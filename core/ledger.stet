// Remembers the messages that have arrived, and decides which of them count.

import ./marks { Mark }
import ./stamps { Stamp, Time }

pub type Action = draw(Mark)

// What one device tells another.
pub data Message { stamp: Stamp, action: Action }

pub type Ledger { pub readonly actions: Map<Stamp, Action>, pub readonly latest: Time? }
  claim every stamp, _ in @actions { @latest is some(time) and stamp.time <= time }

// What a message did to the ledger. `replaced` holds the action that no longer counts.
pub type Outcome = ignored | added | replaced(Action)

pub fn Ledger.new() -> Ledger { Ledger { actions: Map(), latest: none } }

pub fn Ledger.record(edit self, message: Message) -> Outcome {
  if edit @actions.get(message.stamp) is some(known) {
    if not overrules(message.action, known) { return :ignored }
    return :replaced(replace(edit known, message.action))
  }

  @actions[message.stamp] = message.action
  @latest = max(message.stamp.time, @latest else message.stamp.time)
  :added
}

// Decides between two actions with the same stamp. Two different marks can share one if a device
// is restored from an old backup. Keeping whichever came first would leave the two sides with
// different pictures for good, so the choice depends only on the marks.
fn overrules(action: Action, known: Action) -> Bool {
  match (action, known) {
    (:draw(mark), :draw(known_mark)) => marks.sorts_before(known_mark, mark)
  }
}
