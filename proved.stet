// Laws about several calls. This file is only here for its proofs, and can't be imported.

import ./core/ledger { Ledger, Message, actions_are_comparable, overruling_is_transitive }
import ./core/stamps { Stamp }

// Any order of arrival can be reached by swapping neighbors, so this covers them all.
pub fn swap_arrivals(ledger: Ledger, a: Message, b: Message) -> ProofOnly<Bool> {
  claim result

  proof actions_are_comparable(a.action, b.action)
  proof if ledger.action_at(a.stamp) is some(known) {
    proof overruling_is_transitive(a.action, b.action, known)
    proof overruling_is_transitive(b.action, a.action, known)
  }

  var one = copy ledger, other = copy ledger
  _ = one.record(a)
  _ = one.record(b)
  _ = other.record(b)
  _ = other.record(a)
  proof_only(every stamp: Stamp { one.action_at(stamp) == other.action_at(stamp) })
}

// A repeat is ignored, whatever has come since the original.
pub fn repeat_after(edit ledger: Ledger, message: Message, others: [Message]) -> Bool {
  claim result

  _ = ledger.record(message)
  for other in others {
    invariant ledger.ignores(message)

    proof if ledger.action_at(message.stamp) is some(known) {
      proof overruling_is_transitive(message.action, other.action, known)
    }

    _ = ledger.record(other)
  }

  ledger.record(message) is :ignored
}

// An undo lasts until a message comes that says that its mark has since been redone.
pub fn undo_before(edit ledger: Ledger, undo: Message, others: [Message]) {
  spec redos = if undo.action is :undo_redo(number) { Int(number) } else { 0 }

  require undo.action is :undo | :undo_redo(_)

  claim ledger.action_at(undo.stamp) == undo.action
    or (ledger.action_at(undo.stamp) is some(:redo(later, _) | :undo_redo(later)) and later > redos)
  claim ledger.action_at(undo.stamp) == undo.action
    or ledger.action_at(undo.stamp) == (old ledger).action_at(undo.stamp)
    or any other in others {
      other.stamp == undo.stamp and ledger.action_at(undo.stamp) == other.action
    }

  _ = ledger.record(undo)
  for other in others { _ = ledger.record(other) }
}
