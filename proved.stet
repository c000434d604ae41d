// Laws about several calls. This file is only here for its proofs, and can't be imported.

import ./core/ledger { Ledger, Message, actions_are_comparable, overruling_is_transitive }
import ./core/stamps { Stamp }

// Any order of arrival can be reached by swapping neighbors, so this covers them all.
pub fn swap_arrivals(ledger: Ledger, a: Message, b: Message) -> ProofOnly<Bool> {
  claim result

  proof actions_are_comparable(a.action, b.action)
  proof if ledger.action_at(a.stamp) is some(known) {
    proof overruling_is_transitive(a.action, b.action, known)
    proof overruling_is_transitive(b.action, a.action, known)
  }

  var one = copy ledger, other = copy ledger
  _ = one.record(a)
  _ = one.record(b)
  _ = other.record(b)
  _ = other.record(a)
  proof_only(every stamp: Stamp { one.action_at(stamp) == other.action_at(stamp) })
}

// A repeat is ignored, whatever has come since the original.
pub fn repeat_after(edit ledger: Ledger, message: Message, others: [Message]) -> Bool {
  claim result

  _ = ledger.record(message)
  for other in others {
    invariant ledger.ignores(message)

    proof if ledger.action_at(message.stamp) is some(known) {
      proof overruling_is_transitive(message.action, other.action, known)
    }

    _ = ledger.record(other)
  }

  ledger.record(message) is :ignored
}

// A mark that was undone never comes back.
pub fn undo_before(edit ledger: Ledger, stamp: Stamp, others: [Message]) {
  claim ledger.action_at(stamp) == :undo

  _ = ledger.record(Message { stamp, action: :undo })
  for other in others { _ = ledger.record(other) }
}
