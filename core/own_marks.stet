// One author's marks, for the undo button.

import ./ledger { Ledger, Message }
import ./pile { Pile }
import ./stamps { Author, Stamp }

// A mark that's undone stays until it's the newest, so one that's redone may be here more than
// once.
pub type OwnMarks { pile: Pile<Stamp> = Pile {} }
  claim pile.in_order(@pile.sorted)
  claim every stamp in @pile.loose { @pile.sorted.last() is some(last) and stamp <= last }

pub fn OwnMarks.new() -> OwnMarks { OwnMarks {} }

pub fn OwnMarks.newest(self) -> Stamp? { @pile.sorted.last() }

pub spec fn OwnMarks.agrees_with(self, ledger: Ledger, author: Author) -> Bool {
  (every stamp in @pile.sorted { stamp.author == author and ledger.entries.has(stamp) })
    and (every stamp in @pile.loose { stamp.author == author and ledger.entries.has(stamp) })
    and (every stamp: Stamp {
      if stamp.author == author and ledger.has_mark(stamp) { @pile.has(stamp) }
    })
    and if @newest() is some(stamp) { ledger.has_mark(stamp) }
}

// Takes account of a message of this author's, which has just changed the ledger from `before`.
internal fn OwnMarks.update(
  edit self,
  message: Message,
  ledger: Ledger,
  before: ProofOnly<Ledger>,
) {
  spec author = message.stamp.author

  proved require @agrees_with(before, author) and ledger.action_at(message.stamp) == message.action
  proved require every other: Stamp {
    other == message.stamp or ledger.entries.get(other) == before.entries.get(other)
  }

  claim @agrees_with(ledger, author)

  if message.action.mark() is not none {
    @pile.add(message.stamp)
    return
  }

  while @pile.sorted.last() is some(stamp) and ledger.entries.get(stamp)?.content is some(:undo) {
    invariant every own: Stamp {
      if own.author == author and ledger.has_mark(own) { @pile.has(own) }
    }

    _ = @pile.settle()
    @pile.sorted.pop()
  }
}
