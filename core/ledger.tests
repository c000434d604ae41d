import random
import ./marks { Color, Line }

fn erasing(time: Time, radius: u8) -> Message {
  Message { stamp: Stamp { time, author: 1 }, action: :draw(:eraser(Line { points: [], radius })) }
}

fn ledger_of(messages: [Message]) -> Ledger {
  var ledger = Ledger.new()
  for message in messages { _ = ledger.record(message) }
  ledger
}

test "a repeated message is ignored" {
  var ledger = Ledger.new()
  expect ledger.record(erasing(7, 0)) == :added
  expect ledger.record(erasing(7, 0)) == :ignored
}

test "a late message doesn't turn the clock back" {
  expect ledger_of([erasing(7, 0), erasing(3, 0)]).latest == 7
}

test "of two marks with one stamp, the same one counts whichever came first" {
  var ledger = ledger_of([erasing(7, 1)])
  expect ledger.record(erasing(7, 2)) == :replaced(:eraser(Line { points: [], radius: 1 }))
  expect ledger.record(erasing(7, 1)) == :ignored
}

test "the order of arrival doesn't matter" (actions: List<(Bool, Action)>, seed: u32) {
  // There are only two stamps, so most messages clash.
  var messages = actions.map(((is_later, action)) => {
    Message { stamp: Stamp { time: if is_later { 2 } else { 1 }, author: 0 }, action }
  })

  in_order = ledger_of(messages)
  var rng = random.new(seed)
  rng.shuffle(edit messages)
  expect ledger_of(messages + messages) == in_order
}
