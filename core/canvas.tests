// The claims would still hold if no layer were ever dropped, and no mask's slot ever reused.

import /tests/helpers { across, drawn, red, undone }
import ./ledger { Message }

// One tile, which `cover` fills.
data Easel {
  canvas: Canvas = Canvas.new(Extent { width: 8, height: 1 }, 0xffff_ffff),
  ledger: Ledger = Ledger.new(),
}

fn cover(time: stamps.Time) -> Message { drawn(time, 1, :stroke(across(0, 7), red)) }

// Takes a batch that's oldest first.
fn Easel.receive_all(edit self, messages: [Message]) {
  for message in reverse messages {
    rank = stamps.rank_of(message.stamp)
    if @ledger.record(message) is :replaced(mark) { @canvas.remove(rank, mark) }
    :draw(mark) = message.action else continue
    if messages.size == 1 {
      _ = @canvas.add(rank, mark, @ledger)
    } else {
      @canvas.stage(rank, mark)
    }
  }

  _ = @canvas.finish(@ledger)
}

test "a tile that's covered again and again keeps only its top few masks" {
  var easel = Easel {}
  for batch in List.filled_by(300, i => cover(1 + i)).chunks(each(1, 3, 10, 300)) {
    easel.receive_all(batch)
  }

  expect easel.canvas.pool.masks.size <= 40
}

test "the masks of undone marks are used again, even if they were hidden" {
  var easel = Easel {}
  for time in 1..100 by 2 {
    for message in [cover(time + 1), cover(time), undone(time, 1), undone(time + 1, 1)] {
      easel.receive_all([message])
    }
  }

  expect easel.canvas.pool.masks.size == 2
}
