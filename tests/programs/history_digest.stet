// Plays many random histories that bury marks deeply and then undo them, with clashing stamps and
// batches of every size. It prints a digest of every answer, for comparing two builds.
//
// Its one argument is the number of histories.

import doodles { Drawing }
import random
import /tests/histories

fn note(edit digest: u64, bytes: [u8]) {
  for at in 0..=bytes.size by 8 {
    digest = (digest.rotate_left(23) ^ bytes[at..].load_le64_padded()) *% 0x9e37_79b9_7f4a_7c15
  }
}

fn play(seed: Int, edit digest: u64) {
  var rng = random.new(seed), drawing = Drawing.new(1, 1 + rng.below(170), 1 + rng.below(130))
  for batch in histories.any_batches(edit rng, drawing) {
    for area in drawing.receive_all(batch) {
      note(edit digest, "{area}")
      note(edit digest, drawing.rgba(area) else panic("a returned area is on the canvas"))
    }

    if drawing.newest_own_mark() is some(stamp) { note(edit digest, "{stamp}") }
  }

  note(edit digest, drawing.rgba(drawing.whole_area()) else panic("it's the whole canvas"))
  note(edit digest, doodles.encode(drawing.history()))
}

fn main() -> u8 {
  count = Env.args().first()?.to_int() else {
    Log.line("usage: history_digest HISTORIES")
    return 2
  }

  var digest: u64 = 1
  for seed in 0..count { play(seed, edit digest) }
  Console.print(digest.hex(16))
  0
}
