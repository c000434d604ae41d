// Plays random deep histories on canvases of up to 6 x 5 tiles, and compares every answer with the
// plain painter's after each call. It's too slow for a test that isn't optimized, so test/deep.sh
// builds it.

import bytes
import doodles { Color, Drawing }
import random
import /tests/displays { Display }
import /tests/histories
import /tests/plain { Tracker }
import ./checks { Wrong, check }

const history_count = 130
const first_with_redos = 60

// From here on, the canvases are small, and hundreds of translucent marks deep.
const first_glazed = 90
const paper: doodles.Paper = Color { red: 250, green: 240, blue: 220 }

fn play(seed: Int) {
  var rng = random.new(seed)
  is_glazed = seed >= first_glazed
  (max_width, max_height) = if is_glazed { (48, 4) } else { (170, 130) }
  (width, height) = (1 + rng.below(max_width), 1 + rng.below(max_height))
  var drawing = Drawing.new(1, width, height, paper), tracker = Tracker.new(width, height, paper)
  var screen = Display.of(drawing)
  for batch in histories.any_batches(edit rng, drawing, seed >= first_with_redos, is_glazed) {
    areas = drawing.receive_all(batch)
    check("the areas", areas == tracker.receive_all(batch))
    screen.show(drawing, areas)
    check("a screen that copies only the areas", screen.picture() == tracker.picture)
    check("the whole picture", Display.of(drawing) == screen)
    own = tracker.history()
      .last_where(sent => sent.stamp.author == 1 and plain.mark_in(sent.action) is not none)?.stamp
    check("the newest own mark", drawing.newest_own_mark() == own)
  }

  saved = doodles.encode(drawing.history())
  check("the saved history", saved == bytes.encode(tracker.history()))
  var loaded = Drawing.new(1, width, height, paper)
  _ = loaded.receive_all(doodles.decode(saved) else fail Wrong { what: "the decoded history" })
  check("the loaded picture", Display.of(loaded).picture() == tracker.picture)
}

fn main() -> u8 {
  for seed in 0..history_count {
    play(seed) catch e {
      Log.line("history {seed} differs from the plain painter in {e.what}")
      return 1
    }
  }

  0
}
