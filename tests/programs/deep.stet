// Plays random deep histories on canvases of up to 6 x 5 tiles, and compares every answer with the
// plain painter's after each call. Its one argument is the kind of history.

import bytes
import doodles { Color, Drawing }
import random
import /tests/displays { Display }
import /tests/histories
import /tests/plain { Tracker }
import ./checks { Wrong, check }

// The histories of glazes are on small canvases, and hundreds of translucent marks deep.
table Kind | first_seed: Int | last_seed: Int | has_redos: Bool {
  undos    | 0               | 59             | false
  redos    | 60              | 89             | true
  glazes   | 90              | 129            | true
}

const paper: doodles.Paper = Color { red: 250, green: 240, blue: 220 }

fn play(kind: Kind, seed: Int) {
  var rng = random.new(seed)
  is_glazed = kind is :glazes
  (max_width, max_height) = if is_glazed { (48, 4) } else { (170, 130) }
  (width, height) = (1 + rng.below(max_width), 1 + rng.below(max_height))
  var drawing = Drawing.new(1, width, height, paper), tracker = Tracker.new(width, height, paper)
  var screen = Display.of(drawing)
  for batch in histories.any_batches(edit rng, drawing, kind.has_redos, is_glazed) {
    areas = drawing.receive_all(batch)
    check("the areas", areas == tracker.receive_all(batch))
    screen.show(drawing, areas)
    check("a screen that copies only the areas", screen.picture() == tracker.picture)
    check("the whole picture", Display.of(drawing) == screen)
    own = tracker.history()
      .last_where(sent => sent.stamp.author == 1 and plain.mark_in(sent.action) is not none)?.stamp
    check("the newest own mark", drawing.newest_own_mark() == own)
  }

  saved = doodles.encode(drawing.history())
  check("the saved history", saved == bytes.encode(tracker.history()))
  var loaded = Drawing.new(1, width, height, paper)
  _ = loaded.receive_all(doodles.decode(saved) else fail Wrong { what: "the decoded history" })
  check("the loaded picture", Display.of(loaded).picture() == tracker.picture)
}

fn main() -> u8 {
  [name] = Env.args() else return 2
  kind = Kind.all.first_where(each_kind => name == each_kind.name) else return 2
  for seed in kind.first_seed..=kind.last_seed {
    play(kind, seed) catch e {
      Log.line("history {seed} differs from the plain painter in {e.what}")
      return 1
    }
  }

  0
}
