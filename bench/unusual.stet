// Times inputs that are unlike the long voyage, so that tuning for it doesn't slow them unnoticed.
// It prints the pixels that each reported, for comparing two builds.

import doodles { Area, Color, Drawing, Line, Mark, Message, Point }
import random { Rng }
import /tests/helpers { in_turn, undos_of }

fn scribble(edit rng: Rng, side: Int, count: Int, radius: u8, alpha: u8) -> Mark {
  var x = rng.below(side), y = rng.below(side)
  points = List.filled_by(count, _ => {
    (x, y) = ((x + rng.between(-6, 6)).clamp(0, side), (y + rng.between(-6, 6)).clamp(0, side))
    Point { x: i16(x), y: i16(y) }
  })

  :stroke(Line { points, radius }, Color { red: u8(rng.below(256)), green: 90, blue: 9, alpha })
}

fn messages_of(count: Int, mark: fn() -> Mark) -> List<Message> {
  in_turn(List.filled_by(count, _ => mark()), 1ms)
}

fn pixels_in(areas: [Area]) -> Int { areas.sum(area => area.width * area.height) }

fn timed(
  label: Str,
  messages: [Message],
  batch_size: Size = 1,
  drawings: Int = 1,
  side: u16 = 1000,
) {
  start = Clock.monotonic()
  var reported = 0
  for _ in 0..drawings {
    var drawing = Drawing.new(1, side, side)
    for batch in messages.chunks(batch_size) { reported += pixels_in(drawing.receive_all(batch)) }
  }

  took = Clock.monotonic() - start
  Console.print("{label.pad_end(44)} {"{took.ms()}".pad_start(6)} ms  {reported}")
}

fn main() {
  var rng = random.new(1)
  tiny = messages_of(3, () => scribble(edit rng, 16, 3, 1, 255))
  timed("100,000 tiny drawings", tiny, drawings: 100_000, side: 16)
  timed("dots", messages_of(500_000, () => scribble(edit rng, 1000, 1, 0, 255)))
  timed(
    "one line of a million points",
    messages_of(1, () => scribble(edit rng, 1000, 1_000_000, 2, 99)),
  )

  thin = messages_of(50_000, () => scribble(edit rng, 1000, 50, 0, 255))
  timed("thin lines, then undone newest first", thin + undos_of(thin).reversed())
  thick = messages_of(50_000, () => scribble(edit rng, 1000, 50, 12, 255))
  timed("thick lines, then undone newest first", thick + undos_of(thick).reversed())
  timed("thick lines, then undone oldest first", thick + undos_of(thick))

  var spot = messages_of(30_000, () => scribble(edit rng, 20, 5, 2, 255))
  timed("one spot, newest first", spot.reversed())
  timed("one spot, then undone oldest first", spot + undos_of(spot))
  timed("one spot, then undone newest first", spot + undos_of(spot).reversed())
  spot.append(undos_of(spot[..10_000]))
  rng.shuffle(edit spot)
  timed("one spot, shuffled with undos", spot)

  glazes = messages_of(30_000, () => scribble(edit rng, 20, 5, 8, 40))
  timed("glazes on one spot, in pairs", glazes, batch_size: 2)
  timed(
    "glazes on one spot, and undos, in one batch",
    glazes + undos_of(glazes[..15_000]),
    batch_size: 45_000,
  )
  timed("glazes on one spot, newest first", glazes[..3000].reversed())
  timed("glazes on one spot, then undone", glazes[..3000] + undos_of(glazes[..3000]))
}
