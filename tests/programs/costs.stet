// Catches up on long drawings, prints what that costs, and fails if it's over a limit. With the
// argument `scattered`, it uses a drawing whose points are all over the canvas.

import doodles { Message, PacketSize }
import random { Rng }
import /bench/voyage/artist { Artist }
import /tests/helpers { in_turn }
import /tests/hosts { Cost, Packet, Pair, Setup }
import ./checks { check_time }

data TooCostly { cost: Cost, max_bytes: Int, max_rounds: Int }

fn report(title: Str, cost: Cost, max_bytes: Int, max_rounds: Int = Int.max_value()) {
  Console.print("{title}: {cost.bytes.with_commas()} bytes in {cost.rounds} rounds")
  if cost.bytes > max_bytes or cost.rounds > max_rounds {
    fail TooCostly { cost, max_bytes, max_rounds }
  }
}

fn shuffled(take messages: List<Message>, edit rng: Rng) -> List<Message> {
  rng.shuffle(edit messages)
  messages
}

fn without_five(history: [Message], author: u8, edit rng: Rng) -> List<Message> {
  missing =
    rng.sample(history.map(message => message.stamp).filter(stamp => stamp.author == author), 5)
  history.filter(message => not missing.has(message.stamp))
}

// One packet in five is lost, the rest are shuffled, some come twice, and old ones turn up.
fn battered(packets: [Packet], old_ones: [Packet], edit rng: Rng) -> List<Packet> {
  var arriving = packets.filter(_ => rng.chance(0.8))
  arriving.append(arriving.filter(_ => rng.chance(0.2)))
  if rng.chance(0.5) { arriving.append(old_ones.filter(_ => rng.chance(0.2))) }
  rng.shuffle(edit arriving)
  arriving
}

// Returns a pair whose home has restarted empty, and each side's old packets. Those are from a
// whole catching up, with all of its requests. Only a few are the ship's, since they bring strokes
// for nothing.
fn after_a_restart(history: [Message]) -> (Pair, [List<Packet>; 2]) {
  var pair = Pair.new(history, []), old_ship = List<Packet>(), old_home = List<Packet>()
  for _ in 0..10 {
    (from_ship, from_home) = (pair.ship.send_all(), pair.home.send_all())
    pair.home.receive_all(from_ship)
    pair.ship.receive_all(from_home)
    old_ship.extend(from_ship.first_items(5) + from_ship.last_items(5))
    old_home.append(from_home)
  }

  _ = pair.settle()
  pair.home.restart([])
  (pair, [old_ship, old_home])
}

fn catch_up_in_a_storm(take pair: Pair, old_ones: [List<Packet>; 2], edit rng: Rng) -> Cost {
  for rounds in 0..1000 {
    is_busy = pair.lossy_round((packets, who) => battered(packets, old_ones[who], edit rng))
    if not is_busy { return pair.finish(rounds) }
  }

  fail hosts.NotInStep {}
}

fn long_drawing(max_step: Int) {
  var rng = random.new(max_step)
  history = hosts.pen_drawing(20_000, max_step)
  saved = doodles.encode(history).size
  Console.print(
    "20,000 strokes with steps of up to {max_step}, saved in {saved.with_commas()} bytes"
  )

  var pair = Pair.new(without_five(history, 2, edit rng), without_five(history, 1, edit rng))
  report("  each lacks five", pair.settle(), 25_000, 12)
  pair = Pair.new(shuffled(history, edit rng), shuffled(history, edit rng))
  report("  both have it", pair.settle(), 1000)

  pair.home.restart([])
  report("  home restarts empty", pair.settle(), saved * 5 / 4)
  if pair.home.drawing.newest_own_mark() != history[19_999].stamp { panic("it isn't home's own") }
  _ = pair.home.drawing.undo(history[19_999].stamp)
  report("  an undo", pair.settle(), 100)
  _ = pair.ship.draw(hosts.pen_stroke(edit rng, max_step: max_step))
  report("  a new stroke", pair.settle(), 340)
  (restarted, old_ones) = after_a_restart(history)
  for _ in 0..3 {
    cost = catch_up_in_a_storm(restarted, old_ones, edit rng)
    report("  home restarts empty in a storm", cost, saved * 2)
  }
}

fn from_nothing(title: Str, history: List<Message>, max_packet: PacketSize = 340) {
  var pair = Pair.new([], [], Setup { max_packet })
  _ = pair.ship.drawing.receive_all(history)
  start = Clock.monotonic()
  cost = pair.settle()
  took = Clock.monotonic() - start
  report("{title}, in {took.ms()} ms", cost, doodles.encode(history).size * 3 / 2)
  check_time(took, 30s)
}

fn main() {
  if Env.args().any(arg => arg == "scattered") { return long_drawing(1920) }
  long_drawing(5)

  var people = Artist.new(1, :steady), rng = random.new(1)
  from_nothing("100,000 strokes", hosts.pen_drawing(100_000))
  from_nothing("The same in the largest packets", hosts.pen_drawing(100_000), 65_535)
  from_nothing(
    "100,000 marks of all kinds",
    in_turn(List.filled(100, 1000).flat_map(count => people.sitting(count)), 1s),
  )
  from_nothing("A sticker of 4096 x 4096", in_turn([hosts.noisy_sticker(1, 4096)], 1s), 200)
  from_nothing(
    "A stroke of 5 million points",
    in_turn([hosts.pen_stroke(edit rng, 5_000_000)], 1s),
    200,
  )
}
