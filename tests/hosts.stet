// Two hosts with a link between them, and what their packets cost.

import doodles {
  Area, Author, Color, Drawing, Line, Link, Mark, Message, PacketSize, Picture, Point,
}
import random { Rng }

pub type Packet = List<u8>

pub const drawing_number = 7
pub const now = Moment.from_seconds(1_800_000_000)

pub data Setup { width: Int = 1920, height: Int = 1080, max_packet: PacketSize = 340 }

pub fn Setup.load(self, author: Author, saved: [Message]) -> Drawing {
  var drawing = Drawing.new(author, @width, @height)
  _ = drawing.receive_all(saved)
  drawing
}

pub data Host { drawing: Drawing, link: Link, bytes_sent: Int = 0 }

pub fn Host.new(author: Author, saved: [Message], setup: Setup = Setup {}) -> Host {
  drawing = setup.load(author, saved)
  link = Link.open(drawing, drawing_number, setup.max_packet)
  Host { drawing, link }
}

// Starts again from a save, with a new link.
pub fn Host.restart(edit self, saved: [Message]) {
  setup = Setup { width: @drawing.width(), height: @drawing.height(), max_packet: @link.max_packet }
  self = Host { ..Host.new(@drawing.author, saved, setup), bytes_sent: @bytes_sent }
}

// The clock stands still, unless `later` moves it on.
pub fn Host.draw(edit self, take mark: Mark, later: Duration = 0s) -> Message {
  change = @drawing.draw(mark, now + later) catch _ { panic("out of stamps") }

  change.message
}

pub fn Host.is_in_step(edit self) -> Bool { @link.is_in_step(@drawing) }

pub fn Host.send(edit self) -> Packet? {
  packet = try @link.next_packet(@drawing)
  if packet.size > @link.max_packet { panic("a packet is too large") }
  @bytes_sent += packet.size
  packet
}

pub fn Host.send_all(edit self) -> List<Packet> {
  var packets = List<Packet>()
  while @send() is some(packet) { packets.push(packet) }
  packets
}

pub fn Host.receive(edit self, packet: [u8]) -> List<Area> { @link.receive(edit @drawing, packet) }

pub fn Host.receive_all(edit self, packets: [Packet]) {
  for packet in packets { _ = @receive(packet) }
}

pub data Pair { ship: Host, home: Host }

pub data Cost { bytes: Int, rounds: Int }

pub data NotInStep {}

pub fn Pair.new(at_sea: [Message], at_home: [Message], setup: Setup = Setup {}) -> Pair {
  Pair { ship: Host.new(1, at_sea, setup), home: Host.new(2, at_home, setup) }
}

pub fn Pair.in_step(messages: [Message], setup: Setup = Setup {}) -> Pair {
  var pair = Pair.new(messages, messages, setup)
  _ = pair.settle()
  pair
}

pub fn Pair.is_in_step(edit self) -> Bool { @ship.is_in_step() and @home.is_in_step() }

// Returns none unless the sides agree.
pub fn Pair.pixel(self, x: Int, y: Int) -> Color? {
  at_sea = @ship.drawing.pixel(x, y)
  if at_sea == @home.drawing.pixel(x, y) { at_sea } else { none }
}

pub fn Pair.try_again(edit self) {
  @ship.link.try_again()
  @home.link.try_again()
}

// Each side sends all that it has, and then those packets arrive. Returns whether there were any.
pub fn Pair.round(edit self) -> Bool {
  (from_ship, from_home) = (@ship.send_all(), @home.send_all())
  @home.receive_all(from_ship)
  @ship.receive_all(from_home)
  from_ship.size + from_home.size > 0
}

// A round in which `radio` says what arrives of each side's packets. It's told whose they are, with
// 0 for the ship and 1 for home. If nothing arrives, both try again. Returns false, with no more
// done, once the sides are silent and in step.
pub fn Pair.lossy_round(edit self, radio: fn([Packet], Int) -> List<Packet>) -> Bool {
  (from_ship, from_home) = (@ship.send_all(), @home.send_all())
  if from_ship.size + from_home.size == 0 and @is_in_step() { return false }
  (to_home, to_ship) = (radio(from_ship, 0), radio(from_home, 1))
  @home.receive_all(to_home)
  @ship.receive_all(to_ship)
  if to_home.size + to_ship.size == 0 { @try_again() }
  true
}

// Plays rounds until both sides are silent. Nothing is lost, so nobody has to try again.
pub fn Pair.settle(edit self) -> Cost {
  for rounds in 0..100 {
    if not @round() { return @finish(rounds) }
  }

  fail NotInStep {}
}

// Checks that the sides agree, and returns the cost since the last time that they did.
pub fn Pair.finish(edit self, rounds: Int) -> Cost {
  if not @is_in_step() or @ship.drawing.history() != @home.drawing.history() { fail NotInStep {} }
  Cost { bytes: replace(edit @ship.bytes_sent, 0) + replace(edit @home.bytes_sent, 0), rounds }
}

// A red stroke of two points, from (x, 10) to (x + 20, 10).
pub fn dash(x: i16) -> Mark {
  line = Line { points: [Point { x, y: 10 }, Point { x: x + 20, y: 10 }], radius: 2 }
  :stroke(line, Color { red: 255, green: 0, blue: 0 })
}

pub fn noisy_sticker(seed: Int, side: u16 = 128, x: i16 = 0, y: i16 = 0) -> Mark {
  var rng = random.new(seed)
  :sticker(
    Point { x, y },
    Picture { width: side, height: side, rgba: rng.bytes(Int(side) * side * 4) },
  )
}

// Each point is up to `max_step` from the one before, on a canvas of 1920 x 1080.
pub fn pen_stroke(edit rng: Rng, count: Size = 60, max_step: Int = 5) -> Mark {
  var x = rng.below(1920), y = rng.below(1080)
  points = List.filled_by(count, _ => {
    x = rng.between(max(x - max_step, 0), min(x + max_step, 1919))
    y = rng.between(max(y - max_step, 0), min(y + max_step, 1079))
    Point { x: i16(x), y: i16(y) }
  })

  color = Color { red: u8(rng.below(256)), green: u8(rng.below(256)), blue: u8(rng.below(256)) }
  :stroke(Line { points, radius: u8(rng.below(4)) }, color)
}

// Pen strokes a few seconds apart, half by each person.
pub fn pen_drawing(count: Size, max_step: Int = 5) -> List<Message> {
  var rng = random.new(count), time = 1_700_000_000_000
  List.filled_by(count, i => {
    time += rng.between(1, 10_000)
    stamp = doodles.Stamp { time, author: u8(1 + i % 2) }
    Message { stamp, action: :draw(pen_stroke(edit rng, max_step: max_step)) }
  })
}
