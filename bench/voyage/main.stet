// Times one device through a long voyage: it draws its own half of the marks, gets the other half
// late, shuffled and partly repeated, reads each area that's returned, and then saves and loads.
//
// It prints a digest of the answers, for comparing two builds. With `check`, that covers every byte
// that was read or encoded, and the times mean little.

import doodles { Area, Change, Drawing, Mark, Message, Stamp }
import random { Rng }
import ./artist { Artist, Hand }

type Packet = List<u8>

type Job = drawing | receiving_singly | receiving_batches | saving | loading

data LoadedPictureDiffers {}

type Voyage {
  drawing: Drawing,
  rng: Rng,
  checks_every_byte: Bool,
  now: Moment = Moment.from_seconds(1_800_000_000),
  digest: u64 = 0,
  times: Map<Job, Duration> = Map(),
}

fn Voyage.charge(edit self, job: Job, start: MonotonicTime) {
  @times.get_or_insert(job, 0s) += Clock.monotonic() - start
}

fn Voyage.note(edit self, number: u64) {
  @digest = (@digest.rotate_left(23) ^ number) *% 0x9e37_79b9_7f4a_7c15
}

fn Voyage.note_bytes(edit self, bytes: [u8]) {
  @note(u64(bytes.size))
  @note(bytes[bytes.size / 2..].load_le64_padded())
  if @checks_every_byte {
    for at in 0..bytes.size by 8 { @note(bytes[at..].load_le64_padded()) }
  }
}

fn Voyage.show(edit self, areas: [Area]) {
  for area in areas {
    @note(u64((area.x << 32) + (area.y << 16) + area.width))
    @note_bytes(@drawing.rgba(area) else panic("a returned area is on the canvas"))
  }
}

fn Voyage.send_and_show(edit self, take change: Change) {
  @show(change.areas)
  @note_bytes(doodles.encode([change.message]))
}

fn Voyage.draw_here(edit self, take marks: List<Mark>) {
  start = Clock.monotonic()
  for mark in take marks {
    @now += 1s
    @send_and_show(@drawing.draw(mark, @now))
    if @rng.below(20) == 0 and @drawing.newest_own_mark() is some(stamp) {
      @send_and_show(@drawing.undo(stamp))
    }
  }

  @charge(:drawing, start)
}

// Returns what the other device's sitting looks like by the time that it arrives. About half of the
// messages have a packet to themselves.
fn Voyage.draw_there(edit self, take marks: List<Mark>) -> List<Packet> {
  var messages = List<Message>()
  for mark in take marks {
    @now += 1s
    stamp = Stamp { time: @now.ms(), author: 2 }
    messages.push(Message { stamp, action: :draw(mark) })
    if @rng.below(20) == 0 { messages.push(Message { stamp, action: :undo }) }
  }

  messages.append(messages.filter(_ => @rng.below(5) == 0))
  @rng.shuffle(edit messages)
  var packets = List<Packet>()
  while not messages.is_empty() {
    group = messages.split_off(max(messages.size - 1 - @rng.below(500), 0))
    if @rng.chance(0.5) {
      packets.push(doodles.encode(group))
    } else {
      for message in take group { packets.push(doodles.encode([message])) }
    }
  }

  packets
}

fn Voyage.deliver(edit self, packets: [Packet]) {
  for packet in packets {
    start = Clock.monotonic()
    messages = doodles.decode(packet) else panic("this connection doesn't damage packets")
    if messages is [message] {
      @show(@drawing.receive(message))
      @charge(:receiving_singly, start)
    } else {
      @show(@drawing.receive_all(messages))
      @charge(:receiving_batches, start)
    }
  }
}

fn Voyage.save_and_load(edit self) {
  var start = Clock.monotonic()
  saved = doodles.encode(@drawing.history())
  @charge(:saving, start)
  @note_bytes(saved)

  start = Clock.monotonic()
  var loaded = Drawing.new(1, artist.width, artist.height)
  areas = loaded.receive_all(doodles.decode(saved) else panic("it was just encoded"))
  original = replace(edit @drawing, loaded)
  @show(areas)
  @charge(:loading, start)
  whole = original.whole_area()
  if @drawing.rgba(whole) != original.rgba(whole) { fail LoadedPictureDiffers {} }
}

fn Voyage.run(edit self, count: Int, hand: Hand) {
  var people = Artist.new(1, hand), in_transit = Deque<List<Packet>>(), left = count / 2
  while left > 0 {
    size = min(200 + @rng.below(1801), left)
    left -= size
    in_transit.push_back(@draw_there(people.sitting(size)))
    @draw_here(people.sitting(size))
    if in_transit.size > 2 and in_transit.pop_front() is some(packets) { @deliver(packets) }
  }

  while in_transit.pop_front() is some(packets) { @deliver(packets) }
  @save_and_load()
}

fn main() -> u8 {
  args = Env.args()
  count = args.first()?.to_int() else 0
  if count < 2 {
    Log.line("usage: voyage MARKS [shaky | hasty] [check]")
    return 2
  }

  var voyage = Voyage {
    drawing: Drawing.new(1, artist.width, artist.height),
    rng: random.new(2),
    checks_every_byte: args.any(arg => arg == "check"),
  }

  voyage.run(count, Hand.all.first_where(hand => args.any(arg => arg == hand.name)) else :steady)
  var total = 0s
  for job, took in voyage.times {
    Log.line("{job} took {took.ms()} ms")
    total += took
  }

  Log.line("{total} in all")
  Console.print(voyage.digest.hex(16))
  0
}
