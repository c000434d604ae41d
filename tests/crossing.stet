// Sends pictures over a link that loses nothing, however slow it is, however often the hosts try
// again, and whatever old packets turn up. It looks for the pictures' bytes in the packets, so it
// shares nothing with the link's own bookkeeping.

import doodles { Mark }
import random { Rng }
import ./hosts { Host, Packet, Setup }

pub type Waste = resent_what_had_arrived | resent_too_much | never_in_step

// `had` is how many of the other side's packets its sender had got.
data Sent { packet: Packet, arrival: Int, had: Size }

data Side {
  host: Host,
  // How often the host tries again, and how many packets it makes at each contact.
  impatience: F64,
  per_contact: Int,
  in_transit: Deque<Sent> = Deque(),
  // Packets that have arrived before, or were held up.
  late: List<Packet> = [],
  sent: Size = 0,
  received: Size = 0,
  known_to_have_arrived: Size = 0,
  // Each 8 bytes of this side's picture, and the first packet that had them, from 1.
  words: Map<u64, Size?> = Map(),
  bytes_resent: Size = 0,
}

type Crossing { rng: Rng, sides: [Side; 2], delay: Int, contacts: Int = 0 }

pub fn play(seed: Int) {
  var rng = random.new(seed)
  sides = [any_side(1, edit rng), any_side(2, edit rng)]
  stickers = List.filled_by(1 + rng.below(2), who => hosts.noisy_sticker(who, u16(rng.below(50))))
  delay = [0, 1, 8][rng.below(3)]
  lateness = [0.0, 0.2, 0.8][rng.below(3)]
  var crossing = Crossing { rng, sides, delay }
  if crossing.rng.chance(0.7) { crossing.live_and_restart(stickers[0]) }
  if crossing.rng.chance(0.5) { crossing.catch_up() }
  for who, sticker in stickers { crossing.sides[who].place(sticker) }
  crossing.catch_up(lateness)
}

fn any_side(author: u8, edit rng: Rng) -> Side {
  setup = Setup { width: 8, height: 8, max_packet: [200, 340, 3000, 65_535][rng.below(4)] }
  Side {
    host: Host.new(author, [], setup),
    impatience: [0.05, 0.5, 1.0][rng.below(3)],
    per_contact: [1, 3, 1000][rng.below(3)],
  }
}

fn Side.place(edit self, sticker: Mark) {
  :sticker(_, picture) = sticker else panic("it has to be a sticker")
  for at in 0..picture.rgba.size - 7 by 8 { @words[picture.rgba.load_le64(at)] = none }
  _ = @host.draw(sticker)
}

// Leaves late packets from an earlier link, which may have carried this very picture. Only one side
// restarts, since a packet from before both links can have the very bytes of a fresh request.
fn Crossing.live_and_restart(edit self, sticker: Mark) {
  if @rng.chance(0.5) { _ = @sides[0].host.draw(sticker) }
  @catch_up()
  for edit side in @sides {
    for _ in 0..@rng.below(300) >> @rng.below(8) {
      side.host.link.try_again()
      side.late.append(side.host.send_all())
    }
  }

  @sides[@rng.below(2)].host.restart([])
}

// Late packets begin at any time. Each may have to be asked about, so they stop at last.
fn Crossing.catch_up(edit self, lateness: F64 = 0.0) {
  first_late = @rng.below(100) >> @rng.below(6)
  for count in 0..2000 {
    @contact(if first_late <= count < 200 { lateness } else { 0.0 })
    if @sides[0].host.is_in_step()
        and @sides[1].host.is_in_step()
        and @sides[0].host.drawing.history() == @sides[1].host.drawing.history() {
      return
    }
  }

  fail Waste.never_in_step
}

fn Crossing.contact(edit self, lateness: F64) {
  @contacts += 1
  for edit side in @sides {
    if @rng.chance(side.impatience) { side.host.link.try_again() }
    for _ in 0..side.per_contact {
      packet = side.host.send() else break
      side.send(packet, @contacts + @delay)
    }
  }

  for who in 0..2 {
    while @sides[who].next_arrival(@contacts) is some(sent) {
      @sides[1 - who].receive(sent)
      @sides[who].late.push(sent.packet)
    }

    while @rng.chance(lateness) and @rng.choice(@sides[who].late) is some(packet) {
      _ = @sides[1 - who].host.receive(packet)
    }
  }
}

fn Side.send(edit self, take packet: Packet, arrival: Int) {
  @sent += 1
  for at in 0..packet.size - 7 {
    edit first = @words.get(packet.load_le64(at)) else continue
    if first is some(number) {
      if number <= @known_to_have_arrived { fail Waste.resent_what_had_arrived }
      @bytes_resent += 8
    } else {
      first = @sent
    }
  }

  if @bytes_resent > @allowance() { fail Waste.resent_too_much }
  @in_transit.push_back(Sent { packet, arrival, had: @received })
}

// Until word comes, a side may repeat 2,000 bytes of small packets, or one large one. That can
// happen as a picture begins, and again when it ends.
fn Side.allowance(self) -> Size { 2 * 2000 + min(@words.size * 8, 2 * @host.link.max_packet) }

fn Side.next_arrival(edit self, now: Int) -> Sent? {
  if (try @in_transit.first()).arrival <= now { @in_transit.pop_front() } else { none }
}

fn Side.receive(edit self, sent: Sent) {
  _ = @host.receive(sent.packet)
  @received += 1
  @known_to_have_arrived = sent.had
}
