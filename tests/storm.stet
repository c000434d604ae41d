// Plays a link through random drawing, restarts and bad packets, and checks its rules at each step.
// It only judges by each side's history, so it shares nothing with the link's own bookkeeping.

import doodles { Action, Drawing, Mark, Message, Stamp }
import random { Rng }
import ./hosts { Packet, Setup }
import ./releases { EitherLink, Release }

pub type Breach = falsely_in_step | invented_message | never_in_step | lost_message | never_silent

type History = Frozen<List<Message>>

// A packet, how many its device had sent before it, and what that had heard and held.
data Sent { packet: Packet, turn: Size, oldest_heard: Size, history: History }

data Side {
  release: Release,
  setup: Setup,
  drawing: Drawing,
  link: EitherLink,
  history: History = Frozen.of(List<Message>()),
  saves: List<History> = [Frozen.of(List<Message>())],
  sent: List<Sent> = [],
  in_transit: List<Sent> = [],
  // The other side's histories, as of the packets that this side's link has had.
  shown: List<History> = [],
  // Of those packets, the one that was sent last.
  latest_word: Sent? = none,
  // The turns of this link's first packet, and of the oldest that it has had.
  first_turn: Size = 0,
  oldest_heard: Size = Size.largest(),
  // Whether a packet has come, since the latest word, in which an earlier link answered an earlier
  // link. With no clock or random numbers, that can have the very bytes of a fresh answer.
  may_be_fooled: Bool = false,
}

// Which packets get through once the storm is over. A `pattern` has a bit for each packet in turn.
type Weather = fair | one_in(Int) | pattern(Int, Int) | first_of_each_try

// A mild storm delays, shuffles and repeats packets, but loses none, and nobody restarts or
// retries.
type Storm { rng: Rng, sides: [Side; 2], is_mild: Bool }

pub fn play(seed: Int, ship_release: Release = :current) {
  var rng = random.new(seed)
  common = hosts.pen_drawing(rng.below(200) >> rng.below(8))
  sides = [any_side(1, ship_release, common, edit rng), any_side(2, :current, common, edit rng)]
  var storm = Storm { rng, sides, is_mild: seed % 4 == 0 }
  for _ in 0..3 {
    for _ in 0..storm.rng.below(300) >> storm.rng.below(5) { storm.step(storm.rng.below(2)) }
    if storm.is_mild { storm.run_out() } else { storm.calm_down() }
  }
}

fn any_side(author: u8, release: Release, common: [Message], edit rng: Rng) -> Side {
  share = [0.0, 0.5, 0.97, 1.0][rng.below(4)]
  setup = Setup { width: 16, height: 16, max_packet: [200, 200, 340, 5000][rng.below(4)] }
  drawing = setup.load(author, common.filter(_ => rng.chance(share)))
  link = release.open_link(drawing, setup.max_packet)
  var side = Side { release, setup, drawing, link }
  _ = side.look()
  side
}

fn Side.restart(edit self, saved: [Message]) {
  @drawing = @setup.load(@drawing.author, saved)
  @link = @release.open_link(@drawing, @setup.max_packet)
  (@shown, @latest_word, @first_turn, @oldest_heard) = ([], none, @sent.size, Size.largest())
}

fn Side.is_in_step(edit self) -> Bool { @link.is_in_step(@drawing) }

// Both the last packet to arrive and the last to be sent have to show what this side holds. The
// earlier release only needed any one to.
fn Side.may_be_in_step(self) -> Bool {
  if @release is :earlier { return @shown.has(@history) }
  @shown.last() == @history and (@latest_word?.history == @history or @may_be_fooled)
}

// Brings `history` up to date, and returns what it has gained.
fn Side.look(edit self) -> List<Message> {
  now = @drawing.history()
  if now == @history.value { return [] }
  gained = now.filter(message => not @history.value.has(message))
  @history = Frozen.of(now)
  gained
}

fn Storm.any_mark(edit self) -> Mark {
  match @rng.below(3) {
    0 => hosts.dash(i16(@rng.below(3)))
    1 => hosts.pen_stroke(edit @rng, @rng.below(900) >> @rng.below(4))
    else => hosts.noisy_sticker(1, [u16(0), 2, 6, 7, 20][@rng.below(5)], i16(@rng.below(2)))
  }
}

fn Storm.step(edit self, who: Int) {
  match @rng.below(54) {
    0..=3 => {
      mark = @any_mark()
      _ = @sides[who].drawing.draw(mark, hosts.now)
    }
    4 | 5 => if @sides[who].drawing.newest_own_mark() is some(stamp) {
      _ = @sides[who].drawing.undo(stamp)
    }
    6..=8 => {
      action = if @rng.chance(0.2) { Action.undo } else { Action.draw(@any_mark()) }
      @receive_from_third(action, who)
    }
    9 | 10 => @sides[who].saves.push(@sides[who].history)
    11 => if not @is_mild and @rng.choice(@sides[who].saves) is some(save) {
      @sides[who].restart(save.value)
    }
    12 | 13 => if not @is_mild { @sides[who].link.try_again() }
    14..=16 => if @rng.choice(@sides[who].sent) is some(late) { @deliver(late, 1 - who) }
    17..=31 => for _ in 0..=@rng.below(4) {
      if @send(who) is some(sent) { @sides[who].in_transit.push(sent) }
    }
    32..=34 => @redo_any(who)
    35 => {
      number = 1 + @rng.below(2)
      action: Action = if @rng.chance(0.4) {
        :undo_redo(number)
      } else {
        :redo(number, @any_mark())
      }

      @receive_from_third(action, who)
    }
    else => for _ in 0..min(1 + @rng.below(4), @sides[who].in_transit.size) {
      at = @rng.below(@sides[who].in_transit.size)
      sent = @sides[who].in_transit.remove(at)
      if @is_mild or @rng.chance(0.8) { @deliver(sent, 1 - who) }
    }
  }

  _ = @sides[who].look()
  @check_in_step(who)
}

fn Storm.receive_from_third(edit self, take action: Action, who: Int) {
  stamp = Stamp { time: 1 + @rng.below(8), author: 3 }
  _ = @sides[who].drawing.receive(Message { stamp, action })
}

fn Storm.redo_any(edit self, who: Int) {
  edit drawing = @sides[who].drawing
  undone = drawing.history().filter(message => {
    message.stamp.author == drawing.author and message.action.mark() is none
  })

  // It's refused if the undo was before a restart.
  if @rng.choice(undone) is some(undo) {
    _ = drawing.redo(undo.stamp) catch :nothing_to_redo {}
  }
}

fn Storm.send(edit self, who: Int) -> Sent? {
  edit side = @sides[who]
  packet = try side.link.next_packet(side.drawing)
  if packet.size > side.setup.max_packet { panic("a packet is too large") }
  sent = Sent {
    packet,
    turn: side.sent.size,
    oldest_heard: side.oldest_heard,
    history: side.history,
  }

  side.sent.push(sent)
  sent
}

fn Storm.deliver(edit self, sent: Sent, who: Int) {
  is_between_earlier_links =
    sent.turn < @sides[1 - who].first_turn and sent.oldest_heard < @sides[who].first_turn
  edit side = @sides[who]
  if side.shown.last() != sent.history { side.shown.push(sent.history) }
  if sent.turn > (side.latest_word?.turn else -1) {
    (side.latest_word, side.may_be_fooled) = (sent, false)
  } else if is_between_earlier_links {
    side.may_be_fooled = true
  }

  side.oldest_heard = min(side.oldest_heard, sent.turn)
  _ = side.link.receive(edit side.drawing, sent.packet)
  gained = side.look()

  // A repeat may bring a mark that its sender has since undone.
  for message in gained {
    if @sides[1 - who].sent.last_where(any_sent => any_sent.history.value.has(message)) is none {
      fail Breach.invented_message
    }
  }

  @check_in_step(who)
}

fn Storm.check_in_step(edit self, who: Int) {
  edit side = @sides[who]
  if side.is_in_step() and not side.may_be_in_step() { fail Breach.falsely_in_step }
}

fn Storm.run_out(edit self) {
  everything = @sides[0].history.value + @sides[1].history.value
  for turn in 0..200 {
    who = turn % 2
    while @send(who) is some(sent) { @sides[who].in_transit.push(sent) }
    for sent in reverse @sides[who].in_transit.take() { @deliver(sent, 1 - who) }
  }

  if not @has_ended() { fail Breach.never_in_step }
  @check_end(everything)
}

fn Storm.any_weather(edit self) -> Weather {
  length = 2 + @rng.below(5)
  match @rng.below(5) {
    0 => :fair
    1 => :one_in(length)
    2 => :first_of_each_try
    else => :pattern(length, @rng.between(1, (1 << length) - 1))
  }
}

// Packets keep getting through, and a host or both keep trying again, after a silence or all the
// time.
fn Storm.calm_down(edit self) {
  everything = @sides[0].history.value + @sides[1].history.value
  (weather, is_impatient) = ([@any_weather(), @any_weather()], @rng.chance(0.2))
  (per_round, never_tries) = ([1, 3, 10_000][@rng.below(3)], @rng.below(4))
  var since_try = [0, 0], is_silent = true
  for _ in 0..20_000 {
    if is_silent or is_impatient {
      for who in 0..2 {
        if who != never_tries { @sides[who].link.try_again() }
      }

      since_try = [0, 0]
    }

    var arriving = List<(Sent, Int)>()
    for who in 0..2 {
      for _ in 0..per_round {
        sent = @send(who) else break
        gets_through = match weather[who] {
          :fair => true
          :one_in(count) => @rng.below(count) == 0
          :pattern(length, bits) => (bits >> (@sides[who].sent.size % length)) & 1 == 1
          :first_of_each_try => since_try[who] == 0
        }

        since_try[who] += 1
        if gets_through { arriving.push((sent, 1 - who)) }
      }
    }

    for (sent, who) in arriving { @deliver(sent, who) }
    is_silent = arriving.is_empty()
    if @has_ended() { return @check_end(everything) }
  }

  fail Breach.never_in_step
}

fn Storm.has_ended(edit self) -> Bool {
  @sides[0].is_in_step()
    and @sides[1].is_in_step()
    and @sides[0].drawing.history() == @sides[1].drawing.history()
}

fn Storm.check_end(edit self, everything: [Message]) {
  history = @sides[0].drawing.history()
  complete = Setup { width: 1, height: 1 }.load(0, history + everything)
  if complete.history() != history { fail Breach.lost_message }

  for turn in 0..8 {
    if @send(turn % 2) is some(sent) {
      if turn >= 6 { fail Breach.never_silent }
      @deliver(sent, 1 - turn % 2)
    }
  }
}
