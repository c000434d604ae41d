// One side's half of a link's conversation. It takes in each header that arrives, and decides when
// to send a packet and what its header says. It never looks inside a body.

import ./headers { Call, Header, Status }
import ./numbering { Numbering }
import ./patience { Patience }
import ./peer { Peer }
import ./repeats { Repeats, Said }
import ./seen_bodies { SeenBodies }

pub type Contact {
  pub readonly numbers: Numbering,
  pub readonly peer: Peer = :unheard,
  seen: SeenBodies = SeenBodies.new(),
  repeats: Repeats = Repeats.new(),
  patience: Patience = Patience.new(),
  // Our packets up to this number, or their answers, may have been lost.
  maybe_lost_up_to: Int = 0,
  // The status in our last packet.
  told: Status? = none,
  next_call: Call = :hello,
  owes_reply: Bool = false,
}

pub fn Contact.new(messages_held: Size) -> Contact {
  Contact { numbers: Numbering.new(messages_held) }
}

pub fn Contact.is_in_step(self, total: u64) -> Bool { @peer.surely_holds(total) }

pub fn Contact.try_again(edit self) {
  if @next_call is :plain { @next_call = :retry }
  @suspect_losses()
}

fn Contact.suspect_losses(edit self) {
  @repeats.note_try()
  @maybe_lost_up_to = @repeats.last.number
  @patience.start_counting()
}

// Returns the other side's total, if it's time for this side to look for where they differ. That
// waits for a lull, since totals also differ while marks are on their way. But someone who never
// stops drawing mustn't put it off for good.
pub fn Contact.begin_comparison(edit self, total: u64, is_idle: Bool) -> u64? {
  theirs = try @peer.word()?.status
  is_lull = is_idle and theirs.activity is :idle and @is_heard()
  if not ((is_lull and total > theirs.total) or @patience.has_run_out()) { return none }
  @patience.stop_counting()
  theirs.total
}

pub fn Contact.note_news(edit self) { @patience.begin_trip(@numbers.sent) }

// A question that was asked in a packet up to this number, and is still open, won't be answered.
// Only a call to try again starts that count, since a packet that's merely overtaken costs nothing.
pub fn Contact.lost_up_to(self) -> Int {
  if @peer.word() is some(word) and word.status.activity is not :sending {
    min(@maybe_lost_up_to, word.heard)
  } else {
    0
  }
}

// Call this when the sides are in step.
pub fn Contact.rest(edit self) {
  @repeats.reset()
  @patience.stop_counting()
}

// Returns whether the packet's questions should be answered.
pub fn Contact.hear(edit self, header: Header) -> Bool {
  // No packet leaves us in step with anything but what it shows.
  claim every total: u64 {
    if @is_in_step(total) { total == header.status.total }
  }

  arrival = @numbers.hear(header)
  if arrival.may_follow_restart { @try_again() }
  @repeats.note_heard(header.heard)
  if arrival.order.is_highest { @note_progress(header) }
  @peer.hear(header, arrival, @numbers.sent)
  if header.call is not :plain { @suspect_losses() }
  if header.wants_reply or header.call is not :plain { @owes_reply = true }
  @seen.admit(header, arrival)
}

// This compares the header with the word before it, so it has to come before `peer` hears it.
fn Contact.note_progress(edit self, header: Header) {
  if not @peer.seems_to_hold(header.status.total) { @repeats.note_progress() }
  is_busy = header.status.activity is :sending or @told?.activity == :sending
  if not is_busy { @patience.note_heard(header.heard) }
}

// The most room that the next header can take.
pub fn Contact.header_size(self) -> Size {
  claim result <= 33

  // In a u64 this can't overflow, which the claim on `speak` would otherwise have to assume.
  headers.max_size(u64(@numbers.sent) + 1, u64(@numbers.heard))
}

// Whether the next packet should be left without a body, so that it can repeat an earlier one.
pub fn Contact.is_sample_due(self) -> Bool { @repeats.is_sample_due(@numbers.next()) }

// Returns a header and a body, or none if there's nothing to say.
pub fn Contact.speak(edit self, status: Status, body: [u8], room: Size) -> List<u8>? {
  require body.size <= room
  claim if result is some(contents) { contents.size <= (old self).header_size() + room }

  is_due = @next_call is not :plain or @owes_reply or @should_tell(status) or @should_ask(status)
  if body.is_empty() and not is_due { return none }

  sends_sample = body.is_empty() and @is_sample_due()
  number = @numbers.take_next()
  var said = @repeats.choose(Said { number, body })
  if said.body.size > room or number - said.number >= 1 << 32 { said = Said { number } }
  if @told?.total != status.total { @repeats.note_progress() }
  if status.activity is not :sending { @repeats.note_all_sent() }

  header = Header {
    status,
    call: @next_call,
    wants_reply: status.activity is not :sending and (@peer.words_differ() or not @is_heard()),
    age: u32(number - said.number),
    number,
    heard: @numbers.heard,
  }

  @told = status

  // A sample is an extra packet, so the one that was due is still to come.
  if not sends_sample { (@next_call, @owes_reply) = (:plain, false) }
  headers.encode(header, said.body)
}

fn Contact.is_heard(self) -> Bool { (@peer.word()?.heard else 0) >= @repeats.last.number }

// A new status can wait until the other side has finished sending, unless that's waiting for ours.
fn Contact.should_tell(self, status: Status) -> Bool {
  @told != status and (@peer.word()?.status.activity != :sending or @told?.activity == :sending)
}

// A side that isn't idle has answers coming anyway.
fn Contact.should_ask(self, status: Status) -> Bool {
  @peer.needs_asking(@numbers.sent) and status.activity is :idle
}
