// The earlier bodies that a retry, or the reply to one, may send again.
//
// Losses can come in a pattern, such as every third packet, or all but the first of each contact.
// If each try sent the same packets in the same order, the same answer could be lost every time. So
// a retry with nothing new to say repeats the last body. And once tries stop getting anywhere, some
// begin with a body picked by lot, which also moves the packets after it to other turns.
//
// Every byte is charged for, so a body is dropped once the other side has heard its packet or a
// later one. That side then has it, or can find out that it hasn't.

import splitmix

pub data Said { number: Int = 0, body: List<u8> = [] }

pub type Repeats {
  pub readonly last: Said = Said {},
  // The sample is one of this many bodies, each as likely as the others.
  sample: Said = Said {},
  candidates: Size = 0,
  // What's been sent again since the last new body.
  bytes_repeated: Size = 0,
  // Either side has tried again since our last packet, and whether that counted as a fruitless try.
  is_retrying: Bool = false,
  has_try_counted: Bool = false,
  fruitless_tries: Size = 0,
  has_finished_since_try: Bool = false,
}

const max_fruitless_tries = 3

// Past this, repeats cost more than finding out whether they're needed.
const max_bytes_repeated = 2000

pub fn Repeats.new() -> Repeats { Repeats {} }

// Returns what goes in a packet, given what's new for it.
pub fn Repeats.choose(edit self, take fresh: Said) -> Said {
  if fresh.body.is_empty() and @is_sample_due(fresh.number) {
    @candidates = 1
    return @repeat(@sample) else fresh
  }

  repeated = if fresh.body.is_empty() and @is_retrying { @repeat(@last) } else { none }
  (@is_retrying, @has_try_counted) = (false, false)
  if fresh.body.is_empty() { return repeated else fresh }

  // A new body doesn't earn the old ones more repeats.
  if replace(edit @bytes_repeated, 0) > 0 { @candidates = 0 }
  @candidates += 1
  if lot(fresh.number, @candidates) == 0 { @sample = fresh }
  @last = fresh
  fresh
}

// Even the largest body may have to go once more, to get past a pattern of losses.
fn Repeats.repeat(edit self, take said: Said) -> Said? {
  is_cheap = @bytes_repeated + said.body.size <= max_bytes_repeated
  if said.body.is_empty() or not (is_cheap or (@bytes_repeated == 0 and @is_stuck())) {
    return none
  }

  @bytes_repeated += said.body.size
  said
}

// The other side has heard the packet with this number.
pub fn Repeats.note_heard(edit self, number: Int) {
  if @last.number <= number { @last.body = [] }
  if @sample.number <= number { (@sample, @candidates) = (@last, min(@candidates, 1)) }
}

// A large mark changes no total until it's whole, so the tries in the middle of one don't count.
pub fn Repeats.note_try(edit self) {
  @is_retrying = true
  if not replace(edit @has_finished_since_try, false) { return }
  @fruitless_tries += 1
  @has_try_counted = true
}

pub fn Repeats.note_all_sent(edit self) { @has_finished_since_try = true }
pub fn Repeats.note_progress(edit self) { @fruitless_tries = 0 }
pub fn Repeats.forget_bodies(edit self) { self = Repeats { last: Said { number: @last.number } } }

pub fn Repeats.is_sample_due(self, packet_number: Int) -> Bool {
  @is_stuck() and @candidates > 0 and lot(-packet_number, 2) == 0
}

fn Repeats.is_stuck(self) -> Bool { @has_try_counted and @fruitless_tries > max_fruitless_tries }

fn lot(packet_number: Int, choices: Size) -> u64 {
  splitmix.mix(u64.wrap(packet_number) *% splitmix.increment) % u64(choices)
}
