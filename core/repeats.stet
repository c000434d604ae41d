// The earlier bodies that a retry, or the reply to one, may send again.
//
// Losses can come in a pattern, such as every third packet, or all but the first of each contact.
// If each try sent the same packets in the same order, the same answer could be lost every time. So
// a retry with nothing new to say repeats the last body. And once tries stop getting anywhere, some
// begin with a body picked by lot, which also moves the packets after it to other turns.
//
// Every byte is charged for, so a body is dropped once the other side has heard its packet or a
// later one. That side then has it, or can find out that it hasn't.

import splitmix

pub data Said { number: Int = 0, body: List<u8> = [] }

pub type Repeats {
  pub readonly last: Said = Said {},
  // The sample is one of this many bodies, each as likely as the others.
  sample: Said = Said {},
  candidates: Size = 0,
  // What's been sent again since the last new body.
  bytes_repeated: Size = 0,
  pending_try: PendingTry = :no_try,
  // The tries that have counted since either side's total last changed.
  fruitless_tries: Size = 0,
  // A large mark changes no total until it's whole, so the tries in the middle of one mustn't look
  // fruitless. A try only counts if we've sent all that we had since the one before.
  next_try_counts: Bool = false,
}

// Whether either side has tried again since our last packet, and if so whether that was counted in
// `fruitless_tries`.
type PendingTry = no_try | uncounted | counted

const max_fruitless_tries = 3

// Past this, repeats cost more than finding out whether they're needed.
const max_bytes_repeated = 2000

pub fn Repeats.new() -> Repeats { Repeats {} }

// Returns what goes in a packet, given what's new for it.
pub fn Repeats.choose(edit self, take fresh: Said) -> Said {
  if fresh.body.is_empty() and @is_sample_due(fresh.number) {
    @candidates = 1
    return @repeat(@sample) else fresh
  }

  is_retrying = @pending_try is not :no_try
  repeated = if fresh.body.is_empty() and is_retrying { @repeat(@last) } else { none }
  @pending_try = :no_try
  if fresh.body.is_empty() { return repeated else fresh }

  // A new body doesn't earn the old ones more repeats.
  if replace(edit @bytes_repeated, 0) > 0 { @candidates = 0 }
  @candidates += 1
  if lot(fresh.number, @candidates) == 0 { @sample = fresh }
  @last = fresh
  fresh
}

// Even the largest body may have to go once more, to get past a pattern of losses.
fn Repeats.repeat(edit self, take said: Said) -> Said? {
  is_cheap = @bytes_repeated + said.body.size <= max_bytes_repeated
  if said.body.is_empty() or not (is_cheap or (@bytes_repeated == 0 and @is_stuck())) {
    return none
  }

  @bytes_repeated += said.body.size
  said
}

// The other side has heard the packet with this number.
pub fn Repeats.note_heard(edit self, number: Int) {
  if @last.number <= number { @last.body = [] }
  if @sample.number <= number { (@sample, @candidates) = (@last, min(@candidates, 1)) }
}

pub fn Repeats.note_try(edit self) {
  if @next_try_counts {
    (@pending_try, @next_try_counts) = (:counted, false)
    @fruitless_tries += 1
  } else if @pending_try is :no_try {
    @pending_try = :uncounted
  }
}

pub fn Repeats.note_all_sent(edit self) { @next_try_counts = true }
pub fn Repeats.note_progress(edit self) { @fruitless_tries = 0 }

// Forgets the bodies and the tries. The last body's number stays, since it may yet be unheard.
pub fn Repeats.reset(edit self) { self = Repeats { last: Said { number: @last.number } } }

pub fn Repeats.is_sample_due(self, packet_number: Int) -> Bool {
  @is_stuck() and @candidates > 0 and lot(-packet_number, 2) == 0
}

fn Repeats.is_stuck(self) -> Bool {
  @pending_try is :counted and @fruitless_tries > max_fruitless_tries
}

fn lot(packet_number: Int, choices: Size) -> u64 {
  splitmix.mix(u64.wrap(packet_number) *% splitmix.increment) % u64(choices)
}
