// core/repeats.stet as it was in the earlier release (commit 4f443d4), without its comments and
// claims. Ships may still run that, so don't change what this does.

import splitmix

pub data Said { number: Int = 0, body: List<u8> = [] }

pub type Repeats {
  pub readonly last: Said = Said {},
  sample: Said = Said {},
  candidates: Size = 0,
  is_retrying: Bool = false,
  fruitless_tries: Size = 0,
  has_finished_since_try: Bool = false,
}

const max_fruitless_tries = 3

pub fn Repeats.new() -> Repeats { Repeats {} }

pub fn Repeats.choose(edit self, take fresh: Said) -> Said {
  if fresh.body.is_empty() and @is_sample_due(fresh.number) {
    @candidates = 1
    return @sample
  }

  is_retrying = replace(edit @is_retrying, false)
  if fresh.body.is_empty() {
    return if is_retrying and @candidates > 0 { @last } else { fresh }
  }

  @candidates += 1
  if lot(fresh.number, @candidates) == 0 { @sample = fresh }
  @last = fresh
  fresh
}

pub fn Repeats.note_try(edit self) {
  @is_retrying = true
  if replace(edit @has_finished_since_try, false) { @fruitless_tries += 1 }
}

pub fn Repeats.note_all_sent(edit self) { @has_finished_since_try = true }
pub fn Repeats.note_progress(edit self) { @fruitless_tries = 0 }
pub fn Repeats.forget_bodies(edit self) { self = Repeats { last: Said { number: @last.number } } }

pub fn Repeats.is_sample_due(self, packet_number: Int) -> Bool {
  is_stuck = @is_retrying and @fruitless_tries > max_fruitless_tries
  is_stuck and @candidates > 0 and lot(-packet_number, 2) == 0
}

fn lot(packet_number: Int, choices: Size) -> u64 {
  splitmix.mix(u64.wrap(packet_number) *% splitmix.increment) % u64(choices)
}
