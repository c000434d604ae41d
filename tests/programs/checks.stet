// What the scripts' programs use in place of a test's `expect`, and to time a drawing.

import doodles { Drawing, Message }

pub data Wrong { what: Text }
pub data TooSlow { took: Duration, limit: Duration }

pub fn check(what: Str, holds: Bool) {
  if not holds { fail Wrong { what } }
}

pub fn check_time(took: Duration, limit: Duration) {
  if took > limit { fail TooSlow { took, limit } }
}

pub data Timing { total: Duration = 0s, slowest_call: Duration = 0s }

pub fn time_to_receive(edit drawing: Drawing, messages: [Message], batch_size: Size) -> Timing {
  var timing = Timing {}
  for batch in messages.chunks(batch_size) {
    start = Clock.monotonic()
    _ = drawing.receive_all(batch)
    took = Clock.monotonic() - start
    timing = Timing { total: timing.total + took, slowest_call: max(timing.slowest_call, took) }
  }

  timing
}
