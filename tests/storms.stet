// Plays as many storms as its argument says.

import ./storm

fn main() -> u8 {
  count = Env.args().first()?.to_int() else return 2
  var status: u8 = 0
  for seed in 0..count {
    storm.play(seed) catch e {
      Log.line("storm {seed}: {e}")
      status = 1
    }
  }

  status
}
