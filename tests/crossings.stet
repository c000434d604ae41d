// Plays as many crossings as its argument says.

import ./crossing

fn main() -> u8 {
  count = Env.args().first()?.to_int() else return 2
  var status: u8 = 0
  for seed in 0..count {
    crossing.play(seed) catch e {
      Log.line("crossing.play({seed}): {e}")
      status = 1
    }
  }

  status
}
