// Plays as many storms as its argument says, and then the same with a ship on the earlier
// release.

import ./storm

fn main() -> u8 {
  count = Env.args().first()?.to_int() else return 2
  var status: u8 = 0
  for is_ship_out_of_date in [false, true] {
    for seed in 0..count {
      storm.play(seed, is_ship_out_of_date) catch e {
        Log.line("storm.play({seed}, {is_ship_out_of_date}): {e}")
        status = 1
      }
    }
  }

  status
}
