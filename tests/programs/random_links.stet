// Plays far more storms or crossings than a test has time for. Its arguments are which, and how
// many.

import /tests/crossing
import /tests/storm

type Trial = storm | storm_with_earlier_release | crossing

fn play(trial: Trial, seed: Int) {
  match trial {
    :storm => storm.play(seed)
    :storm_with_earlier_release => storm.play(seed, ship_release: :earlier)
    :crossing => crossing.play(seed)
  }
}

fn main() -> u8 {
  [name, number] = Env.args() else return 2
  trial = Trial.all.first_where(each_trial => name == each_trial.name) else return 2
  count = number.to_int() else return 2
  var status: u8 = 0
  for seed in 0..count {
    play(trial, seed) catch e {
      Log.line("{trial.name} {seed}: {e}")
      status = 1
    }
  }

  status
}
