// Decides what chance of success each round should aim for.

import ./logistic
import ./model { Outcome }
import ./problem { Problem }

// The log-odds by which each success beyond the target's share lowers the aim.
const correction_gain = 0.05

// How far the correction can go beyond half of the largest step, in log-odds.
const correction_slack = 0.2

// How often the person should succeed.
pub data Pace {
  // The share of all rounds that should succeed. It's above 0 and below 1.
  target: F64 = 0.75,
}

// The model alone can miss the target for good: it lags behind a person who keeps improving, and
// the target may fall between two coarse steps. So the aim is corrected by the outcomes themselves.
pub type Pacer { pub readonly pace: Pace, correction: F64 }
  claim 0.0 < @pace.target < 1.0

pub fn Pacer.new(take pace: Pace) -> Pacer fails Problem {
  if not (0.0 < pace.target < 1.0) { fail :target_out_of_range }
  Pacer { pace, correction: 0.0 }
}

// The log-odds of success that the round should have.
pub fn Pacer.aim(self) -> F64 { logistic.log_odds(@pace.target) + @correction }

// The correction only grows enough to tip the choice between two levels that are `largest_step`
// apart. With no limit, a long streak at the hardest settings would be paid back in failures.
pub fn Pacer.record(edit self, outcome: Outcome, largest_step: F64) {
  surplus = (if outcome is :success { 1.0 } else { 0.0 }) - @pace.target
  limit = largest_step / 2.0 + correction_slack
  @correction = (@correction - correction_gain * surplus).clamp(-limit, limit)
}
