// What the two fits of a person share. The model (model.stet) steers the rounds, and the evidence
// (evidence.stet) names the trouble.
//
// Each is an extended Kalman filter, which estimates a skill and a cost for each setting. It learns
// a round at a time, keeps no history, and blames a surprise on the estimates that it's least sure
// of. Some doubt is added back after each round, until it's back to where it began, which is how a
// fit follows a person who changes. They differ on purpose in these ways:
// - The model has to steer from the first round, so its first guess is narrow. The evidence's is so
//   wide that it settles nothing. Their drifts were tuned apart too.
// - The model's costs are of a step, and the evidence's are of a whole range.
// - The model keeps its costs above 0, so that harder is never likelier. The evidence's are free.
// - The model takes the curve at its slope, unless a revision has merged steps, and damps each
//   change instead. The evidence has far too much doubt for that, so it always flattens the curve.

import ./logistic { Chance }

pub type Outcome = success | failure

// A skill or a cost, in log-odds. This is far more than any play can reach. Proofs about floats
// need some range.
pub type Estimate = F64 where -1e40 <= it <= 1e40

pub fn as_estimate(value: F64) -> Estimate { Estimate.of(value) else diverged() }

// That the filters stay stable despite rounding is tested, and isn't proved.
pub fn diverged() -> never { panic("the model's estimates have diverged") }

// The limit on a saved number that has none of its own. Play never leads to a larger one, and one
// that's far larger would soon overflow.
pub const max_saved = 1e12

// A fit's covariance has a row for the skill, and then one for each setting's cost.
pub const skill_row = 0

pub fn cost_row(at: Size) -> Int { at + 1 }

// This is pi / 8, rounded, which comes from matching the logistic curve to a normal one.
const flattening = 0.4

// Averaging the curve over log-odds with a variance of `doubt` is about the same as flattening it
// to this share of its slope.
pub fn flattened_slope(doubt: F64) -> F64 {
  claim if doubt >= 0.0 { 0.0 <= result <= 1.0 }

  1.0 / (1.0 + flattening * doubt).sqrt()
}

// What a round tells a fit: how much better it went than predicted, and how much doubt it removes.
pub data Lesson { surprise: F64, information: F64 }

// `predicted` is the round's chance on a curve that has this share of its slope.
pub fn Lesson.of(outcome: Outcome, predicted: Chance, slope: F64) -> Lesson {
  Lesson {
    surprise: slope * if outcome is :success { 1.0 - predicted } else { -predicted },
    information: slope * slope * predicted * (1.0 - predicted),
  }
}
