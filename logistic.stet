// Converts between log-odds and chances.
//
// The curve doesn't use `F64.exp`, which doesn't promise to keep nearby numbers in order. It's made
// of operations that do, so that better odds never give a smaller chance, even in the last bit.

part proofs/logistic

pub type Chance = F64 where 0.0 <= it <= 1.0

// This has room for every probability that's above 0 and below 1, whose log-odds are -745 to 37.
pub type LogOdds = F64 where -1000.0 <= it <= 1000.0

const squarings = 24

// 1 / (1 + e^-log_odds), to within 1e-7.
pub fn chance(log_odds: F64) -> Chance {
  require not log_odds.is_nan()

  if log_odds >= 0.0 { likelier(decay(log_odds)) } else { 1.0 - likelier(decay(-log_odds)) }
}

pub fn log_odds(probability: F64) -> F64 {
  require 0.0 < probability < 1.0

  (probability / (1.0 - probability)).ln()
}

// The prover can't follow `F64.ln`, so that its result is a LogOdds is tested, and isn't proved.
pub fn logarithm_out_of_range() -> never { panic("a logarithm is out of range") }

// The chance of the likelier outcome, given the odds against it.
fn likelier(odds_against: Chance) -> Chance {
  proof is_chance(odds_against)
  1.0 / (1.0 + odds_against)
}

// e^-x, as (1 + x / n)^-n for a large power of two n.
fn decay(x: F64) -> Chance {
  require x >= 0.0

  claim identical(result, squared(decay_root(x), squarings))

  var power = decay_root(x)
  for done in 0..squarings {
    invariant identical(power, squared(decay_root(x), done))

    power *= power
  }

  power
}

fn decay_root(x: F64) -> Chance {
  require x >= 0.0

  proof is_chance(x / F64(1 << squarings))
  1.0 / (1.0 + x / F64(1 << squarings))
}

pub proof fn chance_rises(low: F64, high: F64) {
  require low <= high

  claim chance(low) <= chance(high)

  if low >= 0.0 {
    decay_falls(low, high)
    likelier_falls(decay(high), decay(low))
  } else if high < 0.0 {
    // The lower half of the curve mirrors the upper.
    decay_falls(-high, -low)
    likelier_falls(decay(-low), decay(-high))
  } else {
    halves_meet(decay(-low), decay(high))
  }
}

// This isn't trivial, since 0 equals -0.
pub proof fn equal_odds(one: F64, other: F64) {
  require one == other

  claim chance(one) == chance(other)

  chance_rises(one, other)
  chance_rises(other, one)
}
