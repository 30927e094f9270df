part of logistic

spec fn squared(x: F64, times: Int) -> F64 {
  claim if 0.0 <= x <= 1.0 { 0.0 <= result <= 1.0 }

  if times <= 0 { return x }
  root = squared(x, times - 1)
  root * root
}

proof fn is_chance(odds_against: F64) {
  require odds_against >= 0.0

  claim 0.0 <= 1.0 / (1.0 + odds_against) <= 1.0
}

proof fn more_odds_less_chance(low: F64, high: F64) {
  require 0.0 <= low <= high

  claim 1.0 / (1.0 + high) <= 1.0 / (1.0 + low)
}

proof fn square_rises(low: F64, high: F64) {
  require 0.0 <= low <= high <= 1.0

  claim low * low <= high * high
}

proof fn squared_rises(low: Chance, high: Chance, times: Int) {
  require low <= high

  claim squared(low, times) <= squared(high, times)

  if times > 0 {
    squared_rises(low, high, times - 1)

    // One more squaring keeps the two in order.
    square_rises(squared(low, times - 1), squared(high, times - 1))
  }
}

proof fn decay_falls(low: F64, high: F64) {
  require 0.0 <= low <= high

  claim decay(low) >= decay(high)

  more_odds_less_chance(low / F64(1 << squarings), high / F64(1 << squarings))
  squared_rises(decay_root(high), decay_root(low), squarings)
}

proof fn likelier_falls(low: Chance, high: Chance) {
  require low <= high

  claim likelier(low) >= likelier(high)
  claim 1.0 - likelier(low) <= 1.0 - likelier(high)

  more_odds_less_chance(low, high)
}

proof fn halves_meet(left: Chance, right: Chance) {
  claim 1.0 - likelier(left) <= 0.5 <= likelier(right)
}
