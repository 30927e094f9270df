test "a pace that can't be played is refused" {
  expect Pacer.new(Pace { rhythm: [] }) fails :empty_rhythm
  swing = each(-0.1, 0.25, F64.nan(), F64.infinity())
  expect Pacer.new(Pace { rhythm: [:easy, :hard], swing }) fails :swing_out_of_range
}

test "a streak builds up only a small correction" {
  var pacer = Pacer.new(Pace { target: 0.5 })
  for _ in 0..1000 { pacer.record(:success, 0.0, 1.0) }
  expect pacer.aim(0.0, 1.0).is_near(-0.7, 1e-12)
}

test "a correction outlasts one round that's out of reach, but not a long run of them" {
  var pacer = Pacer.new(Pace { target: 0.5 })
  for _ in 0..1000 { pacer.record(:success, 0.0, 1.0) }
  pacer.relax()
  expect -0.7 < pacer.aim(0.0, 1.0) < -0.6
  for _ in 0..100 { pacer.relax() }
  expect pacer.aim(0.0, 1.0).is_near(0.0, 0.01)
}

test "at the correction's limit, only the beats that pull its way have a swing" {
  (outcome, easy, hard) = each((Outcome.success, -0.915, -2.3013), (Outcome.failure, 2.3013, 0.915))
  var pacer = Pacer.new(Pace { target: 0.5, rhythm: [:easy, :hard], swing: 0.3 })
  for _ in 0..1000 {
    pacer.begin_round()
    pacer.record(outcome, 1.0, 1.0)
  }

  for expected in [easy, hard] {
    pacer.begin_round()
    expect pacer.aim(1.0, 1.0).is_near(expected, 1e-4)
  }
}

// The strength at a target of 0.5, when the ends of what can move allow these chances.
fn strength_between(lowest: F64, highest: F64, take rhythm: List<Beat>) -> F64 {
  pacer = Pacer.new(Pace { target: 0.5, rhythm, swing: 0.2 })
  pacer.strength(logistic.log_odds(highest), logistic.log_odds(lowest) - hardest_margin)
}

test "the beats fade together to fit the nearer end" {
  expect strength_between(0.1, 0.9, [:easy, :hard]) == 1.0
  expect strength_between(0.1, 0.6, [:easy, :hard]).is_near(0.45, 1e-5)
  expect strength_between(0.4, 0.9, [:easy, :hard]).is_near(0.45, 1e-5)

  // Here the easy beat is 0.3 above the target, and the hard ones are 0.1 below it.
  expect strength_between(0.4, 0.9, [:easy, :hard, :hard, :hard]).is_near(0.9, 1e-5)
  expect strength_between(0.1, 0.6, [:easy, :hard, :hard, :hard]).is_near(0.3, 1e-5)
}

test "nothing swings past an end, or with beats that are all alike" {
  expect strength_between(0.6, 0.9, [:easy, :hard]) == 0.0
  expect strength_between(0.1, 0.4, [:easy, :hard]) == 0.0
  expect strength_between(0.1, 0.9, List.filled(3, each(Beat.all))) == 0.0
}

test "a round counts toward the target that it began with" {
  var pacer = Pacer.new(Pace { target: 0.5 })
  pacer.begin_round()
  pacer.replace_pace(Pace { target: 0.9, rhythm: [:hard] }, true)
  pacer.record(:success, 0.0, 1.0)
  expect pacer.correction.is_near(-0.025, 1e-12)
}

test "the wins that a rhythm was ahead by when it was cut short are left to the correction" {
  (played, wins_ahead) = each((1, 0.2), (2, 0.4), (3, 0.2), (4, 0.0))
  strength = each(0.0, 0.5, 1.0)
  var pacer = Pacer.new(Pace { target: 0.5, rhythm: [:easy, :easy, :hard, :hard], swing: 0.2 })
  for _ in 0..played { pacer.begin_round() }
  pacer.replace_pace(Pace {}, true)
  pacer.hand_over(strength)
  expect pacer.correction.is_near(-0.05 * strength * wins_ahead, 1e-12)
}

test "only a target that was played under gives the correction leeway" {
  (has_begun, leeway) = each((true, 2.1972), (false, 0.0))
  var pacer = Pacer.new(Pace { target: 0.5 })
  pacer.replace_pace(Pace { target: 0.01 }, has_begun)
  pacer.replace_pace(Pace { target: 0.9 }, has_begun)
  pacer.hand_over(0.0)
  expect pacer.leeway.is_near(leeway, 1e-4)
}
