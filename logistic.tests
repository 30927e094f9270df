expect chance(0.0) == 0.5
expect chance(F64.infinity()) == 1.0
expect chance(-F64.infinity()) == 0.0

test "the curve matches the usual formula" {
  for hundredths in -5000..=5000 {
    x = F64(hundredths) / 100.0
    expect chance(x).is_near(1.0 / (1.0 + (-x).exp()), 1e-7)
  }
}

test "the curve undoes log_odds" {
  probability = F64(each(1..100)) / 100.0
  expect chance(log_odds(probability)).is_near(probability, 1e-7)
}

test "a probability has log-odds in range, however near it is to 0 or 1" {
  var gap = 0.5
  while gap > 0.0 {
    expect LogOdds.of(log_odds(gap)) is not none
    if 1.0 - gap < 1.0 { expect LogOdds.of(log_odds(1.0 - gap)) is not none }
    gap /= 2.0
  }
}
