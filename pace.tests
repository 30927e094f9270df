test "a lopsided rhythm still averages out to the target" {
  pace = Pace { target: 0.7, rhythm: [:easy, :easy, :easy, :hard], swing: 0.2 }
  expect pace.chance_on(:easy).is_near(0.8, 1e-12) and pace.chance_on(:hard).is_near(0.4, 1e-12)
}

test "only the beats in the rhythm have to fit" { expect Pace { target: 0.99 }.problem() is none }
