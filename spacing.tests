test "kept values stay as far apart, around the present one" {
  expect revised([0.0, 1.0, 3.0], 1, 1.0, 100.0) == [-1.0, 0.0, 2.0]
}

test "new values between two kept ones are evenly spaced" {
  expect revised([0.0, none, 1.0, none, none, 7.0], 2, 9.0, 100.0)
    == [-1.0, -0.5, 0.0, 2.0, 4.0, 6.0]
}

test "each new step past an end is a stride long" {
  expect revised([none, none, 4.0, 5.0, none], 3, 1.5, 100.0) == [-4.0, -2.5, -1.0, 0.0, 1.5]
  expect revised([none, none, none], 2, 1.0, 100.0) == [-2.0, -1.0, 0.0]
}

test "new steps stop at the longest span, but kept ones never shrink" {
  before: List<AnyPlace?> = [none, 0.0, 4.0, none, none, none]
  expect revised(before, 1, 4.0, 16.0) == [-4.0, 0.0, 4.0, 8.0, 10.0, 10.0]
  expect revised(before, 1, 4.0, 3.0) == [0.0, 0.0, 4.0, 4.0, 4.0, 4.0]
}
