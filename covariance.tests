test "errors that go together cancel in a difference" {
  var covariance = Covariance.zero(2)
  covariance.add_outer([1.0, 2.0], 3.0)
  expect covariance.variance(0) == 3.0 and covariance.variance(1) == 12.0
  expect covariance.times([1.0, 0.0]) == [3.0, 6.0]
  expect covariance.variance_along([1.0, 1.0]) == 27.0
  expect covariance.variance_along([2.0, -1.0]) == 0.0
}

test "only a square, symmetric and positive definite matrix is a covariance" {
  expect Covariance.of([[2.0, -1.0], [-1.0, 1.0]]) is not none
  expect Covariance.of([[2.0, -1.0], [-1.0]]) is none
  expect Covariance.of([[2.0, -1.0], [1.0, 1.0]]) is none
  expect Covariance.of([[F64.nan()]]) is none
  expect Covariance.of([[1.0, 0.9, 0.9], [0.9, 1.0, 0.0], [0.9, 0.0, 1.0]]) is none
}

test "a selection keeps how the errors go together" {
  covariance =
    Covariance.of([[4.0, 1.0, 0.5], [1.0, 2.0, -1.0], [0.5, -1.0, 3.0]]) else panic("valid")
  expect covariance.select([1.0, -2.0, 0.0], [2, none, 1]).rows
    == [[8.0, 2.5, 0.0, -3.0], [2.5, 3.0, 0.0, -1.0], [0.0, 0.0, 0.0, 0.0], [-3.0, -1.0, 0.0, 2.0]]
}
