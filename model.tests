test "a new model has the given odds at the starting levels" {
  model = Model.new([9, 4, 0], [3, 1, 0], 1.25)
  expect model.log_odds([3, 1, 0]).is_near(1.25, 1e-12)
  expect model.chance([4, 1, 0]) < model.chance([3, 1, 0]) < model.chance([3, 0, 0])
}
