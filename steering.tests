// The move for two like settings, whose steps each cost 0.8, from levels where the odds are even.
fn move_from(levels: [Size; 2], aim: F64, last: Outcome) -> Move? {
  current = levels.map(level => Setting { name: "", values: [1, 2, 3, 4, 5], level })
  choose(Model.new([4, 4], levels, 0.0), current, [Limits {}; 2], aim, last)
}

test "the heaviest burden is eased, and the lightest is raised" {
  expect move_from([3, 1], 1.0, each(Outcome.all)) == Move { at: 0, direction: :easier }
  expect move_from([3, 1], -1.0, :success) == Move { at: 1, direction: :harder }
}

test "nothing is raised after a failure, however easy the round looks" {
  expect move_from([2, 2], -5.0, :failure) is none
}

test "nothing moves past its last value" {
  expect move_from([0, 0], 5.0, :failure) is none
  expect move_from([4, 4], -5.0, :success) is none
}

test "a well-known round that's on its aim is left alone" {
  var known = Model.new([2], [1], 0.0)
  for round in 0..300 {
    known.learn([0], if round % 4 == 0 { :failure } else { :success })
    known.learn([1], if round % 2 == 0 { :failure } else { :success })
    known.learn([2], if round % 4 == 0 { :success } else { :failure })
  }

  current = [Setting { name: "", values: [1, 2, 3], level: 1 }]
  expect choose(known, current, [Limits {}], known.log_odds([1]) + each(-0.2, 0.2), :success)
    is none
}

test "a bound is an end, for the aim and for the size of a step" {
  model = Model.new([4], [2], 0.0)
  current = [Setting { name: "", values: [1, 2, 3, 4, 5], level: 2 }]
  limits = [Limits { easiest: 1, hardest: 2 }]
  expect log_odds_at_end(model, current, limits, :easier) == model.log_odds([1])
  expect log_odds_at_end(model, current, limits, :harder) == model.log_odds([2])
  expect is_out_of_reach(model, current, limits, -1.0)
  expect not is_out_of_reach(model, current, limits, 1.0)
  expect largest_step(model, current, [Limits { easiest: 2, hardest: 2 }]) == 0.0
}
