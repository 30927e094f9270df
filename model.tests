import random

test "a new model has the given odds at the starting levels" {
  model = Model.new([9, 4, 0], [3, 1, 0], 1.25)
  expect model.log_odds([3, 1, 0]).is_near(1.25, 1e-12)
  expect model.chance([4, 1, 0]) < model.chance([3, 1, 0]) < model.chance([3, 0, 0])
}

// Plays at random levels, as a person for whom the two settings' steps cost 0.9 and 0.2.
fn practice(edit model: Model, edit rng: random.Rng, skill: F64, rounds: Int) {
  for _ in 0..rounds {
    levels: [Size; 2] = [rng.below(6), rng.below(6)]
    log_odds = skill - 0.9 * F64(levels[0]) - 0.2 * F64(levels[1])
    is_won = rng.chance(1.0 / (1.0 + (-log_odds).exp()))
    model.learn(levels, if is_won { :success } else { :failure })
  }
}

test "it finds each setting's cost, and puts an improvement down to skill" {
  var model = Model.new([5, 5], [0, 0], 0.0), rng = random.new(each(0..10))
  for skill in [2.0, 4.0] {
    practice(edit model, edit rng, skill, 1000)
    expect model.log_odds([3, 3]).is_near(skill - 3.3, 1.0)
    expect model.terms[0].step_cost.is_near(0.9, 0.2)
    expect model.terms[1].step_cost.is_near(0.2, 0.2)
  }
}

test "a person who only wins hard rounds doesn't turn the model around" {
  var model = Model.new([5], [0], 0.0)
  for _ in 0..500 {
    model.learn([0], :failure)
    model.learn([5], :success)
  }

  expect 0.3 < model.chance([5]) < model.chance([0]) < 0.7
}

test "a setting that never moves takes no blame" {
  var model = Model.new([4, 4], [3, 0], 1.0)
  for round in 0..200 { model.learn([3, round % 5], :failure) }
  expect model.terms[0].step_cost.is_near(0.8, 1e-9)
}

test "a long streak is outweighed by a few rounds, but not by one" {
  var model = Model.new([5], [0], 0.0)
  for _ in 0..20_000 { model.learn([5], :success) }
  model.learn([5], :failure)
  expect model.chance([5]) > 0.9
  for _ in 0..5 { model.learn([5], :failure) }
  expect model.chance([5]) < 0.5
}

test "a success raises the chance of the same round, and a failure lowers it" (
  rounds: [(u8, Bool, Outcome)],
) {
  var model = Model.new([255, 1], [0, 0], 0.0)
  for (level, is_on, outcome) in rounds {
    levels: [Size; 2] = [level, if is_on { 1 } else { 0 }]
    before = model.log_odds(levels)
    model.learn(levels, outcome)
    rise = model.log_odds(levels) - before
    expect if outcome is :success { rise > -1e-9 } else { rise < 1e-9 }
  }
}

// A model whose one setting has steps that cost 0.4, 0.4, 1.6 and 0.8, with even odds at level 1.
fn uneven() -> Model {
  var model = Model.new([4], [0], 0.0)
  model.terms[0].places = [-0.5, 0.0, 0.5, 2.5, 3.5]
  model
}

test "uneven steps each have their own cost" {
  model = uneven()
  (level, log_odds) = each((0, 0.4), (1, 0.0), (2, -0.4), (3, -2.0), (4, -2.8))
  expect model.log_odds([level]).is_near(log_odds, 1e-12)
  expect model.burdens([level])[0].is_near(0.4 - log_odds, 1e-12)
  expect model.step_cost(0, 3, 2).is_near(1.6, 1e-12)
}

test "it finds the cost of uneven steps" {
  var model = uneven(), rng = random.new(each(0..10))
  true_log_odds = [1.2, 1.0, 0.8, 0.0, -0.4]
  for _ in 0..2000 {
    level = Size(rng.below(5))
    is_won = rng.chance(logistic.chance(true_log_odds[level]))
    model.learn([level], if is_won { :success } else { :failure })
  }

  expect model.terms[0].step_cost.is_near(0.4, 0.2)
}
