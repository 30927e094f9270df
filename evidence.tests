import random

// A model and its evidence, fed as a keeper feeds them.
data Learner { model: Model, shown: Evidence }

fn Learner.new(steps: [Size], start: [Size]) -> Learner {
  first = Model.new(steps, start, 1.0)
  Learner { shown: Evidence.new(first.fractions(start)), model: first }
}

fn Learner.learn(edit self, levels: [Size], outcome: Outcome) {
  @model.learn(levels, outcome)
  @shown.learn(levels, @model.fractions(levels), outcome)
}

fn Learner.trouble(self) -> Size? { @shown.trouble(@model.have_moved()) }

test "settings that never move have no say in the trouble" {
  var rng = random.new(each(0..40))
  costs = List.filled_by(2, _ => [0.2, 1.5][rng.below(2)])
  idle_steps = List.filled_by(1 + rng.below(4), _ => Size([0, 1, 19, 1000][rng.below(4)]))
  idle_levels = idle_steps.map(steps => Size(rng.below(steps + 1)))

  var plain = Learner.new([5, 5], [0, 0])
  var padded = Learner.new([5, 5] + idle_steps, [0, 0] + idle_levels)
  for _ in 0..500 {
    levels = List.filled_by(2, _ => Size(rng.below(6)))
    log_odds = costs[0] * (2.5 - F64(levels[0])) + costs[1] * (2.5 - F64(levels[1]))
    outcome: Outcome = if rng.chance(logistic.chance(log_odds)) { :success } else { :failure }
    plain.learn(levels, outcome)
    padded.learn(levels + idle_levels, outcome)
    expect padded.trouble() == plain.trouble()
  }

  if costs[0] != costs[1] { expect plain.trouble() == costs.find_max_by(cost => cost) }
}

test "an upset is a win at a harder level than a loss, in either order" {
  var trial = Trial { anchor: 0.0 }
  for (level, outcome, upsets) in [
    (2, Outcome.success, 0),
    (2, :failure, 0),
    (3, :failure, 0),
    (1, :failure, 1),
    (1, :failure, 1),
    (1, :success, 1),
    (4, :success, 2),
  ] {
    trial.note(level, outcome)
    expect trial.upsets == upsets
  }
}

// Evidence that's all but certain of these costs.
fn certain(costs: [Estimate], upsets: [Upsets]) -> Evidence {
  Evidence {
    skill: 0.0,
    trials: List.filled_by(costs.size, at => Trial {
      cost: costs[at],
      anchor: 0.0,
      upsets: upsets[at],
    }),
    covariance: Covariance.diagonal(List.filled(costs.size + 1, 1e-6)),
  }
}

test "the trouble clearly leads each other setting that has moved, and each has been tried" {
  expect certain([5.0, 9.0, 1.0], [2, 0, 2]).trouble([true; 3]) == 1
  expect certain([8.5, 9.0, 1.0], [2, 2, 2]).trouble([true; 3]) is none
  expect certain([5.0, 9.0, 1.0], [2, 2, 1]).trouble([true; 3]) is none
  expect certain([5.0, 21.0, 1.0], [2, 2, 1]).trouble([true; 3]) == 1
  expect certain([5.0, 9.0, 20.0], [2, 2, 0]).trouble([true, true, false]) == 1
  expect certain([5.0, 9.0], [2, 2]).trouble([false, true]) is none
}

test "a revision scales a range's cost, unless that leaves nothing known of it" {
  (factor, cost, upsets) =
    each((1.0, 5.0, 2), (3.0, 15.0, 2), (1e6, 6.0, 0), (0.0, 6.0, 0), (F64.nan(), 6.0, 0))
  stretch = Stretch { source: 1, factor, anchor: 0.25 }
  revised = certain([2.0, 5.0], [2, 2]).stretched([0.5, 1.0], [stretch])
  expect revised.trials == [Trial { cost, anchor: 0.25, upsets }]
  expect revised.log_odds([0.25]) == -6.0 and revised.to_saved() is not none
}
