// Loads saves that no play led to, since the proofs leave out whether the model stays stable.

import challenge { Beat, Bounds, Keeper, Pace, Setting, Stage }
import json { Json }
import random { Rng }

// The layout of a save, with none of its checks.
data Save is Json {
  settings: List<Setting>,
  stage: Stage,
  pacer: Pacer,
  model: Model,
  evidence: Evidence?,
}

data Pacer { pace: Pace, beat: Beat, next_beat: Int = 0, correction: F64 }
data Model { skill: F64, terms: List<Term>, covariance: List<List<F64>> }
data Term { steps: Int, step_cost: F64, places: List<F64>? = none }

data Evidence { skill: F64, trials: List<Trial>, covariance: List<List<F64>> }
data Trial { cost: F64, anchor: F64 }

const tiny = 5e-324

fn pick<T: Copy>(edit rng: Rng, choices: [T]) -> T { choices[rng.below(choices.size)] }

fn extreme_pacer(edit rng: Rng) -> Pacer {
  target = pick(edit rng, [tiny, 0.5, 1.0.nextafter(0.0)])
  Pacer {
    pace: Pace { target, rhythm: [pick(edit rng, Beat.all)], swing: 1e300 },
    beat: pick(edit rng, Beat.all),
    correction: pick(edit rng, [-F64.max_value(), 0.0, F64.max_value()]),
  }
}

// The errors in the estimates almost wholly go together, which is where rounding does most harm.
fn nearly_singular(edit rng: Rng, deviations: [F64]) -> List<List<F64>> {
  var covariance = deviations.map(first => deviations.map(second => first * second))
  for at in 0..deviations.size { covariance[at][at] *= 1.0 + pick(edit rng, [1e-14, 1e-3]) }
  covariance
}

fn extreme_evidence(edit rng: Rng, count: Size) -> Evidence {
  var deviations: List<F64> = [pick(edit rng, [1e-150, 1.0, 999_000.0])]
  for _ in 0..count { deviations.push(pick(edit rng, [-14.1, -1.0, 1e-9, 14.1])) }
  estimates = [-1e12, -30.0, 0.0, 30.0, 1e12]
  Evidence {
    skill: pick(edit rng, estimates),
    trials: List.filled_by(count, _ => Trial {
      cost: pick(edit rng, estimates),
      anchor: pick(edit rng, [0.0, 1.0]),
    }),
    covariance: nearly_singular(edit rng, deviations),
  }
}

fn extreme_model(edit rng: Rng, steps: [Int]) -> Model {
  var deviations: List<F64> = [pick(edit rng, [1e-150, 1.0, 999_000.0])]
  for count in steps {
    spread = max(3.0, F64(count).sqrt()) / F64(count)
    deviations.push(spread * pick(edit rng, [-1.41, -1.0, 1e-9, 1.41]))
  }

  covariance = nearly_singular(edit rng, deviations)
  Model {
    skill: pick(edit rng, [-1e40, -30.0, 0.0, 30.0, 1e40]),
    terms: steps.map(count => Term { steps: count, step_cost: pick(edit rng, [0.0, 1.0, 40.0]) }),
    covariance,
  }
}

fn reloaded(keeper: Keeper) -> Keeper {
  restored = json.decode_saved<Keeper>(json.encode(keeper))
  expect restored.settings == keeper.settings and restored.stage == keeper.stage
  expect restored.chance_at(Map()) == keeper.chance_at(Map())
  restored
}

fn extreme_save(edit rng: Rng) -> Save {
  steps = List.filled_by(rng.below(4), _ => pick(edit rng, [1, 4, 1000]))
  Save {
    settings: List.filled_by(steps.size, at => {
      values = List.filled_by(steps[at] + 1, level => level)
      Setting { name: "{at}", values, level: pick(edit rng, [0, 1, steps[at]]) }
    }),
    stage: pick(edit rng, [Stage.not_started, :playing, :reported(:failure)]),
    pacer: extreme_pacer(edit rng),
    model: extreme_model(edit rng, steps),
    evidence: if rng.chance(0.3) { none } else { extreme_evidence(edit rng, steps.size) },
  }
}

fn play_on(edit keeper: Keeper, edit rng: Rng) {
  share_won = rng.float()
  for round in 0..200 {
    expect 0.0 <= keeper.next_round().chance <= 1.0
    keeper.report(if rng.chance(share_won) { :success } else { :failure })
    if round < 5 or round % 50 == 0 { _ = reloaded(keeper) }
  }
}

test "a save at the limits of what's accepted plays on, and can be saved again" {
  var rng = random.new(each(0..300))
  var keeper = json.decode_saved<Keeper>(json.encode(extreme_save(edit rng)))
  play_on(edit keeper, edit rng)
}

test "such a save plays on with extreme steps too, and after a revision" {
  var rng = random.new(each(0..300))
  var save = extreme_save(edit rng)
  for edit term in save.model.terms {
    if rng.chance(0.3) { continue }
    places = List.filled_by(term.steps + 1, _ => pick(edit rng, [-1e9, -1.0, 0.0, tiny, 1e4, 1e9]))
    term.places = places.sorted()
  }

  var keeper = json.decode_saved<Keeper>(json.encode(save))
  if rng.chance(0.5) { play_on(edit keeper, edit rng) }
  var declared: List<Setting> = [Setting { name: "new", values: [0, 1] }]
  for setting in keeper.settings {
    if rng.chance(0.2) { continue }
    kept = setting.values.filter(value => value == setting.value() or value % 1000 == 0)
    declared.push(Setting { name: setting.name, values: [-2, -1] + kept + [2000] })
  }

  chance = keeper.chance_at(Map())
  keeper.revise(declared)
  expect keeper.chance_at(Map()) == chance
  play_on(edit keeper, edit rng)
}

test "such a save plays on when bounds move its first round from one end to the other" {
  var rng = random.new(each(0..300))
  var keeper =
    json.decode_saved<Keeper>(json.encode(Save { ..extreme_save(edit rng), stage: :not_started }))
  for setting in copy keeper.settings {
    last = setting.values.size - 1
    keeper.set_bounds(setting.name, pick(edit rng, [
      Bounds { easiest: last },
      Bounds { hardest: 0 },
    ]))
  }

  play_on(edit keeper, edit rng)
}

test "a save that's almost certain of its estimates can be played, saved again and learned from" {
  save = Save {
    settings: [
      Setting { name: "noise", values: [0, 1], level: 1, is_locked: true },
      Setting { name: "hints", values: [1, 0], level: 1, is_locked: true },
    ],
    stage: :playing,
    pacer: Pacer { pace: Pace {}, beat: :normal, correction: 0.0 },
    model: Model {
      skill: 30.0,
      terms: [Term { steps: 1, step_cost: 1.0 }, Term { steps: 1, step_cost: 1.0 }],
      covariance: [[1e-30, 0.0, 0.0], [0.0, 1e-30, 0.0], [0.0, 0.0, 10.0]],
    },
    evidence: none,
  }

  var keeper = json.decode_saved<Keeper>(json.encode(save))
  for _ in 0..30 {
    keeper.report(:failure)
    keeper = reloaded(keeper)
    _ = keeper.next_round()
  }

  expect keeper.next_round().chance < 0.2
}
