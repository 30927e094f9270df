// Draws revisions, and compares the keeper with what it said before and with a plain model.

import challenge { Keeper, Pace, Setting }
import json
import random { Rng }

const names: List<Text> = ["a", "b", "c", "d", "e"]

fn named(settings: [Setting], name: Str) -> Setting? {
  settings.first_where(setting => setting.name == name)
}

// A declaration that can follow `before`. Each list is some of 0 to 19, in order.
fn any_declaration(edit rng: Rng, before: [Setting]) -> List<Setting> {
  var declared = List<Setting>()
  for name in names {
    if rng.chance(0.25) { continue }
    present = named(before, name).map(setting => setting.value()) else rng.below(20)
    share = [0.0, 0.1, 0.4, 0.9][rng.below(4)]
    var values = List<Int>()
    for value in 0..20 {
      if value == present or rng.chance(share) { values.push(value) }
    }

    declared.push(Setting {
      name,
      values,
      level: rng.below(values.size),
      is_locked: rng.chance(0.2),
    })
  }

  rng.shuffle(edit declared)
  declared
}

// Plays as a person whose trouble is "b".
fn play(edit keeper: Keeper, edit rng: Rng, rounds: Int) {
  for _ in 0..rounds {
    var log_odds = 5.0
    for name, value in keeper.next_round().values {
      log_odds -= F64(value) * if name == "b" { 0.6 } else { 0.05 }
    }

    keeper.report(if rng.chance(chance_of(log_odds)) { :success } else { :failure })
  }
}

fn chance_of(log_odds: F64) -> F64 { 1.0 / (1.0 + (-log_odds).exp()) }

// Values that both lists of settings have.
fn any_shared_values(edit rng: Rng, before: [Setting], after: [Setting]) -> Map<Text, Int> {
  var chosen = Map<Text, Int>()
  for setting in after {
    earlier = named(before, setting.name) else continue
    shared = setting.values.filter(value => earlier.values.has(value))
    chosen[setting.name] = shared[rng.below(shared.size)]
  }

  chosen
}

test "revisions keep each value, lock and chance, at any moment of play" {
  var rng = random.new(each(0..100))
  var keeper = Keeper.new(any_declaration(edit rng, []), Pace { rhythm: [:easy, :normal, :hard] })
  for _ in 0..12 {
    play(edit keeper, edit rng, [0, 1, 30][rng.below(3)])
    if rng.chance(0.5) { _ = keeper.next_round() }
    before = copy keeper
    declared = any_declaration(edit rng, before.settings)
    keeper.revise(declared)

    expect keeper.settings.size == declared.size
    for at, setting in keeper.settings {
      expect setting.name == declared[at].name and setting.values == declared[at].values
      expected = named(before.settings, setting.name) else declared[at]
      expect setting.value() == expected.value() and setting.is_locked == expected.is_locked
    }

    for _ in 0..10 {
      values = any_shared_values(edit rng, before.settings, keeper.settings)
      expect keeper.chance_at(values).is_near(before.chance_at(values), 1e-9)
    }

    expect json.decode_saved<Keeper>(json.encode(keeper)) == keeper
  }
}

// For each of a setting's values, the log-odds that it takes away, as the rules word it.
type Costs = Map<Int, F64>

fn guessed(values: [Int]) -> Costs {
  step = 1.6 / F64(max(values.size - 1, 1)).sqrt()
  Map.of_pairs(List.filled_by(values.size, at => (values[at], step * F64(at))))
}

fn revised(before: Costs, values: [Int]) -> Costs {
  if before.size == 1 { return guessed(values) }
  known = before.values()
  average = (known[known.size - 1] - known[0]) / F64(known.size - 1)

  var after = Costs()
  for at, value in values {
    below = values[..at + 1].find_last_where(each => before.has(each))
    above = values[at..].find_where(each => before.has(each)).map(offset => at + offset)
    after[value] = match (below, above) {
      (some(low), some(high)) => {
        share = if low == high { 0.0 } else { F64(at - low) / F64(high - low) }
        (1.0 - share) * before[values[low]] + share * before[values[high]]
      }
      (some(low), none) => before[values[low]] + average * F64(at - low)
      (none, some(high)) => before[values[high]] - average * F64(high - at)
      (none, none) => panic("the present value is kept")
    }
  }

  after
}

test "every value's chance is as the rules say, through any chain of revisions" {
  var rng = random.new(each(0..100))
  var keeper = Keeper.new([], Pace { target: 0.5 }), costs = Map<Text, Costs>()
  for _ in 0..8 {
    declared = any_declaration(edit rng, keeper.settings)
    keeper.revise(declared)
    costs = Map.of(declared, setting => {
      earlier = costs.get(setting.name) else return (setting.name, guessed(setting.values))
      (setting.name, revised(earlier, setting.values))
    })

    for setting in keeper.settings {
      for value, cost in costs[setting.name] {
        expected = chance_of(costs[setting.name][setting.value()] - cost)
        expect keeper.chance_at(Map.of_pairs([(setting.name, value)])).is_near(expected, 1e-6)
      }
    }
  }
}

fn even_values(name: Text) -> Setting { Setting { name, values: List.filled_by(10, at => 2 * at) } }

test "adding a setting, adding values between kept ones, or reordering leaves the trouble" {
  var times_named = 0
  for seed in 0..40 {
    var rng = random.new(seed)

    // "c" is never learned, and mustn't seem to be once it has more values.
    idle = Setting { ..even_values("c"), level: 3, is_locked: true }
    var keeper = Keeper.new([even_values("a"), even_values("b"), idle])
    for _ in 0..5 {
      play(edit keeper, edit rng, rng.below(25))
      trouble = keeper.trouble()
      if trouble is not none { times_named += 1 }

      var declared = copy keeper.settings
      for edit setting in declared {
        if rng.chance(0.5) { setting.values.push_unique(1 + rng.below(17)) }
        setting.values.sort()
      }

      if rng.chance(0.3) { declared.push(even_values("new {declared.size}")) }
      rng.shuffle(edit declared)
      keeper.revise(declared)
      expect keeper.trouble() == trouble
    }
  }

  expect 40 <= times_named <= 160
}

fn range_cost(keeper: Keeper, setting: Setting) -> F64 {
  odds = setting.values.map(value => {
    chance = keeper.chance_at(Map.of_pairs([(setting.name, value)]))
    chance / (1.0 - chance)
  })

  (odds[0] / odds[odds.size - 1]).ln()
}

test "a revised keeper is as sure as one that wasn't, and so learns as much from the same round" {
  var rng = random.new(each(0..100))
  var plain = Keeper.new([even_values("a"), even_values("b"), even_values("c")])
  play(edit plain, edit rng, each(0, 3, 100))
  _ = plain.next_round()
  var keeper = copy plain
  keeper.revise(any_declaration(edit rng, plain.settings))

  outcome = each(challenge.Outcome.all)
  plain.report(outcome)
  keeper.report(outcome)

  // A range is taken to cost at least 0.5, so the steps of a longer one can get cheaper than these.
  if plain.settings.any(setting => range_cost(plain, setting) < 0.501) { return }
  for _ in 0..10 {
    values = any_shared_values(edit rng, plain.settings, keeper.settings)
    expect keeper.chance_at(values).is_near(plain.chance_at(values), 1e-6)
  }
}

// Each time, the setting gains a value at each end, and then keeps only those and its present one.
// Or it gains one on each side of its present one, and keeps only those.
test "a setting that's stretched or shrunk again and again still plays and saves" {
  is_stretched = each(true, false)
  var rng = random.new(each(0..5))
  var keeper = Keeper.new([Setting { name: "a", values: [-1, 0, 1], level: 1 }])
  for round in 2..2500 {
    present = keeper.settings[0].value()
    before = copy keeper.settings[0].values
    after: List<Int> = [-round, present, round]
    both = if is_stretched {
      [-round] + before + [round]
    } else {
      before.flat_map(value => if value == present { copy after } else { [value] })
    }

    chances = before.map(value => keeper.chance_at(Map.of_pairs([("a", value)])))
    keeper.revise([Setting { name: "a", values: both }])
    for at, value in before {
      expect keeper.chance_at(Map.of_pairs([("a", value)])).is_near(chances[at], 1e-9)
    }

    keeper.revise([Setting { name: "a", values: after }])
    expect json.decode_saved<Keeper>(json.encode(keeper)) == keeper
    if round % 50 == 0 { play_at_random(edit keeper, edit rng, 20) }
  }
}

fn play_at_random(edit keeper: Keeper, edit rng: Rng, rounds: Int) {
  for _ in 0..rounds {
    _ = keeper.next_round()
    keeper.report(if rng.chance(0.75) { :success } else { :failure })
  }
}

test "very fine settings can be revised" {
  fine = Setting { name: "fine", values: List.filled_by(100_000, at => 2 * at), level: 50_000 }
  var keeper = Keeper.new([fine]), rng = random.new(0)
  play_at_random(edit keeper, edit rng, 100)
  before = copy keeper
  keeper.revise([Setting { ..fine, values: List.filled_by(300_000, at => at - 50_000) }])
  for value in 99_000..101_000 by 100 {
    values: Map<Text, Int> = Map.of_pairs([("fine", value)])
    expect keeper.chance_at(values).is_near(before.chance_at(values), 1e-9)
  }

  play_at_random(edit keeper, edit rng, 100)
  expect json.decode_saved<Keeper>(json.encode(keeper)) == keeper
}
