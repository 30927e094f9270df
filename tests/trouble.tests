// Asks for the trouble of people whose true costs are known.

import challenge { Bounds, Keeper, Pace, Setting }
import random
import ./people { Dial, Person, Played, Session, Start, Told, beats, dial, names, ranges, told }

fn told_plainly(person: Person, checks: [Int]) -> List<Told> {
  told(person, checks, _ => {})
}

// The keepers of a hundred people alike, after 300 rounds each.
fn hundred_keepers(person: Person) -> List<Keeper> {
  List.filled_by(100, seed => {
    var session = Session.new(person, seed)
    _ = session.play(300)
    session.keeper
  })
}

test "the setting that causes the trouble is found" {
  culprit = each(0..3)
  dials = ranges([12, 6, 4], List.filled_by(3, at => if at == culprit { 9.0 } else { 2.0 }))
  person = Person { skill: 4.0, dials, gain_per_round: each(0.0, 0.01) }
  keepers = hundred_keepers(person)
  expect keepers.count(keeper => keeper.trouble() == names[culprit]) >= 70
  expect keepers.all(keeper => keeper.trouble() is none or keeper.trouble() == names[culprit])
}

test "the trouble is the setting whose range costs the most, even if its steps are small" {
  keepers = hundred_keepers(Person { skill: 6.0, dials: ranges([19, 2], [12.0, 3.0]) })
  expect keepers.count(keeper => keeper.trouble() == "a") >= 70
  expect keepers.all(keeper => keeper.trouble() != "b")
}

test "the setting that causes the trouble is found among six" {
  culprit = each(0, 3, 5)
  range_costs = List.filled_by(6, at => if at == culprit { 12.0 } else { 2.0 })
  keepers = hundred_keepers(Person { skill: 7.0, dials: ranges([6; 6], range_costs) })
  expect keepers.count(keeper => keeper.trouble() == names[culprit]) >= 70
  expect keepers.all(keeper => keeper.trouble() is none or keeper.trouble() == names[culprit])
}

test "the setting that causes the trouble is usually found among twelve, given longer" {
  person = Person { skill: 13.0, dials: ranges([6; 12], [12.0] + List.filled(11, 2.0)) }
  var found = 0
  for seed in 0..30 {
    var session = Session.new(person, seed)
    _ = session.play(600)
    if session.keeper.trouble() == "a" { found += 1 }
  }

  expect found > 15
}

test "the setting that causes the trouble is held lower in its range than the others" {
  culprit = each(0..3)
  dials = ranges([12, 6, 4], List.filled_by(3, at => if at == culprit { 9.0 } else { 2.0 }))
  person = Person { skill: 4.0, dials, gain_per_round: each(0.0, 0.01) }
  var times_lowest = 0
  for seed in 0..100 {
    var session = Session.new(person, seed)
    played = session.play(300)[100..]
    shares = List.filled_by(3, at => {
      F64(played.sum(each => each.round.values[names[at]])) / F64(dials[at].last)
    })

    if shares.find_min_by(share => share) == culprit { times_lowest += 1 }
  }

  // Not always: one step of a coarse culprit can use up so much skill that the others sit lower.
  expect times_lowest >= 90
}

test "a person who finds all the settings alike is seldom told that one is the trouble" {
  person = Person { skill: 7.0, dials: ranges(each([9, 9, 9], [12, 6, 4]), [4.0, 4.0, 4.0]) }
  keepers = hundred_keepers(person)
  expect keepers.count(keeper => keeper.trouble() is not none) <= 5
}

test "a person who finds twelve settings alike is seldom told that one is the trouble" {
  var named = 0
  for seed in 0..50 {
    var session = Session.new(Person { skill: 24.0, dials: ranges([9; 12], [4.0; 12]) }, seed)
    _ = session.play(150)
    if session.keeper.trouble() is not none { named += 1 }
  }

  expect named <= 5
}

test "a false trouble is rare at every stage, however many settings there are" {
  count = each(2, 3, 6, 8, 12, 20)
  dials = ranges(List.filled(count, 9), List.filled(count, 4.0), each(Start.all))
  person = Person { skill: 2.0 * F64(count), dials }
  var named = [0; 6]
  for seed in 0..30 {
    var session = Session.new(person, seed)
    for edit times in named {
      _ = session.play(50)
      if session.keeper.trouble() is not none { times += 1 }
    }
  }

  for times in named { expect times <= 5 }
}

test "settings with one value don't make one of the others look like the trouble" {
  person = Person { skill: 8.0, dials: ranges([9, 9, 0, 0], [8.0, 8.0, 0.0, 0.0]) }
  var session = Session.new(person, each(0..10))
  _ = session.play(1000)
  expect session.keeper.trouble() is none
}

test "a setting that's locked from the start doesn't hide the trouble" {
  person = Person { skill: 4.0, dials: ranges([4, 4, 19], [6.0, 1.0, 1.0]) }
  var session = Session.new(person, each(0..10))
  session.keeper.lock("c")
  _ = session.play(500)
  expect session.keeper.trouble() == "a"
}

test "the blame moves when the person's weakness does" {
  var session = Session.new(Person { skill: 5.0, dials: ranges([9, 9], [9.0, 2.0]) }, each(0..10))
  _ = session.play(500)
  expect session.keeper.trouble() == "a"
  session.person.dials = ranges([9, 9], [2.0, 9.0])
  _ = session.play(1000)
  expect session.keeper.trouble() == "b"
}

test "locking the costliest setting during play doesn't make another the trouble" {
  set_time_limit(120s)
  (person, before_lock) = each(
    (Person { skill: 7.5, dials: [dial(4, 2.5), dial(14, 0.45)] }, 3),
    (Person { skill: 8.0, dials: [dial(9, 1.2), dial(9, 0.8)] }, 5),
    (Person { skill: 11.0, dials: [dial(9, 1.4), dial(9, 0.9), dial(9, 0.2)] }, 300),
  )

  all = told(person, [300, 1000, 3000], session => {
    _ = session.play(before_lock)
    session.keeper.lock("a")
  })

  for answers in all { expect answers.anything() - answers.of("a") <= 10 }
}

test "bounding the costliest setting to one value during play doesn't make another the trouble" {
  all = told(Person { skill: 7.5, dials: [dial(4, 2.5), dial(14, 0.45)] }, [300, 1000], session => {
    _ = session.play(3)
    session.keeper.set_bounds("a", Bounds { easiest: 2, hardest: 2 })
  })

  for answers in all { expect answers.of("b") <= 10 }
}

test "beginners and experts are seldom told the wrong trouble" {
  set_time_limit(120s)
  (person, right) = each(
    (Person { skill: 3.0, dials: [dial(9, 0.8), dial(1, 12.0)] }, "b"),
    (Person { skill: 2.0, dials: [dial(9, 0.7), dial(1, 6.3)] }, "neither"),
    (Person { skill: 14.0, dials: [dial(3, 2.0, start: 1), dial(2, 4.0)] }, "b"),
    (Person { skill: 18.0, dials: [dial(4, 2.25), dial(4, 2.25)] }, "neither"),
    (Person { skill: 29.0, dials: [dial(10, 1.1), dial(8, 1.125), dial(5, 1.8)] }, "a"),
    (Person { skill: 11.6, dials: [dial(4, 3.0), dial(19, 0.4), dial(4, 0.5)] }, "a"),
  )

  for answers in told_plainly(person, [300, 1000, 3000]) {
    expect answers.anything() - answers.of(right) <= 10
  }
}

fn told_with_bounds(person: Person, checks: [Int], name: Text, bounds: Bounds) -> List<Told> {
  told(person, checks, session => session.keeper.set_bounds(name, bounds))
}

test "a bound that moves the first round doesn't make another setting the trouble" {
  held = Person { skill: 5.0, dials: [dial(9, 1.5, start: 5), dial(9, 0.9, start: 5)] }
  for answers in told_with_bounds(held, [300, 1000], "a", Bounds { hardest: 0 }) {
    expect answers.of("b") <= 10
  }

  alike = Person { skill: 7.0, dials: [dial(9, 0.45), dial(9, 0.45)] }
  for answers in told_with_bounds(alike, [300, 1000], "a", Bounds { easiest: 8 }) {
    expect answers.anything() <= 10
  }
}

test "a bound that moves the first round doesn't hide a real trouble" {
  found = [7, 2].map(start => {
    person = Person { skill: 6.0, dials: [dial(10, 0.4), dial(8, 1.125, start), dial(5, 0.5)] }
    told_with_bounds(person, [300], "b", Bounds { hardest: 2 })[0].of("b")
  })

  expect (found[0] - found[1]).abs() <= 15
}

test "a clear weakness is found" {
  (person, fewest) = each(
    (Person { skill: 4.0, dials: [dial(12, 0.2), dial(6, 1.5), dial(4, 0.5)] }, 70),
    (Person { skill: 6.0, dials: [dial(10, 0.4), dial(8, 1.125), dial(5, 0.5)] }, 60),
  )

  expect told_plainly(person, [300])[0].of("b") >= fewest
}

// This is a limit that README.md gives, and not a promise. Its 67 and 23 are of people with other
// luck.
test "a rightly named trouble can go back to none for a steady person" {
  person = Person { skill: 11.0, dials: [dial(9, 1.4), dial(9, 0.9), dial(9, 0.2)] }
  expect told_plainly(person, [300, 3300]).map(answers => answers.of("a")) == [65, 27]
}

// This is README.md's example. The seconds stay near their hardest, and never cause a loss.
test "a setting that causes every loss is the trouble" {
  var keeper = Keeper.new(
    [
      Setting { name: "speed", values: [20, 25, 30, 40, 50], level: 1 },
      Setting { name: "seconds", values: [60, 45, 30, 20] },
    ],
    Pace { rhythm: beats(each("enhn", "n")) },
  )

  fastest = each(25, 30, 40)
  for _ in 0..each(100, 3000) {
    keeper.report(if keeper.next_round().values["speed"] <= fastest { :success } else { :failure })
  }

  expect keeper.trouble() == "speed"
}

test "a keeper's only setting is the trouble, but not beside one that has never moved" {
  only = each(dial(19, 0.2), dial(9, 0.5), dial(4, 1.5), dial(1, 3.0))
  expect told_plainly(Person { skill: 3.0, dials: [only] }, [300])[0].of("a") >= 90

  beside = Person { skill: 3.0, dials: [only, dial(each(0, 4), 0.0)] }
  expect told(beside, [300], session => session.keeper.lock("b"), 20)[0].anything() == 0
}

// Two to four settings, whose ranges cost the same, or nearly, or not. The person may be a beginner
// or an expert, even past the ends.
fn any_person(edit rng: random.Rng) -> Person {
  costliest = 2.0 + 12.0 * rng.float()
  least_share = [1.0, 0.6, 0.1][rng.below(3)]
  var dials = List.filled_by([2, 2, 3, 4][rng.below(4)], at => {
    last = [1, 2, 3, 4, 6, 9, 14, 19][rng.below(8)]
    share = if at == 0 { 1.0 } else { least_share + (1.0 - least_share) * 0.8 * rng.float() }
    start = if rng.chance(0.3) { rng.below(last + 1) } else { 0 }
    dial(last, costliest * share / F64(last), start)
  })

  rng.shuffle(edit dials)
  total = dials.sum(each => each.range_cost())
  near_end = 4.0 * rng.float() - 1.0
  skill = 1.1 + [near_end, total - near_end, total * rng.float()][rng.below(3)]
  Person { skill, dials, gain_per_round: if rng.chance(0.2) { 0.01 } else { 0.0 } }
}

fn any_bounds(edit rng: random.Rng, setting: Dial) -> Bounds {
  easiest = rng.below(setting.last + 1)
  Bounds { easiest, hardest: min(easiest + rng.below(4), setting.last) }
}

// Whether the setting costs the most of those that have moved, and they don't all cost the same.
fn is_costliest(name: Text, person: Person, played: [Played]) -> Bool {
  var moved = Map<Text, F64>()
  for at, each in person.dials {
    first = played[0].round.values[names[at]]
    if played.any(later => later.round.values[names[at]] != first) {
      moved[names[at]] = each.range_cost()
    }
  }

  cost = moved.get(name) else return false
  moved.all((_, other) => other < cost + 1e-9) and moved.any((_, other) => other < cost - 1e-9)
}

test "people of every kind are seldom told the wrong trouble, whatever was locked or bounded" {
  set_time_limit(120s)
  var rng = random.new(9000 + each(0..150))
  person = any_person(edit rng)
  pace = Pace { rhythm: beats(if rng.chance(0.3) { "enhn" } else { "n" }) }
  held = rng.below(person.dials.size)
  before = [0, 3, 10, 30, 300][rng.below(5)]
  is_locked = rng.chance(0.3)
  bounds = if rng.chance(0.4) { any_bounds(edit rng, person.dials[held]) } else { Bounds {} }

  var wrong = [0; 4]
  for seed in 0..30 {
    var session = Session.new(person, seed, pace)
    var played = session.play(before)
    if is_locked { session.keeper.lock(names[held]) }
    session.keeper.set_bounds(names[held], bounds)
    for at, rounds in [50, 50, 200, 700] {
      played.append(session.play(rounds))
      if session.keeper.trouble() is some(name) and not is_costliest(name, person, played) {
        wrong[at] += 1
      }
    }
  }

  for times in wrong { expect times <= 5 }
}

test "it makes no difference whether a setting began at a value by its declaration or by a bound" {
  var rng = random.new(10_000 + each(0..100))
  person = any_person(edit rng)
  held = rng.below(person.dials.size)
  bounds = any_bounds(edit rng, person.dials[held])
  var bounded = Session.new(person, 0)
  bounded.keeper.set_bounds(names[held], bounds)

  var moved = copy person
  moved.dials[held].start = bounded.keeper.next_round().values[names[held]]
  var declared = Session.new(moved, 0)
  declared.keeper.set_bounds(names[held], bounds)

  _ = bounded.play(1)
  _ = declared.play(1)
  for setting in declared.keeper.settings {
    for value in setting.values {
      values = Map.of_pairs([(setting.name, value)])
      expect bounded.keeper.chance_at(values).is_near(declared.keeper.chance_at(values), 1e-6)
    }
  }
}
