// Plays on after a revision, as simulated people.

import challenge { Pace, Setting }
import random
import ./people { Person, Played, Session, dial, in_fours, in_turn, log_odds, success_rate }

// A setting whose values go from 0 to `last`.
fn up_to(name: Text, last: Int, step: Int = 1) -> Setting {
  Setting { name, values: List.filled_by(last / step + 1, level => level * step) }
}

fn listing(values: [Int]) -> Setting { Setting { name: "a", values: copy values } }

// A person with one dial, which has every value that these tests declare.
fn one_dial(skill: F64, step_cost: F64) -> Person {
  Person { skill, dials: [dial(1000, step_cost)] }
}

test "people keep their trouble and their level when a setting gains harder values" {
  person = Person { skill: 6.0, dials: [dial(10, 0.4), dial(8, 1.125), dial(5, 0.5)] }
  var named = 0, played = List<Played>()
  for seed in 0..100 {
    var session = Session.new(person, seed)
    _ = session.play(300)
    session.keeper.revise([up_to("a", 10), up_to("b", 10), up_to("c", 5)])
    if session.keeper.trouble() == "b" { named += 1 }
    played.extend(session.play(30))
  }

  expect named >= 75
  expect played.count(each => each.true_chance < 0.5) <= played.size * 5 / 100
}

test "experts are brought back to the target by harder values" {
  var played = List<Played>()
  for seed in 0..50 {
    var session = Session.new(Person { skill: 8.0, dials: [dial(5, 1.0)] }, seed)
    _ = session.play(200)
    session.keeper.revise([up_to("a", 9)])
    played.extend(session.play(300)[50..])
  }

  expect 0.72 <= success_rate(played) <= 0.78
}

test "a new setting is learned, and can turn out to be the trouble" {
  person = Person { skill: 6.0, dials: [dial(6, 0.3), dial(6, 0.3), dial(6, 1.5)] }
  var named = 0
  for seed in 0..30 {
    var session = Session.with_settings([up_to("a", 6), up_to("b", 6)], person, seed)
    _ = session.play(100)
    session.keeper.revise([up_to("c", 6), up_to("a", 6), up_to("b", 6)])
    _ = session.play(300)
    if session.keeper.trouble() == "c" { named += 1 }
  }

  expect named >= 21
}

// Twenty people play at `before` for `warm_up` rounds. This is their rate in rounds 101 to 400
// after the setting is revised to `after`, to which each one's present value is added.
fn rate_after(before: Setting, after: Setting, person: Person, warm_up: Int, pace: Pace) -> F64 {
  var played = List<Played>()
  for seed in 0..20 {
    var session = Session.with_settings([before], person, seed, pace)
    _ = session.play(warm_up)
    var values = copy after.values
    values.push_unique(session.keeper.settings[0].value())
    session.keeper.revise([Setting { ..after, values: values.sorted() }])
    played.extend(session.play(400)[100..])
  }

  success_rate(played)
}

test "the success rate is held near the target when a setting's steps change" {
  (before, after, person) = each(
    (up_to("a", 1), up_to("a", 40), one_dial(6.0, 0.2)),
    (up_to("a", 20, 20), up_to("a", 20), one_dial(4.0, 0.3)),
    (up_to("a", 20), up_to("a", 20, 5), one_dial(4.0, 0.3)),
    (up_to("a", 20), listing(up_to("a", 20).values + [30, 40, 50]), one_dial(6.5, 0.15)),
    (up_to("a", 30), listing([0, 1, 2, 3, 10, 20, 21, 22, 30]), one_dial(5.6, 0.3)),
    (up_to("a", 100), listing([200, 400, 600, 800, 1000]), one_dial(4.0, 0.005)),
  )

  pace = each(Pace {}, Pace { rhythm: in_fours, swing: 0.15 })
  expect rate_after(before, after, person, each(0, 200), pace).is_near(0.75, 0.035)
}

test "a fine setting that's thinned out before it's learned doesn't strand people at one value" {
  (last, step, person) = each(
    (20, 20, one_dial(2.7, 0.15)),
    (100, 100, one_dial(2.7, 0.03)),
    (1000, 200, one_dial(4.0, 0.006)),
  )

  pace = each(Pace {}, Pace { rhythm: in_fours, swing: 0.15 })
  rate = rate_after(up_to("a", last), up_to("a", last, step), person, 0, pace)
  expect rate.is_near(0.75, 0.035)
}

test "a thinned step that really is hopeless is soon left alone" {
  person = Person { skill: 4.0, dials: [dial(100, 0.16), dial(9, 0.5)] }
  var played = List<Played>()
  for seed in 0..20 {
    pace = Pace { rhythm: in_fours, swing: 0.15 }
    var session = Session.new(person, seed, pace)
    session.keeper.revise([up_to("a", 100, 100), up_to("b", 9)])
    played.extend(session.play(400)[100..])
  }

  expect played.count(each => each.true_chance < 0.01) <= played.size * 3 / 100
}

test "a step that has been halved until it costs nothing is still taken" {
  var played = List<Played>()
  for seed in 0..20 {
    var values: List<Int> = [0, 100]
    var session = Session.with_settings([listing(values)], one_dial(4.0, 0.06), seed)
    while values.size <= 100 {
      values.insert(1, values[1] - 1)
      session.keeper.revise([listing(values)])
    }

    played.extend(session.play(600)[300..])
  }

  expect success_rate(played).is_near(0.75, 0.035)
}

// Some of the values from 0 to 60, with both ends and the present one.
fn any_values(edit rng: random.Rng, present: Int) -> Setting {
  share = [0.15, 0.5, 1.0][rng.below(3)]
  var values = List<Int>()
  for value in 0..=60 {
    if value is 0 | 60 or value == present or rng.chance(share) { values.push(value) }
  }

  listing(values)
}

// The mean chance of ten people in the long run, after three revisions that are drawn from `seed`.
fn chance_after_revisions(person: Person, pace: Pace, seed: Int) -> F64 {
  var total = 0.0
  for luck in 0..10 {
    var rng = random.new(seed)
    var session = Session.with_settings([any_values(edit rng, 0)], person, luck, pace)
    for _ in 0..3 {
      _ = session.play([0, 5, 100][rng.below(3)])
      session.keeper.revise([any_values(edit rng, session.keeper.settings[0].value())])
    }

    total += session.play(800)[200..].sum(each => each.true_chance)
  }

  total / 6000.0
}

test "uneven steps keep people near the target, and no rhythm takes them much further" {
  seed = each(0..30)
  var rng = random.new(5000 + seed)
  target = 0.3 + 0.5 * rng.float()
  person = one_dial(log_odds(target) + 0.3 + 5.4 * rng.float(), 0.1)
  rhythm = if rng.chance(0.5) { in_fours } else { in_turn }
  pace = Pace { target, rhythm, swing: min(target, 1.0 - target) * rng.float() }

  steady_miss = (chance_after_revisions(person, Pace { target }, seed) - target).abs()
  expect steady_miss <= 0.03
  expect (chance_after_revisions(person, pace, seed) - target).abs() <= steady_miss + 0.03
}
