// Bounds a small keeper's settings, and then those of simulated people.

import challenge { Bounds, Keeper, Outcome, Pace, Round, Setting }
import json
import random
import ./fixtures { noise, play, small_keeper, speed, speeds, timer }
import ./people {
  Person, Played, Session, Start, added_miss, any_pace, in_fours, in_turn, log_odds, mean_miss,
  ranges, success_rate,
}

fn Round.pair(self) -> (Int, Int) { (@values["speed"], @values["noise"]) }

test "a setting starts with no bounds, and new ones replace both of the last" {
  var keeper = small_keeper()
  expect keeper.bounds("speed") == Bounds {}
  for bounds in [
    Bounds { hardest: 40 },
    Bounds { easiest: 30 },
    Bounds { easiest: 20, hardest: 50 },
    Bounds {},
  ] {
    keeper.set_bounds("speed", bounds)
    expect keeper.bounds("speed") == bounds and keeper.bounds("noise") == Bounds {}
    expect json.decode_saved<Keeper>(json.encode(keeper)) == keeper
  }

  expect json.encode(keeper) == json.encode(small_keeper())
}

test "refused bounds change nothing, and nor do the ones in force" {
  var keeper = small_keeper()
  if each(false, true) { _ = keeper.next_round() }
  if each(false, true) {
    keeper.set_bounds("speed", Bounds { easiest: 30, hardest: 30 })
  }

  saved = json.encode(keeper)

  expect keeper.bounds("timer") fails :unknown_setting("timer")
  expect keeper.set_bounds("timer", Bounds {}) fails :unknown_setting("timer")
  expect keeper.set_bounds("speed", Bounds { hardest: 35 }) fails :unknown_value("speed", 35)
  expect keeper.set_bounds("speed", Bounds { easiest: 0 }) fails :unknown_value("speed", 0)
  reversed = Bounds { easiest: 40, hardest: 30 }
  expect keeper.set_bounds("speed", reversed) fails :bounds_reversed("speed")
  keeper.set_bounds("speed", keeper.bounds("speed"))
  expect json.encode(keeper) == saved
}

test "bounds go by the order of the list, and not of the numbers" {
  var keeper = Keeper.new([timer])
  keeper.set_bounds("timer", Bounds { easiest: 60, hardest: 45 })
  reversed = Bounds { easiest: 45, hardest: 60 }
  expect keeper.set_bounds("timer", reversed) fails :bounds_reversed("timer")
}

test "a revision can't leave out a bound" {
  var keeper = small_keeper()
  keeper.set_bounds("speed", Bounds { easiest: 20, hardest: 40 })
  saved = json.encode(keeper)
  expect keeper.revise([speeds([20, 30, 50]), noise]) fails :bound_dropped("speed", 40)
  expect keeper.revise([noise, speeds([30, 40, 50])]) fails :bound_dropped("speed", 20)
  expect json.encode(keeper) == saved
}

test "bounds stay at their values through a revision, and go when their setting does" {
  var keeper = small_keeper()
  bounds = Bounds { easiest: 20, hardest: 50 }
  keeper.set_bounds("speed", bounds)
  keeper.set_bounds("noise", Bounds { hardest: 1 })
  keeper.revise([timer, speeds([10, 20, 25, 30, 35, 50, 60])])
  expect keeper.bounds("speed") == bounds and keeper.bounds("timer") == Bounds {}
  keeper.revise([noise, speed])
  expect keeper.bounds("speed") == bounds and keeper.bounds("noise") == Bounds {}
}

test "a setting stops at its hardest value allowed, until that's lifted" {
  var keeper = small_keeper()
  keeper.set_bounds("speed", Bounds { hardest: 40 })
  expect keeper.chance_at(Map.of_pairs([("speed", 50)])).is_near(0.321, 0.001)
  rounds = play(edit keeper, :success, 50)
  expect rounds.all(round => round.values["speed"] != 50)
  expect rounds[40..].all(round => round.pair() == (40, 2))

  keeper.set_bounds("speed", Bounds {})
  expect play(edit keeper, :success, 10)[9].values["speed"] == 50
}

test "a setting stops at its easiest value allowed, until other bounds replace it" {
  var keeper = small_keeper()
  keeper.set_bounds("speed", Bounds { easiest: 30 })
  expect play(edit keeper, :failure, 30).all(round => round.pair() == (30, 0))
  keeper.set_bounds("speed", Bounds { hardest: 40 })
  expect play(edit keeper, :failure, 10)[9].values["speed"] == 20
}

test "a bound holds after a revision and a save" {
  var keeper = small_keeper()
  keeper.set_bounds("speed", Bounds { hardest: 40 })
  expect keeper.revise([speeds([20, 30, 50]), noise]) fails :bound_dropped("speed", 40)
  keeper.revise([speeds([10, 20, 30, 35, 40, 45, 50]), noise])
  keeper = json.decode_saved<Keeper>(json.encode(keeper))
  rounds = play(edit keeper, :success, 50)
  expect rounds.all(round => round.values["speed"] <= 40) and rounds[49].values["speed"] == 40
}

test "a setting that's too easy takes the round's step" {
  var bounded = small_keeper()
  _ = play(edit bounded, :success, 1)
  var free = copy bounded
  bounded.set_bounds("noise", Bounds { easiest: 1 })
  round = bounded.next_round()
  expect round.pair() == (30, 1) and round.chance.is_near(0.590, 0.001)
  expect free.next_round().pair() == (40, 0)
}

test "a setting that's too hard comes down after the round in play, however well that goes" {
  var keeper = small_keeper()
  _ = play(edit keeper, :success, 50)
  round = keeper.next_round()
  expect round.pair() == (50, 2)
  keeper.set_bounds("speed", Bounds { hardest: 40 })
  expect play(edit keeper, :success, 1) == [round]
  expect play(edit keeper, :success, 20).all(later => later.pair() == (40, 2))
}

test "a setting that's too easy waits for a success, and only the others are eased" {
  var keeper = Keeper.new([speed, Setting { ..noise, level: 1 }])
  _ = play(edit keeper, :failure, 1)
  keeper.set_bounds("speed", Bounds { easiest: 50 })
  expect play(edit keeper, :failure, 10).all(round => round.pair() == (30, 0))
  expect play(edit keeper, :success, 3).map(round => round.pair()) == [(30, 0), (40, 0), (50, 0)]
}

test "a locked setting stays outside its bounds until it's unlocked" {
  var keeper = Keeper.new([Setting { ..speed, is_locked: true }, noise])
  (bounds, inside) = each((Bounds { hardest: 20 }, 20), (Bounds { easiest: 40 }, 40))
  keeper.set_bounds("speed", bounds)
  rounds = play(edit keeper, :success, 20)
  expect rounds.all(round => round.values["speed"] == 30) and rounds[19].values["noise"] == 2
  keeper.unlock("speed")
  expect keeper.next_round().values["speed"] == inside
}

test "settings come inside one step a round, and those that are too hard go first" {
  var keeper = Keeper.new([noise, Setting { ..timer, level: 0 }, Setting { ..speed, level: 3 }])
  _ = play(edit keeper, :success, 1)
  keeper.set_bounds("timer", Bounds { easiest: 45 })
  keeper.set_bounds("noise", Bounds { easiest: 1 })
  keeper.set_bounds("speed", Bounds { hardest: 30 })
  played = play(edit keeper, :success, 4).map(round => round.values.values())
  expect played == [[0, 60, 40], [0, 60, 30], [1, 60, 30], [1, 45, 30]]
}

test "the first round is inside the bounds" {
  var keeper = Keeper.new([Setting { ..speed, level: 3 }, noise])
  keeper.set_bounds("speed", Bounds { hardest: 30 })
  keeper.set_bounds("noise", Bounds { easiest: 2 })
  expect keeper.chance_at(Map()).is_near(0.75, 1e-6)
  expect keeper.next_round().pair() == (30, 2)
  expect json.decode_saved<Keeper>(json.encode(keeper)) == keeper
}

test "the first round is inside the bounds of a setting that a revision added before it" {
  var keeper = Keeper.new([speed])
  keeper.revise([speed, Setting { ..noise, level: 2 }])
  keeper.set_bounds("noise", Bounds { hardest: 0 })
  keeper.set_bounds("speed", Bounds { easiest: 50 })
  round = keeper.next_round()
  expect round.pair() == (50, 0) and round.chance.is_near(0.819629, 1e-6)
}

test "a change of bounds during a round is the same as one just after its report" {
  choices = [Bounds {}, Bounds { hardest: 30 }, Bounds { easiest: 40, hardest: 40 }]
  var during = Keeper.new([speed], Pace { rhythm: each([:normal], [:easy, :hard]) })
  during.set_bounds("speed", each(choices))
  _ = play(edit during, :success, each(0, 3))
  round = during.next_round()
  var after = copy during

  second = each(choices)
  during.set_bounds("speed", each(choices))
  during = json.decode_saved<Keeper>(json.encode(during))
  during.set_bounds("speed", second)
  outcome = each(Outcome.all)
  expect play(edit during, outcome, 1) == [round]

  after.report(outcome)
  after.set_bounds("speed", second)
  expect json.encode(during) == json.encode(after)
}

test "people whose first round is far from the declared levels are still held near the target" {
  steps = each(19, 100, 1000)
  (start, bounds, skill) = each(
    (Start.easiest, Bounds { easiest: steps * 9 / 10 }, 6.8),
    (Start.hardest, Bounds { hardest: steps / 10 }, 4.4),
  )

  person = Person { skill, dials: ranges([steps, 10], [3.0, 6.0], start) }
  var played = List<Played>()
  for seed in 0..30 {
    var session = Session.new(person, seed)
    session.keeper.set_bounds("a", bounds)
    played.extend(session.play(200)[30..])
    expect session.keeper.trouble() != "a"
  }

  expect success_rate(played).is_near(0.75, 0.03) and mean_miss(played, 0.75) < 0.14
}

test "the other settings make up for a costly one that's bounded" {
  pace = Pace { rhythm: each([:normal], [:easy, :normal, :hard]) }
  var played = List<Played>()
  for seed in 0..100 {
    person = Person { skill: 6.0, dials: ranges([10, 8, 5], [4.0, 9.0, 2.5]) }
    var session = Session.new(person, seed, pace)
    session.keeper.set_bounds("b", Bounds { hardest: 1 })
    rounds = session.play(500)
    expect rounds.all(each => each.round.values["b"] <= 1)
    played.extend(rounds[200..])
  }

  expect 0.72 <= success_rate(played) <= 0.78
}

test "a bound brings experts off the top values, which can then be retired" {
  var session = Session.new(Person { skill: 10.0, dials: ranges([9], [6.0]) }, each(0..60))
  _ = session.play(100)
  session.keeper.set_bounds("a", Bounds { hardest: 7 })
  _ = session.play(2)
  session.keeper.revise([Setting { name: "a", values: [0, 1, 2, 3, 4, 5, 6, 7] }])
  expect session.keeper.settings[0].value() == 7
}

// Bounds each setting to a drawn part of its values, and puts the target `room` log-odds inside an
// end of those. If that's negative, the person is past the end.
fn Session.stand_near_bounds(edit self, seed: Int, end: Start, room: F64) {
  var rng = random.new(seed)
  @person.skill = log_odds(@keeper.pace().target) + if end is :hardest { -room } else { room }
  for at, setting in copy @keeper.settings {
    steps = setting.values.size - 1
    easiest = rng.below(steps / 2 + 1)
    hardest = steps - rng.below(steps / 2 + 1)
    @keeper.set_bounds(setting.name, Bounds { easiest, hardest })
    level = if end is :hardest { hardest } else { easiest }
    @person.skill += @person.dials[at].cost_at(level)
  }
}

test "no rhythm takes people much further from the target near their bounds" {
  drawn = 5000 + each(0..120)
  var rng = random.new(drawn)
  pace = any_pace(edit rng)
  steps = List.filled_by(1 + rng.below(3), _ => 2 + rng.below(18))
  range_costs = steps.map(_ => 2.0 + 6.0 * rng.float())
  start = Start.all[rng.below(4)]
  warm_up = [0, 20][rng.below(2)]
  end = if rng.chance(0.5) { Start.easiest } else { Start.hardest }
  room = -1.0 + 2.5 * rng.float()

  person = Person { skill: range_costs.sum() / 2.0, dials: ranges(steps, range_costs, start) }
  miss = added_miss(pace, (seed, tried) => {
    var session = Session.new(person, seed, tried)
    _ = session.play(warm_up)
    session.stand_near_bounds(-drawn, end, room)
    session
  })

  expect miss <= 0.03
}

test "a streak at a bound isn't paid back once it's lifted" {
  pace = Pace { rhythm: each([:normal], in_turn, in_fours), swing: 0.2 }
  bounds = each(Bounds { hardest: 3 }, Bounds { easiest: 7 })
  var mean_rate = 0.0
  for seed in 0..50 {
    var session =
      Session.new(Person { skill: 6.1, dials: ranges([10], [10.0], :middle) }, seed, pace)
    session.keeper.set_bounds("a", bounds)
    _ = session.play(400)
    session.keeper.set_bounds("a", Bounds {})
    mean_rate += success_rate(session.play(120)[40..]) / 50.0
  }

  // Wins would be paid back with failures, and failures with wins.
  expect if bounds.hardest is not none { mean_rate >= 0.71 } else { mean_rate <= 0.79 }
}

test "bounds that leave out no value make no difference to the rounds" {
  pace = Pace { rhythm: in_fours }
  person = Person {
    skill: each(0.0, 5.0, 12.0),
    dials: ranges([9, 4], [6.0, 4.0], each(Start.all)),
  }

  var free = Session.new(person, each(0..3), pace)
  var bounded = copy free
  bounded.keeper.set_bounds("a", Bounds { easiest: 0, hardest: 9 })
  expect bounded.play(200) == free.play(200)
}
