// Plays rhythms as simulated people. A rhythm should be felt where there's room for it, and should
// neither lose the target nor come out backward.

import challenge { Beat, Keeper, Pace, Setting }
import random
import ./people {
  Person, Played, Session, Start, added_miss, any_dials, any_pace, beats, dial, in_fours, in_turn,
  log_odds, mean_chance, names, on_beat, ranges, success_rate, with_any_swing,
}

// The rounds after the first 200, of some people alike.
fn settled(person: Person, pace: Pace, people: Int, rounds: Int) -> List<Played> {
  var played = List<Played>()
  for seed in 0..people {
    var session = Session.new(person, seed, pace)
    played.extend(session.play(rounds)[200..])
  }

  played
}

fn gap(played: [Played]) -> F64 {
  mean_chance(on_beat(:easy, played)) - mean_chance(on_beat(:hard, played))
}

fn expect_forward(played: [Played]) {
  expect mean_chance(on_beat(:hard, played)) <= mean_chance(on_beat(:normal, played)) + 0.01
  expect mean_chance(on_beat(:easy, played)) >= mean_chance(on_beat(:normal, played)) - 0.01
}

test "easy beats are won more often than hard ones, and the whole stays near the target" {
  rhythm: List<Beat> = each([:easy, :hard], [:easy, :easy, :easy, :normal, :hard, :normal])
  person = Person { skill: 6.0, dials: ranges([9, 9], [9.0, 3.0], each(Start.all)) }
  var session = Session.new(person, each(0..10), Pace { rhythm })
  played = session.play(1100)[100..]
  easy = success_rate(on_beat(:easy, played))
  hard = success_rate(on_beat(:hard, played))
  expect (easy - hard).is_near(0.2, 0.1)
  expect success_rate(played).is_near(0.75, 0.02)
}

test "a swing that one step can't cover doesn't pull the success rate off the target" {
  pace = Pace { target: 0.75, rhythm: [:easy, :hard], swing: 0.2 }
  person = Person { skill: 5.0, dials: ranges([9, 9], [6.0, 4.0]) }
  var session = Session.new(person, each(0..10), pace)
  played = session.play(1100)[100..]
  expect success_rate(played).is_near(0.75, 0.02)
  expect gap(played) > 0.06
}

test "a rhythm keeps its swing away from the ends" {
  (rhythm, swing, least_gap) =
    each((in_turn, 0.1, 0.08), (in_turn, 0.2, 0.07), (in_fours, 0.1, 0.14), (in_fours, 0.2, 0.115))

  person = Person { skill: log_odds(0.75) + each(2.0, 4.0, 6.0), dials: ranges([9, 4], [5.0, 3.0]) }
  var played = List<Played>()
  for seed in 0..20 {
    var session = Session.new(person, seed, Pace { rhythm, swing })
    played.extend(session.play(400)[100..])
  }

  expect gap(played) >= least_gap
}

test "a long stretch of easy or hard beats gets its whole swing" {
  rhythm = List.filled_by(200, at => if at < 100 { Beat.easy } else { Beat.hard })
  person = Person { skill: 6.0, dials: ranges([9, 9], [6.0, 4.0]) }
  var session = Session.new(person, each(0..10), Pace { rhythm, swing: 0.15 })
  played = session.play(2200)[200..]
  expect success_rate(on_beat(:easy, played)).is_near(0.9, 0.025)
  expect success_rate(on_beat(:hard, played)).is_near(0.6, 0.025)
}

// Rounds 101 to 400 of fifty people who have this chance at the start. There's one setting, with
// five steps that each cost 1.
fn fifty_people(chance: F64, start: Start, rhythm: [Beat]) -> List<Played> {
  dials = ranges([5], [5.0], start)
  person = Person { skill: log_odds(chance) + F64(dials[0].start), dials }
  pace = Pace { target: 0.75, rhythm: copy rhythm, swing: 0.2 }
  var played = List<Played>()
  for seed in 0..50 {
    var session = Session.new(person, seed, pace)
    played.extend(session.play(400)[100..])
  }

  played
}

test "a rhythm keeps to the target near the hardest or easiest settings, and past them" {
  (chance, start, without_rhythm, lowest, highest) = each(
    (0.70, Start.hardest, 0.755, 0.715, 0.785),
    (0.77, Start.easiest, 0.735, 0.705, 0.795),
    (0.65, Start.easiest, 0.645, 0.615, 0.855),
    (0.83, Start.hardest, 0.835, 0.635, 0.865),
  )

  expect success_rate(fifty_people(chance, start, [:normal])).is_near(without_rhythm, 0.01)
  for rhythm in [in_turn, in_fours] {
    expect lowest <= success_rate(fifty_people(chance, start, rhythm)) <= highest
  }
}

test "a rhythm keeps its swing two steps from the easiest setting" {
  played = fifty_people(0.75, :middle, in_fours)
  easy = success_rate(on_beat(:easy, played))
  hard = success_rate(on_beat(:hard, played))
  expect 0.72 <= success_rate(played) <= 0.78
  expect easy - hard >= 0.18
}

// Gives the person the skill that puts the target `room` log-odds inside an end of what can move.
// If that's negative, they're past the end.
fn Session.stand_near(edit self, end: Start, room: F64) {
  @person.skill = log_odds(@keeper.pace().target) + if end is :hardest { -room } else { room }
  for at, setting in @keeper.settings {
    if setting.is_locked {
      @person.skill += @person.dials[at].cost_at(setting.value())
    } else if end is :hardest {
      @person.skill += @person.dials[at].range_cost()
    }
  }
}

test "no rhythm takes people much further from the target near an end of what can move" {
  var rng = random.new(3000 + each(0..120))
  pace = any_pace(edit rng)
  steps = List.filled_by(1 + rng.below(3), _ => 1 + rng.below(12))
  range_costs = steps.map(_ => 1.0 + 4.0 * rng.float())
  start = Start.all[rng.below(4)]
  locks = rng.below(steps.size)
  end = if rng.chance(0.5) { Start.easiest } else { Start.hardest }
  room = -1.0 + 2.5 * rng.float()

  person = Person { skill: range_costs.sum() / 2.0, dials: ranges(steps, range_costs, start) }
  miss = added_miss(pace, (seed, tried) => {
    var session = Session.new(person, seed, tried)
    _ = session.play(20)
    for at in 0..locks { session.keeper.lock(names[at]) }
    session.stand_near(end, room)
    session
  })

  expect miss <= 0.03
}

test "with a rhythm, a streak at the hardest or easiest settings isn't paid back" {
  pace = Pace { rhythm: each(in_turn, in_fours), swing: 0.2 }
  end = each(Start.easiest, :hardest)
  var mean_rate = 0.0
  for seed in 0..50 {
    var session = Session.new(Person { skill: 0.0, dials: ranges([5], [5.0], end) }, seed, pace)
    session.stand_near(end, -1.5)
    _ = session.play(400)
    session.stand_near(end, 2.0)
    mean_rate += success_rate(session.play(120)[40..]) / 50.0
  }

  // Wins would be paid back with failures, and failures with wins.
  expect if end is :hardest { mean_rate >= 0.71 } else { mean_rate <= 0.79 }
}

fn in_stretches(easy: Size, hard: Size) -> List<Beat> {
  List.filled(easy, Beat.easy) + List.filled(hard, Beat.hard)
}

test "long stretches that small steps can't keep up with don't pull the rate off the target" {
  pace = Pace { target: 0.42, rhythm: in_stretches(22, 30), swing: 0.4 }
  person = Person { skill: 2.6, dials: ranges([19, 15], [2.8, 2.3]) }
  expect added_miss(pace, (seed, tried) => Session.new(person, seed, tried)) <= 0.03
}

test "no stretches take people much further from the target, wherever they stand" {
  var rng = random.new(4000 + each(0..120))
  longest = [2, 10, 60][rng.below(3)]
  rhythm = in_stretches(1 + rng.below(longest), 1 + rng.below(longest))
  target = 0.1 + 0.8 * rng.float()
  pace = with_any_swing(edit rng, target, rhythm)
  steps = List.filled_by(1 + rng.below(2), _ => 5 + rng.below(60))
  range_costs = steps.map(_ => 2.0 + 4.0 * rng.float())
  skill = log_odds(target) - 0.5 + (range_costs.sum() + 1.0) * rng.float()
  person = Person { skill, dials: ranges(steps, range_costs, Start.all[rng.below(4)]) }
  expect added_miss(pace, (seed, tried) => Session.new(person, seed, tried)) <= 0.03
}

fn fine() -> Person { Person { skill: 3.0, dials: [dial(19, 0.2)] } }

fn coarser() -> Person { Person { skill: 3.4, dials: [dial(9, 0.5)] } }

fn with_three() -> Person {
  Person { skill: 6.0, dials: [dial(10, 0.4), dial(8, 1.125), dial(5, 0.5)] }
}

test "a lopsided rhythm isn't backward" {
  (person, rhythm, swing) = each(
    (fine(), "nnnneeeeh", 0.2),
    (fine(), "nnnneeeeh", 0.1),
    (coarser(), "nnnneeeeh", 0.2),
    (fine(), "nnnnnnhhhhhe", 0.15),
    (fine(), "nneeh", 0.1),
  )

  played = settled(person, Pace { rhythm: beats(rhythm), swing }, 100, 2600)
  expect_forward(played)
  expect 0.72 <= mean_chance(played) <= 0.78
}

test "a lopsided rhythm plays these very rounds, for a player with no luck" {
  setting = Setting { name: "a", values: List.filled_by(20, level => level) }
  var keeper = Keeper.new([setting], Pace { rhythm: beats("nnnneeeeh"), swing: 0.2 })
  var values = List<Int>(), total_chance = 0.0
  for number in 1..=900 {
    round = keeper.next_round()
    value = round.values["a"]
    is_won = value <= 6 or (value < 13 and number % 4 != 0)
    keeper.report(if is_won { :success } else { :failure })
    values.push(value)
    total_chance += round.chance
  }

  expect values.sum() == 9875 and total_chance.is_near(669.574662, 1e-6)
  expect values.last_items(9) == [11; 9]
}

test "the usual rhythm keeps its swing" {
  expect gap(settled(with_three(), Pace { rhythm: beats("enhn") }, 100, 1000)) >= 0.15
}

// The three beats in any order, in runs of up to 8, and perhaps with the middle run's beat again.
fn any_rhythm(edit rng: random.Rng) -> List<Beat> {
  var order: List<Beat> = [:easy, :normal, :hard]
  rng.shuffle(edit order)
  if rng.chance(0.3) { order.push(order[1]) }
  longest = [2, 4, 8][rng.below(3)]
  order.flat_map(beat => List.filled(1 + rng.below(longest), beat))
}

test "no rhythm is backward, however it's restarted" {
  set_time_limit(120s)
  var rng = random.new(8000 + each(0..150))
  rhythm = any_rhythm(edit rng)
  target = 0.3 + 0.6 * rng.float()
  pace = with_any_swing(edit rng, target, rhythm)
  dials = any_dials(edit rng)
  skill = log_odds(target) + 0.8 + (dials.sum(each => each.range_cost()) - 1.6) * rng.float()

  // Most restarts cut the rhythm short, but only once it has been played through.
  between_restarts = if rng.chance(0.3) { rhythm.size + rng.below(30) } else { 1500 }
  var played = List<Played>()
  for seed in 0..20 {
    var session = Session.new(Person { skill, dials }, seed, pace), rounds = List<Played>()
    while rounds.size < 1500 {
      rounds.extend(session.play(between_restarts))
      session.restart()
    }

    played.extend(rounds[200..])
  }

  expect_forward(played)
  expect mean_chance(played).is_near(target, 0.03)
}

// Each gap is nine tenths of what the rhythm had before any was faded for running backward.
test "rhythms that aren't backward keep their swing" {
  (person, rhythm, swing, least_gap) = each(
    (fine(), "enhn", 0.1, 0.045),
    (fine(), "eennhhnn", 0.15, 0.065),
    (fine(), "eeeehhhh", 0.2, 0.03),
    (coarser(), "enhn", 0.03, 0.062),
    (coarser(), "nnennh", 0.15, 0.139),
    (coarser(), "eeeeeeeeeennnnnnnnnnhhhhhhhhhh", 0.1, 0.167),
    (with_three(), "enh", 0.1, 0.131),
    (with_three(), "nnnneeeeh", 0.1, 0.122),
  )

  expect gap(settled(person, Pace { rhythm: beats(rhythm), swing }, 50, 1000)) >= least_gap
}

test "a rhythm that works gets its swing back after one that didn't" {
  var played = List<Played>()
  for seed in 0..50 {
    var session = Session.new(coarser(), seed, Pace { rhythm: beats("nnnneeeeh"), swing: 0.2 })
    _ = session.play(600)
    session.keeper.set_pace(Pace { rhythm: beats("enhn") })
    played.extend(session.play(600)[200..])
  }

  expect gap(played) >= 0.9 * gap(settled(coarser(), Pace { rhythm: beats("enhn") }, 50, 600))
}
