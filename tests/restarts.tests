// Restarts the rhythm, or changes the pace, again and again.

import challenge { Beat, Pace }
import random
import ./people {
  Person, Played, Session, any_dials, beats, dial, log_odds, mean_chance, with_any_swing,
}

// The rounds of a person whose rhythm is restarted after every 20.
fn with_restarts(person: Person, seed: Int, pace: Pace, rounds: Int) -> List<Played> {
  var session = Session.new(person, seed, pace), played = List<Played>()
  while played.size < rounds {
    played.extend(session.play(20))
    session.restart()
  }

  played
}

test "restarting the rhythm doesn't lose the target between coarse steps" {
  set_time_limit(120s)
  (person, rhythm) = each(
    (Person { skill: 6.0, dials: [dial(4, 3.0)] }, beats("enhn")),
    (Person { skill: 3.4, dials: [dial(1, 4.0)] }, beats("enhn")),
    (Person { skill: 5.3, dials: [dial(4, 3.0)] }, beats("n")),
  )

  var early = 0.0, late = 0.0
  for seed in 0..100 {
    played = with_restarts(person, seed, Pace { rhythm }, 5000)
    for at, one in played { expect one.round.beat == rhythm[at % rhythm.size] }
    early += mean_chance(played[200..1000]) / 100.0
    late += mean_chance(played[4000..]) / 100.0
  }

  expect 0.72 <= early <= 0.78
  expect 0.72 <= late <= 0.78
}

test "restarting the rhythm doesn't lose the target for people who improve" {
  person = Person { skill: 3.0, dials: List.filled(3, dial(19, 0.5)), gain_per_round: 0.02 }
  var played = List<Played>()
  for seed in 0..100 {
    played.extend(with_restarts(person, seed, Pace { rhythm: beats("enhn") }, 1000)[200..])
  }

  expect 0.72 <= mean_chance(played) <= 0.78
}

test "people whose target keeps changing win as often as their targets say, on average" {
  var played = List<Played>()
  for seed in 0..100 {
    var session =
      Session.new(Person { skill: 3.4, dials: [dial(1, 4.0)] }, seed, Pace { target: 0.8 })
    for level in 0..50 {
      session.keeper.set_pace(Pace { target: [0.8, 0.7][level % 2] })
      rounds = session.play(20)
      if level >= 10 { played.extend(rounds) }
    }
  }

  expect 0.72 <= mean_chance(played) <= 0.78
}

// A pace, and the rounds that are played before the next is set.
data Level { pace: Pace, rounds: Int }

fn any_level(edit rng: random.Rng) -> Level {
  longest = [1, 4, 30][rng.below(3)]
  var rhythm = List<Beat>()
  for _ in 0..=rng.below(4) {
    rhythm.grow_by(1 + rng.below(longest), Beat.all[rng.below(3)])
  }

  target = 0.3 + 0.6 * rng.float()
  pace = with_any_swing(edit rng, target, rhythm)
  Level { pace, rounds: [1, 2, 3, 5, 10, 20, 50, 100][rng.below(8)] }
}

// The levels are played in turn, over and over, and may end anywhere in their rhythms.
test "however often the pace changes, people win as often as their targets say" {
  set_time_limit(120s)
  var rng = random.new(6000 + each(0..300))
  levels = List.filled_by(1 + rng.below(3), _ => any_level(edit rng))
  dials = any_dials(edit rng)

  // Each target is at least 0.7 log-odds from each end of the settings' range.
  lowest = log_odds(0.9) + 0.7
  highest = log_odds(0.3) - 0.7 + dials.sum(each => each.range_cost())
  person = Person { skill: lowest + (highest - lowest) * rng.float(), dials }

  var played = List<Played>()
  for seed in 0..10 {
    var session = Session.new(person, seed), rounds = List<Played>()
    while rounds.size < 1000 {
      for level in levels {
        session.keeper.set_pace(level.pace)
        session.restart()
        rounds.extend(session.play(level.rounds))
      }
    }

    played.extend(rounds[200..])
  }

  expect mean_chance(played).is_near(played.sum(each => each.target) / F64(played.size), 0.03)
}

test "a restart where the rhythm begins anyway makes no difference to the rounds" {
  var rng = random.new(7000 + each(0..50))
  pace = any_level(edit rng).pace
  person = Person { skill: 12.0 * rng.float(), dials: any_dials(edit rng) }
  var restarted = Session.new(person, 0, pace), untouched = Session.new(person, 0, pace)
  for _ in 0..30 {
    if rng.chance(0.5) { restarted.restart() }
    expect restarted.play(pace.rhythm.size - 1) == untouched.play(pace.rhythm.size - 1)
    expect restarted.keeper.next_round() == untouched.keeper.next_round()

    // That may be while the rhythm's last round is in play.
    if rng.chance(0.5) { restarted.restart() }
    expect restarted.play(1) == untouched.play(1)
  }
}
