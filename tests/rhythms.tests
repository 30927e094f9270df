// Plays rhythms that one step a round can't deliver, and some that it can.

import challenge { Beat, Pace }
import random
import ./people {
  Person, Played, Session, any_dials, beats, dial, log_odds, mean_chance, on_beat, with_any_swing,
}

// The rounds after the first 200, of some people alike.
fn settled(person: Person, pace: Pace, people: Int, rounds: Int) -> List<Played> {
  var played = List<Played>()
  for seed in 0..people {
    var session = Session.new(person, seed, pace)
    played.extend(session.play(rounds)[200..])
  }

  played
}

fn gap(played: [Played]) -> F64 {
  mean_chance(on_beat(:easy, played)) - mean_chance(on_beat(:hard, played))
}

fn expect_forward(played: [Played]) {
  expect mean_chance(on_beat(:hard, played)) <= mean_chance(on_beat(:normal, played)) + 0.01
  expect mean_chance(on_beat(:easy, played)) >= mean_chance(on_beat(:normal, played)) - 0.01
}

fn fine() -> Person { Person { skill: 3.0, dials: [dial(19, 0.2)] } }

fn coarser() -> Person { Person { skill: 3.4, dials: [dial(9, 0.5)] } }

fn with_three() -> Person {
  Person { skill: 6.0, dials: [dial(10, 0.4), dial(8, 1.125), dial(5, 0.5)] }
}

test "a lopsided rhythm isn't backward" {
  (person, rhythm, swing) = each(
    (fine(), "nnnneeeeh", 0.2),
    (fine(), "nnnneeeeh", 0.1),
    (coarser(), "nnnneeeeh", 0.2),
    (fine(), "nnnnnnhhhhhe", 0.15),
    (fine(), "nneeh", 0.1),
  )

  played = settled(person, Pace { rhythm: beats(rhythm), swing }, 100, 2600)
  expect_forward(played)
  expect 0.72 <= mean_chance(played) <= 0.78
}

test "the usual rhythm keeps its swing" {
  expect gap(settled(with_three(), Pace { rhythm: beats("enhn") }, 100, 1000)) >= 0.15
}

// The three beats in any order, in runs of up to 8, and perhaps with the middle run's beat again.
fn any_rhythm(edit rng: random.Rng) -> List<Beat> {
  var order: List<Beat> = [:easy, :normal, :hard]
  rng.shuffle(edit order)
  if rng.chance(0.3) { order.push(order[1]) }
  longest = [2, 4, 8][rng.below(3)]
  order.flat_map(beat => List.filled(1 + rng.below(longest), beat))
}

test "no rhythm is backward, however it's restarted" {
  set_time_limit(120s)
  var rng = random.new(8000 + each(0..150))
  rhythm = any_rhythm(edit rng)
  target = 0.3 + 0.6 * rng.float()
  pace = with_any_swing(edit rng, target, rhythm)
  dials = any_dials(edit rng)
  skill = log_odds(target) + 0.8 + (dials.sum(each => each.range_cost()) - 1.6) * rng.float()

  // Most restarts cut the rhythm short, but only once it has been played through.
  between_restarts = if rng.chance(0.3) { rhythm.size + rng.below(30) } else { 1500 }
  var played = List<Played>()
  for seed in 0..20 {
    var session = Session.new(Person { skill, dials }, seed, pace), rounds = List<Played>()
    while rounds.size < 1500 {
      rounds.extend(session.play(between_restarts))
      session.restart()
    }

    played.extend(rounds[200..])
  }

  expect_forward(played)
  expect mean_chance(played).is_near(target, 0.03)
}

// Each gap is nine tenths of what the rhythm had before any was faded for running backward.
test "rhythms that aren't backward keep their swing" {
  (person, rhythm, swing, least_gap) = each(
    (fine(), "enhn", 0.1, 0.045),
    (fine(), "eennhhnn", 0.15, 0.065),
    (fine(), "eeeehhhh", 0.2, 0.03),
    (coarser(), "enhn", 0.03, 0.062),
    (coarser(), "nnennh", 0.15, 0.139),
    (coarser(), "eeeeeeeeeennnnnnnnnnhhhhhhhhhh", 0.1, 0.167),
    (with_three(), "enh", 0.1, 0.131),
    (with_three(), "nnnneeeeh", 0.1, 0.122),
  )

  expect gap(settled(person, Pace { rhythm: beats(rhythm), swing }, 50, 1000)) >= least_gap
}

test "a rhythm that works gets its swing back after one that didn't" {
  var played = List<Played>()
  for seed in 0..50 {
    var session = Session.new(coarser(), seed, Pace { rhythm: beats("nnnneeeeh"), swing: 0.2 })
    _ = session.play(600)
    session.keeper.set_pace(Pace { rhythm: beats("enhn") })
    played.extend(session.play(600)[200..])
  }

  expect gap(played) >= 0.9 * gap(settled(coarser(), Pace { rhythm: beats("enhn") }, 50, 600))
}
