// Restarts the rhythm, or changes the pace, again and again.

import challenge { Pace }
import ./pupils { Lesson, Played, Pupil, beats, dial, rate }

// The rounds of a person whose rhythm is restarted after every 20.
fn with_restarts(pupil: Pupil, seed: Int, pace: Pace, rounds: Int) -> List<Played> {
  var lesson = Lesson.new(pupil, seed, pace), played = List<Played>()
  while played.size < rounds {
    played.extend(lesson.play(20))
    lesson.restart()
  }

  played
}

test "restarting the rhythm doesn't lose the target between coarse steps" {
  set_time_limit(120s)
  (pupil, rhythm) = each(
    (Pupil { skill: 6.0, dials: [dial(4, 3.0)] }, beats("enhn")),
    (Pupil { skill: 3.4, dials: [dial(1, 4.0)] }, beats("enhn")),
    (Pupil { skill: 5.3, dials: [dial(4, 3.0)] }, beats("n")),
  )

  var early = 0.0, late = 0.0
  for seed in 0..100 {
    played = with_restarts(pupil, seed, Pace { rhythm }, 5000)
    for at, round in played { expect round.beat == rhythm[at % rhythm.size] }
    early += rate(played[200..1000]) / 100.0
    late += rate(played[4000..]) / 100.0
  }

  expect 0.72 <= early <= 0.78
  expect 0.72 <= late <= 0.78
}

test "restarting the rhythm doesn't lose the target for people who improve" {
  pupil = Pupil { skill: 3.0, dials: List.filled(3, dial(19, 0.5)), gain_per_round: 0.02 }
  var played = List<Played>()
  for seed in 0..100 {
    played.extend(with_restarts(pupil, seed, Pace { rhythm: beats("enhn") }, 1000)[200..])
  }

  expect 0.72 <= rate(played) <= 0.78
}

test "people whose target keeps changing win as often as their targets say, on average" {
  var played = List<Played>()
  for seed in 0..100 {
    var lesson = Lesson.new(Pupil { skill: 3.4, dials: [dial(1, 4.0)] }, seed, Pace { target: 0.8 })
    for level in 0..50 {
      lesson.keeper.set_pace(Pace { target: [0.8, 0.7][level % 2] })
      rounds = lesson.play(20)
      if level >= 10 { played.extend(rounds) }
    }
  }

  expect 0.72 <= rate(played) <= 0.78
}
