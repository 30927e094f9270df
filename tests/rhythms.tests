// Plays rhythms that one step a round can't deliver, and some that it can.

import challenge { Beat, Pace }
import ./pupils { Lesson, Played, Pupil, beats, dial, rate }

// The rounds after the first 200, of some people alike.
fn settled(pupil: Pupil, pace: Pace, people: Int, rounds: Int) -> List<Played> {
  var played = List<Played>()
  for seed in 0..people {
    var lesson = Lesson.new(pupil, seed, pace)
    played.extend(lesson.play(rounds)[200..])
  }

  played
}

fn rate_on(beat: Beat, played: [Played]) -> F64 { rate(played.filter(each => each.beat == beat)) }

fn gap(played: [Played]) -> F64 { rate_on(:easy, played) - rate_on(:hard, played) }

fn expect_forward(played: [Played]) {
  expect rate_on(:hard, played) <= rate_on(:normal, played) + 0.01
  expect rate_on(:easy, played) >= rate_on(:normal, played) - 0.01
}

fn fine() -> Pupil { Pupil { skill: 3.0, dials: [dial(19, 0.2)] } }

fn coarser() -> Pupil { Pupil { skill: 3.4, dials: [dial(9, 0.5)] } }

fn with_three() -> Pupil {
  Pupil { skill: 6.0, dials: [dial(10, 0.4), dial(8, 1.125), dial(5, 0.5)] }
}

test "a lopsided rhythm isn't backward" {
  (pupil, rhythm, swing) = each(
    (fine(), "nnnneeeeh", 0.2),
    (fine(), "nnnneeeeh", 0.1),
    (coarser(), "nnnneeeeh", 0.2),
    (fine(), "nnnnnnhhhhhe", 0.15),
    (fine(), "nneeh", 0.1),
  )

  played = settled(pupil, Pace { rhythm: beats(rhythm), swing }, 100, 2600)
  expect_forward(played)
  expect 0.72 <= rate(played) <= 0.78
}

test "the usual rhythm keeps its swing" {
  expect gap(settled(with_three(), Pace { rhythm: beats("enhn") }, 100, 1000)) >= 0.15
}
