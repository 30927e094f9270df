// Simulated people in the terms that tickets use, who share no code with the model.

import challenge { Beat, Keeper, Pace, Setting }
import random

// A setting with the values 0 to `last`, and the log-odds that each of its steps takes away.
pub data Dial { last: Int, cost: F64, start: Int = 0 }

pub fn dial(last: Int, cost: F64, start: Int = 0) -> Dial { Dial { last, cost, start } }

// `skill` is the log-odds of success with every setting at 0. The settings are named "a", "b" and
// so on.
pub data Pupil { skill: F64, dials: List<Dial>, gain_per_round: F64 = 0.0 }

pub const names: List<Text> = ["a", "b", "c", "d"]

pub data Played { beat: Beat, target: F64, true_chance: F64 }

pub data Lesson {
  keeper: Keeper,
  pupil: Pupil,
  rng: random.Rng,
  // The values in the first round, and the positions of the settings that have had another since.
  first_values: List<Int> = [],
  moved: Set<Int> = Set(),
}

pub fn Lesson.new(pupil: Pupil, seed: Int, pace: Pace = Pace {}) -> Lesson {
  settings = List.filled_by(pupil.dials.size, at => {
    values = List.filled_by(pupil.dials[at].last + 1, level => level)
    Setting { name: names[at], values, level: pupil.dials[at].start }
  })

  Lesson { keeper: Keeper.new(settings, pace), pupil, rng: random.new(seed) }
}

pub fn Lesson.play(edit self, rounds: Int) -> List<Played> {
  target = @keeper.pace().target
  var played = List<Played>()
  for _ in 0..rounds {
    beat = @keeper.next_round().beat
    var log_odds = @pupil.skill
    for at, setting in @keeper.settings {
      log_odds -= @pupil.dials[at].cost * F64(setting.value())
      if at == @first_values.size { @first_values.push(setting.value()) }
      if setting.value() != @first_values[at] { _ = @moved.add(at) }
    }

    true_chance = 1.0 / (1.0 + (-log_odds).exp())
    @keeper.report(if @rng.chance(true_chance) { :success } else { :failure })
    @pupil.skill += @pupil.gain_per_round
    played.push(Played { beat, target, true_chance })
  }

  played
}

// This is README.md's way to restart a rhythm.
pub fn Lesson.restart(edit self) {
  usual = @keeper.pace()
  @keeper.set_pace(Pace { target: 0.5 })
  @keeper.set_pace(usual)
}

pub fn rate(played: [Played]) -> F64 { played.sum(each => each.true_chance) / F64(played.size) }

pub fn log_odds(chance: F64) -> F64 { (chance / (1.0 - chance)).ln() }

// Each letter is a beat's first.
pub fn beats(letters: Str) -> List<Beat> {
  letters.bytes.map(letter => match letter {
    'e' => Beat.easy
    'h' => Beat.hard
    else => Beat.normal
  })
}

// A pace with a swing from none to the most that's accepted.
pub fn with_any_swing(edit rng: random.Rng, target: F64, rhythm: [Beat]) -> Pace {
  loop {
    pace = Pace { target, rhythm: copy rhythm, swing: rng.float() }
    _ = Keeper.new([], pace) catch _ { continue }
    return pace
  }
}

// Up to three settings, from coarse to very fine, whose ranges each cost 5 to 9.
pub fn any_dials(edit rng: random.Rng) -> List<Dial> {
  List.filled_by(1 + rng.below(3), _ => {
    last = [2, 4, 6, 9, 14, 19, 40][rng.below(7)]
    dial(last, (5.0 + 4.0 * rng.float()) / F64(last))
  })
}

pub fn Dial.range_cost(self) -> F64 { @cost * F64(@last) }
