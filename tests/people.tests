// The kit for simulating a person, which shares no code with the package's model.
//
// Describe a `Person` by their dials, give them a keeper with `Session.new`, and `play`.

import challenge { Beat, Keeper, Pace, Round, Setting }
import random

// A setting with the values 0 to `last`, and the log-odds that each of those steps takes away. If a
// revision adds values past `last`, they cost as much.
pub data Dial { last: Int, step_cost: F64, start: Int = 0 }

// There are two ways to make dials. This one is by the cost of a step.
pub fn dial(last: Int, step_cost: F64, start: Int = 0) -> Dial { Dial { last, step_cost, start } }

// This one is by the cost of each setting's whole range, from its easiest value to its hardest.
pub fn ranges(steps: [Int], range_costs: [F64], start: Start = :easiest) -> List<Dial> {
  List.filled_by(steps.size, at => {
    dial(steps[at], range_costs[at] / F64(max(steps[at], 1)), starting_level(start, at, steps[at]))
  })
}

pub type Start = easiest | middle | hardest | mixed

table starting_level(start: Start, at: Int, steps: Int) -> Int {
  :easiest | _ | _ => 0
  :middle  | _ | _ => steps / 2
  :hardest | _ | _ => steps
  :mixed   | _ | _ => steps * (at % 2)
}

pub fn Dial.range_cost(self) -> F64 { @step_cost * F64(@last) }

// The log-odds that the setting takes away at this value.
pub fn Dial.cost_at(self, value: Int, curve: F64 = 1.0) -> F64 {
  if curve == 1.0 { return @step_cost * F64(value) }
  @range_cost() * (F64(value) / F64(@last)).pow(curve)
}

// The settings' names, in the order of a person's dials.
pub const names: List<Text> = "abcdefghijklmnopqrst".char_list().map(letter => "{letter}")

pub data Person {
  // The log-odds of success with every setting at 0.
  skill: F64,
  dials: List<Dial>,
  gain_per_round: F64 = 0.0,
  // The share of rounds that are lost however easy they are.
  slips: F64 = 0.0,
  // Above 1, a setting's later steps cost more than its first, which the model can't express.
  curve: F64 = 1.0,
}

fn Person.chance(self, settings: [Setting]) -> F64 {
  var total = @skill
  for setting in settings {
    at = names.find(setting.name) else panic("each setting is named after a dial")
    total -= @dials[at].cost_at(setting.value(), @curve)
  }

  (1.0 - @slips) / (1.0 + (-total).exp())
}

pub data Played { round: Round, target: F64, true_chance: F64, is_won: Bool }

pub data Session { keeper: Keeper, person: Person, rng: random.Rng }

// The keeper has a setting for each of the person's dials.
pub fn Session.new(person: Person, seed: Int, pace: Pace = Pace {}) -> Session {
  settings = List.filled_by(person.dials.size, at => {
    values = List.filled_by(person.dials[at].last + 1, level => level)
    Setting { name: names[at], values, level: person.dials[at].start }
  })

  Session.with_settings(settings, person, seed, pace)
}

// For settings that have only some of the person's dials, or only some of a dial's values.
pub fn Session.with_settings(
  declared: [Setting],
  person: Person,
  seed: Int,
  pace: Pace = Pace {},
) -> Session {
  Session { keeper: Keeper.new(copy declared, pace), person, rng: random.new(seed) }
}

pub fn Session.play(edit self, rounds: Int) -> List<Played> {
  target = @keeper.pace().target
  var played = List<Played>()
  for _ in 0..rounds {
    round = @keeper.next_round()
    true_chance = @person.chance(@keeper.settings)
    is_won = @rng.chance(true_chance)
    @keeper.report(if is_won { :success } else { :failure })
    @person.skill += @person.gain_per_round
    played.push(Played { round, target, true_chance, is_won })
  }

  played
}

// This is README.md's way to restart a rhythm.
pub fn Session.restart(edit self) {
  usual = @keeper.pace()
  @keeper.set_pace(Pace { target: 0.5 })
  @keeper.set_pace(usual)
}

pub fn success_rate(played: [Played]) -> F64 {
  F64(played.count(each => each.is_won)) / F64(played.size)
}

// The success rate that these rounds would have had without luck.
pub fn mean_chance(played: [Played]) -> F64 {
  played.sum(each => each.true_chance) / F64(played.size)
}

// Swinging between hopeless rounds and certain ones could give the right rate too, so this measures
// how far single rounds are from the target.
pub fn mean_miss(played: [Played], target: F64) -> F64 {
  played.sum(each => (each.true_chance - target).abs()) / F64(played.size)
}

pub fn on_beat(beat: Beat, played: [Played]) -> List<Played> {
  played.filter(each => each.round.beat == beat)
}

// How much further from the target the pace's rhythm takes ten people than no rhythm does, in the
// long run. `begin` makes each one's session from a seed and a pace.
pub fn added_miss(pace: Pace, begin: fn(Int, Pace) -> Session) -> F64 {
  var with_rhythm = 0.0, without = 0.0
  rounds = 600.round_up(pace.rhythm.size)
  for seed in 0..10 {
    var swung = begin(seed, pace), steady = begin(seed, Pace { ..pace, rhythm: [:normal] })
    with_rhythm += mean_chance(swung.play(200 + rounds)[200..]) / 10.0
    without += mean_chance(steady.play(200 + rounds)[200..]) / 10.0
  }

  (with_rhythm - pace.target).abs() - (without - pace.target).abs()
}

// How many of some people alike had each trouble, at one time.
pub data Told { counts: Map<Text, Int> = Map() }

pub fn Told.of(self, name: Text) -> Int { @counts.get(name) else 0 }

pub fn Told.anything(self) -> Int { @counts.values().sum() }

// The troubles that are told after each of these numbers of rounds, which are counted from the end
// of `prepare`.
pub fn told(
  person: Person,
  checks: [Int],
  prepare: fn(edit Session),
  people: Int = 100,
) -> List<Told> {
  var all = List.filled(checks.size, Told {})
  for seed in 0..people {
    var session = Session.new(person, seed), done = 0
    prepare(edit session)
    for at, rounds in checks {
      _ = session.play(rounds - done)
      done = rounds
      if session.keeper.trouble() is some(name) { all[at].counts.increment(name) }
    }
  }

  all
}

pub fn log_odds(chance: F64) -> F64 { (chance / (1.0 - chance)).ln() }

// Each letter is a beat's first.
pub fn beats(letters: Str) -> List<Beat> {
  letters.bytes.map(letter => match letter {
    'e' => Beat.easy
    'h' => Beat.hard
    else => Beat.normal
  })
}

pub const in_turn = beats("eh")
pub const in_fours = beats("eeeehhhh")

// A pace with a swing from none to the most that's accepted.
pub fn with_any_swing(edit rng: random.Rng, target: F64, rhythm: [Beat]) -> Pace {
  loop {
    pace = Pace { target, rhythm: copy rhythm, swing: rng.float() }
    _ = Keeper.new([], pace) catch _ { continue }
    return pace
  }
}

// A pace with up to 8 beats, and a swing from none to the most that's accepted.
pub fn any_pace(edit rng: random.Rng) -> Pace {
  target = 0.3 + 0.6 * rng.float()
  rhythm = List.filled_by(2 + rng.below(7), _ => Beat.all[rng.below(3)])
  with_any_swing(edit rng, target, rhythm)
}

// Up to three settings, from coarse to very fine, whose ranges each cost 5 to 9.
pub fn any_dials(edit rng: random.Rng) -> List<Dial> {
  List.filled_by(1 + rng.below(3), _ => {
    last = [2, 4, 6, 9, 14, 19, 40][rng.below(7)]
    dial(last, (5.0 + 4.0 * rng.float()) / F64(last))
  })
}
