// The proofs only cover calls that return, so this looks for a call that doesn't.

import challenge { Beat, Bounds, Keeper, Outcome, Pace, Setting }
import json
import random

type Percent = Int where 0 <= it <= 100
data Shape { steps: u8, start: Percent, is_locked: Bool }
type Shapes = List<Shape> where it.size <= 6
type Name = Int where 0 <= it < 6

// A generated Pace is nearly always refused, so most are drawn in percents.
type Swing = Int where 0 <= it <= 30
type Rhythm = List<Beat> where 1 <= it.size <= 4
data Mode { target: Percent, rhythm: Rhythm, swing: Swing }

// A revision lists the multiples of this, so it thins out or fills in the values of the last one.
type Stride = Int where 1 <= it <= 8

type Call =
  | play(Outcome, u8)
  | next_round
  | report(Outcome)
  | lock(Name)
  | unlock(Name)
  | set_bounds(Name, Percent?, Percent?)
  | set_pace(Pace)
  | set_mode(Mode)
  | revise(Shapes, Stride)
  | reload

fn Mode.pace(self) -> Pace {
  Pace { target: F64(@target) / 100.0, rhythm: @rhythm, swing: F64(@swing) / 100.0 }
}

fn declare(shapes: Shapes) -> List<Setting> {
  List.filled_by(shapes.size, at => {
    steps = Int(shapes[at].steps)
    Setting {
      name: "{at}",
      values: List.filled_by(steps + 1, level => level),
      level: steps * shapes[at].start / 100,
      is_locked: shapes[at].is_locked,
    }
  })
}

fn play(edit keeper: Keeper, outcome: Outcome, rounds: Int) {
  for _ in 0..rounds {
    round = keeper.next_round()
    expect round.chance == keeper.chance_at(round.values)
    keeper.report(outcome)
  }
}

fn expect_sound(keeper: Keeper) {
  if keeper.trouble() is some(name) { expect keeper.settings.any(setting => setting.name == name) }
  saved = json.encode(keeper)
  restored = json.decode_saved<Keeper>(saved)
  expect restored == keeper and json.encode(restored) == saved
}

// A pace is accepted if a new keeper would accept it, and otherwise changes nothing.
fn change_pace(edit keeper: Keeper, pace: Pace) {
  before = json.encode(keeper)
  keeper.set_pace(pace) catch problem {
    expect Keeper.new([], pace) fails found and found == problem
    expect json.encode(keeper) == before
    return
  }

  expect keeper.pace() == Keeper.new([], pace).pace()
}

// The bounds are at these shares of the way along the setting's list.
fn set_bounds(edit keeper: Keeper, at: Name, easiest: Percent?, hardest: Percent?) {
  values = copy (keeper.settings.get(at) else return).values
  bounds = Bounds {
    easiest: easiest.map(share => values[(values.size - 1) * share / 100]),
    hardest: hardest.map(share => values[(values.size - 1) * share / 100]),
  }

  keeper.set_bounds("{at}", bounds) catch _ { expect (easiest else 0) > (hardest else 100) }
}

// A revision is only refused for leaving out a present value or a bound, and then changes nothing.
fn revise(edit keeper: Keeper, shapes: Shapes, stride: Stride) {
  before = copy keeper
  declared = declare(shapes).map(setting => {
    Setting { ..setting, values: setting.values.map(value => value * stride) }
  })

  keeper.revise(declared) catch problem {
    if problem is :bound_dropped(name, value) {
      expect before.bounds(name).easiest == value or before.bounds(name).hardest == value
    } else {
      expect problem is :present_value_dropped(name, value)
        and before.settings.any(setting => setting.name == name and setting.value() == value)
    }

    expect problem is :bound_dropped(name, value) | :present_value_dropped(name, value)
      and declared.any(setting => setting.name == name and not setting.values.has(value))

    expect keeper == before
  }

  expect keeper.chance_at(Map()) == before.chance_at(Map())
}

fn make_call(edit keeper: Keeper, call: Call) {
  match call {
    :play(outcome, rounds) => play(edit keeper, outcome, rounds)
    :next_round => _ = keeper.next_round()
    :report(outcome) => keeper.report(outcome) catch _ { expect keeper.stage is not :playing }
    :lock(name) => keeper.lock("{name}") catch _ { expect name >= keeper.settings.size }
    :unlock(name) => keeper.unlock("{name}") catch _ { expect name >= keeper.settings.size }
    :set_bounds(name, easiest, hardest) => set_bounds(edit keeper, name, easiest, hardest)
    :set_pace(pace) => change_pace(edit keeper, pace)
    :set_mode(mode) => change_pace(edit keeper, mode.pace())
    :revise(shapes, stride) => revise(edit keeper, shapes, stride)
    :reload => keeper = json.decode_saved<Keeper>(json.encode(keeper))
  }
}

test "no calls lead to a panic, or to a save that can't be read" (shapes: Shapes, calls: [Call]) {
  var keeper = Keeper.new(declare(shapes))
  for call in calls {
    make_call(edit keeper, call)
    expect_sound(keeper)
  }
}

test "a pace is accepted for any target above 0 and below 1" (percent: Percent) {
  var keeper = Keeper.new([])
  keeper.set_pace(Pace { target: F64(percent) / 100.0 }) catch _ { expect percent is 0 | 100 }
}

test "a change of pace during a round is the same as one just after its report" (
  shapes: Shapes,
  earlier: [Call],
  first: Mode,
  second: Mode,
  outcome: Outcome,
) {
  var during = Keeper.new(declare(shapes))
  for call in earlier { make_call(edit during, call) }
  change_pace(edit during, first.pace())
  round = during.next_round()
  var after = copy during

  change_pace(edit during, second.pace())
  make_call(edit during, :reload)
  expect during.next_round() == round
  during.report(outcome)

  after.report(outcome)
  change_pace(edit after, second.pace())
  expect json.encode(during) == json.encode(after)
}

test "setting the pace in force changes nothing, after any calls" (shapes: Shapes, calls: [Call]) {
  var keeper = Keeper.new(declare(shapes))
  for call in calls {
    make_call(edit keeper, call)
    before = json.encode(keeper)
    keeper.set_pace(keeper.pace())
    expect json.encode(keeper) == before
  }
}

test "extreme targets and very fine settings can be played and saved" {
  values = List.filled_by(100_000, level => level)
  settings: List<Setting> = [
    Setting { name: "fine", values, level: each(0, 99_999) },
    Setting { name: "wide", values: [Int.max_value(), Int.min_value()] },
  ]

  var keeper = Keeper.new(settings, Pace { target: each(5e-324, 0.5, 1.0.nextafter(0.0)) })
  for outcome in [Outcome.failure, :success, :failure] { play(edit keeper, outcome, 1000) }
  expect_sound(keeper)
}

test "a keeper with many settings can be saved after long and lopsided play" {
  var rng = random.new(each(0..4))
  settings = List.filled_by(20, at => {
    values = List.filled_by([1, 2, 10, 5000][rng.below(4)], level => level)
    Setting { name: "{at}", values, level: rng.below(values.size), is_locked: rng.chance(0.3) }
  })

  var keeper = Keeper.new(settings)
  for _ in 0..20 {
    share_won = rng.float()
    for _ in 0..100 {
      play(edit keeper, if rng.chance(share_won) { :success } else { :failure }, 1)
    }

    expect_sound(keeper)
  }
}
