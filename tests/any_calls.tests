// The proofs only cover calls that return, so this looks for a call that doesn't.

import challenge { Keeper, Outcome, Pace, Setting }
import json

type Percent = Int where 0 <= it <= 100
data Shape { steps: u8, start: Percent, is_locked: Bool }
type Shapes = List<Shape> where it.size <= 6
type Name = Int where 0 <= it < 6
type Call = play(Outcome, u8) | lock(Name) | unlock(Name) | set_pace(Pace) | set_target(Percent)

fn declare(shapes: Shapes) -> List<Setting> {
  List.filled_by(shapes.size, at => {
    steps = Int(shapes[at].steps)
    Setting {
      name: "{at}",
      values: List.filled_by(steps + 1, level => level),
      level: steps * shapes[at].start / 100,
      is_locked: shapes[at].is_locked,
    }
  })
}

fn play(edit keeper: Keeper, outcome: Outcome, rounds: Int) {
  for _ in 0..rounds {
    round = keeper.next_round()
    expect round.chance == keeper.chance_at(round.values)
    keeper.report(outcome)
  }
}

fn expect_sound(keeper: Keeper) {
  if keeper.trouble() is some(name) { expect keeper.settings.any(setting => setting.name == name) }
  saved = json.encode(keeper)
  expect json.encode(json.decode_saved<Keeper>(saved)) == saved
}

test "no calls lead to a panic, or to a save that can't be read" (shapes: Shapes, calls: [Call]) {
  var keeper = Keeper.new(declare(shapes))
  for call in calls {
    match call {
      :play(outcome, rounds) => play(edit keeper, outcome, rounds)
      :lock(name) => keeper.lock("{name}") catch _ { expect name >= shapes.size }
      :unlock(name) => keeper.unlock("{name}") catch _ { expect name >= shapes.size }
      :set_pace(pace) => keeper.set_pace(pace) catch _ { expect keeper.pace() != pace }
      :set_target(percent) => {
        keeper.set_pace(Pace { target: F64(percent) / 100.0 }) catch _ { expect percent is 0 | 100 }
      }
    }

    expect_sound(keeper)
  }
}

test "extreme targets and very fine settings can be played and saved" {
  values = List.filled_by(100_000, level => level)
  settings: List<Setting> = [
    Setting { name: "fine", values, level: each(0, 99_999) },
    Setting { name: "wide", values: [Int.max_value(), Int.min_value()] },
  ]

  var keeper = Keeper.new(settings, Pace { target: each(5e-324, 0.5, 1.0.nextafter(0.0)) })
  for outcome in [Outcome.failure, :success, :failure] { play(edit keeper, outcome, 1000) }
  expect_sound(keeper)
}
