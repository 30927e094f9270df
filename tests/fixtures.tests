// A small keeper, and ways to play it that involve no luck. people.tests has the simulated people.

import challenge { Keeper, Outcome, Pace, Round, Setting }

pub const speed = Setting { name: "speed", values: [20, 30, 40, 50], level: 1 }
pub const noise = Setting { name: "noise", values: [0, 1, 2] }
pub const timer = Setting { name: "timer", values: [60, 45, 30], level: 1 }

pub const wider_speed = Setting {
  name: "speed",
  values: [10, 20, 30, 35, 40, 50, 60],
  is_locked: true,
}

pub fn small_keeper(pace: Pace = Pace {}) -> Keeper { Keeper.new([speed, noise], pace) }

pub fn speeds(values: [Int]) -> Setting { Setting { name: "speed", values: copy values } }

pub fn chances(keeper: Keeper, name: Text, values: [Int]) -> List<F64> {
  values.map(value => keeper.chance_at(Map.of_pairs([(name, value)])))
}

pub fn expect_chances(keeper: Keeper, at_speeds: [Int], expected: [F64], tolerance: F64 = 0.001) {
  for at, chance in chances(keeper, "speed", at_speeds) {
    expect chance.is_near(expected[at], tolerance)
  }
}

// Plays rounds that all have this outcome.
pub fn play(edit keeper: Keeper, outcome: Outcome, rounds: Size) -> List<Round> {
  List.filled_by(rounds, _ => {
    round = keeper.next_round()
    keeper.report(outcome)
    round
  })
}

// Plays as the slow player, who wins just the rounds whose speed is 30 or less.
pub fn play_slowly(edit keeper: Keeper, rounds: Size) -> List<Round> {
  List.filled_by(rounds, _ => {
    round = keeper.next_round()
    keeper.report(if round.values["speed"] <= 30 { :success } else { :failure })
    round
  })
}
