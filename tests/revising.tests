// Revises a small keeper's settings, between rounds and while one is in play.

import challenge { Keeper, Pace, Setting }
import json
import ./fixtures {
  chances, expect_chances, noise, play, play_slowly, small_keeper, speed, speeds, timer,
  wider_speed,
}

test "a setting gains values at both ends and between two" {
  var keeper = small_keeper()
  expect_chances(keeper, speed.values, [0.883, 0.750, 0.544, 0.321])
  keeper.revise([wider_speed, noise])
  expect keeper.settings[0].value() == 30 and not keeper.settings[0].is_locked
  expect_chances(keeper, speed.values, [0.883, 0.750, 0.544, 0.321])
  expect_chances(keeper, [10, 35, 60], [0.950, 0.654, 0.158])
}

test "a setting loses a value, and then gains others" {
  var keeper = small_keeper()
  keeper.revise([speeds([20, 30, 50]), noise])
  expect_chances(keeper, [50], [0.321])
  expect chances(keeper, "speed", [40]) fails :unknown_value("speed", 40)
  keeper.revise([speeds([20, 30, 35, 50, 60]), noise])
  expect_chances(keeper, [35, 50, 60], [0.544, 0.321, 0.106])
}

test "one setting is dropped and another added, around one that's locked" {
  var keeper = small_keeper()
  _ = play_slowly(edit keeper, 60)
  keeper.lock("speed")
  held = keeper.settings[0].value()
  noted = chances(keeper, "speed", speed.values)

  keeper.revise([timer, speed])
  expect_chances(keeper, speed.values, noted, 0.0001)
  expect chances(keeper, "noise", [0]) fails :unknown_setting("noise")
  expect keeper.lock("noise") fails :unknown_setting("noise")
  for _ in 0..20 {
    values = keeper.next_round().values
    expect values.keys() == ["timer", "speed"] and values["speed"] == held
    _ = play_slowly(edit keeper, 1)
  }
}

test "a refused revision changes nothing, and nor does the first declaration" {
  var keeper = small_keeper()
  _ = play_slowly(edit keeper, each(0, 60))
  if each(false, true) { _ = keeper.next_round() }
  saved = json.encode(keeper)

  expect keeper.revise([speeds([20, 40, 50]), noise]) fails :present_value_dropped("speed", 30)
  expect keeper.revise([speeds([20, 30, 50, 40]), noise]) fails :values_reordered("speed")
  expect keeper.revise([speed, noise, noise]) fails :repeated_name("noise")
  twice = Setting { name: "timer", values: [60, 45, 60] }
  expect keeper.revise([wider_speed, noise, twice]) fails :repeated_value("timer")
  expect json.encode(keeper) == saved

  keeper.revise([Setting { ..speed, level: 3, is_locked: true }, Setting { ..noise, level: 1 }])
  expect json.encode(keeper) == saved
}

test "a round in play goes on through a revision" {
  var keeper = small_keeper(Pace { rhythm: [:easy, :normal, :hard] })
  _ = play_slowly(edit keeper, 1)
  round = keeper.next_round()
  expect round.beat == :normal and round.chance.is_near(0.639, 0.001)
  expect round.values == Map.of_pairs([("speed", 40), ("noise", 0)])

  keeper.revise([speeds([10, 20, 30, 35, 40, 45, 50]), noise, timer])
  again = keeper.next_round()
  expect again.beat == :normal and again.chance == round.chance
  expect again.values == Map.of_pairs([("speed", 40), ("noise", 0), ("timer", 45)])

  keeper.report(:failure)
  next = keeper.next_round()
  expect next.beat == :hard and next.values["noise"] == 0
  expect (next.values["speed"], next.values["timer"]) is (40, 45) | (35, 45) | (40, 60)
}

test "a new setting, or one that had a single value, gets a new keeper's guess" {
  var keeper =
    Keeper.new(each([speed], [speed, Setting { name: "timer", values: [45] }], [speed, timer]))
  _ = play_slowly(edit keeper, 40)
  if keeper.settings.size == 2 and keeper.settings[1].values.size > 1 {
    keeper.revise([speed, Setting { name: "timer", values: [keeper.settings[1].value()] }])
  }

  present = keeper.settings.get(1).map(setting => setting.value()) else 45
  longer = Setting { name: "timer", values: [90, 75, present, 20, 10], level: 2 }
  keeper.revise([speed, longer])
  fresh = Keeper.new([longer], Pace { target: keeper.chance_at(Map()) })
  expected = chances(fresh, "timer", longer.values)
  for at, chance in chances(keeper, "timer", longer.values) {
    expect chance.is_near(expected[at], 1e-6)
  }
}

test "a lone setting isn't the trouble while it has a new one beside it" {
  var keeper = Keeper.new([speed])
  _ = play_slowly(edit keeper, 100)
  expect keeper.trouble() == "speed"
  keeper.revise([speed, noise])
  expect keeper.trouble() is none
  keeper.revise([speed])
  expect keeper.trouble() == "speed"
}

test "a round outlasts all of its settings, and its outcome counts once they're back" {
  var keeper = small_keeper()
  _ = keeper.next_round()
  keeper.revise([])
  emptied = keeper.next_round()
  expect emptied.values.is_empty() and emptied.chance.is_near(0.75, 1e-6)

  keeper.report(:failure)
  keeper.revise([speed, noise])
  next = keeper.next_round()
  expect next.values == Map.of_pairs([("speed", 20), ("noise", 0)])
  expect next.chance.is_near(0.697529, 1e-6)
}

// This is README.md's way to retire a value.
fn retire_30(edit keeper: Keeper) {
  var values: List<Int> = [20, 40, 50, 60]
  for setting in keeper.settings {
    if setting.name == "speed" { values.push_unique(setting.value()) }
  }

  keeper.revise([Setting { name: "speed", values: values.sorted() }])
}

test "a retired value stays in one player's list until they've moved off it" {
  var keeper = small_keeper()
  retire_30(edit keeper)
  expect keeper.settings[0].values == [20, 30, 40, 50, 60]
  _ = play(edit keeper, :failure, 3)
  retire_30(edit keeper)
  expect keeper.settings[0].values == [20, 40, 50, 60]
}
