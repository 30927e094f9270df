const speed = Setting { name: "speed", values: [20, 25, 30, 40, 50], level: 2 }
const seconds = Setting { name: "seconds", values: [60, 45, 30, 20] }

test "a mistake in the declaration is refused" {
  expect Keeper.new([speed, seconds, speed]) fails :repeated_name("speed")
  expect Keeper.new([Setting { ..speed, values: [1, 2, 1] }]) fails :repeated_value("speed")
  expect Keeper.new([Setting { ..speed, level: 5 }]) fails :level_out_of_range("speed")
  expect Keeper.new([Setting { name: "empty", values: [] }]) fails :level_out_of_range("empty")
}

test "a target is above 0 and below 1" {
  target = each(0.0, 1.0, 75.0, -0.5, F64.nan())
  expect Keeper.new([speed], Pace { target }) fails :target_out_of_range
}

test "the order of a setting's values says which are harder" {
  keeper = Keeper.new([speed, seconds], Pace { target: 0.6 })
  expect keeper.chance_at(Map()).is_near(0.6, 1e-6)
  expect keeper.chance_at(Map.of_pairs([("speed", 25)])) > 0.7
  expect keeper.chance_at(Map.of_pairs([("speed", 40)])) < 0.5
  expect keeper.chance_at(Map.of_pairs([("seconds", 45)])) < 0.5
}

test "there's no chance for a name or a value that wasn't declared" {
  keeper = Keeper.new([speed])
  expect keeper.chance_at(Map.of_pairs([("sped", 20)])) fails :unknown_setting("sped")
  expect keeper.chance_at(Map.of_pairs([("speed", 21)])) fails :unknown_value("speed", 21)
}

expect "{Problem.unknown_value("speed", 21)}" == `the setting "speed" doesn't have the value 21`
