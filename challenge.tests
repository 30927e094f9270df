const speed = Setting { name: "speed", values: [20, 25, 30, 40, 50], level: 2 }
const seconds = Setting { name: "seconds", values: [60, 45, 30, 20] }

test "a mistake in the declaration is refused" {
  expect Keeper.new([speed, seconds, speed]) fails :repeated_name("speed")
  expect Keeper.new([Setting { ..speed, values: [1, 2, 1] }]) fails :repeated_value("speed")
  expect Keeper.new([Setting { ..speed, level: 5 }]) fails :level_out_of_range("speed")
  expect Keeper.new([Setting { name: "empty", values: [] }]) fails :level_out_of_range("empty")
}

test "a target is above 0 and below 1" {
  target = each(0.0, 1.0, 75.0, -0.5, F64.nan())
  expect Keeper.new([speed], Pace { target }) fails :target_out_of_range
}

test "the order of a setting's values says which are harder" {
  keeper = Keeper.new([speed, seconds], Pace { target: 0.6 })
  expect keeper.chance_at(Map()).is_near(0.6, 1e-6)
  expect keeper.chance_at(Map.of_pairs([("speed", 25)])) > 0.7
  expect keeper.chance_at(Map.of_pairs([("speed", 40)])) < 0.5
  expect keeper.chance_at(Map.of_pairs([("seconds", 45)])) < 0.5
}

test "there's no chance for a name or a value that wasn't declared" {
  keeper = Keeper.new([speed])
  expect keeper.chance_at(Map.of_pairs([("sped", 20)])) fails :unknown_setting("sped")
  expect keeper.chance_at(Map.of_pairs([("speed", 21)])) fails :unknown_value("speed", 21)
}

fn Keeper.play(edit self, outcome: Outcome, rounds: Int) {
  for _ in 0..rounds {
    _ = @next_round()
    @report(outcome)
  }
}

test "the first round is at the starting levels" {
  var keeper = Keeper.new([speed, seconds])
  expect keeper.next_round().values == Map.of_pairs([("speed", 30), ("seconds", 60)])
}

test "a round stays the same until it's reported, which happens once" {
  var keeper = Keeper.new([speed, seconds])
  expect keeper.report(:success) fails :no_round_in_play
  for _ in 0..10 {
    round = keeper.next_round()
    expect keeper.next_round() == round and round.chance == keeper.chance_at(round.values)
    keeper.report(:success)
    expect keeper.report(:success) fails :no_round_in_play
  }
}

test "streaks lead to the hardest settings and back to the easiest" {
  var keeper = Keeper.new([speed, seconds])
  keeper.play(:success, each(20, 5000))
  expect keeper.next_round().values == Map.of_pairs([("speed", 50), ("seconds", 20)])
  keeper.play(:failure, 20)
  expect keeper.next_round().values == Map.of_pairs([("speed", 20), ("seconds", 60)])
}

test "a keeper with nothing to move still learns the chance" {
  var keeper = Keeper.new(each([], [Setting { name: "lives", values: [3] }]))
  keeper.play(:failure, 20)
  expect keeper.next_round().chance < 0.2
}

test "a locked setting stays while the others move, until it's unlocked" {
  var keeper = Keeper.new([Setting { ..speed, is_locked: true }, seconds])
  keeper.play(:success, 30)
  expect keeper.next_round().values == Map.of_pairs([("speed", 30), ("seconds", 20)])
  keeper.play(:failure, 30)
  expect keeper.next_round().values == Map.of_pairs([("speed", 30), ("seconds", 60)])
  keeper.unlock("speed")
  keeper.report(:failure)
  expect keeper.next_round().values["speed"] == 25
}

test "a lock between two rounds stops the move that was coming" {
  var free = Keeper.new([speed])
  free.play(:failure, 1)
  var locked = copy free
  locked.lock("speed")
  expect free.next_round().values["speed"] == 25
  expect locked.next_round().values["speed"] == 30
}

test "a misspelled lock is refused" {
  var keeper = Keeper.new([speed])
  expect keeper.lock("sped") fails :unknown_setting("sped")
  expect keeper.unlock("sped") fails :unknown_setting("sped")
}

test "the rhythm moves on by one beat a round, whatever the outcome" {
  rhythm: List<Beat> = [:easy, :hard, :normal]
  var keeper = Keeper.new([speed], Pace { rhythm })
  outcome = each(Outcome.all)
  for beat in rhythm + rhythm {
    expect keeper.next_round().beat == beat
    keeper.play(outcome, 1)
  }
}

test "a hard beat raises a setting after a success, but not after a failure" {
  (outcome, expected) = each((Outcome.success, 40), (Outcome.failure, 30))
  var keeper = Keeper.new([speed], Pace { target: 0.5, rhythm: [:easy, :hard], swing: 0.49 })
  keeper.play(outcome, 1)
  expect keeper.next_round().values["speed"] == expected
}

test "a new pace starts with the next round, and a bad one changes nothing" {
  var keeper = Keeper.new([speed], Pace { rhythm: [:easy, :normal] })
  round = keeper.next_round()
  pace = Pace { target: 0.6, rhythm: [:hard, :easy] }
  keeper.set_pace(pace)
  expect keeper.set_pace(Pace { rhythm: [] }) fails :empty_rhythm
  expect keeper.pace() == pace and keeper.next_round() == round
  keeper.report(:success)
  expect keeper.next_round().beat == :hard
}

test "no setting is called the trouble without evidence" {
  fine = Setting { name: "fine", values: List.filled_by(1000, at => at) }
  fixed = Setting { name: "lives", values: [3] }
  var keeper = Keeper.new(each([], [fixed], [fine], [fixed, fine], [speed, seconds]))
  expect keeper.trouble() is none
  for setting in copy keeper.settings { keeper.lock(setting.name) }
  keeper.play(:failure, 100)
  expect keeper.trouble() is none
}
