// Sets the pace between rounds, and while one is in play.

import challenge { Beat, Keeper, Outcome, Pace, Round, Setting }
import json

const relaxed = Pace { target: 0.9 }
const four_beats: List<Beat> = [:easy, :normal, :hard, :normal]

fn new_keeper(take rhythm: List<Beat>) -> Keeper {
  speed = Setting { name: "speed", values: [20, 25, 30, 40, 50], level: 2 }
  Keeper.new([speed], Pace { target: 0.75, rhythm })
}

fn speed_and_beat(round: Round) -> (Int, Beat) { (round.values["speed"], round.beat) }

fn chance_at_30(keeper: Keeper) -> F64 { keeper.chance_at(Map.of_pairs([("speed", 30)])) }

fn win_rounds(edit keeper: Keeper, count: Int) -> List<Beat> {
  var beats = List<Beat>()
  for _ in 0..count {
    beats.push(keeper.next_round().beat)
    keeper.report(:success)
  }

  beats
}

test "an easy round can be won after a change to a relaxed pace" {
  var keeper = new_keeper(four_beats)
  round = keeper.next_round()
  expect speed_and_beat(round) == (30, Beat.easy)
  keeper.set_pace(relaxed)
  expect keeper.next_round() == round
  keeper.report(:success)
  expect keeper.report(each(Outcome.all)) fails :no_round_in_play
  expect keeper.next_round().beat == :normal and chance_at_30(keeper) > 0.75
}

test "an easy round can be lost after a change to a relaxed pace" {
  var keeper = new_keeper(four_beats)
  _ = keeper.next_round()
  keeper.set_pace(relaxed)
  keeper.report(:failure)
  expect speed_and_beat(keeper.next_round()) == (25, Beat.normal) and chance_at_30(keeper) < 0.75
}

test "a hard round can be lost after a change to a low target" {
  var keeper = new_keeper([:hard, :easy])
  expect speed_and_beat(keeper.next_round()) == (30, Beat.hard)
  keeper.set_pace(Pace { target: 0.1 })
  keeper.report(:failure)
  next = keeper.next_round()
  expect next.beat == :normal and next.values["speed"] <= 30
}

test "a normal round can be won after a change to a rhythm that's all hard" {
  var keeper = new_keeper([:normal])
  _ = keeper.next_round()
  keeper.set_pace(Pace { target: 0.9, rhythm: [:hard] })
  keeper.report(:success)
  expect keeper.next_round().beat == :hard
}

test "the later of two changes in one round is followed" {
  var keeper = new_keeper([:easy, :hard])
  _ = keeper.next_round()
  keeper.set_pace(Pace { target: 0.5 })
  keeper.set_pace(Pace { target: 0.85, rhythm: [:normal, :hard] })
  expect keeper.next_round().beat == :easy
  keeper.report(:success)
  expect win_rounds(edit keeper, 3) == [:normal, :hard, :normal]
}

test "a pace that's refused during a round leaves the old one going" {
  var keeper = new_keeper(four_beats)
  _ = keeper.next_round()
  expect keeper.set_pace(Pace { target: 0.95, rhythm: [:easy, :hard] }) fails :swing_out_of_range
  keeper.report(:success)
  expect keeper.pace().target == 0.75
  expect win_rounds(edit keeper, 2) == [:normal, :hard]
}

const usual = Pace { target: 0.75, rhythm: four_beats, swing: 0.1 }

fn usual_keeper() -> Keeper {
  Keeper.new([Setting { name: "speed", values: [0, 1, 2, 3, 4, 5] }], usual)
}

test "setting the same pace before every round plays the same rounds as setting it once" {
  var keeper = usual_keeper(), untouched = usual_keeper()
  for beat in [Beat.easy, :normal, :hard, :normal, :easy, :normal] {
    keeper.set_pace(usual)
    round = keeper.next_round()
    expect round.beat == beat and round == untouched.next_round()
    keeper.report(:success)
    untouched.report(:success)
  }

  expect json.encode(keeper) == json.encode(untouched)
}

test "setting the same pace during a round changes nothing" {
  var keeper = usual_keeper()
  _ = win_rounds(edit keeper, 1)
  second = keeper.next_round()
  before = json.encode(keeper)
  keeper.set_pace(usual)
  expect json.encode(keeper) == before
  keeper.report(:failure)
  third = keeper.next_round()
  expect third.beat == :hard and third.values["speed"] <= second.values["speed"]
}

test "another swing is a change of pace, and so is going back, but only once" {
  var keeper = usual_keeper()
  _ = win_rounds(edit keeper, 2)
  keeper.set_pace(Pace { ..usual, swing: 0.05 })
  expect win_rounds(edit keeper, 1) == [:easy]
  keeper.set_pace(usual)
  keeper.set_pace(usual)
  expect win_rounds(edit keeper, 2) == [:easy, :normal]
}

test "setting any other pace and then the usual one restarts the rhythm" {
  other = each(
    Pace { ..usual, target: 0.75.nextafter(1.0) },
    Pace { ..usual, swing: 0.1.nextafter(1.0) },
    Pace { ..usual, rhythm: four_beats + four_beats },
  )

  var keeper = usual_keeper()
  _ = win_rounds(edit keeper, 2)
  keeper.set_pace(other)
  keeper.set_pace(usual)
  expect win_rounds(edit keeper, 2) == [:easy, :normal]
}
