// The saves that earlier releases wrote, from the oldest. Never edit their text.
//
//     The release                          Its saves
//     the first                            first_layout, first_during_change
//     the last before revisions            before_bounds
//     the one that added revisions         before_bounds
//     the one that added bounds            during_jump, before_evidence
//     the one that added evidence          with_every_part

import challenge { Bounds, Keeper, Outcome, Pace, Round }
import json
import random
import ./fixtures {
  expect_chances, noise, play, play_slowly, small_keeper, speed, speeds, wider_speed,
}
import ./people { Person, beats, dial, told }

// This is in the first release's layout, with round numbers so that saving.tests can edit it.
pub const first_layout =
  `{"settings":[{"name":"speed","values":[20,25,30],"level":1,"is_locked":false}],`
    + `"stage":{"reported":"failure"},`
    + `"pacer":{"pace":{"target":0.75,"rhythm":["normal"],"swing":0.1},`
    + `"beat":"normal","next_beat":0,"correction":0.04},`
    + `"model":{"skill":1.1,"terms":[{"steps":2,"step_cost":1.2}],"covariance":[[3.8,2.2],[2.2,2.3]]}}`

test "a save in the first release's layout carries on" {
  var keeper = json.decode_saved<Keeper>(first_layout)
  expect keeper.next_round().values["speed"] == 20
}

test "a save in the first release's layout is written back with the pacer's later fields" {
  tally = `{"rounds":0,"chance":0}`
  order = `{"easy":` + tally + `,"normal":` + tally + `,"hard":` + tally
  expected = first_layout.replace(
    "0.04}",
    `0.04,"leeway":0,"order":` + order + `,"easy_credit":1.5,"hard_credit":1.5}}`,
  )
  expect json.encode(json.decode_saved<Keeper>(first_layout)) == expected
}

// The first release wrote this after a change to a target of 0.9 during an easy round.
const first_during_change =
  `{"settings":[{"name":"speed","values":[20,25,30,40,50],"level":2,"is_locked":false}],`
    + `"stage":"playing","pacer":{"pace":{"target":0.9,"rhythm":["normal"],"swing":0.1},`
    + `"beat":"easy","next_beat":0,"correction":0},`
    + `"model":{"skill":2.6986122886681096,"terms":[{"steps":4,"step_cost":0.8}],`
    + `"covariance":[[4.5,1.125],[1.125,0.5625]]}}`

test "a save whose round has a beat from the pace before plays on" {
  var keeper = json.decode_saved<Keeper>(first_during_change)
  round = keeper.next_round()
  expect round.values["speed"] == 30 and round.beat == :easy
  keeper.report(:success)
  expect keeper.next_round().beat == :normal and keeper.pace().target == 0.9
}

// The last release before revisions wrote this for the small keeper, after the slow player's 60
// rounds. The release that added revisions wrote the same.
const before_bounds =
  `{"settings":[{"name":"speed","values":[20,30,40,50],"level":1,"is_locked":false},`
    + `{"name":"noise","values":[0,1,2],"level":2,"is_locked":false}],"stage":{"reported":"success"},`
    + `"pacer":{"pace":{"target":0.75,"rhythm":["normal"],"swing":0.1},"beat":"normal","next_beat":0,`
    + `"correction":-0.25000000000000017,"is_restarted":false},"model":{"skill":6.285761270785601,`
    + `"terms":[{"steps":3,"step_cost":3.2930469187303135},{"steps":2,"step_cost":0.25}],`
    + `"covariance":[[1.7706788509023512,0.4201397708145726,0.4870308702750425],`
    + `[0.4201397708145726,0.34421989354225785,-0.015659314706316044],`
    + `[0.4870308702750425,-0.015659314706316044,0.27268394900188286]]}}`

test "a keeper that's never revised or bounded learns what it did before either was possible" {
  var keeper = small_keeper()
  _ = play_slowly(edit keeper, 60)

  // Those releases kept no evidence for the trouble. It's a save's last field, so it's cut off
  // here, and the closing brace is put back.
  (without_evidence, _) = json.encode(keeper).cut_text(`,"evidence"`)
  expect "{without_evidence}}" == json.encode(json.decode_saved<Keeper>(before_bounds))
}

test "a save from before revisions can be revised, and then saved and loaded" {
  var keeper = json.decode_saved<Keeper>(before_bounds), rng = random.new(each(0..5))
  keeper.revise([wider_speed, noise])
  expect_chances(keeper, speed.values, [0.99694, 0.92363, 0.30995, 0.01641], 0.0001)

  var restored = json.decode_saved<Keeper>(json.encode(keeper))
  for _ in 0..100 {
    expect restored.next_round() == keeper.next_round()
    outcome: Outcome = if rng.chance(0.75) { :success } else { :failure }
    restored.report(outcome)
    keeper.report(outcome)
  }
}

test "a save from before bounds plays the rounds that it did then" {
  var keeper = json.decode_saved<Keeper>(before_bounds), rounds = List<Round>()
  expect keeper.bounds("speed") == Bounds {} and keeper.bounds("noise") == Bounds {}
  for at in 0..100 {
    is_won = at < 30 or (at >= 55 and at % 4 != 0)
    rounds.extend(play(edit keeper, if is_won { :success } else { :failure }, 1))
  }

  // The release that added revisions played these. Each digit is a round's noise, or the tens of
  // its speed.
  speed_digits = "3444444444444444444444444444455554444443333" + "2".repeat(57)
  noise_digits = "2210010121222222222222222222221" + "0".repeat(69)
  expect rounds.map(round => "{round.values["speed"] / 10}").join("") == speed_digits
  expect rounds.map(round => "{round.values["noise"]}").join("") == noise_digits
  expect rounds.sum(round => round.chance).is_near(60.12761714931637, 1e-9)
}

// The release that added bounds wrote this in the first round, which one had moved by 18 steps.
const during_jump =
  `{"settings":[{"name":"a","values":[0,1,2,3,4,5,6,7,8,9,10,11,12,13,14,15,16,17,18,19],`
    + `"level":18,"is_locked":false},{"name":"b","values":[0,1,2,3,4],"level":0,`
    + `"is_locked":false}],"stage":"playing","limits":[{"easiest":18},{}],"has_jumped":true,`
    + `"pacer":{"pace":{"target":0.75,"rhythm":["normal"],"swing":0.1},"beat":"normal",`
    + `"next_beat":0,"correction":0,"is_restarted":false},"model":{"skill":1.0986122886681098,`
    + `"terms":[{"steps":19,"step_cost":0.3670651741928988},{"steps":4,"step_cost":0.8}],`
    + `"covariance":[[2.25,0,0],[0,0.05263157894736844,0],[0,0,0.5625]]}}`

test "an earlier save from just after a jump keeps its chance, and then guesses afresh" {
  var keeper = json.decode_saved<Keeper>(during_jump)
  expect keeper.next_round().chance.is_near(0.00404, 1e-5)

  var declared = Keeper.new(copy keeper.settings)
  outcome = each(Outcome.all)
  _ = play(edit keeper, outcome, 1)
  _ = play(edit declared, outcome, 1)
  expect keeper.chance_at(Map()).is_near(declared.chance_at(Map()), 1e-9)
}

// The same release wrote this, during a round whose pace had been changed. It kept no evidence, and
// named b, though a was the costliest, and had been locked after 8 rounds.
const before_evidence =
  `{"settings":[{"name":"a","values":[0,1,2,3,4],"level":2,"is_locked":true},{"name":"b",`
    + `"values":[0,1,2,3,4,5,6,7,8,9,10,11,12,13,14],"level":3,"is_locked":false},{"name":"c",`
    + `"values":[0,1,2,3,4],"level":2,"is_locked":false}],"stage":"playing","limits":[{},`
    + `{"hardest":13},{}],"has_jumped":true,"pacer":{"pace":{"target":0.7,"rhythm":["easy",`
    + `"normal","hard"],"swing":0.1},"beat":"easy","next_beat":0,"correction":0,`
    + `"is_restarted":true},"model":{"skill":5.679610268181468,"terms":[{"steps":4,`
    + `"step_cost":0.4982006887537685},{"steps":14,"step_cost":0.6859386144382886},{"steps":4,`
    + `"step_cost":0.6347915309720041}],"covariance":[[2.020268848913843,0.588760262300022,`
    + `0.0996833028464967,0.1174883124571759],[0.588760262300022,0.29659062982140744,`
    + `0.0021947813841595395,-0.003381727533672317],[0.0996833028464967,0.0021947813841595395,`
    + `0.02585337091642809,0.00936586987670471],[0.1174883124571759,-0.003381727533672317,`
    + `0.00936586987670471,0.03338836206271192]]}}`

test "an earlier save keeps all but its trouble, which the rounds have to show again" {
  keeper = json.decode_saved<Keeper>(before_evidence)
  expect keeper.settings.map(setting => (setting.value(), setting.is_locked))
    == [(2, true), (3, false), (2, false)]
  expect keeper.bounds("b") == Bounds { hardest: 13 }
  expect keeper.pace() == Pace { target: 0.7, rhythm: beats("enh") }
  expect keeper.chance_at(Map()) == 0.7950778578124639 and keeper.trouble() is none

  person = Person { skill: 7.5, dials: [dial(4, 2.5), dial(14, 0.45), dial(4, 0.2)] }
  locked = told(person, [1, 1000], session => session.keeper = keeper, 30)
  expect locked.all(answers => answers.anything() == 0)

  clearer = Person { ..person, dials: [dial(4, 2.5), dial(14, 0.2), dial(4, 0.2)] }
  unlocked = told(clearer, [1000], session => {
    session.keeper = keeper
    session.keeper.unlock("a")
  })

  expect unlocked[0].of("a") >= 70
}

// The release that added evidence wrote this for `keeper_with_every_part`.
const with_every_part =
  `{"settings":[{"name":"speed","values":[20,25,30,40,50,60],"level":2,"is_locked":false},`
    + `{"name":"noise","values":[0,1,2],"level":2,"is_locked":false}],"stage":"playing",`
    + `"limits":[{},{"hardest":1}],"earlier_room":{"open":[1,3.006485595287191]},`
    + `"pacer":{"pace":{"target":0.6,"rhythm":["easy","normal","hard"],"swing":0.1},`
    + `"beat":"normal","next_beat":0,"correction":-0.05749999999999999,"leeway":0,`
    + `"order":{"easy":{"rounds":1,"chance":0.8866355552250011},"normal":{"rounds":0,"chance":0},`
    + `"hard":{"rounds":0,"chance":0},"easy_credit":2.419735725935835,"hard_credit":3},`
    + `"replaced":{"pace":{"target":0.75,"rhythm":["easy","normal","hard","normal"],"swing":0.1},`
    + `"next_beat":2}},"model":{"skill":2.094445099272382,"terms":[{"steps":3,`
    + `"step_cost":3.006485595287191,"places":[-1,-0.5,0,1,2,3]},{"steps":2,"step_cost":0.25,`
    + `"places":[-2,-1,0]}],"covariance":[[0.34183907117019074,0.11829726719791975,`
    + `-0.07053011253729324],[0.11829726719791975,0.36659951935195345,-0.022361267954704157],`
    + `[-0.07053011253729324,-0.022361267954704157,0.27278675894374316]]},`
    + `"evidence":{"skill":5.4997593769620865,"trials":[{"cost":38.406846544127745,"anchor":0.25,`
    + `"upsets":0},{"cost":0.7753576226406198,"anchor":1,"upsets":1}],`
    + `"covariance":[[2.1167304811442342,5.4971211755614835,-1.6697560314258357],`
    + `[5.4971211755614835,51.99381880513134,-4.022835806637711],[-1.6697560314258357,`
    + `-4.022835806637711,11.304264177937323]]}}`

// It has uneven steps and evidence, and a round in play whose bounds and pace have both changed.
fn keeper_with_every_part() -> Keeper {
  var keeper = small_keeper(Pace { rhythm: beats("enhn") })
  _ = play_slowly(edit keeper, 41)
  keeper.revise([speeds([20, 25, 30, 40, 50, 60]), noise])
  round = keeper.next_round()
  expect round.beat == :normal and round.chance.is_near(0.890362, 1e-6)
  expect round.values == Map.of_pairs([("speed", 30), ("noise", 2)])

  keeper.set_bounds("noise", Bounds { hardest: 1 })
  keeper.set_pace(Pace { target: 0.6, rhythm: beats("enh") })
  keeper
}

test "a save with every part in use has the text that it had, and plays on as its keeper does" {
  var keeper = each(keeper_with_every_part(), json.decode_saved<Keeper>(with_every_part))
  expect json.encode(keeper) == with_every_part

  rounds = play_slowly(edit keeper, 12)
  expect rounds.map(round => round.values["speed"])
    == [30, 30, 40, 40, 30, 40, 40, 30, 30, 40, 30, 30]
  expect rounds.map(round => round.values["noise"]) == [2, 1, 1, 0, 0, 0, 0, 0, 1, 1, 1, 1]
  expect keeper.chance_at(Map()).is_near(0.873961, 1e-6) and keeper.trouble() == "speed"
}
