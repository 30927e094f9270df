// Bounds a small keeper's settings.

import challenge { Keeper, Outcome, Round }
import json

fn play(edit keeper: Keeper, outcome: Outcome, rounds: Size) -> List<Round> {
  List.filled_by(rounds, _ => {
    round = keeper.next_round()
    keeper.report(outcome)
    round
  })
}

// The release before bounds wrote this for the small keeper, after it had won the slow ones of 60
// rounds.
const old_save = `{"settings":[{"name":"speed","values":[20,30,40,50],"level":1,"is_locked":false},`
  + `{"name":"noise","values":[0,1,2],"level":2,"is_locked":false}],"stage":{"reported":"success"},`
  + `"pacer":{"pace":{"target":0.75,"rhythm":["normal"],"swing":0.1},"beat":"normal","next_beat":0,`
  + `"correction":-0.25000000000000017,"is_restarted":false},"model":{"skill":6.285761270785601,`
  + `"terms":[{"steps":3,"step_cost":3.2930469187303135},{"steps":2,"step_cost":0.25}],`
  + `"covariance":[[1.7706788509023512,0.4201397708145726,0.4870308702750425],`
  + `[0.4201397708145726,0.34421989354225785,-0.015659314706316044],`
  + `[0.4870308702750425,-0.015659314706316044,0.27268394900188286]]}}`

test "a save from before bounds plays the rounds that it did then" {
  var keeper = json.decode_saved<Keeper>(old_save), rounds = List<Round>()
  for at in 0..100 {
    is_won = at < 30 or (at >= 55 and at % 4 != 0)
    rounds.extend(play(edit keeper, if is_won { :success } else { :failure }, 1))
  }

  // That release played these. Each digit is a round's noise, or the tens of its speed.
  speeds = "3444444444444444444444444444455554444443333" + "2".repeat(57)
  noises = "2210010121222222222222222222221" + "0".repeat(69)
  expect rounds.map(round => "{round.values["speed"] / 10}").join("") == speeds
  expect rounds.map(round => "{round.values["noise"]}").join("") == noises
  expect rounds.sum(round => round.chance).is_near(60.12761714931637, 1e-9)
}
