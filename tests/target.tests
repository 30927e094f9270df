// Plays whole sessions as simulated people, who should succeed about as often as the target says.

import challenge { Pace }
import random
import ./people {
  Person, Session, Start, any_pace, dial, log_odds, mean_miss, names, ranges, success_rate,
}

test "the success rate is held near the target" {
  target = each(0.3, 0.5, 0.75, 0.9)
  range_costs = each([9.0, 2.0, 2.0], [2.0, 9.0, 2.0], [4.0, 4.0, 4.0])
  person = Person { skill: 6.0, dials: ranges([12, 9, 4], range_costs) }
  var session = Session.new(person, each(0..10), Pace { target })
  played = session.play(400)
  expect success_rate(played[100..]).is_near(target, 0.03)
  expect mean_miss(played[100..], target) < 0.14
}

test "the success rate is held near the target from other starting levels" {
  target = each(0.3, 0.5, 0.75, 0.9)
  range_costs = each([9.0, 2.0, 2.0], [2.0, 9.0, 2.0], [4.0, 4.0, 4.0])
  start = each(Start.middle, :hardest, :mixed)
  person = Person { skill: 6.0, dials: ranges([12, 9, 4], range_costs, start) }
  var session = Session.new(person, each(0..10), Pace { target })
  played = session.play(400)
  expect success_rate(played[100..]).is_near(target, 0.04)
  expect mean_miss(played[100..], target) < 0.14
}

test "a person who keeps improving is kept near the target by harder settings" {
  dials = ranges([12, 9, 4], [6.0, 9.0, 3.0], each(Start.all))
  var session = Session.new(Person { skill: 3.0, dials, gain_per_round: 0.02 }, each(0..20))
  played = session.play(400)
  expect success_rate(played[100..]).is_near(0.75, 0.05)
  expect session.keeper.chance_at(played[100].round.values) > 0.95
}

// Each setting has 5 to 20 values, and a range that costs 2 to 6. At first, the person has even
// odds about a third of the way up.
fn varied_session(count: Int, seed: Int, target: F64, start: Start) -> Session {
  var rng = random.new(1000 + seed)
  steps = List.filled_by(count, _ => 4 + rng.below(16))
  range_costs = List.filled_by(count, _ => 2.0 + 4.0 * rng.float())
  person = Person { skill: range_costs.sum() / 3.0, dials: ranges(steps, range_costs, start) }
  Session.new(person, seed, Pace { target })
}

test "the success rate is held near the target with many settings" {
  target = each(0.5, 0.75, 0.9)
  var session = varied_session(each(6, 12, 20), each(0..3), target, each(Start.all))
  played = session.play(700)[200..]
  expect success_rate(played).is_near(target, 0.04)
  expect mean_miss(played, target) < 0.2
}

// With many settings, the keeper lags further behind.
test "a person who keeps improving is followed with many settings" {
  (count, tolerance) = each((6, 0.05), (12, 0.07), (20, 0.07))
  var session = varied_session(count, each(0..5), 0.75, each(Start.all))
  session.person.gain_per_round = 0.02
  expect success_rate(session.play(500)[200..]).is_near(0.75, tolerance)
}

test "people who improve very quickly, or tire, are followed on average with many settings" {
  (count, gain_per_round) = each((12, 0.05), (20, 0.05), (20, -0.02))
  start = each(Start.all)
  var mean_rate = 0.0
  for seed in 0..20 {
    var session = varied_session(count, seed, 0.75, start)
    session.person.gain_per_round = gain_per_round
    mean_rate += success_rate(session.play(500)[200..]) / 20.0
  }

  expect mean_rate.is_near(0.75, 0.07)
}

test "many switches are enough to meet the target" {
  dials = ranges([1; 8], [0.5, 1.0, 1.5, 2.0, 0.5, 1.0, 1.5, 4.0], each(Start.all))
  var session = Session.new(Person { skill: 7.0, dials }, each(0..10))
  expect success_rate(session.play(600)[100..]).is_near(0.75, 0.04)
}

test "a beginner who starts at the hardest settings gets an easier round after each failure" {
  person = Person { skill: 3.0, dials: ranges([9; 6], [6.0; 6], :hardest) }
  var session = Session.new(person, each(0..10))
  played = session.play(150)
  first_win = played.find_where(each => each.is_won) else played.size
  for at in 0..=first_win { expect played[at].round.values.values().sum() == 54 - at }
  expect success_rate(played[60..]) > 0.65
}

test "an expert who starts at the easiest settings gets a harder round after each success" {
  person = Person { skill: 30.0, dials: ranges([9; 6], [6.0; 6]) }
  var session = Session.new(person, each(0..10))
  played = session.play(150)
  first_loss = played.find_where(each => not each.is_won) else played.size
  for at in 0..=first_loss { expect played[at].round.values.values().sum() == at }
  expect success_rate(played[60..]) < 0.85
}

test "a person whom the model doesn't fit is still held near the target" {
  dials = ranges([9, 9], [10.0, 4.0], each(Start.all))
  person = Person { skill: 5.0, dials, slips: each(0.0, 0.1), curve: each(0.5, 3.0) }
  var session = Session.new(person, each(0..10))
  expect success_rate(session.play(400)[100..]).is_near(0.75, 0.03)
}

test "a target between two coarse steps is met by mixing them" {
  // The nearest levels have chances of 94% and 43%.
  var session = Session.new(Person { skill: 5.7, dials: ranges([3], [9.0]) }, each(0..20))
  expect success_rate(session.play(400)[100..]).is_near(0.75, 0.04)
}

test "a sudden slump is met within twenty rounds" {
  var session = Session.new(Person { skill: 9.0, dials: ranges([9, 9], [9.0, 3.0]) }, each(0..20))
  _ = session.play(200)
  session.person.skill -= 4.0
  expect success_rate(session.play(60)[20..]) >= 0.6
}

test "the other settings make up for one that's locked" {
  person = Person { skill: 6.0, dials: ranges([9, 9], [9.0, 9.0]), gain_per_round: 0.01 }
  var session = Session.new(person, each(0..20))
  _ = session.play(100)
  session.keeper.lock("a")
  expect success_rate(session.play(300)).is_near(0.75, 0.04)
}

test "the success rate is held near the target at any pace" {
  seed = each(0..300)
  var rng = random.new(2000 + seed)
  pace = any_pace(edit rng)
  steps = List.filled_by(1 + rng.below(4), _ => 4 + rng.below(16))
  range_costs = steps.map(_ => 4.0 + 4.0 * rng.float())

  // The target is at least 1.5 log-odds from each end of the settings' range.
  at_target = 1.5 + (range_costs.sum() - 3.0) * rng.float()
  dials = ranges(steps, range_costs, Start.all[rng.below(4)])
  var session = Session.new(Person { skill: log_odds(pace.target) + at_target, dials }, seed, pace)
  expect success_rate(session.play(1000)[200..]).is_near(pace.target, 0.05)
}

test "a new target is followed" {
  var session = Session.new(Person { skill: 6.0, dials: ranges([9, 9], [9.0, 3.0]) }, each(0..10))
  _ = session.play(100)
  session.keeper.set_pace(Pace { target: 0.5 })
  expect success_rate(session.play(200)).is_near(0.5, 0.04)
}

test "a streak with no room to move isn't paid back once there's room" {
  var mean_rate = 0.0
  for seed in 0..50 {
    var session = Session.new(Person { skill: 5.0, dials: ranges([12, 1], [8.0, 2.0]) }, seed)
    session.keeper.lock("a")
    session.keeper.lock("b")
    _ = session.play(300)
    session.keeper.unlock("a")
    mean_rate += success_rate(session.play(80)[20..]) / 50.0
  }

  expect mean_rate.is_near(0.75, 0.04)
}

test "a single switch is enough to meet a target between its two sides" {
  var session = Session.new(Person { skill: 2.7, dials: ranges([1], [3.0]) }, each(0..20))
  expect success_rate(session.play(1100)[100..]).is_near(0.75, 0.03)
}

test "a setting with one value doesn't make a person pay for the easy wins on the way up" {
  var mean_rate = 0.0
  for seed in 0..50 {
    var session = Session.new(Person { skill: 10.0, dials: ranges([99, 0], [12.0, 0.0]) }, seed)
    mean_rate += success_rate(session.play(130)[80..]) / 50.0
  }

  expect mean_rate.is_near(0.75, 0.04)
}

// Settings that a game declares, and that can never move.
type Idle = one_value | locked_switch | locked_low | locked_high

table idle_setting(idle: Idle) -> (Int, Int) {  // Its steps and its level.
  :one_value     => (0, 0)
  :locked_switch => (1, 1)
  :locked_low    => (4, 0)
  :locked_high   => (19, 19)
}

// A session with one more setting, which makes no difference to the person.
fn with_idle(idle: Idle, person: Person, seed: Int, pace: Pace) -> Session {
  (steps, level) = idle_setting(idle)
  padded = Person { ..person, dials: person.dials + [dial(steps, 0.0, level)] }
  var session = Session.new(padded, seed, pace)
  if steps > 0 { session.keeper.lock(names[person.dials.size]) }
  session
}

test "a setting that can't move makes no difference to the success rate at any stage" {
  idle = each(Idle.all)
  target = each(0.5, 0.75)
  (skill, start) = each((13.0, Start.easiest), (3.0, Start.hardest))
  person = Person { skill, dials: ranges([19; 3], [5.0; 3], start) }
  var differences = [0.0; 4]
  for seed in 0..30 {
    var plain = Session.new(person, seed, Pace { target })
    var padded = with_idle(idle, person, seed, Pace { target })
    for edit difference in differences {
      difference += (success_rate(padded.play(50)) - success_rate(plain.play(50))) / 30.0
    }
  }

  for difference in differences { expect difference.is_near(0.0, 0.03) }
}
