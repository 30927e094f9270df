// The rules as a player sees them: in the values of one round and the next, whatever the program
// calls in between. This file is only here for its proofs.

import json
import ./challenge { Beat, Bounds, Keeper, Outcome, Pace, Round, SavedKeeper, Setting }
import ./settings

pub type Call =
  | report(Outcome)
  | lock(Text)
  | unlock(Text)
  | set_bounds(Text, Bounds)
  | set_pace(Pace)
  | reload

// The calls that are made between the start of one round and the next.
pub type Turn = List<Call>

pub data Rounds { first: Round, second: Round }

// At most one value changes, and only to one that's listed next to it.
pub fn one_step_at_most(edit keeper: Keeper, calls: [Call]) -> Rounds {
  claim every setting in old keeper.settings { rise(setting, result) is some(-1..=1) }
  claim every one in old keeper.settings {
    every other in old keeper.settings {
      one.name == other.name or rise(one, result) == 0 or rise(other, result) == 0
    }
  }

  first = keeper.next_round()
  make_calls(edit keeper, calls)
  Rounds { first, second: keeper.next_round() }
}

// A setting that's locked at any time before the next round, and not unlocked, keeps its value.
pub fn a_lock_holds(edit keeper: Keeper, earlier: [Call], name: Text, later: [Call]) -> Rounds {
  claim succeeds == (old keeper.settings).any(setting => setting.name == name)
  claim if succeeds and not later.has(:unlock(name)) {
    result.first.values.get(name) is some(value) and result.second.values.get(name) == value
  }

  first = keeper.next_round()
  make_calls(edit keeper, earlier)
  keeper.lock(name)
  make_calls(edit keeper, later)
  Rounds { first, second: keeper.next_round() }
}

// After a failure, no value is later in its list, even if a success is then reported too.
pub fn no_harder_after_failure(edit keeper: Keeper, calls: [Call]) -> Rounds {
  claim succeeds and every setting in old keeper.settings { rise(setting, result) is some(-1..=0) }

  first = keeper.next_round()
  keeper.report(:failure)
  make_calls(edit keeper, calls)
  Rounds { first, second: keeper.next_round() }
}

// Until it's reported, a round keeps its values, its chance and its beat.
pub fn a_round_stays_the_same(edit keeper: Keeper, calls: [Call]) -> Rounds {
  claim if not has_report(calls) { result.first.values == result.second.values }
  claim if not has_report(calls) { result.first.chance == result.second.chance }
  claim if not has_report(calls) { result.first.beat == result.second.beat }

  first = keeper.next_round()
  make_calls(edit keeper, calls)
  Rounds { first, second: keeper.next_round() }
}

// Only a report changes a prediction or the trouble. A change of pace or bounds doesn't.
pub fn learning_is_kept(edit keeper: Keeper, calls: [Call], values: Map<Text, Int>) {
  claim if keeps_doubt(old keeper, calls) { keeper.trouble() == (old keeper).trouble() }
  claim if not has_report(calls) and (old keeper).chance_at(values) returns chance {
    keeper.chance_at(values) == chance
  }

  make_calls(edit keeper, calls)
}

// A new keeper's beats go round its rhythm from the start, whatever the outcomes and the locks, and
// however often its pace is set again.
pub fn beats_follow_the_rhythm(declared: [Setting], pace: Pace, turns: [Turn]) -> List<Beat> {
  require every turn in turns { has_report(turn) and not changes_pace(turn, pace) }

  claim if succeeds { result.size == turns.size and follows(result, pace.rhythm) }

  var keeper = Keeper.new(copy declared, pace)
  play(edit keeper, turns)
}

// A new pace's beats do too, once any round that was in play has been reported.
pub fn beats_follow_a_new_pace(
  edit keeper: Keeper,
  pace: Pace,
  calls: [Call],
  turns: [Turn],
) -> List<Beat> {
  require keeper.stage is not :playing or has_report(calls), not changes_pace(calls, pace)
  require pace != keeper.pace()
  require every turn in turns { has_report(turn) and not changes_pace(turn, pace) }

  claim if succeeds { result.size == turns.size and follows(result, pace.rhythm) }

  keeper.set_pace(pace)
  make_calls(edit keeper, calls)
  play(edit keeper, turns)
}

// A change of pace during a round leaves the keeper just as one after the round's report does.
pub fn a_change_of_pace_can_wait(
  take during: Keeper,
  pace: Pace,
  outcome: Outcome,
) -> (Keeper, Keeper) {
  claim succeeds == pace.is_playable()
  claim if succeeds { identical(result.0, result.1) }

  _ = during.next_round()
  var after = copy during

  during.set_pace(pace)
  during.report(outcome)

  after.report(outcome)
  after.set_pace(pace)
  (during, after)
}

// So does a change of bounds.
pub fn a_change_of_bounds_can_wait(
  take during: Keeper,
  name: Text,
  bounds: Bounds,
  outcome: Outcome,
) -> (Keeper, Keeper) {
  claim if succeeds { identical(result.0, result.1) }

  _ = during.next_round()
  var after = copy during

  during.set_bounds(name, bounds)
  during.report(outcome)

  after.report(outcome)
  after.set_bounds(name, bounds)
  (during, after)
}

// A value that's inside its setting's bounds is followed by another, until they're set again.
pub fn a_bound_holds(edit keeper: Keeper, calls: [Call]) -> Rounds {
  claim every setting in old keeper.settings {
    if (old keeper).bounds(setting.name) returns bounds
        and is_inside(result.first, setting, bounds)
        and not changes_bounds(calls, setting.name) {
      is_inside(result.second, setting, bounds)
    }
  }

  first = keeper.next_round()
  make_calls(edit keeper, calls)
  Rounds { first, second: keeper.next_round() }
}

// A revision leaves a kept setting inside its bounds, if it was.
pub fn a_bound_holds_across_a_revision(
  edit keeper: Keeper,
  name: Text,
  declared: [Setting],
  later: [Call],
) -> Rounds {
  claim if succeeds
      and (old keeper).bounds(name) returns bounds
      and not changes_bounds(later, name) {
    every earlier in old keeper.settings {
      every setting in declared {
        if earlier.name == name
            and setting.name == name
            and is_inside(result.first, earlier, bounds) {
          is_inside(result.second, setting, bounds)
        }
      }
    }
  }

  spec start = keeper
  first = keeper.next_round()
  prove every at, setting in keeper.settings {
    if setting.name == name and start.bounds(name) returns bounds {
      keeper.limits[at].bounds(setting) == bounds
        and is_inside(first, setting, bounds) == keeper.limits[at].allow(setting.level)
    }
  }

  keeper.revise(declared)
  prove every at, setting in keeper.settings {
    every earlier in start.settings {
      if setting.name == name and earlier.name == name and start.bounds(name) returns bounds {
        keeper.limits[at].stand_for(bounds, setting)
          and if is_inside(first, earlier, bounds) { keeper.limits[at].allow(setting.level) }
      }
    }
  }

  spec revised = keeper
  make_calls(edit keeper, later)
  second = keeper.next_round()
  prove every at, setting in revised.settings {
    if setting.name == name
        and not changes_bounds(later, name)
        and revised.limits[at].allow(setting.level) {
      revised.limits[at].allow(keeper.settings[at].level)
    }
  }

  prove every at, setting in declared {
    if start.bounds(name) returns bounds
        and revised.limits[at].stand_for(bounds, revised.settings[at])
        and revised.limits[at].allow(keeper.settings[at].level) {
      is_inside(second, setting, bounds)
    }
  }

  Rounds { first, second }
}

// Across a revision, a kept setting takes at most one step in its new list, and no other moves
// with it. A new one's step is counted from its declared level.
pub fn one_step_across_a_revision(
  edit keeper: Keeper,
  earlier: [Call],
  declared: [Setting],
  later: [Call],
) -> Rounds {
  claim if succeeds {
    every setting in declared { revised_rise(setting, result) is some(-1..=1) }
  }

  claim if succeeds {
    every one in declared {
      every other in declared {
        one.name == other.name or revised_rise(one, result) == 0 or revised_rise(other, result) == 0
      }
    }
  }

  first = keeper.next_round()
  make_calls(edit keeper, earlier)
  keeper.revise(declared)
  spec revised = keeper.settings
  prove every at, setting in declared {
    settings.chosen_level(setting, first.values) == revised[at].level
  }

  make_calls(edit keeper, later)
  second = keeper.next_round()
  prove settings.at_most_one_step(revised, keeper.settings)
  prove every at, setting in declared {
    revised_rise(setting, Rounds { first, second }) == keeper.settings[at].level - revised[at].level
  }

  Rounds { first, second }
}

// A lock holds through a revision that keeps its setting, whatever that declares.
pub fn a_lock_holds_across_a_revision(
  edit keeper: Keeper,
  name: Text,
  declared: [Setting],
  later: [Call],
) -> Rounds {
  claim if succeeds
      and declared.any(setting => setting.name == name)
      and not later.has(:unlock(name)) {
    result.first.values.get(name) is some(value) and result.second.values.get(name) == value
  }

  first = keeper.next_round()
  keeper.lock(name)
  keeper.revise(declared)
  make_calls(edit keeper, later)
  Rounds { first, second: keeper.next_round() }
}

// A failure is remembered through a revision, so no value is then later in its new list.
pub fn no_harder_across_a_revision(
  edit keeper: Keeper,
  earlier: [Call],
  declared: [Setting],
  later: [Call],
) -> Rounds {
  claim if succeeds {
    every setting in declared { revised_rise(setting, result) is some(-1..=0) }
  }

  first = keeper.next_round()
  keeper.report(:failure)
  make_calls(edit keeper, earlier)
  keeper.revise(declared)
  make_calls(edit keeper, later)
  Rounds { first, second: keeper.next_round() }
}

// A round in play goes on with its chance, its beat and its kept values, and can be reported.
pub fn a_round_outlasts_a_revision(
  edit keeper: Keeper,
  declared: [Setting],
  outcome: Outcome,
) -> Rounds {
  require keeper.stage is :playing

  claim succeeds == (old keeper).can_revise(declared)
  claim if succeeds {
    result.first.chance == result.second.chance and result.first.beat == result.second.beat
  }

  claim if succeeds {
    every setting in declared { revised_rise(setting, result) == 0 }
  }

  first = keeper.next_round()
  keeper.revise(declared)
  second = keeper.next_round()
  keeper.report(outcome)
  Rounds { first, second }
}

type Unreadable {}

// Every keeper's save can be read back, and has all that it had. Only the model's doubt and the
// evidence can differ, and only if they're past what a save may have.
//
// JSON writes and reads a Keeper as its stand-in, by these steps. They're spelled out because
// json's own claims only cover a type that always reads back exactly.
pub fn reloaded(keeper: Keeper) -> Keeper {
  claim succeeds and identical(result.settings, keeper.settings) and result.stage == keeper.stage
  claim succeeds and identical(result.pacer, keeper.pacer) and result.limits == keeper.limits
  claim succeeds and result.model.has_estimates_of(keeper.model)
  claim if keeper.is_stable() { succeeds and identical(result, keeper) }

  text = json.encode(keeper.stand_in())
  Keeper.from_stand_in(json.decode_saved<SavedKeeper>(text)) else fail Unreadable {}
}

// Begins a round for each turn, and returns their beats.
fn play(edit keeper: Keeper, turns: [Turn]) -> List<Beat> {
  proved require keeper.stage is not :playing and keeper.pacer.next_beat == 0
  proved require every turn in turns { has_report(turn) and not changes_pace(turn, keeper.pace()) }

  claim result.size == turns.size and follows(result, (old keeper).pace().rhythm)

  spec pace = keeper.pace()
  var beats = List<Beat>()
  for at, turn in turns {
    invariant keeper.stage is not :playing and identical(keeper.pace(), pace)
    invariant keeper.pacer.next_beat == at % pace.rhythm.size

    // The rounds so far have kept to the rhythm.
    invariant beats.size == at and follows(beats, pace.rhythm)

    beats.push(keeper.next_round().beat)
    make_calls(edit keeper, turn)
  }

  beats
}

// Carries on after a call that's refused, as a program might.
fn make_calls(edit keeper: Keeper, calls: [Call]) {
  claim settings.none_moved(old keeper.settings, keeper.settings)
  claim if old keeper.stage is :reported(_) or not has_report(calls) {
    keeper.stage == old keeper.stage
  }

  claim old keeper.stage is :not_started or keeper.stage is not :not_started
  claim if not has_report(calls) { keeper.model.has_estimates_of(old keeper.model) }
  claim if keeps_doubt(old keeper, calls) {
    identical(keeper.model, old keeper.model) and identical(keeper.evidence, old keeper.evidence)
  }

  claim keeper.pacer.beat == old keeper.pacer.beat
  claim if old keeper.stage is not :playing or has_report(calls) { keeper.stage is not :playing }
  claim if not changes_pace(calls, (old keeper).pace()) {
    identical(keeper.pace(), (old keeper).pace())
      and keeper.pacer.next_beat == old keeper.pacer.next_beat
  }

  claim keeps_locks(old keeper.settings, keeper.settings, calls)
  claim every at, setting in old keeper.settings {
    changes_bounds(calls, setting.name) or keeper.limits[at] == (old keeper.limits)[at]
  }

  for call in calls {
    {
      match call {
        :report(outcome) => keeper.report(outcome)
        :lock(name) => keeper.lock(name)
        :unlock(name) => keeper.unlock(name)
        :set_bounds(name, bounds) => keeper.set_bounds(name, bounds)
        :set_pace(pace) => keeper.set_pace(pace)
        :reload => keeper = reloaded(keeper)
      }
    } catch _ {
      continue
    }
  }
}

fn has_report(calls: [Call]) -> Bool { calls.any(call => call is :report(_)) }

fn changes_pace(calls: [Call], pace: Pace) -> Bool {
  calls.any(call => call is :set_pace(other) and other != pace)
}

fn changes_bounds(calls: [Call], name: Str) -> Bool {
  calls.any(call => call is :set_bounds(other, _) and other == name)
}

fn keeps_doubt(keeper: Keeper, calls: [Call]) -> Bool {
  not has_report(calls) and (keeper.is_stable() or not calls.any(call => call is :reload))
}

spec fn follows(beats: [Beat], rhythm: [Beat]) -> Bool {
  rhythm.size > 0 and every at, beat in beats { beat == rhythm[at % rhythm.size] }
}

// How many places further on in its list the setting's value is in the second round.
spec fn rise(setting: Setting, rounds: Rounds) -> Int? {
  from = try setting.values.find(try rounds.first.values.get(setting.name))
  to = try setting.values.find(try rounds.second.values.get(setting.name))
  to - from
}

// The same in a revised setting's list, where a new setting starts from its declared level.
spec fn revised_rise(setting: Setting, rounds: Rounds) -> Int? {
  from = try settings.chosen_level(setting, rounds.first.values)
  to = try setting.values.find(try rounds.second.values.get(setting.name))
  to - from
}

// The setting lists the round's value no earlier than the easiest allowed, and no later than the
// hardest.
spec fn is_inside(round: Round, setting: Setting, bounds: Bounds) -> Bool {
  round.values.get(setting.name) is some(value)
    and is_in_order(setting, bounds.easiest else value, value)
    and is_in_order(setting, value, bounds.hardest else value)
}

spec fn is_in_order(setting: Setting, first: Int, second: Int) -> Bool {
  setting.values.find(first) is some(low)
    and setting.values.find(second) is some(high)
    and low <= high
}

spec fn keeps_locks(before: [Setting], after: [Setting], calls: [Call]) -> Bool {
  after.size == before.size and every at, setting in before {
    if setting.is_locked and not calls.has(:unlock(setting.name)) { after[at].is_locked }
  }
}
