// Adjusts several difficulty settings to hold a person's success rate near a target.

pub module

part saving

// A panic would stop the caller's game. This covers the modules that are imported here too.
must only panic explicitly

import json { Json }
import ./bounding { Limits }
import ./earlier_saves
import ./evidence { Evidence, SavedEvidence }
import ./fitting
import ./logistic { LogOdds }
import ./model { Model, SavedModel, StepCost }
import ./pace { Strength }
import ./pacing { Pacer }
import ./problem
import ./revising { Revision }
import ./settings
import ./steering

pub type Beat = pace.Beat
pub type Bounds = bounding.Bounds
pub type Outcome = fitting.Outcome
pub type Pace = pace.Pace
pub type Problem = problem.Problem
pub type Setting = settings.Setting

// What to play.
pub data Round {
  // Each setting's value, by its name.
  values: Map<Text, Int>,
  // The person's predicted chance of success, from 0 to 1.
  chance: F64,
  // What the rhythm asked for, which one step may not have reached.
  beat: Beat,
}

pub type Stage = not_started | playing | reported(Outcome)

// What the settings can do about the target, which decides how a round counts toward it.
internal type Room = out_of_reach | open(strength: Strength, largest_step: StepCost)

// Keeps the level of challenge for one person. Call `next_round` and `report` in turn.
pub type Keeper {
  pub readonly settings: List<Setting>,
  pub readonly stage: Stage,
  // Each setting's bounds, in the same order.
  internal readonly limits: List<Limits>,
  // What the round in play had, if the bounds have changed since it began.
  internal readonly earlier_room: Room? = none,
  // Whether bounds moved the first round off the declared levels. The next report clears it.
  internal readonly has_jumped: Bool = false,
  internal readonly pacer: Pacer,
  internal readonly model: Model,
  // It begins at the first report, since bounds may move the settings until then.
  internal readonly evidence: Evidence? = none,
}
  claim settings.are_valid(@settings)
  claim bounding.all_fit(@limits, @settings)
  claim @model.size() == @settings.size
  claim if @evidence is some(shown) { shown.size() == @settings.size }
  // The limits that keep the model stable depend on how many steps each setting has.
  claim every at, setting in @settings { @model.has_steps(at, setting.values.size - 1) }
  // Settings only move as a round begins. `revise` has its own claims about those that it keeps.
  claim every method except [next_round, revise] { settings.none_moved(old @settings, @settings) }
  // Nothing else forgets an outcome or a lock.
  claim every method except [next_round, report] { @stage == old @stage }
  claim every method except [lock, unlock, revise] { settings.same_locks(old @settings, @settings) }
  claim every method except [set_bounds, revise] { @limits == old @limits }
  // Only a report changes what has been learned, and only a revision puts it in other terms.
  claim every pub method except [report, revise] { identical(@model, old @model) }
  claim every method except [report, revise] { identical(@evidence, old @evidence) }
  // Only a change of pace changes the rhythm, and only a new round moves it on.
  claim every method except [set_pace] { identical(@pacer.pace, old @pacer.pace) }
  claim every method except [next_round, set_pace] { @pacer.next_beat == old @pacer.next_beat }

// Until it learns better, a keeper supposes that the settings' starting levels are about right.
pub fn Keeper.new(take declared: List<Setting>, take pace: Pace = Pace {}) -> Keeper fails Problem {
  claim never panics except [logistic.logarithm_out_of_range]
  claim succeeds == (settings.are_valid(old declared) and (old pace).is_playable())
  claim if succeeds {
    result.settings == old declared and identical(result.pace(), old pace)
  }

  claim if succeeds { result.stage is :not_started and result.pacer.next_beat == 0 }
  claim if succeeds {
    every setting in result.settings { result.bounds(setting.name) == Bounds {} }
  }

  settings.check(declared)
  pacer = Pacer.new(pace)
  steps = declared.map(setting => Size(setting.values.size - 1))
  log_odds = LogOdds.of(logistic.log_odds(pace.target)) else logistic.logarithm_out_of_range()
  first_guess = Model.new(steps, settings.levels(declared), log_odds)
  limits = List.filled(declared.size, Limits {})
  Keeper { settings: declared, stage: :not_started, limits, pacer, model: first_guess }
}

// Begins a round. Until that round is reported, asking again returns the same one.
pub fn Keeper.next_round(edit self) -> Round {
  claim never panics
  claim settings.has_values_of(result.values, @settings) and @stage is :playing
  claim result.chance == @chance_at(result.values) and result.beat == @pacer.beat
  claim if old @stage is :playing {
    identical(self, old self)
  } else {
    result.beat == @pace().rhythm[old @pacer.next_beat]
      and @pacer.next_beat == (old @pacer.next_beat + 1) % @pace().rhythm.size
  }

  claim settings.same_lists(old @settings, @settings)
  claim if old @stage is not :not_started { settings.at_most_one_step(old @settings, @settings) }
  claim if old @stage is :playing { settings.none_moved(old @settings, @settings) }
  claim if old @stage is :not_started {
    every at, setting in old @settings {
      if not setting.is_locked and @limits[at].is_too_easy(setting.level) {
        @settings[at].level == @limits[at].easiest
      } else if not setting.is_locked and @limits[at].is_too_hard(setting.level) {
        @settings[at].level == @limits[at].hardest
      } else {
        @settings[at].level == setting.level
      }
    }
  }

  // No setting leaves its bounds or gets further from them, and one comes closer if any can.
  claim every at, setting in old @settings {
    not @limits[at].is_outward(setting.level, @settings[at].level)
  }

  claim if old @stage is :reported(last)
      and any at, setting in old @settings { @limits[at].can_pull(setting, last is :failure) } {
    any at, setting in old @settings { @limits[at].is_inward(setting.level, @settings[at].level) }
  }

  claim every at, setting in old @settings {
    if setting.is_locked { @settings[at].level == setting.level }
  }

  claim if old @stage is :reported(:failure) {
    every at, setting in old @settings { @settings[at].level <= setting.level }
  }

  if @stage is not :playing {
    if @pacer.has_replaced_pace() { @pacer.hand_over(@rhythm_strength()) }
    @pacer.begin_round()
  }

  // The first round has no earlier one to step from, so it can start inside the bounds.
  if @stage is :not_started {
    declared = settings.levels(@settings)
    for at, edit setting in @settings { setting.level = @limits[at].nearest_level(setting) }
    @has_jumped = settings.levels(@settings) != declared
  }

  if @stage is :reported(outcome) {
    aim = @pacer.aim(@rhythm_strength(), steering.largest_step(@model, @settings, @limits))
    if steering.choose(@model, @settings, @limits, aim, outcome) is some(move) {
      @settings[move.at].level += move.direction.step
    }
  }

  @stage = :playing
  Round {
    values: settings.values(@settings),
    chance: @model.chance(settings.levels(@settings)),
    beat: @pacer.beat,
  }
}

// Ends the round, and learns from it. A second report is refused, since it would count twice, and
// could hide a failure.
pub fn Keeper.report(edit self, outcome: Outcome) fails Problem {
  claim never panics except [fitting.diverged]
  claim succeeds == (old @stage is :playing)
  claim if succeeds { @stage == :reported(outcome) } else { identical(self, old self) }

  if @stage is not :playing { fail :no_round_in_play }

  levels = settings.levels(@settings)
  @count_toward_target(outcome)
  if @has_jumped { @guess_again(levels) }
  @pacer.watch(@model.chance(levels))
  @model.learn(levels, outcome)
  evidence.add_round(edit @evidence, levels, @model.fractions(levels), outcome)
  @stage = :reported(outcome)
}

// Counts the round in play under the pace and the bounds that it began with.
fn Keeper.count_toward_target(edit self, outcome: Outcome) {
  if not earlier_saves.has_lost_aim(@pacer) {
    match @room() {
      :out_of_reach => @pacer.relax()
      :open(strength, largest_step) => @pacer.record(outcome, strength, largest_step)
    }
  }

  @earlier_room = none
}

// Makes the model's first guess afresh, at the levels that bounds moved the first round to. It
// waits for that round's report, since beginning a round mustn't change a prediction.
fn Keeper.guess_again(edit self, levels: [Size]) {
  proved require @model.has_levels(levels)

  @has_jumped = false
  if earlier_saves.has_settled_since_jump(@model, levels) { return }
  @model.guess_again(levels, @pacer.target_log_odds())
}

fn Keeper.room(self) -> Room {
  if @earlier_room is some(earlier) { return earlier }

  // While the rhythm swings, the rounds at an end have to count, to make up for the others.
  strength = @rhythm_strength()
  if strength == 0.0 and steering.is_out_of_reach(@model, @settings, @limits, @pacer.center()) {
    :out_of_reach
  } else {
    :open(strength, steering.largest_step(@model, @settings, @limits))
  }
}

fn Keeper.rhythm_strength(self) -> Strength {
  easiest = steering.log_odds_at_end(@model, @settings, @limits, :easier)
  hardest = steering.log_odds_at_end(@model, @settings, @limits, :harder)
  @pacer.strength(easiest, hardest)
}

// Holds a setting at the value that it had in the latest round, even if that has been reported.
pub fn Keeper.lock(edit self, name: Str) fails Problem {
  claim never panics
  claim succeeds == (old @settings).any(setting => setting.name == name)
  claim settings.lock_was_set(old @settings, @settings, name, true)
  claim if fails { identical(self, old self) }

  settings.set_lock(edit @settings, name, true)
}

pub fn Keeper.unlock(edit self, name: Str) fails Problem {
  claim never panics
  claim succeeds == (old @settings).any(setting => setting.name == name)
  claim settings.lock_was_set(old @settings, @settings, name, false)
  claim if fails { identical(self, old self) }

  settings.set_lock(edit @settings, name, false)
}

pub fn Keeper.bounds(self, name: Str) -> Bounds fails Problem {
  claim never panics
  claim succeeds == @settings.any(setting => setting.name == name)
  claim every at, setting in @settings {
    if setting.name == name { succeeds and @limits[at].stand_for(result, setting) }
  }

  at = settings.index_of(@settings, name)
  @limits[at].bounds(@settings[at])
}

// Replaces a setting's bounds from the next round to begin, so `Bounds {}` lifts them. A setting
// that's outside them is brought inside a step a round, unless it's locked, and never by a harder
// step after a failure.
pub fn Keeper.set_bounds(edit self, name: Str, bounds: Bounds) fails Problem {
  claim never panics
  claim succeeds
    == any setting in old @settings { setting.name == name and bounding.can_bound(setting, bounds) }
  claim if fails { identical(self, old self) }
  claim if succeeds { @bounds(name) == bounds }
  claim every at, setting in @settings { setting.name == name or @limits[at] == (old @limits)[at] }
  claim if (old self).bounds(name) returns earlier and earlier == bounds {
    succeeds and identical(self, old self)
  }

  claim identical(@settings, old @settings) and identical(@pacer, old @pacer)

  at = settings.index_of(@settings, name)
  limits = Limits.of(bounds, @settings[at])
  if limits == @limits[at] { return }

  if @stage is :playing { @earlier_room = @room() }
  @limits[at] = limits
}

pub fn Keeper.pace(self) -> Pace { @pacer.pace }

// Keeps what has been learned. The next round to begin is the new rhythm's first. Setting the pace
// that's already in force changes nothing.
pub fn Keeper.set_pace(edit self, take pace: Pace) fails Problem {
  claim never panics
  claim succeeds == (old pace).is_playable()
  claim if fails { identical(self, old self) }
  claim if old pace == (old self).pace() { succeeds and identical(self, old self) }
  claim if succeeds and old pace != (old self).pace() {
    identical(@pace(), old pace) and @pacer.next_beat == 0
  }

  if pace != @pacer.pace { @pacer.replace_pace(pace, @stage is not :not_started) }
}

// Replaces the settings with those declared, and keeps what has been learned. A setting that's
// kept, by its name, stays at its present value and keeps its lock and its bounds. A round that's
// in play goes on. Declaring the same names and values again changes nothing.
pub fn Keeper.revise(edit self, declared: [Setting]) fails Problem {
  claim never panics except [fitting.diverged]
  claim succeeds == (old self).can_revise(declared)
  claim if fails { identical(self, old self) }
  claim if succeeds { settings.was_revised(old @settings, declared, @settings) }
  claim if succeeds {
    bounding.were_revised(old @limits, old @settings, @limits, @settings)
  }

  claim every at, setting in @settings {
    every from, earlier in old @settings {
      if earlier.name == setting.name and (old @limits)[from].allow(earlier.level) {
        @limits[at].allow(setting.level)
      }
    }
  }

  claim if settings.are_valid(declared) and settings.same_lists(old @settings, declared) {
    succeeds and identical(self, old self)
  }

  claim identical(@pacer, old @pacer)
  claim @present_chance() == (old self).present_chance()

  revised = settings.revised(@settings, declared)
  if revised == @settings { return }

  @limits = bounding.revised(@limits, @settings, revised)
  revisions = revised.map(setting => Revision.of(setting, @settings))
  present = settings.levels(@settings)
  earlier = replace(edit @model, @model.revised(present, revisions))
  if @evidence is some(shown) {
    @evidence = shown.revised(present, revisions, earlier, @model)
  }

  @settings = revised
  proof logistic.equal_odds(
    @model.log_odds(settings.levels(@settings)),
    (old @model).log_odds(settings.levels(old @settings)),
  )
}

internal spec fn Keeper.can_revise(self, declared: [Setting]) -> Bool {
  settings.can_revise(@settings, declared) and bounding.keeps_bounds(@limits, @settings, declared)
}

// The chance of success if no setting moved.
internal spec fn Keeper.present_chance(self) -> F64 { @model.chance(settings.levels(@settings)) }

// The person's chance of success, from 0 to 1, if the named settings had these values and the
// others stayed as they are.
pub fn Keeper.chance_at(self, values: Map<Text, Int>) -> F64 fails Problem {
  claim never panics
  claim succeeds == settings.are_declared(values, @settings)
  claim if succeeds { 0.0 <= result <= 1.0 }

  @model.chance(settings.levels_in(@settings, values))
}

// The name of the setting that this person finds hardest, comparing each one's whole range. It's
// none until the rounds have shown that it costs clearly more than each other one that has moved.
pub fn Keeper.trouble(self) -> Text? {
  claim never panics

  @settings[try (try @evidence).trouble(@model.have_moved())].name
}

// Harder settings are never given a better chance, whatever has been reported.
pub proof fn harder_is_never_likelier(
  keeper: Keeper,
  easier: Map<Text, Int>,
  harder: Map<Text, Int>,
) {
  require every setting in keeper.settings {
    settings.chosen_level(setting, easier) is some(low)
      and settings.chosen_level(setting, harder) is some(high)
      and low <= high
  }

  claim if keeper.chance_at(easier) returns better and keeper.chance_at(harder) returns worse {
    worse <= better
  }

  if settings.levels_in(keeper.settings, easier) returns low
      and settings.levels_in(keeper.settings, harder) returns high {
    model.harder_is_never_likelier(keeper.model, low, high)
  }
}
