// Decides what chance of success each round should aim for.

import json { Json }
import ./fitting { Outcome }
import ./logistic { Chance }
import ./model { StepCost }
import ./ordering { Order }
import ./pace { Beat, Pace, Strength }
import ./problem { Problem }

// The log-odds by which each success beyond its beat's share lowers the aim.
const correction_gain = 0.05

// How far the correction can go beyond half of the largest step, in log-odds.
const correction_slack = 0.2

// How many wins or losses the correction goes on counting past its limit while any rhythm swings,
// so that a little luck doesn't bring back a beat that has given way.
const spare_outcomes = 4.0

// The share of the correction that's left after a round where the center was out of reach.
const correction_decay = 0.95

// The share of the leeway that's left after a round.
const leeway_decay = 0.995

// The log-odds from a chance of 1% to one of 99%. A longer move adds next to nothing to the miss.
const max_leeway = 9.2

// The share of the room between the target and an end of the settings that a beat may use. A beat
// that aimed at a certain outcome would move the settings a long way for nothing.
const room_used = 0.9

// The log-odds above the hardest settings that a beat doesn't count as room. A step harder has to
// wait for a success, so at that end it's slow to make up for a step easier.
const hardest_margin = 0.6

type Correction = F64 where it.is_finite()

// Only an edited save can have more than this. Proofs about floats need some range.
const max_correction = 1e19

type Leeway = F64 where 0.0 <= it <= max_leeway

// A pace that has been replaced by another, and how far its rhythm had got.
type ReplacedPace { pace: Pace, next_beat: Size }
  claim @pace.problem() is none
  claim @next_beat < @pace.rhythm.size

pub ReplacedPace is Json

// The model alone can miss the target for good: it lags behind a person who keeps improving, and
// the target may fall between two coarse steps. So the aim is corrected by the outcomes themselves.
// That takes many rounds, so the correction is kept from one pace to the next.
pub type Pacer {
  pub readonly pace: Pace,
  // The latest round's beat, and the index of the next one in the rhythm.
  pub readonly beat: Beat,
  pub readonly next_beat: Size,
  correction: Correction,
  // How much further the correction can go, because the target has lately moved by that much.
  leeway: Leeway = 0.0,
  // It's kept from one pace to the next, or a game that often restarts would never be faded.
  order: Order = Order.new(),
  // The latest round's pace, if that has been replaced since the round began.
  replaced: ReplacedPace? = none,
}
  claim @pace.problem() is none
  claim @next_beat < @pace.rhythm.size

// Earlier releases saved `is_restarted`.
pub Pacer is Json { removed = ["is_restarted"] }

pub fn Pacer.new(take pace: Pace) -> Pacer fails Problem {
  if pace.problem() is some(found) { fail found }
  Pacer { pace, beat: :normal, next_beat: 0, correction: 0.0 }
}

// Starts the pace's rhythm at the next round. One that has begun keeps its beat, and counts toward
// the target that it began with.
pub fn Pacer.replace_pace(edit self, take pace: Pace, has_begun: Bool) fails Problem {
  if pace.problem() is some(found) { fail found }
  if has_begun and @replaced is none {
    @replaced = ReplacedPace { pace: @pace, next_beat: @next_beat }
  }

  @pace = pace
  @next_beat = 0
}

// Whether the next round is the first of a new pace, which `hand_over` has to prepare for.
pub fn Pacer.has_replaced_pace(self) -> Bool { @replaced is not none }

// Leaves the correction to make up for what the change of pace would cost. `strength` is the
// earlier rhythm's.
pub fn Pacer.hand_over(edit self, strength: Strength) {
  earlier = @replaced.take() else return

  // A rhythm only averages out to the target if it's played to its end.
  ahead = strength * earlier.pace.wins_ahead(earlier.next_beat)
  prove ahead.abs() <= 1e18
  @correction = @correction.clamp(-max_correction, max_correction) - correction_gain * ahead

  // Settings that lag behind a moving target can miss it by as much as it moved.
  moved = (logistic.log_odds(@pace.target) - logistic.log_odds(earlier.pace.target)).abs()
  @leeway = max(@leeway, Leeway.of(moved) else max_leeway)
}

pub fn Pacer.begin_round(edit self) {
  if @next_beat == 0 { @order.review() }
  @beat = @pace.rhythm[@next_beat]
  @next_beat = (@next_beat + 1) % @pace.rhythm.size
  @leeway *= leeway_decay
}

// The pace that the latest round began under.
pub fn Pacer.round_pace(self) -> read Pace {
  if @replaced is some(earlier) { earlier.pace } else { @pace }
}

// Whether the latest round's beat is in its pace's rhythm. Another beat may have no chance there.
pub spec fn Pacer.has_aim(self) -> Bool { @round_pace().rhythm.has(@beat) }

// The latest round's target.
pub fn Pacer.target_log_odds(self) -> F64 { logistic.log_odds(@round_pace().target) }

// The log-odds of success that the rhythm swings around.
pub fn Pacer.center(self) -> F64 { @target_log_odds() + @correction }

// The most that the rhythm can swing, given the log-odds of success at the two ends of what can
// move. A beat that fell short at one end would leave its opposites to pull the rate off the
// target, so they all fade together. It's 0 at an end or past it, and for beats that are all alike.
// A rhythm that has been running backward is faded further.
pub fn Pacer.strength(self, easiest: F64, hardest: F64) -> Strength {
  require not easiest.is_nan(), not hardest.is_nan()

  pace = @round_pace()
  var rise = 0.0, fall = 0.0
  for beat in Beat.all {
    if not pace.rhythm.has(beat) { continue }
    lift = pace.lift_on(beat)
    rise = max(rise, lift)
    fall = max(fall, -lift)
  }

  above = logistic.chance(easiest) - pace.target
  below = pace.target - logistic.chance(hardest + hardest_margin)
  if rise > 0.0 and fall > 0.0 and above > 0.0 and below > 0.0 {
    fitting = min(room_used * min(above / rise, below / fall), 1.0)
    if pace.can_run_backward() { @order.fade(fitting) } else { fitting }
  } else {
    0.0
  }
}

// The log-odds of success that the round should have.
//
// One step a round may not cover the swing, and a hard beat can't take its step after a failure.
// The beats that do get their way would then drag every round after them. So a beat that pulls
// against the correction gives way to it, and wholly so once the correction is at its limit.
pub fn Pacer.aim(self, strength: Strength, largest_step: StepCost) -> F64 {
  proved require @has_aim()

  pace = @round_pace()
  strain = min(@correction.abs() / correction_limit(largest_step), 1.0)
  share = if pace.lift_on(@beat) * @correction < 0.0 { 1.0 - strain * strain } else { 1.0 }
  logistic.log_odds(pace.faded_chance_on(@beat, share * strength)) + @correction
}

// Notes the chance that the round really had, which one step may have left far from its aim.
pub fn Pacer.watch(edit self, chance: Chance) {
  if @round_pace().can_run_backward() { @order.note(@beat, chance) }
}

pub fn Pacer.record(edit self, outcome: Outcome, strength: Strength, largest_step: StepCost) {
  proved require @has_aim()

  pace = @round_pace()
  surplus = (if outcome is :success { 1.0 } else { 0.0 }) - pace.faded_chance_on(@beat, strength)

  // Settings that lag behind a rhythm push the correction back and forth. That only cancels out if
  // the limit cuts none of it off.
  overrun = strength * correction_gain * (pace.extra_wins() + spare_outcomes)
  limit = correction_limit(largest_step) + overrun + @leeway
  prove -1.0 <= surplus <= 1.0 and 0.0 <= overrun <= 1e18 and 0.0 <= limit <= 2e18
  prove (@correction - correction_gain * surplus).clamp(-limit, limit).is_finite()
  @correction = (@correction - correction_gain * surplus).clamp(-limit, limit)
}

// The correction only grows enough to tip the choice between two levels that are `largest_step`
// apart. With no limit, the easy wins on the way up to a person's level would be paid back in
// failures.
fn correction_limit(largest_step: StepCost) -> F64 { largest_step / 2.0 + correction_slack }

// Takes the place of `record` for a round where nothing swung and the center was out of reach. No
// correction could have helped there, and one that built up would spoil the rounds that come once
// there's room again.
pub fn Pacer.relax(edit self) {
  prove (@correction * correction_decay).is_finite()
  @correction *= correction_decay
}
