// Chooses which setting to move between two rounds, if any. One that's outside its bounds goes
// first.
//
// Any other move is scored by how far it would leave the round from its aim, in squared log-odds.
// By that alone, the setting with the smallest steps would do all the moving, and nothing would be
// learned about the others. So a move also gains by evening out the settings' burdens, which eases
// the setting that's hurting most or raises one that's hurting least, and by trying something
// uncertain.

import ./bounding { Limits }
import ./fitting { Outcome }
import ./model { Model, StepCost }
import ./settings { Direction, Setting }

// These were tuned on simulated people.
const imbalance_weight = 0.5
const doubt_weight = 8.0

// However much balance and doubt favor a move, they can't make up for a larger miss than this.
const max_preference = 2.0

pub data Move { at: Size, direction: Direction }

// `aim` is the log-odds of success that the next round should have.
pub fn choose(
  model: Model,
  current: [Setting],
  limits: [Limits],
  aim: F64,
  last: Outcome,
) -> Move? {
  proved require fits(model, current, limits)

  claim if result is some(move) {
    move.at < current.size and limits[move.at].can_move(current[move.at], move.direction)
  }

  claim if result is some(move) and last is :failure { move.direction is :easier }
  claim if any at, setting in current { limits[at].can_pull(setting, last is :failure) } {
    result is some(move)
      and limits[move.at].is_inward(
        current[move.at].level,
        current[move.at].level + move.direction.step,
      )
  }

  if step_inside(current, limits, last) is some(move) { return move }

  levels = settings.levels(current)
  direction = direction_of_aim(model, levels, aim)
  if direction is :harder and last is :failure { return none }

  present_appeal = appeal(model, levels)
  var candidates = List<Candidate>()
  for at, setting in current {
    if limits[at].can_move(setting, direction) {
      candidates.push(weigh(model, levels, present_appeal, aim, Move { at, direction }))
    }
  }

  // Preferences choose among the moves, but never keep the round from getting closer to its aim.
  best = try candidates.min_by(candidate => candidate.score)
  staying = miss(model, levels, aim)
  if best.score < staying or candidates.any(candidate => candidate.miss < staying) {
    best.move
  } else {
    none
  }
}

// A step for a setting that's outside its bounds, if one can take it. Those that are too hard go
// first, since they do the person more harm.
fn step_inside(current: [Setting], limits: [Limits], last: Outcome) -> Move? {
  proved require bounding.all_fit(limits, current)

  var raise: Move? = none
  for at, setting in current {
    nearest = limits[at].nearest_level(setting)
    if nearest < setting.level { return Move { at, direction: :easier } }
    if nearest > setting.level and raise is none { raise = Move { at, direction: :harder } }
  }

  if last is :success { raise } else { none }
}

// Whether every setting is locked, or has gone as far toward the aim as it can.
pub fn is_out_of_reach(model: Model, current: [Setting], limits: [Limits], aim: F64) -> Bool {
  proved require fits(model, current, limits)

  direction = direction_of_aim(model, settings.levels(current), aim)
  every at, setting in current { not limits[at].can_move(setting, direction) }
}

// The log-odds of success once every setting that isn't locked has gone as far as it can.
pub fn log_odds_at_end(
  model: Model,
  current: [Setting],
  limits: [Limits],
  direction: Direction,
) -> F64 {
  proved require fits(model, current, limits)

  model.log_odds(List.filled_by(current.size, at => limits[at].last_level(current[at], direction)))
}

// The cost of the costliest step that could be taken, or 0 if no setting can move.
pub fn largest_step(model: Model, current: [Setting], limits: [Limits]) -> StepCost {
  proved require fits(model, current, limits)

  var largest: StepCost = 0.0
  for at, setting in current {
    for direction in Direction.all {
      if not limits[at].can_move(setting, direction) { continue }
      cost = model.step_cost(at, setting.level, setting.level + direction.step)
      if cost > largest { largest = cost }
    }
  }

  largest
}

// Whether the model and the limits were made for these settings.
spec fn fits(model: Model, current: [Setting], limits: [Limits]) -> Bool {
  current.size == model.size()
    and bounding.all_fit(limits, current)
    and every at, setting in current {
      model.has_steps(at, setting.values.size - 1) and setting.level < setting.values.size
    }
}

fn direction_of_aim(model: Model, levels: [Size], aim: F64) -> Direction {
  proved require model.has_levels(levels)

  if model.log_odds(levels) > aim { :harder } else { :easier }
}

// A lower score is better.
type Candidate { move: Move, miss: F64, score: F64 }

fn weigh(model: Model, before: [Size], appeal_before: F64, aim: F64, move: Move) -> Candidate {
  proved require model.has_levels(before), move.at < before.size
  proved require model.has_level(move.at, before[move.at] + move.direction.step)

  claim result.move == move

  var after = copy before
  after[move.at] += move.direction.step
  gain = appeal(model, after) - appeal_before
  preference = gain / (1.0 + gain.abs() / max_preference)
  discount = model.step_discount(move.at, before[move.at], after[move.at])
  remaining = miss(model, after, aim - discount * F64(move.direction.step))
  Candidate { move, miss: remaining, score: remaining - preference }
}

fn miss(model: Model, levels: [Size], aim: F64) -> F64 {
  proved require model.has_levels(levels)

  (model.log_odds(levels) - aim).powi(2)
}

fn appeal(model: Model, levels: [Size]) -> F64 {
  proved require model.has_levels(levels)

  doubt_weight * model.doubt(levels) - imbalance_weight * imbalance(model.burdens(levels))
}

fn imbalance(burdens: [F64]) -> F64 {
  mean = burdens.sum() / F64(burdens.size)
  burdens.sum(burden => (burden - mean).powi(2))
}
