// What the rounds have shown about the cost of each setting's whole range.
//
// The model can't say. It has to steer from the first round, so it begins with a narrow guess at
// each cost, and for a setting that's hardly tried, that guess is most of what it ever believes. So
// the same rounds are fitted again here. fitting.stet compares the two fits.
//
// A setting's value is known here as a fraction of its range, from 0 at the easiest to 1 at the
// hardest.

import json { Json }
import ./covariance { Covariance }
import ./fitting { Estimate, Lesson, Outcome, as_estimate, cost_row, max_saved, skill_row }
import ./logistic
import ./model { Fraction, Model }
import ./revising { Revision }

// The first guess at a range's cost, and the variances of that and of the first guess at the skill.
const first_cost = 6.0
const first_variance = 100.0

// The most that a cost's variance may be, after a revision or in a save.
const max_variance = 2.0 * first_variance

// A range that a revision leaves with no more variance than this has shrunk to nothing.
const min_variance = 1e-12

// Standard deviations of the change in one round, in log-odds. They were tuned on simulated people.
const skill_drift = 0.12
const cost_drift = 0.05

// The trouble's range has to cost this many log-odds more than another's, with this many standard
// deviations to spare.
const min_lead = 1.0
const spare_deviations = 2.3

// Until a setting has had this many upsets, nothing shows that it doesn't cost far more than it
// seems.
const upsets_needed = 2

// The most that it's taken to cost until then. Without a limit, a setting that's too easy ever to
// cause a loss would hide one that causes them all.
const untried_cost = 20.0

type Upsets = Int where 0 <= it <= upsets_needed

// An upset is a win at a harder level than a loss. No round counts toward two.
data Trial {
  cost: Estimate = first_cost,
  // The skill is measured with the setting here.
  anchor: Fraction,
  upsets: Upsets = 0,
  // These are since the last upset.
  easiest_loss: Size? = none,
  hardest_win: Size? = none,
}

fn Trial.note(edit self, level: Size, outcome: Outcome) {
  if @upsets == upsets_needed { return }

  match outcome {
    :success => @hardest_win = max(@hardest_win else level, level)
    :failure => @easiest_loss = min(@easiest_loss else level, level)
  }

  if @easiest_loss is some(lost) and @hardest_win is some(won) and lost < won {
    self = Trial { cost: @cost, anchor: @anchor, upsets: @upsets + 1 }
  }
}

// There's a trial for each setting.
pub type Evidence { skill: Estimate, trials: List<Trial>, covariance: Covariance }
  claim @covariance.size() == @trials.size + 1

// For play that begins at these fractions.
fn Evidence.new(start: [Fraction]) -> Evidence {
  claim result.size() == start.size

  Evidence {
    skill: 0.0,
    trials: start.map(anchor => Trial { anchor }),
    covariance: Covariance.diagonal(List.filled(start.size + 1, first_variance)),
  }
}

// The number of settings.
pub fn Evidence.size(self) -> Size { @trials.size }

// Adds a round to the evidence, which begins with that round if there's none yet.
pub fn add_round(edit found: Evidence?, levels: [Size], fractions: [Fraction], outcome: Outcome) {
  proved require levels.size == fractions.size
  proved require if found is some(shown) { shown.size() == levels.size }

  claim found is some(shown) and shown.size() == levels.size

  if found is none { found = Evidence.new(fractions) }
  if edit found is some(shown) { shown.learn(levels, fractions, outcome) }
}

// Learns from a round that was played at these levels.
fn Evidence.learn(edit self, levels: [Size], fractions: [Fraction], outcome: Outcome) {
  proved require levels.size == @size() and fractions.size == @size()

  claim @size() == (old self).size()

  gradient = @gradient(fractions)
  doubt = @covariance.variance_along(gradient)
  slope = fitting.flattened_slope(doubt)
  predicted = logistic.chance(as_estimate(slope * @log_odds(fractions)))
  lesson = Lesson.of(outcome, predicted, slope)
  blame = @covariance.times(gradient)

  @skill = as_estimate(@skill + blame[skill_row] * lesson.surprise)
  for at, edit trial in @trials {
    trial.cost = as_estimate(trial.cost + blame[cost_row(at)] * lesson.surprise)
    trial.note(levels[at], outcome)
  }

  @covariance.add_outer(blame, -lesson.information)

  // As in the model, doubt stops growing once it's back to where it began.
  if doubt < first_variance { @covariance.add_doubt(skill_row, 0.0, skill_drift) }
  for at, trial in @trials {
    if @covariance.variance(cost_row(at)) < first_variance {
      @covariance.add_doubt(cost_row(at), fractions[at] - trial.anchor, cost_drift)
    }
  }
}

fn Evidence.log_odds(self, fractions: [Fraction]) -> F64 {
  proved require fractions.size == @size()

  var total = @skill
  for at, trial in @trials { total -= trial.cost * (fractions[at] - trial.anchor) }
  total
}

// How the log-odds at these fractions depend on the skill and on each cost.
fn Evidence.gradient(self, fractions: [Fraction]) -> List<F64> {
  proved require fractions.size == @size()

  var gradient = List.filled(@size() + 1, 1.0)
  for at, trial in @trials { gradient[cost_row(at)] = trial.anchor - fractions[at] }
  gradient
}

// The setting that has been shown to cost more than each other one that has moved. It takes another
// to stand out from, unless there's only the one.
pub fn Evidence.trouble(self, has_moved: [Bool]) -> Size? {
  proved require has_moved.size == @size()

  claim if result is some(at) { at < @size() and has_moved[at] }

  if has_moved.count(moved => moved) < min(2, @size()) { return none }
  var suspect: Size? = none
  for at, trial in @trials {
    if has_moved[at] and (suspect is not some(best) or trial.cost > @trials[best].cost) {
      suspect = at
    }
  }

  costliest = try suspect
  if @size() == 1 and not @costs_over(costliest, 0.0) { return none }

  for at, moved in has_moved {
    if moved and at != costliest and not @is_clearly_cheaper(at, costliest) { return none }
  }

  costliest
}

fn Evidence.is_clearly_cheaper(self, at: Size, than: Size) -> Bool {
  proved require at < @size(), than < @size()

  lead = @trials[than].cost - @trials[at].cost
  deviation = @covariance.variance_of_difference(cost_row(than), cost_row(at)).sqrt()
  is_tried = @trials[at].upsets == upsets_needed
  lead - spare_deviations * deviation > min_lead and (is_tried or @costs_over(than, untried_cost))
}

fn Evidence.costs_over(self, at: Size, cost: F64) -> Bool {
  proved require at < @size()

  @trials[at].cost - spare_deviations * @covariance.variance(cost_row(at)).sqrt() > cost
}

// The same evidence, for the settings in `revisions`. `present` has the levels before them. The
// model from before and after them says how far each range was stretched.
pub fn Evidence.revised(
  self,
  present: [Size],
  revisions: [Revision],
  before: Model,
  after: Model,
) -> Evidence {
  proved require before.size() == @size() and before.has_levels(present)
  proved require every revision in revisions { before.can_take(revision) }
  proved require after.has_levels(revisions.map(revision => revision.level))

  claim result.size() == revisions.size

  @stretched(before.fractions(present), stretches(revisions, before, after))
}

// What a revision did to a setting's range.
data Stretch {
  // The setting's index before, or none if it starts afresh.
  source: Size?,
  // How many times as much the range now covers.
  factor: F64,
  // Where the present value is in the new range.
  anchor: Fraction,
}

fn stretches(revisions: [Revision], before: Model, after: Model) -> List<Stretch> {
  proved require every revision in revisions { before.can_take(revision) }
  proved require after.has_levels(revisions.map(revision => revision.level))

  claim result.size == revisions.size
  claim every at, revision in revisions { result[at].source == revision.source }

  fractions = after.fractions(revisions.map(revision => revision.level))
  List.filled_by(revisions.size, at => {
    source = revisions[at].source
    factor = if source is some(from) { after.span(at) / before.span(from) } else { 1.0 }
    Stretch { source, factor, anchor: fractions[at] }
  })
}

// A setting that has been stretched until its cost is anyone's guess starts afresh, and so does one
// that has shrunk to nothing.
fn Evidence.stretched(self, present: [Fraction], ranges: [Stretch]) -> Evidence {
  proved require present.size == @size()
  proved require every range in ranges {
    if range.source is some(at) { at < @size() }
  }

  claim result.size() == ranges.size

  picks = ranges.map(range => @kept_source(range).map(from => Size(cost_row(from))))
  var revised = Evidence {
    skill: as_estimate(@log_odds(present)),
    trials: ranges.map(range => Trial { anchor: range.anchor }),
    covariance: @covariance.select(@gradient(present), picks),
  }

  for at, range in ranges {
    if @kept_source(range) is some(from) {
      revised.trials[at].cost = as_estimate(@trials[from].cost * range.factor)
      revised.trials[at].upsets = @trials[from].upsets
      revised.covariance.scale(cost_row(at), range.factor)
    } else {
      revised.covariance.add_doubt(cost_row(at), 0.0, first_variance.sqrt())
    }
  }

  revised
}

// The index of the setting whose evidence this range keeps, if any.
fn Evidence.kept_source(self, range: Stretch) -> Size? {
  proved require if range.source is some(at) { at < @size() }

  claim if result is some(from) { from < @size() }

  from = try range.source
  variance = @covariance.variance(cost_row(from)) * range.factor * range.factor
  if min_variance < variance <= max_variance { from } else { none }
}

// Evidence as it's written, or as it's read and before it's checked.
pub data SavedEvidence { skill: Estimate, trials: List<Trial>, covariance: List<List<F64>> }

pub SavedEvidence is Json

// It's none if rounding has spoiled the covariance, and the rounds then have to show it all again.
pub fn Evidence.to_saved(self) -> SavedEvidence? {
  claim if result is some(saved) {
    Evidence.from_saved(saved) is some(restored) and identical(restored, self)
  }

  saved = SavedEvidence { skill: @skill, trials: copy @trials, covariance: copy @covariance.rows }
  if Evidence.from_saved(saved) is none { none } else { saved }
}

pub fn Evidence.from_saved(take saved: SavedEvidence) -> Evidence? {
  claim if result is some(restored) {
    identical(restored.skill, old saved.skill)
      and identical(restored.trials, old saved.trials)
      and identical(restored.covariance.rows, old saved.covariance)
  }

  checked = try Covariance.of(saved.covariance)
  if checked.size() != saved.trials.size + 1 { return none }
  if checked.variance(skill_row) > max_saved or saved.skill.abs() > max_saved { return none }
  for at, trial in saved.trials {
    if checked.variance(cost_row(at)) > max_variance or trial.cost.abs() > max_saved { return none }
  }

  Evidence { skill: saved.skill, trials: saved.trials, covariance: checked }
}
