// A logistic model of one person:
//
//     log-odds of success = skill - the sum over the settings of (cost of a step * place)
//
// A level counts steps from a setting's easiest value. A value's place is its level, until a
// revision gives it another. Settings are known here only by index.
//
// It's one of two fits, which fitting.stet compares. Most of the doubt that's added back after a
// round goes to the skill, which is how the model follows a person who improves or tires.

part proofs/model

import json { Json }
import ./covariance { Covariance }
import ./fitting { Estimate, Lesson, Outcome, as_estimate, cost_row, max_saved, skill_row }
import ./logistic { Chance, LogOdds }
import ./revising { Revision }
import ./spacing { Distance, AnyPlace, Places }

// Standard deviations, in log-odds: of the first guess at the skill, of the skill's change in one
// round, and of the change in one round of a switch's cost. They were tuned on simulated people.
const skill_spread = 1.5
const skill_drift = 0.1
const cost_drift = 0.02

// What a setting's whole range is taken to cost at least. One that seemed free would never be worth
// moving, so the mistake would never be found.
const min_range_cost = 0.5

// These are for steps that a revision has merged: the standard deviation of a step's cost, and the
// variance of a round's log-odds, past which the estimate isn't taken at its word. They were tuned
// on simulated people.
const usual_step_spread = 1.5
const usual_doubt = 4.0

// A step that a revision has made shorter than this could be lost in rounding.
const min_distance = 1e-3

// How far revisions can stretch a setting, as the standard deviation of the first guess at its
// range's cost. Each one can double it, and the covariance would soon be more than a save may have.
const max_range_spread = 1e5

// A step this costly takes certain success to certain failure, so a larger one would look the same.
const max_step_cost = 40.0

// The log-odds that one step takes away. It's never negative, so harder never means likelier.
pub type StepCost = F64 where 0.0 <= it <= max_step_cost

// A fraction of the way from a setting's easiest value to its hardest.
pub type Fraction = F64 where 0.0 <= it <= 1.0

// `steps` and `step_cost` are about the setting as it was first declared. A revision only changes
// `places`, so what's known of the cost carries over.
data Term { steps: Size, step_cost: StepCost, places: Places? = none } where steps >= 1

// There's a term for each setting.
pub type Model { skill: Estimate, terms: List<Term>, covariance: Covariance }
  claim @covariance.size() == @terms.size + 1

// A model as it's written, or as it's read and before it's checked.
pub data SavedModel { skill: Estimate, terms: List<Term>, covariance: List<List<F64>> }

pub SavedModel is Json

// A covariance that was only just accepted can be rounded, in play, to one that would be refused.
// The save then keeps the estimates, and is as unsure of each as a first guess.
pub fn Model.to_saved(self) -> SavedModel {
  claim Model.from_saved(result) is not none
  claim identical(result, SavedModel { ..@exact(), covariance: result.covariance })
  claim if @is_stable() { identical(result, @exact()) }

  if @is_stable() { return @exact() }

  variances = [skill_spread * skill_spread] + @terms.map(term => term.first_variance())
  SavedModel { ..@exact(), covariance: Covariance.diagonal(variances).rows }
}

// With a variance that's negative, or so large that rounding could make it so, the filter would
// diverge.
pub fn Model.from_saved(take saved: SavedModel) -> Model? {
  claim if result is some(restored) { identical(restored.exact(), old saved) }
  claim if has_first_doubt(old saved) { result is not none }

  checked = try Covariance.of(saved.covariance)
  if checked.size() != saved.terms.size + 1 or checked.variance(skill_row) > max_saved {
    return none
  }

  for at, term in saved.terms {
    if checked.variance(cost_row(at)) > 2.0 * term.first_variance() { return none }
  }

  Model { skill: saved.skill, terms: saved.terms, covariance: checked }
}

// Whether the covariance is one that a save may have.
pub fn Model.is_stable(self) -> Bool { Model.from_saved(@exact()) is not none }

// The same skill and costs, however sure of them each model is.
pub spec fn Model.has_estimates_of(self, other: Model) -> Bool {
  identical(@skill, other.skill) and identical(@terms, other.terms)
}

fn Model.exact(self) -> SavedModel {
  SavedModel { skill: @skill, terms: copy @terms, covariance: copy @covariance.rows }
}

// The guess before any play, which is that the person has `log_odds` at the `start` levels. `steps`
// has the number of steps from each setting's easiest value to its hardest.
pub fn Model.new(steps: [Size], start: [Size], log_odds: LogOdds) -> Model {
  proved require start.size == steps.size and every at, level in start { level <= steps[at] }

  claim result.size() == steps.size
  claim every at, count in steps { result.has_steps(at, count) }

  terms = steps.map(count => Term.new(count))
  var model = Model {
    skill: as_estimate(log_odds + difficulty(terms, start)),
    terms,
    covariance: Covariance.zero(steps.size + 1),
  }

  model.doubt_all(start)
  model
}

// Makes the first guess afresh, for play that began at other levels than it was made for.
pub fn Model.guess_again(edit self, start: [Size], log_odds: F64) {
  proved require @has_levels(start)

  claim identical(@terms, old @terms)

  @skill = as_estimate(log_odds + difficulty(@terms, start))
  @covariance = Covariance.zero(@size() + 1)
  @doubt_all(start)
}

// Adds the first guess's doubt, which is least at the `start` levels.
fn Model.doubt_all(edit self, start: [Size]) {
  proved require @has_levels(start)

  @doubt_skill(skill_spread)
  for at, level in start {
    @doubt_cost(at, @terms[at].place(level), @terms[at].spread())
  }
}

// The same knowledge of the person, for the settings in `revisions`. `present` has the levels
// before them. Each setting's present value is put at place 0, so the skill becomes the log-odds
// there, and takes in whatever a dropped setting was costing.
pub fn Model.revised(self, present: [Size], revisions: [Revision]) -> Model {
  proved require @has_levels(present)
  proved require every revision in revisions { @can_take(revision) }

  claim never panics except [fitting.diverged]
  claim result.size() == revisions.size
  claim every at, revision in revisions { result.has_steps(at, revision.old_levels.size - 1) }
  claim result.has_levels(revisions.map(revision => revision.level))
  claim result.log_odds(revisions.map(revision => revision.level)) == @log_odds(present)

  picks = revisions.map(revision => revision.source.map(at => Size(cost_row(at))))
  var model = Model {
    skill: as_estimate(@log_odds(present)),
    terms: revisions.map(revision => @revised_term(revision)),
    covariance: @covariance.select(@gradient(present), picks),
  }

  for at, revision in revisions {
    if revision.source is none { model.doubt_cost(at, 0.0, model.terms[at].spread()) }
  }

  spec levels = revisions.map(revision => revision.level)
  proof no_difficulty_at_zero(model.size(), model.terms, levels)
  prove difficulty(model.terms, levels) == 0.0
  prove model.skill == @log_odds(present)
  prove model.log_odds(levels) == model.skill
  model
}

// Whether the revision has a value at its level, and only names a setting and levels that there
// are.
pub spec fn Model.can_take(self, revision: Revision) -> Bool {
  revision.level < revision.old_levels.size
    and if revision.source is some(at) {
      at < @size() and revision.old_levels.size >= 2 and every old_level in revision.old_levels {
        if old_level is some(level) { @has_level(at, level) }
      }
    }
}

fn Model.revised_term(self, revision: Revision) -> Term {
  proved require @can_take(revision)

  claim result.last_level() == max(revision.old_levels.size - 1, 1)
  claim result.place(revision.level) == 0.0

  if revision.source is some(at) {
    term = @terms[at]
    before = revision.old_levels.map(found => found.map(level => term.place(level)))
    return term.respaced(before, revision.level)
  }

  fresh = Term.new(revision.old_levels.size - 1)
  fresh.respaced(List.filled(fresh.steps + 1, none), revision.level)
}

fn Term.respaced(self, before: [AnyPlace?], level: Size) -> Term {
  require before.size >= 2, level < before.size

  Term { ..self, places: spacing.revised(before, level, @stride(), max_range_spread / @spread()) }
}

// A setting with more steps tends to have smaller ones, but to cover more ground in all. A setting
// with one value stays at level 0, where its cost has no effect, and is treated as a switch.
fn Term.new(steps: Size) -> Term {
  count = max(steps, 1)
  prove 1.0 <= F64(count) <= 1e17
  prove 0.9 <= F64(count).sqrt() <= 1e17
  prove 0.0 <= 1.6 / F64(count).sqrt() <= max_step_cost
  Term { steps: count, step_cost: 1.6 / F64(count).sqrt() }
}

fn Term.last_level(self) -> Size {
  if @places is some(places) { places.size - 1 } else { @steps }
}

fn Term.place(self, level: Size) -> AnyPlace {
  require level <= @last_level()

  claim never panics

  if @places is some(places) { places[level] } else { F64(level) }
}

fn Term.distance(self, from: Size, to: Size) -> Distance {
  require from <= @last_level(), to <= @last_level()

  spacing.distance(@place(from), @place(to))
}

// The distance from the easiest value to the hardest.
fn Term.span(self) -> Distance { @distance(0, @last_level()) }

// The distance that a step covers on average.
fn Term.stride(self) -> Distance { spacing.share(@span(), @last_level()) }

// Whether a revision has left a step that's longer than the first ones.
fn Term.has_long_step(self) -> Bool {
  @places is some(places) and any at in 1..places.size { places[at] - places[at - 1] > 1.0 }
}

// Revisions can leave a range with no length, which is all at 0.
fn Term.fraction(self, level: Size) -> Fraction {
  require level <= @last_level()

  Fraction.of(@distance(0, level) / @span()) else 0.0
}

// A revision never raises this, or the next round would overrule what had been learned.
fn Term.min_step_cost(self) -> F64 { min_range_cost / max(F64(@steps), @span()) }

// Until its setting moves, a cost stays at the first guess, but for rounding.
fn Term.is_learned(self) -> Bool { not @step_cost.is_near(Term.new(@steps).step_cost, 1e-9) }

// The standard deviation of the first guess at a step's cost.
fn Term.spread(self) -> F64 { max(3.0, F64(@steps).sqrt()) / F64(@steps) }

fn Term.first_variance(self) -> F64 {
  claim 0.0 < result <= 2.0 * result

  @spread() * @spread()
}

// The standard deviation of the change in `step_cost` in one round. A revised setting's average
// step drifts as a new keeper's would, so long as one round's doubt stays well under the first
// guess's.
fn Term.drift(self) -> F64 {
  min(cost_drift / F64(@last_level()).sqrt() / @stride(), @spread() / 2.0)
}

// The number of settings.
pub fn Model.size(self) -> Size { @terms.size }

// Whether the model was made for a setting of this many steps at this index.
pub fn Model.has_steps(self, at: Size, steps: Int) -> Bool {
  at < @size() and @terms[at].last_level() == max(steps, 1)
}

pub spec fn Model.has_level(self, at: Size, level: Int) -> Bool {
  at < @size() and 0 <= level <= @terms[at].last_level()
}

// Whether there's a level for each setting, which is one that it has.
pub spec fn Model.has_levels(self, levels: [Size]) -> Bool { are_levels_of(@terms, levels) }

spec fn are_levels_of(terms: [Term], levels: [Size]) -> Bool {
  levels.size == terms.size and every at, term in terms { levels[at] <= term.last_level() }
}

pub fn Model.log_odds(self, levels: [Size]) -> F64 {
  proved require @has_levels(levels)

  claim result.abs() <= 1e41

  @skill - difficulty(@terms, levels)
}

pub fn Model.chance(self, levels: [Size]) -> Chance {
  proved require @has_levels(levels)

  logistic.chance(@log_odds(levels))
}

// The log-odds that each setting takes away at its level.
pub fn Model.burdens(self, levels: [Size]) -> List<F64> {
  proved require @has_levels(levels)

  List.filled_by(levels.size, at => @terms[at].step_cost * @terms[at].distance(0, levels[at]))
}

// The cost of a step between two of a setting's levels.
pub fn Model.step_cost(self, at: Size, from: Size, to: Size) -> StepCost {
  proved require @has_level(at, from), @has_level(at, to)

  min(@terms[at].step_cost * @terms[at].distance(from, to), max_step_cost)
}

// The log-odds to take off a step's cost when deciding whether to try it. It's 0 for a step of the
// first length. A long one gets the benefit of the doubt, or a poor guess would never be corrected.
// A very short one is made to count for something, or it would bar the way to the values past it.
pub fn Model.step_discount(self, at: Size, from: Size, to: Size) -> F64 {
  proved require @has_level(at, from), @has_level(at, to)

  distance = @terms[at].distance(from, to)
  variance = @covariance.variance(cost_row(at))
  trusted = if variance > 0.0 { max(usual_step_spread / variance.sqrt(), 1.0) } else { distance }
  @terms[at].step_cost * (distance - max(min(distance, trusted), min_distance))
}

// The variance of the log-odds at these levels. The larger it is, the more a round there teaches.
pub fn Model.doubt(self, levels: [Size]) -> F64 {
  proved require @has_levels(levels)

  @covariance.variance_along(@gradient(levels))
}

// For each setting, whether the rounds have had it at more than one value.
pub fn Model.have_moved(self) -> List<Bool> { @terms.map(term => term.is_learned()) }

// How far each of these levels is along its setting's range.
pub fn Model.fractions(self, levels: [Size]) -> List<Fraction> {
  proved require @has_levels(levels)

  claim result.size == levels.size

  List.filled_by(levels.size, at => @terms[at].fraction(levels[at]))
}

// The distance from a setting's easiest value to its hardest.
pub fn Model.span(self, at: Size) -> Distance {
  proved require at < @size()

  @terms[at].span()
}

// Learns from a round that was played at these levels.
pub fn Model.learn(edit self, levels: [Size], outcome: Outcome) {
  proved require @has_levels(levels)

  claim @size() == (old self).size()
  claim every at, term in old @terms { @terms[at].last_level() == term.last_level() }

  doubt = @doubt(levels)
  slope = @slope(doubt)
  lesson = Lesson.of(outcome, logistic.chance(slope * @log_odds(levels)), slope)
  damping = 1.0 + lesson.information * doubt
  blame = @covariance.times(@gradient(levels))

  @skill = as_estimate(@skill + blame[skill_row] * lesson.surprise / damping)
  for at, level in levels {
    @change_cost(at, @terms[at].place(level), blame[cost_row(at)] * lesson.surprise / damping)
  }

  @covariance.add_outer(blame, -lesson.information / damping)
  @drift(levels)
}

// A step that stands for many can lead to a round that looks hopeless, but is very doubtful. A win
// there would carry the estimate far past the truth, and a loss would teach nothing. So the curve
// is flattened by the extra doubt.
fn Model.slope(self, doubt: F64) -> F64 {
  claim 0.0 <= result <= 1.0

  if doubt > usual_doubt and @terms.any(term => term.has_long_step()) {
    fitting.flattened_slope(doubt - usual_doubt)
  } else {
    1.0
  }
}

// Whatever part of the change a cost's limits rule out goes to the skill, so that the prediction at
// `place` still changes by all of it.
fn Model.change_cost(edit self, at: Size, place: F64, change: F64) {
  proved require at < @size()

  wanted = @terms[at].step_cost + change
  allowed = wanted.clamp(@terms[at].min_step_cost(), max_step_cost)
  @terms[at].step_cost = StepCost.of(allowed) else fitting.diverged()
  @skill = as_estimate(@skill + (allowed - wanted) * place)
}

// Doubt stops growing once it's back to where it began. Otherwise a long run of foregone rounds,
// which teach nothing, would let the next surprise wipe out all that was learned.
fn Model.drift(edit self, levels: [Size]) {
  proved require @has_levels(levels)

  if @doubt(levels) < skill_spread.powi(2) { @doubt_skill(skill_drift) }
  for at, level in levels {
    term = @terms[at]
    if @covariance.variance(cost_row(at)) < term.first_variance() {
      @doubt_cost(at, term.place(level), term.drift())
    }
  }
}

fn Model.doubt_skill(edit self, deviation: F64) { @covariance.add_doubt(skill_row, 0.0, deviation) }

// The skill varies along with the cost, so that there's no more doubt at `place` itself. A setting
// that stays there then takes no blame for what happens.
fn Model.doubt_cost(edit self, at: Size, place: F64, deviation: F64) {
  require at < @size()

  @covariance.add_doubt(cost_row(at), place, deviation)
}

// How the log-odds at these levels depend on the skill and on each cost.
fn Model.gradient(self, levels: [Size]) -> List<F64> {
  proved require @has_levels(levels)

  var gradient = List.filled(levels.size + 1, 1.0)
  for at, term in @terms { gradient[cost_row(at)] = -term.place(levels[at]) }
  gradient
}

fn difficulty(terms: [Term], levels: [Size]) -> F64 {
  proved require are_levels_of(terms, levels)

  claim identical(result, difficulty_of_first(terms.size, terms, levels))

  var total = 0.0
  for at, term in terms { total += term.step_cost * term.place(levels[at]) }

  total
}

// Whatever a model has learned, raising any of the levels never raises its chance of success.
pub proof fn harder_is_never_likelier(model: Model, easier: [Size], harder: [Size]) {
  require model.has_levels(easier), model.has_levels(harder)
  require every at, level in easier { level <= harder[at] }

  claim model.chance(harder) <= model.chance(easier)

  difficulty_rises(model.size(), model.terms, easier, harder)
  difference_falls(model.skill, difficulty(model.terms, easier), difficulty(model.terms, harder))
  logistic.chance_rises(model.log_odds(harder), model.log_odds(easier))
}
