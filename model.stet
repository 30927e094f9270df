// A logistic model of one person:
//
//     log-odds of success = skill - the sum over the settings of (cost of a step * level)
//
// A level counts steps from a setting's easiest value. Settings are known here only by position.

part proofs/model

import ./logistic { Chance }

// A step this costly takes certain success to certain failure, so a larger one would look the same.
const max_step_cost = 40.0

// The log-odds that one step takes away. It's never negative, so harder never means likelier.
type StepCost = F64 where 0.0 <= it <= max_step_cost

// This is far more than any play can reach. Proofs about floats need some range.
type Skill = F64 where -1e40 <= it <= 1e40

type Term { steps: Size, step_cost: StepCost } where steps >= 1

pub type Model { skill: Skill, terms: List<Term> }

// The guess before any play, which is that the person has `log_odds` at the `start` levels. `steps`
// has the number of steps from each setting's easiest value to its hardest.
pub fn Model.new(steps: [Size], start: [Size], log_odds: F64) -> Model {
  require start.size == steps.size

  claim result.size() == steps.size

  terms = steps.map(count => Term.new(count))
  Model { skill: log_odds + difficulty(terms, start), terms }
}

// A setting with more steps tends to have smaller ones, but to cover more ground in all. A setting
// with one value stays at level 0, where its cost has no effect, and is treated as a switch.
fn Term.new(steps: Size) -> Term {
  count = max(steps, 1)
  Term { steps: count, step_cost: 1.6 / F64(count).sqrt() }
}

// The number of settings.
pub fn Model.size(self) -> Size { @terms.size }

pub fn Model.log_odds(self, levels: [Size]) -> F64 {
  require levels.size == @size()

  @skill - difficulty(@terms, levels)
}

pub fn Model.chance(self, levels: [Size]) -> Chance {
  require levels.size == @size()

  logistic.chance(@log_odds(levels))
}

fn difficulty(terms: [Term], levels: [Size]) -> F64 {
  require levels.size == terms.size

  claim identical(result, difficulty_of_first(terms.size, terms, levels))

  var total = 0.0
  for at, term in terms {
    invariant identical(total, difficulty_of_first(at, terms, levels))

    total += term.step_cost * F64(levels[at])
  }

  total
}

// Whatever a model has learned, raising any of the levels never raises its chance of success.
pub proof fn harder_is_never_likelier(model: Model, easier: [Size], harder: [Size]) {
  require easier.size == model.size(), harder.size == model.size()
  require every at, level in easier { level <= harder[at] }

  claim model.chance(harder) <= model.chance(easier)

  difficulty_rises(model.size(), model.terms, easier, harder)
  difference_falls(model.skill, difficulty(model.terms, easier), difficulty(model.terms, harder))
  logistic.chance_rises(model.log_odds(harder), model.log_odds(easier))
}
