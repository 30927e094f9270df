part of model

spec fn difficulty_of_first(count: Int, terms: [Term], levels: [Size]) -> F64 {
  claim if 0 <= count <= 1 << 48 { result.abs() <= F64(count) * 1e20 }

  if count <= 0 or count > terms.size or count > levels.size { return 0.0 }
  last = count - 1
  if levels[last] > terms[last].last_level() { return 0.0 }
  difficulty_of_first(last, terms, levels) + terms[last].step_cost * terms[last].place(levels[last])
}

proof fn difficulty_rises(count: Int, terms: [Term], easier: [Size], harder: [Size]) {
  require are_levels_of(terms, easier), are_levels_of(terms, harder)
  require 0 <= count <= terms.size <= 1 << 48
  require every at, level in easier { level <= harder[at] }

  claim difficulty_of_first(count, terms, easier) <= difficulty_of_first(count, terms, harder)

  if count > 0 {
    last = count - 1
    difficulty_rises(last, terms, easier, harder)
    sum_rises(
      difficulty_of_first(last, terms, easier),
      difficulty_of_first(last, terms, harder),
      terms[last].step_cost,
      terms[last].place(easier[last]),
      terms[last].place(harder[last]),
    )
  }
}

proof fn sum_rises(low: F64, high: F64, cost: StepCost, easier: F64, harder: F64) {
  require -1e40 <= low <= high <= 1e40, -1e17 <= easier <= harder <= 1e17

  claim low + cost * easier <= high + cost * harder

  prove cost * easier <= cost * harder
}

proof fn difference_falls(skill: Estimate, low: F64, high: F64) {
  require -1e40 <= low <= high <= 1e40

  claim skill - high <= skill - low
}

spec fn has_first_doubt(saved: SavedModel) -> Bool {
  rows = saved.covariance
  covariance.is_positive_diagonal(rows)
    and rows.size == saved.terms.size + 1
    and rows[skill_row][skill_row] == skill_spread * skill_spread
    and every at, term in saved.terms { rows[cost_row(at)][cost_row(at)] == term.first_variance() }
}

proof fn no_difficulty_at_zero(count: Int, terms: [Term], levels: [Size]) {
  require are_levels_of(terms, levels), 0 <= count <= terms.size
  require every at, term in terms { term.place(levels[at]) == 0.0 }

  claim difficulty_of_first(count, terms, levels) == 0.0

  if count > 0 { no_difficulty_at_zero(count - 1, terms, levels) }
}
