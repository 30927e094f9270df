part of model

spec fn difficulty_of_first(count: Int, terms: [Term], levels: [Size]) -> F64 {
  claim if 0 <= count <= 1 << 48 { 0.0 <= result <= F64(count) * 1e20 }

  if count <= 0 or count > terms.size or count > levels.size { return 0.0 }
  last = count - 1
  difficulty_of_first(last, terms, levels) + terms[last].step_cost * F64(levels[last])
}

proof fn difficulty_rises(count: Int, terms: [Term], easier: [Size], harder: [Size]) {
  require easier.size == terms.size, harder.size == terms.size
  require 0 <= count <= terms.size <= 1 << 48
  require every at, level in easier { level <= harder[at] }

  claim difficulty_of_first(count, terms, easier) <= difficulty_of_first(count, terms, harder)

  if count > 0 {
    last = count - 1
    difficulty_rises(last, terms, easier, harder)
    sum_rises(
      difficulty_of_first(last, terms, easier),
      difficulty_of_first(last, terms, harder),
      terms[last].step_cost,
      easier[last],
      harder[last],
    )
  }
}

proof fn sum_rises(low: F64, high: F64, cost: StepCost, easier: Size, harder: Size) {
  require 0.0 <= low <= high <= 1e40, easier <= harder

  claim low + cost * F64(easier) <= high + cost * F64(harder)

  prove 0.0 <= F64(easier) <= F64(harder) <= 1e17
  prove 0.0 <= cost * F64(easier) <= cost * F64(harder)
}

proof fn difference_falls(skill: Skill, low: F64, high: F64) {
  require 0.0 <= low <= high <= 1e40

  claim skill - high <= skill - low
}

spec fn has_first_doubt(saved: SavedModel) -> Bool {
  rows = saved.covariance
  covariance.is_positive_diagonal(rows)
    and rows.size == saved.terms.size + 1
    and rows[0][0] == skill_spread * skill_spread
    and every at, term in saved.terms { rows[at + 1][at + 1] == term.first_variance() }
}
