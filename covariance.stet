// How unsure some estimates are, and how their errors go together.
//
// A direction has a weight for each estimate, and stands for their weighted sum.

pub type Covariance { pub readonly rows: List<List<F64>> }
  claim is_square(@rows)

// For estimates that are all certain.
pub fn Covariance.zero(size: Size) -> Covariance {
  claim result.size() == size

  Covariance { rows: List.filled(size, List.filled(size, 0.0)) }
}

// For estimates whose errors don't go together.
pub fn Covariance.diagonal(variances: [F64]) -> Covariance {
  claim result.size() == variances.size and is_diagonal(result.rows)
  claim every at, variance in variances { identical(result.variance(at), variance) }

  rows = List.filled_by(variances.size, row => {
    List.filled_by(variances.size, column => if column == row { variances[row] } else { 0.0 })
  })

  Covariance { rows }
}

// None unless the matrix is symmetric, and gives every direction a positive variance.
pub fn Covariance.of(take rows: List<List<F64>>) -> Covariance? {
  claim if result is some(checked) { identical(checked.rows, old rows) }
  claim if is_positive_diagonal(old rows) { result is not none }

  is_valid = is_square(rows) and is_symmetric(rows) and is_positive_definite(rows)
  if is_valid { Covariance { rows } } else { none }
}

pub fn Covariance.size(self) -> Size { @rows.size }

pub fn Covariance.variance(self, at: Size) -> F64 {
  require at < @size()

  @rows[at][at]
}

pub fn Covariance.variance_along(self, direction: [F64]) -> F64 {
  require direction.size == @size()

  dot(direction, @times(direction))
}

pub fn Covariance.variance_of_difference(self, one: Size, other: Size) -> F64 {
  require one < @size(), other < @size()

  @rows[one][one] + @rows[other][other] - 2.0 * @rows[one][other]
}

// Each estimate's covariance with the direction.
pub fn Covariance.times(self, direction: [F64]) -> List<F64> {
  require direction.size == @size()

  @rows.map(row => dot(row, direction))
}

// Adds `weight` times the product of the vector with its own transpose.
pub fn Covariance.add_outer(edit self, vector: [F64], weight: F64) {
  require vector.size == @size()

  claim @size() == (old self).size()

  for row, first in vector {
    if first == 0.0 { continue }

    // The parentheses keep the matrix exactly symmetric.
    for column, second in vector { @rows[row][column] += weight * (first * second) }
  }
}

// Adds an error to one estimate, which the first estimate follows by `share` of it.
pub fn Covariance.add_doubt(edit self, at: Size, share: F64, deviation: F64) {
  require at < @size()

  claim @size() == (old self).size()

  var direction = List.filled(@size(), 0.0)
  direction[0] = share
  direction[at] = 1.0
  @add_outer(direction, deviation.powi(2))
}

// For an estimate that has been multiplied by `factor`.
pub fn Covariance.scale(edit self, at: Size, factor: F64) {
  require at < @size()

  claim @size() == (old self).size()

  for other in 0..@size() {
    @rows[at][other] *= factor
    @rows[other][at] *= factor
  }
}

// The covariance of a new list of estimates: what the direction stands for, and then the one at
// each of `picks`. A pick of none is an estimate that's certain.
pub fn Covariance.select(self, direction: [F64], picks: [Size?]) -> Covariance {
  require direction.size == @size()
  proved require every pick in picks {
    if pick is some(at) { at < @size() }
  }

  claim result.size() == picks.size + 1

  with_direction = @times(direction)
  var rows = List.filled(picks.size + 1, List.filled(picks.size + 1, 0.0))
  rows[0][0] = @variance_along(direction)
  for row, pick in picks {
    first = pick else continue
    rows[0][row + 1] = with_direction[first]
    rows[row + 1][0] = with_direction[first]
    for column, other in picks {
      if other is some(second) { rows[row + 1][column + 1] = @rows[first][second] }
    }
  }

  Covariance { rows }
}

fn is_square(rows: [List<F64>]) -> Bool { rows.all(row => row.size == rows.size) }

fn is_symmetric(rows: [List<F64>]) -> Bool {
  proved require is_square(rows)

  every at, row in rows {
    every column, entry in row { entry == rows[column][at] }
  }
}

// A symmetric matrix is positive definite if it has a Cholesky factor.
fn is_positive_definite(rows: [List<F64>]) -> Bool {
  proved require is_square(rows)

  claim if is_positive_diagonal(rows) { result }

  var factor = List<List<F64>>()
  for at, row in rows {
    invariant factor.size == at and every done, earlier in factor { earlier.size == done + 1 }
    invariant if is_positive_diagonal(rows) {
      every done, earlier in factor { is_zero(earlier[..done]) and earlier[done] > 0.0 }
    }

    var next = List<F64>()
    for column, earlier in factor {
      invariant if is_positive_diagonal(rows) { is_zero(next) }

      next.push((row[column] - dot(next, earlier[..column])) / earlier[column])
    }

    pivot = row[at] - dot(next, next)
    if not (pivot > 0.0) { return false }
    next.push(pivot.sqrt())
    factor.push(next)
  }

  true
}

fn dot(left: [F64], right: [F64]) -> F64 {
  require left.size == right.size

  claim if is_zero(left) and is_zero(right) { result == 0.0 }

  var total = 0.0
  for at, x in left { total += x * right[at] }
  total
}

spec fn is_zero(vector: [F64]) -> Bool {
  every entry in vector { entry == 0.0 }
}

pub spec fn is_diagonal(rows: [List<F64>]) -> Bool {
  every at, row in rows {
    row.size == rows.size and every column, entry in row { column == at or entry == 0.0 }
  }
}

pub spec fn is_positive_diagonal(rows: [List<F64>]) -> Bool {
  is_diagonal(rows) and every at, row in rows { row[at] > 0.0 }
}
