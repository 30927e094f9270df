// How unsure some estimates are, and how their errors go together.
//
// A direction has a weight for each estimate, and stands for their weighted sum.

pub type Covariance { rows: List<List<F64>> }

// For estimates that are all certain.
pub fn Covariance.zero(size: Size) -> Covariance {
  claim result.size() == size

  Covariance { rows: List.filled(size, List.filled(size, 0.0)) }
}

pub fn Covariance.size(self) -> Size { @rows.size }

pub fn Covariance.variance(self, at: Size) -> F64 { @rows[at][at] }

pub fn Covariance.variance_along(self, direction: [F64]) -> F64 {
  dot(direction, @times(direction))
}

// Each estimate's covariance with the direction.
pub fn Covariance.times(self, direction: [F64]) -> List<F64> {
  @rows.map(row => dot(row, direction))
}

// Adds `weight` times the product of the vector with its own transpose.
pub fn Covariance.add_outer(edit self, vector: [F64], weight: F64) {
  claim @size() == (old self).size()

  for row, first in vector {
    if first == 0.0 { continue }

    // The parentheses keep the matrix exactly symmetric.
    for column, second in vector { @rows[row][column] += weight * (first * second) }
  }
}

fn dot(left: [F64], right: [F64]) -> F64 {
  require left.size == right.size

  var total = 0.0
  for at, x in left { total += x * right[at] }
  total
}
