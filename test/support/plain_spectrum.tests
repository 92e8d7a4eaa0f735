// A slow and obvious way to get a spectrum, from the whole matrix, for tests to compare with.
import ../../src/dense { Vector }
import ../../src/diffusion { Accuracy, Mode }
import ../../src/network { Link }

// A normalized Laplacian with a row for each distinct item.
pub type Matrix { row_of_item: List<Size>, roots: Vector, rows: List<Vector>, rounding: F64 }

// Items that are equal are copies.
pub fn Matrix.new<T: Key + Copy + Owned>(links: [Link], items: [T]) -> Matrix {
  distinct = Set.of(items).keys()
  row_of_item = items.map(item => Size(distinct.find(item) else panic("an item was lost")))
  size = distinct.size
  var sums = List.filled(size, List.filled(size, 0)), volumes = List.filled(size, 0)
  for link in links {
    (a, b) = (row_of_item[link.a], row_of_item[link.b])
    for (from, to) in [(a, b), (b, a)] {
      volumes[from] += link.weight
      sums[from][from] += link.weight
      sums[from][to] -= link.weight
    }
  }

  // An item with no links has a row of zeros, whatever volume it's given.
  roots = volumes.map(volume => F64(max(volume, 1)).sqrt())
  rows =
    List.filled_by(size, i => List.filled_by(size, j => F64(sums[i][j]) / (roots[i] * roots[j])))

  // The solver adds up each row's links one at a time, in floats, and each can add an error.
  ends = links.flat_map(link => [row_of_item[link.a], row_of_item[link.b]])
  most_links = row_of_item.map(row => ends.count(end => end == row)).max() else 0
  Matrix { row_of_item, roots, rows, rounding: max(F64(most_links) * F64.epsilon(), 1e-14) }
}

pub fn Matrix.eigenvalues(self) -> List<F64> { eigenvalues_of(@rows) }

// Those of a symmetric matrix, lowest first, by Jacobi's method. The solver uses another, so that
// no slip can spoil both.
pub fn eigenvalues_of(take rows: List<Vector>) -> List<F64> {
  for _ in 0..60 {
    var is_diagonal = true
    for q in 0..rows.size {
      for p in 0..q {
        // The test is relative, so that tiny eigenvalues come out as accurately as large ones.
        if rows[p][q].abs() <= F64.epsilon() * (rows[p][p] * rows[q][q]).abs().sqrt() { continue }
        is_diagonal = false
        rotate_away(edit rows, p, q)
      }
    }

    if is_diagonal { break }
  }

  List.filled_by(rows.size, i => rows[i][i]).sorted_by(value => value)
}

// Turns axes p and q by the angle that makes rows[p][q] zero.
fn rotate_away(edit rows: [Vector], p: Size, q: Size) {
  slope = (rows[q][q] - rows[p][p]) / (2.0 * rows[p][q])
  tangent = 1.0 / (slope + slope.hypot(1.0).copysign(slope))
  cosine = 1.0 / tangent.hypot(1.0)
  sine = tangent * cosine
  rows.edit_two(p, q, (a, b) => {
    for i in 0..a.size {
      (a[i], b[i]) = (cosine * a[i] - sine * b[i], sine * a[i] + cosine * b[i])
    }
  })

  for edit row in rows {
    (row[p], row[q]) = (cosine * row[p] - sine * row[q], sine * row[p] + cosine * row[q])
  }

  rows[p][q] = 0.0
  rows[q][p] = 0.0
}

// Works the residual out afresh from the pattern, and expects it to be as reported, and allowed.
pub fn Matrix.expect_converged(self, mode: Mode, accuracy: Accuracy) {
  var vector = List.filled(@rows.size, 0.0)
  for item, row in @row_of_item { vector[row] = mode.pattern[item] }
  expect mode.pattern == @row_of_item.map(row => vector[row])

  var squared_error = 0.0, squared_length = 0.0
  for i, row in @rows {
    var error = -mode.eigenvalue * @roots[i] * vector[i]
    for j, entry in row { error += entry * @roots[j] * vector[j] }
    squared_error += error * error
    squared_length += (@roots[i] * vector[i]).powi(2)
  }

  expect mode.residual.is_near((squared_error / squared_length).sqrt(), @rounding)
  expect mode.residual <= accuracy.tolerance * mode.eigenvalue + 1e-12
}

// Whether an eigenvalue is as near to the true one as the default accuracy promises.
pub fn is_accurate(found: F64, exact: F64) -> Bool { found.is_near(exact, 1e-6 * found + 1e-12) }
