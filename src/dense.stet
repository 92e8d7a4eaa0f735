// The little dense linear algebra that the eigenvector solver needs.
import math

pub type Vector = List<F64>

pub data Eigenpair { value: F64, vector: Vector }

// Jacobi's method converges quadratically, and seldom needs more than 10 sweeps.
const max_sweeps = 60

pub simd fn dot(a: [F64], b: [F64]) -> F64 { math.dot(a, b) }

pub fn length(vector: [F64]) -> F64 { dot(vector, vector).sqrt() }

pub fn unit(vector: [F64]) -> Vector {
  divisor = length(vector)
  vector.map(entry => entry / divisor)
}

pub simd fn add_scaled(edit total: [F64], factor: F64, vector: [F64]) {
  require total.size == vector.size

  for i in 0..total.size { total[i] += factor * vector[i] }
}

// Multiplies two vectors entry by entry.
pub fn product(a: [F64], b: [F64]) -> Vector {
  require a.size == b.size

  List.filled_by(a.size, i => a[i] * b[i])
}

// Adds up the vectors, each multiplied by its factor.
pub fn combine(vectors: [Vector], factors: [F64]) -> Vector {
  require vectors.size == factors.size, vectors.size > 0

  var total = List.filled(vectors[0].size, 0.0)
  for i, vector in vectors { add_scaled(edit total, factors[i], vector) }
  total
}

// Adds to an orthonormal basis the part of `vector` that it doesn't span yet, if there is one.
pub fn extend_basis(edit basis: List<Vector>, take vector: Vector) {
  // If a pass removes most of the vector, rounding spoils what's left, and a second mends that. If
  // the second does so too, there was nothing left but rounding.
  for _ in 0..2 {
    before = length(vector)
    for axis in basis { add_scaled(edit vector, -dot(axis, vector), axis) }
    if length(vector) > before / 2.0 {
      basis.push(unit(vector))
      return
    }
  }
}

// All the eigenpairs of a small symmetric matrix, lowest first, by Jacobi's method.
pub fn eigenpairs(take rows: List<Vector>) -> List<Eigenpair> {
  size = rows.size
  var vectors = List.filled_by(size, i => List.filled_by(size, j => if i == j { 1.0 } else { 0.0 }))
  for _ in 0..max_sweeps {
    var is_diagonal = true
    for q in 0..size {
      for p in 0..q {
        // The test is relative, so that tiny eigenvalues come out as accurately as large ones.
        if rows[p][q].abs() <= F64.epsilon() * (rows[p][p] * rows[q][q]).abs().sqrt() { continue }
        is_diagonal = false
        rotate_away(edit rows, edit vectors, p, q)
      }
    }

    if is_diagonal { break }
  }

  pairs = List.filled_by(size, i => Eigenpair { value: rows[i][i], vector: vectors[i] })
  pairs.sorted_by(pair => pair.value)
}

// Turns axes p and q by the angle that makes rows[p][q] zero.
fn rotate_away(edit rows: [Vector], edit vectors: [Vector], p: Size, q: Size) {
  slope = (rows[q][q] - rows[p][p]) / (2.0 * rows[p][q])
  tangent = 1.0 / (slope + slope.hypot(1.0).copysign(slope))
  cosine = 1.0 / tangent.hypot(1.0)
  sine = tangent * cosine
  vectors.edit_two(p, q, (a, b) => rotate(edit a, edit b, cosine, sine))
  rows.edit_two(p, q, (a, b) => rotate(edit a, edit b, cosine, sine))
  for edit row in rows { (row[p], row[q]) = rotated(row[p], row[q], cosine, sine) }
  rows[p][q] = 0.0
  rows[q][p] = 0.0
}

fn rotate(edit a: [F64], edit b: [F64], cosine: F64, sine: F64) {
  require a.size == b.size

  for i in 0..a.size { (a[i], b[i]) = rotated(a[i], b[i], cosine, sine) }
}

fn rotated(x: F64, y: F64, cosine: F64, sine: F64) -> (F64, F64) {
  (cosine * x - sine * y, sine * x + cosine * y)
}
