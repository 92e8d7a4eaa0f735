// The little dense linear algebra that the eigenvector solver needs.
import math

pub type Vector = List<F64>

pub data Eigenpair { value: F64, vector: Vector }

// An eigenvalue seldom needs more than 3 steps, since they converge cubically.
const max_steps = 60

pub simd fn dot(a: [F64], b: [F64]) -> F64 { math.dot(a, b) }

pub fn length(vector: [F64]) -> F64 { dot(vector, vector).sqrt() }

pub fn unit(vector: [F64]) -> Vector {
  divisor = length(vector)
  vector.map(entry => entry / divisor)
}

pub simd fn add_scaled(edit total: [F64], factor: F64, vector: [F64]) {
  require total.size == vector.size

  for i in 0..total.size { total[i] += factor * vector[i] }
}

// Multiplies two vectors entry by entry.
pub fn product(a: [F64], b: [F64]) -> Vector {
  require a.size == b.size

  List.filled_by(a.size, i => a[i] * b[i])
}

// Adds up the vectors, each multiplied by its factor.
pub fn combine(vectors: [Vector], factors: [F64]) -> Vector {
  require vectors.size == factors.size, vectors.size > 0

  var total = List.filled(vectors[0].size, 0.0)
  for i, vector in vectors { add_scaled(edit total, factors[i], vector) }
  total
}

// Adds to an orthonormal basis the part of `vector` that it doesn't span yet, if there is one.
pub fn extend_basis(edit basis: List<Vector>, take vector: Vector) {
  // If a pass removes most of the vector, rounding spoils what's left, and a second mends that. If
  // the second does so too, there was nothing left but rounding.
  for _ in 0..2 {
    before = length(vector)
    for axis in basis { add_scaled(edit vector, -dot(axis, vector), axis) }
    if length(vector) > before / 2.0 {
      basis.push(unit(vector))
      return
    }
  }
}

// All the eigenpairs of a symmetric matrix, lowest first, by the symmetric QR algorithm (Golub and
// Van Loan, "Matrix Computations", 8.3).
pub fn eigenpairs(take rows: List<Vector>) -> List<Eigenpair> {
  negligible = F64.epsilon() * length(rows.map(row => length(row)))
  var band = Band.new(rows, negligible)
  for last in reverse 1..band.diagonal.size {
    for _ in 0..max_steps {
      first = (band.beside[..last].find_last_where(entry => entry.abs() <= negligible) else -1) + 1
      if first == last { break }
      band.step(first, last)
    }
  }

  pairs =
    List.filled_by(band.axes.size, i => Eigenpair { value: band.diagonal[i], vector: band.axes[i] })
  pairs.sorted_by(pair => pair.value)
}

// A symmetric matrix, in the coordinates of orthonormal `axes` that make it tridiagonal.
// `beside[i]` is the entry that joins axes i and i + 1.
type Band { diagonal: Vector, beside: Vector, axes: List<Vector> }

// Clears each row beyond the band, by reflecting the later axes in a mirror.
fn Band.new(take rows: List<Vector>, negligible: F64) -> Band {
  size = rows.size
  var axes = List.filled_by(size, i => List.filled_by(size, j => if i == j { 1.0 } else { 0.0 }))
  var beside = List<F64>()
  for next in 1..size {
    var normal = copy rows[next - 1][next..]
    entry = -length(normal).copysign(normal[0])
    beside.push(entry)
    if entry.abs() <= negligible { continue }

    normal[0] -= entry
    normal = unit(normal)
    reflect_corner(edit rows[next..], next, normal)
    along = combine(axes[next..], normal)
    for i, edit axis in axes[next..] { add_scaled(edit axis, -2.0 * normal[i], along) }
  }

  Band { diagonal: List.filled_by(size, i => rows[i][i]), beside, axes }
}

// Reflects the rows and the columns of the symmetric matrix that starts at column `first`.
fn reflect_corner(edit rows: [Vector], first: Size, normal: [F64]) {
  var image = rows.map(row => dot(row[first..], normal))
  add_scaled(edit image, -dot(image, normal), normal)
  for i, edit row in rows {
    add_scaled(edit row[first..], -2.0 * normal[i], image)
    add_scaled(edit row[first..], -2.0 * image[i], normal)
  }
}

// Shrinks the entry that joins axis `last` to the one before. Each turn of two axes puts an entry
// outside the band, and the next turn moves it along, until it drops off the end.
fn Band.step(edit self, first: Size, last: Size) {
  var inside = @diagonal[first] - @wilkinson_shift(last), outside = @beside[first]
  for i in first..last {
    radius = inside.hypot(outside)
    (cosine, sine) = (inside / radius, -outside / radius)
    if i > first { @beside[i - 1] = radius }
    @turn(i, cosine, sine)
    if i + 1 < last {
      (inside, outside) = (@beside[i], -sine * @beside[i + 1])
      @beside[i + 1] *= cosine
    }
  }
}

// Of the two eigenvalues of the corner that ends at `last`, the nearer to its last entry.
fn Band.wilkinson_shift(self, last: Size) -> F64 {
  (half_gap, joint) = ((@diagonal[last - 1] - @diagonal[last]) / 2.0, @beside[last - 1])
  @diagonal[last] - joint * joint / (half_gap + half_gap.hypot(joint).copysign(half_gap))
}

// Turns axes i and i + 1, with the entries that only involve those two.
fn Band.turn(edit self, i: Size, cosine: F64, sine: F64) {
  left = rotated(@diagonal[i], @beside[i], cosine, sine)
  right = rotated(@beside[i], @diagonal[i + 1], cosine, sine)
  (@diagonal[i], @beside[i]) = rotated(left.0, right.0, cosine, sine)
  @diagonal[i + 1] = rotated(left.1, right.1, cosine, sine).1
  @axes.edit_two(i, i + 1, (a, b) => rotate(edit a, edit b, cosine, sine))
}

simd fn rotate(edit a: [F64], edit b: [F64], cosine: F64, sine: F64) {
  require a.size == b.size

  for i in 0..a.size { (a[i], b[i]) = rotated(a[i], b[i], cosine, sine) }
}

fn rotated(x: F64, y: F64, cosine: F64, sine: F64) -> (F64, F64) {
  (cosine * x - sine * y, sine * x + cosine * y)
}
