import random
import ../test/support/plain_spectrum { eigenvalues_of }

expect combine([[1.0, 2.0], [10.0, 0.0]], [3.0, -1.0]) == [-7.0, 6.0]

fn is_orthonormal(vectors: [Vector]) -> Bool {
  every i, a in vectors {
    every j, b in vectors {
      dot(a, b).is_near(if i == j { 1.0 } else { 0.0 }, 1e-14)
    }
  }
}

test "eigenpairs solve their equation, and come lowest first" (entries: [i8; 25]) {
  rows = List.filled_by(5, i => List.filled_by(5, j => F64(entries[5 * min(i, j) + max(i, j)])))
  pairs = eigenpairs(rows)
  expect pairs.size == 5 and is_orthonormal(pairs.map(pair => pair.vector))
  for i in 1..5 { expect pairs[i - 1].value <= pairs[i].value }
  for pair in pairs {
    for i, row in rows {
      expect dot(row, pair.vector).is_near(pair.value * pair.vector[i], 1e-11)
    }
  }
}

test "eigenvalues that tie, nearly tie or are tiny are all found" (seed: Int) {
  var rng = random.new(seed), axes = List<Vector>()
  size = rng.below(25)
  while axes.size < size {
    extend_basis(edit axes, List.filled_by(size, _ => rng.float() - 0.5))
  }

  choices = [1.0, 0.0, 1e-13, 1.0 + 1e-15, 1e-300, 1e-6, 1.0 + 1e-9, 2.0][..=rng.below(8)]
  values = List.filled_by(size, _ => choices[rng.below(choices.size)])
  rows = List.filled_by(size, i => List.filled_by(size, j => {
    List.filled_by(size, k => values[k] * (axes[k][i] * axes[k][j])).sum()
  }))

  pairs = eigenpairs(rows)
  expect pairs.size == size and is_orthonormal(pairs.map(pair => pair.vector))
  modeled = eigenvalues_of(rows)
  for at, value in values.sorted_by(each => each) {
    expect pairs[at].value.is_near(value, 1e-13) and modeled[at].is_near(value, 1e-13)
    for i, row in rows {
      expect dot(row, pairs[at].vector).is_near(value * pairs[at].vector[i], 1e-13)
    }
  }
}

test "a basis stays orthonormal, whatever it's given" (vectors: [[i8; 4]]) {
  var basis = List<Vector>()
  for vector in vectors { extend_basis(edit basis, vector.map(entry => F64(entry))) }
  expect basis.size <= 4 and is_orthonormal(basis)
}

test "a basis takes a vector that it nearly spans, but not one that it does" {
  var basis = List<Vector>()
  extend_basis(edit basis, [1.0, 0.0, 0.0])
  extend_basis(edit basis, [3.0, 0.0, 0.0])
  extend_basis(edit basis, [1.0, 1e-12, 0.0])
  expect basis == [[1.0, 0.0, 0.0], [0.0, 1.0, 0.0]]
}
