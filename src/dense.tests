expect combine([[1.0, 2.0], [10.0, 0.0]], [3.0, -1.0]) == [-7.0, 6.0]

fn is_orthonormal(vectors: [Vector]) -> Bool {
  every i, a in vectors {
    every j, b in vectors {
      dot(a, b).is_near(if i == j { 1.0 } else { 0.0 }, 1e-14)
    }
  }
}

test "eigenpairs solve their equation, and come lowest first" (entries: [i8; 25]) {
  rows = List.filled_by(5, i => List.filled_by(5, j => F64(entries[5 * min(i, j) + max(i, j)])))
  pairs = eigenpairs(rows)
  expect pairs.size == 5 and is_orthonormal(pairs.map(pair => pair.vector))
  for i in 1..5 { expect pairs[i - 1].value <= pairs[i].value }
  for pair in pairs {
    for i, row in rows {
      expect dot(row, pair.vector).is_near(pair.value * pair.vector[i], 1e-11)
    }
  }
}

test "a basis stays orthonormal, whatever it's given" (vectors: [[i8; 4]]) {
  var basis = List<Vector>()
  for vector in vectors { extend_basis(edit basis, vector.map(entry => F64(entry))) }
  expect basis.size <= 4 and is_orthonormal(basis)
}

test "a basis takes a vector that it nearly spans, but not one that it does" {
  var basis = List<Vector>()
  extend_basis(edit basis, [1.0, 0.0, 0.0])
  extend_basis(edit basis, [3.0, 0.0, 0.0])
  extend_basis(edit basis, [1.0, 1e-12, 0.0])
  expect basis == [[1.0, 0.0, 0.0], [0.0, 1.0, 0.0]]
}
