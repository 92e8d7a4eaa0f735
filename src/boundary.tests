import ../test/support/samples { chain }

test "a boundary adds up its links in both directions, and the weakest is first" {
  expect boundaries(chain([4, 5, 20, 1, 10]), Partition.by_key([0, 1, 0, 0, 2, 2])) == [
    Boundary { groups: (0, 2), cut: Cut { weight: 1, volumes: (50, 21) } },
    Boundary { groups: (0, 1), cut: Cut { weight: 9, volumes: (50, 9) } },
  ]
}
