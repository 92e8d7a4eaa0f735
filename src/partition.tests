test "sets are numbered in the order of their first items" {
  partition = Partition.by_key([3, 1, 3, 0])
  expect partition.labels == [0, 1, 0, 2]
  expect partition.sets() == [[0, 2], [1], [3]]
}

expect Partition.by_key([]).count == 0
expect Partition.one_set(3).sets() == [[0, 1, 2]] and Partition.one_set(0).count == 0
expect Partition.by_key([0, 1, 2, 2]).largest_first() == [2, 0, 1]

expect Partition.by_key([2, 2, 0, 2, 1, 0]).firsts() == [true, false, true, false, true, false]
