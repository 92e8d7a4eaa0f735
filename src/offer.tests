import ../test/support/samples { chain }

test "a group that's in pieces is split between them, at no cost" {
  network = chain([0, 5, 5, 0, 5])
  split = best_offer(Region.whole(network), network.volumes(), Accuracy {}).split
  expect [split.low_side(), split.high_side()].sorted() == [[0, 1, 2, 3], [4, 5]]
  expect split.cut.weight == 0
}

test "pieces are parted once their boundaries are as weak as any within them" {
  // Items 0 to 3 have a boundary of 1/19 within them. An earlier cut took a link from item 5.
  network = chain([9, 1, 9, 0, 9])
  lost = each(1, 2)
  var volumes = network.volumes()
  volumes[5] += lost
  offer = best_offer(Region.whole(network), volumes, Accuracy {})
  expect offer.conductance == Share(1, 19) and offer.split.cut.weight == lost - 1

  low = offer.split.low_side()
  expect (low.has(0) == low.has(2)) == (lost == 1)
}
