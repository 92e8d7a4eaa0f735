import ./network { Link }
import ../test/support/links { clumps_of, link }
import ../test/support/samples {
  RawLink, SmallCount, chain, clique, network_of, ring, small_network,
}

fn suggest(network: Network, max_groups: GroupLimit = 10) -> Suggestion {
  suggest_count(network, max_groups, Accuracy {})
}

test "the last clear gap wins over a wider one" {
  found = read_spectrum(2, [1.0 / 8192.0, 1.0 / 64.0, 0.125, 0.25])
  expect found.gaps
    == [Gap { count: 3, ratio: 128.0 }, Gap { count: 4, ratio: 8.0 }, Gap { count: 5, ratio: 2.0 }]
  expect "{found}" == "4 groups: eigenvalue 5 is 8.0 times eigenvalue 4"
  expect found.eigenvalues[4] == 8.0 * found.eigenvalues[3]
}

test "eigenvalues that rounding hides show no gap" {
  expect read_spectrum(1, [0.0, 1e-14]).gaps == [Gap { count: 2, ratio: 1.0 }]
}

test "an even shape is one group" {
  network = each(ring(100), chain(List.filled(99, u32(1))), clique(20), clique(1))
  ending = if network.item_count > 1 { " (counts over 10 weren't considered)" } else { "" }
  expect "{suggest(network)}" == "1 group: the links form 1 piece, and no clear gap follows{ending}"
}

test "weak links and missing ones both count" {
  found = suggest(chain([90, 90, 0, 90, 90, 1, 90, 90, 2, 90, 90]))
  expect found.count == 4 and found.piece_count == 2 and found.eigenvalues.size == 11
}

test "max_groups is considered, and only pieces go over it" {
  expect suggest(chain([90, 1, 90, 1, 90]), 3).count == 3
  expect suggest(chain([90, 1, 90, 1, 90]), 2).count == 1
  expect suggest(chain([90, 0, 90, 0, 90]), 2).count == 3
}

// Twelve clumps of five, each joined to the next by a link of this weight.
fn twelve_clumps(between: u32) -> Network {
  joins = List.filled_by(11, i => link(5 * i + 4, 5 * i + 5, between))
  network_of(60, clumps_of(5, 60, 1000) + joins)
}

test "the text says where the search for a gap stopped" {
  expect "{suggest(twelve_clumps(1))}"
    == "1 group: the links form 1 piece, and no clear gap follows "
      + "(counts over 10 weren't considered)"
  expect "{suggest(twelve_clumps(1), 20)}"
    == "12 groups: eigenvalue 13 is 6358.9 times eigenvalue 12 (counts over 20 weren't considered)"
  expect "{suggest(twelve_clumps(1), 59)}"
    == "12 groups: eigenvalue 13 is 6358.9 times eigenvalue 12"
}

test "pieces raise the limit that's named, and leave none if each is one item" {
  expect "{suggest(twelve_clumps(0))}"
    == "12 groups: the links form 12 pieces, and no clear gap follows "
      + "(counts over 12 weren't considered)"
  expect "{suggest(network_of(30, []))}"
    == "30 groups: the links form 30 pieces, and no clear gap follows"
}

test "a limit isn't named until there's a gap beyond it" {
  text = "1 group: the links form 1 piece, and no clear gap follows"
  expect "{suggest(chain(List.filled(10, u32(1))))}" == text
  expect "{suggest(chain(List.filled(11, u32(1))))}" == "{text} (counts over 10 weren't considered)"
}

test "a large limit is written like the other counts" {
  links = [Link { a: 0, b: 1, weight: 1 }, Link { a: 1, b: 2, weight: 1 }]
  expect "{suggest(network_of(1202, links))}"
    == "1,200 groups: the links form 1,200 pieces, and no clear gap follows "
      + "(counts over 1,200 weren't considered)"
}

expect suggest(clique(0)).count == 0

test "a suggested count can be met, and keeps pieces apart" (
  size: SmallCount,
  links: [RawLink],
  max_groups: GroupLimit,
) {
  network = small_network(size, links)
  found = suggest(network, max_groups)
  expect network.pieces().count <= found.count <= min(size, max(max_groups, found.piece_count))
  expect found.eigenvalues == found.eigenvalues.sorted_by(value => value)
}
