// Sets aside 200,000 items that go one after another, and groups 50,000 pieces that strays have
// broken. It checks that each call is right and quick.
import spectral { Link, Network, Sifted }
import ../test/support/checks { insist, promptly, refusal }
import ../test/support/links { clump }

const lost_count = 200_000
const core_size = 250_000

// This is many times what any call takes, and much less than going back over the items would.
const patience = 5s

fn sift_promptly(what: Str, network: Network, percentage: Int, least_size: Int) -> Sifted {
  promptly("{what}, with a least size of {least_size}", patience, () => {
    spectral.set_aside_strays(network, percentage, least_size)
  })
}

fn check_chain() {
  chain =
    Network.new(lost_count, List.filled_by(lost_count - 1, a => Link { a, b: a + 1, weight: 1 }))
  half = sift_promptly("a chain that stays", chain, 50, 5)
  insist(half.bar == 1 and half.strays.is_empty(), "no strays")

  more = sift_promptly("a chain that goes", chain, 51, 5)
  insist(more.bar == 2 and more.strays.size == lost_count, "only strays")
  insist(
    "{spectral.suggest_kept_count(more)}"
      == "0 groups: the links form 0 pieces, and no clear gap follows",
    "a count of 0",
  )
  insist(spectral.cluster_kept(more, 0).groups.is_empty(), "no groups")
  reason = refusal(() => spectral.cluster_kept(more, 1))
  insist(reason == "can't divide 0 items into 1 group", "1 group to be refused")
}

// Short strings hang from a ring, each by a gate. A gate only reaches the bar of 800 with a faint
// link from the string before, so the two tests take turns: a gate is weak, and then its string is
// too small. Each gate holds on to opposite sides of the ring, `spacing` further on than the last.
fn gated_strings(string_size: Size, spacing: Size) -> Network {
  var links = List.filled_by(core_size, a => Link { a, b: (a + 1) % core_size, weight: 1000 })
  for i in 0..lost_count / (string_size + 1) {
    gate = core_size + i * (string_size + 1)
    if i > 0 { links.push(Link { a: gate - 1, b: gate, weight: 1 }) }
    for side in [0, core_size / 2] {
      links.push(Link { a: side + i * spacing, b: gate, weight: 200 })
    }

    for a in gate..gate + string_size {
      links.push(Link { a, b: a + 1, weight: if a == gate { 399 } else { 1000 } })
    }
  }

  Network.new(core_size + lost_count, links)
}

// Each of 50,000 pieces is two clumps of five, joined by a stray.
fn check_broken_pieces() {
  var links = List<Link>()
  for first in 0..550_000 by 11 {
    links += clump(first, first + 4, 100) + clump(first + 5, first + 9, 100)
    for a in [first, first + 5] { links.push(Link { a, b: first + 10, weight: 10 }) }
  }

  sifted = sift_promptly("pieces that break", Network.new(550_000, links), 40, 5)
  groups = promptly("grouping them", patience, () => spectral.cluster_kept(sifted, 75_000)).groups
  insist(
    groups.map(group => group.size) == List<Size>.filled(50_000, 5) + List<Size>.filled(25_000, 10),
    "the first half of the pieces to be divided",
  )
  insist(groups.all(group => group[0] / 11 == group[group.size - 1] / 11), "no mixed pieces")
}

fn main() {
  check_chain()
  check_broken_pieces()
  for string_size in [3, 99, 999] {
    for spacing in 0..=1 {
      network = gated_strings(string_size, spacing)
      for least_size in [string_size + 2, core_size] {
        what = "strings of {string_size}, {spacing} apart"
        strays = sift_promptly(what, network, 40, least_size).strays
        insist(strays.size == lost_count and strays[0] == core_size, "just the ring to be kept")
      }
    }
  }
}
