// Places 200,000 strays among many groups, and checks that it's right and quick.
import spectral { Link, Network }
import ../test/support/checks { insist, promptly, timed }
import ../test/support/links { clumps_of }

const stray_count = 200_000
const group_count = 50_000
const group_size = 5
const kept_count = group_count * group_size

// This is many times what placing takes, and much less than trying each stray with each group
// would.
const patience = 3s

// Separate clumps, which are the quickest to group. Each stray has a link to `reach` of them, of
// which the last is the strongest.
fn clumps_and_strays(reach: Size) -> Network {
  var links = clumps_of(group_size, kept_count, 1000)
  for stray in 0..stray_count {
    for step in 1..=reach {
      a = group_at(stray, step) * group_size
      links.push(Link { a, b: kept_count + stray, weight: u32(step) })
    }
  }

  Network.new(kept_count + stray_count, links)
}

fn group_at(stray: Int, step: Int) -> Int { (stray + 7919 * step) % group_count }

fn main() {
  for reach in [1, 10] {
    sifted = spectral.set_aside_strays(clumps_and_strays(reach))
    insist(sifted.strays.size == stray_count, "just the clumps to be kept")

    what = "{reach.with_noun("link", "links")} each"
    (kept, without) = timed(what, () => spectral.cluster_kept(sifted, group_count))
    found = promptly("{what}, with placing", without + patience, () => {
      spectral.cluster_and_place(sifted, group_count)
    })

    insist(found.labels[..kept_count] == kept.labels[..kept_count], "the kept items to stay")
    for stray, label in found.labels[kept_count..] {
      insist(label == group_at(stray, reach), "each stray to follow its strongest link")
    }
  }
}
