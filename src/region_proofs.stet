// Why a region of a region still has just the whole network's links among its members.
part of region

proof fn all_items_keep_all_links(links: [Link], members: [Size]) {
  require every place, member in members { member == place }
  require every link in links { 0 <= link.a < members.size and 0 <= link.b < members.size }

  claim links_among(links, members) == links

  if links.last() is some(link) {
    all_items_keep_all_links(links[..links.size - 1], members)
    prove members[link.a] == link.a and members[link.b] == link.b
  }
}

proof fn links_among_join_items(links: [Link], members: [Size]) {
  require every link in links { link.weight > 0 and link.a != link.b }

  claim every link in links_among(links, members) { link.weight > 0 and link.a != link.b }

  if links.size > 0 { links_among_join_items(links[..links.size - 1], members) }
}

pub proof fn links_among_stay_uncut(links: [Link], members: [Size], outer: [Size], inner: [Size]) {
  require every link in links { outer.get(link.a) == outer.get(link.b) }
  require inner.size == members.size
  require every place, item in members { item < outer.size and inner[place] == outer[item] }

  claim every link in links_among(links, members) { inner.get(link.a) == inner.get(link.b) }

  if links.size > 0 {
    links_among_stay_uncut(links[..links.size - 1], members, outer, inner)
  }
}

proof fn place_after_narrowing(outer: [Size], places: [Size], inner: [Size], item: Int) {
  require is_rising(outer), inner.size == places.size
  require every i, place in places { place < outer.size and inner[i] == outer[place] }

  claim place_of(inner, item) == place_of(places, place_of(outer, item))
}

pub proof fn narrowing_twice(links: [Link], outer: [Size], places: [Size], inner: [Size]) {
  require is_rising(outer), inner.size == places.size
  require every i, place in places { place < outer.size and inner[i] == outer[place] }

  claim links_among(links_among(links, outer), places) == links_among(links, inner)

  if links.last() is some(link) {
    narrowing_twice(links[..links.size - 1], outer, places, inner)
    place_after_narrowing(outer, places, inner, link.a)
    place_after_narrowing(outer, places, inner, link.b)
  }
}

pub proof fn inner_links_are_kept(links: [Link], members: [Size]) {
  claim every link in links {
    if renumbered(link, members).first() is some(kept) { links_among(links, members).has(kept) }
  }

  if links.size > 0 { inner_links_are_kept(links[..links.size - 1], members) }
}

proof fn fewer_links_keep_fewer(fewer: [Link], links: [Link], members: [Size]) {
  require every link in fewer { links.has(link) }

  claim every link in links_among(fewer, members) { links_among(links, members).has(link) }

  inner_links_are_kept(links, members)
  if fewer.size > 0 {
    fewer_links_keep_fewer(fewer[..fewer.size - 1], links, members)
  }
}

proof fn narrowing_stays_closed(links: [Link], outer: [Size], places: [Size], inner: [Size]) {
  require is_rising(outer), inner.size == places.size
  require every i, place in places { place < outer.size and inner[i] == outer[place] }
  require is_closed(outer, links), is_closed(places, links_among(links, outer))

  claim is_closed(inner, links)
}
