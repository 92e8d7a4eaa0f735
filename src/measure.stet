// Reads a caller's distance or similarity as the distance that items are linked by.
import ./linking { link_nearest }
import ./neighbors { NeighborCount }
import ./network { Network }

// How far over 1 a similarity may be, since rounding often leaves a cosine there.
const similarity_slack = 1e-5

// The least similarity that counts as 1. Rounding can't take the cosine of a vector with its copy
// below this, if it has up to 4096 entries. A wider margin would join items that really differ.
const least_copy_similarity = 1.0 - 1e-12

// From here up, a similarity may be a copy's that was rounded as an F32. It is if each item gets
// just the same with itself, since equal items are rounded alike.
const least_rounded_similarity = 0.99999

// What the caller's function returned for the items at positions `a` and `b`.
pub data BadDistance { a: Size, b: Size, value: F64 }
pub data BadSimilarity { a: Size, b: Size, value: F64 }

pub BadDistance is Shown {
  fn text(self) -> Text {
    "the distance between items {@a} and {@b} is {@value}, but has to be 0 or more"
  }
}

pub BadSimilarity is Shown {
  fn text(self) -> Text {
    "the similarity of items {@a} and {@b} is {@value}, but has to be 1 or less"
  }
}

pub fn link_by_distance<T: Any, E>(
  items: [T],
  distance: fn(T, T) -> F64 fails E,
  limit: NeighborCount,
) -> Network fails BadDistance | E {
  link_nearest(items.size, limit, (a, b) => {
    value = distance(items[a], items[b])
    if value.is_nan() or value < 0.0 { fail BadDistance { a, b, value } }
    value
  })
}

pub fn link_by_similarity<T: Any, E>(
  items: [T],
  similarity: fn(T, T) -> F64 fails E,
  limit: NeighborCount,
) -> Network fails BadSimilarity | E {
  link_nearest(items.size, limit, (a, b) => {
    value = similarity(items[a], items[b])
    if value.is_nan() or value > 1.0 + similarity_slack { fail BadSimilarity { a, b, value } }

    distance = distance_for(value)
    is_rounded_copy = distance != 0.0
      and value >= least_rounded_similarity
      and similarity(items[a], items[a]) == value
      and similarity(items[b], items[b]) == value
    if is_rounded_copy { 0.0 } else { distance }
  })
}

// The distance d at which exp(-d²) is this similarity.
fn distance_for(similarity: F64) -> F64 {
  claim if similarity >= 1.0 - 1e-12 { result == 0.0 }
  tested claim if result == 0.0 { similarity >= 1.0 - 1e-12 }

  if similarity <= 0.0 { return F64.infinity() }
  if similarity >= least_copy_similarity { return 0.0 }
  (-similarity.ln()).sqrt()
}

// Two items are the same if their similarity counts as 1, or is near that and just what each gets
// with itself.
pub spec fn are_same_by<T: Any, E>(similarity: fn(T, T) -> F64 fails E, a: T, b: T) -> Bool {
  similarity(a, b) returns value
    and (counts_as_one(value)
      or (0.99999 <= value < 1.0
        and (similarity(a, a) returns first and first == value)
        and (similarity(b, b) returns second and second == value)))
}

spec fn counts_as_one(similarity: F64) -> Bool {
  similarity <= 1.0 + similarity_slack and distance_for(similarity) == 0.0
}
