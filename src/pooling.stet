// Chooses which pieces share a group, when there aren't enough groups for one each.
//
// The pieces start out pooled, in groups that have to stay apart. Then they leave for groups of
// their own, largest first, until there are enough.
import ./partition { Partition, refines, uses_labels }

// Each set in `starts` is one of the groups that the pieces start in.
pub fn group_of_each_item(pieces: Partition, starts: Partition, count: Size) -> List<Size> {
  proved require refines(pieces.labels, starts.labels) and starts.count <= count <= pieces.count

  claim uses_labels(result, count)
  claim refines(pieces.labels, result) and refines(result, starts.labels)

  start_of = pieces.sets().map(piece => starts.labels[piece[0]])
  prove every item, piece in pieces.labels { start_of[piece] == starts.labels[item] }
  group_of = group_of_each_piece(pieces.largest_first(), start_of, starts.count, count)
  pieces.labels.map(piece => group_of[piece])
}

// `order` has the pieces in the order of their turns to leave, and `start_of` has the group that
// each starts in. The last in each group is alone by its turn, so it stays.
fn group_of_each_piece(
  order: [Size],
  start_of: [Size],
  start_count: Size,
  count: Size,
) -> List<Size> {
  proved require uses_labels(order, start_of.size) and order.all_distinct(piece => piece)
  proved require uses_labels(start_of, start_count) and start_count <= count <= start_of.size

  claim uses_labels(result, count) and refines(result, start_of)

  var last_in = List<Size>.filled(start_count, 0)
  for at, piece in order {
    invariant last_in.size == start_count and every done in order[..at] {
      last_in[start_of[done]] < start_of.size
        and start_of[last_in[start_of[done]]] == start_of[done]
    }

    last_in[start_of[piece]] = piece
  }

  var group_of = copy start_of, group_count = start_count
  for at, piece in order {
    invariant uses_labels(group_of, group_count) and refines(group_of, start_of)
    invariant every start, last in last_in { last < group_of.size and group_of[last] == start }
    invariant every later in order[at..] { group_of[later] == start_of[later] }
    invariant if group_count < count {
      every done in order[..at] {
        done == last_in[start_of[done]] or group_of[done] >= start_count
      }
    }

    invariant every a, group in group_of {
      every b, other in group_of {
        if group == other and group >= start_count { a == b }
      }
    }

    if group_count < count and last_in[start_of[piece]] != piece {
      group_of[piece] = group_count
      group_count += 1
    }
  }

  // Otherwise every piece would be alone, and there are at least `count` of them.
  prove group_count == count by {
    if group_count < count {
      pigeonhole_in_range(group_of, group => group, 0, group_count)
    }
  }

  group_of
}
