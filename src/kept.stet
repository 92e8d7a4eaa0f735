// Groups the items that are kept, once strays are set aside.
import ./diffusion { Accuracy, NotConverged }
import ./grouping { BadGroupCount, Clustering, cluster, cluster_by_pooling }
import ./partition { Partition, refines }
import ./region { links_among_stay_uncut }
import ./renaming { KeptClustering, in_whole_list, renamed_splits_are_sound }
import ./strays { Sifted }

// Its claims are on `spectral.cluster_kept`, where callers can rely on them.
pub fn cluster_kept(sifted: Sifted, count: Int, accuracy: Accuracy) -> KeptClustering
    fails BadGroupCount | NotConverged {
  found = cluster_kept_network(sifted, count, accuracy)
  renamed = in_whole_list(sifted, found)
  proof renamed_splits_are_sound(renamed, found, sifted, accuracy)
  renamed
}

// Losing a stray can break a piece in two. With too few groups for the kept items' pieces,
// `cluster` would pool any of them. So if there are enough for the whole network's pieces, pooling
// starts from those, which keeps them apart.
fn cluster_kept_network(sifted: Sifted, count: Int, accuracy: Accuracy) -> Clustering
    fails BadGroupCount | NotConverged {
  claim if succeeds and sifted.whole.pieces() returns whole_pieces {
    if count >= sifted.kept_set_count(whole_pieces.labels) {
      refines(result.labels, sifted.sets_of_kept(whole_pieces.labels))
    }
  }

  network = sifted.kept.network
  pieces = network.pieces()
  if count < pieces.count {
    starts = kept_by_whole_piece(sifted)
    if count >= starts.count { return cluster_by_pooling(network, pieces, starts, count) }
  }

  proof pieces_stay_within_whole_ones(sifted)
  cluster(network, count, accuracy)
}

// The kept items, in sets by the piece of the whole network that each is from.
pub fn kept_by_whole_piece(sifted: Sifted) -> Partition {
  claim sifted.kept.network.is_uncut_by(result.labels)
  claim if sifted.whole.pieces() returns pieces {
    result.count == sifted.kept_set_count(pieces.labels)
      and refines(result.labels, sifted.sets_of_kept(pieces.labels))
  }

  pieces = sifted.whole.pieces()
  keys = sifted.kept.members.map(item => pieces.labels[item])
  proof links_among_stay_uncut(sifted.whole.links, sifted.kept.members, pieces.labels, keys)
  Partition.by_key(keys)
}

// Each of the kept items' pieces lies within one of the whole network's.
proof fn pieces_stay_within_whole_ones(sifted: Sifted) {
  claim if sifted.whole.pieces() returns pieces {
    sifted.kept.network.is_uncut_by(sifted.sets_of_kept(pieces.labels))
  }

  if sifted.whole.pieces() returns pieces {
    sets = sifted.sets_of_kept(pieces.labels)
    links_among_stay_uncut(sifted.whole.links, sifted.kept.members, pieces.labels, sets)
  }
}
