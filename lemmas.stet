// The lemmas that proofs about sets use. None of this is built.

part of cutrange

// `add` and `remove` replace a run of pieces. It's enough to check the new ones against the old.
proof fn replacing_keeps_the_rules<T: Copy, O: Order<T>>(
  pieces: [Stretch<T, O>],
  from: Int,
  to: Int,
  new: [Stretch<T, O>],
  after: [Stretch<T, O>],
) {
  require 0 <= from <= to <= pieces.size, identical(after, pieces[..from] + new + pieces[to..])
  claim if is_total<T, O>() and are_pieces(pieces) and fit_between(pieces, from, to, new) {
    are_pieces(after)
  }

  claim if is_total<T, O>() and are_pieces(pieces) and ties_go_to_ends_of(new, pieces) {
    ties_go_to_ends_of(after, pieces)
  }
}

// Ranges that already ascend with gaps become a set's pieces, one for one.
internal proof fn apart_ranges_are_the_pieces<T: Copy, O: Order<T>>(ranges: List<RangeBy<T, O>>) {
  spec given = stretches_of(ranges)

  claim if is_total<T, O>() and are_pieces(given) {
    if RangeSetBy<T, O>.of(ranges) returns set {
      set.stored.items().size == ranges.size
        and every at, piece in set.stored.items() { identical(piece, ranges[at].stretch()) }
    }
  }

  if is_total<T, O>() and are_pieces(given) {
    if RangeSetBy<T, O>.of(ranges) returns set {
      merging_pieces_keeps_them(given, set.stored.items(), ranges.size + 1)
    }
  }
}

// There's only one way to cover some cuts with pieces, so the first `count` are the given ones.
proof fn merging_pieces_keeps_them<T: Copy, O: Order<T>>(
  given: [Stretch<T, O>],
  pieces: [Stretch<T, O>],
  count: Int,
) {
  require is_total<T, O>(), are_pieces(given), are_pieces(pieces), count >= 0
  require every cut: Cut<T, O> { any_covers(pieces, cut) == any_covers(given, cut) }
  require every piece in pieces { has_earliest_ends(piece, given) }
  decreases count
  claim min(count, pieces.size) == min(count, given.size)
  claim every at in 0..min(count, pieces.size) { identical(pieces[at], given[at]) }

  if count > 0 {
    at = count - 1
    merging_pieces_keeps_them(given, pieces, at)
    prove if at < given.size {
      given[at].covers(given[at].lower)
        and any_covers(pieces, given[at].lower)
        and not any_covers(pieces, given[at].upper)
    }

    prove if at < pieces.size {
      any_covers(pieces, pieces[at].lower) and not any_covers(pieces, pieces[at].upper)
    }

    // So neither list runs out first, and their next items lie at the same place.
    prove (at < given.size) == (at < pieces.size)
    prove if at < pieces.size { coincide(pieces[at].lower, given[at].lower) }
    prove if at < pieces.size { coincide(pieces[at].upper, given[at].upper) }
  }
}
