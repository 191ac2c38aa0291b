// The lemmas that proofs about sets use. None of this is built.

part of cutrange

// `add` and `remove` replace a run of pieces. It's enough to check the new ones against the old.
proof fn replacing_keeps_the_rules<T: Copy, O: Order<T>>(
  pieces: [Stretch<T, O>],
  from: Int,
  to: Int,
  new: [Stretch<T, O>],
  after: [Stretch<T, O>],
) {
  require 0 <= from <= to <= pieces.size, identical(after, pieces[..from] + new + pieces[to..])
  claim if is_total<T, O>() and are_pieces(pieces) and fit_between(pieces, from, to, new) {
    are_pieces(after)
  }

  claim if is_total<T, O>() and are_pieces(pieces) and ties_go_to_ends_of(new, pieces) {
    ties_go_to_ends_of(after, pieces)
  }
}

// Ranges that already ascend with gaps become a set's pieces, one for one.
internal proof fn apart_ranges_are_the_pieces<T: Copy, O: Order<T>>(ranges: List<RangeBy<T, O>>) {
  claim if is_total<T, O>() and are_pieces(stretches_of(ranges)) {
    if RangeSetBy<T, O>.of(ranges) returns set {
      identical(set.stored.items(), stretches_of(ranges))
    }
  }

  if is_total<T, O>() and are_pieces(stretches_of(ranges)) {
    if RangeSetBy<T, O>.of(ranges) returns set {
      apart_ranges_stay(ranges, set.stored.items(), ranges.size + 1)
    }
  }
}

// There's only one way to cover some cuts with pieces, so the first `count` are the ranges' own.
proof fn apart_ranges_stay<T: Copy, O: Order<T>>(
  ranges: [RangeBy<T, O>],
  pieces: [Stretch<T, O>],
  count: Int,
) {
  require is_total<T, O>(), are_pieces(stretches_of(ranges)), are_pieces(pieces), count >= 0
  require every cut: Cut<T, O> {
    any_covers(pieces, cut) == any range in ranges { range.covers(cut) }
  }

  require every piece in pieces { has_earliest_ends(piece, stretches_of(ranges)) }

  decreases count
  claim min(count, pieces.size) == min(count, ranges.size)
  claim every at in 0..min(count, pieces.size) { identical(pieces[at], ranges[at].stretch()) }

  if count > 0 {
    at = count - 1
    apart_ranges_stay(ranges, pieces, at)
    prove if at < ranges.size {
      ranges[at].covers(ranges[at].lower)
        and any_covers(pieces, ranges[at].lower)
        and not any_covers(pieces, ranges[at].upper)
    }

    prove if at < pieces.size {
      any_covers(pieces, pieces[at].lower) and not any_covers(pieces, pieces[at].upper)
    }

    prove (at < ranges.size) == (at < pieces.size)
    prove if at < pieces.size { coincide(pieces[at].lower, ranges[at].lower) }
    prove if at < pieces.size { coincide(pieces[at].upper, ranges[at].upper) }
  }
}
