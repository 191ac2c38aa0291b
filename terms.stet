// The terms that the claims about sets are written in. None of this is built.

part of cutrange

// The other terms are about stretches, so claims about ranges go through these two.
spec fn RangeBy.stretch(self) -> Stretch<T, O> { Stretch { lower: @lower, upper: @upper } }

spec fn stretches_of<T: Copy, O: Order<T>>(ranges: [RangeBy<T, O>]) -> [Stretch<T, O>] {
  ranges.map(range => range.stretch())
}

// What a set holds.

// Whether the place just above a cut is inside. Claims go by cuts and not by values, since a piece
// such as (1, 2) may hold no value. A value's place is the one just above the cut before it.
spec fn Stretch.covers(self, cut: Cut<T, O>) -> Bool {
  not cut.is_below(@lower) and cut.is_below(@upper)
}

spec fn any_covers<T: Copy, O: Order<T>>(stretches: [Stretch<T, O>], cut: Cut<T, O>) -> Bool {
  any stretch in stretches { stretch.covers(cut) }
}

spec fn RangeBy.covers(self, cut: Cut<T, O>) -> Bool { @stretch().covers(cut) }

spec fn RangeSetBy.covers(self, cut: Cut<T, O>) -> Bool { any_covers(@stored.items(), cut) }

// How pieces lie.

spec fn none_is_empty<T: Copy, O: Order<T>>(stretches: [Stretch<T, O>]) -> Bool {
  every stretch in stretches { stretch.lower.is_below(stretch.upper) }
}

// None is empty, and they ascend with a gap between any two.
spec fn are_pieces<T: Copy, O: Order<T>>(pieces: [Stretch<T, O>]) -> Bool {
  none_is_empty(pieces) and every later in 0..pieces.size {
    every earlier in 0..later { pieces[earlier].upper.is_below(pieces[later].lower) }
  }
}

spec fn Stretch.is_inside(self, range: RangeBy<T, O>) -> Bool {
  not @lower.is_below(range.lower) and not range.upper.is_below(@upper)
}

spec fn all_intersect<T: Copy, O: Order<T>>(
  pieces: [Stretch<T, O>],
  window: RangeBy<T, O>,
) -> Bool {
  every piece in pieces {
    piece.lower.is_below(window.upper) and window.lower.is_below(piece.upper)
  }
}

// Whether new pieces could replace those from `from` up to `to`, with a gap on each side.
spec fn fit_between<T: Copy, O: Order<T>>(
  pieces: [Stretch<T, O>],
  from: Int,
  to: Int,
  new: [Stretch<T, O>],
) -> Bool {
  are_pieces(new) and every piece in new {
    every at, other in pieces {
      (at >= from or other.upper.is_below(piece.lower))
        and (at < to or piece.upper.is_below(other.lower))
    }
  }
}

// Which of some tied ends is kept.

// Each of the piece's ends is that of the earliest stretch that has such an end at the same place.
spec fn has_earliest_ends<T: Copy, O: Order<T>>(
  piece: Stretch<T, O>,
  stretches: [Stretch<T, O>],
) -> Bool {
  (every at, stretch in stretches {
    if coincide(stretch.lower, piece.lower) {
      identical(stretch.lower, piece.lower)
        or any earlier in 0..at { coincide(stretches[earlier].lower, piece.lower) }
    }
  })
    and every at, stretch in stretches {
      if coincide(stretch.upper, piece.upper) {
        identical(stretch.upper, piece.upper)
          or any earlier in 0..at { coincide(stretches[earlier].upper, piece.upper) }
      }
    }
}

// Any end that's at the same place as the cut is that very cut, and not just one like it.
spec fn ties_go_to<T: Copy, O: Order<T>>(pieces: [Stretch<T, O>], cut: Cut<T, O>) -> Bool {
  every piece in pieces {
    (identical(piece.lower, cut) or not coincide(piece.lower, cut))
      and (identical(piece.upper, cut) or not coincide(piece.upper, cut))
  }
}

// The same, for each end of the first operand's pieces.
spec fn ties_go_to_ends_of<T: Copy, O: Order<T>>(
  pieces: [Stretch<T, O>],
  first: [Stretch<T, O>],
) -> Bool {
  every own in first {
    ties_go_to(pieces, own.lower) and ties_go_to(pieces, own.upper)
  }
}

// Whether an end is that very cut.
spec fn Stretch.has_end(self, cut: Cut<T, O>) -> Bool {
  identical(@lower, cut) or identical(@upper, cut)
}

spec fn any_has_end<T: Copy, O: Order<T>>(pieces: [Stretch<T, O>], cut: Cut<T, O>) -> Bool {
  any piece in pieces { piece.has_end(cut) }
}

// What `merge` is given, and what it makes of that.

// `given` is the first `count` stretches, each with its position, in any order. It may leave out
// those of the empty range.
spec fn are_numbered<T: Copy, O: Order<T>>(
  given: [Numbered<T, O>],
  stretches: [Stretch<T, O>],
  count: Int,
) -> Bool {
  require 0 <= count <= stretches.size

  (every each in given {
    0 <= each.position < count and identical(each.stretch, stretches[each.position])
  })
    and every at in 0..count {
      (stretches[at].lower is :above_all and stretches[at].upper is :below_all)
        or any each in given { each.position == at }
    }
}

// None is empty, and their positions ascend.
spec fn are_ready_to_merge<T: Copy, O: Order<T>>(given: [Numbered<T, O>]) -> Bool {
  (every each in given { each.stretch.lower.is_below(each.stretch.upper) })
    and every later in 0..given.size {
      every earlier in 0..later { given[earlier].position < given[later].position }
    }
}

// None is empty, and their lower cuts never descend.
spec fn are_sorted<T: Copy, O: Order<T>>(given: [Numbered<T, O>]) -> Bool {
  (every each in given { each.stretch.lower.is_below(each.stretch.upper) })
    and every later in 0..given.size {
      every earlier in 0..later {
        not given[later].stretch.lower.is_below(given[earlier].stretch.lower)
      }
    }
}

// Stretches whose lower cuts are tied are in the order that they were given in.
spec fn are_stable<T: Copy, O: Order<T>>(given: [Numbered<T, O>]) -> Bool {
  every later in 0..given.size {
    every earlier in 0..later {
      given[earlier].stretch.lower.is_below(given[later].stretch.lower)
        or given[earlier].position < given[later].position
    }
  }
}

// `has_earliest_ends` holds of each piece, for whichever list of stretches `given` was numbered
// from. A sort loses that list's order, but not the numbers.
spec fn all_have_earliest_ends<T: Copy, O: Order<T>>(
  pieces: [Stretch<T, O>],
  given: [Numbered<T, O>],
) -> Bool {
  every stretches: List<Stretch<T, O>> {
    if are_numbered(given, stretches, stretches.size) {
      every piece in pieces { has_earliest_ends(piece, stretches) }
    }
  }
}
