// The terms that the claims about sets are written in. None of this is built.

part of cutrange

// The other terms are about stretches, so claims about ranges go through these two.
spec fn RangeBy.stretch(self) -> Stretch<T, O> { Stretch { lower: @lower, upper: @upper } }

spec fn stretches_of<T: Copy, O: Order<T>>(ranges: [RangeBy<T, O>]) -> [Stretch<T, O>] {
  ranges.map(range => range.stretch())
}

// Whether the place just above a cut is inside. Claims go by cuts and not by values, since a piece
// such as (1, 2) may hold no value. A value's place is the one just above the cut before it.
spec fn Stretch.covers(self, cut: Cut<T, O>) -> Bool {
  not cut.is_below(@lower) and cut.is_below(@upper)
}

spec fn RangeBy.covers(self, cut: Cut<T, O>) -> Bool { @stretch().covers(cut) }

spec fn any_covers<T: Copy, O: Order<T>>(stretches: [Stretch<T, O>], cut: Cut<T, O>) -> Bool {
  any stretch in stretches { stretch.covers(cut) }
}

spec fn none_is_empty<T: Copy, O: Order<T>>(stretches: [Stretch<T, O>]) -> Bool {
  every stretch in stretches { stretch.lower.is_below(stretch.upper) }
}

// None is empty, and they ascend with a gap between any two.
spec fn are_pieces<T: Copy, O: Order<T>>(pieces: [Stretch<T, O>]) -> Bool {
  none_is_empty(pieces) and every later in 0..pieces.size {
    every earlier in 0..later { pieces[earlier].upper.is_below(pieces[later].lower) }
  }
}

spec fn are_sorted<T: Copy, O: Order<T>>(given: [Given<T, O>]) -> Bool {
  (every each in given { each.range.lower.is_below(each.range.upper) })
    and every later in 0..given.size {
      every earlier in 0..later {
        not given[later].range.lower.is_below(given[earlier].range.lower)
      }
    }
}

spec fn all_intersect<T: Copy, O: Order<T>>(
  pieces: [Stretch<T, O>],
  window: RangeBy<T, O>,
) -> Bool {
  every piece in pieces {
    piece.lower.is_below(window.upper) and window.lower.is_below(piece.upper)
  }
}

// Ranges whose lower cuts are tied are in the order that they were given in.
spec fn are_stable<T: Copy, O: Order<T>>(given: [Given<T, O>]) -> Bool {
  every later in 0..given.size {
    every earlier in 0..later {
      given[earlier].range.lower.is_below(given[later].range.lower)
        or given[earlier].position < given[later].position
    }
  }
}

// Whether the cut is the lower end of the earliest range that starts there.
spec fn gives_lower<T: Copy, O: Order<T>>(given: [Given<T, O>], cut: Cut<T, O>) -> Bool {
  any source in given {
    identical(source.range.lower, cut) and every other in given {
      source.position <= other.position or not coincide(other.range.lower, cut)
    }
  }
}

// The same, for upper ends.
spec fn gives_upper<T: Copy, O: Order<T>>(given: [Given<T, O>], cut: Cut<T, O>) -> Bool {
  any source in given {
    identical(source.range.upper, cut) and every other in given {
      source.position <= other.position or not coincide(other.range.upper, cut)
    }
  }
}

// Each end is that of the earliest range that has such an end at the same cut.
spec fn has_earliest_ends<T: Copy, O: Order<T>>(
  piece: Stretch<T, O>,
  ranges: [Stretch<T, O>],
) -> Bool {
  (every at, range in ranges {
    if coincide(range.lower, piece.lower) {
      identical(range.lower, piece.lower)
        or any earlier in 0..at { coincide(ranges[earlier].lower, piece.lower) }
    }
  })
    and every at, range in ranges {
      if coincide(range.upper, piece.upper) {
        identical(range.upper, piece.upper)
          or any earlier in 0..at { coincide(ranges[earlier].upper, piece.upper) }
      }
    }
}

// Any end that's at the same place as the cut is that very cut, and not just one like it.
spec fn ties_go_to<T: Copy, O: Order<T>>(pieces: [Stretch<T, O>], cut: Cut<T, O>) -> Bool {
  every piece in pieces {
    (identical(piece.lower, cut) or not coincide(piece.lower, cut))
      and (identical(piece.upper, cut) or not coincide(piece.upper, cut))
  }
}

spec fn ties_go_to_ends_of<T: Copy, O: Order<T>>(
  pieces: [Stretch<T, O>],
  first: [Stretch<T, O>],
) -> Bool {
  every own in first {
    ties_go_to(pieces, own.lower) and ties_go_to(pieces, own.upper)
  }
}

spec fn Stretch.has_end(self, cut: Cut<T, O>) -> Bool {
  identical(@lower, cut) or identical(@upper, cut)
}

spec fn any_has_end<T: Copy, O: Order<T>>(pieces: [Stretch<T, O>], cut: Cut<T, O>) -> Bool {
  any piece in pieces { piece.has_end(cut) }
}

spec fn RangeSetBy.covers(self, cut: Cut<T, O>) -> Bool { any_covers(@stored.items(), cut) }

spec fn Stretch.is_inside(self, range: RangeBy<T, O>) -> Bool {
  not @lower.is_below(range.lower) and not range.upper.is_below(@upper)
}

// If any ranges start at the same place as the cut, it's the earliest one's own.
spec fn is_earliest_lower<T: Copy, O: Order<T>>(ranges: [RangeBy<T, O>], cut: Cut<T, O>) -> Bool {
  every at, range in ranges {
    if coincide(range.lower, cut) {
      identical(range.lower, cut) or any earlier in 0..at { coincide(ranges[earlier].lower, cut) }
    }
  }
}

// The same, for upper ends.
spec fn is_earliest_upper<T: Copy, O: Order<T>>(ranges: [RangeBy<T, O>], cut: Cut<T, O>) -> Bool {
  every at, range in ranges {
    if coincide(range.upper, cut) {
      identical(range.upper, cut) or any earlier in 0..at { coincide(ranges[earlier].upper, cut) }
    }
  }
}

// Whether new pieces could replace those from `from` up to `to`, with a gap on each side.
spec fn fit_between<T: Copy, O: Order<T>>(
  pieces: [Stretch<T, O>],
  from: Int,
  to: Int,
  new: [Stretch<T, O>],
) -> Bool {
  are_pieces(new) and every piece in new {
    every at, other in pieces {
      (at >= from or other.upper.is_below(piece.lower))
        and (at < to or piece.upper.is_below(other.lower))
    }
  }
}
