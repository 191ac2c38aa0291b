// The passes over plain lists of pieces that a set's operations are made of.
//
// They take their arguments, since a result could otherwise only live as long as those do, unless T
// had to be Owned. That would leave out sets of Str.

part of cutrange

// A stretch, and where it came among those that are merged. Of tied ends, the earliest is kept.
type Numbered<T: Copy, O: Order<T>> { stretch: Stretch<T, O>, position: Int }

// The pieces that any stretches make, if none is empty and their positions ascend.
fn merge<T: Copy, O: Order<T>>(take given: List<Numbered<T, O>>) -> List<Stretch<T, O>> {
  spec is_input_sound = is_total<T, O>() and are_ready_to_merge(old given)

  claim if is_input_sound {
    are_pieces(result) and every cut: Cut<T, O> {
      any_covers(result, cut) == any each in old given { each.stretch.covers(cut) }
    }
  }

  claim if is_input_sound { all_have_earliest_ends(result, old given) }

  // The sort is stable, so the earliest of tied lower ends comes first.
  given.sort_with((a, b) => a.stretch.lower.is_below(b.stretch.lower))
  merge_sorted(given)
}

// Joins the stretches that overlap or meet. They have to be sorted by their lower cuts.
fn merge_sorted<T: Copy, O: Order<T>>(take given: List<Numbered<T, O>>) -> List<Stretch<T, O>> {
  spec is_input_sound = is_total<T, O>() and are_sorted(old given)

  claim if is_input_sound {
    are_pieces(result) and every cut: Cut<T, O> {
      any_covers(result, cut) == any each in old given { each.stretch.covers(cut) }
    }
  }

  claim if is_input_sound and are_stable(old given) { all_have_earliest_ends(result, old given) }

  var pieces = List<Stretch<T, O>>()
  if given.is_empty() { return pieces }

  // These are the stretches that supply the ends of the piece that's being built.
  var lowest = 0, highest = 0
  for at in 1..given.size {
    spec lower = given[lowest].stretch.lower
    spec upper = given[highest].stretch.upper

    invariant 0 <= lowest <= highest < at
    invariant if is_input_sound { are_pieces(pieces) and lower.is_below(upper) }
    invariant if is_input_sound {
      every piece in pieces { piece.upper.is_below(lower) }
    }

    invariant if is_input_sound {
      every cut: Cut<T, O> {
        (any_covers(pieces, cut) or Stretch { lower, upper }.covers(cut))
          == any done in 0..at { given[done].stretch.covers(cut) }
      }
    }

    invariant if is_input_sound and are_stable(given) { all_have_earliest_ends(pieces, given) }
    invariant if is_input_sound {
      every done in 0..lowest { given[done].stretch.lower.is_below(lower) }
    }

    invariant if is_input_sound {
      every done in 0..at {
        given[done].stretch.upper.is_below(upper)
          or (coincide(given[done].stretch.upper, upper)
            and given[highest].position <= given[done].position)
      }
    }

    if given[highest].stretch.upper.is_below(given[at].stretch.lower) {
      pieces.push(Stretch {
        lower: given[lowest].stretch.lower,
        upper: given[highest].stretch.upper,
      })

      lowest = at
      highest = at
    } else if given[at].takes_upper_end_from(given[highest]) {
      highest = at
    }
  }

  pieces.push(Stretch { lower: given[lowest].stretch.lower, upper: given[highest].stretch.upper })
  pieces
}

fn Numbered.takes_upper_end_from(self, other: Numbered<T, O>) -> Bool {
  match @stretch.upper.side_of(other.stretch.upper) {
    :below => false
    :level => @position < other.position
    :above => true
  }
}

// What's in either list of pieces. The sort finds the two ascending runs, and merges them in one
// pass.
fn unite<T: Copy, O: Order<T>>(
  take first: List<Stretch<T, O>>,
  take second: List<Stretch<T, O>>,
) -> List<Stretch<T, O>> {
  spec is_input_sound = is_total<T, O>() and are_pieces(old first) and are_pieces(old second)

  claim if is_input_sound {
    are_pieces(result) and every cut: Cut<T, O> {
      any_covers(result, cut) == (any_covers(old first, cut) or any_covers(old second, cut))
    }
  }

  claim if is_input_sound { ties_go_to_ends_of(result, old first) }

  first.append(second)
  spec both = first  // The proof needs this after the loop has taken it.
  var given = List<Numbered<T, O>>()
  for position, stretch in take first {
    invariant if is_input_sound {
      are_ready_to_merge(given) and are_numbered(given, both, position)
    }

    given.push(Numbered { stretch, position })
  }

  pieces = merge(given)
  prove every at, own in old first { identical(both[at], own) }
  prove if is_input_sound {
    every piece in pieces { has_earliest_ends(piece, both) }
  }

  // Each of the first's pieces is inside a new one, so its ends can only tie with ends of their own
  // kind. It wins those ties, since it came earlier than any of the second's.
  prove if is_input_sound {
    every own in old first {
      any piece in pieces {
        not own.lower.is_below(piece.lower) and not piece.upper.is_below(own.upper)
      }
    }
  } by {
    prove every piece in pieces { not any_covers(pieces, piece.upper) }
    prove every own in old first { any_covers(pieces, own.lower) }
  }

  prove if is_input_sound {
    every own in old first {
      every piece in pieces {
        not coincide(own.lower, piece.upper) and not coincide(own.upper, piece.lower)
      }
    }
  }

  prove if is_input_sound {
    every own in old first {
      every piece in pieces {
        identical(own.lower, piece.lower) or not coincide(own.lower, piece.lower)
      }
    }
  }

  prove if is_input_sound {
    every own in old first {
      every piece in pieces {
        identical(own.upper, piece.upper) or not coincide(own.upper, piece.upper)
      }
    }
  }

  pieces
}

// What's left of the window without pieces that all intersect it.
fn gaps<T: Copy, O: Order<T>>(
  take pieces: List<Stretch<T, O>>,
  take window: RangeBy<T, O>,
) -> List<Stretch<T, O>> {
  spec is_input_sound =
    is_total<T, O>() and are_pieces(old pieces) and all_intersect(old pieces, old window)

  claim if is_input_sound {
    are_pieces(result) and every cut: Cut<T, O> {
      any_covers(result, cut) == ((old window).covers(cut) and not any_covers(old pieces, cut))
    }
  }

  claim if is_input_sound {
    ties_go_to(result, (old window).lower) and ties_go_to(result, (old window).upper)
  }

  claim if is_input_sound {
    every cut: Cut<T, O> {
      if (old window).lower.is_below(cut) and cut.is_below((old window).upper) {
        any_has_end(result, cut) == any_has_end(old pieces, cut)
      }
    }
  }

  var found = List<Stretch<T, O>>(), lower = window.lower
  for at, piece in pieces {
    invariant identical(lower, if at == 0 { (old window).lower } else { pieces[at - 1].upper })
    invariant if is_input_sound {
      are_pieces(found) and every gap in found { gap.upper.is_below(lower) }
    }

    invariant if is_input_sound {
      every cut: Cut<T, O> {
        any_covers(found, cut)
          == (cut.is_below(lower) and (old window).covers(cut) and not any_covers(pieces, cut))
      }
    }

    invariant if is_input_sound {
      every cut: Cut<T, O> {
        if (old window).lower.is_below(cut) and cut.is_below((old window).upper) {
          (any_has_end(found, cut) or identical(cut, lower))
            == any done in 0..at { pieces[done].has_end(cut) }
        }
      }
    }

    if lower.is_below(piece.lower) { found.push(Stretch { lower, upper: piece.lower }) }
    lower = piece.upper
  }

  if lower.is_below(window.upper) { found.push(Stretch { lower, upper: window.upper }) }
  found
}

// What's outside the pieces. It has the same bounded ends as they do.
fn invert<T: Copy, O: Order<T>>(take pieces: List<Stretch<T, O>>) -> List<Stretch<T, O>> {
  spec is_input_sound = is_total<T, O>() and are_pieces(old pieces)

  claim if is_input_sound {
    are_pieces(result) and every cut: Cut<T, O> {
      any_covers(result, cut) == (cut is not :above_all and not any_covers(old pieces, cut))
    }
  }

  claim if is_input_sound {
    every cut: Cut<T, O> {
      cut is :below_all | :above_all or any_has_end(result, cut) == any_has_end(old pieces, cut)
    }
  }

  gaps(pieces, RangeBy<T, O>.all())
}

// What's in the first pieces and not in the second. Of tied ends, the first's are kept.
fn without<T: Copy, O: Order<T>>(
  take first: List<Stretch<T, O>>,
  take second: List<Stretch<T, O>>,
) -> List<Stretch<T, O>> {
  spec is_input_sound = is_total<T, O>() and are_pieces(old first) and are_pieces(old second)

  claim if is_input_sound {
    are_pieces(result) and every cut: Cut<T, O> {
      any_covers(result, cut) == (any_covers(old first, cut) and not any_covers(old second, cut))
    }
  }

  claim if is_input_sound { ties_go_to_ends_of(result, old first) }

  unwanted = unite(invert(first), second)
  spec unwanted_copy = unwanted  // The steps below need this after `invert` has taken it.
  pieces = invert(unwanted)
  prove if is_input_sound {
    every piece in old first {
      any_has_end(old first, piece.lower) and any_has_end(old first, piece.upper)
    }
  }

  prove if is_input_sound {
    every cut: Cut<T, O> {
      if any_has_end(old first, cut) { ties_go_to(unwanted_copy, cut) }
    }
  }

  prove if is_input_sound {
    every piece in pieces {
      any_has_end(pieces, piece.lower) and any_has_end(pieces, piece.upper)
    }
  }

  prove if is_input_sound {
    every cut: Cut<T, O> {
      if ties_go_to(unwanted_copy, cut) { ties_go_to(pieces, cut) }
    }
  }

  pieces
}
