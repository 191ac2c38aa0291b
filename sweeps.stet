// The passes over plain lists of pieces that a set's operations are made of.
//
// They take their arguments, since a result could otherwise only live as long as those do, unless T
// had to be Owned. That would leave out sets of Str.

part of cutrange

// The pieces that any ranges make, if none is empty. Of tied ends, the earliest range's is kept.
fn merge<T: Copy, O: Order<T>>(take ranges: List<Stretch<T, O>>) -> List<Stretch<T, O>> {
  var given = List<Given<T, O>>()
  for position, range in take ranges { given.push(Given { range, position }) }

  // The sort is stable, so the earliest of tied lower ends comes first.
  given.sort_with((a, b) => a.range.lower.is_below(b.range.lower))
  merge_sorted(given)
}

// A range, and where it came among those that are merged.
type Given<T: Copy, O: Order<T>> { range: Stretch<T, O>, position: Int }

// Joins the ranges that overlap or meet. They have to be sorted by their lower cuts.
fn merge_sorted<T: Copy, O: Order<T>>(take given: List<Given<T, O>>) -> List<Stretch<T, O>> {
  var pieces = List<Stretch<T, O>>()
  if given.is_empty() { return pieces }

  // These are the ranges that supply the ends of the piece that's being built.
  var lowest = 0, highest = 0
  for at in 1..given.size {
    if given[highest].range.upper.is_below(given[at].range.lower) {
      pieces.push(Stretch { lower: given[lowest].range.lower, upper: given[highest].range.upper })
      lowest = at
      highest = at
    } else if given[at].takes_upper_end_from(given[highest]) {
      highest = at
    }
  }

  pieces.push(Stretch { lower: given[lowest].range.lower, upper: given[highest].range.upper })
  pieces
}

fn Given.takes_upper_end_from(self, other: Given<T, O>) -> Bool {
  match @range.upper.side_of(other.range.upper) {
    :below => false
    :level => @position < other.position
    :above => true
  }
}

// The sort finds the two ascending runs, and merges them in one pass.
fn unite<T: Copy, O: Order<T>>(
  take first: List<Stretch<T, O>>,
  take second: List<Stretch<T, O>>,
) -> List<Stretch<T, O>> {
  first.append(second)
  merge(first)
}

// What's left of the window without pieces that all intersect it.
fn gaps<T: Copy, O: Order<T>>(
  take pieces: List<Stretch<T, O>>,
  take window: RangeBy<T, O>,
) -> List<Stretch<T, O>> {
  var found = List<Stretch<T, O>>(), lower = window.lower
  for piece in pieces {
    if lower.is_below(piece.lower) { found.push(Stretch { lower, upper: piece.lower }) }
    lower = piece.upper
  }

  if lower.is_below(window.upper) { found.push(Stretch { lower, upper: window.upper }) }
  found
}

fn invert<T: Copy, O: Order<T>>(take pieces: List<Stretch<T, O>>) -> List<Stretch<T, O>> {
  gaps(pieces, RangeBy<T, O>.all())
}
