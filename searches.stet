// The binary searches that find a set's pieces near a range or a value.

part of cutrange

fn RangeSetBy.pieces_intersecting(self, window: RangeBy<T, O>) -> List<Stretch<T, O>> {
  claim if @is_valid() { are_pieces(result) and all_intersect(result, window) }
  claim if @is_valid() {
    every cut: Cut<T, O> {
      if window.covers(cut) { any_covers(result, cut) == @covers(cut) }
    }
  }

  claim every piece in result {
    any own in @stored.items() { identical(piece, own) }
  }

  var pieces = List<Stretch<T, O>>()
  (from, to) = @intersecting(window)
  for at in from..to {
    invariant identical(pieces, @stored.items()[from..at])

    pieces.push(@stored.item(at))
  }

  pieces
}

// The pieces that intersect the range are from the first index up to but not including the second.
fn RangeSetBy.intersecting(self, range: RangeBy<T, O>) -> (Int, Int) {
  claim 0 <= result.0 <= result.1 <= @piece_count()
  claim if @is_valid() {
    every at, piece in @stored.items() {
      (result.0 <= at < result.1)
        == (range.lower.is_below(piece.upper) and piece.lower.is_below(range.upper))
    }
  }

  from = @count_below(range.lower)
  to = @stored.partition_point(piece => piece.lower.is_below(range.upper))

  // The searches cross if the range is empty, or if the order isn't total.
  (from, max(from, to))
}

// How many pieces are wholly below the cut. That includes one that ends at it.
fn RangeSetBy.count_below(self, cut: Cut<T, O>) -> Int {
  claim 0 <= result <= @piece_count()

  @stored.partition_point(piece => not cut.is_below(piece.upper))
}

// How many pieces are wholly below the value.
fn RangeSetBy.count_below_value(self, value: T) -> Int {
  claim 0 <= result <= @piece_count()

  @stored.partition_point(piece => not piece.upper.is_above_value(value))
}
