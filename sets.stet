// The public calls on sets of ranges. They're a part of cutrange, since they work on a range's
// cuts.

part of cutrange

// A set of ranges whose values are ordered by `<`.
pub type RangeSet<T: Ordered + Copy> = RangeSetBy<T, Natural>

// A set of ranges whose values are ordered by O. It's made of pieces, which aren't empty, and
// ascend with a gap between neighbours.
pub type RangeSetBy<T: Copy, O: Order<T>> { stored: ChunkedList<Stretch<T, O>> }
  claim every pub method {
    if (old self).is_valid() { @is_valid() }
  }

// Whether the order is total, no piece is empty, and the pieces ascend with gaps between them.
//
// Each call that makes or changes a set claims this. As a claim on the type, or a `proved require`,
// it would have to be proved again by each importer's release, which can fail at their own types.
pub spec fn RangeSetBy.is_valid(self) -> Bool { is_total<T, O>() and are_pieces(@stored.items()) }

// The cuts of a range that isn't empty. Sets keep these in place of ranges, since Stet can't prove
// ChunkedList's claims for an item type whose own claim asks an Order, as RangeBy's does.
type Stretch<T: Copy, O: Order<T>> { lower: Cut<T, O>, upper: Cut<T, O> }

fn Stretch.range(take self) -> RangeBy<T, O> { between(@lower, @upper) }

// Why a seek has no value to land on.
pub type SeekError = no_piece | open_end

SeekError is Shown {
  fn text(self) -> LogLine {
    match self {
      :no_piece => "no piece of the set lies that way"
      :open_end => "seeking would land on a piece's open end"
    }
  }
}

// How the pieces are chunked depends on how the set came about, so the fields can't be compared.
RangeSetBy<T: Equal + Copy, O: Order<T>> is Equal {
  fn equals(self, other: Self) -> Bool {
    claim result == (@stored.items() == other.stored.items())

    if @piece_count() != other.piece_count() { return false }
    for at in 0..@piece_count() {
      if @stored.item(at) != other.stored.item(at) { return false }
    }

    true
  }
}

// Prints as {[9, 12), [13, 17)} or {}.
RangeSetBy<T: Shown + Copy, O: Order<T>> is Shown {
  fn text(self) -> Text { "\{{@pieces().map(piece => "{piece}").join(", ")}}" }
}

pub fn RangeSetBy.empty() -> RangeSetBy<T, O> {
  claim if is_total<T, O>() { result.is_valid() }
  claim result.is_empty()

  RangeSetBy { stored: ChunkedList.of(List<Stretch<T, O>>()) }
}

// The values that are in any of the ranges, which may come in any order. Ranges that overlap or
// meet become one piece. Of tied ends, the earliest range's is kept.
pub fn RangeSetBy.of(take ranges: List<RangeBy<T, O>>) -> RangeSetBy<T, O> {
  claim if is_total<T, O>() { result.is_valid() }
  claim if is_total<T, O>() {
    every cut: Cut<T, O> {
      result.covers(cut) == (old ranges).any(range => range.covers(cut))
    }
  }

  claim if is_total<T, O>() {
    every value: T {
      result.contains(value) == (old ranges).any(range => range.contains(value))
    }
  }

  claim if is_total<T, O>() {
    every piece in result.stored.items() { has_earliest_ends(piece, stretches_of(old ranges)) }
  }

  var given = List<Numbered<T, O>>()
  for position, range in take ranges {
    invariant are_ready_to_merge(given) and are_numbered(given, stretches_of(old ranges), position)

    if range.is_empty() { continue }
    RangeBy { lower, upper } = take range
    given.push(Numbered { stretch: Stretch { lower, upper }, position })
  }

  RangeSetBy { stored: ChunkedList.of(merge(given)) }
}

// A copy of the pieces, in ascending order.
pub fn RangeSetBy.pieces(self) -> List<RangeBy<T, O>> {
  claim result.size == @piece_count()
  claim if @is_valid() {
    every at, piece in result { identical(@stored.items()[at], piece.stretch()) }
  }

  claim if @is_valid() { result.all(piece => not piece.is_empty()) }
  claim if @is_valid() {
    every at in 1..result.size { result[at - 1].relation_to(result[at]) == :before }
  }

  var ranges = List<RangeBy<T, O>>()
  for at, piece in take @stored.list() {
    invariant ranges.size == at

    ranges.push(piece.range())
  }

  ranges
}

pub fn RangeSetBy.piece_count(self) -> Int { @stored.size() }

pub fn RangeSetBy.is_empty(self) -> Bool {
  claim if @is_valid() {
    result == every cut: Cut<T, O> { not @covers(cut) }
  }

  @piece_count() == 0
}

// The smallest range that encloses every piece. An empty set's is the empty range.
pub fn RangeSetBy.span(self) -> RangeBy<T, O> {
  claim if @is_valid() {
    every outer: RangeBy<T, O> {
      outer.encloses(result) == @stored.items().all(piece => piece.is_inside(outer))
    }
  }

  if @is_empty() { return RangeBy<T, O>.empty() }
  between(@stored.item(0).lower, @stored.item(@piece_count() - 1).upper)
}

pub fn RangeSetBy.contains(self, value: T) -> Bool {
  claim if @is_valid() { result == @covers(:before(value)) }
  claim if @pieces() returns pieces {
    if @is_valid() { result == pieces.any(piece => piece.contains(value)) }
  }

  at = @count_below_value(value)
  at < @piece_count() and not @stored.item(at).lower.is_above_value(value)
}

pub fn RangeSetBy.piece_containing(self, value: T) -> RangeBy<T, O>? {
  claim if @is_valid() { (result is none) == not @contains(value) }
  claim if @is_valid() and result is some(found) {
    found.contains(value) and @stored.items().any(piece => identical(piece, found.stretch()))
  }

  at = @count_below_value(value)
  if at == @piece_count() or @stored.item(at).lower.is_above_value(value) { return none }
  @stored.item(at).range()
}

// Whether any piece intersects the range.
pub fn RangeSetBy.intersects(self, range: RangeBy<T, O>) -> Bool {
  claim if @is_valid() {
    result == any cut: Cut<T, O> { range.covers(cut) and @covers(cut) }
  }

  at = @count_below(range.lower)
  prove if @is_valid() and at < @piece_count() and @stored.items()[at].lower.is_below(range.upper) {
    @covers(range.lower.max(@stored.items()[at].lower))
      and range.covers(range.lower.max(@stored.items()[at].lower))
  }

  at < @piece_count() and @stored.item(at).lower.is_below(range.upper)
}

// Whether no part of the range is outside the set. Every set encloses the empty range.
pub fn RangeSetBy.encloses(self, range: RangeBy<T, O>) -> Bool {
  claim if @is_valid() {
    result == every cut: Cut<T, O> { @covers(cut) or not range.covers(cut) }
  }

  if range.is_empty() { return true }
  at = @count_below(range.lower)
  prove range.covers(range.lower) or not @is_valid()
  if at == @piece_count() { return false }
  piece = @stored.item(at)
  prove if @is_valid() { not @covers(piece.upper) }
  not range.lower.is_below(piece.lower) and not piece.upper.is_below(range.upper)
}

// Returns the value itself if it's in the set, and otherwise the value at the next piece's lower
// end. It fails if that end is open, and doesn't go on to a later piece.
pub fn RangeSetBy.seek_forward(self, value: T) -> T fails SeekError {
  claim if @is_valid() and @contains(value) { succeeds and identical(result, value) }
  claim if @is_valid() {
    (fails :no_piece) == @stored.items().all(piece => not piece.upper.is_above_value(value))
  }

  // From outside the set, it's the next piece's lower end that decides.
  claim if @is_valid() {
    every at, next in @stored.items() {
      if next.lower.is_above_value(value)
          and (at == 0 or not @stored.items()[at - 1].upper.is_above_value(value)) {
        if next.lower is :before(low) {
          succeeds and identical(result, low)
        } else {
          fails :open_end
        }
      }
    }
  }

  // A scan that starts from the answer misses no member, and never goes back.
  claim if @is_valid() and succeeds {
    @contains(result) and not O.is_before(result, value) and every member: T {
      if @contains(member) {
        O.is_before(member, value) or not O.is_before(member, result)
      }
    }
  }

  at = @count_below_value(value)
  if at == @piece_count() { fail :no_piece }
  lower = @stored.item(at).lower
  if not lower.is_above_value(value) { return value }
  :before(low) = lower else fail :open_end
  low
}

// The mirror of `seek_forward`, which lands on the previous piece's upper end.
pub fn RangeSetBy.seek_backward(self, value: T) -> T fails SeekError {
  claim if @is_valid() and @contains(value) { succeeds and identical(result, value) }
  claim if @is_valid() {
    (fails :no_piece) == @stored.items().all(piece => piece.lower.is_above_value(value))
  }

  claim if @is_valid() {
    every at, previous in @stored.items() {
      if not previous.upper.is_above_value(value)
          and (at + 1 == @piece_count() or @stored.items()[at + 1].lower.is_above_value(value)) {
        if previous.upper is :after(high) {
          succeeds and identical(result, high)
        } else {
          fails :open_end
        }
      }
    }
  }

  claim if @is_valid() and succeeds {
    @contains(result) and not O.is_before(value, result) and every member: T {
      if @contains(member) {
        O.is_before(value, member) or not O.is_before(result, member)
      }
    }
  }

  started = @stored.partition_point(piece => not piece.lower.is_above_value(value))
  if started == 0 { fail :no_piece }
  upper = @stored.item(started - 1).upper
  if upper.is_above_value(value) { return value }
  :after(high) = upper else fail :open_end
  high
}

// The part of the window that the set covers. Of tied ends, the set's is kept.
pub fn RangeSetBy.covered_part(self, window: RangeBy<T, O>) -> RangeSetBy<T, O> {
  claim if @is_valid() { result.is_valid() }
  claim if @is_valid() {
    every cut: Cut<T, O> { result.covers(cut) == (window.covers(cut) and @covers(cut)) }
  }

  claim if @is_valid() {
    every value: T {
      result.contains(value) == (window.contains(value) and @contains(value))
    }
  }

  claim if @is_valid() { ties_go_to_ends_of(result.stored.items(), @stored.items()) }

  var pieces = @pieces_intersecting(window)
  prove if @is_valid() { ties_go_to_ends_of(pieces, @stored.items()) }
  prove if @is_valid() and pieces.size > 0 and pieces[0].lower.is_below(window.lower) {
    every own in @stored.items() {
      not coincide(own.lower, window.lower) and not coincide(own.upper, window.lower)
    }
  }

  prove if @is_valid()
      and pieces.size > 0
      and window.upper.is_below(pieces[pieces.size - 1].upper) {
    every own in @stored.items() {
      not coincide(own.lower, window.upper) and not coincide(own.upper, window.upper)
    }
  }

  if edit pieces.first() is some(first) and first.lower.is_below(window.lower) {
    first.lower = window.lower
  }

  if edit pieces.last() is some(last) and window.upper.is_below(last.upper) {
    last.upper = window.upper
  }

  RangeSetBy { stored: ChunkedList.of(pieces) }
}

// The part of the window that the set doesn't cover. Of tied ends, the window's is kept.
pub fn RangeSetBy.free_part(self, window: RangeBy<T, O>) -> RangeSetBy<T, O> {
  claim if @is_valid() { result.is_valid() }
  claim if @is_valid() {
    every cut: Cut<T, O> {
      result.covers(cut) == (window.covers(cut) and not @covers(cut))
    }
  }

  claim if @is_valid() {
    every value: T {
      result.contains(value) == (window.contains(value) and not @contains(value))
    }
  }

  claim if @is_valid() {
    ties_go_to(result.stored.items(), window.lower)
      and ties_go_to(result.stored.items(), window.upper)
  }

  RangeSetBy { stored: ChunkedList.of(gaps(@pieces_intersecting(window), window)) }
}

// Changes this set, and none of its copies. Of tied ends, this and `remove` keep the set's.
pub fn RangeSetBy.add(edit self, take range: RangeBy<T, O>) {
  claim if (old self).is_valid() {
    every cut: Cut<T, O> {
      @covers(cut) == ((old self).covers(cut) or (old range).covers(cut))
    }
  }

  claim if (old self).is_valid() {
    every value: T {
      @contains(value) == ((old self).contains(value) or (old range).contains(value))
    }
  }

  claim if (old self).is_valid() { ties_go_to_ends_of(@stored.items(), old @stored.items()) }

  if range.is_empty() { return }

  // These are the pieces that overlap or meet the range.
  from = @stored.partition_point(piece => piece.upper.is_below(range.lower))
  to = @stored.partition_point(piece => not range.upper.is_below(piece.lower))

  // The searches only cross if the order isn't total.
  if to < from { return }

  var lower = range.lower, upper = range.upper
  if from < to {
    if not lower.is_below(@stored.item(from).lower) { lower = @stored.item(from).lower }
    if not @stored.item(to - 1).upper.is_below(upper) { upper = @stored.item(to - 1).upper }
  }

  // The lemma needs the pieces as they were before `replace`, and what goes in.
  spec pieces = @stored.items()
  spec joined = [Stretch { lower, upper }]
  prove if @is_valid() {
    fit_between(pieces, from, to, joined) and ties_go_to_ends_of(joined, pieces)
  }

  @stored.replace(from, to, [Stretch { lower, upper }])
  proof replacing_keeps_the_rules(pieces, from, to, joined, @stored.items())
}

pub fn RangeSetBy.remove(edit self, take range: RangeBy<T, O>) {
  claim if (old self).is_valid() {
    every cut: Cut<T, O> {
      @covers(cut) == ((old self).covers(cut) and not (old range).covers(cut))
    }
  }

  claim if (old self).is_valid() {
    every value: T {
      @contains(value) == ((old self).contains(value) and not (old range).contains(value))
    }
  }

  claim if (old self).is_valid() { ties_go_to_ends_of(@stored.items(), old @stored.items()) }

  (from, to) = @intersecting(range)
  if from == to { return }

  var left = List<Stretch<T, O>>()
  (lower, upper) = (@stored.item(from).lower, @stored.item(to - 1).upper)
  if lower.is_below(range.lower) { left.push(Stretch { lower, upper: range.lower }) }
  if range.upper.is_below(upper) { left.push(Stretch { lower: range.upper, upper }) }

  // The lemma needs these as they were before `replace` changed the one and took the other.
  spec pieces = @stored.items()
  spec remnants = left
  prove if @is_valid() {
    fit_between(pieces, from, to, remnants) and ties_go_to_ends_of(remnants, pieces)
  }

  @stored.replace(from, to, left)
  proof replacing_keeps_the_rules(pieces, from, to, remnants, @stored.items())
}

// The values that aren't in the set.
pub fn RangeSetBy.complement(self) -> RangeSetBy<T, O> {
  claim if @is_valid() { result.is_valid() }
  claim if @is_valid() {
    every cut: Cut<T, O> {
      result.covers(cut) == (cut is not :above_all and not @covers(cut))
    }
  }

  claim if @is_valid() {
    every value: T { result.contains(value) == not @contains(value) }
  }

  RangeSetBy { stored: ChunkedList.of(invert(@stored.list())) }
}

// The values that are in either set. Of tied ends, this and the next two keep the first set's.
pub fn RangeSetBy.union(self, other: RangeSetBy<T, O>) -> RangeSetBy<T, O> {
  spec are_valid = @is_valid() and other.is_valid()

  claim if are_valid { result.is_valid() }
  claim if are_valid {
    every cut: Cut<T, O> { result.covers(cut) == (@covers(cut) or other.covers(cut)) }
  }

  claim if are_valid {
    every value: T {
      result.contains(value) == (@contains(value) or other.contains(value))
    }
  }

  claim if are_valid { ties_go_to_ends_of(result.stored.items(), @stored.items()) }

  RangeSetBy { stored: ChunkedList.of(unite(@stored.list(), other.stored.list())) }
}

// The values that are in both sets.
pub fn RangeSetBy.intersection(self, other: RangeSetBy<T, O>) -> RangeSetBy<T, O> {
  spec are_valid = @is_valid() and other.is_valid()

  claim if are_valid { result.is_valid() }
  claim if are_valid {
    every cut: Cut<T, O> { result.covers(cut) == (@covers(cut) and other.covers(cut)) }
  }

  claim if are_valid {
    every value: T {
      result.contains(value) == (@contains(value) and other.contains(value))
    }
  }

  claim if are_valid { ties_go_to_ends_of(result.stored.items(), @stored.items()) }

  RangeSetBy { stored: ChunkedList.of(without(@stored.list(), invert(other.stored.list()))) }
}

// The values that are in this set and not in the other.
pub fn RangeSetBy.difference(self, other: RangeSetBy<T, O>) -> RangeSetBy<T, O> {
  spec are_valid = @is_valid() and other.is_valid()

  claim if are_valid { result.is_valid() }
  claim if are_valid {
    every cut: Cut<T, O> {
      result.covers(cut) == (@covers(cut) and not other.covers(cut))
    }
  }

  claim if are_valid {
    every value: T {
      result.contains(value) == (@contains(value) and not other.contains(value))
    }
  }

  claim if are_valid { ties_go_to_ends_of(result.stored.items(), @stored.items()) }

  RangeSetBy { stored: ChunkedList.of(without(@stored.list(), other.stored.list())) }
}

// The set that the pieces make once each is converted, ordered by `<` whatever this set's order is.
// Unless `f` keeps the ends apart and in order, pieces may vanish, join or change places.
pub fn RangeSetBy.convert<T, O, U: Ordered + Copy, E>(self, f: fn(T) -> U fails E) -> RangeSet<U>
    fails E {
  claim if is_total<U, Natural>() and succeeds { result.is_valid() }

  @convert_by<U, Natural>(f)
}

// The same, into the order P, as in `set.convert_by<Int, Descending>(n => -n)`.
pub fn RangeSetBy.convert_by<T, O, U: Copy, P: Order<U>, E>(
  self,
  f: fn(T) -> U fails E,
) -> RangeSetBy<U, P> fails E {
  claim if is_total<U, P>() and succeeds { result.is_valid() }

  RangeSetBy<U, P>.of(@converted_pieces(f))
}

// This claim isn't on `convert_by`, since `stet add` proves that function's claims again, and there
// it can't prove one that calls `f`.
internal fn RangeSetBy.converted_pieces<T, O, U: Copy, P: Order<U>, E>(
  self,
  f: fn(T) -> U fails E,
) -> List<RangeBy<U, P>> fails E {
  claim if succeeds { result.size == @stored.items().size }
  claim if @is_valid() and succeeds {
    every at, piece in @stored.items() { identical(result[at], piece.range().convert_by<U, P>(f)) }
  }

  // Going through `pieces()` would make a copy, which a new end such as a Str couldn't borrow from.
  @stored.map(piece => between(piece.lower.convert(f), piece.upper.convert(f)))
}
