// Ranges with open, closed or unbounded ends, over any type that you can totally order.
//
// Each bounded end is a cut just before or just after a value, so a single point is a range like
// any other. Ranges are never changed: each operation returns a new one.

pub module

must not panic

part sets, searches, sweeps, terms, lemmas

import ./chunked { ChunkedList }
import ./cut { Cut }
import ./order
import ./pieces
import ./relation

pub trait Order<T> = order.Order<T>
pub type Natural = order.Natural
pub type Pieces<Piece> = pieces.Pieces<Piece>
pub type Relation = relation.Relation

// A range includes the value at a closed end, and leaves out the value at an open one.
pub type End<T> = closed(T) | open(T) | unbounded

// Why a range has no nearest value. At an open end, the nearest would be the one that's left out.
pub type ClampError = empty | open_lower_end | open_upper_end

ClampError is Shown {
  fn text(self) -> LogLine {
    match self {
      :empty => "can't clamp into an empty range"
      :open_lower_end => "clamping would land on the range's open lower end"
      :open_upper_end => "clamping would land on the range's open upper end"
    }
  }
}

// A range of values that are ordered by `<`.
pub type Range<T: Ordered + Copy> = RangeBy<T, Natural>

// A range of values that are ordered by O. Ranges in different orders can't be mixed up, since
// their types differ.
pub type RangeBy<T: Copy, O: Order<T>> { lower: Cut<T, O>, upper: Cut<T, O> }
  // There's only one empty range, so that `==` needs no case for it. Its cuts are the furthest
  // apart in the wrong order, so that most operations need no case for it either.
  claim @lower.is_below(@upper) or (@lower is :above_all and @upper is :below_all)

RangeBy is Equal

// The values between two ends. If the ends are in the wrong order, the range is empty.
pub fn RangeBy.new(take lower: End<T>, take upper: End<T>) -> RangeBy<T, O> {
  // These spell out `is_made_from`, and the last holds even if the order isn't total. If they go
  // through that term, some importers' own claims aren't proved (slow/release_own_claims.sh).
  claim if is_total<T, O>() {
    every value: T {
      result.contains(value)
        == (lower_admits<T, O>(old lower, value) and upper_admits<T, O>(old upper, value))
    }
  }

  claim if is_total<T, O>() {
    result.is_empty() == leave_no_room<T, O>(old lower, old upper)
  }

  claim result.is_empty() or identical(result.ends(), some((old lower, old upper)))

  lower_cut: Cut<T, O> = match take lower {
    :closed(value) => :before(value)
    :open(value) => :after(value)
    :unbounded => :below_all
  }

  upper_cut: Cut<T, O> = match take upper {
    :closed(value) => :after(value)
    :open(value) => :before(value)
    :unbounded => :above_all
  }

  between(lower_cut, upper_cut)
}

pub fn RangeBy.closed(take low: T, take high: T) -> RangeBy<T, O> {
  claim if is_total<T, O>() { is_made_from(result, :closed(old low), :closed(old high)) }

  RangeBy<T, O>.new(:closed(low), :closed(high))
}

pub fn RangeBy.open(take low: T, take high: T) -> RangeBy<T, O> {
  claim if is_total<T, O>() { is_made_from(result, :open(old low), :open(old high)) }

  RangeBy<T, O>.new(:open(low), :open(high))
}

// Includes low and leaves out high, so that one such range can start where another stops.
pub fn RangeBy.closed_open(take low: T, take high: T) -> RangeBy<T, O> {
  claim if is_total<T, O>() { is_made_from(result, :closed(old low), :open(old high)) }

  RangeBy<T, O>.new(:closed(low), :open(high))
}

pub fn RangeBy.open_closed(take low: T, take high: T) -> RangeBy<T, O> {
  claim if is_total<T, O>() { is_made_from(result, :open(old low), :closed(old high)) }

  RangeBy<T, O>.new(:open(low), :closed(high))
}

pub fn RangeBy.at_least(take low: T) -> RangeBy<T, O> {
  claim if is_total<T, O>() { is_made_from(result, :closed(old low), :unbounded) }

  RangeBy<T, O>.new(:closed(low), :unbounded)
}

pub fn RangeBy.greater_than(take low: T) -> RangeBy<T, O> {
  claim if is_total<T, O>() { is_made_from(result, :open(old low), :unbounded) }

  RangeBy<T, O>.new(:open(low), :unbounded)
}

pub fn RangeBy.at_most(take high: T) -> RangeBy<T, O> {
  claim if is_total<T, O>() { is_made_from(result, :unbounded, :closed(old high)) }

  RangeBy<T, O>.new(:unbounded, :closed(high))
}

pub fn RangeBy.less_than(take high: T) -> RangeBy<T, O> {
  claim if is_total<T, O>() { is_made_from(result, :unbounded, :open(old high)) }

  RangeBy<T, O>.new(:unbounded, :open(high))
}

pub fn RangeBy.point(take value: T) -> RangeBy<T, O> {
  claim if is_total<T, O>() { is_made_from(result, :closed(old value), :closed(old value)) }

  RangeBy<T, O>.new(:closed(value), :closed(value))
}

pub fn RangeBy.all() -> RangeBy<T, O> {
  claim if is_total<T, O>() { is_made_from(result, :unbounded, :unbounded) }

  RangeBy<T, O>.new(:unbounded, :unbounded)
}

pub fn RangeBy.empty() -> RangeBy<T, O> {
  claim result.is_empty() and every value: T { not result.contains(value) }

  RangeBy { lower: :above_all, upper: :below_all }
}

fn between<T: Copy, O: Order<T>>(take lower: Cut<T, O>, take upper: Cut<T, O>) -> RangeBy<T, O> {
  if lower.is_below(upper) { RangeBy { lower, upper } } else { RangeBy<T, O>.empty() }
}

// This goes by the cuts alone. So the open range from 1 to 2 isn't empty, though no Int is in it.
pub fn RangeBy.is_empty(self) -> Bool {
  claim result == not @lower.is_below(@upper)
  claim if result {
    every value: T { not @contains(value) }
  }

  @lower is :above_all
}

pub fn RangeBy.contains(self, value: T) -> Bool {
  not @lower.is_above_value(value) and @upper.is_above_value(value)
}

// Returns the lower end and the upper end. The empty range has none.
pub fn RangeBy.ends(self) -> (End<T>, End<T>)? {
  claim (result is none) == @is_empty()
  claim if result is some((lower, upper)) { identical(RangeBy<T, O>.new(lower, upper), self) }

  lower: End<T> = match @lower {
    :below_all => :unbounded
    :before(value) => :closed(value)
    :after(value) => :open(value)
    :above_all => return none
  }

  upper: End<T> = match @upper {
    :below_all => return none
    :before(value) => :open(value)
    :after(value) => :closed(value)
    :above_all => :unbounded
  }

  (lower, upper)
}

// The values that are in both ranges.
pub fn RangeBy.intersection(self, other: RangeBy<T, O>) -> RangeBy<T, O> {
  claim if is_total<T, O>() {
    every value: T {
      result.contains(value) == (@contains(value) and other.contains(value))
    }
  }

  claim if is_total<T, O>() { keeps_tied_ends(result, self) }

  between(@lower.max(other.lower), @upper.min(other.upper))
}

// Whether the intersection isn't empty. Unlike `intersection`, this copies no values.
pub fn RangeBy.intersects(self, other: RangeBy<T, O>) -> Bool {
  claim if is_total<T, O>() { result == not @intersection(other).is_empty() }

  @lower.is_below(other.upper) and other.lower.is_below(@upper)
}

// Whether no part of the other range is outside this one. Every range encloses the empty range.
pub fn RangeBy.encloses(self, other: RangeBy<T, O>) -> Bool {
  claim if is_total<T, O>() and result {
    every value: T { @contains(value) or not other.contains(value) }
  }

  claim if is_total<T, O>() { result == identical(other.intersection(self), other) }

  not other.lower.is_below(@lower) and not @upper.is_below(other.upper)
}

// The smallest range that encloses both, and so also covers any gap between them.
pub fn RangeBy.span(self, other: RangeBy<T, O>) -> RangeBy<T, O> {
  claim if is_total<T, O>() { result.encloses(self) and result.encloses(other) }
  claim if is_total<T, O>() {
    every outer: RangeBy<T, O> {
      if outer.encloses(self) and outer.encloses(other) { outer.encloses(result) }
    }
  }

  claim if is_total<T, O>() { keeps_tied_ends(result, self) }

  between(@lower.min(other.lower), @upper.max(other.upper))
}

// The values that are in this range and not in the other.
pub fn RangeBy.subtract(self, other: RangeBy<T, O>) -> Pieces<RangeBy<T, O>> {
  claim if is_total<T, O>() {
    every value: T {
      result.list().any(piece => piece.contains(value))
        == (@contains(value) and not other.contains(value))
    }
  }

  claim result.list().all(piece => not piece.is_empty())
  claim if is_total<T, O>() { (result is :nothing) == other.encloses(self) }

  // A range is only split where there's a gap.
  claim if is_total<T, O>() and result is :two(first, second) { first.upper.is_below(second.lower) }

  claim if is_total<T, O>() { result.list().all(piece => keeps_tied_ends(piece, self)) }

  if @is_empty() { return :nothing }
  if not @intersects(other) { return :one(self) }

  below = between(@lower, other.lower)
  above = between(other.upper, @upper)
  match (below.is_empty(), above.is_empty()) {
    (true, true) => :nothing
    (false, true) => :one(below)
    (true, false) => :one(above)
    (false, false) => :two(below, above)
  }
}

// Returns the value itself if it's in the range, and otherwise the value at the nearer end.
pub fn RangeBy.clamp(self, value: T) -> T fails ClampError {
  claim if is_total<T, O>() and succeeds { @contains(result) }
  claim if @contains(value) { succeeds and identical(result, value) }

  // The value is never moved past a member of the range.
  claim if is_total<T, O>() and succeeds {
    every member: T {
      if @contains(member) {
        not (O.is_before(value, result) and O.is_before(member, result))
          and not (O.is_before(result, value) and O.is_before(result, member))
      }
    }
  }

  // A value from outside lands on the nearer end's own value, even if the two ends are tied.
  claim if is_total<T, O>() and @lower is :before(low) and O.is_before(value, low) {
    succeeds and identical(result, low)
  }

  claim if is_total<T, O>() and @upper is :after(high) and O.is_before(high, value) {
    succeeds and identical(result, high)
  }

  claim (fails :empty) == @is_empty()
  claim (fails :open_lower_end) == (@lower is :after(low) and not O.is_before(low, value))
  claim if is_total<T, O>() {
    (fails :open_upper_end) == (@upper is :before(high) and not O.is_before(value, high))
  }

  if @is_empty() { fail :empty }

  if @lower.is_above_value(value) {
    :before(low) = @lower else fail :open_lower_end
    return low
  }

  if not @upper.is_above_value(value) {
    :after(high) = @upper else fail :open_upper_end
    return high
  }

  value
}

// Which of Allen's relations this range has to the other, or none if either is empty.
//
// Ranges meet if there's neither a gap nor an overlap between their cuts. So [1, 2) meets [2, 3],
// while [1, 2] overlaps it.
pub fn RangeBy.relation_to(self, other: RangeBy<T, O>) -> Relation? {
  claim (result is none) == (@is_empty() or other.is_empty())

  // The answer's definition holds, and no other relation's does.
  claim if is_total<T, O>() and result is some(found) {
    every candidate: Relation { holds(candidate, self, other) == (candidate == found) }
  }

  // No clash is missed, and none is made up.
  claim if is_total<T, O>() and result is some(found) {
    (found is :before | :meets | :met_by | :after) == @intersection(other).is_empty()
  }

  if @is_empty() or other.is_empty() { return none }

  if not other.lower.is_below(@upper) {
    return if @upper.is_below(other.lower) { :before } else { :meets }
  }

  if not @lower.is_below(other.upper) {
    return if other.upper.is_below(@lower) { :after } else { :met_by }
  }

  relation.of_intersecting(@lower.side_of(other.lower), @upper.side_of(other.upper))
}

// The same range in other terms, ordered by `<` whatever this one's order is. Each bounded end gets
// `f` of its value, and stays open or closed. If the new ends leave no room, the range is empty.
pub fn RangeBy.convert<T, O, U: Ordered + Copy, E>(self, f: fn(T) -> U fails E) -> Range<U>
    fails E {
  @convert_by<U, Natural>(f)
}

// The same, into the order P, as in `range.convert_by<Int, Descending>(n => -n)`.
pub fn RangeBy.convert_by<T, O, U: Copy, P: Order<U>, E>(
  self,
  f: fn(T) -> U fails E,
) -> RangeBy<U, P> fails E {
  claim if @is_empty() { succeeds and result.is_empty() }
  claim if succeeds and @ends() is some((lower, upper)) {
    identical(result, RangeBy<U, P>.new(converted(lower, f), converted(upper, f)))
  }

  between(@lower.convert(f), @upper.convert(f))
}

// Prints as [1, 5), (-inf, 5] or empty.
RangeBy<T: Shown + Copy, O: Order<T>> is Shown {
  fn text(self) -> Text {
    (lower, upper) = @ends() else return "empty"
    opening = match lower {
      :closed(value) => "[{value}"
      :open(value) => "({value}"
      :unbounded => "(-inf"
    }

    match upper {
      :closed(value) => "{opening}, {value}]"
      :open(value) => "{opening}, {value})"
      :unbounded => "{opening}, +inf)"
    }
  }
}

// The claims above are written in these terms.

// What an Order has to be. It isn't a claim on the trait, since every user would then have to prove
// it of their own order before they could release.
pub spec fn is_total<T, O: Order<T>>() -> Bool {
  every a: T {
    every c: T {
      if O.is_before(a, c) {
        not O.is_before(c, a) and every b: T { O.is_before(a, b) or O.is_before(b, c) }
      }
    }
  }
}

// What `new` claims of its result: it holds just the values between these ends, it's empty just
// when they leave no room, and otherwise it gives them back.
spec fn is_made_from<T: Copy, O: Order<T>>(
  range: RangeBy<T, O>,
  lower: End<T>,
  upper: End<T>,
) -> Bool {
  range.is_empty() == leave_no_room<T, O>(lower, upper)
    and (range.is_empty() or identical(range.ends(), some((lower, upper))))
    and every value: T {
      range.contains(value)
        == (lower_admits<T, O>(lower, value) and upper_admits<T, O>(upper, value))
    }
}

spec fn lower_admits<T: Copy, O: Order<T>>(lower: End<T>, value: T) -> Bool {
  match lower {
    :closed(limit) => not O.is_before(value, limit)
    :open(limit) => O.is_before(limit, value)
    :unbounded => true
  }
}

spec fn upper_admits<T: Copy, O: Order<T>>(upper: End<T>, value: T) -> Bool {
  match upper {
    :closed(limit) => not O.is_before(limit, value)
    :open(limit) => O.is_before(value, limit)
    :unbounded => true
  }
}

// Whether the ends are in the wrong order, or are at the same value and one of them leaves it out.
spec fn leave_no_room<T: Copy, O: Order<T>>(lower: End<T>, upper: End<T>) -> Bool {
  (:closed(low) | :open(low)) = lower else return false
  (:closed(high) | :open(high)) = upper else return false
  O.is_before(high, low)
    or (not O.is_before(low, high) and (lower is :open(_) or upper is :open(_)))
}

// Each end of the range that's tied with the first's is the first's own, and not just a value like
// it.
spec fn keeps_tied_ends<T: Copy, O: Order<T>>(range: RangeBy<T, O>, first: RangeBy<T, O>) -> Bool {
  (identical(range.lower, first.lower) or not coincide(range.lower, first.lower))
    and (identical(range.upper, first.upper) or not coincide(range.upper, first.upper))
}

spec fn converted<T: Copy, U: Copy, E>(end: End<T>, f: fn(T) -> U fails E) -> End<U> fails E {
  match end {
    :closed(value) => :closed(f(value))
    :open(value) => :open(f(value))
    :unbounded => :unbounded
  }
}

// Allen's definitions, with cuts as the endpoints.
spec fn holds<T: Copy, O: Order<T>>(
  candidate: Relation,
  a: RangeBy<T, O>,
  b: RangeBy<T, O>,
) -> Bool {
  match candidate {
    :before => a.upper.is_below(b.lower)
    :meets => coincide(a.upper, b.lower)
    :overlaps =>
      a.lower.is_below(b.lower) and b.lower.is_below(a.upper) and a.upper.is_below(b.upper)
    :starts => coincide(a.lower, b.lower) and a.upper.is_below(b.upper)
    :during => b.lower.is_below(a.lower) and a.upper.is_below(b.upper)
    :finishes => b.lower.is_below(a.lower) and coincide(a.upper, b.upper)
    :equals => coincide(a.lower, b.lower) and coincide(a.upper, b.upper)
    :finished_by => a.lower.is_below(b.lower) and coincide(a.upper, b.upper)
    :contains => a.lower.is_below(b.lower) and b.upper.is_below(a.upper)
    :started_by => coincide(a.lower, b.lower) and b.upper.is_below(a.upper)
    :overlapped_by =>
      b.lower.is_below(a.lower) and a.lower.is_below(b.upper) and b.upper.is_below(a.upper)
    :met_by => coincide(b.upper, a.lower)
    :after => b.upper.is_below(a.lower)
  }
}

spec fn coincide<T: Copy, O: Order<T>>(a: Cut<T, O>, b: Cut<T, O>) -> Bool {
  not a.is_below(b) and not b.is_below(a)
}
