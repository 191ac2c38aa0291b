// This file is only here for its proofs. It has no "pub module" line, so the package's users can't
// import it.

import time { Date }
import ./cutrange {
  End, Natural, Order, Range, RangeBy, RangeSet, RangeSetBy, apart_ranges_are_the_pieces, is_total,
}

// A generic function is usually proved just for the types that it's called with. But this one is
// public and has no claim, so all that it calls has to be proved for any type and any order.
pub fn call_everything<T: Copy, O: Order<T>>(
  lower: End<T>,
  upper: End<T>,
  other: RangeBy<T, O>,
  value: T,
  low: T,
  high: T,
) {
  _ = RangeBy<T, O>.closed(low, high)
  _ = RangeBy<T, O>.open(low, high)
  _ = RangeBy<T, O>.closed_open(low, high)
  _ = RangeBy<T, O>.open_closed(low, high)
  _ = RangeBy<T, O>.at_least(low)
  _ = RangeBy<T, O>.greater_than(low)
  _ = RangeBy<T, O>.at_most(high)
  _ = RangeBy<T, O>.less_than(high)
  _ = RangeBy<T, O>.point(value)
  _ = RangeBy<T, O>.all()
  _ = RangeBy<T, O>.empty()

  range = RangeBy<T, O>.new(lower, upper)
  _ = range.is_empty()
  _ = range.contains(value)
  _ = range.ends()
  _ = range.intersection(other)
  _ = range.intersects(other)
  _ = range.encloses(other)
  _ = range.span(other)
  _ = range.subtract(other)
  _ = range.clamp(value)
  _ = range.relation_to(other)
  _ = swapping_gives_the_converse(range, other)
}

// The same, for sets.
pub fn call_everything_on_sets<T: Copy, O: Order<T>>(
  ranges: List<RangeBy<T, O>>,
  other: RangeSetBy<T, O>,
  range: RangeBy<T, O>,
  value: T,
) {
  every_call_ends(ranges, other, range, value)
  _ = parts_make_up_the_window(other, range)
}

// Nothing here supposes that the order is total.
fn every_call_ends<T: Copy, O: Order<T>>(
  ranges: List<RangeBy<T, O>>,
  other: RangeSetBy<T, O>,
  range: RangeBy<T, O>,
  value: T,
) {
  claim terminates

  _ = RangeSetBy<T, O>.empty()
  var set = RangeSetBy<T, O>.of(ranges)
  set.add(range)
  set.remove(range)
  _ = set.pieces()
  _ = set.piece_count()
  _ = set.is_empty()
  _ = set.span()
  _ = set.contains(value)
  _ = set.piece_containing(value)
  _ = set.intersects(range)
  _ = set.encloses(range)
  _ = set.seek_forward(value) catch _ { value }
  _ = set.seek_backward(value) catch _ { value }
  _ = set.covered_part(range)
  _ = set.free_part(range)
  _ = set.complement()
  _ = set.union(other)
  _ = set.intersection(other)
  _ = set.difference(other)
}

// The same, for converting, by any function that may or may not fail.
pub fn convert_anything<T: Copy, O: Order<T>, U: Ordered + Copy, V: Copy, P: Order<V>, E>(
  range: RangeBy<T, O>,
  set: RangeSetBy<T, O>,
  to_ordered: fn(T) -> U fails E,
  to_any: fn(T) -> V fails E,
  value: V,
) fails E {
  _ = range.convert(to_ordered)
  _ = range.convert_by<V, P>(to_any)
  _ = set.convert(to_ordered)
  _ = converting_goes_piece_by_piece<T, O, V, P>(set, to_any, value)
}

// Whatever the function does, a converted set holds just the values of its converted pieces.
fn converting_goes_piece_by_piece<T: Copy, O: Order<T>, U: Copy, P: Order<U>, E>(
  set: RangeSetBy<T, O>,
  f: fn(T) -> U fails E,
  value: U,
) -> Bool fails E {
  claim if is_total<U, P>() and succeeds { result }
  claim terminates

  ranges = set.converted_pieces<U, P>(f)
  set.convert_by<U, P>(f).contains(value) == ranges.any(range => range.contains(value))
}

pub fn compare_and_print_sets<T: Copy + Equal + Shown, O: Order<T>>(
  a: RangeSetBy<T, O>,
  b: RangeSetBy<T, O>,
) {
  comparing_and_printing_end(a, b)
}

fn comparing_and_printing_end<T: Copy + Equal + Shown, O: Order<T>>(
  a: RangeSetBy<T, O>,
  b: RangeSetBy<T, O>,
) {
  claim terminates

  _ = (a == b, "{a}")
}

// It's the sets that are compared, so even a piece that holds no value can't be lost or shared.
fn parts_make_up_the_window<T: Copy, O: Order<T>>(
  set: RangeSetBy<T, O>,
  window: RangeBy<T, O>,
) -> Bool {
  claim if set.is_valid() { result }

  (covered, free) = (set.covered_part(window), set.free_part(window))
  both = covered.union(free)
  covered.intersection(free).is_empty()
    and both.encloses(window)
    and both.difference(RangeSetBy<T, O>.of([window])).is_empty()
}

fn swapping_gives_the_converse<T: Copy, O: Order<T>>(a: RangeBy<T, O>, b: RangeBy<T, O>) -> Bool {
  claim if is_total<T, O>() { result }

  b.relation_to(a) == a.relation_to(b)?.converse
}

// This has the next two proved for any type and any order.
pub fn convert_by_identity<T: Copy, O: Order<T>>(range: RangeBy<T, O>, set: RangeSetBy<T, O>) {
  _ = identity_keeps_a_range(range)
  _ = identity_keeps_a_set(set)
}

// These ask for the very same ends, and not just tied ones, so they cover a NaN too.
fn identity_keeps_a_range<T: Copy, O: Order<T>>(range: RangeBy<T, O>) -> ProofOnly<Bool> {
  claim result

  converted = range.convert_by<T, O>(value => value)
  proof_only(identical(converted, range))
}

fn identity_keeps_a_set<T: Copy, O: Order<T>>(set: RangeSetBy<T, O>) -> ProofOnly<Bool> {
  claim if set.is_valid() { result }

  converted = set.convert_by<T, O>(value => value)
  (before, after) = (set.pieces(), converted.pieces())
  proof apart_ranges_are_the_pieces(before)
  proof_only(identical(after, before))
}

// Most claims are only about total orders. These show that the usual orders are among them.
pub proof fn natural_orders_are_total() {
  claim is_total<Int, Natural>()
  claim is_total<Text, Natural>()
  claim is_total<List<u8>, Natural>()
  claim is_total<Moment, Natural>()
  claim is_total<Date, Natural>()
  claim is_total<u64, Natural>()
  claim is_total<i128, Natural>()
  claim is_total<Money, Natural>()
  claim is_total<Duration, Natural>()
  claim is_total<Char, Natural>()
  claim is_total<Str, Natural>()
  claim is_total<[u8; 16], Natural>()
  claim is_total<Version, Natural>()
  claim is_total<(Int, Int), Natural>()
  claim is_total<Slot, Natural>()
  claim is_total<RowKey, Natural>()
  claim is_total<VersionedKey, Natural>()
  claim is_total<F64, Natural>()
  claim is_total<(F64, F64), Natural>()
}

type Money = Decimal(2)
data Version { major: Int, minor: Int }

Version is Ordered

// Tuples that a calendar or a storage engine would use.
type Slot = (Date, Int)
type RowKey = (Text, Int)
type VersionedKey = (List<u8>, u64)

// A reversed order is total too, and so is one that ties everything. These say which order it is.
pub proof fn natural_orders_agree_with_less_than() {
  claim agrees_with_less_than<Int>()
  claim agrees_with_less_than<Text>()
  claim agrees_with_less_than<List<u8>>()
  claim agrees_with_less_than<Moment>()
  claim agrees_with_less_than<Date>()
  claim agrees_with_less_than<u64>()
  claim agrees_with_less_than<i128>()
  claim agrees_with_less_than<Money>()
  claim agrees_with_less_than<Duration>()
  claim agrees_with_less_than<Char>()
  claim agrees_with_less_than<Str>()
  claim agrees_with_less_than<[u8; 16]>()
  claim agrees_with_less_than<Version>()
  claim agrees_with_less_than<(Int, Int)>()
  claim agrees_with_less_than<Slot>()
  claim agrees_with_less_than<RowKey>()
  claim agrees_with_less_than<VersionedKey>()
}

pub proof fn dates_come_in_calendar_order(a: Date, b: Date) {
  claim is_before<Date, Natural>(a, b) == (a.day_number() < b.day_number())
}

pub proof fn a_nan_comes_last(a: F64, b: F64) {
  claim is_before<F64, Natural>(a, b) == with_nan_last(a.is_nan(), b.is_nan(), a < b)
}

pub proof fn a_pair_that_holds_a_nan_comes_last(a: (F64, F64), b: (F64, F64)) {
  claim is_before<(F64, F64), Natural>(a, b)
    == with_nan_last(a.0.is_nan() or a.1.is_nan(), b.0.is_nan() or b.1.is_nan(), a < b)
}

spec fn is_before<T, O: Order<T>>(a: T, b: T) -> Bool { O.is_before(a, b) }

spec fn agrees_with_less_than<T: Ordered>() -> Bool {
  every a: T {
    every b: T { is_before<T, Natural>(a, b) == (a < b) }
  }
}

// Whether a should be before b, given which of them hold a NaN and what `<` says.
spec fn with_nan_last(a_has_nan: Bool, b_has_nan: Bool, is_less: Bool) -> Bool {
  match (a_has_nan, b_has_nan) {
    (false, false) => is_less
    (false, true) => true
    (true, _) => false
  }
}

// `==` goes by a range's fields, so a second way to store the same range would break it.
pub proof fn ranges_are_equal_just_when_each_encloses_the_other() {
  claim equality_agrees_with_enclosing<Int>()
  claim equality_agrees_with_enclosing<Text>()
  claim equality_agrees_with_enclosing<List<u8>>()
  claim equality_agrees_with_enclosing<Date>()
}

spec fn equality_agrees_with_enclosing<T: Ordered + Copy>() -> Bool {
  every a: Range<T> {
    every b: Range<T> { (a == b) == (a.encloses(b) and b.encloses(a)) }
  }
}

data Player { name: Text, score: Int }
type BestFirst {}

BestFirst is Order<Player> {
  fn is_before(a: Player, b: Player) -> Bool { a.score > b.score }
}

pub proof fn a_total_order_may_have_ties() { claim is_total<Player, BestFirst>() }

// What would hurt a user, in their own terms: with `<`, and with no cuts, orders or conditions.

// A room is never booked twice for a night, and no guest is turned away from a room that's free.
pub proof fn stays_clash_just_when_they_share_a_night(a: (Date, Date), b: (Date, Date)) {
  spec first = Range<Date>.closed_open(a.0, a.1)
  spec second = Range<Date>.closed_open(b.0, b.1)
  spec later_arrival = if a.0 < b.0 { b.0 } else { a.0 }

  claim every night: Date { first.contains(night) == (a.0 <= night < a.1) }
  claim first.intersects(second) == (later_arrival < a.1 and later_arrival < b.1)
}

// A scan that's split at a file's bounds reads each of its keys once, and reads no others.
pub proof fn a_split_scan_reads_each_key_once(
  from: VersionedKey,
  until: VersionedKey,
  smallest: VersionedKey,
  largest: VersionedKey,
  key: VersionedKey,
) {
  spec scan = Range<VersionedKey>.closed_open(from, until)
  spec file = Range<VersionedKey>.closed(smallest, largest)
  spec is_wanted = from <= key < until
  spec is_in_file = smallest <= key <= largest

  claim scan.intersection(file).contains(key) == (is_wanted and is_in_file)
  claim scan.subtract(file).list().count(piece => piece.contains(key))
    == if is_wanted and not is_in_file { 1 } else { 0 }
}

// A night that's offered as free isn't booked, and a night that's asked about and isn't booked is
// offered.
pub fn is_offered(stays: [(Date, Date)], from: Date, until: Date, night: Date) -> Bool {
  claim result == (from <= night < until and not stays.any(stay => stay.0 <= night < stay.1))

  booked = RangeSet<Date>.of(stays.map(stay => Range<Date>.closed_open(stay.0, stay.1)))
  booked.free_part(Range<Date>.closed_open(from, until)).contains(night)
}

pub type Overflow {}

fn shift(value: Int, amount: Int) -> Int fails Overflow {
  value.checked_add(amount) else fail Overflow {}
}

// Shifting never gains or loses a value. These fail if an end or the value would overflow.
pub fn shifted_range_contains(range: Range<Int>, amount: Int, value: Int) -> Bool fails Overflow {
  claim if succeeds { result == range.contains(value) }

  range.convert(end => shift(end, amount)).contains(shift(value, amount))
}

pub fn shifted_set_contains(set: RangeSet<Int>, amount: Int, value: Int) -> Bool fails Overflow {
  claim if set.is_valid() and succeeds { result == set.contains(value) }

  set.convert(end => shift(end, amount)).contains(shift(value, amount))
}
