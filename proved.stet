// This module is only here for its proofs. It has no "pub module" line, so the package's users
// can't import it. Its parts state the rules, and this file has the generic code proved.
//
// A generic function is usually proved just for the types that it's called with. But each
// `prove_…_generically` is public and has no claim, so all that it calls has to be proved for any
// type and any order. Call each new generic function or law from one of them.

part proved/laws, proved/orders, proved/uses

import time { Date }
import ./cutrange {
  End, Natural, Order, Range, RangeBy, RangeSet, RangeSetBy, apart_ranges_are_the_pieces, is_total,
}

pub fn prove_ranges_generically<T: Copy, O: Order<T>>(
  lower: End<T>,
  upper: End<T>,
  other: RangeBy<T, O>,
  value: T,
  low: T,
  high: T,
) {
  _ = RangeBy<T, O>.closed(low, high)
  _ = RangeBy<T, O>.open(low, high)
  _ = RangeBy<T, O>.closed_open(low, high)
  _ = RangeBy<T, O>.open_closed(low, high)
  _ = RangeBy<T, O>.at_least(low)
  _ = RangeBy<T, O>.greater_than(low)
  _ = RangeBy<T, O>.at_most(high)
  _ = RangeBy<T, O>.less_than(high)
  _ = RangeBy<T, O>.point(value)
  _ = RangeBy<T, O>.all()
  _ = RangeBy<T, O>.empty()

  range = RangeBy<T, O>.new(lower, upper)
  _ = range.is_empty()
  _ = range.contains(value)
  _ = range.ends()
  _ = range.intersection(other)
  _ = range.intersects(other)
  _ = range.encloses(other)
  _ = range.span(other)
  _ = range.subtract(other)
  _ = range.clamp(value)
  _ = range.relation_to(other)
  _ = swapping_gives_the_converse(range, other)
  _ = identity_keeps_a_range(range)
}

pub fn prove_sets_generically<T: Copy, O: Order<T>>(
  ranges: List<RangeBy<T, O>>,
  other: RangeSetBy<T, O>,
  range: RangeBy<T, O>,
  value: T,
) {
  every_call_ends(ranges, other, range, value)
  _ = parts_make_up_the_window(other, range)
  _ = identity_keeps_a_set(other)
}

// Nothing here supposes that the order is total.
fn every_call_ends<T: Copy, O: Order<T>>(
  ranges: List<RangeBy<T, O>>,
  other: RangeSetBy<T, O>,
  range: RangeBy<T, O>,
  value: T,
) {
  claim terminates

  _ = RangeSetBy<T, O>.empty()
  var set = RangeSetBy<T, O>.of(ranges)
  set.add(range)
  set.remove(range)
  _ = set.pieces()
  _ = set.piece_count()
  _ = set.is_empty()
  _ = set.span()
  _ = set.contains(value)
  _ = set.piece_containing(value)
  _ = set.intersects(range)
  _ = set.encloses(range)
  _ = set.seek_forward(value) catch _ { value }
  _ = set.seek_backward(value) catch _ { value }
  _ = set.covered_part(range)
  _ = set.free_part(range)
  _ = set.complement()
  _ = set.union(other)
  _ = set.intersection(other)
  _ = set.difference(other)
}

pub fn prove_comparing_and_printing_generically<T: Copy + Equal + Shown, O: Order<T>>(
  a: RangeSetBy<T, O>,
  b: RangeSetBy<T, O>,
) {
  comparing_and_printing_end(a, b)
}

fn comparing_and_printing_end<T: Copy + Equal + Shown, O: Order<T>>(
  a: RangeSetBy<T, O>,
  b: RangeSetBy<T, O>,
) {
  claim terminates

  _ = (a == b, "{a}")
}

// The functions may or may not fail.
pub fn prove_conversions_generically<T: Copy, O: Order<T>, U: Ordered + Copy, V: Copy, P: Order<V>, E>(
  range: RangeBy<T, O>,
  set: RangeSetBy<T, O>,
  to_ordered: fn(T) -> U fails E,
  to_any: fn(T) -> V fails E,
  value: V,
) fails E {
  _ = range.convert(to_ordered)
  _ = range.convert_by<V, P>(to_any)
  _ = set.convert(to_ordered)
  _ = converting_goes_piece_by_piece<T, O, V, P>(set, to_any, value)
}
