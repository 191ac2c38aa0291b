// This file is only here for its proofs. It has no "pub module" line, so the package's users can't
// import it.

import ./cutrange { End, Natural, Order, RangeBy, is_total }

// A generic function is usually proved just for the types that it's called with. But this one is
// public and has no claim, so all that it calls has to be proved for any type and any order.
pub fn call_everything<T: Copy, O: Order<T>>(
  lower: End<T>,
  upper: End<T>,
  other: RangeBy<T, O>,
  value: T,
  low: T,
  high: T,
) {
  _ = RangeBy<T, O>.closed(low, high)
  _ = RangeBy<T, O>.open(low, high)
  _ = RangeBy<T, O>.closed_open(low, high)
  _ = RangeBy<T, O>.open_closed(low, high)
  _ = RangeBy<T, O>.at_least(low)
  _ = RangeBy<T, O>.greater_than(low)
  _ = RangeBy<T, O>.at_most(high)
  _ = RangeBy<T, O>.less_than(high)
  _ = RangeBy<T, O>.point(value)
  _ = RangeBy<T, O>.all()
  _ = RangeBy<T, O>.empty()

  range = RangeBy<T, O>.new(lower, upper)
  _ = range.is_empty()
  _ = range.contains(value)
  _ = range.ends()
  _ = range.intersection(other)
  _ = range.intersects(other)
  _ = range.encloses(other)
  _ = range.span(other)
  _ = range.subtract(other)
  _ = range.clamp(value)
  _ = range.relation_to(other)
  _ = swapping_gives_the_converse(range, other)
}

fn swapping_gives_the_converse<T: Copy, O: Order<T>>(a: RangeBy<T, O>, b: RangeBy<T, O>) -> Bool {
  claim if is_total<T, O>() { result }

  b.relation_to(a) == a.relation_to(b)?.converse
}

// Most claims are only about total orders. These show that the usual orders are among them.
pub proof fn natural_orders_are_total() {
  claim is_total<Int, Natural>()
  claim is_total<Text, Natural>()
  claim is_total<List<u8>, Natural>()
  claim is_total<Moment, Natural>()
  claim is_total<F64, Natural>()
}

data Player { name: Text, score: Int }
type BestFirst {}

BestFirst is Order<Player> {
  fn is_before(a: Player, b: Player) -> Bool { a.score > b.score }
}

pub proof fn a_total_order_may_have_ties() { claim is_total<Player, BestFirst>() }
