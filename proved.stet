// A generic function's claims are proved for the types that it's called with, so this file calls
// each one. It has no "pub module" line, so the package's users can't import it.

import ./cutrange { End, Natural, Order, RangeBy }

fn call_everything<T: Copy, O: Order<T>>(lower: End<T>, upper: End<T>, value: T) {
  range = RangeBy<T, O>.new(lower, upper)
  _ = range.is_empty()
  _ = range.contains(value)
  _ = range.ends()
}

pub fn for_integers(lower: End<Int>, upper: End<Int>, value: Int) {
  call_everything<Int, Natural>(lower, upper, value)
}

pub fn for_texts(lower: End<Text>, upper: End<Text>, value: Text) {
  call_everything<Text, Natural>(lower, upper, value)
}

pub fn for_floats(lower: End<F64>, upper: End<F64>, value: F64) {
  call_everything<F64, Natural>(lower, upper, value)
}

// An order of a user's own, which runs backward and has ties between different values.
pub data Player { name: Text, score: Int }
type BestFirst {}

BestFirst is Order<Player> {
  fn is_before(a: Player, b: Player) -> Bool { a.score > b.score }
}

pub fn for_an_order_with_ties(lower: End<Player>, upper: End<Player>, value: Player) {
  call_everything<Player, BestFirst>(lower, upper, value)
}
