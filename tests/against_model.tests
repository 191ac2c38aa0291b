// Compares every operation with the model, for orders and types other than small integers.

import cutrange { Natural, Order }
import ./support/conversion_comparisons {
  compare_converting_ranges, compare_converting_sets, compare_moving_sets,
}
import ./support/model { samples }
import ./support/orders { Descending, IgnoringCase }
import ./support/range_comparisons { compare_ranges }
import ./support/scale { Scale }
import ./support/set_comparisons { compare_combining_sets, compare_made_set, compare_sets }

fn compare_with_model<T: Copy + Equal + Owned, O: Order<T>>(scale: Scale<T, O>) {
  compare_ranges(scale)
  compare_sets(scale)
  compare_converting_ranges(scale)
  compare_converting_sets(scale)
}

test "an order that's the reverse of < agrees with the model" {
  compare_with_model(Scale<Int, Descending>.without_ties([9, 8, 7, 6, 5, 4, 3, 2, 1]))
}

type Card = six | seven | eight | nine | ten | jack | queen | king | ace
type AceLow {}

AceLow is Order<Card> {
  fn is_before(a: Card, b: Card) -> Bool { b != :ace and (a == :ace or Int(a) < Int(b)) }
}

test "an order on a type with no < agrees with the model" {
  cards: List<Card> = [:ace, :six, :seven, :eight, :nine, :ten, :jack, :queen, :king]
  compare_with_model(Scale<Card, AceLow>.without_ties(cards))
}

fn names_with_ties() -> Scale<Text, IgnoringCase> {
  names: List<Text> = ["Ann", "Bob", "Cy", "Di", "Eve", "Flo", "Gus", "Hal", "Ivy"]
  groups = names.map(name => [name.lower_ascii(), name.upper_ascii(), name].list())
  Scale { groups }
}

test "an order with ties agrees with the model" { compare_with_model(names_with_ties()) }

test "every two sets combine as in the model, and keep the first one's tied ends" {
  set_time_limit(120s)
  compare_combining_sets(names_with_ties())
}

test "every set converts as in the model, wherever the function moves its ends" {
  set_time_limit(120s)
  compare_moving_sets(names_with_ties())
}

test "a set of any ranges keeps the earliest of their tied ends" (picks: List<u8>) {
  all = samples()
  compare_made_set(names_with_ties(), picks.map(pick => all[pick % all.size]))
}

test "keys with versions agree with the model, even where one key is a prefix of another" {
  keys: List<(List<u8>, u64)> = [
    ([], 0),
    ([], u64.max_value()),
    ([0], 0),
    ([0], 1),
    ([0, 0], 0),
    ([0x7f, 0xff], 9),
    ([0x80], 0),
    ([0xff], u64.max_value()),
    ([0xff, 0], 0),
  ]

  compare_with_model(Scale<(List<u8>, u64), Natural>.without_ties(keys))
}

test "floats agree with the model, with both zeros, an infinite end and a NaN" {
  (tiny, infinity) = (F64.from_bits(1), F64.infinity())
  groups: List<List<F64>> = [
    [-infinity],
    [-F64.max_value()],
    [-tiny],
    [-0.0, 0.0, 0.0],
    [tiny],
    [1.0],
    [F64.max_value()],
    [infinity],
    [0.0 / 0.0],
  ]

  compare_with_model(Scale<F64, Natural> { groups })
}
