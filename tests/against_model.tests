// Compares every operation with the model, for orders and types other than small integers.

import cutrange { Order }
import ../scale { Scale }

type Descending {}

Descending is Order<Int> {
  fn is_before(a: Int, b: Int) -> Bool { a > b }
}

test "an order that's the reverse of < agrees with the model" {
  Scale<Int, Descending>.without_ties([9, 8, 7, 6, 5, 4, 3, 2, 1]).compare_everything()
}

type Card = six | seven | eight | nine | ten | jack | queen | king | ace
type AceLow {}

AceLow is Order<Card> {
  fn is_before(a: Card, b: Card) -> Bool { b != :ace and (a == :ace or Int(a) < Int(b)) }
}

test "an order on a type with no < agrees with the model" {
  cards: List<Card> = [:ace, :six, :seven, :eight, :nine, :ten, :jack, :queen, :king]
  Scale<Card, AceLow>.without_ties(cards).compare_everything()
}

type IgnoringCase {}

IgnoringCase is Order<Text> {
  fn is_before(a: Text, b: Text) -> Bool { a.lower_ascii() < b.lower_ascii() }
}

test "an order with ties agrees with the model" {
  names: List<Text> = ["Ann", "Bob", "Cy", "Di", "Eve", "Flo", "Gus", "Hal", "Ivy"]
  groups = names.map(name => [name.lower_ascii(), name.upper_ascii(), name].list())
  Scale<Text, IgnoringCase> { groups }.compare_everything()
}
