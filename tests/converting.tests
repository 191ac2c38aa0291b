// Examples of converting, as an importer does it.

import cutrange { End, Order, Range, RangeBy }

type Ints = Range<Int>
type Descending {}

Descending is Order<Int> {
  fn is_before(a: Int, b: Int) -> Bool { a > b }
}

expect Ints.closed_open(9, 17).convert(hours => hours * 60) == Ints.closed_open(540, 1020)
expect Ints.open_closed(1, 2).convert(hours => hours * 60) == Ints.open_closed(60, 120)
expect Ints.point(3).convert(hours => hours * 60) == Ints.point(180)
expect Ints.less_than(3).convert(n => n + 5) == Ints.less_than(8)
expect Ints.at_least(3).convert(n => n + 5) == Ints.at_least(8)

test "a range with no bounded end stays as it is, and the function isn't called" {
  range = each(Ints.all(), Ints.empty(), Ints.closed(5, 1))
  var calls = 0
  converted = range.convert(n => {
    calls += 1
    n + 5
  })

  expect converted == range and calls == 0
}

test "a range converts into a user's order, and back into the default one" {
  countdown = Ints.closed_open(1, 3).convert_by<Int, Descending>(n => -n)
  expect countdown == RangeBy<Int, Descending>.closed_open(-1, -3) and countdown.contains(-2)
  expect countdown.convert(n => -n) == Ints.closed_open(1, 3)
}

test "a range is empty if its new ends leave no room" {
  expect Ints.closed(1, 3).convert(n => -n) == Ints.empty()
  expect Ints.closed_open(10, 50).convert(minutes => minutes / 60) == Ints.empty()
  expect Ints.closed(10, 50).convert(minutes => minutes / 60) == Ints.point(0)
}

test "an unbounded end stays on its side, even if the function reverses the order" {
  expect Ints.at_least(3).convert(n => -n) == Ints.at_least(-3)
}

type Overflow { value: Int }

fn add_one(n: Int) -> Int { n.checked_add(1) else fail Overflow { value: n } }

test "converting a range passes on the function's failure" {
  expect Ints.closed(1, 2).convert(add_one) == Ints.closed(2, 3)
  expect Ints.closed(1, Int.max_value()).convert(add_one) fails Overflow { value: Int.max_value() }
}

test "a range converts from borrowed ends, and to them" {
  line = "apple melon"
  fruit = Range<Str>.closed_open(line[..5], line[6..])
  expect "{fruit.convert(name => "fruit/{name}")}" == "[fruit/apple, fruit/melon)"
  expect "{fruit.convert(name => name[..1])}" == "[a, m)"
  expect "{Ints.closed(0, 6).convert(at => line[at..at + 5])}" == "[apple, melon]"
}

test "a shifted range holds just the shifted values" (lower: End<i8>, upper: End<i8>, amount: i32) {
  range = Range<i8>.new(lower, upper)
  shifted = range.convert(n => Int(n) + amount)
  for n in -128..128 { expect shifted.contains(n + amount) == range.contains(i8(n)) }
}
