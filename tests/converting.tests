// Examples of converting, as an importer does it.

import cutrange { End, Range, RangeBy, RangeSet, RangeSetBy }
import time { Date }
import ./support/orders { Descending, IgnoringCase }

type Ints = Range<Int>
type IntSet = RangeSet<Int>

expect Ints.closed_open(9, 17).convert(hours => hours * 60) == Ints.closed_open(540, 1020)
expect Ints.open_closed(1, 2).convert(hours => hours * 60) == Ints.open_closed(60, 120)
expect Ints.point(3).convert(hours => hours * 60) == Ints.point(180)
expect Ints.less_than(3).convert(n => n + 5) == Ints.less_than(8)
expect Ints.at_least(3).convert(n => n + 5) == Ints.at_least(8)

test "a range with no bounded end stays as it is, and the function isn't called" {
  range = each(Ints.all(), Ints.empty(), Ints.closed(5, 1))
  var calls = 0
  converted = range.convert(n => {
    calls += 1
    n + 5
  })

  expect converted == range and calls == 0
}

test "a range converts into a user's order, and back into the default one" {
  countdown = Ints.closed_open(1, 3).convert_by<Int, Descending>(n => -n)
  expect countdown == RangeBy<Int, Descending>.closed_open(-1, -3) and countdown.contains(-2)
  expect countdown.convert(n => -n) == Ints.closed_open(1, 3)
}

test "a range is empty if its new ends leave no room" {
  expect Ints.closed(1, 3).convert(n => -n) == Ints.empty()
  expect Ints.closed_open(10, 50).convert(minutes => minutes / 60) == Ints.empty()
  expect Ints.closed(10, 50).convert(minutes => minutes / 60) == Ints.point(0)
}

test "an unbounded end stays on its side, even if the function reverses the order" {
  expect Ints.at_least(3).convert(n => -n) == Ints.at_least(-3)
}

type Overflow { value: Int }

fn add_one(n: Int) -> Int { n.checked_add(1) else fail Overflow { value: n } }

test "converting a range passes on the function's failure" {
  expect Ints.closed(1, 2).convert(add_one) == Ints.closed(2, 3)
  expect Ints.closed(1, Int.max_value()).convert(add_one) fails Overflow { value: Int.max_value() }
}

test "if the function would fail on both ends, it's only called on the lower" {
  var calls = 0
  expect Ints.closed(1, 2).convert(n => {
    calls += 1
    if n > 0 { fail Overflow { value: n } }
    n
  }) fails Overflow { value: 1 }

  expect calls == 1
}

test "a range converts from borrowed ends, and to them" {
  line = "apple melon"
  fruit = Range<Str>.closed_open(line[..5], line[6..])
  expect "{fruit.convert(name => "fruit/{name}")}" == "[fruit/apple, fruit/melon)"
  expect "{fruit.convert(name => name[..1])}" == "[a, m)"
  expect "{Ints.closed(0, 6).convert(at => line[at..at + 5])}" == "[apple, melon]"
}

test "a shifted range holds just the shifted values" (lower: End<i8>, upper: End<i8>, amount: i32) {
  range = Range<i8>.new(lower, upper)
  shifted = range.convert(n => Int(n) + amount)
  for n in -128..128 { expect shifted.contains(n + amount) == range.contains(i8(n)) }
}

fn hours() -> IntSet {
  IntSet.of([Ints.closed_open(9, 12), Ints.closed_open(13, 14), Ints.at_least(16)])
}

test "a set of hours converts to minutes and back, and stays as it was" {
  original = hours()
  minutes = original.convert(n => n * 60)
  expect "{minutes}" == `{[540, 720), [780, 840), [960, +inf)}`
  expect "{original}" == `{[9, 12), [13, 14), [16, +inf)}`
  expect minutes.convert(n => n / 60) == original
}

test "a converted set is a set like any other" {
  original = hours()
  var minutes = original.convert(n => n * 60)
  expect "{minutes.free_part(Ints.closed_open(480, 1020))}"
    == `{[480, 540), [720, 780), [840, 960)}`
  minutes.add(Ints.closed_open(720, 780))
  expect "{minutes}" == `{[540, 840), [960, +inf)}`
  expect original == hours()
}

test "a set with no bounded end stays as it is, and the function isn't called" {
  set = each(IntSet.empty(), IntSet.of([Ints.all()]))
  var calls = 0
  converted = set.convert(n => {
    calls += 1
    n + 5
  })

  expect converted == set and calls == 0
}

test "day numbers convert to dates" {
  first = Date { year: 2027, month: 6, day: 1 }
  days = IntSet.of([Ints.closed_open(0, 3), Ints.closed_open(29, 32)])
  dates: RangeSet<Date> = days.convert(day => Date.from_day_number(first.day_number() + day))
  expect "{dates}" == `{[2027-06-01, 2027-06-04), [2027-06-30, 2027-07-03)}`
}

test "keys get a table's prefix" {
  names = RangeSet<Text>.of([
    Range<Text>.closed_open("ann", "bob"),
    Range<Text>.open_closed("eve", "fay"),
  ])
  keys = names.convert(name => "user/{name}")
  expect "{keys}" == `{[user/ann, user/bob), (user/eve, user/fay]}`
  expect keys.contains("user/ann") and not keys.contains("ann")
}

test "a set converts into a user's order, and back into the default one" {
  set = IntSet.of([Ints.closed_open(1, 3), Ints.open_closed(5, 7)])
  countdowns = set.convert_by<Int, Descending>(n => -n)
  expect "{countdowns}" == `{[-1, -3), (-5, -7]}` and countdowns.seek_forward(0) == -1
  expect countdowns.convert(n => -n) == set
}

test "converted pieces vanish if they leave no room, and join if they meet or overlap" {
  minutes = IntSet.of([
    Ints.closed_open(10, 50),
    Ints.closed_open(60, 130),
    Ints.closed_open(170, 190),
    Ints.closed(300, 370),
    Ints.closed(400, 430),
  ])

  expect "{minutes.convert(n => n / 60)}" == `{[1, 3), [5, 7]}`
}

test "converted pieces ascend, even if the function moves one past another" {
  set = IntSet.of([Ints.closed_open(9, 12), Ints.closed_open(20, 22)])
  moved = set.convert(hour => (hour + 6) % 24)
  expect "{moved}" == `{[2, 4), [15, 18)}` and moved.contains(3) and moved.contains(15)
}

test "a piece whose ends the function reverses is lost" {
  set = IntSet.of([Ints.closed_open(9, 12), Ints.closed_open(16, 20)])
  expect "{set.convert(hour => (hour + 6) % 24)}" == `{[15, 18)}`
}

test "converting a set stops at the function's failure, and passes it on" {
  var asked = List<Int>()
  expect hours().convert(n => {
    asked.push(n)
    if n == 13 { fail Overflow { value: n } }
    n
  }) fails Overflow { value: 13 }

  expect asked == [9, 12, 13]
}

test "converting a large set stops at a failure in its middle" {
  var calls = 0
  expect IntSet.of(List.filled_by(5000, n => Ints.point(n))).convert(n => {
    calls += 1
    if n == 3000 { fail Overflow { value: n } }
    n
  }) fails Overflow { value: 3000 }

  expect calls == 6001
}

test "a piece that holds no value is carried over, and may then hold some" {
  tens = IntSet.of([Ints.open(1, 2)]).convert(n => n * 10)
  expect "{tens}" == `{(10, 20)}` and tens.contains(15)
  expect "{tens.convert(n => n / 10)}" == `{(1, 2)}`
}

test "a set converts from borrowed ends, and to them" {
  line = "apple melon"
  fruit = RangeSet<Str>.of([Range<Str>.closed_open(line[..5], line[6..])])
  keys = fruit.convert(name => "fruit/{name}")
  expect "{keys}" == `{[fruit/apple, fruit/melon)}`
  expect "{fruit.convert(name => name[..1])}" == `{[a, m)}`
  expect keys.convert(key => key[6..]) == fruit
  expect "{IntSet.of([Ints.closed(0, 6)]).convert(at => line[at..at + 5])}" == `{[apple, melon]}`
}

test "a shifted set holds just the shifted values" (ends: List<(End<i8>, End<i8>)>, amount: i32) {
  set = RangeSet<i8>.of(ends.map(((lower, upper)) => Range<i8>.new(lower, upper)))
  shifted = set.convert(n => Int(n) + amount)
  expect shifted.piece_count() == set.piece_count()
  for n in -128..128 { expect shifted.contains(n + amount) == set.contains(i8(n)) }
}

// The rest are README.md's warnings, each with what it says to do instead.

fn user_key(name: Text) -> Text { "user/{name}" }

test "a set in a user's order can lose a piece unless that order is named again" {
  names = RangeSetBy<Text, IgnoringCase>.of([
    RangeBy<Text, IgnoringCase>.closed("ann", "Bob"),
    RangeBy<Text, IgnoringCase>.open("eve", "fay"),
  ])

  expect "{names.convert(user_key)}" == `{(user/eve, user/fay)}`
  expect "{names.convert_by<Text, IgnoringCase>(user_key)}"
    == `{[user/ann, user/Bob], (user/eve, user/fay)}`
}

test "days keep all their hours in a closed_open range, but not in a closed one" {
  expect Ints.closed(1, 2).convert(day => day * 24) == Ints.closed(24, 48)
  expect Ints.closed_open(1, 3).convert(day => day * 24) == Ints.closed_open(24, 72)
}

test "an unbounded end reaches past a prefix, until it's trimmed" {
  keys = Range<Text>.at_least("m").convert(user_key)
  expect keys.contains("wallet/1")

  trimmed = keys.intersection(Range<Text>.closed_open("user/", "user0"))
  expect trimmed.contains("user/zoë") and not trimmed.contains("wallet/1")
}

test "negating into the reverse order puts an unbounded end on the right side" {
  negated = Ints.at_least(3).convert_by<Int, Descending>(n => -n)
  expect negated.contains(-3) and negated.contains(-4) and not negated.contains(-2)
}
