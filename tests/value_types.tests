// Uses the package as an importer does, with values other than small integers.

import cutrange { End, Natural, Order, Range, RangeBy, RangeSet }
import time { Date }
import ./support/orders { IgnoringCase }

// A variant has no `<`, so it needs an order of its own.
type Weekday = monday | tuesday | wednesday | thursday | friday
type MondayFirst {}

MondayFirst is Order<Weekday> {
  fn is_before(a: Weekday, b: Weekday) -> Bool { Int(a) < Int(b) }
}

type Days = RangeBy<Weekday, MondayFirst>

test "a variant can be given an order" {
  expect Days.closed(:tuesday, :thursday).clamp(:friday) == :thursday
  expect "{Days.at_least(:monday).subtract(Days.point(:wednesday))}"
    == "two([monday, wednesday), (wednesday, +inf))"
}

type Names = RangeBy<Text, IgnoringCase>

test "tied values count as the same value, except to ==" {
  (quiet, loud) = (Names.closed("ann", "eve"), Names.closed("ANN", "EVE"))
  expect quiet.contains("Bob") and quiet.clamp("EVE") == "EVE"
  expect Names.closed_open("ann", "ANN").is_empty()
  expect quiet.relation_to(loud) == :equals and quiet.subtract(loud) == :nothing
  expect quiet != loud
}

test "where ends are tied, the first range's are kept" {
  (quiet, loud) = (Names.closed("ann", "eve"), Names.closed("ANN", "EVE"))
  expect quiet.intersection(loud) == quiet and quiet.span(loud) == quiet
  expect quiet.subtract(Names.less_than("ANN")) == :one(quiet)
  expect quiet.subtract(Names.open("ANN", "EVE"))
    == :two(Names.closed("ann", "ANN"), Names.closed("EVE", "eve"))
}

type Floats = Range<F64>

test "a NaN is above every number, and an infinite end isn't an unbounded one" {
  (nan, infinity) = (0.0 / 0.0, F64.infinity())
  expect not Floats.closed(-infinity, infinity).contains(nan)
  expect Floats.at_least(0.0).contains(nan)
  expect Floats.closed(0.0, 1.0).clamp(nan) == 1.0
  expect Floats.closed(nan, 1.0).is_empty()
  expect Floats.closed(0.0, infinity).relation_to(Floats.at_least(0.0)) == :starts
  expect not Floats.greater_than(-0.0).contains(0.0)
}

test "a NaN can be an end, though such a range isn't == to itself" {
  nan = 0.0 / 0.0
  (numbers, nans) = (Floats.less_than(nan), Floats.point(nan))
  expect numbers.contains(F64.infinity()) and not numbers.contains(nan)
  expect nans.contains(nan) and nans.clamp(1.0).is_nan()
  expect numbers.relation_to(nans) == :meets
  expect nans.relation_to(Floats.point(nan)) == :equals and nans != Floats.point(nan)
}

test "a NaN can be a set's piece, though such a set isn't == to its copy" {
  nan = 0.0 / 0.0
  set = RangeSet<F64>.of([Floats.point(nan), Floats.closed(0.0, 1.0)])
  expect set.piece_count() == 2 and set.contains(nan) and set.seek_forward(2.0).is_nan()

  kept = copy set
  expect set != kept and "{set.difference(kept)}" == `{}`
}

test "a tuple that holds a NaN is above a range, even if its first part is inside" {
  square = Range<(F64, F64)>.closed((0.0, 0.0), (2.0, 2.0))
  expect not square.contains((1.0, 0.0 / 0.0))
  expect square.clamp((each(-1.0, 1.0), 0.0 / 0.0)) == (2.0, 2.0)
}

type Reading = (Int, F64)
type SensorFirst {}

SensorFirst is Order<Reading> {
  fn is_before(a: Reading, b: Reading) -> Bool {
    if a.0 == b.0 { Natural.is_before(a.1, b.1) } else { a.0 < b.0 }
  }
}

test "an order that goes part by part keeps a key that holds a NaN in its place" {
  from = (1, 0.0)
  until = (5, 0.0)
  reading = (3, 0.0 / 0.0)
  expect from < reading < until
  expect not Range<Reading>.closed_open(from, until).contains(reading)
  expect RangeBy<Reading, SensorFirst>.closed_open(from, until).contains(reading)
}

test "texts print with no quotes, even if they're empty or hold a comma" {
  expect "{Range<Text>.closed("", "a, b")}" == "[, a, b]"
  expect "{RangeSet<Text>.of([Range<Text>.point("")])}" == `{[, ]}`
}

test "a range can borrow its ends" {
  line = "apple melon"
  fruit = Range<Str>.closed_open(line[..5], line[6..])
  expect fruit.contains("kiwi") and fruit.clamp("acorn") == "apple"
}

test "dates need no order of their own" {
  day = Date { year: 2027, month: 1, day: 6 }
  expect "{Range<Date>.at_least(day)}" == "[2027-01-06, +inf)"
}

test "a range can be a key" {
  seen = Set.of([Range<Int>.closed(1, 2), Range<Int>.closed(5, 1), Range<Int>.empty()])
  expect seen.size == 2
}

type Ends<T> = (End<T>, End<T>)

fn laws_hold<T: Ordered + Copy>(first: Ends<T>, second: Ends<T>, value: T) -> Bool {
  (a, b) = (Range<T>.new(first.0, first.1), Range<T>.new(second.0, second.1))
  pieces_with_value = a.subtract(b).list().count(piece => piece.contains(value))
  a.intersection(b).contains(value) == (a.contains(value) and b.contains(value))
    and pieces_with_value == (if a.contains(value) and not b.contains(value) { 1 } else { 0 })
    and b.relation_to(a) == a.relation_to(b)?.converse
}

test "the laws hold for any floats" (a: Ends<F64>, b: Ends<F64>, value: F64) {
  expect laws_hold(a, b, value)
}

test "the laws hold for any keys" (a: Ends<List<u8>>, b: Ends<List<u8>>, value: List<u8>) {
  expect laws_hold(a, b, value)
}
