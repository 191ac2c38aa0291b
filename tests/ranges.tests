// Ranges of small integers: each call is compared with the model, and then shown by examples.

import cutrange { ClampError, Natural, Range }
import ./support/conversion_comparisons { compare_converting_ranges }
import ./support/model { probes }
import ./support/range_comparisons {
  compare_clamping, compare_ends, compare_equality, compare_intersections, compare_members,
  compare_relations, compare_spans, compare_subtractions,
}
import ./support/scale { Scale }

type Ints = Range<Int>

fn integers() -> Scale<Int, Natural> { Scale<Int, Natural>.without_ties(probes) }

test "a range holds just the values between its ends" { compare_members(integers()) }

test "a range gives back its ends, unless it's empty" { compare_ends(integers()) }

test "ranges are equal just when the model gives them the same members" {
  compare_equality(integers())
}

test "the open range between neighbouring integers isn't empty" {
  gap = Ints.new(:open(1), :open(2))
  expect not gap.is_empty() and not gap.contains(1) and not gap.contains(2)
}

test "nor is the range beyond the largest integer" {
  beyond = Ints.new(:open(Int.max_value()), :unbounded)
  expect not beyond.is_empty() and not beyond.contains(Int.max_value())
}

expect "{Ints.closed(1, 5)}" == "[1, 5]"
expect "{Ints.open(1, 5)}" == "(1, 5)"
expect "{Ints.closed_open(1, 5)}" == "[1, 5)"
expect "{Ints.open_closed(1, 5)}" == "(1, 5]"
expect "{Ints.at_least(1)}" == "[1, +inf)"
expect "{Ints.greater_than(1)}" == "(1, +inf)"
expect "{Ints.at_most(5)}" == "(-inf, 5]"
expect "{Ints.less_than(5)}" == "(-inf, 5)"
expect "{Ints.point(3)}" == "[3, 3]"
expect "{Ints.all()}" == "(-inf, +inf)"
expect "{Ints.empty()}" == "empty"
expect Ints.closed(5, 1) == Ints.empty()
expect Ints.closed_open(3, 3) == Ints.empty()

test "an intersection holds just the values that are in both ranges" {
  compare_intersections(integers())
}

test "a span holds just the values from the least member of either range to the greatest" {
  compare_spans(integers())
}

expect Ints.closed(1, 3).intersection(Ints.closed(3, 5)) == Ints.point(3)
expect Ints.closed_open(1, 3).intersection(Ints.closed(3, 5)) == Ints.empty()
expect Ints.less_than(2).intersection(Ints.greater_than(1)) == Ints.open(1, 2)
expect Ints.point(1).span(Ints.open(4, 5)) == Ints.closed_open(1, 5)
expect Ints.closed(90, 80).span(Ints.closed(1, 2)) == Ints.closed(1, 2)

test "subtraction leaves a piece for each run of values that are only in the first range" {
  compare_subtractions(integers())
}

expect Ints.closed(1, 5).subtract(Ints.point(3))
  == :two(Ints.closed_open(1, 3), Ints.open_closed(3, 5))

expect Ints.closed(1, 5).subtract(Ints.open(1, 5)) == :two(Ints.point(1), Ints.point(5))
expect Ints.closed(1, 5).subtract(Ints.empty()) == :one(Ints.closed(1, 5))
expect Ints.closed(1, 5).subtract(Ints.all()) == :nothing

test "clamping gives the nearest member, unless that's the gap beside an open end" {
  compare_clamping(integers())
}

expect Ints.closed_open(1, 5).clamp(Int.min_value()) == 1
expect Ints.closed_open(1, 5).clamp(5) fails :open_upper_end
expect Ints.open(1, 2).clamp(1) fails :open_lower_end
expect Ints.closed(5, 1).clamp(3) fails :empty
expect "{ClampError.empty}" == "can't clamp into an empty range"
expect "{ClampError.open_lower_end}" == "clamping would land on the range's open lower end"
expect "{ClampError.open_upper_end}" == "clamping would land on the range's open upper end"

test "exactly one relation holds between non-empty ranges, and swapping gives its converse" {
  compare_relations(integers())
}

expect Ints.closed_open(1, 2).relation_to(Ints.closed(2, 3)) == :meets
expect Ints.closed(1, 2).relation_to(Ints.closed(2, 3)) == :overlaps
expect Ints.closed_open(1, 2).relation_to(Ints.open(2, 3)) == :before
expect Ints.closed(1, 2).relation_to(Ints.closed(3, 4)) == :before
expect Ints.point(2).relation_to(Ints.closed(2, 3)) == :starts
expect Ints.point(2).relation_to(Ints.open(2, 3)) == :meets
expect Ints.point(2).relation_to(Ints.point(2)) == :equals
expect Ints.empty().relation_to(Ints.empty()) is none

test "converting keeps each end's kind, and only asks about the bounded ones" {
  compare_converting_ranges(integers())
}
