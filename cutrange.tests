import ./model { are_related, members_of, probes, runs, samples }

type Ints = Range<Int>

test "a range holds just the values between its ends" {
  for sample in samples() {
    expect members_of(sample.range()) == sample.members()
    expect sample.range().is_empty() == sample.members().is_empty()
  }
}

test "a range gives back its ends, unless it's empty" {
  for sample in samples() {
    ends = if sample.members().is_empty() { none } else { some((sample.lower, sample.upper)) }
    expect sample.range().ends() == ends
  }
}

test "ranges are equal just when the model gives them the same members" {
  for a in samples() {
    for b in samples() {
      expect (a.range() == b.range()) == (a.members() == b.members())
    }
  }
}

test "the open range between neighbouring integers isn't empty" {
  gap = Ints.new(:open(1), :open(2))
  expect not gap.is_empty() and not gap.contains(1) and not gap.contains(2)
}

test "nor is the range beyond the largest integer" {
  beyond = Ints.new(:open(Int.max_value()), :unbounded)
  expect not beyond.is_empty() and not beyond.contains(Int.max_value())
}

expect "{Ints.closed(1, 5)}" == "[1, 5]"
expect "{Ints.open(1, 5)}" == "(1, 5)"
expect "{Ints.closed_open(1, 5)}" == "[1, 5)"
expect "{Ints.open_closed(1, 5)}" == "(1, 5]"
expect "{Ints.at_least(1)}" == "[1, +inf)"
expect "{Ints.greater_than(1)}" == "(1, +inf)"
expect "{Ints.at_most(5)}" == "(-inf, 5]"
expect "{Ints.less_than(5)}" == "(-inf, 5)"
expect "{Ints.point(3)}" == "[3, 3]"
expect "{Ints.all()}" == "(-inf, +inf)"
expect "{Ints.empty()}" == "empty"
expect Ints.closed(5, 1) == Ints.empty()
expect Ints.closed_open(3, 3) == Ints.empty()

test "an intersection holds just the values that are in both ranges" {
  for a in samples() {
    for b in samples() {
      common = a.members().filter(value => b.members().has(value))
      expect members_of(a.range().intersection(b.range())) == common
      expect a.range().intersection(b.range()).is_empty() == common.is_empty()
      expect a.range().intersects(b.range()) == not common.is_empty()
      expect a.range().encloses(b.range()) == (common == b.members())
    }
  }
}

test "a span holds just the values from the least member of either range to the greatest" {
  for a in samples() {
    for b in samples() {
      either = a.members() + b.members()
      spanned = probes.filter(probe => either.any(x => x <= probe) and either.any(x => x >= probe))
      expect members_of(a.range().span(b.range())) == spanned
      expect a.range().span(b.range()).is_empty() == spanned.is_empty()
    }
  }
}

expect Ints.closed(1, 3).intersection(Ints.closed(3, 5)) == Ints.point(3)
expect Ints.closed_open(1, 3).intersection(Ints.closed(3, 5)) == Ints.empty()
expect Ints.less_than(2).intersection(Ints.greater_than(1)) == Ints.open(1, 2)
expect Ints.point(1).span(Ints.open(4, 5)) == Ints.closed_open(1, 5)
expect Ints.closed(90, 80).span(Ints.closed(1, 2)) == Ints.closed(1, 2)

test "subtraction leaves a piece for each run of values that are only in the first range" {
  for a in samples() {
    for b in samples() {
      left = a.members().filter(value => not b.members().has(value))
      expect a.range().subtract(b.range()).list().map(members_of) == runs(left)
    }
  }
}

expect Ints.closed(1, 5).subtract(Ints.point(3))
  == :two(Ints.closed_open(1, 3), Ints.open_closed(3, 5))

expect Ints.closed(1, 5).subtract(Ints.open(1, 5)) == :two(Ints.point(1), Ints.point(5))
expect Ints.closed(1, 5).subtract(Ints.empty()) == :one(Ints.closed(1, 5))
expect Ints.closed(1, 5).subtract(Ints.all()) == :nothing

test "clamping gives the nearest member, unless that's the gap beside an open end" {
  for sample in samples() {
    for value in probes {
      range = sample.range()
      nearest = sample.members().min_by(member => (member - value).abs()) else {
        expect range.clamp(value) fails :empty
        continue
      }

      if nearest == value or nearest % 2 == 0 {
        expect range.clamp(value) == nearest
      } else if value < nearest {
        expect range.clamp(value) fails :open_lower_end
      } else {
        expect range.clamp(value) fails :open_upper_end
      }
    }
  }
}

expect Ints.closed_open(1, 5).clamp(Int.min_value()) == 1
expect Ints.closed_open(1, 5).clamp(5) fails :open_upper_end
expect Ints.open(1, 2).clamp(1) fails :open_lower_end
expect Ints.closed(5, 1).clamp(3) fails :empty
expect "{ClampError.empty}" == "can't clamp into an empty range"
expect "{ClampError.open_lower_end}" == "clamping would land on the range's open lower end"
expect "{ClampError.open_upper_end}" == "clamping would land on the range's open upper end"

test "exactly one relation holds between non-empty ranges, and swapping gives its converse" {
  var seen = Set<Relation>()
  for a in samples() {
    for b in samples() {
      found = a.range().relation_to(b.range()) else {
        expect a.members().is_empty() or b.members().is_empty()
        continue
      }

      expect Relation.all.filter(candidate => are_related(candidate, a.members(), b.members()))
        == [found]
      expect b.range().relation_to(a.range()) == found.converse
      seen.add(found)
    }
  }

  expect seen.size == 13
}

expect Ints.closed_open(1, 2).relation_to(Ints.closed(2, 3)) == :meets
expect Ints.closed(1, 2).relation_to(Ints.closed(2, 3)) == :overlaps
expect Ints.closed_open(1, 2).relation_to(Ints.open(2, 3)) == :before
expect Ints.closed(1, 2).relation_to(Ints.closed(3, 4)) == :before
expect Ints.point(2).relation_to(Ints.closed(2, 3)) == :starts
expect Ints.point(2).relation_to(Ints.open(2, 3)) == :meets
expect Ints.point(2).relation_to(Ints.point(2)) == :equals
expect Ints.empty().relation_to(Ints.empty()) is none
