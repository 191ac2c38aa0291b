import ./model { members_of, samples }

type Ints = Range<Int>

test "a range holds just the values between its ends" {
  for sample in samples() {
    expect members_of(sample.range()) == sample.members()
    expect sample.range().is_empty() == sample.members().is_empty()
  }
}

test "a range gives back its ends, unless it's empty" {
  for sample in samples() {
    ends = if sample.members().is_empty() { none } else { some((sample.lower, sample.upper)) }
    expect sample.range().ends() == ends
  }
}

test "ranges are equal just when the model gives them the same members" {
  for a in samples() {
    for b in samples() {
      expect (a.range() == b.range()) == (a.members() == b.members())
    }
  }
}

test "the open range between neighbouring integers isn't empty" {
  gap = Ints.new(:open(1), :open(2))
  expect not gap.is_empty() and not gap.contains(1) and not gap.contains(2)
}

test "nor is the range beyond the largest integer" {
  beyond = Ints.new(:open(Int.max_value()), :unbounded)
  expect not beyond.is_empty() and not beyond.contains(Int.max_value())
}
