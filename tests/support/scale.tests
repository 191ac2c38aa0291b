// A scale lets the model judge ranges and sets of any type, in any order. This file turns the
// model's numbers into a scale's values and back, and the comparisons are in the files beside it.

import cutrange { End, Order, RangeBy, RangeSetBy }
import ./model { Sample, probes, runs, sample_of }

// The values that stand for the model's probes, from least to greatest. Each group is of values
// that are tied. What's expected comes from their places here, and never from asking the order.
pub data Scale<T: Copy + Equal + Owned, O: Order<T>> { groups: List<List<T>> }
  where groups.size == probes.size

pub fn Scale.without_ties(values: [T]) -> Scale<T, O> {
  Scale { groups: values.map(value => [value].list()) }
}

// A choice picks one of a group's tied values, counting round the group as often as it needs to.
pub fn Scale.value(self, probe: Int, choice: Int) -> T {
  group = @groups[probe - probes[0]]
  group[choice % group.size]
}

// The choices for a range's two ends.
pub data Choices { lower: Int, upper: Int }

// A range's ends differ from each other, and from the range or the value that it's given, so that
// they meet by a tie where there is one.
pub const first_range = Choices { lower: 0, upper: 1 }
pub const second_range = Choices { lower: 2, upper: 2 }
pub const probe_choice = 2

// Each operand of a call on sets has its own choice, so an answer's ends show where they came from.
pub fn operand(position: Int) -> Choices { Choices { lower: position, upper: position } }

pub fn Scale.end(self, end: End<Int>, choice: Int) -> End<T> {
  match end {
    :closed(place) => :closed(@value(place, choice))
    :open(place) => :open(@value(place, choice))
    :unbounded => :unbounded
  }
}

pub fn Scale.range(self, sample: Sample, choices: Choices) -> RangeBy<T, O> {
  RangeBy<T, O>.new(@end(sample.lower, choices.lower), @end(sample.upper, choices.upper))
}

pub fn Scale.set(self, members: [Int], position: Int) -> RangeSetBy<T, O> {
  RangeSetBy<T, O>.of(runs(members).map(run => @range(sample_of(run), operand(position))))
}

// The members according to the real code, to compare with the model's.
pub fn Scale.members_of(self, range: RangeBy<T, O>) -> List<Int> {
  probes.filter(probe => range.contains(@value(probe, probe_choice)))
}

// A value's place, found without asking the order.
pub fn Scale.probe_of(self, value: T) -> Int {
  at = @groups.find_where(group => group.any(member => is_same(member, value)))
    else panic("each end is one of the scale's values")

  probes[at]
}

// A NaN that comes back unchanged still isn't `==` to itself.
pub fn is_same<T: Equal>(a: T, b: T) -> Bool { a == b or (a != a and b != b) }

// There has to be a piece for each run of the members, with each end from the earliest operand that
// has an end at the same cut.
pub fn Scale.expect_pieces(self, set: RangeSetBy<T, O>, members: [Int], operands: [List<Int>]) {
  expected = runs(members).map(run => {
    (lower, upper) = (supplier(operands, run[0]), supplier(operands, run[run.size - 1] + 1))
    @range(sample_of(run), Choices { lower, upper })
  })

  expect set.pieces() == expected
}

// The position of the earliest operand that has an end just below a probe.
fn supplier(operands: [List<Int>], probe: Int) -> Int {
  // An unbounded end may have no supplier, and holds no value.
  operands.find_where(members => members.has(probe - 1) != members.has(probe)) else 0
}
