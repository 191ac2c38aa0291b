// A plain model of ranges, which knows nothing of cuts: a range is the list of its members.
//
// Ends are at even numbers, and each odd number stands for the gap between two of them. So a range
// has members just when it isn't empty. Four places are enough to arrange the ends of two ranges
// in every possible way.

import cutrange { End, Relation }

const places = [0, 2, 4, 6]

pub const probes = [-1, 0, 1, 2, 3, 4, 5, 6, 7]

pub data Sample { lower: End<Int>, upper: End<Int> }

// Every pair of ends, including those that are in the wrong order.
pub fn samples() -> List<Sample> {
  var ends: List<End<Int>> = [:unbounded]
  for place in places { ends.extend([:closed(place), :open(place)]) }
  ends.flat_map(lower => ends.map(upper => Sample { lower, upper }))
}

pub fn Sample.members(self) -> List<Int> {
  probes.filter(probe => {
    is_high_enough = match @lower {
      :closed(limit) => probe >= limit
      :open(limit) => probe > limit
      :unbounded => true
    }

    is_low_enough = match @upper {
      :closed(limit) => probe <= limit
      :open(limit) => probe < limit
      :unbounded => true
    }

    is_high_enough and is_low_enough
  })
}

// The places of the bounded ends, lower first. An empty range has no ends.
pub fn Sample.bounded_ends(self) -> List<Int> {
  if @members().is_empty() { return [] }
  [@lower, @upper].filter_map(end => match end {
    :closed(place) | :open(place) => some(place)
    :unbounded => none
  })
}

// Every function from places to places.
pub fn moves() -> List<Map<Int, Int>> {
  var found: List<List<(Int, Int)>> = [[]]
  for from in places {
    found = found.flat_map(pairs => places.map(to => pairs + [(from, to)]))
  }

  found.map(pairs => Map.of_pairs(pairs))
}

// The sample with the same kinds of end, at the places that its own are moved to.
pub fn Sample.moved(self, move: Map<Int, Int>) -> Sample {
  Sample { lower: moved_end(@lower, move), upper: moved_end(@upper, move) }
}

fn moved_end(end: End<Int>, move: Map<Int, Int>) -> End<Int> {
  match end {
    :closed(place) => :closed(move[place])
    :open(place) => :open(move[place])
    :unbounded => :unbounded
  }
}

// Splits a list of members wherever a probe is missing.
pub fn runs(members: [Int]) -> List<List<Int>> {
  var found = List<List<Int>>()
  for member in members {
    if not members.has(member - 1) { found.push([]) }
    found[found.size - 1].push(member)
  }

  found
}

// Every set that has its ends at the places, as the list of its members.
pub fn subsets() -> List<List<Int>> {
  var found: List<List<Int>> = [[]]
  for probe in probes { found.append(found.map(members => members + [probe])) }
  found
}

// The sample whose members are this run.
pub fn sample_of(run: [Int]) -> Sample {
  Sample {
    lower: end_at(run[0], run[0] - 1),
    upper: end_at(run[run.size - 1], run[run.size - 1] + 1),
  }
}

fn end_at(inside: Int, outside: Int) -> End<Int> {
  if not probes.has(outside) { return :unbounded }
  if places.has(inside) { :closed(inside) } else { :open(outside) }
}

// Whether a relation holds between two lists of members, neither of which is empty.
pub fn are_related(relation: Relation, a: [Int], b: [Int]) -> Bool {
  (a_first, a_last) = (a[0], a[a.size - 1])
  (b_first, b_last) = (b[0], b[b.size - 1])
  match relation {
    :before => a_last + 1 < b_first
    :meets => a_last + 1 == b_first
    :overlaps => a_first < b_first <= a_last < b_last
    :starts => a_first == b_first and a_last < b_last
    :during => b_first < a_first and a_last < b_last
    :finishes => b_first < a_first and a_last == b_last
    :equals => a == b
    :finished_by => are_related(:finishes, b, a)
    :contains => are_related(:during, b, a)
    :started_by => are_related(:starts, b, a)
    :overlapped_by => are_related(:overlaps, b, a)
    :met_by => are_related(:meets, b, a)
    :after => are_related(:before, b, a)
  }
}
