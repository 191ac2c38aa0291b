// Compares ranges and sets of any type, in any order, with the model.

import cutrange { End, Order, RangeBy, RangeSetBy, Relation, SeekError }
import ./model { Sample, are_related, moves, probes, runs, sample_of, samples, subsets }

// The values that stand for the model's probes, from least to greatest. Each group is of values
// that are tied. What's expected comes from their places here, and never from asking the order.
pub data Scale<T: Copy + Equal + Owned, O: Order<T>> { groups: List<List<T>> }
  where groups.size == probes.size

pub fn Scale.without_ties(values: [T]) -> Scale<T, O> {
  Scale { groups: values.map(value => [value].list()) }
}

// Ends and probes take different values of a group, so that they meet by a tie where there is one.
type Role = first_lower | first_upper | other

fn Scale.value(self, probe: Int, role: Role) -> T {
  group = @groups[probe - probes[0]]
  group[Int(role) % group.size]
}

fn Scale.end(self, end: End<Int>, role: Role) -> End<T> {
  match end {
    :closed(place) => :closed(@value(place, role))
    :open(place) => :open(@value(place, role))
    :unbounded => :unbounded
  }
}

// The sample as the range that an operation is called on.
fn Scale.first(self, sample: Sample) -> RangeBy<T, O> {
  RangeBy<T, O>.new(@end(sample.lower, :first_lower), @end(sample.upper, :first_upper))
}

// The sample as the range that an operation is given.
fn Scale.second(self, sample: Sample) -> RangeBy<T, O> {
  RangeBy<T, O>.new(@end(sample.lower, :other), @end(sample.upper, :other))
}

// The members according to the real code, to compare with the model's.
fn Scale.members_of(self, range: RangeBy<T, O>) -> List<Int> {
  probes.filter(probe => range.contains(@value(probe, :other)))
}

pub fn Scale.compare_everything(self) {
  @compare_members()
  @compare_ends()
  @compare_equality()
  @compare_intersections()
  @compare_spans()
  @compare_subtractions()
  @compare_clamping()
  @compare_relations()
  @compare_converting()
}

pub fn Scale.compare_members(self) {
  for sample in samples() {
    expect @members_of(@first(sample)) == sample.members()
    expect @first(sample).is_empty() == sample.members().is_empty()
  }
}

pub fn Scale.compare_ends(self) {
  for sample in samples() {
    given = (@end(sample.lower, :first_lower), @end(sample.upper, :first_upper))
    expect @first(sample).ends() == if sample.members().is_empty() { none } else { some(given) }
  }
}

pub fn Scale.compare_equality(self) {
  for a in samples() {
    for b in samples() {
      expect (@first(a) == @first(b)) == (a.members() == b.members())
    }
  }
}

pub fn Scale.compare_intersections(self) {
  for a in samples() {
    for b in samples() {
      (first, second) = (@first(a), @second(b))
      common = a.members().filter(value => b.members().has(value))
      expect @members_of(first.intersection(second)) == common
      expect first.intersection(second).is_empty() == common.is_empty()
      expect first.intersects(second) == not common.is_empty()
      expect first.encloses(second) == (common == b.members())
    }
  }
}

pub fn Scale.compare_spans(self) {
  for a in samples() {
    for b in samples() {
      span = @first(a).span(@second(b))
      either = a.members() + b.members()
      spanned = probes.filter(probe => either.any(x => x <= probe) and either.any(x => x >= probe))
      expect @members_of(span) == spanned
      expect span.is_empty() == spanned.is_empty()
    }
  }
}

pub fn Scale.compare_subtractions(self) {
  for a in samples() {
    for b in samples() {
      left = a.members().filter(value => not b.members().has(value))
      expect @first(a).subtract(@second(b)).list().map(piece => @members_of(piece)) == runs(left)
    }
  }
}

pub fn Scale.compare_clamping(self) {
  for sample in samples() {
    for probe in probes {
      (range, value) = (@first(sample), @value(probe, :other))
      nearest = sample.members().min_by(member => (member - probe).abs()) else {
        expect range.clamp(value) fails :empty
        continue
      }

      if nearest == probe {
        expect is_same(range.clamp(value), value)
      } else if nearest % 2 == 0 {
        role: Role = if probe < nearest { :first_lower } else { :first_upper }
        expect range.clamp(value) == @value(nearest, role)
      } else if probe < nearest {
        expect range.clamp(value) fails :open_lower_end
      } else {
        expect range.clamp(value) fails :open_upper_end
      }
    }
  }
}

// A NaN that comes back unchanged still isn't `==` to itself.
fn is_same<T: Equal>(a: T, b: T) -> Bool { a == b or (a != a and b != b) }

pub fn Scale.compare_relations(self) {
  var seen = Set<Relation>()
  for a in samples() {
    for b in samples() {
      (first, second) = (@first(a), @second(b))
      found = first.relation_to(second) else {
        expect a.members().is_empty() or b.members().is_empty()
        continue
      }

      (a_members, b_members) = (a.members(), b.members())
      expect Relation.all.filter(candidate => are_related(candidate, a_members, b_members))
        == [found]
      expect second.relation_to(first) == found.converse
      seen.add(found)
    }
  }

  expect seen.size == 13
}

// A value's place, found without asking the order.
fn Scale.probe_of(self, value: T) -> Int {
  at = @groups.find_where(group => group.any(member => is_same(member, value)))
    else panic("each end is one of the scale's values")

  probes[at]
}

pub fn Scale.compare_converting(self) {
  for sample in samples() {
    range = @first(sample)
    expect range.convert_by<T, O>(value => value) == range

    // The ends go to the model's own numbers, and from there back to the scale's values.
    var asked = List<Int>()
    numbers = range.convert(value => {
      asked.push(@probe_of(value))
      @probe_of(value)
    })

    expect asked == sample.bounded_ends()
    expect probes.filter(probe => numbers.contains(probe)) == sample.members()
    expect numbers.convert_by<T, O>(place => @value(place, :other)) == @second(sample)
    expect range == @first(sample)
  }
}

// Sets are too many to compare at each of the dates' scales, so `compare_everything` leaves them
// out.
pub fn Scale.compare_sets(self) {
  @compare_set_pieces()
  @compare_making_sets()
  @compare_questions()
  @compare_seeks()
  @compare_windows()
  @compare_changes()
  @compare_complements()
  @compare_converting_sets()
}

// Each operand takes its own value from a group, so the ends of an answer show where they came
// from.
fn Scale.operand(self, sample: Sample, position: Int) -> RangeBy<T, O> {
  role = Role.all[position % Role.all.size]
  RangeBy<T, O>.new(@end(sample.lower, role), @end(sample.upper, role))
}

fn Scale.set(self, members: [Int], position: Int) -> RangeSetBy<T, O> {
  RangeSetBy<T, O>.of(runs(members).map(run => @operand(sample_of(run), position)))
}

// There has to be a piece for each run of the members, with each end from the earliest operand that
// has an end at the same cut.
fn Scale.expect_pieces(self, set: RangeSetBy<T, O>, members: [Int], operands: [List<Int>]) {
  expected = runs(members).map(run => {
    sample = sample_of(run)
    lower = @end(sample.lower, supplier(operands, run[0]))
    upper = @end(sample.upper, supplier(operands, run[run.size - 1] + 1))
    RangeBy<T, O>.new(lower, upper)
  })

  expect set.pieces() == expected
}

// The role of the earliest operand that has an end just below a probe.
fn supplier(operands: [List<Int>], probe: Int) -> Role {
  // An unbounded end may have no supplier, and holds no value.
  position = operands.find_where(members => members.has(probe - 1) != members.has(probe)) else 0
  Role.all[position % Role.all.size]
}

fn Scale.compare_set_pieces(self) {
  sets = subsets().map(members => @set(members, 0))
  for at, members in subsets() {
    set = sets[at]
    expect set.pieces().map(piece => @members_of(piece)) == runs(members)
    expect set.piece_count() == runs(members).size and set.is_empty() == members.is_empty()
    expect set.span()
      == if members.is_empty() { RangeBy<T, O>.empty() } else { @operand(sample_of(members), 0) }
    expect sets.count(other => other == set) == 1 and set == @set(members, 0)
  }
}

fn Scale.compare_making_sets(self) {
  for a in samples() {
    for b in samples() { @compare_made_set([a, b]) }
  }
}

pub fn Scale.compare_made_set(self, given: [Sample]) {
  operands = given.map(sample => sample.members())
  set = RangeSetBy<T, O>.of(List.filled_by(given.size, at => @operand(given[at], at)))
  @expect_pieces(set, probes.filter(probe => operands.any(members => members.has(probe))), operands)
}

fn Scale.compare_questions(self) {
  for members in subsets() {
    set = @set(members, 0)
    for probe in probes {
      value = @value(probe, :other)
      pieces = runs(members).filter(run => run.has(probe)).map(run => @operand(sample_of(run), 0))
      expect set.contains(value) == members.has(probe)
      expect set.piece_containing(value) == pieces.first()
    }

    for sample in samples() {
      expect set.intersects(@second(sample)) == sample.members().any(probe => members.has(probe))
      expect set.encloses(@second(sample)) == sample.members().all(probe => members.has(probe))
    }
  }
}

fn Scale.compare_seeks(self) {
  for members in subsets() {
    set = @set(members, 0)
    for probe in probes {
      value = @value(probe, :other)
      @expect_landing(
        probe,
        members.first_where(member => member >= probe),
        () => set.seek_forward(value),
      )
      @expect_landing(
        probe,
        members.last_where(member => member <= probe),
        () => set.seek_backward(value),
      )
    }
  }
}

// `nearest` is the first member that a seek from the probe comes to. An odd one is the gap beside
// an open end.
fn Scale.expect_landing(self, probe: Int, nearest: Int?, seek: fn() -> T fails SeekError) {
  match nearest {
    none => expect seek() fails :no_piece
    some(member) if member == probe => expect is_same(seek(), @value(probe, :other))
    some(member) if member % 2 == 0 => expect seek() == @value(member, Role.all[0])
    some(_) => expect seek() fails :open_end
  }
}

fn Scale.compare_windows(self) {
  for members in subsets() {
    set = @set(members, 0)
    for sample in samples() {
      (window, inside) = (@operand(sample, 1), sample.members())
      covered = inside.filter(probe => members.has(probe))
      @expect_pieces(set.covered_part(window), covered, [members, inside])
    }

    // The window is the first operand of the free part.
    second = @set(members, 1)
    for sample in samples() {
      (window, inside) = (@operand(sample, 0), sample.members())
      free = inside.filter(probe => not members.has(probe))
      @expect_pieces(second.free_part(window), free, [inside, members])
    }
  }
}

fn Scale.compare_changes(self) {
  for members in subsets() {
    set = @set(members, 0)
    for sample in samples() {
      (range, inside) = (@operand(sample, 1), sample.members())
      var more = copy set, less = copy set
      more.add(range)
      less.remove(range)
      either = probes.filter(probe => members.has(probe) or inside.has(probe))
      @expect_pieces(more, either, [members, inside])
      @expect_pieces(less, members.filter(probe => not inside.has(probe)), [members, inside])
    }

    @expect_pieces(set, members, [members])
  }
}

fn Scale.compare_complements(self) {
  for members in subsets() {
    others = probes.filter(probe => not members.has(probe))
    @expect_pieces(@set(members, 0).complement(), others, [members])
  }
}

fn Scale.compare_converting_sets(self) {
  for members in subsets() {
    set = @set(members, 0)
    @expect_pieces(set.convert_by<T, O>(value => value), members, [members])

    var asked = List<Int>()
    numbers = set.convert(value => {
      asked.push(@probe_of(value))
      @probe_of(value)
    })

    expect asked == runs(members).flat_map(run => sample_of(run).bounded_ends())
    expect probes.filter(probe => numbers.contains(probe)) == members
    @expect_pieces(set, members, [members])
  }
}

// There are 256 ways to move the four places among themselves, and most don't keep their order.
// Each piece takes its own values from the groups, so the answer's ends show where they came from.
pub fn Scale.compare_moving_sets(self) {
  for members in subsets() {
    set = @set(members, 0)
    pieces = runs(members).map(run => sample_of(run))
    var roles = List<Role>()
    for at, piece in pieces {
      roles.grow_by(piece.bounded_ends().size, Role.all[at % Role.all.size])
    }

    for move in moves() {
      var calls = 0
      moved = set.convert_by<T, O>(value => {
        calls += 1
        @value(move[@probe_of(value)], roles[calls - 1])
      })

      operands = pieces.map(piece => piece.moved(move).members())
      in_any = probes.filter(probe => operands.any(piece => piece.has(probe)))
      @expect_pieces(moved, in_any, operands)
    }
  }
}

// There are 262,144 pairs of sets, so `compare_sets` leaves this out.
pub fn Scale.compare_combining_sets(self) {
  all = subsets()
  seconds = all.map(members => @set(members, 1))
  for a in all {
    first = @set(a, 0)
    for at, b in all {
      either = probes.filter(probe => a.has(probe) or b.has(probe))
      @expect_pieces(first.union(seconds[at]), either, [a, b])
      @expect_pieces(first.intersection(seconds[at]), a.filter(probe => b.has(probe)), [a, b])
      @expect_pieces(first.difference(seconds[at]), a.filter(probe => not b.has(probe)), [a, b])
    }
  }
}
