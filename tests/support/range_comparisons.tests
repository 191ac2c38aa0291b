// Compares each call on ranges with the model, apart from converting.

import cutrange { Order, Relation }
import ./model { are_related, probes, runs, samples }
import ./scale { Scale, first_range, is_same, probe_choice, second_range }

pub fn compare_ranges<T: Copy + Equal + Owned, O: Order<T>>(scale: Scale<T, O>) {
  compare_members(scale)
  compare_ends(scale)
  compare_equality(scale)
  compare_intersections(scale)
  compare_spans(scale)
  compare_subtractions(scale)
  compare_clamping(scale)
  compare_relations(scale)
}

pub fn compare_members<T: Copy + Equal + Owned, O: Order<T>>(scale: Scale<T, O>) {
  for sample in samples() {
    expect scale.members_of(scale.range(sample, first_range)) == sample.members()
    expect scale.range(sample, first_range).is_empty() == sample.members().is_empty()
  }
}

pub fn compare_ends<T: Copy + Equal + Owned, O: Order<T>>(scale: Scale<T, O>) {
  for sample in samples() {
    given = (scale.end(sample.lower, first_range.lower), scale.end(sample.upper, first_range.upper))
    expect scale.range(sample, first_range).ends()
      == if sample.members().is_empty() { none } else { some(given) }
  }
}

pub fn compare_equality<T: Copy + Equal + Owned, O: Order<T>>(scale: Scale<T, O>) {
  for a in samples() {
    for b in samples() {
      expect (scale.range(a, first_range) == scale.range(b, first_range))
        == (a.members() == b.members())
    }
  }
}

pub fn compare_intersections<T: Copy + Equal + Owned, O: Order<T>>(scale: Scale<T, O>) {
  for a in samples() {
    for b in samples() {
      (first, second) = (scale.range(a, first_range), scale.range(b, second_range))
      common = a.members().filter(value => b.members().has(value))
      expect scale.members_of(first.intersection(second)) == common
      expect first.intersection(second).is_empty() == common.is_empty()
      expect first.intersects(second) == not common.is_empty()
      expect first.encloses(second) == (common == b.members())
    }
  }
}

pub fn compare_spans<T: Copy + Equal + Owned, O: Order<T>>(scale: Scale<T, O>) {
  for a in samples() {
    for b in samples() {
      span = scale.range(a, first_range).span(scale.range(b, second_range))
      either = a.members() + b.members()
      spanned = probes.filter(probe => either.any(x => x <= probe) and either.any(x => x >= probe))
      expect scale.members_of(span) == spanned
      expect span.is_empty() == spanned.is_empty()
    }
  }
}

pub fn compare_subtractions<T: Copy + Equal + Owned, O: Order<T>>(scale: Scale<T, O>) {
  for a in samples() {
    for b in samples() {
      left = a.members().filter(value => not b.members().has(value))
      expect scale.range(a, first_range)
          .subtract(scale.range(b, second_range))
          .list()
          .map(piece => scale.members_of(piece))
        == runs(left)
    }
  }
}

pub fn compare_clamping<T: Copy + Equal + Owned, O: Order<T>>(scale: Scale<T, O>) {
  for sample in samples() {
    for probe in probes {
      (range, value) = (scale.range(sample, first_range), scale.value(probe, probe_choice))
      nearest = sample.members().min_by(member => (member - probe).abs()) else {
        expect range.clamp(value) fails :empty
        continue
      }

      if nearest == probe {
        expect is_same(range.clamp(value), value)
      } else if nearest % 2 == 0 {
        choice = if probe < nearest { first_range.lower } else { first_range.upper }
        expect range.clamp(value) == scale.value(nearest, choice)
      } else if probe < nearest {
        expect range.clamp(value) fails :open_lower_end
      } else {
        expect range.clamp(value) fails :open_upper_end
      }
    }
  }
}

pub fn compare_relations<T: Copy + Equal + Owned, O: Order<T>>(scale: Scale<T, O>) {
  var seen = Set<Relation>()
  for a in samples() {
    for b in samples() {
      (first, second) = (scale.range(a, first_range), scale.range(b, second_range))
      found = first.relation_to(second) else {
        expect a.members().is_empty() or b.members().is_empty()
        continue
      }

      (a_members, b_members) = (a.members(), b.members())
      expect Relation.all.filter(candidate => are_related(candidate, a_members, b_members))
        == [found]
      expect second.relation_to(first) == found.converse
      seen.add(found)
    }
  }

  expect seen.size == 13
}
