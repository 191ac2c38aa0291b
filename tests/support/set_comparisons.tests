// Compares each call on sets with the model, apart from converting.

import cutrange { Order, RangeBy, RangeSetBy, SeekError }
import ./model { Sample, probes, runs, sample_of, samples, subsets }
import ./scale { Scale, is_same, operand, probe_choice, second_range }

pub fn compare_sets<T: Copy + Equal + Owned, O: Order<T>>(scale: Scale<T, O>) {
  compare_set_pieces(scale)
  compare_making_sets(scale)
  compare_questions(scale)
  compare_seeks(scale)
  compare_windows(scale)
  compare_changes(scale)
  compare_complements(scale)
}

fn compare_set_pieces<T: Copy + Equal + Owned, O: Order<T>>(scale: Scale<T, O>) {
  sets = subsets().map(members => scale.set(members, 0))
  for at, members in subsets() {
    set = sets[at]
    expect set.pieces().map(piece => scale.members_of(piece)) == runs(members)
    expect set.piece_count() == runs(members).size and set.is_empty() == members.is_empty()
    expect set.span()
      == if members.is_empty() {
        RangeBy<T, O>.empty()
      } else {
        scale.range(sample_of(members), operand(0))
      }

    expect sets.count(other => other == set) == 1 and set == scale.set(members, 0)
  }
}

fn compare_making_sets<T: Copy + Equal + Owned, O: Order<T>>(scale: Scale<T, O>) {
  for a in samples() {
    for b in samples() { compare_made_set(scale, [a, b]) }
  }
}

pub fn compare_made_set<T: Copy + Equal + Owned, O: Order<T>>(scale: Scale<T, O>, given: [Sample]) {
  operands = given.map(sample => sample.members())
  set = RangeSetBy<T, O>.of(List.filled_by(given.size, at => scale.range(given[at], operand(at))))
  scale.expect_pieces(
    set,
    probes.filter(probe => operands.any(members => members.has(probe))),
    operands,
  )
}

fn compare_questions<T: Copy + Equal + Owned, O: Order<T>>(scale: Scale<T, O>) {
  for members in subsets() {
    set = scale.set(members, 0)
    for probe in probes {
      value = scale.value(probe, probe_choice)
      pieces = runs(members)
        .filter(run => run.has(probe))
        .map(run => scale.range(sample_of(run), operand(0)))
      expect set.contains(value) == members.has(probe)
      expect set.piece_containing(value) == pieces.first()
    }

    for sample in samples() {
      expect set.intersects(scale.range(sample, second_range))
        == sample.members().any(probe => members.has(probe))
      expect set.encloses(scale.range(sample, second_range))
        == sample.members().all(probe => members.has(probe))
    }
  }
}

fn compare_seeks<T: Copy + Equal + Owned, O: Order<T>>(scale: Scale<T, O>) {
  for members in subsets() {
    set = scale.set(members, 0)
    for probe in probes {
      value = scale.value(probe, probe_choice)
      next = members.first_where(member => member >= probe)
      previous = members.last_where(member => member <= probe)
      expect_landing(scale, probe, next, () => set.seek_forward(value))
      expect_landing(scale, probe, previous, () => set.seek_backward(value))
    }
  }
}

// `nearest` is the first member that a seek from the probe comes to. An odd one is the gap beside
// an open end.
fn expect_landing<T: Copy + Equal + Owned, O: Order<T>>(
  scale: Scale<T, O>,
  probe: Int,
  nearest: Int?,
  seek: fn() -> T fails SeekError,
) {
  match nearest {
    none => expect seek() fails :no_piece
    some(member) if member == probe => expect is_same(seek(), scale.value(probe, probe_choice))
    some(member) if member % 2 == 0 => expect seek() == scale.value(member, 0)
    some(_) => expect seek() fails :open_end
  }
}

fn compare_windows<T: Copy + Equal + Owned, O: Order<T>>(scale: Scale<T, O>) {
  for members in subsets() {
    set = scale.set(members, 0)
    for sample in samples() {
      (window, inside) = (scale.range(sample, operand(1)), sample.members())
      covered = inside.filter(probe => members.has(probe))
      scale.expect_pieces(set.covered_part(window), covered, [members, inside])
    }

    // The window is the first operand of the free part.
    second = scale.set(members, 1)
    for sample in samples() {
      (window, inside) = (scale.range(sample, operand(0)), sample.members())
      free = inside.filter(probe => not members.has(probe))
      scale.expect_pieces(second.free_part(window), free, [inside, members])
    }
  }
}

fn compare_changes<T: Copy + Equal + Owned, O: Order<T>>(scale: Scale<T, O>) {
  for members in subsets() {
    set = scale.set(members, 0)
    for sample in samples() {
      (range, inside) = (scale.range(sample, operand(1)), sample.members())
      var more = copy set, less = copy set
      more.add(range)
      less.remove(range)
      either = probes.filter(probe => members.has(probe) or inside.has(probe))
      scale.expect_pieces(more, either, [members, inside])
      scale.expect_pieces(less, members.filter(probe => not inside.has(probe)), [members, inside])
    }

    scale.expect_pieces(set, members, [members])
  }
}

fn compare_complements<T: Copy + Equal + Owned, O: Order<T>>(scale: Scale<T, O>) {
  for members in subsets() {
    others = probes.filter(probe => not members.has(probe))
    scale.expect_pieces(scale.set(members, 0).complement(), others, [members])
  }
}

// There are 262,144 pairs of sets, so `compare_sets` leaves this out.
pub fn compare_combining_sets<T: Copy + Equal + Owned, O: Order<T>>(scale: Scale<T, O>) {
  all = subsets()
  seconds = all.map(members => scale.set(members, 1))
  for a in all {
    first = scale.set(a, 0)
    for at, b in all {
      either = probes.filter(probe => a.has(probe) or b.has(probe))
      scale.expect_pieces(first.union(seconds[at]), either, [a, b])
      scale.expect_pieces(first.intersection(seconds[at]), a.filter(probe => b.has(probe)), [a, b])
      scale.expect_pieces(first.difference(seconds[at]), a.filter(probe => not b.has(probe)), [
        a,
        b,
      ])
    }
  }
}
