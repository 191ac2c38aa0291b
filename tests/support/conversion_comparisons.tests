// Compares converting with the model.

import cutrange { Order }
import ./model { moves, probes, runs, sample_of, samples, subsets }
import ./scale { Scale, first_range, probe_choice, second_range }

pub fn compare_converting_ranges<T: Copy + Equal + Owned, O: Order<T>>(scale: Scale<T, O>) {
  for sample in samples() {
    range = scale.range(sample, first_range)
    expect range.convert_by<T, O>(value => value) == range

    // The ends go to the model's own numbers, and from there back to the scale's values.
    var asked = List<Int>()
    numbers = range.convert(value => {
      asked.push(scale.probe_of(value))
      scale.probe_of(value)
    })

    expect asked == sample.bounded_ends()
    expect probes.filter(probe => numbers.contains(probe)) == sample.members()
    expect numbers.convert_by<T, O>(place => scale.value(place, probe_choice))
      == scale.range(sample, second_range)
    expect range == scale.range(sample, first_range)
  }
}

pub fn compare_converting_sets<T: Copy + Equal + Owned, O: Order<T>>(scale: Scale<T, O>) {
  for members in subsets() {
    set = scale.set(members, 0)
    scale.expect_pieces(set.convert_by<T, O>(value => value), members, [members])

    var asked = List<Int>()
    numbers = set.convert(value => {
      asked.push(scale.probe_of(value))
      scale.probe_of(value)
    })

    expect asked == runs(members).flat_map(run => sample_of(run).bounded_ends())
    expect probes.filter(probe => numbers.contains(probe)) == members
    scale.expect_pieces(set, members, [members])
  }
}

// There are 256 ways to move the four places among themselves, and most don't keep their order.
// Each piece takes its own values from the groups, so the answer's ends show where they came from.
pub fn compare_moving_sets<T: Copy + Equal + Owned, O: Order<T>>(scale: Scale<T, O>) {
  for members in subsets() {
    set = scale.set(members, 0)
    pieces = runs(members).map(run => sample_of(run))
    var choices = List<Int>()
    for at, piece in pieces { choices.grow_by(piece.bounded_ends().size, at) }

    for move in moves() {
      var calls = 0
      moved = set.convert_by<T, O>(value => {
        calls += 1
        scale.value(move[scale.probe_of(value)], choices[calls - 1])
      })

      operands = pieces.map(piece => piece.moved(move).members())
      in_any = probes.filter(probe => operands.any(piece => piece.has(probe)))
      scale.expect_pieces(moved, in_any, operands)
    }
  }
}
