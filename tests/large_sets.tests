// Sets with enough pieces to fill several chunks.

import cutrange { Range, RangeSet }
import random

type Ints = Range<Int>

// The model has a flag for each integer, and a piece for each run of flags.
fn runs_of(flags: [Bool]) -> List<Ints> {
  var runs = List<Ints>(), start = 0
  for at, flag in flags {
    if not flag {
      start = at + 1
    } else if flags.get(at + 1) != true {
      runs.push(Ints.closed_open(start, at + 1))
    }
  }

  runs
}

test "a large set agrees with a list of flags through many changes" {
  size = 30_000
  var rng = random.new(each(1, 2, 3))
  var flags = List.filled(size, false), set = RangeSet<Int>.empty(), most_pieces = 0
  for _ in 0..12 {
    // Many short changes split the chunks, and a long one then joins or removes whole chunks.
    for step in 0..8000 {
      start = rng.below(size)
      end = min(start + rng.below(if step == 7999 { size } else { 4 }), size)
      is_adding = rng.below(2) == 0
      range = Ints.closed_open(start, end)
      if is_adding { set.add(range) } else { set.remove(range) }
      for at in start..end { flags[at] = is_adding }
      most_pieces = max(most_pieces, set.piece_count())
    }

    expect set.pieces() == runs_of(flags) and set == RangeSet<Int>.of(runs_of(flags))
    expect set.free_part(Ints.closed_open(0, size)).pieces() == runs_of(flags.map(flag => not flag))
    for at, flag in flags { expect set.contains(at) == flag }
  }

  expect most_pieces > 3000
}

test "a large set can be emptied and used again, and its copy stays as it was" {
  var set = RangeSet<Int>.of(List.filled_by(5000, n => Ints.point(n)))
  kept = set
  set.remove(Ints.open(0, 4999))
  expect "{set}" == `{[0, 0], [4999, 4999]}`
  expect set == RangeSet<Int>.of([Ints.point(0), Ints.point(4999)])
  expect kept.piece_count() == 5000 and kept.contains(2500)

  set.remove(set.span())
  expect set == RangeSet<Int>.empty()
  set.add(Ints.point(7))
  expect "{set}" == `{[7, 7]}`
}
