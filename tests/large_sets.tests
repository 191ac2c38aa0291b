// Sets with enough pieces to fill several chunks, and sets whose order isn't total.

import cutrange { Order, Range, RangeBy, RangeSet, RangeSetBy }
import random

type Ints = Range<Int>

// The model has a flag for each integer, and a piece for each run of flags.
fn runs_of(flags: [Bool]) -> List<Ints> {
  var runs = List<Ints>(), start = 0
  for at, flag in flags {
    if not flag {
      start = at + 1
    } else if flags.get(at + 1) != true {
      runs.push(Ints.closed_open(start, at + 1))
    }
  }

  runs
}

test "a large set agrees with a list of flags through many changes" {
  size = 30_000
  var rng = random.new(each(1, 2, 3))
  var flags = List.filled(size, false), set = RangeSet<Int>.empty(), most_pieces = 0
  for _ in 0..12 {
    // Many short changes split the chunks, and a long one then joins or removes whole chunks.
    for step in 0..8000 {
      start = rng.below(size)
      end = min(start + rng.below(if step == 7999 { size } else { 4 }), size)
      is_adding = rng.below(2) == 0
      range = Ints.closed_open(start, end)
      if is_adding { set.add(range) } else { set.remove(range) }
      for at in start..end { flags[at] = is_adding }
      most_pieces = max(most_pieces, set.piece_count())
    }

    expect set.pieces() == runs_of(flags) and set == RangeSet<Int>.of(runs_of(flags))
    expect set.free_part(Ints.closed_open(0, size)).pieces() == runs_of(flags.map(flag => not flag))
    for at, flag in flags { expect set.contains(at) == flag }
  }

  expect most_pieces > 3000
}

type OrEqual {}
type Always {}
type Scrambled {}

OrEqual is Order<Int> {
  fn is_before(a: Int, b: Int) -> Bool { a <= b }
}

Always is Order<Int> {
  fn is_before(_a: Int, _b: Int) -> Bool { true }
}

Scrambled is Order<Int> {
  fn is_before(a: Int, b: Int) -> Bool { (a * 7919 + b * 104_729 + a * b) % 7 < 3 }
}

// The answers may be wrong, so this only asks that the calls return and leave the storage sound.
fn call_everything<O: Order<Int>>() {
  var rng = random.new(1)
  ranges = List.filled_by(5000, _ => RangeBy<Int, O>.closed_open(rng.below(9999), rng.below(9999)))
  made = RangeSetBy<Int, O>.of(ranges)
  var set = copy made
  for value, range in ranges {
    if value % 3 == 0 { set.remove(range) } else { set.add(range) }
    _ = (set.contains(value), set.piece_containing(value), set.span())
    _ = (set.intersects(range), set.encloses(range), set.covered_part(range), set.free_part(range))
    _ = set.seek_forward(value) catch _ { value }
    _ = set.seek_backward(value) catch _ { value }
  }

  _ = (set.union(made), set.intersection(made), set.difference(made), set.complement())
  _ = ("{set}", set == made)
  _ = (set.convert(n => -n), set.convert_by<Int, O>(n => n / 2))
  expect set.pieces().size == set.piece_count()
}

test "no call panics or hangs if the order isn't total" {
  call_everything<OrEqual>()
  call_everything<Always>()
  call_everything<Scrambled>()
}
