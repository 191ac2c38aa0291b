// Sets whose order isn't total.

import cutrange { Order, RangeBy, RangeSetBy }
import random

type OrEqual {}
type Always {}
type Scrambled {}

OrEqual is Order<Int> {
  fn is_before(a: Int, b: Int) -> Bool { a <= b }
}

Always is Order<Int> {
  fn is_before(_a: Int, _b: Int) -> Bool { true }
}

Scrambled is Order<Int> {
  fn is_before(a: Int, b: Int) -> Bool { (a * 7919 + b * 104_729 + a * b) % 7 < 3 }
}

// The answers may be wrong, so this only asks that the calls return and leave the storage sound.
fn call_everything<O: Order<Int>>() {
  var rng = random.new(1)
  ranges = List.filled_by(5000, _ => RangeBy<Int, O>.closed_open(rng.below(9999), rng.below(9999)))
  made = RangeSetBy<Int, O>.of(ranges)
  var set = copy made
  for value, range in ranges {
    if value % 3 == 0 { set.remove(range) } else { set.add(range) }
    _ = (set.contains(value), set.piece_containing(value), set.span())
    _ = (set.intersects(range), set.encloses(range), set.covered_part(range), set.free_part(range))
    _ = set.seek_forward(value) catch _ { value }
    _ = set.seek_backward(value) catch _ { value }
  }

  _ = (set.union(made), set.intersection(made), set.difference(made), set.complement())
  _ = ("{set}", set == made)
  _ = (set.convert(n => -n), set.convert_by<Int, O>(n => n / 2))
  expect set.pieces().size == set.piece_count()
}

test "no call panics or hangs if the order isn't total" {
  call_everything<OrEqual>()
  call_everything<Always>()
  call_everything<Scrambled>()
}
