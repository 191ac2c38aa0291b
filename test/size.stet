// Runs sets at the sizes that they're meant for, and fails if an answer is wrong or too slow.

import cutrange { Range, RangeSet }
import random
import ./support/checks { Failure, check, timed }

const million = 1_000_000

fn shuffled(count: Size, seed: u64) -> List<Int> {
  var numbers = List.filled_by(count, i => i), rng = random.new(seed)
  rng.shuffle(edit numbers)
  numbers
}

fn a_million_windows() {
  set = RangeSet<Int>.of(shuffled(million, 1).map(i => Range<Int>.closed_open(2 * i, 2 * i + 1)))
  complement = set.complement()
  check(set.piece_count() == million and complement.piece_count() == million + 1, "the counts")
  check("{set.union(complement)}" == `{(-inf, +inf)}`, "the union with the complement")
  for i in 0..million {
    free = set.free_part(Range<Int>.closed_open(2 * i, 2 * i + 2))
    check(free.pieces() == [Range<Int>.closed_open(2 * i + 1, 2 * i + 2)], "a free part")
  }
}

// The package's `must not panic` covers the functions that this script converts by, though it
// doesn't cover an importer's.
fn checked_sum(a: Int, b: Int) -> Int {
  a.checked_add(b) else fail Failure { reason: "wrong: a sum overflows" }
}

fn a_million_shifted_pieces() {
  set = RangeSet<Int>.of(List.filled_by(million, i => Range<Int>.closed_open(2 * i, 2 * i + 1)))
  shifted = set.convert(n => checked_sum(n, 1))
  check(shifted.piece_count() == million, "the shifted count")
  check(shifted.span() == Range<Int>.closed_open(1, 2 * million), "the shifted span")
}

// `key` has to keep the order of the numbers.
fn run_with_keys<T: Ordered + Copy + Owned>(name: Str, key: fn(Int) -> T) {
  firsts = shuffled(million, 2).map(i => Range<T>.closed_open(key(8 * i), key(8 * i + 2)))
  seconds = shuffled(million, 3).map(i => Range<T>.closed_open(key(8 * i + 1), key(8 * i + 3)))
  var a = RangeSet<T>.empty()
  timed("{name}: making", 5s, () => a = RangeSet<T>.of(firsts))

  b = RangeSet<T>.of(seconds)
  timed("{name}: union", 5s, () => check(a.union(b).piece_count() == million, "a union"))
  timed(
    "{name}: intersection",
    5s,
    () => check(a.intersection(b).piece_count() == million, "an intersection"),
  )
  timed(
    "{name}: difference",
    5s,
    () => check(a.difference(b).piece_count() == million, "a difference"),
  )

  numbers = RangeSet<Int>.of(List.filled_by(million, i => Range<Int>.closed_open(8 * i, 8 * i + 2)))
  timed("{name}: converting", 5s, () => check(numbers.convert(key) == a, "converting"))

  // This moves each piece to a random place, so that they all have to be sorted again.
  starts = shuffled(million, 6).map(i => 8 * i)
  timed("{name}: converting out of order", 5s, () => {
    moved = numbers.convert(n => {
      start = starts.get(n / 8) else fail Failure { reason: "wrong: {n} isn't an end" }
      key(checked_sum(start, n % 8))
    })

    check(moved == a, "converting out of order")
  })

  timed("{name}: questions", 5s, () => {
    for i in shuffled(100_000, 4).map(i => i * 80) {
      point = Range<T>.point(key(i))
      check(a.contains(key(i)) and a.intersects(point) and a.encloses(point), "a question")
      check(b.seek_forward(key(i)) == key(i + 1) and a.seek_backward(key(i)) == key(i), "a seek")
      check(a.covered_part(point).pieces() == [point], "a covered part")
    }
  })

  // Each of these is a piece of its own, which lies among those of the large set.
  ascending = List.filled_by(20_000, i => Range<T>.closed_open(key(400 * i + 4), key(400 * i + 6)))
  for ranges in [ascending, ascending.reversed(), shuffled(20_000, 5).map(i => ascending[i])] {
    var small = RangeSet<T>.empty()
    add_and_remove("{name}, in a small set", edit small, ranges)
    add_and_remove("{name}, in a large set", edit a, ranges)
  }

  timed("{name}: removing everything", 1s, () => a.remove(Range<T>.all()))
  check(a.is_empty(), "removing everything")
}

fn add_and_remove<T: Ordered + Copy + Owned>(name: Str, edit set: RangeSet<T>, ranges: [Range<T>]) {
  count = set.piece_count()
  timed("{name}: adding", 1s, () => {
    for range in ranges { set.add(range) }
  })

  check(set.piece_count() == count + ranges.size, "adding")
  timed("{name}: removing", 1s, () => {
    for range in ranges { set.remove(range) }
  })

  check(set.piece_count() == count, "removing")
}

fn main() {
  timed("a million ranges and their windows", 10s, a_million_windows)
  timed("a million pieces, shifted", 10s, a_million_shifted_pieces)
  run_with_keys("integers", n => n)
  run_with_keys(
    "versioned keys",
    n => (copy "user/{(n / 4).zero_pad(12)}".bytes, u64(n.floor_mod(4))),
  )
}
