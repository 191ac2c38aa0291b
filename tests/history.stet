// Puts sets through many changes, and fails if that leaves them wrong, slow or large.
//
// test/history.sh builds and runs this. Anywhere in test/, Stet would take it for a script.

import cutrange { Range, RangeSet }
import random
import unix
import ../test/support/checks { Failure, check, timed }

const memory_limit = 100_000_000

fn check_memory(what: Str) {
  :ok(_, _, peak) = Process.resource_usage() else fail Failure { reason: "can't measure memory" }
  Console.print("{what}: a peak of {peak.with_commas()} bytes")
  if peak >= memory_limit { fail Failure { reason: "too large: {what}" } }
}

// Ids are recorded one at a time, and each finished batch is replaced by one range.
fn a_set_of_joined_batches() {
  var set = RangeSet<Int>.empty()
  for batch in 0..50_000 {
    start = 1000 * batch
    for id in start..start + 600 { set.add(Range<Int>.point(id)) }
    if batch > 0 { set.add(Range<Int>.closed_open(start - 1000, start - 400)) }
  }

  check(set.piece_count() == 50_599, "the batches")

  holes = List.filled_by(20_000, i => Range<Int>.point(1000 * i + 5))
  timed("removing", 200ms, () => {
    for hole in holes { set.remove(hole) }
  })

  check(set.piece_count() == 70_599, "removing")
  timed("adding", 200ms, () => {
    for hole in holes { set.add(hole) }
  })

  check(set.piece_count() == 50_599, "adding")
  timed("removing half", 200ms, () => set.remove(Range<Int>.less_than(25_000_000)))
  check(set.piece_count() == 25_599, "removing half")
  check_memory("joined batches")
}

fn grown_set(count: Size) -> RangeSet<Int> {
  var set = RangeSet<Int>.empty()
  for id in 0..count { set.add(Range<Int>.point(id)) }
  set
}

// Each set grows, and then loses most of its pieces, by removals or joins between a few places.
// Together they'd be far over the limit if they kept the memory that they once needed.
fn many_sets_that_were_larger(set_count: Size, piece_count: Size) {
  require piece_count > 0

  var sets = List<RangeSet<Int>>(), rng = random.new(1)
  for _ in 0..set_count {
    var set = grown_set(piece_count), low = 0
    for high in List.filled_by(3, _ => rng.below(piece_count)).sorted() + [piece_count] {
      between = Range<Int>.open(low, high)
      if rng.below(2) == 0 { set.remove(between) } else { set.add(between) }
      low = high
    }

    check(1 <= set.piece_count() <= 4, "a set that was larger")
    sets.push(set)
  }

  check_memory("{sets.size} sets that once had {piece_count} pieces")
}

fn main() {
  many_sets_that_were_larger(10_000, 600)
  many_sets_that_were_larger(2000, 5000)
  a_set_of_joined_batches()
}
