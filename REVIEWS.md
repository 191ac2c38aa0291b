# Reviews
Bugs 1 to 4 have since been fixed, and the owner has decided questions 1 to 9: the answers stay as they are.

## 2027-01-06, at 48467d3
I found two bugs, and no wrong answer. I called the package from programs that added it by `stet add`, and built and released them. These all behaved as README.md says:
- The answers in README.md's examples, Int's limits, NaN, both zeros, infinities, Bools, dates, and empty or non-ASCII text.
- Orders of a user's own: descending, ignoring case, fractions, and optionals with none first.
- 2.25 million random additions and removals with open and closed ends, against a list of flags, in sets of over 7,000 pieces. At 150 points on the way I also checked a kept copy, union, intersection, difference, a shift, a division and a round trip through text.
- A conversion that fails in the middle of 5,000 pieces, and which ends it was called on.
- A million tied, nested or separate ranges, printing and converting a million pieces, and changing a set of four million.

### Bug 1: a program that seeks forward in a set of names can't be released
Input: add the package to a new tool, and run `stet release` with this as its main file.

```stet
import local/cutrange { Order, RangeBy, RangeSetBy }
import unicode

type ByName {}

ByName is Order<Text> {
  fn is_before(a: Text, b: Text) -> Bool { unicode.name_key(a) < unicode.name_key(b) }
}

fn main() {
  names = RangeSetBy<Text, ByName>.of([RangeBy<Text, ByName>.closed("ann", "eve")])
  Console.print(names.seek_forward("Abe"))
}
```

Right answer: a release that prints `ann`, as `stet run` does. SPEC.md asks for a package that other programs import, "for any type the user can totally order". This order is total, and it's how Stet's guide says to compare names.

What it did: the release failed after 74 s and built nothing. It failed again on a second run, and in another project.

```
deps/local.cutrange/sets.stet:249:11: error: unproved: This call may not satisfy a `require` clause, and `must not panic` covers it. This is in package `local/cutrange`. Its author needs to fix it.
```

The release passes with `seek_backward` or `contains` in place of `seek_forward`. Seeking forward also passes with an order by `unicode.lower` (54 s) or `lower_ascii` (8 s), and with the fractions and the optionals.

### Bug 2: a set that has been through many changes gets hundreds of times slower, and holds gigabytes
Input: record ids one at a time, and replace each finished batch by one range. That takes 9 s, and leaves 100,599 pieces. The set never has more than 102,000. Then time the last two loops.

```stet
var set = RangeSet<Int>.empty()
for batch in 0..100_000 {
  start = batch * 1000
  for id in start..start + 600 { set.add(Range<Int>.point(id)) }
  if batch > 0 { set.add(Range<Int>.closed_open(start - 1000, start - 400)) }
}

holes = List.filled_by(20_000, i => Range<Int>.point(i * 1000 + 5))
for hole in holes { set.remove(hole) }
for hole in holes { set.add(hole) }
```

Right answer: NOTES.md says that adding or removing 20,000 ranges "takes well under a second, even in a set of a million pieces", and README.md says "a microsecond or two" for each.

What it did, built by `stet build`:

| | This set | An equal one, from `of(set.pieces())` |
|-|-|-|
| The 20,000 removals | 7.6 s | 0.022 s |
| The 20,000 additions | 5.4 s | 0.013 s |
| 20,000 removals at random places | 3.9 s | 0.020 s |
| One removal, of `less_than(50_000_000)` | 2.8 s | under 0.001 s |

The program's memory peaked at 1,776 MB, where one that makes as many pieces by `of` peaks at 13 MB. The answers stayed right. With half as many batches, the removals took 2.1 s and the peak was 890 MB.

It takes tens of millions of changes, but no batches are needed. I also added 200 million packets as `[i, i + 1)`, with the odd ones about 4,000 late and one in 2,000 lost. That left 101,998 pieces, with the same memory, and the removals took 8.1 s.

### For the owner to decide
Each of these follows the written rules, but could hurt a user.
1. **Should converting fail if the function doesn't keep the order?** This is NOTES.md's open question. `(hour + 6) % 24` turns the bookings `{[9, 12), [16, 20)}` into `{[15, 18)}`, so four booked hours look free. `n => "row/{n}"` looks harmless, but makes [9, 17) empty. Negating [3, +inf) gives [-3, +inf), which is the wrong side of -3, and README.md's warning has no such case.
2. **Should `convert` on a user's own order drop that order?** In an order that ignores case, putting "user/" before `{[ann, Bob], (eve, fay)}` gives `{(user/eve, user/fay)}`. Adding 1 to the descending `{[-9, -12), [-13, -14)}` gives `{}`. Both functions keep the set's own order, and the user only forgot `convert_by`.
3. **Should README.md warn of a prefix on an unbounded scan?** Putting "user/" before [m, +inf) gives [user/m, +inf), as the ticket asks. That holds another table's key, "wallet/1".
4. **Should a NaN be refused?** Clamping one into [0, 1] gives 1, and a scan from (1, 0) to (5, 0) skips (3, NaN), as README.md warns. Converting can now make one too: the square root of [-1, 4] is empty.
5. **Should there be a way to drop pieces that hold no integer?** With [1, 2] and [3, 4] booked, the free part of [1, 4] is `{(2, 3)}`, so it isn't empty though nothing is free. SPEC.md asks for this, and README.md explains it.

## 2027-01-06, a second review, at 8a17b92
I found two more bugs, which both stop an importer's release, and no wrong answer. The code hasn't changed, so bugs 1 and 2 are still open, and the numbers go on from above. I looked mostly at other kinds of importer, types of value and ways to keep a set. These all worked:
- Running and releasing tools with sets of IP addresses, big integers, UUIDs, timestamps, local times, F32, lists of floats or texts, version records, refined types, and keys whose newest version comes first. A recursive key released too.
- Releasing a server that uses a set, and a tool whose tasks share one.
- Converting by a function that prints, reads the clock, could panic, or borrows from the set's own texts.
- Building a million pieces from the top down, sliding them along and draining them, at under 3 s for each. Changing a large set by its own pieces, in a Map, or with Str ends was quick too.

### Bug 3: a web page or a library that uses a set can't be released, even with plain Ints
Input: run `stet new page web`, and add the package by `stet add`. Put this in site/src/app.stet, remove or replace the sample's test, and run `stet release`.

```stet
import local/cutrange { Range, RangeSet }

var booked = RangeSet<Int>.empty()

view Page() {
  <button on.click={@booked.add(Range<Int>.closed_open(9, 12))}>{"{@booked}"}</button>
}
```

Right answer: a released site. SPEC.md asks for "a package that other programs import", and a calendar is its first example. The page passes `stet prove` and `stet build`, and in a test a click shows `{[9, 12)}`.

What it did: the release failed with 14 errors, in chunked.stet and sets.stet, and built nothing. The first begins:

```
deps/local.cutrange/chunked.stet:55:11: error: unproved: This index may be out of range, and `must not panic` covers it. This is in package `local/cutrange`. Its author needs to fix it.
```

A page that only calls a set's `of` and `contains` fails too, and one that only uses a `Range` releases. Neither `stet prove deps` nor the page's own `must not panic` helps.

A library gets the same 14 errors. Run `stet new rooms package empty`, add the package, and put this in rooms.stet.

```stet
pub module

import local/cutrange { Range, RangeSet }

pub type Room { booked: RangeSet<Int> }

export fn Room.new() -> Room { Room { booked: RangeSet<Int>.empty() } }

export fn Room.book(edit self, start: Int, until: Int) {
  @booked.add(Range<Int>.closed_open(start, until))
}

export fn Room.is_booked(self, hour: Int) -> Bool { @booked.contains(hour) }
```

- `stet release rooms.stet --lib python -o dist` fails, and so do `c` and `js`. Without the line `pub module`, which its Stet callers need, the Python and JavaScript releases pass.
- `stet add ../rooms local/rooms`, in a tool, prints those errors and ends with "NOT READY". That tool did still release.

### Bug 4: a program with a constant set of texts or byte keys can't be released
Input: add the package to a new tool, and run `stet release` with this as its main file.

```stet
import local/cutrange { Range, RangeSet }

const reserved = RangeSet<Text>.of([Range<Text>.closed_open("sys/", "sys0")])

fn main() { Console.print("{reserved.contains("sys/log")}") }
```

Right answer: a release that prints `true`, as `stet run` does. Ranges of keys are SPEC.md's other example, and this is the default order. `stet prove` and `stet build` pass.

What it did: the release failed at once, in each project that I tried.

```
deps/local.cutrange/chunked.stet:15: not proved: the prover wasn't run on it, because it leads to code that isn't covered. If a constant calls a stored function, call that by its name. Otherwise that's Stet's fault, so please report it
```

It fails for `List<u8>` too. It passes for Int, u64, F64, Char and Date, or if `reserved` is a function, which makes the set again on each call.

### For the owner to decide
6. **Should combining a small set with a large one be quick?** Intersecting 1,000 requests of two pieces each with a million booked pieces took 39 s, and taking their differences took 33 s. `covered_part` or `free_part` on each request's pieces gave equal sets in under 2 ms in all. Each call is within README.md's times, so I don't count it as a bug.
7. **Should reversed ends be refused?** A night's booking written as `closed_open(22, 2)` is the empty range, as NOTES.md says. So it clashes with nothing in a room that's always booked, and an empty set of free hours encloses it. Either check would accept the booking.
8. **Should README.md warn of closed ends when converting to a finer unit?** The days [1, 2], times 24, are the hours [24, 48], as the ticket asks. That leaves out all but the first hour of day 2, though the function keeps the values apart and in order, which is all that README.md asks of it.
9. **Should a user be able to save a range or a set?** A record that holds either can't be `Json`, so a calendar has to take each range apart by `ends()`. SPEC.md doesn't ask for it, and README.md doesn't mention it.
