# Reviews

## 2027-01-06, at 48467d3
I found two bugs, and no wrong answer. I called the package from programs that added it by `stet add`, and built and released them. These all behaved as README.md says:
- The answers in README.md's examples, Int's limits, NaN, both zeros, infinities, Bools, dates, and empty or non-ASCII text.
- Orders of a user's own: descending, ignoring case, fractions, and optionals with none first.
- 2.25 million random additions and removals with open and closed ends, against a list of flags, in sets of over 7,000 pieces. At 150 points on the way I also checked a kept copy, union, intersection, difference, a shift, a division and a round trip through text.
- A conversion that fails in the middle of 5,000 pieces, and which ends it was called on.
- A million tied, nested or separate ranges, printing and converting a million pieces, and changing a set of four million.

### Bug 1: a program that seeks forward in a set of names can't be released
Input: add the package to a new tool, and run `stet release` with this as its main file.

```stet
import local/cutrange { Order, RangeBy, RangeSetBy }
import unicode

type ByName {}

ByName is Order<Text> {
  fn is_before(a: Text, b: Text) -> Bool { unicode.name_key(a) < unicode.name_key(b) }
}

fn main() {
  names = RangeSetBy<Text, ByName>.of([RangeBy<Text, ByName>.closed("ann", "eve")])
  Console.print(names.seek_forward("Abe"))
}
```

Right answer: a release that prints `ann`, as `stet run` does. SPEC.md asks for a package that other programs import, "for any type the user can totally order". This order is total, and it's how Stet's guide says to compare names.

What it did: the release failed after 74 s and built nothing. It failed again on a second run, and in another project.

```
deps/local.cutrange/sets.stet:249:11: error: unproved: This call may not satisfy a `require` clause, and `must not panic` covers it. This is in package `local/cutrange`. Its author needs to fix it.
```

The release passes with `seek_backward` or `contains` in place of `seek_forward`. Seeking forward also passes with an order by `unicode.lower` (54 s) or `lower_ascii` (8 s), and with the fractions and the optionals.

### Bug 2: a set that has been through many changes gets hundreds of times slower, and holds gigabytes
Input: record ids one at a time, and replace each finished batch by one range. That takes 9 s, and leaves 100,599 pieces. The set never has more than 102,000. Then time the last two loops.

```stet
var set = RangeSet<Int>.empty()
for batch in 0..100_000 {
  start = batch * 1000
  for id in start..start + 600 { set.add(Range<Int>.point(id)) }
  if batch > 0 { set.add(Range<Int>.closed_open(start - 1000, start - 400)) }
}

holes = List.filled_by(20_000, i => Range<Int>.point(i * 1000 + 5))
for hole in holes { set.remove(hole) }
for hole in holes { set.add(hole) }
```

Right answer: NOTES.md says that adding or removing 20,000 ranges "takes well under a second, even in a set of a million pieces", and README.md says "a microsecond or two" for each.

What it did, built by `stet build`:

| | This set | An equal one, from `of(set.pieces())` |
|-|-|-|
| The 20,000 removals | 7.6 s | 0.022 s |
| The 20,000 additions | 5.4 s | 0.013 s |
| 20,000 removals at random places | 3.9 s | 0.020 s |
| One removal, of `less_than(50_000_000)` | 2.8 s | under 0.001 s |

The program's memory peaked at 1,776 MB, where one that makes as many pieces by `of` peaks at 13 MB. The answers stayed right. With half as many batches, the removals took 2.1 s and the peak was 890 MB.

It takes tens of millions of changes, but no batches are needed. I also added 200 million packets as `[i, i + 1)`, with the odd ones about 4,000 late and one in 2,000 lost. That left 101,998 pieces, with the same memory, and the removals took 8.1 s.

### For the owner to decide
Each of these follows the written rules, but could hurt a user.
1. **Should converting fail if the function doesn't keep the order?** This is NOTES.md's open question. `(hour + 6) % 24` turns the bookings `{[9, 12), [16, 20)}` into `{[15, 18)}`, so four booked hours look free. `n => "row/{n}"` looks harmless, but makes [9, 17) empty. Negating [3, +inf) gives [-3, +inf), which is the wrong side of -3, and README.md's warning has no such case.
2. **Should `convert` on a user's own order drop that order?** In an order that ignores case, putting "user/" before `{[ann, Bob], (eve, fay)}` gives `{(user/eve, user/fay)}`. Adding 1 to the descending `{[-9, -12), [-13, -14)}` gives `{}`. Both functions keep the set's own order, and the user only forgot `convert_by`.
3. **Should README.md warn of a prefix on an unbounded scan?** Putting "user/" before [m, +inf) gives [user/m, +inf), as the ticket asks. That holds another table's key, "wallet/1".
4. **Should a NaN be refused?** Clamping one into [0, 1] gives 1, and a scan from (1, 0) to (5, 0) skips (3, NaN), as README.md warns. Converting can now make one too: the square root of [-1, 4] is empty.
5. **Should there be a way to drop pieces that hold no integer?** With [1, 2] and [3, 4] booked, the free part of [1, 4] is `{(2, 3)}`, so it isn't empty though nothing is free. SPEC.md asks for this, and README.md explains it.
