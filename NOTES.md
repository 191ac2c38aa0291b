# Notes

## Open questions about the spec
- Does rule 15 cover a program whose own claim relies on a set's rules? The ticket has no such case. Most of those release, but not in an order by `unicode.name_key`. For now that's a limit, and README.md gives the way round it.

## Rules that must always hold
1. A range holds just the values between its ends. It's empty just when its lower cut isn't before its upper cut, so the open range between 1 and 2 isn't empty.
2. A value lies in an intersection just when it lies in both ranges.
3. A span holds both ranges, and no smaller range does.
4. Subtraction leaves at most two pieces, which hold just the values in the first range and outside the second.
5. Exactly one relation holds between any two non-empty ranges, and swapping them gives its converse.
6. Clamping gives the nearest value in the range. It fails just when the range is empty or the value would land on an open end.
7. The default order is that of `<`, except that the values that are or hold a NaN come last.
8. However a set came about, no piece is empty, and the pieces ascend with a gap between neighbours.
9. A set holds just the right values: any of its ranges' when made, either operand's for a union or an addition, both's for an intersection, only the first's for a difference or a removal, and all others for a complement.
10. A window's covered and free parts share nothing, and together make up exactly the window.
11. Converting leaves the original as it was.
12. Converting by a function that returns its argument, into the same order, gives the same range or set back.
13. When a range or a set of integers is shifted by a fixed amount, a value is in the original just when the shifted value is in the result.
14. No call panics or hangs because a user's order isn't total. The rules above trust that it is, so its answers may then be wrong.
15. Using a set doesn't stop a correct program from being released, whether it's a tool, a server, a page or a library.
16. Adding or removing 20,000 ranges takes well under a second, whatever the set has been through.

## Other rules
- Ranges and sets go by `<`, unless the user supplies an order of their own, which they can for any type.
- Reversed ends, as in [5, 1], make the empty range. They aren't refused or swapped.
- A NaN, alone or inside a key, is accepted by ranges and sets, and comes last. So clamping a NaN into [0, 1] gives 1, and a scan from (1, 0) to (5, 0) skips (3, NaN). README.md has to warn of this.
- Where two ranges have tied lower ends or tied upper ends, such as "ann" and "ANN" or 0.0 and -0.0, an intersection or a span keeps the first range's.
- All the values that are or hold a NaN are tied, such as (0, NaN) and (9, NaN). One can be an end, but the range or the set then isn't `==` to itself.
- An end at a type's greatest or least value, or at a float's infinity, is still a bounded end. So the range above the largest Int isn't empty.
- Clamping never steps to a neighbouring value. Clamping 9 into [1, 5) fails, and doesn't give 4.
- A range prints its values as they are, with no quotes. That text is for people, and isn't meant to be read back.
- In a set, ranges that overlap or meet become one piece, and empty ones add nothing. That goes by the cuts alone, so [1, 2] and [3, 4] stay apart, and (1, 2) is a real piece.
- Sets are equal just when their pieces are. A set prints as `{[9, 12), [13, 17)}`, or `{}`.
- A copy of a set that's kept from before a change stays as it was.
- Every set encloses the empty range.
- Seeking forward gives the value if the set holds it, and otherwise the value at the next piece's lower end. It fails if that end is open or no piece lies that way, and says which. It never steps to a neighbouring value or skips a piece. Seeking backward mirrors this.
- Where tied ends could supply the same end of a piece, the first operand's is kept. That's the earliest range when making a set, the set when adding, removing or finding the covered part, and the window when finding the free part.
- Making a set from a million shuffled ranges, or combining two such sets, takes a few seconds at most. Adding or removing 20,000 ranges one at a time, in any order, takes well under a second, even in a set of a million pieces.
- Questions and seeks don't walk the set, and a window's cost grows with the pieces that it touches, not with the rest.
- Converting gives each bounded end the function's result for its value, and keeps it open or closed. An unbounded end stays unbounded, and the empty range or set stays empty.
- The result of converting is in the default order unless the user names another, whatever the original's order was.
- Converting never refuses a function that doesn't keep the order. A converted range is the one that its new ends make, so it's empty if they're reversed or leave no room. A converted set is the one that its converted pieces make, so they may vanish, join or change places. Of tied ends, the earliest piece's is kept.
- The function is called once for each bounded end, from the lowest to the highest, and on nothing else. If it fails, converting stops and passes the failure on.
- Converting a set of a million pieces takes a few seconds at most.
