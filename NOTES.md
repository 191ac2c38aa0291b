# Notes

## Rules that must always hold
1. A range holds just the values between its ends. It's empty just when its lower cut isn't before its upper cut, so the open range between 1 and 2 isn't empty.
2. A value lies in an intersection just when it lies in both ranges.
3. A span holds both ranges, and no smaller range does.
4. Subtraction leaves at most two pieces, which hold just the values in the first range and outside the second.
5. Exactly one relation holds between any two non-empty ranges, and swapping them gives its converse.
6. Clamping gives the nearest value in the range. It fails just when the range is empty or the value would land on an open end.
7. The default order is that of `<`, except that the values that are or hold a NaN come last. README.md has to warn of this.
8. However a set came about, no piece is empty, and the pieces ascend with a gap between neighbours.
9. A set holds just the right values: any of its ranges' when made, either operand's for a union or an addition, both's for an intersection, only the first's for a difference or a removal, and all others for a complement.
10. A window's covered and free parts share nothing, and together make up exactly the window.
11. Converting leaves the original as it was.
12. Converting by a function that returns its argument, into the same order, gives the same range or set back.
13. When a range or a set of integers is shifted by a fixed amount, a value is in the original just when the shifted value is in the result.
14. No call panics or hangs because a user's order isn't total. The rules above trust that it is, so its answers may then be wrong.
15. Using a set doesn't stop a correct program from being released, whether it's a tool, a server, a page or a library. That doesn't promise that the program's own claims can be proved.
16. Adding or removing 20,000 ranges one at a time, in any order, takes well under a second, even in a set of a million pieces, and whatever the set has been through.

## Other rules
- A value that is or holds a NaN can be an end, but the range or the set then isn't `==` to itself.
- An end at a type's greatest or least value, or at a float's infinity, is still a bounded end. So the range above the largest Int isn't empty.
- A range or a set prints its values as they are, with no quotes, and the empty set prints as `{}`. That text is for people, and isn't meant to be read back.
- Making a set from a million shuffled ranges, combining two such sets or converting one takes a few seconds at most.
