# Notes

## Open questions about the spec
- **What does "any type the user can totally order" cover?** Stet's `<` leaves out variants, and only orders a record by its fields. So a range uses `<` by default, and a user can name an order of their own for any type.
- **Do floats count?** A NaN keeps `<` from being total. Floats are accepted, and a NaN comes after every other value, infinity included. So clamping a NaN into [0, 1] gives 1, and [0, NaN] holds every number from 0 up, with no warning. The alternative is to refuse a NaN, which adds a failure to clamping and to the constructors.
- **Where does a key with a NaN inside it belong?** It comes last, whatever its other parts are. So a scan from (1, 0) to (5, 0) skips (3, NaN), though `<` puts it between them, and a scan from (9, 0) up includes it. The default order can't look inside a value, and `<` alone isn't total. A user's own order can keep such a key in its place. The alternative is to refuse it, as above.
- **Are reversed ends, as in [5, 1], a mistake?** Emptiness is judged from the cuts alone, so they make the empty range, and aren't refused or swapped.

## Rules that must always hold
1. A range holds just the values between its ends. It's empty just when its lower cut isn't before its upper cut, so the open range between 1 and 2 isn't empty.
2. A value lies in an intersection just when it lies in both ranges.
3. A span holds both ranges, and no smaller range does.
4. Subtraction leaves at most two pieces, which hold just the values in the first range and outside the second.
5. Exactly one relation holds between any two non-empty ranges, and swapping them gives its converse.
6. Clamping gives the nearest value in the range. It fails just when the range is empty or the value would land on an open end.
7. The default order is that of `<`, except that the values that are or hold a NaN come last.

## Other rules
- Where two ranges have tied lower ends or tied upper ends, such as "ann" and "ANN" or 0.0 and -0.0, an intersection or a span keeps the first range's.
- All the values that are or hold a NaN are tied, such as (0, NaN) and (9, NaN). One can be an end, but the range then isn't `==` to itself.
- An end at a type's greatest or least value, or at a float's infinity, is still a bounded end. So the range above the largest Int isn't empty.
- Clamping never steps to a neighbouring value. Clamping 9 into [1, 5) fails, and doesn't give 4.
- A range prints its values as they are, with no quotes. That text is for people, and isn't meant to be read back.
