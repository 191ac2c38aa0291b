// Examples of sets, as an importer uses them.

import cutrange { Range, RangeBy, RangeSet, RangeSetBy, SeekError }
import ./support/orders { Descending, IgnoringCase }

type Ints = Range<Int>
type IntSet = RangeSet<Int>

fn bookings() -> List<Ints> {
  [
    Ints.closed_open(13, 14),
    Ints.closed_open(9, 10),
    Ints.closed_open(10, 12),
    Ints.closed_open(11, 12),
    Ints.closed_open(16, 18),
    Ints.closed(5, 1),
  ]
}

test "bookings that overlap or meet become one piece" {
  booked = IntSet.of(bookings())
  expect "{booked}" == `{[9, 12), [13, 14), [16, 18)}`
  expect booked.piece_count() == 3 and booked.span() == Ints.closed_open(9, 18)
}

test "adding them one at a time gives an equal set" {
  var booked = IntSet.empty()
  for booking in bookings() { booked.add(booking) }
  expect booked == IntSet.of(bookings())
}

test "adding and removing leave a copy as it was" {
  var set = IntSet.of([Ints.closed(1, 2), Ints.closed(3, 4)])
  kept = set
  set.add(Ints.open(2, 3))
  expect "{set}" == `{[1, 4]}`
  set.remove(Ints.point(3))
  expect "{set}" == `{[1, 3), (3, 4]}`
  expect "{kept}" == `{[1, 2], [3, 4]}`
}

test "a set says which piece holds a value, and whether it intersects or encloses a range" {
  booked = IntSet.of(bookings())
  expect booked.contains(10) and booked.piece_containing(10) == Ints.closed_open(9, 12)
  expect not booked.contains(12) and booked.piece_containing(12) is none
  expect booked.encloses(Ints.closed_open(9, 12))
  expect booked.intersects(Ints.closed_open(11, 14))
    and not booked.encloses(Ints.closed_open(11, 14))
  expect not booked.intersects(Ints.closed_open(12, 13))
}

test "a seek lands on the value or the nearest closed end, and says why if it can't" {
  set = IntSet.of([Ints.closed_open(1, 3), Ints.open_closed(5, 7)])
  expect set.seek_forward(0) == 1 and set.seek_forward(2) == 2
  expect set.seek_forward(3) fails :open_end
  expect set.seek_forward(8) fails :no_piece
  expect set.seek_backward(9) == 7 and set.seek_backward(6) == 6
  expect set.seek_backward(5) fails :open_end
  expect set.seek_backward(0) fails :no_piece
}

expect "{SeekError.no_piece}" == "no piece of the set lies that way"
expect "{SeekError.open_end}" == "seeking would land on a piece's open end"

test "a window has a free part and a covered part" {
  (booked, day) = (IntSet.of(bookings()), Ints.closed_open(8, 17))
  expect "{booked.free_part(day)}" == `{[8, 9), [12, 13), [14, 16)}`
  expect "{booked.covered_part(day)}" == `{[9, 12), [13, 14), [16, 17)}`
}

test "both parts of an empty window are empty" {
  set = each(IntSet.empty(), IntSet.of(bookings()), IntSet.of([Ints.all()]))
  expect set.covered_part(Ints.empty()).is_empty() and set.free_part(Ints.empty()).is_empty()
}

test "pieces go by the cuts alone" {
  expect "{IntSet.of([Ints.closed(1, 2), Ints.closed(3, 4)])}" == `{[1, 2], [3, 4]}`
  expect not IntSet.of([Ints.closed(1, 2), Ints.closed(3, 4)]).encloses(Ints.closed(1, 4))
  expect "{IntSet.of([Ints.open(1, 2)])}" == `{(1, 2)}`
}

test "a complement has the gaps, even those that hold no integer" {
  expect "{IntSet.of([Ints.closed(1, 2), Ints.closed(3, 4)]).complement()}"
    == `{(-inf, 1), (2, 3), (4, +inf)}`
  expect "{IntSet.empty().complement()}" == `{(-inf, +inf)}`
  expect IntSet.empty().complement().complement() == IntSet.empty()
}

test "two sets have a union, an intersection and a difference each way" {
  a = IntSet.of([Ints.closed_open(1, 5), Ints.closed(8, 12)])
  b = IntSet.of([Ints.closed(3, 8), Ints.greater_than(12)])
  expect "{a.union(b)}" == `{[1, +inf)}`
  expect "{a.intersection(b)}" == `{[3, 5), [8, 8]}`
  expect "{a.difference(b)}" == `{[1, 3), (8, 12]}`
  expect "{b.difference(a)}" == `{[5, 8), (12, +inf)}`
}

test "no ranges make the empty set" {
  nothing = IntSet.of([])
  expect "{nothing}" == `{}` and nothing == IntSet.empty()
  expect nothing.is_empty() and nothing.span() == Ints.empty()
  expect nothing.encloses(Ints.empty())
  expect nothing.seek_forward(0) fails :no_piece
  expect nothing.seek_backward(0) fails :no_piece
}

type Names = RangeBy<Text, IgnoringCase>
type NameSet = RangeSetBy<Text, IgnoringCase>

fn ann_to_eve() -> NameSet {
  NameSet.of([Names.closed("BOB", "eve"), Names.closed("ann", "bob"), Names.closed("ANN", "EVE")])
}

test "of tied ends, a set keeps the earliest range's, and == tells them apart" {
  expect "{ann_to_eve()}" == `{[ann, eve]}`
  expect ann_to_eve() != NameSet.of([Names.closed("ANN", "EVE")])
}

test "an empty range supplies no end, and nor do many later ranges" {
  first = [Names.closed_open("ann", "aNN"), Names.closed("bob", "Eve"), Names.closed("Ann", "bob")]
  names = NameSet.of(first.list() + List.filled(3000, Names.closed("ANN", "EVE")))
  expect "{names}" == `{[Ann, Eve]}`
}

test "adding keeps the set's tied ends" {
  var names = ann_to_eve()
  names.add(Names.closed("ANN", "EVE"))
  expect "{names}" == `{[ann, eve]}`
}

test "the covered part keeps the set's tied ends, and the free part keeps the window's" {
  expect "{ann_to_eve().covered_part(Names.closed_open("ANN", "dan"))}" == `{[ann, dan)}`
  expect "{ann_to_eve().free_part(Names.open("EVE", "flo"))}" == `{(EVE, flo)}`
}

test "a difference keeps the first set's tied ends" {
  taken = NameSet.of([Names.less_than("ANN"), Names.open("bob", "dan")])
  expect "{ann_to_eve().difference(taken)}" == `{[ann, bob], [dan, eve]}`
}

type Countdown = RangeBy<Int, Descending>

fn countdowns() -> RangeSetBy<Int, Descending> {
  RangeSetBy<Int, Descending>.of([
    Countdown.closed(3, 1),
    Countdown.closed(9, 7),
    Countdown.open_closed(7, 5),
  ])
}

expect "{countdowns()}" == `{[9, 5], [3, 1]}`
expect countdowns().seek_forward(4) == 3

test "a set can borrow its ends" {
  line = "apple melon"
  var fruit = RangeSet<Str>.of([Range<Str>.closed_open(line[..5], line[6..])])
  expect "{fruit}" == `{[apple, melon)}`
  fruit.add(Range<Str>.point("plum"))
  fruit.remove(Range<Str>.less_than(line[6..8]))
  fruit = fruit.union(fruit.complement().covered_part(Range<Str>.point("fig")))
  expect "{fruit}" == `{[fig, fig], [me, melon), [plum, plum]}`
  expect fruit.seek_forward("kiwi") == "me"
}

test "the complement of every Int has two pieces, though they hold no value" {
  beyond = IntSet.of([Ints.closed(Int.min_value(), Int.max_value())]).complement()
  expect "{beyond}" == `{(-inf, -9223372036854775808), (9223372036854775807, +inf)}`
  expect not beyond.is_empty() and "{beyond.span()}" == "(-inf, +inf)"
  expect beyond.seek_forward(0) fails :open_end
  expect beyond.seek_backward(0) fails :open_end
}
