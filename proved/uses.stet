// What would hurt a user, in their own terms: with `<`, and with no cuts or orders.

part of proved

// A room is never booked twice for a night, and no guest is turned away from a room that's free.
pub proof fn stays_clash_just_when_they_share_a_night(a: (Date, Date), b: (Date, Date)) {
  spec first = Range<Date>.closed_open(a.0, a.1)
  spec second = Range<Date>.closed_open(b.0, b.1)
  spec later_arrival = if a.0 < b.0 { b.0 } else { a.0 }

  claim every night: Date { first.contains(night) == (a.0 <= night < a.1) }
  claim first.intersects(second) == (later_arrival < a.1 and later_arrival < b.1)
}

// A scan that's split at a file's bounds reads each of its keys once, and reads no others.
pub proof fn a_split_scan_reads_each_key_once(
  from: VersionedKey,
  until: VersionedKey,
  smallest: VersionedKey,
  largest: VersionedKey,
  key: VersionedKey,
) {
  spec scan = Range<VersionedKey>.closed_open(from, until)
  spec file = Range<VersionedKey>.closed(smallest, largest)
  spec is_wanted = from <= key < until
  spec is_in_file = smallest <= key <= largest

  claim scan.intersection(file).contains(key) == (is_wanted and is_in_file)
  claim scan.subtract(file).list().count(piece => piece.contains(key))
    == if is_wanted and not is_in_file { 1 } else { 0 }
}

// A night that's offered as free isn't booked, and a night that's asked about and isn't booked is
// offered.
pub fn is_offered(stays: [(Date, Date)], from: Date, until: Date, night: Date) -> Bool {
  claim result == (from <= night < until and not stays.any(stay => stay.0 <= night < stay.1))

  booked = RangeSet<Date>.of(stays.map(stay => Range<Date>.closed_open(stay.0, stay.1)))
  booked.free_part(Range<Date>.closed_open(from, until)).contains(night)
}

pub type Overflow {}

fn shift(value: Int, amount: Int) -> Int fails Overflow {
  value.checked_add(amount) else fail Overflow {}
}

// Shifting never gains or loses a value. These fail if an end or the value would overflow.
pub fn shifted_range_contains(range: Range<Int>, amount: Int, value: Int) -> Bool fails Overflow {
  claim if succeeds { result == range.contains(value) }

  range.convert(end => shift(end, amount)).contains(shift(value, amount))
}

// This one has a condition, which every set that the package makes is proved to meet.
pub fn shifted_set_contains(set: RangeSet<Int>, amount: Int, value: Int) -> Bool fails Overflow {
  claim if set.is_valid() and succeeds { result == set.contains(value) }

  set.convert(end => shift(end, amount)).contains(shift(value, amount))
}
