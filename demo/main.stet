// Two uses of the package: a calendar compares bookings and finds free nights, and a storage engine
// trims a scan.

import cutrange { Range, RangeSet }
import time { Date }

// A guest leaves in the morning, so a stay leaves out its last day, and another can start on it.
type Stay = Range<Date>

fn stay_in_june(arrival: Int, departure: Int) -> Stay {
  Stay.closed_open(june(arrival), june(departure))
}

fn june(day: Int) -> Date { Date { year: 2027, month: 6, day } }

fn compare_bookings() {
  booked = stay_in_june(10, 14)
  Console.print("The room is booked for {booked}.")
  for wanted in [stay_in_june(7, 10), stay_in_june(12, 16), stay_in_june(8, 20)] {
    relation = wanted.relation_to(booked) else panic("each stay has at least one night")
    free = wanted.subtract(booked).list().map(piece => "{piece}")
    Console.print("  {wanted} {relation} it. Free: {free.join(" and ")}")
  }
}

fn find_free_nights() {
  var booked = RangeSet<Date>.of([stay_in_june(20, 23), stay_in_june(10, 14), stay_in_june(14, 16)])
  booked.remove(stay_in_june(22, 23))  // A guest leaves a day early.
  Console.print("Later it's booked for {booked}.")
  Console.print("  Free: {booked.free_part(stay_in_june(12, 30))}")
}

type Keys = Range<Text>

fn trim_scan() {
  scan = Keys.closed_open("fig", "plum")
  Console.print("A scan asks for the keys in {scan}.")
  for file in [Keys.closed("apple", "kiwi"), Keys.closed("lime", "pear"), Keys.at_least("plum")] {
    part = scan.intersection(file)
    Console.print("  File {file}: {if part.is_empty() { "skip" } else { "read {part}" }}")
  }

  for key in ["date", "lemon", "quince"] {
    position = scan.clamp(key) catch e {
      Console.print("  Seek to {key}: {e}")
      continue
    }

    Console.print("  Seek to {key}: at {position}")
  }
}

fn main() {
  compare_bookings()
  find_free_nights()
  trim_scan()
}
