import system { FakeStdout }

test "the demo compares bookings, finds free nights and trims a scan" {
  var stdout = FakeStdout.new()
  with Console = edit stdout { _ = main() }
  expect stdout.out.utf8_lossy().lines() == [
    "The room is booked for [2027-06-10, 2027-06-14).",
    "  [2027-06-07, 2027-06-10) meets it. Free: [2027-06-07, 2027-06-10)",
    "  [2027-06-12, 2027-06-16) overlapped_by it. Free: [2027-06-14, 2027-06-16)",
    "  [2027-06-08, 2027-06-20) contains it. Free: [2027-06-08, 2027-06-10) and [2027-06-14, 2027-06-20)",
    `Later it's booked for {[2027-06-10, 2027-06-16), [2027-06-20, 2027-06-22)}.`,
    `  Free: {[2027-06-16, 2027-06-20), [2027-06-22, 2027-06-30)}`,
    "A scan asks for the keys in [fig, plum).",
    "  File [apple, kiwi]: read [fig, kiwi]",
    "  File [lime, pear]: read [lime, pear]",
    "  File [plum, +inf): skip",
    "  Seek to date: at fig",
    "  Seek to lemon: at lemon",
    "  Seek to quince: clamping would land on the range's open upper end",
  ]
}
