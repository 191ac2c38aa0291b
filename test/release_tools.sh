#!/bin/sh
# Tools that use sets can be released, and print the right answers.

. test/support/importer.sh

start_project tool tool empty

# The tool is itself required never to panic.
expect_tool_to_print '{[8, 9), [10, 11), [12, 13), [14, 17)}' <<'STET'
must not panic

import local/cutrange { Range, RangeSet }

fn main() {
  var booked = RangeSet<Int>.of([Range<Int>.closed_open(9, 12)])
  booked.add(Range<Int>.closed_open(13, 14))
  booked.remove(Range<Int>.closed_open(10, 11))
  Console.print("{booked.free_part(Range<Int>.closed_open(8, 17))}")
}
STET

# The set is of floats, and is converted.
expect_tool_to_print '{[0.5, 1.5), [4.5, 4.5]}' <<'STET'
import local/cutrange { Range, RangeSet }

fn main() {
  var halves = RangeSet<F64>.of([Range<F64>.closed_open(1.0, 3.0)]).convert(end => end / 2.0)
  halves.add(Range<F64>.point(4.5))
  Console.print("{halves}")
}
STET

# The sets are constants, and their values own memory.
expect_tool_to_print 'true false true false' <<'STET'
import local/cutrange { Range, RangeSet }

const paths = RangeSet<Text>.of([Range<Text>.closed_open("sys/", "sys0")])
const keys = RangeSet<List<u8>>.of([Range<List<u8>>.closed_open([0x01], [0x02])])

fn main() {
  in_paths = "{paths.contains("sys/log")} {paths.contains("sys0")}"
  Console.print("{in_paths} {keys.contains([0x01, 0xff])} {keys.contains([0x02])}")
}
STET

# The set is a constant, and the tool has a claim of its own.
expect_tool_to_print 'false true' <<'STET'
import local/cutrange { Range, RangeSet }

const reserved = RangeSet<Text>.of([Range<Text>.closed_open("sys/", "sys0")])

fn is_allowed(path: Text) -> Bool {
  claim if reserved.contains(path) { not result }

  not path.is_empty() and not reserved.contains(path)
}

fn main() { Console.print("{is_allowed("sys/log")} {is_allowed("user/ann")}") }
STET

# The last two tools use this order, which calls a lot of other code.
cat > src/by_name.stet <<'STET'
import local/cutrange { Order }
import unicode

pub type ByName {}

pub ByName is Order<Text> {
  fn is_before(a: Text, b: Text) -> Bool { unicode.name_key(a) < unicode.name_key(b) }
}
STET

expect_tool_to_print 'ann' <<'STET'
import local/cutrange { RangeBy, RangeSetBy }
import ./by_name { ByName }

fn main() {
  names = RangeSetBy<Text, ByName>.of([RangeBy<Text, ByName>.closed("ann", "eve")])
  Console.print(names.seek_forward("Abe"))
}
STET

# Stet can't prove this claim in such an order, so it's left to tests, as README.md advises.
expect_tool_to_print 'true' <<'STET'
import local/cutrange { RangeBy, RangeSetBy }
import ./by_name { ByName }

fn invite(edit names: RangeSetBy<Text, ByName>, name: Text) {
  tested claim if (old names).is_valid() and (old names).contains("ann") { names.contains("ann") }

  names.add(RangeBy<Text, ByName>.point(name))
}

fn main() {
  var names = RangeSetBy<Text, ByName>.of([RangeBy<Text, ByName>.point("ann")])
  invite(edit names, "Eve")
  Console.print("{names.contains("ANN") and names.contains("eve")}")
}
STET
