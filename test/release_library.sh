#!/bin/sh
# A library that uses a set can be released for other languages, and added to a Stet program.

. test/support/importer.sh

start_project rooms package empty

cat > rooms.stet <<'STET'
pub module

import local/cutrange { Range, RangeSet }

pub type Room { booked: RangeSet<Int> }

export fn Room.new() -> Room { Room { booked: RangeSet<Int>.empty() } }

export fn Room.book(edit self, start: Int, until: Int) {
  @booked.add(Range<Int>.closed_open(start, until))
}

export fn Room.is_booked(self, hour: Int) -> Bool { @booked.contains(hour) }
STET

for language in python c js; do
  stet release rooms.stet --lib "$language" -o "$scratch/$language"
done

stet new "$scratch/tool" tool empty > /dev/null
cd "$scratch/tool"
stet add ../rooms local/rooms

expect_tool_to_print 'true false' <<'STET'
import local/rooms { Room }

fn main() {
  var room = Room.new()
  room.book(9, 12)
  Console.print("{room.is_booked(9)} {room.is_booked(12)}")
}
STET
