#!/bin/sh
# Tools whose own claims rely on a range's rules can be released, even in an order that's hard on
# the prover. Rewording the constructors' claims has lost these proofs, though it said the same.

. test/support/importer.sh

start_project tool tool empty

cat > "$scratch/head.stet" <<'STET'
import local/cutrange { Order, RangeBy }
import unicode

type ByName {}

ByName is Order<Text> {
  fn is_before(a: Text, b: Text) -> Bool { unicode.name_key(a) < unicode.name_key(b) }
}

type Names = RangeBy<Text, ByName>

STET

cat "$scratch/head.stet" - <<'STET' | expect_tool_to_print 'true'
fn is_between(low: Text, high: Text, name: Text) -> Bool {
  claim if result { Names.at_least(low).contains(name) }

  Names.closed_open(low, high).intersection(Names.at_most(high)).contains(name)
}

fn main() { Console.print("{is_between("ann", "eve", "Bob")}") }
STET

cat "$scratch/head.stet" - <<'STET' | expect_tool_to_print 'false'
fn is_left(low: Text, taken: Text, name: Text) -> Bool {
  claim if result { not Names.point(taken).contains(name) }

  Names.greater_than(low).subtract(Names.point(taken)).list().any(piece => piece.contains(name))
}

fn main() { Console.print("{is_left("ann", "eve", "EVE")}") }
STET
