#!/bin/sh
# Each kind of program can make every call on a set, with several types and orders, and still be
# released. That holds even where its own code has a claim, and is required never to panic.

. test/support/importer.sh

cat > "$scratch/calls.stet" <<'STET'
must not panic

import local/cutrange { Order, Range, RangeBy, RangeSet, RangeSetBy }
import unicode

type ByName {}

ByName is Order<Text> {
  fn is_before(a: Text, b: Text) -> Bool { unicode.name_key(a) < unicode.name_key(b) }
}

type Descending {}

Descending is Order<Int> {
  fn is_before(a: Int, b: Int) -> Bool { a > b }
}

const paths = RangeSet<Text>.of([Range<Text>.closed_open("sys/", "sys0")])
const keys = RangeSet<List<u8>>.of([Range<List<u8>>.closed_open([1], [2])])

pub fn answers() -> Text {
  [
    "{call_everything(RangeSet<Int>.empty(), 1, 2)}",
    "{call_everything(RangeSet<F64>.empty(), 0.5, 1.5)}",
    "{call_everything(RangeSet<(Text, Int)>.empty(), ("a", 1), ("a", 2))}",
    "{call_everything(paths, "a", "b")} {is_allowed("sys/log")}",
    "{call_everything(keys, [3], [4]).piece_count()}",
    "{call_everything(RangeSetBy<Text, ByName>.empty(), "ann", "Eve")}",
    "{call_everything(RangeSetBy<Int, Descending>.empty(), 2, 1)}",
  ].join(" ")
}

fn is_allowed(path: Text) -> Bool {
  claim if paths.contains(path) { not result }

  not path.is_empty() and not paths.contains(path)
}

fn call_everything<T: Ordered + Copy + Owned, O: Order<T>>(
  other: RangeSetBy<T, O>,
  low: T,
  high: T,
) -> RangeSetBy<T, O> {
  range = RangeBy<T, O>.closed(low, high)
  var set = RangeSetBy<T, O>.of(other.pieces())
  set.add(range)
  set.remove(RangeBy<T, O>.point(low))

  _ = (set == other, set.piece_count(), set.is_empty(), set.span())
  _ = (set.contains(low), set.piece_containing(high), set.intersects(range), set.encloses(range))
  _ = set.seek_forward(low) catch _ { low }
  _ = set.seek_backward(high) catch _ { high }
  _ = (set.covered_part(range), set.free_part(range), set.complement())
  _ = (set.union(other), set.intersection(other), set.difference(other))
  _ = (set.convert(end => end), set.convert_by<T, O>(end => end))
  set
}
STET

start_project tool tool empty
cp ../calls.stet src/
cat > src/main.stet <<'STET'
import ./calls

fn main() { Console.print(calls.answers()) }
STET
stet release

start_project server server empty
cp ../calls.stet src/
cat > src/main.stet <<'STET'
import settings
import server/auth
import server/http
import server/verbs { Verbs }
import ./calls

fn main() {
  host = settings.host("HOST") else "127.0.0.1"
  port = settings.port("PORT") else 8080
  http.serve(host, port, http.Config {}, auth.no_sign_in, http.json_errors, router => {
    router.read("GET /", (_: http.Anyone) => http.text(200, calls.answers()))
  })
}
STET
stet release

start_project page web
rm site/src/app.tests
cp ../calls.stet site/src/
cat > site/src/app.stet <<'STET'
import ./calls

var answers = ""

view Page() {
  <button on.click={@answers = calls.answers()}>"Answers: {@answers}"</button>
}
STET
stet release

start_project library package empty
cp ../calls.stet .
cat > library.stet <<'STET'
pub module

import ./calls

export fn answers() -> Text { calls.answers() }
STET
for language in python c js; do
  stet release library.stet --lib "$language" -o "$scratch/$language"
done
