#!/bin/sh
# A web page that uses a set can be released. The release runs the page's test too.

. test/support/importer.sh

start_project page web

cat > site/src/app.stet <<'STET'
import local/cutrange { Range, RangeSet }

var booked = RangeSet<Int>.empty()

view Page() {
  <button on.click={@booked.add(Range<Int>.closed_open(9, 12))}>{"{@booked}"}</button>
}
STET

cat > site/src/app.tests <<'STET'
import test_tabs { css, open_tab }

test "a click books the morning" with test_tabs {
  tab = open_tab("/")
  tab.click(`{}`)
  expect tab.texts(css("button")) == [`{[9, 12)}`]
}
STET

stet release
