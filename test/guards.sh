#!/bin/sh
# The compiler's own check proves every guard in the package, and leaves none to the prover of
# claims. An importer's release has to prove the guards again, and can't always use that prover.
# It also proves that every loop ends, or `stet add` would tell each importer that one may not.

set -eu

report=$(stet check -v proved.stet 2>&1)
echo "$report"
echo "$report" | grep -Eq '^Guards +[0-9,]+ proved, 0 remain$'
if echo "$report" | grep -q 'may-not-terminate'; then exit 1; fi
