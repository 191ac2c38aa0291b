#!/bin/sh
# Runs tests/history.stet in an optimized build, which is what its time limits are for.

set -eu

scratch=$(mktemp -d)
trap 'rm -rf "$scratch"' EXIT

stet build tests/history.stet -o "$scratch/history"
"$scratch/history"
