#!/bin/sh
# Runs test/history/main.stet in an optimized build, which is what its time limits are for.

set -eu

scratch=$(mktemp -d)
trap 'rm -rf "$scratch"' EXIT

stet build test/history/main.stet -o "$scratch/history"
"$scratch/history"
