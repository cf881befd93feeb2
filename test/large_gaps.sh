#!/bin/sh
# Builds tests/large_gaps.stet as a user's program is built, and runs it. As a script of its own it
# wouldn't be optimized, and would take a minute and come near its time limits.
set -eu

work=$(mktemp -d)
trap 'rm -rf "$work"' EXIT

stet build tests/large_gaps.stet -o "$work/large_gaps"
"$work/large_gaps"
