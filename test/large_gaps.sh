#!/bin/sh
# Runs bench/large_gaps.stet optimized, as a user's program is. As a script of its own it wouldn't
# be, and would take a minute and come near its time limits.
set -eu

work=$(mktemp -d)
trap 'rm -rf "$work"' EXIT

stet build bench/large_gaps.stet -o "$work/large_gaps"
"$work/large_gaps"
