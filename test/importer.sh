#!/bin/sh
# Releases the README's example from a new project, as a user would. An importer's release may have
# to prove parts of this package again, and that can fail even when `stet prove` passes here.
set -eu

package=$PWD
work=$(mktemp -d)
trap 'rm -rf "$work"' EXIT

readme_block() { sed -n '/^```'"$1"'$/,/^```$/p' "$package/README.md" | sed '1d;$d'; }

cd "$work"
stet new importer tool empty
cd importer
stet add "$package" acme/histories
rm -f src/main.tests
readme_block stet > src/main.stet
stet release
out/main > printed.txt
readme_block text | diff - printed.txt
