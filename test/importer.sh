#!/bin/sh
# Releases the README's examples from a new project, as a user would. An importer's release may have
# to prove parts of this package again, and that can fail even when `stet prove` passes here.
set -eu

package=$PWD
work=$(mktemp -d)
trap 'rm -rf "$work"' EXIT

# Prints the nth block that's marked with a language.
readme_block() {
  awk -v start='```'"$1" -v n="$2" '
    $0 == "```" { inside = 0 }
    inside { print }
    $0 == start && ++seen == n { inside = 1 }
  ' "$package/README.md"
}

cd "$work"
stet new importer tool empty
cd importer
stet add "$package" acme/histories
rm -f src/main.tests
for example in 1 2 3; do
  readme_block stet "$example" > src/main.stet
  stet release
  out/main > printed.txt
  readme_block text "$example" | diff - printed.txt
done
