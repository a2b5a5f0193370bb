#!/bin/sh
# Releases README.md's examples in a new program that may only panic explicitly.
set -eu

package=$PWD
work=$(mktemp -d)
trap 'rm -rf "$work"' EXIT
cd "$work"
mkdir -p totals/totals
cp "$package"/*.stet totals
cp "$package"/totals/*.stet totals/totals
stet new program tool empty
cd program
stet add ../totals privacy/totals

# Takes the title of a section, and prints its example.
example() {
  awk -v title="## $1" '
    /^## / { in_section = $0 == title }
    /^```$/ { in_code = 0 }
    in_section && in_code
    /^```stet$/ { in_code = 1 }
  ' "$package/README.md"
}

# Reads a program.
release() {
  { printf 'must only panic explicitly\n\n'; cat; } > src/main.stet
  stet release
}

# The bits are real, and noise of 900 comes up less than once in 50 million.
example Categories | release
out/main | awk '
  /^view: [0-9]+, give or take 71$/ && ($2 - 5000) ^ 2 < 900 ^ 2 { good++ }
  /^export: [0-9]+, give or take 71$/ && ($2 - 1000) ^ 2 < 900 ^ 2 { good++ }
  { print }
  END { exit !(good == 2 && NR == 2) }
'

example 'Using it' | release
example 'Extending a run' | release

# It holds for other lists that are written out, up to the longest that README.md promises.
for count in 1 3 100; do
  list=$(seq "$count" | sed 's/.*/Category { name: "feature &", limit: & },/' | tr '\n' ' ')
  program=$(example Categories | sed "s/categories: .*/categories: [$list],/")
  echo "$program" | grep -q "feature $count"
  echo "$program" | release
done
