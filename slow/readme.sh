#!/bin/sh
# Runs README.md's main example as it's shown, and releases each example in a new program that may
# only panic explicitly.
set -eu

package=$PWD
work=$(mktemp -d)
trap 'rm -rf "$work"' EXIT
cd "$work"
stet new usage tool empty
cd usage

# Takes the title of a section, and prints its example. A second argument asks for another language.
example() {
  awk -v title="## $1" -v fence='```'"${2:-stet}" '
    /^## / { in_section = $0 == title }
    /^```$/ { in_code = 0 }
    in_section && in_code
    $0 == fence { in_code = 1 }
  ' "$package/README.md"
}

# Reads a program.
release() {
  { printf 'must only panic explicitly\n\n'; cat; } > src/main.stet
  stet release
}

# The bits are real, and noise of 900 comes up less than once in 50 million.
example 'Using it' > src/main.stet
example 'Using it' sh | PACKAGE=$package sh -eu > "$work/printed"
tail -n 3 "$work/printed" | awk '
  /^[0-9]+, give or take 64$/ && ($1 - (NR == 1 ? 1000 : 3000)) ^ 2 < 900 ^ 2 { good++ }
  { lines[NR] = $0; print }
  END { exit !(good == 3 && lines[2] == lines[3]) }
'

example Categories | release
out/main | awk '
  /^view: [0-9]+, give or take 71$/ && ($2 - 5000) ^ 2 < 900 ^ 2 { good++ }
  /^export: [0-9]+, give or take 71$/ && ($2 - 1000) ^ 2 < 900 ^ 2 { good++ }
  { print }
  END { exit !(good == 2 && NR == 2) }
'

example 'Using it' | release
example 'Extending a run' | release

# It holds for other lists that are written out, up to the longest that README.md promises.
for count in 1 3 100; do
  list=$(seq "$count" | sed 's/.*/Category { name: "feature &", limit: & },/' | tr '\n' ' ')
  program=$(example Categories | sed "s/categories: .*/categories: [$list],/")
  echo "$program" | grep -q "feature $count"
  echo "$program" | release
done
