#!/bin/sh
# Gives a copy of the package a new way to tell an importer about the contributions, and expects
# that edit to be caught.
set -eu

package=$PWD
copy=$(mktemp -d)
trap 'rm -rf "$copy"' EXIT
cd "$copy"

restore() {
  rm -rf ./*.stet totals
  mkdir totals
  cp "$package"/*.stet .
  cp "$package"/totals/*.stet totals
}

# The file that gets each new line.
file=totals.stet

# Takes a line, which has to break one of the `never uses` claims in totals.stet.
breaks_claim() {
  echo "$1" >> "$file"
  if report=$(stet check totals.stet 2>&1) || ! echo "$report" | grep -q 'error: other-route:'; then
    printf 'Expected a broken claim from %s: %s\n%s\n' "$file" "$1" "$report"
    exit 1
  fi

  restore
}

# Takes a line, which has to compile, and then be noticed by interface.sh.
changes_interface() {
  echo "$1" >> "$file"
  stet check totals.stet
  if "$package/test/interface.sh"; then
    printf 'Expected the interface to change with %s: %s\n' "$file" "$1"
    exit 1
  fi

  restore
}

# The copy passes, so it's the lines below that are at fault.
restore
stet check totals.stet
"$package/test/interface.sh"

echo 'pub fn Ledger.so_far(self, period: Int) -> i128 { @tallies[0].open_total(period) }' \
  >> ledger.stet
breaks_claim 'pub fn Run.so_far(self, period: Int) -> i128 { @ledger.so_far(period) }'

echo 'pub fn Ledger.used(self, name: Str) -> Int { @tallies[0].used_by(name, 0) }' >> ledger.stet
breaks_claim 'pub fn Run.used(self, name: Str) -> Int { @ledger.used(name) }'

breaks_claim 'pub fn Run.is_popular(self) -> Bool { @ledger.overall(0) > 9 }'
breaks_claim 'pub fn Run.is_quiet(self) -> Bool { @ledger.is_empty_from(@closed()) }'
breaks_claim 'pub fn Run.exact(self) -> i128 { @ledger.total(0, 0, @closed()) }'
breaks_claim 'pub fn took_part(run: Run, name: Str) -> Bool { run.ledger.spent_by(name) > 0 }'
breaks_claim 'pub fn Run.room(edit self, name: Str) -> Int { @ledger.add(name, 0, @closed(), 1) }'
breaks_claim 'pub fn Run.is_tidy(self) -> Bool { @ledger.sorted() == @ledger }'
breaks_claim 'pub fn Run.size(self) -> Int { bytes.encode(@ledger).size }'
breaks_claim 'pub Run is Shown { fn text(self) -> Text { "{@ledger.total(0, 0, 0)}" } }'

changes_interface 'pub fn Run.is_unused(self) -> Bool { @ledger == Ledger.new(@plan.cap, [1]) }'
changes_interface 'pub fn Run.size(self) -> Int { @save().size }'
changes_interface 'pub fn Run.room(edit self, name: Str) -> Int fails Refusal { @add(name, 0) }'
changes_interface 'pub Run is Shown { fn text(self) -> Text { "{@save().size}" } }'

echo 'pub fn Ledger.people(self) -> Int { @spent.size }' >> ledger.stet
changes_interface 'pub fn Run.people(self) -> Int { @ledger.people() }'

cat > sizes.stet <<'END'
pub module

import ./totals { Run }

pub fn size_of(run: Run) -> Int { run.save().size }
END
changes_interface '// The new call is in another public module.'

# Both checks reach into every part of totals.stet.
for file in totals/*.stet; do
  breaks_claim 'pub fn Run.exact(self) -> i128 { @ledger.total(0, 0, @closed()) }'
  changes_interface 'pub fn Run.size(self) -> Int { @save().size }'
done
