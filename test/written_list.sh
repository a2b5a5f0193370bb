#!/bin/sh
# The compiler has to see by itself that a list which is written out repeats no name. Otherwise it
# warns of a slow guard, which a release may reject. slow/readme.sh makes the real releases.
set -eu

mkdir -p tmp
program=tmp/written_list.stet
trap 'rm -f "$program"' EXIT

cat > "$program" <<'END'
must only panic explicitly

import totals { Category, Plan, Run }

fn main() {
  categories: totals.Categories = [Category { name: "view", limit: 1 }, Category { name: "export" }]
  run = Run.new(Plan { periods: 28, cap: 10, epsilon: 1, categories })
  Console.print("{run.breakdown(0, 0).size}")
}
END

report=$(stet check "$program" 2>&1)
! echo "$report" | grep "^$program:"
