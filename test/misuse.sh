#!/bin/sh
# The compiler has to refuse each way that an importer could get round the noise.
set -eu

mkdir -p tmp
program=tmp/misuse.stet
trap 'rm -f "$program"' EXIT

check() {
  cat > "$program" <<END
import totals { Plan, Run }

fn main() {
  var run = Run.new(Plan { periods: 7, cap: 5, epsilon: 1 })
  _ = run.add("ann", 0)
  $1
}
END
  stet check "$program" 2>&1
}

# Takes the code of the error that's expected, and the line that should cause it.
refused() {
  if report=$(check "$2") || ! echo "$report" | grep -q "error: $1:"; then
    printf 'Expected %s from: %s\n%s\n' "$1" "$2" "$report"
    exit 1
  fi
}

# A proper use passes, so it's the lines below that are at fault.
check 'Console.print("{run.closed()}")'

# A copy could close a period again, with other noise.
refused use-after-move 'var twin = run; _ = twin.add("bo", 0); _ = run.add("cy", 0)'

# These would show an open period's exact total.
refused private-field 'Console.print("{run.ledger.spent_by("ann")}")'
refused proof-only-function 'Console.print("{run.counted_in(0, 0)}")'
refused not-printable 'Console.print("{run}")'
refused not-comparable 'Console.print("{run == Run.new(run.plan)}")'

# These would let the caller choose the noise, or shrink it partway through.
refused not-public 'run.close_with([[0]])'
refused private-field 'run.plan = Plan { ..run.plan, epsilon: 9 }'
