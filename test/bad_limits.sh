#!/bin/sh
# However an importer gets from a setting to a limit, a bad setting mustn't start a run. Either the
# program doesn't compile, or it keeps to a good setting and stops at a bad one.
set -eu

mkdir -p tmp
program=tmp/bad_limits
trap 'rm -f "$program" "$program.stet"' EXIT
status=0

# Takes an expression for the limit.
build() {
  cat > "$program.stet" <<END
import totals { Category, Plan, Run }

fn main() {
  text = Env.args()[0]
  number = text.to_int() else 0
  _ = number
  view = Category { name: "view", limit: $1 }
  var run = Run.new(Plan { periods: 3, cap: 5, epsilon: 1, categories: [view] })
  Console.print("{run.add("ann", 0, 9, "view")}")
}
END
  stet build "$program.stet" --dev -o "$program" 2>&1
}

# Prints how much of Ann's 9 counts under a setting, or nothing if no run starts.
counted() { "$program" "$1" 2> /dev/null || true; }

try_settings() {
  if [ "$(counted 2)" != 2 ]; then
    echo "With \`$1\`, a limit of 2 wasn't kept."
    status=1
  fi

  for setting in 0 -1 -9223372036854775808 9223372036854775808 1.5 one ''; do
    if [ -n "$(counted "$setting")" ]; then
      echo "With \`$1\`, the setting '$setting' started a run."
      status=1
    fi
  done
}

# These have to compile. The first is README.md's way.
for limit in 'totals.Limit.of(number) else return' 'totals.Limit(number)' 'number'; do
  build "$limit"
  try_settings "$limit"
done

# README.md says that this doesn't compile.
if report=$(build 'totals.Limit.of(number)') ||
  ! echo "$report" | grep -q 'error: type-mismatch:'; then
  echo "A limit that may have failed its check wasn't refused as a type-mismatch."
  status=1
fi

for limit in 'text.to_int()' 'Size.of(number)' 'if number > 0 { number } else { none }'; do
  if report=$(build "$limit"); then
    try_settings "$limit"
  else
    echo "$report" | grep -q 'error: type-mismatch:'
  fi
done

exit $status
