// Extends runs as an importer would.

import codec
import totals { Run }

fn restored(hex: Str) -> Run { Run.restore(codec.from_hex(hex) else panic("it's hex")) }

// The last version that couldn't extend a run wrote this, so never write it again. Two of its three
// periods have closed. Ann added 2 to export in period 0, and 2 to view, its limit, in period 2.
const earlier_pilot = "840000d970f0f271f902848e0ecf57dd9ebea10305a202df30eeeb447669657702466578"
  + "706f7274e01a40420f8400009627cf57149e026243616e6e0405a205c80497171c5d32a3eeeb62026243616e6e"
  + "026202020262000002606002620202e0a201af99626109620421626104620130d078080d"

test "an earlier save keeps its answers" {
  run = restored(earlier_pilot)
  expect run.breakdown(0, 2).map(line => line.total) == [-2, -17]
  expect run.estimate(0, 2).standard_error.to_fixed(9) == "19.991669097"
}
