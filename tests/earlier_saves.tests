// Saves that earlier versions really wrote, oldest first, for totals/saving.tests.
//
// Never write one again. If a new version can't read them, its users have to start over, with fresh
// caps and fresh noise on the same data.

import codec

pub fn from_hex(hex: Str) -> List<u8> { codec.from_hex(hex) else panic("it's hex") }

// Layout 1, from before there were categories: a SavedRunV1 that holds a LedgerV1.

// The first version wrote this for `run_in_progress`.
pub const layout_1_week = from_hex(
  "835e59d970f0f281af996361306222066100838e0ecf57bea107051a40420f8497179627cf5732a36205026443"
    + "616e6e0342626f0205630303031964700a"
)

// The last version without categories wrote this. Ann added 1 to its only period, which has closed.
pub const layout_1_one_period = from_hex(
  "835e59d970f0f281af99616101838e0ecf57bea101011a40420f8497179627cf5732a3606243616e6e01016101"
    + "16f807f1"
)

// Layout 2, from before a run could be extended: a SavedRun whose plan has CategoryV1s, and has no
// `original_periods`.

// Two of its three periods have closed. Ann added 2 to export in period 0, and 2 to view, its
// limit, in period 2.
pub const layout_2_limited = from_hex(
  "840000d970f0f271f902848e0ecf57dd9ebea10305a202df30eeeb447669657702466578706f7274e01a40420f"
    + "8400009627cf57149e026243616e6e0405a205c80497171c5d32a3eeeb62026243616e6e026202020262000002"
    + "606002620202e0a201af99626109620421626104620130d078080d"
)

// It has 365 periods and no contributions.
pub const layout_2_year = from_hex(
  "840000d970f0f271f902848e0ecf57dd9ebea1196d0105601a40420f8400009627cf57149e026005a105c80497"
    + "171c5d32a3eeeb60600060e0a101af996024325039"
)

// Layout 3, from when a limit was optional and people were listed as they came: a SavedRun whose
// plan has CategoryV1s and `original_periods`.

// View's limit is 2, and export has none. Ann has added 1 to view in period 0.
pub const layout_3_limit_of_2 = from_hex(
  "840000d970f0f271f902858e0e1446cf57dd9ebea104e005a202df30eeeb447669657702466578706f7274e01c"
    + "0010a5d4e88400009627cf57149e026243616e6e0105a205c80497171c5d32a3eeeb62006243616e6e01620001"
    + "01600260600060e0a201af9960602af5eaf1"
)

// It's the same, but view's limit is the largest Int.
pub const layout_3_largest_limit = from_hex(
  "840000d970f0f271f902858e0e1446cf57dd9ebea104e005a202df30eeeb44766965771fffffffffffffff7f46"
    + "6578706f7274e01c0010a5d4e88400009627cf57149e026243616e6e0105a205c80497171c5d32a3eeeb620062"
    + "43616e6e0162000101601fffffffffffffff7f60600060e0a201af996060e6858f12"
)

// Ann, Bo and Cy added 1 to view in periods 0, 1 and 2, and all three have closed.
pub const layout_3_ann_first = from_hex(
  "840000d970f0f271f902858e0e1446cf57dd9ebea103e005a102df30eeeb4476696577011a40420f8400009627"
    + "cf57149e026643616e6e0142626f014263790105a105c80497171c5d32a3eeeb6060036301020301a101af9963"
    + "61216228086126ce08ca60"
)

// It's the same, but they came in the order Cy, Ann, Bo.
pub const layout_3_cy_first = from_hex(
  "840000d970f0f271f902858e0e1446cf57dd9ebea103e005a102df30eeeb4476696577011a40420f8400009627"
    + "cf57149e02664263790143616e6e0142626f0105a105c80497171c5d32a3eeeb6060036301020301a101af9963"
    + "6121622808612654b107f9"
)
