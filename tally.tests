// This has the layout of a saved tally, and none of its rules.
data LooseTally is Bytes {
  overall: i128 = 3,
  open: Map<Int, i128> = Map.of_pairs([(1, i128(2))]),
  running: List<i128> = [1],
  limit: Int? = 2,
  used: Map<Int, Map<Text, Int>> = used_by_ann(1, 2),
}

fn used_by_ann(period: Int, amount: Int) -> Map<Int, Map<Text, Int>> {
  Map.of_pairs([(period, Map.of_pairs([("ann", amount)]))])
}

test "a saved tally whose numbers agree is read" {
  expect bytes.try_decode<Tally>(bytes.encode(LooseTally {}))?.used_by("ann", 1) == 2
}

test "a saved tally is refused if it breaks its limit, keeps closed users or doesn't add up" {
  loose = each(
    LooseTally { used: used_by_ann(1, 3) },
    LooseTally { used: used_by_ann(1, Int.min_value()) },
    LooseTally { used: used_by_ann(0, 1) },
    LooseTally { limit: none },
    LooseTally { limit: 0, used: Map() },
    LooseTally { overall: 4 },
    LooseTally { running: [i128.max_value()] },
  )

  expect bytes.try_decode<Tally>(bytes.encode(loose)) is none
}
