fn spans(start: Int, end: Int, first_levels: Levels = 4) -> List<(Int, Int)> {
  cover(start, end, first_levels).map(block => (block.start(), block.end))
}

expect spans(0, 7) == [(6, 7), (4, 6), (0, 4)]
expect spans(1, 7) == [(6, 7), (4, 6), (2, 4), (1, 2)]
expect spans(0, 8) == [(0, 8)]
expect spans(5, 5).is_empty()
expect spans(0, 8, 2) == [(4, 8), (2, 4), (0, 2)]

test level_count {
  1   => 1
  2   => 2
  3   => 2
  4   => 3
  365 => 9
}

// Tries every way to cut the range into blocks.
fn fewest_blocks(start: Int, end: Int, first_levels: Levels) -> Int {
  var fewest: List<Int> = [0]
  for at in start + 1..=end {
    lengths = [1, 2, 4, 8, 16, 32]
      .filter(length => at % length == 0 and at - length >= start)
      .filter(length => length < at or length < 1 << first_levels)
    fewest.push(1 + (lengths.map(length => fewest[at - length - start]).min() else panic("1 fits")))
  }

  fewest[end - start]
}

test "no cover has more blocks than it needs" {
  first_levels = each(1..7)
  for end in 0..=40 {
    for start in 0..=end {
      expect cover(start, end, first_levels).size == fewest_blocks(start, end, first_levels)
    }
  }
}

test "a cover has each period of its range once" (a: Int, b: Int, first_levels: Levels) {
  (low, high) = (a & Int.max_value(), b & Int.max_value())
  var at = max(low, high)
  for block in cover(min(low, high), at, first_levels) {
    expect block.end == at and block.start() % (block.end - block.start()) == 0
    at = block.start()
  }

  expect at == min(low, high)
}

test "the longest ranges take two blocks for each level at most" {
  expect cover(0, Int.max_value(), 63).size == 63
  expect cover(1, Int.max_value(), 63).size == 124
  expect cover(0, Int.max_value(), 1).size == 125
}

test "the first period is in a block of every level, and no period is in more" {
  for periods in 1..=70 {
    var counts = List.filled(periods, 0)
    for end in 1..=periods {
      for level in 0..count_at(end, level_count(periods)) {
        block = Block { end, level }
        for period in block.start()..end { counts[period] += 1 }
      }
    }

    expect counts[0] == level_count(periods) and counts.max() == counts[0]
  }
}

test "however far a tree grows, each period is in just the blocks that are counted for it" {
  first_levels = each(1..11)
  var counts = List.filled(1024, 0)
  for end in 1..=1024 {
    for level in 0..count_at(end, first_levels) {
      block = Block { end, level }
      for period in block.start()..end { counts[period] += 1 }
    }
  }

  expect counts[0] == first_levels
  for period, count in counts { expect count == levels_at(period, first_levels) }
}
