// The shape of the binary tree. Level 0 has a block for each period, level 1 has one for each pair,
// and so on. A block starts at a multiple of its length, so those of one level never overlap.
//
//     level 2   [0           3]
//     level 1   [0   1] [2   3] [4   5]
//     level 0   [0] [1] [2] [3] [4] [5] [6]
//
// A tree may grow past the horizon that it began with. Its first periods then have to stay in as
// many blocks as their noise allowed for, which is `first_levels`. So the longer blocks that would
// start at period 0 are left out. This tree began with two levels:
//
//     level 2                   [4           7]
//     level 1   [0   1] [2   3] [4   5] [6   7]
//     level 0   [0] [1] [2] [3] [4] [5] [6] [7]

import ./bounds { max_cover_blocks, max_levels }

must not panic

pub type Level = Int where 0 <= it < max_levels
pub type Levels = Int where 1 <= it <= max_levels

// The 2^level periods just before `end`.
pub data Block { end: Int, level: Level } where end >= 1

pub fn Block.start(self) -> Int { @end - (1 << @level) }

// Returns how many levels a tree begins with.
pub fn level_count(periods: Int) -> Levels {
  require periods >= 1

  // The longest block that fits in the horizon is on the last level.
  claim 1 << (result - 1) <= periods < 1 << result

  periods.bit_width()
}

// Returns the most blocks that a period can be in, however far the tree grows.
pub fn levels_at(period: Int, first_levels: Levels) -> Levels {
  require period >= 0
  claim if period < 1 << first_levels {
    result == first_levels
  } else {
    1 << (result - 1) <= period < 1 << result
  }

  max(first_levels, period.bit_width())
}

// Returns the level of the longest block that could end at `end`.
pub fn top_level_at(end: Int) -> Level {
  require end >= 1
  claim 1 << result <= end
  claim end % (1 << result) == 0

  // No longer block starts at a multiple of its length.
  claim (end >> result) % 2 == 1

  end.trailing_zeros()
}

// Returns how many blocks end at `end`. They're those of the lowest levels.
pub fn count_at(end: Int, first_levels: Levels) -> Levels {
  require end >= 1

  min(top_level_at(end) + 1, levels_at(end - 1, first_levels))
}

// Returns the longest block that ends at `end` and doesn't begin before `start`.
pub fn last_block(start: Int, end: Int, first_levels: Levels) -> Block {
  require 0 <= start < end
  claim result.end == end and start <= result.start() < end
  claim result.level < count_at(end, first_levels)

  // Only a range from period 0 has room for a block that's left out, so the rest skip that work.
  if start == 0 { return Block { end, level: count_at(end, first_levels) - 1 } }
  Block { end, level: min(top_level_at(end), (end - start).bit_width() - 1) }
}

// Returns the fewest blocks that make up the periods from `start` up to but not including `end`,
// latest first.
pub fn cover(start: Int, end: Int, first_levels: Levels) -> List<Block> {
  require 0 <= start <= end
  claim result == covering(start, end, first_levels)
  claim result.size <= max_cover_blocks by {
    if start < end { few_blocks(start, end, first_levels) }
  }

  var blocks = List<Block>(), at = end
  blocks.reserve(2 * (end - start).bit_width())
  while at > start {
    invariant start <= at
      and blocks + covering(start, at, first_levels) == covering(start, end, first_levels)

    block = last_block(start, at, first_levels)
    blocks.push(block)
    at = block.start()
  }

  blocks
}

// What `cover` returns, in a form that proofs can take apart.
pub spec fn covering(start: Int, end: Int, first_levels: Levels) -> [Block] {
  decreases end - start
  claim every block in result {
    start <= block.start() < block.end <= end and block.level < count_at(block.end, first_levels)
  }

  if not (0 <= start < end <= Int.max_value()) { return [] }
  block = last_block(start, end, first_levels)
  [block] + covering(start, block.start(), first_levels)
}

// Going back from `end`, the blocks get longer until one wouldn't fit, and then they get shorter.
proof fn few_blocks(start: Int, end: Int, first_levels: Levels) {
  require 0 <= start < end <= Int.max_value()
  decreases end - start
  claim covering(start, end, first_levels).size
    <= if 1 << top_level_at(end) <= end - start {
      max_cover_blocks - top_level_at(end)
    } else {
      (end - start).bit_width()
    }

  block = last_block(start, end, first_levels)
  if start == 0 and end == 1 << top_level_at(end) {
    halves_back_to_zero(top_level_at(end), first_levels)
  } else if start < block.start() {
    few_blocks(start, block.start(), first_levels)
    next_top_level(end, block.level)
  }
}

// Where a block from period 0 is left out, its later half is used, and then the same for the rest.
proof fn halves_back_to_zero(level: Level, first_levels: Levels) {
  decreases level
  claim covering(0, 1 << level, first_levels).size <= level + 1

  prove top_level_at(1 << level) == level and ((1 << level) - 1).bit_width() == level

  if level > 0 { halves_back_to_zero(level - 1, first_levels) }
}

proof fn next_top_level(end: Int, level: Level) {
  require 1 <= end <= Int.max_value() and level <= top_level_at(end) and 1 << level < end
  claim if level < top_level_at(end) { top_level_at(end - (1 << level)) == level }
  claim if level == top_level_at(end) { top_level_at(end - (1 << level)) > level }

  prove if level < end.trailing_zeros() { (end - (1 << level)).trailing_zeros() == level } by bits
  prove if level == end.trailing_zeros() { (end - (1 << level)).trailing_zeros() > level } by bits
}

// The noise is scaled by the count of levels, so it would be too small if a period were in more
// blocks than that. It's in one of each level at most, and no block is above the counted levels.
pub proof fn one_block_for_each_level(first_levels: Levels, period: Int, a: Block, b: Block) {
  require a.level < count_at(a.end, first_levels) and a.start() <= period < a.end
  require b.level < count_at(b.end, first_levels) and b.start() <= period < b.end
  claim a.level < levels_at(period, first_levels)
  claim if a.level == b.level { a == b }

  if a.level == b.level { near_multiples_are_equal(a.end, b.end, 1 << a.level) }
}

proof fn near_multiples_are_equal(a: Int, b: Int, step: Int) {
  require a >= 0 and b >= 0 and step >= 1 and a % step == 0 and b % step == 0
  require -step < a - b < step
  claim a == b
}
