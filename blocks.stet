// The shape of the binary tree. Level 0 has a block for each period, level 1 has one for each pair,
// and so on. A block starts at a multiple of its length, so those of one level never overlap.
//
//     level 2   [0           3]
//     level 1   [0   1] [2   3] [4   5]
//     level 0   [0] [1] [2] [3] [4] [5] [6]

must not panic

pub type Level = Int where 0 <= it <= 62

// The 2^level periods just before `end`.
pub data Block { end: Int, level: Level } where end >= 1

pub fn Block.start(self) -> Int { @end - (1 << @level) }

// Returns how many levels the tree has, which is the most blocks that one period can be in.
pub fn level_count(periods: Int) -> Int {
  require periods >= 1

  // The longest block that fits in the horizon is on the last level.
  claim 1 <= result <= 63 and 1 << (result - 1) <= periods < 1 << result

  periods.bit_width()
}

// Returns the level of the longest block that ends at `end`. A block of each lower level ends there
// too.
pub fn top_level_at(end: Int) -> Level {
  require end >= 1
  claim 1 << result <= end
  claim end % (1 << result) == 0

  // No longer block starts at a multiple of its length.
  claim (end >> result) % 2 == 1

  end.trailing_zeros()
}

// Returns the longest block that ends at `end` and doesn't begin before `start`.
pub fn last_block(start: Int, end: Int) -> Block {
  require 0 <= start < end
  claim result.end == end and start <= result.start() < end
  claim result.level <= top_level_at(end)

  Block { end, level: min(top_level_at(end), (end - start).bit_width() - 1) }
}

// Returns the fewest blocks that make up the periods from `start` up to but not including `end`,
// latest first.
pub fn cover(start: Int, end: Int) -> List<Block> {
  require 0 <= start <= end
  claim result == covering(start, end)

  // That's two for each level that an Int has room for.
  claim result.size <= 126 by {
    if start < end { few_blocks(start, end) }
  }

  var blocks = List<Block>(), at = end
  while at > start {
    invariant start <= at and blocks + covering(start, at) == covering(start, end)

    block = last_block(start, at)
    blocks.push(block)
    at = block.start()
  }

  blocks
}

// What `cover` returns, in a form that proofs can take apart.
pub spec fn covering(start: Int, end: Int) -> [Block] {
  decreases end - start
  claim every block in result {
    start <= block.start() < block.end <= end and block.level <= top_level_at(block.end)
  }

  if not (0 <= start < end <= Int.max_value()) { return [] }
  block = last_block(start, end)
  [block] + covering(start, block.start())
}

// Going back from `end`, the blocks get longer until one wouldn't fit, and then they get shorter.
proof fn few_blocks(start: Int, end: Int) {
  require 0 <= start < end <= Int.max_value()
  decreases end - start
  claim covering(start, end).size
    <= if 1 << top_level_at(end) <= end - start {
      126 - top_level_at(end)
    } else {
      (end - start).bit_width()
    }

  block = last_block(start, end)
  if start < block.start() {
    few_blocks(start, block.start())
    next_top_level(end, block.level)
  }
}

proof fn next_top_level(end: Int, level: Level) {
  require 1 <= end <= Int.max_value() and level <= top_level_at(end) and 1 << level < end
  claim if level < top_level_at(end) { top_level_at(end - (1 << level)) == level }
  claim if level == top_level_at(end) { top_level_at(end - (1 << level)) > level }

  prove if level < end.trailing_zeros() { (end - (1 << level)).trailing_zeros() == level } by bits
  prove if level == end.trailing_zeros() { (end - (1 << level)).trailing_zeros() > level } by bits
}

// The noise is scaled by the count of levels, so it would be too small if a period were in more
// blocks than that. It's in one of each level at most, and no block is above the counted levels.
pub proof fn one_block_for_each_level(periods: Int, period: Int, a: Block, b: Block) {
  require a.end <= periods and a.level <= top_level_at(a.end) and a.start() <= period < a.end
  require b.end <= periods and b.level <= top_level_at(b.end) and b.start() <= period < b.end
  claim a.level < level_count(periods)
  claim if a.level == b.level { a == b }

  if a.level == b.level { near_multiples_are_equal(a.end, b.end, 1 << a.level) }
}

proof fn near_multiples_are_equal(a: Int, b: Int, step: Int) {
  require a >= 0 and b >= 0 and step >= 1 and a % step == 0 and b % step == 0
  require -step < a - b < step
  claim a == b
}
