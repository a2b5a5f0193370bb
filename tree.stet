// The noisy side of one column: the total of each closed block, with its noise already added.
// Answers are made from these alone, and none of them ever changes.

import bytes { Bytes }
import ./blocks { Block, Levels }
import ./bounds { max_cover_blocks, max_noise, max_noisy_total }
import ./tally { Total }

must not panic

// A number for each block that one period completes, shortest first.
pub type Row = List<i128>

// Each closed period has a row of noisy totals.
pub type Tree { pub readonly rows: List<List<i128>> }
  claim every row in @rows { is_in_range(row) }

pub Tree is Bytes

pub fn Tree.new() -> Tree {
  claim result.rows.is_empty()

  Tree { rows: [] }
}

pub fn Tree.push(edit self, take row: Row) {
  proved require is_in_range(row)
  claim @rows == old @rows + [old row]

  @rows.push(row)
}

// Returns the noisy total of the blocks that cover a range.
pub fn Tree.total(self, cover: [Block]) -> i128 {
  require cover.size <= max_cover_blocks
  proved require every block in cover {
    block.end <= @rows.size and block.level < @rows[block.end - 1].size
  }

  claim result == @sum_of(cover)

  var total: i128 = 0
  for count, block in cover {
    invariant -count * max_noisy_total <= total <= count * max_noisy_total

    total += @rows[block.end - 1][block.level]
  }

  total
}

// Whether each row has a total for just the blocks that its period completed.
pub fn Tree.has_shape(self, first_levels: Levels) -> Bool {
  every period, row in @rows { row.size == blocks.count_at(period + 1, first_levels) }
}

// Whether each total could be noise added to an exact total of `most` or less.
pub fn Tree.is_within_noise_of(self, most: Total) -> Bool {
  @rows.all(row => row.all(total => -max_noise <= total <= most + max_noise))
}

fn is_in_range(row: [i128]) -> Bool {
  row.all(total => -max_noisy_total <= total <= max_noisy_total)
}

pub spec fn Tree.value_of(self, block: Block) -> Int {
  @rows.get(block.end - 1)?.get(block.level) else 0
}

pub spec fn Tree.sum_of(self, chosen: [Block]) -> Int { chosen.sum(block => @value_of(block)) }

pub proof fn sum_is_bounded(tree: Tree, cover: [Block], most: Total) {
  require tree.is_within_noise_of(most) and cover.size <= max_cover_blocks
  claim -max_cover_blocks * max_noise <= tree.sum_of(cover) <= max_cover_blocks * (most + max_noise)

  sum_bounds(cover, block => tree.value_of(block), -max_noise, most + max_noise)
}
