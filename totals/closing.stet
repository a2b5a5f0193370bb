// Closing a period is the one step from the ledger's exact totals to the trees' noisy ones.

part of totals

// Closes the earliest open period in every category, and adds noise to each block that it
// completes. The caller names the period, so that a job that runs twice can't close the next one
// early.
//
// Each call of `random_bits` has to return 64 fresh bits that nobody else can learn or guess. If
// they all return the same word, the close is refused.
pub fn Run.close(edit self, period: Int, random_bits: fn() -> u64) fails Refusal {
  spec new_blocks = blocks.count_at((old self).closed() + 1, (old @plan).first_levels())

  claim if succeeds {
    period == (old self).closed() < @plan.periods and @closed() == period + 1
  }

  claim if period == (old self).closed() < @plan.periods { succeeds or fails :not_random }
  claim (fails :negative_period) == (period < 0)
    and (fails :already_closed) == (0 <= period < (old self).closed())
    and (fails :earlier_period_open) == ((old self).closed() < period < @plan.periods)
    and (fails :beyond_horizon) == (period >= @plan.periods)

  claim if fails { identical(self, old self) }
  claim every contributor: Text { @spent_by(contributor) == (old self).spent_by(contributor) }
  claim every column: Int {
    every other: Int {
      @counted_in(column, other) == (old self).counted_in(column, other)
    }
  }

  claim every person: Text {
    every column: Int {
      every other: Int {
        other < @closed()
          or @used_by(person, column, other) == (old self).used_by(person, column, other)
      }
    }
  }

  claim @plan == old @plan
  claim every column, noisy in old @trees {
    @trees[column].rows[..(old self).closed()] == noisy.rows
  }

  // Refusing for any other reason, such as a draw's size or the contributions, would change the
  // noise. The words are judged together, once every category's blocks have been drawn.
  claim (fails :not_random)
    == (Sampler.draw failed _ or Sampler.draw called and not noise.words_differed())
  claim if fails :not_random {
    Sampler.draw failed _ or Sampler.draw.calls.size == @plan.columns() * new_blocks
  }

  // Each new block of each category has a draw of its own, at the plan's scale for this period.
  claim before Sampler.draw(_, scale) { scale == (old @plan).noise_scale((old self).closed()) }
  claim if succeeds {
    Sampler.draw.calls.size == @plan.columns() * new_blocks
      and draw_row.calls.size == @plan.columns()
      and every column, call in draw_row.calls {
        call.result is some(row) and row.size == new_blocks and @has_noise(column, period + 1, row)
      }
  }

  @check_open(period)
  if period > @closed() { fail :earlier_period_open }

  // The noise is drawn first, so that a failure changes nothing.
  scale = @plan.noise_scale(period)
  var sampler = Sampler.new(), rows = List<Row>()
  rows.reserve_exact(@plan.columns())
  for column in 0..@plan.columns() {
    invariant rows.size == column == draw_row.calls.size
    invariant Sampler.draw.calls.size == column * new_blocks
    invariant every done, call in draw_row.calls { call.result == rows[done] }
    invariant every row in rows { is_noise(row, new_blocks) }
    invariant noise.is_widened(Sampler.new(), sampler)

    drawn = draw_row(edit sampler, scale, @new_blocks(), random_bits) catch _ { fail :not_random }
    rows.push(drawn)
  }

  // One word would give each block the same noise, which subtracting two answers would cancel.
  if not sampler.has_different_words() { fail :not_random }

  @close_with(rows)
}

// Returns how many blocks the earliest open period completes in each column.
fn Run.new_blocks(self) -> Levels {
  require @closed() < @plan.periods

  blocks.count_at(@closed() + 1, @plan.first_levels())
}

// Returns the noise for one column's new blocks.
fn draw_row(
  edit sampler: Sampler,
  scale: noise.Scale,
  new_blocks: Levels,
  random_bits: fn() -> u64,
) -> Row fails noise.NotRandom {
  claim noise.is_widened(old sampler, sampler)
  claim fails == (Sampler.draw failed _)
  claim if succeeds {
    is_noise(result, new_blocks)
      and Sampler.draw.calls.size == new_blocks
      and every level, call in Sampler.draw.calls { call.result == result[level] }
  }

  var row = Row()
  row.reserve_exact(new_blocks)
  for _ in 0..new_blocks {
    invariant noise.is_widened(old sampler, sampler)

    row.push(sampler.draw(scale, random_bits))
  }

  row
}

// Closes the earliest open period, given a row of noise for each column.
fn Run.close_with(edit self, take rows: List<Row>) {
  require @closed() < @plan.periods and rows.size == @plan.columns()
  proved require every row in rows { is_noise(row, @new_blocks()) }
  claim @closed() == (old self).closed() + 1
  claim every column: Int {
    every period: Int {
      @counted_in(column, period) == (old self).counted_in(column, period)
    }
  }

  claim every person: Text {
    every column: Int {
      every period: Int {
        period < @closed()
          or @used_by(person, column, period) == (old self).used_by(person, column, period)
      }
    }
  }

  claim every column, noisy in old @trees {
    @trees[column].rows[..(old self).closed()] == noisy.rows
  }

  claim every column, row in old rows { @has_noise(column, @closed(), row) }

  @ledger.close_next()
  end = @ledger.closed()
  for column, row in take rows {
    invariant @trees.size == old @trees.size
    invariant every later in column..@trees.size { @trees[later] == (old @trees)[later] }
    invariant every done in 0..column {
      @trees[done].rows.size == end
        and @trees[done].rows[..end - 1] == (old @trees)[done].rows
        and @trees[done].has_shape(@plan.first_levels())
        and @trees[done].is_within_noise_of(@ledger.overall(done))
    }

    invariant every done in 0..column {
      every level, drawn in (old rows)[done] {
        @trees[done].value_of(Block { end, level })
          == @ledger.total(done, end - (1 << level), end) + drawn
      }
    }

    push_row(edit @trees[column], @ledger, column, row)
  }

  prove every column in 0..@plan.columns() {
    every start in 0..=end {
      @counted_over(column, start, end) == @ledger.total(column, start, end)
    }
  } by {
    periods_add_up(self, column, start, end)
  }
}

// Adds the exact totals to a row of noise, and gives it to the column's tree. The row's blocks end
// with the period that the ledger has just closed.
fn push_row(edit noisy: Tree, exact: Ledger, column: Int, take row: Row) {
  spec closed = exact.closed()

  require 0 <= column < exact.columns() and exact.closed() == noisy.rows.size + 1
  require row.size <= blocks.top_level_at(exact.closed()) + 1
  proved require is_noise(row, row.size) and noisy.is_within_noise_of(exact.overall(column))
  claim noisy.is_within_noise_of(exact.overall(column))
  claim noisy.rows.size == closed and noisy.rows[..closed - 1] == old noisy.rows
  claim noisy.rows[closed - 1].size == (old row).size
  claim every level, drawn in old row {
    noisy.value_of(Block { end: closed, level })
      == exact.total(column, closed - (1 << level), closed) + drawn
  }

  end = exact.closed()
  for level, edit total in row {
    total += exact.total(column, Block { end, level }.start(), end)
  }

  noisy.push(row)
}

spec fn is_noise(row: [i128], size: Int) -> Bool {
  row.size == size and every drawn in row { -max_noise <= drawn <= max_noise }
}

// Whether this is the noise in a column's blocks that end at `end`.
spec fn Run.has_noise(self, column: Int, end: Int, row: [i128]) -> Bool {
  1 <= end <= Int.max_value()
    and row.size <= max_levels
    and every level, drawn in row { @noise_in(column, Block { end, level }) == drawn }
}

// Whether a column's tree holds a noisy total for the 2^level periods just before `end`.
internal spec fn Run.has_block(self, column: Int, end: Int, level: Int) -> Bool {
  @trees.get(column)?.rows.get(end - 1) is some(row) and 0 <= level < row.size
}

spec fn Run.noise_in(self, column: Int, block: Block) -> Int {
  noisy = @trees.get(column)?.value_of(block) else 0
  noisy - @counted_over(column, block.end - (1 << block.level), block.end)
}
