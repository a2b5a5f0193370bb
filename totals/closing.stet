// Closing a period is the one step from the ledger's exact totals to the trees' noisy ones.

part of totals

// Closes the earliest open period in every category, and adds noise to each block that it
// completes. The caller names the period, so that a job that runs twice can't close the next one
// early.
//
// Each call of `random_bits` has to return 64 fresh bits that nobody else can learn or guess. If
// they all return the same word, the close is refused.
pub fn Run.close(edit self, period: Int, random_bits: fn() -> u64) fails Refusal {
  spec new_blocks = blocks.count_at((old self).closed() + 1, (old @plan).first_levels())

  claim if succeeds {
    period == (old self).closed() < @plan.periods and @closed() == period + 1
  }

  claim if period == (old self).closed() < @plan.periods { succeeds or fails :not_random }
  claim (fails :negative_period) == (period < 0)
    and (fails :already_closed) == (0 <= period < (old self).closed())
    and (fails :earlier_period_open) == ((old self).closed() < period < @plan.periods)
    and (fails :beyond_horizon) == (period >= @plan.periods)

  claim if fails { identical(self, old self) }
  claim every contributor: Text { @spent_by(contributor) == (old self).spent_by(contributor) }
  claim every column: Int {
    every other: Int {
      @counted_in(column, other) == (old self).counted_in(column, other)
    }
  }

  claim every person: Text {
    every column: Int {
      every other: Int {
        other < @closed()
          or @used_by(person, column, other) == (old self).used_by(person, column, other)
      }
    }
  }

  claim @plan == old @plan
  claim every column, noisy in old @trees {
    @trees[column].rows[..(old self).closed()] == noisy.rows
  }

  // Refusing for any other reason, such as a draw's size or the contributions, would change the
  // noise. The words are judged together, once every category's blocks have been drawn.
  claim (fails :not_random)
    == (Sampler.draw failed _ or Sampler.draw called and not noise.words_differed())
  claim if fails :not_random {
    Sampler.draw failed _ or Sampler.draw.calls.size == @plan.columns() * new_blocks
  }

  // Each new block of each category has a draw of its own, at the plan's scale for this period.
  claim before Sampler.draw(_, scale) { scale == (old @plan).noise_scale((old self).closed()) }
  claim if succeeds {
    Sampler.draw.calls.size == @plan.columns() * new_blocks and every column in 0..@plan.columns() {
      every level in 0..new_blocks {
        Sampler.draw.calls[column * new_blocks + level].result
          == @noise_in(column, Block { end: period + 1, level })
      }
    }
  }

  @check_open(period)
  if period > @closed() { fail :earlier_period_open }

  // The noise is drawn first, so that a failure changes nothing.
  scale = @plan.noise_scale(period)
  var noises = List<noise.Noise>(), sampler = Sampler.new()
  for _ in 0..@plan.columns() * blocks.count_at(period + 1, @plan.first_levels()) {
    invariant Sampler.draw.calls.size == noises.size
    invariant every at, call in Sampler.draw.calls { call.result == noises[at] }
    invariant noise.is_widened(Sampler.new(), sampler)

    noises.push(sampler.draw(scale, random_bits) catch _ { fail :not_random })
  }

  // One word would give each block the same noise, which subtracting two answers would cancel.
  if not sampler.has_different_words() { fail :not_random }

  @close_with(noises)
}

// Takes the noise for each block that ends with the earliest open period, a column at a time and
// shortest first.
fn Run.close_with(edit self, noises: [noise.Noise]) {
  spec new_blocks = blocks.count_at((old self).closed() + 1, (old @plan).first_levels())

  require @closed() < @plan.periods
  require noises.size == @plan.columns() * blocks.count_at(@closed() + 1, @plan.first_levels())
  claim @closed() == (old self).closed() + 1
  claim every column: Int {
    every period: Int {
      @counted_in(column, period) == (old self).counted_in(column, period)
    }
  }

  claim every person: Text {
    every column: Int {
      every period: Int {
        period < @closed()
          or @used_by(person, column, period) == (old self).used_by(person, column, period)
      }
    }
  }

  claim every column in 0..@plan.columns() {
    every level in 0..new_blocks {
      @noise_in(column, Block { end: @closed(), level }) == noises[column * new_blocks + level]
    }
  }

  @ledger.close_next()
  end = @ledger.closed()
  levels = blocks.count_at(end, @plan.first_levels())
  for column in 0..@trees.size {
    invariant @trees.size == old @trees.size
    invariant every later in column..@trees.size { @trees[later] == (old @trees)[later] }
    invariant every done in 0..column {
      @trees[done].rows.size == end
        and @trees[done].rows[..end - 1] == (old @trees)[done].rows
        and @trees[done].has_shape(@plan.first_levels())
        and @trees[done].is_within_noise_of(@ledger.overall(done))
    }

    invariant every done in 0..column {
      every level in 0..levels {
        @trees[done].value_of(Block { end, level })
          == @ledger.total(done, end - (1 << level), end) + noises[done * levels + level]
      }
    }

    push_row(edit @trees[column], @ledger, column, noises[column * levels..(column + 1) * levels])
  }

  prove every column in 0..@plan.columns() {
    every start in 0..=end {
      @counted_over(column, start, end) == @ledger.total(column, start, end)
    }
  } by {
    periods_add_up(self, column, start, end)
  }
}

// Gives a column's tree the blocks that end with the period that the ledger has just closed.
fn push_row(edit noisy: Tree, exact: Ledger, column: Int, noises: [noise.Noise]) {
  spec closed = exact.closed()

  require 0 <= column < exact.columns() and exact.closed() == noisy.rows.size + 1
  require noises.size <= blocks.top_level_at(exact.closed()) + 1
  proved require noisy.is_within_noise_of(exact.overall(column))
  claim noisy.is_within_noise_of(exact.overall(column))
  claim noisy.rows.size == closed and noisy.rows[..closed - 1] == old noisy.rows
  claim noisy.rows[closed - 1].size == noises.size
  claim every level, added in noises {
    noisy.value_of(Block { end: closed, level })
      == exact.total(column, closed - (1 << level), closed) + added
  }

  end = exact.closed()
  var row = List<i128>()
  for level, block_noise in noises {
    block_total = exact.total(column, Block { end, level }.start(), end)
    row.push(block_total + block_noise)
  }

  noisy.push(row)
}

// Whether a column's tree holds a noisy total for the 2^level periods just before `end`.
internal spec fn Run.has_block(self, column: Int, end: Int, level: Int) -> Bool {
  @trees.get(column)?.rows.get(end - 1) is some(row) and 0 <= level < row.size
}

spec fn Run.noise_in(self, column: Int, block: Block) -> Int {
  noisy = @trees.get(column)?.value_of(block) else 0
  noisy - @counted_over(column, block.end - (1 << block.level), block.end)
}
