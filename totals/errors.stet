// The standard error of an answer, which depends only on the plan and the question.

part of totals

// Returns the standard error that a range's estimate will have. It depends on no data, so it can be
// used to choose a plan.
pub fn Plan.standard_error(self, start: Int, end: Int) -> F64 fails Refusal {
  claim succeeds == (0 <= start <= end <= @periods)
  claim if succeeds { @is_error(result, @columns(), start, end) }

  @check_range(start, end)
  @error_of_blocks(@columns(), blocks.cover(start, end, @first_levels()))
}

// Returns the same for the chosen categories together. For just one, it's the error in a breakdown.
pub fn Plan.standard_error_of(self, chosen: [Text], start: Int, end: Int) -> F64 fails Refusal {
  claim succeeds == (0 <= start <= end <= @periods and @lists_all(chosen))
  claim if succeeds { @is_error(result, @columns_of(chosen).size, start, end) }

  @check_range(start, end)
  columns = @find_columns(chosen, @lookup_for(chosen))
  @error_of_blocks(columns.size, blocks.cover(start, end, @first_levels()))
}

// Returns the standard error of the sum of these blocks in each of `columns` columns.
fn Plan.error_of_blocks(self, columns: Size, cover: [Block]) -> F64 {
  require cover.size <= max_cover_blocks
  proved require every block in cover { block.end <= cover[0].end }
  claim @is_error_of_blocks(result, columns, cover)

  // The latest block comes first, and has the largest scale.
  if cover.first() is some(latest) and @levels_at(latest.end - 1) > @first_levels() {
    var variance = 0.0
    for at, block in cover {
      invariant identical(variance, @variance_of(cover[..at]))

      variance += @noise_scale(block.end - 1).variance()
    }

    return (F64(columns) * variance).sqrt()
  }

  // Adding up equal variances would round differently, and change errors that have been published.
  F64(columns * cover.size).sqrt() * @noise_scale(0).standard_deviation()
}

spec fn Plan.is_error(self, error: F64, columns: Int, start: Int, end: Int) -> Bool {
  @is_error_of_blocks(error, columns, blocks.covering(start, end, @first_levels()))
}

// An answer has a separate draw for each block of each of its columns, so their variances add up.
spec fn Plan.is_error_of_blocks(self, error: F64, columns: Int, cover: [Block]) -> Bool {
  draws = columns * cover.size
  if columns < 0 or max(columns, draws) > Int.max_value() { return false }
  if every block in cover { @levels_at(block.end - 1) == @first_levels() } {
    identical(error, F64(draws).sqrt() * @noise_scale(0).standard_deviation())
  } else {
    identical(error, (F64(columns) * @variance_of(cover)).sqrt())
  }
}

spec fn Plan.variance_of(self, cover: [Block]) -> F64 {
  block = cover.last() else return 0.0
  @variance_of(cover[..cover.size - 1]) + @noise_scale(block.end - 1).variance()
}

internal proof fn extension_keeps_errors(later: Plan, earlier: Plan, cover: [Block]) {
  require later.extends(earlier)
  decreases cover.size
  claim identical(later.variance_of(cover), earlier.variance_of(cover))
  claim later.noise_scale(0) == earlier.noise_scale(0)

  if cover.size > 0 {
    extension_keeps_errors(later, earlier, cover[..cover.size - 1])
  }
}
