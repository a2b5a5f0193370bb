// Answers questions about closed periods, from the trees alone.

part of totals

pub data Estimate {
  // The capped total plus noise, which can make it negative.
  total: i128,
  // The standard deviation of that noise. It doesn't cover what the cap or a limit dropped.
  standard_error: F64,
}

// One line of a breakdown.
pub data CategoryEstimate { name: Text, total: i128, standard_error: F64 }

// Returns the noisy total, over all categories, of the periods from `start` up to but not including
// `end`, which all have to be closed.
pub fn Run.estimate(self, start: Int, end: Int) -> Estimate fails Refusal {
  claim (succeeds or fails :damaged) == (0 <= start <= end <= @closed())
  claim if 0 <= start <= end <= @closed() {
    (fails :damaged) == @overflows(range_list(0, @plan.columns()), start, end)
  }

  claim if @range_refusal(start, end) is some(reason) { fails (reason) }

  claim if succeeds {
    @is_answer(result, range_list(0, @plan.columns()), start, end)
  }

  claim if succeeds {
    identical(result.standard_error, @plan.standard_error(start, end))
  }

  @check_closed(start, end)
  @estimate_columns(List.filled_by(@plan.columns(), column => column), start, end)
}

// Returns the same for the chosen categories together. A name that's given twice counts once.
pub fn Run.estimate_of(self, chosen: [Text], start: Int, end: Int) -> Estimate fails Refusal {
  spec is_closed = 0 <= start <= end <= @closed()

  claim (succeeds or fails :damaged) == (is_closed and @plan.lists_all(chosen))
  claim if is_closed and @plan.lists_all(chosen) {
    (fails :damaged) == @overflows(@plan.columns_of(chosen), start, end)
  }

  claim (fails :unknown_category) == (is_closed and not @plan.lists_all(chosen))
  claim if @range_refusal(start, end) is some(reason) { fails (reason) }

  claim if succeeds { @is_answer(result, @plan.columns_of(chosen), start, end) }
  claim if succeeds {
    identical(result.standard_error, @plan.standard_error_of(chosen, start, end))
  }

  @check_closed(start, end)
  @estimate_columns(@plan.find_columns(chosen, @lookup), start, end)
}

// Returns every category's own estimate, in the plan's order.
pub fn Run.breakdown(self, start: Int, end: Int) -> List<CategoryEstimate> fails Refusal {
  claim succeeds == (0 <= start <= end <= @closed())
  claim if @range_refusal(start, end) is some(reason) { fails (reason) }

  // Leaving out a category that nobody has used would give that away.
  claim if succeeds {
    result.size == @plan.categories.size and every column, line in result {
      line.name == @plan.categories[column].name
        and @is_answer(
          Estimate { total: line.total, standard_error: line.standard_error },
          [column],
          start,
          end,
        )
    }
  }

  @check_closed(start, end)
  var lines = List<CategoryEstimate>()
  for column, category in @plan.categories {
    Estimate { total, standard_error } = @estimate_columns([column], start, end)
    lines.push(CategoryEstimate { name: category.name, total, standard_error })
  }

  lines
}

fn Run.estimate_columns(self, columns: [Int], start: Int, end: Int) -> Estimate fails Refusal {
  require 0 <= start <= end <= @closed()
  proved require ledger.are_columns(columns, @plan.columns())
  claim if succeeds { @is_answer(result, columns, start, end) } else { fails :damaged }

  claim fails == @overflows(columns, start, end)

  cover = blocks.cover(start, end, @plan.first_levels())
  var total: i128 = 0
  for at, column in columns {
    invariant total == columns[..at].sum(done => @noisy_over(done, start, end))
    invariant every count in 0..=at {
      fits(columns[..count].sum(done => @noisy_over(done, start, end)))
    }

    invariant max(total, -total)
      <= max_cover_blocks * (@ledger.overall_of(columns[..at]) + at * max_noise)

    proof tree.sum_is_bounded(@trees[column], cover, @ledger.overall(column))
    proof ledger.columns_fit(@ledger, columns[..at + 1], @plan.columns())
    total = total.checked_add(@trees[column].total(cover)) else fail :damaged
  }

  prove every column in columns {
    @noisy_over(column, start, end)
      == @counted_over(column, start, end) + @noise_over(column, start, end)
  } by {
    blocks_add_up(self, column, start, end)
  }

  Estimate { total, standard_error: @plan.error_of_blocks(columns.size, cover) }
}

fn Run.check_closed(self, start: Int, end: Int) fails Refusal {
  @plan.check_range(start, end)
  if end > @closed() { fail :still_open }
}

// A refusal has no noise, so its reason mustn't depend on the contributions.
spec fn Run.range_refusal(self, start: Int, end: Int) -> Refusal? {
  if start > end { return :backward_range }
  if start < 0 { return :negative_period }
  if end > @plan.periods { return :beyond_horizon }
  if end > @closed() { :still_open } else { none }
}

// An answer adds up its columns' noisy totals. That's their capped totals for just its own periods,
// plus the noise of the blocks that make those up.
spec fn Run.is_answer(self, answer: Estimate, columns: [Int], start: Int, end: Int) -> Bool {
  answer.total == columns.sum(column => @noisy_over(column, start, end))
    and answer.total
      == columns.sum(column => @counted_over(column, start, end) + @noise_over(column, start, end))
    and @plan.is_error(answer.standard_error, columns.size, start, end)
}

pub spec fn Run.noisy_over(self, column: Int, start: Int, end: Int) -> Int {
  @trees.get(column)?.sum_of(blocks.covering(start, end, @plan.first_levels())) else 0
}

spec fn Run.noise_over(self, column: Int, start: Int, end: Int) -> Int {
  blocks.covering(start, end, @plan.first_levels()).sum(block => @noise_in(column, block))
}

// Whether there are so many columns, with such large totals, that an i128 can't add them up.
internal spec fn Run.overflows(self, columns: [Int], start: Int, end: Int) -> Bool {
  columns.size > columns_sure_to_fit and not every count in 0..=columns.size {
    fits(columns[..count].sum(column => @noisy_over(column, start, end)))
  }
}

spec fn fits(total: Int) -> Bool { i128.min_value() <= total <= i128.max_value() }

proof fn blocks_add_up(run: Run, column: Int, start: Int, end: Int) {
  require 0 <= column < run.plan.columns() and 0 <= start <= end <= run.closed()
  decreases end - start
  claim run.noisy_over(column, start, end)
    == run.counted_over(column, start, end) + run.noise_over(column, start, end)

  if start < end {
    middle = blocks.last_block(start, end, run.plan.first_levels()).start()
    blocks_add_up(run, column, start, middle)

    // The exact total splits at `middle` too.
    periods_add_up(run, column, start, middle)
    periods_add_up(run, column, middle, end)
    periods_add_up(run, column, start, end)  // The two parts make up this whole.
  }
}
