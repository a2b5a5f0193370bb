// What the laws about answers need.

part of proved

fn answers(
  run: Run,
  chosen: [Text],
  start: Int,
  end: Int,
) -> (Estimate, Estimate, List<CategoryEstimate>) fails Refusal {
  (run.estimate(start, end), run.estimate_of(chosen, start, end), run.breakdown(start, end))
}

spec fn can_answer(run: Run, chosen: [Text], start: Int, end: Int) -> Bool {
  0 <= start <= end <= run.closed()
    and run.plan.lists_all(chosen)
    and not run.overflows(range_list(0, run.plan.columns()), start, end)
    and not run.overflows(run.plan.columns_of(chosen), start, end)
}

proof fn same_totals_same_sums(a: Run, b: Run, columns: [Int], start: Int, end: Int) {
  require every column in columns {
    a.noisy_over(column, start, end) == b.noisy_over(column, start, end)
  }

  claim a.overflows(columns, start, end) == b.overflows(columns, start, end)
}

proof fn lines_add_up(run: Run, lines: [CategoryEstimate], chosen: [Text], start: Int, end: Int) {
  require lines.size <= run.plan.categories.size
  require every column, line in lines {
    line.name == run.plan.categories[column].name
      and line.total == run.noisy_over(column, start, end)
  }

  decreases lines.size
  claim lines.sum(line => line.total)
    == range_list(0, lines.size).sum(column => run.noisy_over(column, start, end))
  claim lines.filter(line => chosen.has(line.name)).sum(line => line.total)
    == range_list(0, lines.size)
      .filter(column => chosen.has(run.plan.categories[column].name))
      .sum(column => run.noisy_over(column, start, end))

  if lines.size > 0 {
    lines_add_up(run, lines[..lines.size - 1], chosen, start, end)
  }
}
