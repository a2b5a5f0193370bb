// The true totals of one column. Nothing here is safe to publish.

import bytes { Bytes }

must not panic

// There's room here for the largest cap from every contributor that fits in memory.
pub type Total = i128 where 0 <= it <= 1 << 119

// A save is refused unless each of its tallies meets these claims.
pub type Tally {
  // The total of all the periods, open and closed.
  pub readonly overall: Total,
  // The total of each open period that has one.
  open: Map<Int, i128>,
  // For each closed period, its total together with those of all the earlier ones.
  running: List<i128>,
}
  claim @running.is_sorted() and every total in @running { total >= 0 }
  claim adds_up(@running.last() else 0, @open.values(), @overall)

pub Tally is Bytes

pub fn Tally.new() -> Tally {
  claim result.closed() == 0 and result.overall == 0
  claim every period: Int { result.open_total(period) == 0 }

  Tally { overall: 0, open: Map(), running: [] }
}

// Takes over the totals of a save from before there were categories.
pub fn Tally.from_totals(
  overall: Total,
  take open: Map<Int, i128>,
  take running: List<i128>,
) -> Tally {
  require running.is_sorted() and every total in running { total >= 0 }
  require adds_up(running.last() else 0, open.values(), overall)

  Tally { overall, open, running }
}

// Returns how many periods have closed.
pub fn Tally.closed(self) -> Int { @running.size }

pub fn Tally.open_total(self, period: Int) -> i128 { @open.get(period) else 0 }

// Returns the total of the periods before `end`.
pub fn Tally.total_before(self, end: Int) -> i128 {
  require 0 <= end <= @closed()

  if end == 0 { 0 } else { @running[end - 1] }
}

// Returns the total of the periods from `start` up to but not including `end`.
pub fn Tally.total(self, start: Int, end: Int) -> Total {
  require 0 <= start <= end <= @closed()

  @total_before(end) - @total_before(start)
}

pub fn Tally.add(edit self, period: Int, amount: Int) {
  require period >= @closed() and amount > 0 and @overall + amount <= 1 << 119
  claim @overall == old @overall + amount
  claim @open_total(period) == (old self).open_total(period) + amount
  claim every other: Int {
    other == period or @open_total(other) == (old self).open_total(other)
  }

  claim @running == old @running

  @open[period] = @open_total(period) + amount
  @overall += amount
}

// Closes the earliest open period.
pub fn Tally.close_next(edit self) {
  claim @closed() == (old self).closed() + 1 and @overall == old @overall
  claim every period: Int { @counted_in(period) == (old self).counted_in(period) }

  earlier = @total_before(@closed())
  total = @open.swap_remove(@closed()) else 0
  @running.push(earlier + total)
}

// It subtracts, since the totals in a forged save could be too large to add.
pub fn adds_up(first: i128, others: [i128], whole: i128) -> Bool {
  claim result == (first >= 0 and others.all(total => total >= 0) and first + others.sum() == whole)

  if not (0 <= first <= whole) { return false }

  var left = whole - first
  for at, total in others {
    invariant left == whole - first - others[..at].sum() and left >= 0

    if not (0 <= total <= left) { return false }
    left -= total
  }

  left == 0
}

// What has been counted in one period, whether it's open or closed.
pub spec fn Tally.counted_in(self, period: Int) -> Int {
  if period < 0 or period > Int.max_value() { return 0 }
  if period < @closed() {
    @total_before(period + 1) - @total_before(period)
  } else {
    @open_total(period)
  }
}
