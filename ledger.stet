// The exact side of a run: how much of the cap each contributor has spent, and the true totals.
// Nothing here is safe to publish.

import bytes { Bytes }

must not panic

// The most that one contributor can add, over all periods together.
pub type Cap = Int where it >= 1

// There's room here for the largest cap from every contributor that fits in memory.
pub type Total = i128 where 0 <= it <= 1 << 119

// A save is refused unless its ledger meets these claims.
pub type Ledger {
  pub readonly cap: Cap,
  spent: Map<Text, Int>,
  // The total of each open period that has one.
  open: Map<Int, i128>,
  // For each closed period, its total together with those of all the earlier ones.
  running: List<i128>,
}
  claim every _, amount in @spent { 0 <= amount <= @cap }
  claim @running.is_sorted() and every total in @running { total >= 0 }
  // The totals hold just what the contributors have spent.
  claim adds_up(@running.last() else 0, @open.values(), @spent.values())

pub Ledger is Bytes

pub fn Ledger.new(cap: Cap) -> Ledger {
  claim result.cap == cap and result.closed() == 0
  claim every contributor: Text { result.spent_by(contributor) == 0 }
  claim every period: Int { result.open_total(period) == 0 }

  Ledger { cap, spent: Map(), open: Map(), running: [] }
}

// Returns how many periods have closed.
pub fn Ledger.closed(self) -> Int { @running.size }

pub fn Ledger.spent_by(self, contributor: Str) -> Int { @spent.get(contributor) else 0 }

pub fn Ledger.open_total(self, period: Int) -> i128 { @open.get(period) else 0 }

// Returns the total of the periods before `end`.
pub fn Ledger.total_before(self, end: Int) -> i128 {
  require 0 <= end <= @closed()

  if end == 0 { 0 } else { @running[end - 1] }
}

// Returns the total of the periods from `start` up to but not including `end`.
pub fn Ledger.total(self, start: Int, end: Int) -> Total {
  require 0 <= start <= end <= @closed()

  proof totals_fit(self)
  @total_before(end) - @total_before(start)
}

// Counts as much of `amount` as the contributor has left, and returns how much that was.
pub fn Ledger.add(edit self, contributor: Str, period: Int, amount: Int) -> Int {
  require period >= @closed() and amount >= 0
  claim result == min(amount, @cap - (old self).spent_by(contributor))
  claim @spent_by(contributor) == (old self).spent_by(contributor) + result
  claim every other: Text {
    other == contributor or @spent_by(other) == (old self).spent_by(other)
  }

  claim @open_total(period) == (old self).open_total(period) + result
  claim every other: Int {
    other == period or @open_total(other) == (old self).open_total(other)
  }

  claim @cap == old @cap and @running == old @running

  proof totals_fit(self)
  spent = @spent_by(contributor)
  counted = min(amount, @cap - spent)
  if counted > 0 {
    total = @open_total(period)
    @spent[contributor] = spent + counted
    @open[period] = total + counted
  }

  counted
}

// Closes the earliest open period.
pub fn Ledger.close_next(edit self) {
  spec period = old @running.size

  claim @closed() == period + 1
  claim @total_before(period + 1) == (old self).total_before(period) + (old self).open_total(period)
  claim every end in 0..=period { @total_before(end) == (old self).total_before(end) }
  claim every other: Int {
    other == period or @open_total(other) == (old self).open_total(other)
  }

  claim @cap == old @cap and identical(@spent, old @spent)

  proof totals_fit(self)
  earlier = @total_before(@closed())
  total = @open.swap_remove(@closed()) else 0
  @running.push(earlier + total)
}

// It subtracts, since the totals in a forged save could be too large to add.
fn adds_up(closed: i128, open: [i128], spent: [Int]) -> Bool {
  claim result
    == (closed >= 0 and open.all(total => total >= 0) and closed + open.sum() == spent.sum())

  var left: i128 = 0
  for amount in spent { left += amount }
  if not (0 <= closed <= left) { return false }

  left -= closed
  for at, total in open {
    invariant left == spent.sum() - closed - open[..at].sum() and left >= 0

    if not (0 <= total <= left) { return false }
    left -= total
  }

  left == 0
}

// What has been counted in one period, whether it's open or closed.
pub spec fn Ledger.counted_in(self, period: Int) -> Int {
  if period < 0 or period > Int.max_value() { return 0 }
  if period < @closed() {
    @total_before(period + 1) - @total_before(period)
  } else {
    @open_total(period)
  }
}

// A Map has 2^56 contributors at most, and each has spent less than 2^63.
proof fn totals_fit(ledger: Ledger) {
  claim every total in ledger.running { total <= 1 << 119 }
  claim every _, total in ledger.open { total <= 1 << 119 }

  sum_bounds(ledger.spent.values(), amount => amount, 0, 1 << 63)
}
