// The exact side of a run: how much of the cap each contributor has spent, and the true totals.
// Nothing here is safe to publish.

import bytes { Bytes }

must not panic

// The most that one contributor can add, over all periods together.
pub type Cap = Int where it >= 1

// Totals are i128s, which have room for the largest cap from every contributor that fits in memory.
pub type Ledger {
  pub readonly cap: Cap,
  spent: Map<Text, Int>,
  // The total of each open period that has one.
  open: Map<Int, i128>,
  // For each closed period, its total together with those of all the earlier ones.
  running: List<i128>,
}
  claim every _, amount in @spent { 0 <= amount <= @cap }

pub Ledger is Bytes

pub fn Ledger.new(cap: Cap) -> Ledger {
  claim result.cap == cap and result.closed() == 0
  claim every contributor: Text { result.spent_by(contributor) == 0 }
  claim every period: Int { result.open_total(period) == 0 }

  Ledger { cap, spent: Map(), open: Map(), running: [] }
}

// Returns how many periods have closed.
pub fn Ledger.closed(self) -> Int { @running.size }

pub fn Ledger.spent_by(self, contributor: Str) -> Int { @spent.get(contributor) else 0 }

pub fn Ledger.open_total(self, period: Int) -> i128 { @open.get(period) else 0 }

// Returns the total of the periods before `end`.
pub fn Ledger.total_before(self, end: Int) -> i128 {
  require 0 <= end <= @closed()

  if end == 0 { 0 } else { @running[end - 1] }
}

// Returns the total of the periods from `start` up to but not including `end`.
pub fn Ledger.total(self, start: Int, end: Int) -> i128 {
  require 0 <= start <= end <= @closed()

  @total_before(end).checked_sub(@total_before(start)) else panic("totals are never negative")
}

// Counts as much of `amount` as the contributor has left, and returns how much that was.
pub fn Ledger.add(edit self, contributor: Str, period: Int, amount: Int) -> Int {
  require period >= @closed() and amount >= 0
  claim result == min(amount, @cap - (old self).spent_by(contributor))
  claim @spent_by(contributor) == (old self).spent_by(contributor) + result
  claim every other: Text {
    other == contributor or @spent_by(other) == (old self).spent_by(other)
  }

  claim @open_total(period) == (old self).open_total(period) + result
  claim every other: Int {
    other == period or @open_total(other) == (old self).open_total(other)
  }

  claim @cap == old @cap and @running == old @running

  spent = @spent_by(contributor)
  counted = min(amount, @cap - spent)
  if counted > 0 {
    @spent[contributor] = spent + counted
    @open[period] = add_totals(@open_total(period), counted)
  }

  counted
}

// Closes the earliest open period.
pub fn Ledger.close_next(edit self) {
  spec period = old @running.size

  claim @closed() == period + 1
  claim @total_before(period + 1) == (old self).total_before(period) + (old self).open_total(period)
  claim every end in 0..=period { @total_before(end) == (old self).total_before(end) }
  claim every other: Int {
    other == period or @open_total(other) == (old self).open_total(other)
  }

  claim @cap == old @cap and identical(@spent, old @spent)

  total = @open.swap_remove(@closed()) else 0
  @running.push(add_totals(@total_before(@closed()), total))
}

pub fn add_totals(a: i128, b: i128) -> i128 {
  claim result == a + b

  a.checked_add(b) else panic("no run has enough contributors or noise to fill an i128")
}

// What has been counted in one period, whether it's open or closed.
pub spec fn Ledger.counted_in(self, period: Int) -> Int {
  if period < 0 or period > Int.max_value() { return 0 }
  if period < @closed() {
    @total_before(period + 1) - @total_before(period)
  } else {
    @open_total(period)
  }
}
