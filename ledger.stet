// The exact side of a run: how much of the cap each contributor has spent, and the true totals.
// Nothing here is safe to publish.
//
// The totals are kept in columns, which share the cap and close together.

import bytes { Bytes }
import ./bounds { max_total }
import ./order { is_sorted_by_key, sorted_by_key }
import ./tally { ColumnLimit, Tally, Total, adds_up, no_limit }

must not panic

// The most that one contributor can add, over all categories and periods together.
pub type Cap = Int where it >= 1

// A save is refused unless its ledger meets these claims.
pub type Ledger { pub readonly cap: Cap, spent: Map<Text, Int>, tallies: List<Tally> }
  claim every _, amount in @spent { 0 <= amount <= @cap }
  claim @tallies.size >= 1 and every counts in @tallies { counts.closed() == @tallies[0].closed() }
  // The totals hold just what the contributors have spent.
  claim adds_up(0, @tallies.map(counts => counts.overall), total_of(@spent.values()))

pub Ledger is Bytes {
  is_saved = true
  version = 2
  fn upgrade(take old: LedgerV1) -> Ledger {
    LedgerV1 { cap, spent, open, running } = take old
    counts = Tally.from_totals(total_of(spent.values()), open, running)
    Ledger { cap, spent, tallies: [counts] }
  }
}

// A ledger as it was saved before there were categories.
type LedgerV1 { cap: Cap, spent: Map<Text, Int>, open: Map<Int, i128>, running: List<i128> }
  claim every _, amount in @spent { 0 <= amount <= @cap }
  claim @running.is_sorted() and every total in @running { total >= 0 }
  claim adds_up(@running.last() else 0, @open.values(), total_of(@spent.values()))

pub LedgerV1 is Bytes

// Takes each column's limit.
pub fn Ledger.new(cap: Cap, limits: [ColumnLimit]) -> Ledger {
  require limits.size >= 1
  claim result.cap == cap and result.limits() == limits and result.closed() == 0
  claim every contributor: Text { result.spent_by(contributor) == 0 }
  claim every column: Int {
    every period: Int {
      result.counted_in(column, period) == 0
        and every contributor: Text { result.used_by(contributor, column, period) == 0 }
    }
  }

  Ledger { cap, spent: Map(), tallies: limits.map(limit => Tally.new(limit)) }
}

pub fn Ledger.columns(self) -> Int { @tallies.size }

pub fn Ledger.limits(self) -> List<ColumnLimit> { @tallies.map(counts => counts.column_limit()) }

// Returns how many periods have closed.
pub fn Ledger.closed(self) -> Int { @tallies[0].closed() }

pub fn Ledger.spent_by(self, contributor: Str) -> Int { @spent.get(contributor) else 0 }

// Whether no column keeps anything for an open period from `start` on.
pub fn Ledger.is_empty_from(self, start: Int) -> Bool {
  @tallies.all(counts => counts.is_empty_from(start))
}

// Returns a column's total for all the periods, open and closed.
pub fn Ledger.overall(self, column: Int) -> Total {
  require 0 <= column < @columns()

  @tallies[column].overall
}

// Returns a column's total for the periods from `start` up to but not including `end`.
pub fn Ledger.total(self, column: Int, start: Int, end: Int) -> Total {
  require 0 <= column < @columns() and 0 <= start <= end <= @closed()

  @tallies[column].total(start, end)
}

// Counts as much of `amount` as the cap and the column's limit both have room for, and returns how
// much that was.
pub fn Ledger.add(edit self, contributor: Str, column: Int, period: Int, amount: Int) -> Int {
  spec within_cap = min(amount, old @cap - (old self).spent_by(contributor))
  spec used = (old self).used_by(contributor, column, period)
  spec limit = (old self).limits()[column]

  require 0 <= column < @columns() and period >= @closed() and amount >= 0
  claim if limit == no_limit {
    result == within_cap
  } else {
    result == min(within_cap, limit - used)
      and @used_by(contributor, column, period) == used + result
  }

  claim @spent_by(contributor) == (old self).spent_by(contributor) + result
  claim every other: Text {
    other == contributor or @spent_by(other) == (old self).spent_by(other)
  }

  claim @counted_in(column, period) == (old self).counted_in(column, period) + result
  claim every other_column: Int {
    every other: Int {
      (other_column == column and other == period)
        or @counted_in(other_column, other) == (old self).counted_in(other_column, other)
    }
  }

  claim @cap == old @cap and @limits() == (old self).limits() and @closed() == (old self).closed()

  proof sum_bounds(@spent.values(), each => each, 0, Int.max_value())
  prove @tallies[column].overall <= @spent.values().sum()

  // A contributor who is already known is looked up just once, which is a quarter faster.
  if edit @spent.get(contributor) is some(spent) {
    counted = @tallies[column].add(contributor, period, min(amount, @cap - spent))
    spent += counted
    return counted
  }

  counted = @tallies[column].add(contributor, period, min(amount, @cap))
  if counted > 0 { @spent[contributor] = counted }
  counted
}

// Closes the earliest open period.
pub fn Ledger.close_next(edit self) {
  claim @cap == old @cap and @columns() == (old self).columns() and identical(@spent, old @spent)
  claim every column, counts in @tallies { counts.is_closed_from((old @tallies)[column]) }

  for edit counts in @tallies { counts.close_next() }
}

// Returns the same ledger, with no trace of the order in which contributions came.
pub fn Ledger.sorted(self) -> Ledger {
  claim result == self and result.is_sorted()

  spent = sorted_by_key(@spent)
  proof permutation_of_equal_maps(spent, @spent)
  Ledger { cap: @cap, spent, tallies: @tallies.map(counts => counts.sorted()) }
}

fn total_of(spent: [Int]) -> i128 {
  claim result == spent.sum() and result <= max_total

  var total: i128 = 0
  for amount in spent { total += amount }
  total
}

// What has been counted in one column and period, whether it's open or closed.
pub spec fn Ledger.counted_in(self, column: Int, period: Int) -> Int {
  if 0 <= column < @tallies.size { @tallies[column].counted_in(period) } else { 0 }
}

// How much of a column's limit a contributor has used in one open period.
pub spec fn Ledger.used_by(self, contributor: Str, column: Int, period: Int) -> Int {
  if period < 0 or period > Int.max_value() { return 0 }
  if 0 <= column < @tallies.size { @tallies[column].used_by(contributor, period) } else { 0 }
}

pub spec fn Ledger.is_sorted(self) -> Bool {
  is_sorted_by_key(@spent) and every counts in @tallies { counts.is_sorted() }
}

// Whether these are some of the first `count` columns, in order and once each.
pub spec fn are_columns(columns: [Int], count: Int) -> Bool {
  columns.strictly_sorted((a, b) => a < b) and every column in columns { 0 <= column < count }
}

pub spec fn Ledger.overall_of(self, columns: [Int]) -> Int {
  columns.sum(column => @tallies.get(column)?.overall else 0)
}

// Any columns together hold no more than the contributors have spent.
pub proof fn columns_fit(ledger: Ledger, columns: [Int], count: Int) {
  require are_columns(columns, count) and 0 <= count <= ledger.columns()
  decreases count
  claim ledger.overall_of(columns)
    <= ledger.tallies[..count].sum(counts => counts.overall)
    <= max_total

  if columns.last() is some(last) { columns_fit(ledger, columns[..columns.size - 1], last) }
}

pub proof fn only_one_is_sorted(a: Ledger, b: Ledger) {
  require a == b and a.is_sorted() and b.is_sorted()
  claim identical(a, b)

  maps_go_by_entries()
  order.keys_line_up(a.spent, b.spent)
  prove every column, one in a.tallies { identical(one, b.tallies[column]) } by {
    tally.only_one_is_sorted(one, b.tallies[column])
  }
}

pub proof fn equals_agree(a: Ledger, middle: Ledger, b: Ledger) {
  require a == middle and b == middle
  claim a == b

  prove a.spent == b.spent
  prove every column, one in a.tallies { one == b.tallies[column] } by {
    tally.equals_agree(one, middle.tallies[column], b.tallies[column])
  }
}
