// The true totals of one column, and who has used its limit. Nothing here is safe to publish.

import bytes { Bytes }
import ./bounds { max_total }
import ./order { is_sorted_by_key, sorted_by_key }

must not panic

// The most that one contributor can add to one category in one period.
pub type Limit = Int where it >= 1

// It's larger than any Int, so it cuts no amount short, and no Limit can be mistaken for it.
pub const no_limit: i128 = 1 << 63

// A Limit, or `no_limit`.
pub type ColumnLimit = i128 where 1 <= it <= no_limit

pub type Total = i128 where 0 <= it <= max_total

// A save is refused unless each of its tallies meets these claims.
pub type Tally {
  // The total of all the periods, open and closed.
  pub readonly overall: Total,
  // The total of each open period that has one.
  open: Map<Int, i128>,
  // For each closed period, its total together with those of all the earlier ones.
  running: List<i128>,
  // The save format has none in place of `no_limit`. Callers go by `column_limit`.
  limit: Limit? = none,
  // For each open period, how much of the limit each contributor has used.
  used: Map<Int, Map<Text, Int>> = Map(),
}
  // Only a column with a limit keeps who used it, and only until the period closes. This has
  // to name the field, since a save isn't tested against a claim that calls a method on self.
  claim every period, amounts in @used {
    period >= @running.size
      and @limit is some(most)
      and every _, amount in amounts { 0 <= amount <= most }
  }
  claim @running.is_sorted() and every total in @running { total >= 0 }
  claim adds_up(@running.last() else 0, @open.values(), @overall)

pub Tally is Bytes

pub fn Tally.new(limit: ColumnLimit) -> Tally {
  claim result.closed() == 0
    and result.overall == 0
    and result.column_limit() == limit
    and result.used.is_empty()
  claim every period: Int { result.open_total(period) == 0 }

  as_saved: Limit? = if limit == no_limit { none } else { Limit(limit) }
  Tally { overall: 0, open: Map(), running: [], limit: as_saved }
}

// Takes over the totals of a save from before there were categories.
pub fn Tally.from_totals(
  overall: Total,
  take open: Map<Int, i128>,
  take running: List<i128>,
) -> Tally {
  proved require running.is_sorted() and every total in running { total >= 0 }
  proved require adds_up(running.last() else 0, open.values(), overall)

  Tally { overall, open, running }
}

pub fn Tally.column_limit(self) -> ColumnLimit { @limit else no_limit }

// Returns how many periods have closed.
pub fn Tally.closed(self) -> Int { @running.size }

pub fn Tally.open_total(self, period: Int) -> i128 { @open.get(period) else 0 }

pub fn Tally.used_by(self, contributor: Str, period: Int) -> Int {
  claim 0 <= result <= @column_limit()
  claim if @column_limit() == no_limit { result == 0 }

  @used.get(period)?.get(contributor) else 0
}

// Whether nothing is kept for any open period from `start` on.
pub fn Tally.is_empty_from(self, start: Int) -> Bool {
  @open.all((period, _) => period < start) and @used.all((period, _) => period < start)
}

// Returns the total of the periods before `end`.
pub fn Tally.total_before(self, end: Int) -> i128 {
  require 0 <= end <= @closed()

  if end == 0 { 0 } else { @running[end - 1] }
}

// Returns the total of the periods from `start` up to but not including `end`.
pub fn Tally.total(self, start: Int, end: Int) -> Total {
  require 0 <= start <= end <= @closed()

  @total_before(end) - @total_before(start)
}

// Counts as much of `amount` as the limit has room for, and returns how much that was.
pub fn Tally.add(edit self, contributor: Str, period: Int, amount: Int) -> Int {
  spec used = (old self).used_by(contributor, period)

  require period >= @closed() and amount >= 0 and @overall + amount <= max_total
  claim if @column_limit() == no_limit {
    result == amount
  } else {
    result == min(amount, @column_limit() - used) and @used_by(contributor, period) == used + result
  }

  claim every person: Text {
    every other: Int {
      (person == contributor and other == period)
        or @used_by(person, other) == (old self).used_by(person, other)
    }
  }

  claim @overall == old @overall + result
  claim @open_total(period) == (old self).open_total(period) + result
  claim every other: Int {
    other == period or @open_total(other) == (old self).open_total(other)
  }

  claim @column_limit() == (old self).column_limit() and @running == old @running
  claim every start in period + 1..=Int.max_value() {
    if (old self).is_empty_from(start) { @is_empty_from(start) }
  }

  proof totals_fit(self)
  var counted = amount
  if @limit is some(most) {
    earlier = @used_by(contributor, period)
    counted = min(amount, most - earlier)
    if counted > 0 {
      @used.get_or_insert(period, Map())[contributor] = earlier + counted
    }
  }

  if counted > 0 {
    @open.get_or_insert(period, 0) += counted
    @overall += counted
  }

  counted
}

// Closes the earliest open period, and forgets who used its limit.
pub fn Tally.close_next(edit self) {
  claim @is_closed_from(old self)

  proof totals_fit(self)
  period = @closed()
  earlier = @total_before(period)
  total = @open.swap_remove(period) else 0
  @used.swap_remove(period)
  @running.push(earlier + total)
}

// Returns the same tally, with its open periods and their users in sorted order.
pub fn Tally.sorted(self) -> Tally {
  claim result == self and result.is_sorted()

  var used = sorted_by_key(@used)
  for _, edit amounts in used { amounts = sorted_by_key(amounts) }
  open = sorted_by_key(@open)
  proof permutation_of_equal_maps(open, @open)
  Tally { overall: @overall, open, running: @running, limit: @limit, used }
}

// It subtracts, since the totals in a forged save could be too large to add.
pub fn adds_up(first: i128, others: [i128], whole: i128) -> Bool {
  claim result == (first >= 0 and others.all(total => total >= 0) and first + others.sum() == whole)

  if not (0 <= first <= whole) { return false }

  var left = whole - first
  for at, total in others {
    invariant left == whole - first - others[..at].sum() and left >= 0

    if not (0 <= total <= left) { return false }
    left -= total
  }

  left == 0
}

// What has been counted in one period, whether it's open or closed.
pub spec fn Tally.counted_in(self, period: Int) -> Int {
  if period < 0 or period > Int.max_value() { return 0 }
  if period < @closed() {
    @total_before(period + 1) - @total_before(period)
  } else {
    @open_total(period)
  }
}

pub spec fn Tally.is_sorted(self) -> Bool {
  is_sorted_by_key(@open)
    and is_sorted_by_key(@used)
    and every _, amounts in @used { is_sorted_by_key(amounts) }
}

// Whether this is `before` with one more period closed.
pub spec fn Tally.is_closed_from(self, before: Tally) -> Bool {
  @closed() == before.closed() + 1
    and @overall == before.overall
    and @column_limit() == before.column_limit()
    and every start in 0..=Int.max_value() {
      if before.is_empty_from(start) { @is_empty_from(start) }
    }
    and every period: Int { @counted_in(period) == before.counted_in(period) }
    and every person: Text {
      every period: Int {
        period < @closed() or @used_by(person, period) == before.used_by(person, period)
      }
    }
}

proof fn totals_fit(tally: Tally) {
  claim every total in tally.running { total <= tally.overall }
  claim every _, total in tally.open { 0 <= total <= tally.overall }
}

pub proof fn only_one_is_sorted(a: Tally, b: Tally) {
  require a == b and a.is_sorted() and b.is_sorted()
  claim identical(a, b)

  maps_go_by_entries()
  order.keys_line_up(a.open, b.open)
  order.keys_line_up(a.used, b.used)
  prove every i in 0..a.used.size {
    identical(a.used.entry_list()[i].value, b.used.entry_list()[i].value)
  } by {
    order.keys_line_up(a.used.entry_list()[i].value, b.used.entry_list()[i].value)
    prove identical(
      a.used.entry_list()[i].value.entry_list(),
      b.used.entry_list()[i].value.entry_list(),
    )
  }

  prove identical(a.open.entry_list(), b.open.entry_list())
}

pub proof fn equals_agree(a: Tally, middle: Tally, b: Tally) {
  require a == middle and b == middle
  claim a == b

  prove a.open == b.open
  prove a.used == b.used
}
