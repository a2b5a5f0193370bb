// Publishes running totals that don't show whether any one contributor took part.
//
// A Run caps each contributor, keeps totals over blocks of 1, 2, 4, … periods, and adds noise to
// each block once, as it closes. An answer is the sum of a few of those blocks, so asking again, or
// asking about other ranges, reveals nothing more.

pub module

part totals/plan, totals/names, totals/errors, totals/saving

import bytes { Bytes }
import crc
import ./blocks { Block, Levels }
import ./ledger { Ledger }
import ./noise
import ./tally { Tally }
import ./tree { Tree }

must not panic

// An importer can't see the modules that these come from.
pub type Cap = ledger.Cap
pub type Limit = tally.Limit

pub data Estimate {
  // The capped total plus noise, which can make it negative.
  total: i128,
  // The standard deviation of that noise. It doesn't cover what the cap or a limit dropped.
  standard_error: F64,
}

// One line of a breakdown.
pub data CategoryEstimate { name: Text, total: i128, standard_error: F64 }

pub type Refusal =
  | negative_period
  | beyond_horizon
  | already_closed
  | still_open
  | earlier_period_open
  | backward_range
  | negative_amount
  | not_random
  | damaged
  | unknown_category
  | shorter_horizon

Refusal is Shown {
  fn text(self) -> Text {
    match self {
      :negative_period => "periods are numbered from 0"
      :beyond_horizon => "the period is beyond the run's horizon"
      :already_closed => "the period has already closed"
      :still_open => "the range includes a period that's still open"
      :earlier_period_open => "an earlier period has to close first"
      :backward_range => "the range ends before it starts"
      :negative_amount => "a contribution can't be negative"
      :not_random => "the bits that were supplied aren't random"
      :damaged => "the bytes aren't a saved run, or have been damaged"
      :unknown_category => "the category is missing, or isn't in the plan"
      :shorter_horizon => "a run's horizon can't move earlier"
    }
  }
}

// The totals of this many columns always add up within an i128. It's no limit on a plan. More can
// only overflow if the bits or the save were rigged, and then the question is refused as damaged.
const columns_sure_to_fit = 1 << 19

// It's unique because a copy could close the same period again with other noise, and the average of
// the two answers would be closer to the truth than the plan allows.
pub unique type Run {
  pub readonly plan: Plan,
  // A name's position here is its column.
  names: Set<Text>,
  ledger: Ledger,
  trees: List<Tree>,
}
  claim is_index_of(@names, @plan.categories)
  claim @ledger.cap == @plan.cap and @ledger.limits() == @plan.limits()
  claim @ledger.closed() <= @plan.periods and @ledger.is_empty_from(@plan.periods)
  claim @trees.size == @ledger.columns() == @plan.columns()
  claim every column, tree in @trees {
    tree.rows.size == @ledger.closed()
      and tree.has_shape(@plan.first_levels())
      and tree.is_within_noise_of(@ledger.overall(column))
  }
  // No method, even one that's added later, changes an answer, gives back any cap, or changes the
  // plan but to extend it.
  claim every pub method {
    @plan.extends(old @plan)
      and @closed() >= (old self).closed()
      and every column, tree in old @trees {
        @trees[column].rows[..(old self).closed()] == tree.rows
      }
      and every contributor: Text { @spent_by(contributor) >= (old self).spent_by(contributor) }
  }
  // Nor does one give back any of an open period's limit.
  claim every pub method {
    every contributor: Text {
      every column: Int {
        every period: Int {
          period < @closed()
            or @used_by(contributor, column, period)
              >= (old self).used_by(contributor, column, period)
        }
      }
    }
  }
  // Nor does one close a period on bits that repeat one word.
  claim every pub method {
    if @closed() > (old self).closed() { noise.words_differed() }
  }

// Only `add` and `save` tell a caller about the contributions. `close` reads their totals just
// to add noise, and `restore` to check the save that it's given. No other call, even one that's
// added later, may read them. test/interface.sh covers the routes that these claims can't name.
claim never uses Ledger.add except [Run.add]
claim never uses Ledger.spent_by except [Run.add]
claim never uses Tally.used_by except [Run.add]
claim never uses Tally.open_total except [Run.add]
claim never uses Tally.total_before except [Run.close]
claim never uses Ledger.overall except [Run.restore]
claim never uses Tally.is_empty_from except [Run.restore]
claim never uses Ledger.sorted except [Run.save]
claim never uses bytes.encode except [Run.save]

pub fn Run.new(plan: Plan) -> Run {
  claim result.plan == plan and result.closed() == 0
  claim every contributor: Text { result.spent_by(contributor) == 0 }
  claim every column: Int {
    every period: Int {
      result.counted_in(column, period) == 0
        and every contributor: Text { result.used_by(contributor, column, period) == 0 }
    }
  }

  Run {
    plan,
    names: names_of(plan.categories),
    ledger: Ledger.new(plan.cap, plan.limits()),
    trees: List.filled(plan.columns(), Tree.new()),
  }
}

// Returns how many periods have closed, which is also the next one to close.
pub fn Run.closed(self) -> Int { @ledger.closed() }

// Adds to any open period as much of `amount` as the contributor's cap and the category's limit
// both have room for, and returns how much that was. The result depends on what they added before,
// so it's as private as that is.
pub fn Run.add(
  edit self,
  contributor: Str,
  period: Int,
  amount: Int = 1,
  category: Str? = none,
) -> Int fails Refusal {
  spec is_sound = (old self).closed() <= period < (old @plan).periods and amount >= 0
  spec named = (old @plan).column_of(category)
  spec within_cap = min(amount, (old @plan).cap - (old self).spent_by(contributor))

  claim succeeds == (is_sound and named is not none)
  claim (fails :negative_period) == (period < 0)
    and (fails :already_closed) == (0 <= period < @closed())
    and (fails :negative_amount) == (@closed() <= period < @plan.periods and amount < 0)
    and (fails :beyond_horizon) == (period >= @plan.periods)
    and (fails :unknown_category) == (is_sound and named is none)

  claim if fails { identical(self, old self) }
  claim if succeeds and named is some(column) {
    if @plan.limits()[column] is some(most) {
      used = (old self).used_by(contributor, column, period)
      result == min(within_cap, most - used)
        and @used_by(contributor, column, period) == used + result
    } else {
      result == within_cap
    }
  }

  claim if succeeds and named is some(column) {
    result >= 0
      and @spent_by(contributor) == (old self).spent_by(contributor) + result
      and @counted_in(column, period) == (old self).counted_in(column, period) + result
  }

  claim every other: Text {
    other == contributor or @spent_by(other) == (old self).spent_by(other)
  }

  claim every column: Int {
    every other: Int {
      (named == column and other == period)
        or @counted_in(column, other) == (old self).counted_in(column, other)
    }
  }

  claim every person: Text {
    every column: Int {
      every other: Int {
        (person == contributor and named == column and other == period)
          or @used_by(person, column, other) == (old self).used_by(person, column, other)
      }
    }
  }

  claim @plan == old @plan and identical(@trees, old @trees)

  @check_open(period)
  if amount < 0 { fail :negative_amount }
  column = @find_column(category) else fail :unknown_category
  @ledger.add(contributor, column, period, amount)
}

// Closes the earliest open period in every category, and adds noise to each block that it
// completes. The caller names the period, so that a job that runs twice can't close the next one
// early.
//
// Each call of `random_bits` has to return 64 fresh bits that nobody else can learn or guess. If
// they all return the same word, the close is refused.
pub fn Run.close(edit self, period: Int, random_bits: fn() -> u64) fails Refusal {
  spec new_blocks = blocks.count_at((old self).closed() + 1, (old @plan).first_levels())

  claim if succeeds {
    period == (old self).closed() < @plan.periods and @closed() == period + 1
  }

  claim if period == (old self).closed() < @plan.periods { succeeds or fails :not_random }
  claim (fails :negative_period) == (period < 0)
    and (fails :already_closed) == (0 <= period < (old self).closed())
    and (fails :earlier_period_open) == ((old self).closed() < period < @plan.periods)
    and (fails :beyond_horizon) == (period >= @plan.periods)

  claim if fails { identical(self, old self) }
  claim every contributor: Text { @spent_by(contributor) == (old self).spent_by(contributor) }
  claim every column: Int {
    every other: Int {
      @counted_in(column, other) == (old self).counted_in(column, other)
    }
  }

  claim every person: Text {
    every column: Int {
      every other: Int {
        other < @closed()
          or @used_by(person, column, other) == (old self).used_by(person, column, other)
      }
    }
  }

  claim @plan == old @plan
  claim every column, tree in old @trees { @trees[column].rows[..(old self).closed()] == tree.rows }

  // Refusing for any other reason, such as a draw's size or the contributions, would change the
  // noise. The words are judged together, once every category's blocks have been drawn.
  claim (fails :not_random)
    == (noise.draw failed _ or noise.draw called and not noise.words_differed())
  claim if fails :not_random {
    noise.draw failed _ or noise.draw.calls.size == @plan.columns() * new_blocks
  }

  // Each new block of each category has a draw of its own, at the plan's scale for this period.
  claim before noise.draw(scale, _) { scale == (old @plan).noise_scale((old self).closed()) }
  claim if succeeds {
    noise.draw.calls.size == @plan.columns() * new_blocks and every column in 0..@plan.columns() {
      every level in 0..new_blocks {
        noise.draw.calls[column * new_blocks + level].result
          == @noise_in(column, Block { end: period + 1, level })
      }
    }
  }

  @check_open(period)
  if period > @closed() { fail :earlier_period_open }

  // The noise is drawn first, so that a failure changes nothing.
  scale = @plan.noise_scale(period)
  var noises = List<noise.Noise>(), seen = noise.WordRange {}
  for _ in 0..@plan.columns() * blocks.count_at(period + 1, @plan.first_levels()) {
    invariant noise.draw.calls.size == noises.size
    invariant every at, call in noise.draw.calls { call.result == noises[at] }
    invariant noise.is_widened(noise.WordRange {}, seen)

    noises.push(noise.draw(scale, random_bits, edit seen) catch _ { fail :not_random })
  }

  // One word would give each block the same noise, which subtracting two answers would cancel.
  if not seen.has_different_words() { fail :not_random }

  @close_with(noises)
}

// Moves the horizon, so that the run has `periods` in all. The caller gives that and not how many
// to add, so that a job that runs twice does no harm. The earlier periods keep their noise, and the
// new ones get a little more from each power of two on, so epsilon still covers the whole run.
pub fn Run.extend(edit self, periods: Int) fails Refusal {
  claim if periods >= (old @plan).periods { succeeds } else { fails :shorter_horizon }
  claim if periods <= (old @plan).periods { identical(self, old self) }
  claim if succeeds { @plan.periods == periods }
  claim @plan.extends(old @plan)
    and identical(@ledger, old @ledger)
    and identical(@trees, old @trees)

  // The new periods start empty.
  claim every column: Int {
    every period in (old @plan).periods..@plan.periods {
      @counted_in(column, period) == 0
        and every contributor: Text { @used_by(contributor, column, period) == 0 }
    }
  }

  if periods < @plan.periods { fail :shorter_horizon }
  if periods == @plan.periods { return }
  @plan.original_periods = @plan.original_periods else @plan.periods
  @plan.periods = periods
}

// Returns the noisy total, over all categories, of the periods from `start` up to but not including
// `end`, which all have to be closed.
pub fn Run.estimate(self, start: Int, end: Int) -> Estimate fails Refusal {
  claim (succeeds or fails :damaged) == (0 <= start <= end <= @closed())
  claim if 0 <= start <= end <= @closed() {
    (fails :damaged) == @overflows(range_list(0, @plan.columns()), start, end)
  }

  claim if @range_refusal(start, end) is some(reason) { fails (reason) }

  claim if succeeds {
    @is_answer(result, range_list(0, @plan.columns()), start, end)
  }

  claim if succeeds {
    identical(result.standard_error, @plan.standard_error(start, end))
  }

  @check_closed(start, end)
  @estimate_columns(List.filled_by(@plan.columns(), column => column), start, end)
}

// Returns the same for the chosen categories together. A name that's given twice counts once.
pub fn Run.estimate_of(self, chosen: [Text], start: Int, end: Int) -> Estimate fails Refusal {
  spec is_closed = 0 <= start <= end <= @closed()

  claim (succeeds or fails :damaged) == (is_closed and @plan.lists_all(chosen))
  claim if is_closed and @plan.lists_all(chosen) {
    (fails :damaged) == @overflows(@plan.columns_of(chosen), start, end)
  }

  claim (fails :unknown_category) == (is_closed and not @plan.lists_all(chosen))
  claim if @range_refusal(start, end) is some(reason) { fails (reason) }

  claim if succeeds { @is_answer(result, @plan.columns_of(chosen), start, end) }
  claim if succeeds {
    identical(result.standard_error, @plan.standard_error_of(chosen, start, end))
  }

  @check_closed(start, end)
  @estimate_columns(@plan.find_columns(chosen, name => @names.position(name)), start, end)
}

// Returns every category's own estimate, in the plan's order.
pub fn Run.breakdown(self, start: Int, end: Int) -> List<CategoryEstimate> fails Refusal {
  claim succeeds == (0 <= start <= end <= @closed())
  claim if @range_refusal(start, end) is some(reason) { fails (reason) }

  // Leaving out a category that nobody has used would give that away.
  claim if succeeds {
    result.size == @plan.categories.size and every column, line in result {
      line.name == @plan.categories[column].name
        and @is_answer(
          Estimate { total: line.total, standard_error: line.standard_error },
          [column],
          start,
          end,
        )
    }
  }

  @check_closed(start, end)
  var lines = List<CategoryEstimate>()
  for column, category in @plan.categories {
    Estimate { total, standard_error } = @estimate_columns([column], start, end)
    lines.push(CategoryEstimate { name: category.name, total, standard_error })
  }

  lines
}

// Takes the noise for each block that ends with the earliest open period, a column at a time and
// shortest first.
fn Run.close_with(edit self, noises: [noise.Noise]) {
  spec new_blocks = blocks.count_at((old self).closed() + 1, (old @plan).first_levels())

  require @closed() < @plan.periods
  require noises.size == @plan.columns() * blocks.count_at(@closed() + 1, @plan.first_levels())
  claim @closed() == (old self).closed() + 1
  claim every column: Int {
    every period: Int {
      @counted_in(column, period) == (old self).counted_in(column, period)
    }
  }

  claim every person: Text {
    every column: Int {
      every period: Int {
        period < @closed()
          or @used_by(person, column, period) == (old self).used_by(person, column, period)
      }
    }
  }

  claim every column in 0..@plan.columns() {
    every level in 0..new_blocks {
      @noise_in(column, Block { end: @closed(), level }) == noises[column * new_blocks + level]
    }
  }

  @ledger.close_next()
  end = @ledger.closed()
  levels = blocks.count_at(end, @plan.first_levels())
  for column in 0..@trees.size {
    invariant @trees.size == old @trees.size
    invariant every later in column..@trees.size { @trees[later] == (old @trees)[later] }
    invariant every done in 0..column {
      @trees[done].rows.size == end
        and @trees[done].rows[..end - 1] == (old @trees)[done].rows
        and @trees[done].has_shape(@plan.first_levels())
        and @trees[done].is_within_noise_of(@ledger.overall(done))
    }

    invariant every done in 0..column {
      every level in 0..levels {
        @trees[done].value_of(Block { end, level })
          == @ledger.total(done, end - (1 << level), end) + noises[done * levels + level]
      }
    }

    push_row(edit @trees[column], @ledger, column, noises[column * levels..(column + 1) * levels])
  }

  prove every column in 0..@plan.columns() {
    every start in 0..=end {
      @counted_over(column, start, end) == @ledger.total(column, start, end)
    }
  } by {
    periods_add_up(self, column, start, end)
  }
}

// Gives a column's tree the blocks that end with the period that the ledger has just closed.
fn push_row(edit tree: Tree, ledger: Ledger, column: Int, noises: [noise.Noise]) {
  spec closed = ledger.closed()

  require 0 <= column < ledger.columns() and ledger.closed() == tree.rows.size + 1
  require noises.size <= blocks.top_level_at(ledger.closed()) + 1
  proved require tree.is_within_noise_of(ledger.overall(column))
  claim tree.is_within_noise_of(ledger.overall(column))
  claim tree.rows.size == closed and tree.rows[..closed - 1] == old tree.rows
  claim tree.rows[closed - 1].size == noises.size
  claim every level, added in noises {
    tree.value_of(Block { end: closed, level })
      == ledger.total(column, closed - (1 << level), closed) + added
  }

  end = ledger.closed()
  var row = List<i128>()
  for level, block_noise in noises {
    exact = ledger.total(column, Block { end, level }.start(), end)
    row.push(exact + block_noise)
  }

  tree.push(row)
}

fn Run.estimate_columns(self, columns: [Int], start: Int, end: Int) -> Estimate fails Refusal {
  require 0 <= start <= end <= @closed()
  proved require ledger.are_columns(columns, @plan.columns())
  claim if succeeds { @is_answer(result, columns, start, end) } else { fails :damaged }

  claim fails == @overflows(columns, start, end)

  cover = blocks.cover(start, end, @plan.first_levels())
  var total: i128 = 0
  for at, column in columns {
    invariant total == columns[..at].sum(done => @noisy_over(done, start, end))
    invariant every count in 0..=at {
      fits(columns[..count].sum(done => @noisy_over(done, start, end)))
    }

    invariant max(total, -total) <= 126 * (@ledger.overall_of(columns[..at]) + at * (1 << 100))

    proof tree.sum_is_bounded(@trees[column], cover, @ledger.overall(column))
    proof ledger.columns_fit(@ledger, columns[..at + 1], @plan.columns())
    total = total.checked_add(@trees[column].total(cover)) else fail :damaged
  }

  prove every column in columns {
    @noisy_over(column, start, end)
      == @counted_over(column, start, end) + @noise_over(column, start, end)
  } by {
    blocks_add_up(self, column, start, end)
  }

  Estimate { total, standard_error: @plan.error_of_blocks(columns.size, cover) }
}

fn Run.check_closed(self, start: Int, end: Int) fails Refusal {
  @plan.check_range(start, end)
  if end > @closed() { fail :still_open }
}

fn Run.check_open(self, period: Int) fails Refusal {
  if period < 0 { fail :negative_period }
  if period >= @plan.periods { fail :beyond_horizon }
  if period < @closed() { fail :already_closed }
}

// The claims are written in terms of these, which are never compiled, so no caller can read them.

pub spec fn Run.spent_by(self, contributor: Str) -> Int { @ledger.spent_by(contributor) }

pub spec fn Run.used_by(self, contributor: Str, column: Int, period: Int) -> Int {
  @ledger.used_by(contributor, column, period)
}

// A refusal has no noise, so its reason mustn't depend on the contributions.
spec fn Run.range_refusal(self, start: Int, end: Int) -> Refusal? {
  if start > end { return :backward_range }
  if start < 0 { return :negative_period }
  if end > @plan.periods { return :beyond_horizon }
  if end > @closed() { :still_open } else { none }
}

pub spec fn Run.counted_in(self, column: Int, period: Int) -> Int {
  @ledger.counted_in(column, period)
}

pub spec fn Run.counted_over(self, column: Int, start: Int, end: Int) -> Int {
  decreases end - start

  if end <= start {
    0
  } else {
    @counted_over(column, start, end - 1) + @counted_in(column, end - 1)
  }
}

pub spec fn Run.noisy_over(self, column: Int, start: Int, end: Int) -> Int {
  @trees.get(column)?.sum_of(blocks.covering(start, end, @plan.first_levels())) else 0
}

// Whether a column's tree holds a noisy total for the 2^level periods just before `end`.
internal spec fn Run.has_block(self, column: Int, end: Int, level: Int) -> Bool {
  @trees.get(column)?.rows.get(end - 1) is some(row) and 0 <= level < row.size
}

spec fn Run.noise_in(self, column: Int, block: Block) -> Int {
  noisy = @trees.get(column)?.value_of(block) else 0
  noisy - @counted_over(column, block.end - (1 << block.level), block.end)
}

spec fn Run.noise_over(self, column: Int, start: Int, end: Int) -> Int {
  blocks.covering(start, end, @plan.first_levels()).sum(block => @noise_in(column, block))
}

// An answer adds up its columns' noisy totals. That's their capped totals for just its own periods,
// plus the noise of the blocks that make those up.
spec fn Run.is_answer(self, answer: Estimate, columns: [Int], start: Int, end: Int) -> Bool {
  answer.total == columns.sum(column => @noisy_over(column, start, end))
    and answer.total
      == columns.sum(column => @counted_over(column, start, end) + @noise_over(column, start, end))
    and @plan.is_error(answer.standard_error, columns.size, start, end)
}

// Whether there are so many columns, with such large totals, that an i128 can't add them up.
internal spec fn Run.overflows(self, columns: [Int], start: Int, end: Int) -> Bool {
  columns.size > columns_sure_to_fit and not every count in 0..=columns.size {
    fits(columns[..count].sum(column => @noisy_over(column, start, end)))
  }
}

spec fn fits(total: Int) -> Bool { i128.min_value() <= total <= i128.max_value() }

proof fn periods_add_up(run: Run, column: Int, start: Int, end: Int) {
  require 0 <= column < run.plan.columns() and 0 <= start <= end <= run.closed()
  claim run.counted_over(column, start, end) == run.ledger.total(column, start, end)
}

proof fn blocks_add_up(run: Run, column: Int, start: Int, end: Int) {
  require 0 <= column < run.plan.columns() and 0 <= start <= end <= run.closed()
  decreases end - start
  claim run.noisy_over(column, start, end)
    == run.counted_over(column, start, end) + run.noise_over(column, start, end)

  if start < end {
    middle = blocks.last_block(start, end, run.plan.first_levels()).start()
    blocks_add_up(run, column, start, middle)

    // The exact total splits at `middle` too.
    periods_add_up(run, column, start, middle)
    periods_add_up(run, column, middle, end)
    periods_add_up(run, column, start, end)  // The two parts make up this whole.
  }
}
