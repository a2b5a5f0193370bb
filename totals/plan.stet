// What a run is told before it begins, and the columns, levels and noise scale that follow from it.
//
// Each category has a column of totals and blocks, in the plan's order. A plan without categories
// has one column.

part of totals

pub type Periods = Int where it >= 1
pub type Millionths = Decimal(6)
pub type Epsilon = Millionths where it > 0
pub type CategoryName = Text where not it.is_empty()

pub data Category {
  name: CategoryName,
  // The most that one contributor can add to this category in one period. It isn't optional, since
  // the none from a failed check, such as `Limit.of(0)`, would then pass for no limit.
  limit: i128 where 1 <= it <= no_limit = no_limit,
}

// Comparing every pair of this many categories takes a few microseconds.
const short_list = 100

// No name is repeated. Names are compared byte for byte.
//
// A short list is checked pair by pair, right here, so that an importer's release can prove the
// rule of a list that's written out. It can't be relied on to see through a call.
pub type Categories = List<Category>
  where if it.size <= short_list {
    every later in 0..it.size {
      every earlier in 0..later { it[earlier].name != it[later].name }
    }
  } else {
    has_distinct_names(it)
  }

// What's chosen before a run begins, without looking at the data. Only the horizon can move later.
pub data Plan {
  // The horizon. Periods are numbered from 0 to periods - 1.
  periods: Periods,
  // The most that one contributor can add, over all categories and periods together.
  cap: Cap,
  // The privacy budget of the whole run. A smaller one hides more, and adds more noise.
  epsilon: Epsilon,
  // If there are any, each contribution names one.
  categories: Categories = [],
  // The horizon that an extended run began with, which its noise depends on. `Run.extend` sets it.
  original_periods: Periods? = none,
}

fn has_distinct_names(categories: [Category]) -> Bool {
  claim result == categories.all_distinct(category => category.name)

  sorted = categories.sorted_by(category => category.name[..])
  every at in 1..sorted.size { sorted[at - 1].name < sorted[at].name }
}

fn Plan.check_range(self, start: Int, end: Int) fails Refusal {
  if start > end { fail :backward_range }
  if start < 0 { fail :negative_period }
  if end > @periods { fail :beyond_horizon }
}

internal fn Plan.columns(self) -> Int { max(@categories.size, 1) }

// Returns each column's limit.
internal fn Plan.limits(self) -> List<ColumnLimit> {
  claim result.size == max(@categories.size, 1)
  claim every column, limit in result { limit == (@categories.get(column)?.limit else no_limit) }

  if @categories.is_empty() { return [no_limit] }
  @categories.map(category => category.limit)
}

// Returns the horizon that the run began with, before any extension.
internal fn Plan.first_horizon(self) -> Periods {
  claim if @original_periods is some(original) { result == original } else { result == @periods }

  @original_periods else @periods
}

internal fn Plan.first_levels(self) -> Levels { blocks.level_count(@first_horizon()) }

internal fn Plan.levels_at(self, period: Int) -> Levels {
  require period >= 0

  blocks.levels_at(period, @first_levels())
}

// Returns the scale of the blocks that `period` completes. Each unit of a contributor's cap moves
// one block on each of its period's levels, so the scale that hides them is cap * levels / epsilon.
internal fn Plan.noise_scale(self, period: Int) -> noise.Scale {
  spec first_levels = blocks.level_count(@first_horizon())

  require period >= 0
  claim result.numerator == @cap * blocks.levels_at(period, first_levels) * 1_000_000
  claim result.denominator == @epsilon.units

  influence = i128(@cap) * @levels_at(period)
  noise.Scale { numerator: influence * Epsilon(1).units, denominator: @epsilon.units }
}

// Whether this is `earlier` with the same horizon or a later one.
internal spec fn Plan.extends(self, earlier: Plan) -> Bool {
  @periods >= earlier.periods
    and @first_horizon() == earlier.first_horizon()
    and self == Plan { ..earlier, periods: @periods, original_periods: @original_periods }
}
