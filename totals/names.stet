// Finds the columns of the categories that a caller names.

part of totals

// Searching a plan for this many names is quicker than making an index of all its categories.
const few_names = 8

// How to find a name. In an index, its position is its column.
type NameLookup = search | index(Set<Text>)

// Returns the lookup for a run, which is used again and again.
fn Plan.name_index(self) -> NameLookup {
  claim result.is_for(@categories)

  :index(Set.of(@categories.map(category => Text(category.name))))
}

// Returns the quickest lookup for a single question.
fn Plan.lookup_for(self, chosen: [Text]) -> NameLookup {
  claim result.is_for(@categories)

  if chosen.size <= few_names { :search } else { @name_index() }
}

// Every name that a caller gives is looked up here.
fn Plan.find_name(self, name: Str, lookup: NameLookup) -> Int? {
  proved require lookup.is_for(@categories)
  claim result == @column_of(name)

  match lookup {
    :search => @categories.find_where(category => category.name == name)
    :index(names) => names.position(name)
  }
}

// Returns a contribution's column. It names no category just if the plan has none.
fn Plan.find_column(self, category: Str?, lookup: NameLookup) -> Int? {
  proved require lookup.is_for(@categories)
  claim result == @column_of(category)

  match category {
    some(name) => @find_name(name, lookup)
    none => if @categories.is_empty() { 0 } else { none }
  }
}

// Returns the chosen names' columns, in order and once each.
fn Plan.find_columns(self, chosen: [Text], lookup: NameLookup) -> List<Int> fails Refusal {
  proved require lookup.is_for(@categories)
  claim if @lists_all(chosen) { succeeds } else { fails :unknown_category }
  claim if succeeds {
    result == @columns_of(chosen) and ledger.are_columns(result, @categories.size)
  }

  var columns = chosen.map(name => @find_name(name, lookup) else fail Refusal.unknown_category)
  columns.sort()
  columns.dedup()
  spec listed = @columns_of(chosen)
  prove every column in columns {
    0 <= column < @categories.size and chosen.has(@categories[column].name)
  }

  prove every name in chosen { @column_of(name) is some(column) and columns.has(column) }
  prove every column in columns { listed.has(column) } by {
    prove range_list(0, @categories.size)[column] == column
  }

  prove every column in listed { columns.has(column) }
  proof same_members_sorted(columns, listed, (a, b) => a < b)
  columns
}

// The column that a contribution goes to, or none if the plan doesn't allow its category.
pub spec fn Plan.column_of(self, category: Str?) -> Int? {
  if @categories.is_empty() and category is none { return 0 }
  @categories.find_where(listed => listed.name == category)
}

internal spec fn Plan.lists_all(self, chosen: [Text]) -> Bool {
  every name in chosen {
    any category in @categories { category.name == name }
  }
}

internal spec fn Plan.columns_of(self, chosen: [Text]) -> [Int] {
  range_list(0, @categories.size).filter(column => chosen.has(@categories[column].name))
}

spec fn NameLookup.is_for(self, categories: [Category]) -> Bool {
  :index(names) = self else return true
  names.size == categories.size
    and every column, category in categories { names.items()[column].key == category.name }
}
