// Finds the columns of the categories that a caller names.

part of totals

// Searching a plan for this many names is quicker than making an index of all its categories.
const few_names = 8

fn names_of(categories: [Category]) -> Set<Text> {
  Set.of(categories.map(category => Text(category.name)))
}

fn Run.find_column(self, category: Str?) -> Int? {
  claim result == @plan.column_of(category)

  match category {
    some(name) => @names.position(name)
    none => if @plan.categories.is_empty() { 0 } else { none }
  }
}

// Returns the chosen names' columns, in order and once each.
fn Plan.find_columns(self, chosen: [Text], find: pure fn(Str) -> Int?) -> List<Int> fails Refusal {
  proved require every name in chosen { find(name) == @column_of(name) }
  claim if @lists_all(chosen) { succeeds } else { fails :unknown_category }
  claim if succeeds {
    result == @columns_of(chosen) and ledger.are_columns(result, @categories.size)
  }

  var columns = chosen.map(name => find(name) else fail Refusal.unknown_category)
  columns.sort()
  columns.dedup()
  spec listed = @columns_of(chosen)
  prove every column in columns {
    0 <= column < @categories.size and chosen.has(@categories[column].name)
  }

  prove every name in chosen { find(name) is some(column) and columns.has(column) }
  prove every column, category in @categories { @column_of(category.name) == column }
  prove every column in columns { listed.has(column) } by {
    prove range_list(0, @categories.size)[column] == column
  }

  prove every column in listed { columns.has(column) }
  proof same_members_sorted(columns, listed, (a, b) => a < b)
  columns
}

// The column that a contribution goes to, or none if the plan doesn't allow its category.
pub spec fn Plan.column_of(self, category: Str?) -> Int? {
  if @categories.is_empty() and category is none { return 0 }
  @categories.find_where(listed => listed.name == category)
}

internal spec fn Plan.lists_all(self, chosen: [Text]) -> Bool {
  every name in chosen {
    any category in @categories { category.name == name }
  }
}

internal spec fn Plan.columns_of(self, chosen: [Text]) -> [Int] {
  range_list(0, @categories.size).filter(column => chosen.has(@categories[column].name))
}

spec fn is_index_of(names: Set<Text>, categories: [Category]) -> Bool {
  names.size == categories.size
    and every column, category in categories { names.items()[column].key == category.name }
}
