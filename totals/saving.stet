// A save is a SavedRun in std's `bytes` format, followed by a checksum. Every earlier layout still
// restores. The ledger's own are in ledger.stet, and saved/ records them all.

part of totals

data SavedRun { plan: Plan, ledger: Ledger, trees: List<Tree> }

SavedRun is Bytes {
  is_saved = true
  version = 2
  fn upgrade(take old: SavedRunV1) -> SavedRun {
    SavedRun { plan: old.plan, ledger: old.ledger, trees: [old.tree] }
  }
}

// A run as it was saved before there were categories.
data SavedRunV1 is Bytes { plan: Plan, ledger: Ledger, tree: Tree }

pub Category is Bytes {
  version = 2
  fn upgrade(take old: CategoryV1) -> Category {
    Category { name: old.name, limit: old.limit else no_limit }
  }
}

// A category as it was saved when its limit was optional.
data CategoryV1 { name: CategoryName, limit: Limit? = none }

pub CategoryV1 is Bytes

// Returns the whole state, for `Run.restore`. It has the contributors and the exact totals, so keep
// it as private as the raw data. Store it after each close and before publishing from that period,
// or a restart would close the period again with other noise. People and open periods are listed in
// sorted order, so that it doesn't show who came first.
pub fn Run.save(self) -> List<u8> {
  claim any parts: SavedRun {
    is_save_of(result, parts) and are_sorted_parts_of(parts, self)
  }

  parts = SavedRun { plan: @plan, ledger: @ledger.sorted(), trees: @trees }
  var saved = bytes.encode(parts)
  saved.put_be32(crc.crc32(0, saved))
  saved
}

// Carries on from the latest `save`. An earlier one would forget noise that has been published.
pub fn Run.restore(saved: [u8]) -> Run fails Refusal {
  claim every written: SavedRun {
    every run: Run {
      if is_save_of(saved, written) and are_parts_of(written, run) {
        succeeds and result.matches(run)
      }
    }
  }

  // Without the checksum, a damaged number could change an answer, or give someone more of the cap.
  checksum = saved.be32(saved.size - 4) else fail :damaged
  body = saved[..saved.size - 4]
  if crc.crc32(0, body) != checksum { fail :damaged }

  parts = bytes.try_decode<SavedRun>(body) else fail :damaged
  prove every written: SavedRun {
    every run: Run {
      if is_save_of(saved, written) and are_parts_of(written, run) { are_parts_of(parts, run) }
    }
  } by {
    ledger.equals_agree(parts.ledger, written.ledger, run.ledger)
  }

  Run.from_parts(parts)
}

fn Run.from_parts(take parts: SavedRun) -> Run fails Refusal {
  claim if succeeds { are_parts_of(old parts, result) }
  claim every run: Run {
    if are_parts_of(old parts, run) { succeeds }
  }

  SavedRun { plan, ledger: exact, trees } = take parts
  if exact.cap != plan.cap or exact.limits() != plan.limits() { fail :damaged }
  if exact.closed() > plan.periods or not exact.is_empty_from(plan.periods) { fail :damaged }
  if not (trees.size == exact.columns() == plan.columns()) { fail :damaged }
  for column, noisy in trees {
    if noisy.rows.size != exact.closed() { fail :damaged }
    if not noisy.has_shape(plan.first_levels()) { fail :damaged }
    if not noisy.is_within_noise_of(exact.overall(column)) { fail :damaged }
  }

  Run { lookup: plan.name_index(), plan, ledger: exact, trees }
}

// Whether two runs hold the same things, in whatever order their Maps were filled.
internal spec fn Run.matches(self, other: Run) -> Bool {
  @plan == other.plan and @ledger == other.ledger and @trees == other.trees
}

spec fn is_save_of(saved: [u8], parts: SavedRun) -> Bool {
  if saved.size < 4 { return false }
  body = saved[..saved.size - 4]
  saved.be32(saved.size - 4) == crc.crc32(0, body) and bytes.spells(body, parts)
}

spec fn are_parts_of(parts: SavedRun, run: Run) -> Bool {
  parts.plan == run.plan and parts.ledger == run.ledger and parts.trees == run.trees
}

spec fn are_sorted_parts_of(parts: SavedRun, run: Run) -> Bool {
  are_parts_of(parts, run) and parts.ledger.is_sorted()
}

internal proof fn only_one_save(a: Run, b: Run, first: [u8], second: [u8]) {
  require a.matches(b)
  require any parts: SavedRun { is_save_of(first, parts) and are_sorted_parts_of(parts, a) }
  require any parts: SavedRun { is_save_of(second, parts) and are_sorted_parts_of(parts, b) }
  claim first == second

  prove every one: SavedRun {
    every other: SavedRun {
      if are_sorted_parts_of(one, a) and are_sorted_parts_of(other, b) { identical(one, other) }
    }
  } by {
    ledger.equals_agree(other.ledger, b.ledger, a.ledger)

    // Both saved ledgers equal a's, so they equal each other.
    ledger.equals_agree(one.ledger, a.ledger, other.ledger)
    ledger.only_one_is_sorted(one.ledger, other.ledger)
  }
}
