// Laws about whole runs. Each is a function that makes the real calls, and users can't import them.
//
// A law holds for any arguments. Where it returns a ProofOnly<Bool>, that's the statement, and its
// claim says that the statement is true. The helpers and lemmas are in proved/.

part proved/neighbors, proved/budget, proved/questions

import ./blocks
import ./bounds { max_levels }
import ./noise
import ./totals { CategoryEstimate, Estimate, Plan, Refusal, Run, no_limit }

pub data Contribution { contributor: Text, period: Int, amount: Int, category: Text? }
pub type Call = add(Contribution) | close(Int) | extend(Int) | restart

// With and without one person, the exact total of any range differs by no more than the cap, over
// all the categories together. It's no lower with them in any category.
pub fn with_and_without(
  plan: Plan,
  person: Text,
  calls: [Call],
  start: Int,
  end: Int,
) -> ProofOnly<Bool> fails Refusal {
  claim if succeeds { result } else { fails :not_random }

  (full, without) = run_both(plan, person, calls)
  proof ranges_move_by_their_shares(full, without, plan.columns(), start, end)
  proof_only(
    difference_in_columns(full, without, plan.columns(), start, end) <= plan.cap
      and every column: Int { difference(full, without, column, start, end) >= 0 }
  )
}

// With and without one person, a category's exact total for one period differs by no more than its
// limit.
pub fn limit_holds(plan: Plan, person: Text, calls: [Call], period: Int) -> ProofOnly<Bool>
    fails Refusal {
  claim if succeeds { result } else { fails :not_random }

  (full, without) = run_both(plan, person, calls)
  spec is_within_limits = every column, category in plan.categories {
    if category.limit != no_limit {
      full.counted_in(column, period) - without.counted_in(column, period) <= category.limit
    }
  }

  proof_only(is_within_limits)
}

// With and without one person, divide the difference in each block of each category by the scale of
// its noise. Those add up to no more than epsilon, however the run is extended. That's the
// condition under which Laplace noise hides them.
pub fn scale_hides_one_person(plan: Plan, person: Text, calls: [Call]) -> ProofOnly<Bool>
    fails Refusal {
  claim if succeeds { result } else { fails :not_random }

  (full, without) = run_both(plan, person, calls)
  prove every parts: Int { is_within_epsilon(full, without, plan, parts) } by {
    if parts >= 1 { shares_are_within_epsilon(full, without, plan, parts) }
  }

  proof_only(every parts: Int { is_within_epsilon(full, without, plan, parts) })
}

// Asks each kind of question about a range, makes any other calls, and asks again. The answers are
// still there, unchanged.
pub fn ask_twice(
  edit run: Run,
  calls: [Call],
  chosen: [Text],
  start: Int,
  end: Int,
) -> ProofOnly<Bool> fails Refusal {
  claim if can_answer(old run, chosen, start, end) { succeeds and result }

  first = answers(run, chosen, start, end)
  for call in calls {
    // An add, an extension or a restart touches no noisy block, and a close only makes new ones.
    invariant run.plan.extends(old run.plan) and run.closed() >= end
    invariant every column in 0..run.plan.columns() {
      run.noisy_over(column, start, end) == (old run).noisy_over(column, start, end)
    }

    match call {
      :add(Contribution { contributor, period, amount, category }) => {
        _ = run.add(contributor, period, amount, category) catch _ { continue }
      }
      :close(period) => run.close(period, random_bits) catch _ { continue }
      :extend(periods) => run.extend(periods) catch _ { continue }
      :restart => save_and_restore(edit run)
    }
  }

  proof same_totals_same_sums(run, old run, range_list(0, run.plan.columns()), start, end)
  proof same_totals_same_sums(run, old run, run.plan.columns_of(chosen), start, end)
  proof totals.extension_keeps_errors(
    run.plan,
    old run.plan,
    blocks.covering(start, end, run.plan.first_levels()),
  )
  second = answers(run, chosen, start, end)
  prove first.0.total == second.0.total and first.1.total == second.1.total
  prove identical(first.0, second.0)
  prove identical(first.1, second.1)
  prove every column, line in first.2 { identical(line, second.2[column]) }
  proof_only(identical(first, second))
}

// For one range, the total of any categories is the sum of their lines in the breakdown. So is the
// total of them all.
pub fn categories_add_up(run: Run, chosen: [Text], start: Int, end: Int) -> ProofOnly<Bool>
    fails Refusal {
  claim if succeeds { result }

  (together, selected, lines) = answers(run, chosen, start, end)
  proof lines_add_up(run, lines, chosen, start, end)
  proof_only(
    selected.total == lines.filter(line => chosen.has(line.name)).sum(line => line.total)
      and (lines.is_empty() or together.total == lines.sum(line => line.total))
  )
}

// In any period, each word that the sampler reads is the caller's latest, unchanged. And the
// caller is asked once for each, so no word is used twice or passed over.
pub fn close_with_callers_bits(edit run: Run, period: Int) fails Refusal {
  claim before noise.note_word(word) { last random_bits returned (word) }
  claim before noise.note_word(_) {
    after noise.note_word returned _ { random_bits called }
  }

  claim before random_bits {
    after random_bits returned _ { noise.note_word called }
  }

  claim never uses noise.note_word except [noise.Sampler.next_word]

  run.close(period, random_bits)
}

// A restart changes nothing but the order of the run's Maps, so everyone has as much left of their
// cap and limits.
pub fn save_and_restore(edit run: Run) fails Refusal {
  claim succeeds and run.matches(old run) and run.closed() == (old run).closed()
  claim every person: Text { have_same_room(run, old run, person) }
  claim every column: Int {
    every period: Int {
      run.counted_in(column, period) == (old run).counted_in(column, period)
    }
  }

  saved = run.save()
  run = Run.restore(saved)
}

// A save shows what a run holds, and nothing of the order in which it came.
pub fn save_both(a: Run, b: Run) -> ProofOnly<Bool> {
  claim result

  (first, second) = (a.save(), b.save())
  prove if a.matches(b) { first == second } by { totals.only_one_save(a, b, first, second) }
  proof_only(first == second or not a.matches(b))
}

// The proofs know nothing about what this returns, so they hold for any bits.
fn random_bits() -> u64 { Random.bytes(8).load_le64(0) }
