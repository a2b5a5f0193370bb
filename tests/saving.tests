// A save mustn't show the order in which contributions came.

import codec
import random
import totals { Category, Plan, Run }
import ./helpers { close_until }

const plain = Plan { periods: 3, cap: 5, epsilon: 1 }
const limited = Plan { ..plain, categories: [Category { name: "view", limit: 1 }] }

fn save_after_one_a_period(plan: Plan, people: [Str]) -> List<u8> {
  var run = Run.new(plan)
  for period, person in people {
    _ = run.add(person, period, 1, plan.categories.first()?.name)
  }

  close_until(edit run, 3)
  run.save()
}

test "a save doesn't show who took part in which closed period" {
  plan = each(limited, plain)
  expect save_after_one_a_period(plan, ["ann", "bo", "cy"])
    == save_after_one_a_period(plan, ["cy", "ann", "bo"])
}

test "nor who came first in the open periods, whose limits still hold after a restart" {
  plan = Plan {
    periods: 4,
    cap: 5,
    epsilon: 1_000_000,
    categories: [Category { name: "view", limit: 2 }],
  }

  contributions = [("ann", 2, 1), ("bo", 2, 2), ("ann", 1, 1)]
  var forward = Run.new(plan), backward = Run.new(plan)
  for (person, period, amount) in contributions { _ = forward.add(person, period, amount, "view") }
  for (person, period, amount) in reverse contributions {
    _ = backward.add(person, period, amount, "view")
  }

  expect forward.save() == backward.save()

  var run = Run.restore(forward.save())
  expect run.add("ann", 2, 2, "view") == 1
  expect run.add("bo", 2, 1, "view") == 0
  expect run.add("ann", 3, 9, "view") == 2
  expect run.add("ann", 0, 1, "view") == 0
  close_until(edit run, 4)
  expect run.estimate(0, 4).total == 7
}

// The last version that listed people as they came wrote these, so never write them again. They're
// the two runs with a limit in the first test.
const ann_first = "840000d970f0f271f902858e0e1446cf57dd9ebea103e005a102df30eeeb4476696577011a40420f"
  + "8400009627cf57149e026643616e6e0142626f014263790105a105c80497171c5d32a3eeeb6060036301020301a101"
  + "af996361216228086126ce08ca60"

const cy_first = "840000d970f0f271f902858e0e1446cf57dd9ebea103e005a102df30eeeb4476696577011a40420f"
  + "8400009627cf57149e02664263790143616e6e0142626f0105a105c80497171c5d32a3eeeb6060036301020301a101"
  + "af99636121622808612654b107f9"

test "an earlier save keeps its answers, and loses its order when it's saved again" {
  run = Run.restore(codec.from_hex(each(ann_first, cy_first)) else panic("it's hex"))
  ranges = [(0, 1), (1, 2), (2, 3), (0, 2), (1, 3), (0, 3)]
  expect ranges.map(((start, end)) => run.estimate(start, end).total) == [-2, -9, -7, 8, -16, 1]
  expect run.estimate(0, 3).standard_error.to_fixed(9) == "19.991669097"
  expect run.save() == save_after_one_a_period(limited, ["bo", "cy", "ann"])
}

type Person = ann | bo | cy | di
type Period = Int where 0 <= it <= 3
type Amount = Int where 0 <= it <= 3
type Closed = Int where 0 <= it <= 4
type Feature = view | download

data Contribution { person: Person, feature: Feature, period: Period, amount: Amount }

const view_limit = 2

fn add_to(edit run: Run, contribution: Contribution) -> Int {
  Contribution { person, feature, period, amount } = contribution
  category: Str? = if run.plan.categories.is_empty() { none } else { feature.name }
  run.add(person.name, period, amount, category)
}

// Has people trade units wherever no open period's limit would show it.
fn trade(edit units: List<Contribution>, plan: Plan, closed: Int, edit rng: random.Rng) {
  for at in 0..units.size {
    (other, before) = (rng.below(units.size), units)
    is_on_record = [units[at], units[other]].any(unit => {
      plan.categories.size > 0 and unit.feature == :view and unit.period >= closed
    })

    (units[at].person, units[other].person) = (before[other].person, before[at].person)
    is_over_limit =
      units.any(unit => unit.feature == :view and units.count(same => same == unit) > view_limit)
    if is_on_record or is_over_limit { units = before }
  }
}

test "any two ways to the same totals and spending give the same save" (
  contributions: List<Contribution>,
  closed: Closed,
  has_categories: Bool,
  seed: Int,
) {
  var plan = Plan { periods: 4, cap: 6, epsilon: 1 }
  if has_categories {
    plan.categories = [Category { name: "view", limit: view_limit }, Category { name: "download" }]
  }

  var first = Run.new(plan), units = List<Contribution>()
  for contribution in contributions {
    units.grow_by(add_to(edit first, contribution), Contribution { ..contribution, amount: 1 })
  }

  for end in 1..=closed { close_until(edit first, end) }

  // The second run takes just what counted, a unit at a time and in another order. It restarts now
  // and then, and closes each period as early as it can.
  var second = Run.new(plan), rng = random.new(seed)
  trade(edit units, plan, closed, edit rng)
  rng.shuffle(edit units)
  while second.closed() < closed or not units.is_empty() {
    if second.closed() < closed and units.all(unit => unit.period > second.closed()) {
      close_until(edit second, second.closed() + 1)
    } else if units.pop() is some(unit) {
      expect add_to(edit second, unit) == 1
    }

    if rng.chance(0.1) { second = Run.restore(second.save()) }
  }

  expect first.save() == second.save()
}
