// Publishes four weeks of a service's downloads. Each day 2,000 new people download something, and
// a bot tries to add a million more.

import totals { Plan, Run }

const days = 28
const people_each_day = 2000

fn main() {
  var run = Run.new(Plan { periods: days, cap: 3, epsilon: 1 })
  Console.print("day  running total  standard error")
  for day in 0..days {
    for person in 0..people_each_day { _ = run.add("person {day}/{person}", day) }
    _ = run.add("bot", day, 1_000_000)

    run.close(day, () => Random.bytes(8).load_le64(0))
    so_far = run.estimate(0, day + 1)
    Console.print(row(day, so_far))
  }

  Console.print("\nThe second week:  {run.estimate(7, 14).total}")
  Console.print("Asked again:      {run.estimate(7, 14).total}")
  _ = run.add("latecomer", days) catch refusal { Console.print("Adding to day {days}: {refusal}") }
}

fn row(day: Int, estimate: totals.Estimate) -> Text {
  error = estimate.standard_error.to_fixed(0)
  "{day}".pad_start(3) + "{estimate.total}".pad_start(15) + error.pad_start(16)
}
