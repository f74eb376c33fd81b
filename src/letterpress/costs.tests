import ./amounts { TooLarge }
import ./samples { approved, blank_run, half_printed, plate_of, stack_run }

test "a run costs its plates, setups, paper and impressions" {
  plan = price_runs(approved(), [blank_run("suite", ["gold", "navy"], 60)])
  expect plan.plates == [plate_of("suite", "gold"), plate_of("suite", "navy")]

  // The first pass is fed 60 sheets, and the second 55.
  expect plan.cost == Cost { plates: 120, setups: 80, paper: 120, impressions: 57.5, total: 377.5 }
}

test "two runs share a plate and its setup, and a stack's paper is free" {
  var order = half_printed("gold")
  order.work.plates.retain(plate => plate != plate_of("suite", "navy"))
  runs = [stack_run("rack", ["navy"], 45), blank_run("suite", ["gold", "navy"], 20)]
  plan = price_runs(order, runs)
  expect plan.plates == [plate_of("suite", "navy")]
  expect plan.cost == Cost { plates: 60, setups: 80, paper: 40, impressions: 40, total: 220 }
}

test "no runs cost nothing" { expect price_runs(approved(), []).cost.total == 0 }

test "a cost that outgrows an Int is refused" {
  sheets = Int.max_value() / each(1, 250)
  expect price_runs(approved(), [blank_run("suite", ["gold", "navy"], sheets)]) fails TooLarge {}
}
