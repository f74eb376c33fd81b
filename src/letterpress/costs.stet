// What a set of runs costs.
part proofs/costs

import ./amounts { Price, add, times }
import ./orders { Order, Plate, Press }
import ./runs { Run }
import ./spoilage { more_sheets_leave_more }
import ./terms {
  are_trimmed_from, are_plates_of, impression_cents, is_trimmed_from, is_no_dearer_than,
  is_priced_exactly, only_cuts, paper_cents, plate_cents, same_prices, shared_plate_cents,
  uses_only_what_exists,
}

pub data Cost { plates: Price, setups: Price, paper: Price, impressions: Price, total: Price }

// The work that it takes to finish an order. `plates` are the ones that have to be made for it.
pub data Plan { plates: List<Plate>, runs: List<Run>, cost: Cost }

// Runs that use the same plate follow each other on the press, and share its setup.
internal fn price_runs(order: Order, runs: [Run]) -> Plan {
  claim if succeeds { result.runs == runs and is_priced_exactly(order, result) }

  used = plates_used(order, runs)
  missing = missing_plates(order, used)
  plates = plate_cost(order, missing)
  setups = times(order.press.setup_price, used.size)
  paper = paper_cost(order, runs)
  impressions = impression_cost(order, runs)
  total = add(add(plates, setups), add(paper, impressions))
  Plan { plates: missing, runs, cost: Cost { plates, setups, paper, impressions, total } }
}

fn plates_used(order: Order, runs: [Run]) -> Set<Plate> {
  claim are_plates_of(order, runs, result)

  var used = Set<Plate>()
  for at, run in runs {
    invariant are_plates_of(order, runs[..at], used)

    layout = run.paper.layout(order)
    used.extend(run.inks.map(ink => Plate { layout, ink }))
  }

  used
}

fn missing_plates(order: Order, used: Set<Plate>) -> List<Plate> {
  claim every plate: Plate {
    result.has(plate) == (used.has(plate) and not order.work.plates.has(plate))
  }

  claim every plate in result { result.count(other => other == plate) == 1 }

  used.keys().filter(plate => not order.work.plates.has(plate))
}

fn plate_cost(order: Order, plates: [Plate]) -> Price {
  claim if succeeds {
    result.units == plates.sum(plate => plate_cents(order, plate))
  }

  var cost: Price = 0
  for plate in plates { cost = add(cost, order.layouts[plate.layout].plate_price) }
  cost
}

// A stack's paper has been paid for already.
fn paper_cost(order: Order, runs: [Run]) -> Price {
  claim if succeeds { result.units == runs.sum(run => paper_cents(order, run)) }

  var cost: Price = 0
  for run in runs {
    :blank(layout) = run.paper else continue
    cost = add(cost, times(order.layouts[layout].sheet_price, run.sheets))
  }

  cost
}

// Each pass is fed the sheets that survived the passes before it.
fn impression_cost(order: Order, runs: [Run]) -> Price {
  claim if succeeds {
    result.units == runs.sum(run => impression_cents(order.press, run.sheets, run.inks.size))
  }

  var cost: Price = 0
  for run in runs {
    spec earlier = cost.units
    for passes_done in 0..run.inks.size {
      invariant cost.units == earlier + impression_cents(order.press, run.sheets, passes_done)

      fed = order.press.spoilage.good_sheets(run.sheets, passes_done)
      cost = add(cost, times(order.press.impression_price, fed))
    }
  }

  cost
}

internal proof fn both_totals_cover_shared_plates(
  before: Order,
  was: Plan,
  after: Order,
  now: Plan,
) {
  require same_prices(before, after), is_priced_exactly(before, was), is_priced_exactly(after, now)
  claim shared_plate_cents(before, was, now) <= was.cost.total.units
  claim shared_plate_cents(before, was, now) <= now.cost.total.units

  both = now.plates.filter(plate => was.plates.has(plate))
  fewer_plates_cost_less(before, both, was.plates)
  prove every plate in both { plate_cents(before, plate) <= plate_cents(after, plate) }
  fewer_plates_cost_less(after, both, now.plates)
}

proof fn fewer_plates_cost_less(order: Order, few: [Plate], all: [Plate]) {
  require every plate in few { all.has(plate) and few.count(other => other == plate) == 1 }
  claim few.sum(plate => plate_cents(order, plate)) <= all.sum(plate => plate_cents(order, plate))
  decreases few.size

  if few.last() is some(last) and all.find(last) is some(at) {
    fewer_plates_cost_less(order, few[..few.size - 1], all.without(at))
  }
}
