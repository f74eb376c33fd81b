// What a set of runs costs.
import ./amounts { Price, add, times }
import ./orders { Order, Plate }
import ./runs { Run }
import ./terms { charges_missing_plates_once, plate_cents, puts_on_press }

pub data Cost { plates: Price, setups: Price, paper: Price, impressions: Price, total: Price }

// The work that it takes to finish an order. `plates` are the ones that have to be made for it.
pub data Plan { plates: List<Plate>, runs: List<Run>, cost: Cost }

// Runs that use the same plate follow each other on the press, and share its setup.
internal fn price_runs(order: Order, runs: [Run]) -> Plan {
  claim if succeeds {
    result.runs == runs and charges_missing_plates_once(order, result)
  }

  used = plates_used(order, runs)
  missing = used.keys().filter(plate => not order.work.plates.has(plate))
  plates = plate_cost(order, missing)
  setups = times(order.press.setup_price, used.size)
  paper = paper_cost(order, runs)
  impressions = impression_cost(order, runs)
  total = add(add(plates, setups), add(paper, impressions))
  Plan { plates: missing, runs, cost: Cost { plates, setups, paper, impressions, total } }
}

fn plates_used(order: Order, runs: [Run]) -> Set<Plate> {
  claim every plate: Plate {
    result.has(plate) == any run in runs { puts_on_press(order, run, plate) }
  }

  var used = Set<Plate>()
  for at, run in runs {
    invariant every plate: Plate {
      used.has(plate) == any done in runs[..at] { puts_on_press(order, done, plate) }
    }

    layout = run.paper.layout(order)
    used.extend(run.inks.map(ink => Plate { layout, ink }))
  }

  used
}

fn plate_cost(order: Order, plates: [Plate]) -> Price {
  claim if succeeds {
    result.units == plates.sum(plate => plate_cents(order, plate))
  }

  var cost: Price = 0
  for plate in plates { cost = add(cost, order.layouts[plate.layout].plate_price) }
  cost
}

// A stack's paper has been paid for already.
fn paper_cost(order: Order, runs: [Run]) -> Price {
  var cost: Price = 0
  for run in runs {
    :blank(layout) = run.paper else continue
    cost = add(cost, times(order.layouts[layout].sheet_price, run.sheets))
  }

  cost
}

// Each pass is fed the sheets that survived the passes before it.
fn impression_cost(order: Order, runs: [Run]) -> Price {
  var cost: Price = 0
  for run in runs {
    for passes_done in 0..run.inks.size {
      fed = order.press.spoilage.good_sheets(run.sheets, passes_done)
      cost = add(cost, times(order.press.impression_price, fed))
    }
  }

  cost
}
