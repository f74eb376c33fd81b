// How many sheets the press wastes, and how many to start with because of that.
import ./amounts { Count, TooLarge }

pub type Hundredths = Decimal(2)

// At 100%, no number of sheets would be enough.
pub type Percent = Hundredths where 0 <= it < 100

// 100%, in a Percent's units.
const whole = 10_000

// Each pass wastes `setup_sheets`, and then `percent` of the rest, rounded up to a whole sheet.
pub data Spoilage { setup_sheets: Count, percent: Percent }

// The good sheets that are left of `sheets` after that many passes.
pub spec fn survivors(allowance: Spoilage, sheets: Int, passes: Int) -> Int {
  claim if sheets >= 0 { 0 <= result <= sheets }

  if passes <= 0 { return sheets }
  running = max(survivors(allowance, sheets, passes - 1) - allowance.setup_sheets, 0)
  running - (running * allowance.percent.units).ceil_div(10_000)
}

pub fn Spoilage.good_sheets(self, sheets: Count, passes: Size) -> Count {
  claim result == survivors(self, sheets, passes)

  var good = sheets
  for done in 0..passes {
    invariant good == survivors(self, sheets, done)

    running = max(good - @setup_sheets, 0)
    good = Int(i128(running) * (whole - @percent.units) / whole)
  }

  good
}

// Returns the fewest sheets that leave `good` ones after that many passes.
pub fn Spoilage.sheets_for(self, good: Count, passes: Size) -> Count {
  claim if succeeds {
    every sheets: Count {
      (survivors(self, sheets, passes) >= good) == (sheets >= result)
    }
  }

  if good == 0 { return 0 }

  var needed = good
  for left in reverse 0..passes {
    invariant needed > 0
    invariant every sheets: Count {
      (survivors(self, sheets, passes) >= good) == (survivors(self, sheets, left) >= needed)
    }

    running = needed.mul_div(whole, whole - @percent.units, :up) else fail TooLarge {}
    needed = running.checked_add(@setup_sheets) else fail TooLarge {}
  }

  needed
}

// Each further sheet adds one good sheet, or none.
internal proof fn more_sheets_leave_more(allowance: Spoilage, few: Int, many: Int, passes: Int) {
  require 0 <= few <= many
  claim 0 <= survivors(allowance, many, passes) - survivors(allowance, few, passes) <= many - few

  if passes > 0 { more_sheets_leave_more(allowance, few, many, passes - 1) }
}

internal proof fn more_passes_leave_fewer(allowance: Spoilage, sheets: Int, few: Int, many: Int) {
  require sheets >= 0, 0 <= few <= many
  claim survivors(allowance, sheets, many) <= survivors(allowance, sheets, few)

  if many > few { more_passes_leave_fewer(allowance, sheets, few, many - 1) }
}
