const usual = Spoilage { setup_sheets: 10, percent: 5 }

test "each pass wastes its setup sheets and a share of the rest" {
  expect usual.good_sheets(110, 1) == 95
  expect usual.good_sheets(110, 2) == 80
  expect usual.good_sheets(7, 1) == 0
  expect usual.good_sheets(7, 0) == 7
}

test "an earlier pass prints the sheets that a later one will waste" {
  expect usual.sheets_for(100, 1) == 116
  expect usual.sheets_for(100, 2) == 133
}

test "printing nothing needs no allowance" { expect usual.sheets_for(0, 3) == 0 }

test "the allowance is enough, with no sheet to spare" (setup: u8, percent: Percent, more: u16) {
  allowance = Spoilage { setup_sheets: setup, percent }
  good = Int(more) + 1
  passes = each(0..4)
  sheets = allowance.sheets_for(good, passes)
  expect allowance.good_sheets(sheets, passes) == good
  expect allowance.good_sheets(sheets - 1, passes) < good
}

test "an allowance that outgrows an Int is refused" {
  expect usual.sheets_for(Int.max_value(), 1) fails TooLarge {}
  expect Spoilage { setup_sheets: 0, percent: 99.99 }.sheets_for(1, 5) fails TooLarge {}
}
