// The input that the command refuses, and what it says.
import json
import server/scenarios { CommandResult }
import ../letterpress/changes { Add, Change }
import ../letterpress/orders { Order }
import ../letterpress/samples { demo, new_venue, recolor_ink, recount, reword, table_cards }
import ../main { run_on_files, run_on_json, run_quote, with_json_field }

fn refusal(message: Str) -> CommandResult {
  CommandResult { exit_code: 1, stderr: "second-thoughts: {message}\n" }
}

test "a misspelled field is refused, and not taken for one that was left out" with scenarios {
  expect run_on_json(json.encode(demo()), `[{"change": "recolor", "form": "gold", "to": "copper"}]`)
    == refusal(`changes: "[0]": line 1: form isn't allowed here. Did you mean from?`)
}

test "a missing file is named, and exits with 2" with scenarios {
  stderr = "second-thoughts: \"changes.json\": no such file or folder\n"
  expect run_on_files([("order.json", json.encode(demo()))], "order.json changes.json")
    == CommandResult { exit_code: 2, stderr }
}

test "a change that names nothing in the order is refused" with scenarios {
  expect run_quote(demo(), [reword("venu", "The Barn")])
    == refusal("change 1: 'venu' isn't in the wording")
}

test "a new card can't be recounted in the same submission" with scenarios {
  expect run_quote(demo(), [:add(table_cards("navy")), recount("table card", 20)])
    == refusal("change 2: the approved order has no card 'table card'")
}

test "an ink's name with a space left out is refused as a second spelling" with scenarios {
  expected = refusal("'PMS 871' and 'PMS871' are one ink, so spell them alike")
  order = with_ink_renamed(demo(), "gold", "PMS 871")
  expect run_quote(order, [recolor_ink("PMS 871", "PMS871")]) == expected
  expect run_quote(with_ink_renamed(order, "navy", "PMS871"), [new_venue()]) == expected
}

fn with_ink_renamed(take order: Order, was: Str, now: Str) -> Order {
  for name in order.cards.keys() {
    for edit line in order.cards[name].lines {
      if line.ink == was { line.ink = now }
    }
  }

  for edit plate in order.work.plates {
    if plate.ink == was { plate.ink = now }
  }

  for name in order.work.stacks.keys() {
    for edit ink in order.work.stacks[name].printed {
      if ink == was { ink = now }
    }
  }

  order
}

test "an order whose totals outgrow 64 bits is refused" with scenarios {
  var order = demo()
  order.cards["menu"].ordered = Int.max_value()
  expect run_quote(order, [new_venue()])
    == refusal("the order's counts or prices are too large to work with")
}

test "a number or a price that an order couldn't hold is refused" with scenarios {
  add = Change.add(table_cards("navy"))
  priced =
    Change.add(Add { ..table_cards("navy"), layout: "tables", plate_price: 40, sheet_price: 1.5 })
  for (change, field, typed, reason) in [
    (add, "ordered", "-1", "ordered"),
    (add, "ordered", "1.5", "ordered"),
    (add, "ordered", "{Int.max_value()}", "too large"),
    (add, "copies", "0", "copies"),
    (priced, "plate_price", "-40", "plate_price"),
    (priced, "sheet_price", "1.505", "sheet_price"),
    (recount("menu", 1), "ordered", "-1", "ordered"),
  ] {
    bad = with_json_field(json.encode(change), [field], typed)
    ran = run_on_json(json.encode(demo()), "[{bad}]")
    expect ran.exit_code == 1 and ran.stdout == "" and ran.stderr.contains(reason)
  }
}
