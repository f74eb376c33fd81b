import ./orders { Stack }
import ./runs { Run }
import ./samples { approved, card_of, completed, half_printed, layout_of, plate_of }

fn papers_used(order: Order) -> List<Paper> { plan(order).runs.map(run => run.paper) }

test "a new order needs all of its plates, and a finished one needs nothing" {
  expect plan(approved()).plates.size == 4 and plan(approved()).cost.total == 695
  expect plan(completed()).runs == [] and plan(completed()).cost.total == 0
}

test "an order with no cards needs nothing" {
  expect plan(Order { ..approved(), cards: Map(), layouts: Map() }).runs == []
}

test "an unprinted card needs paper and no passes" {
  var order = completed()
  order.cards["backing"] = card_of(100, [])
  order.layouts["backings"] = layout_of([("backing", 3)])
  expect plan(order).runs == [Run { paper: :blank("backings"), inks: [], sheets: 34 }]
}

test "a card on two layouts is reprinted on the cheaper one" {
  var order = completed()
  order.layouts["replies"] = layout_of([("reply", 3)])
  order.work.finished["reply"] = 0

  // The sheets that it would save don't pay for a plate.
  expect papers_used(order) == [Paper.blank("suite")]
  order.work.plates.push(plate_of("replies", "navy"))
  expect papers_used(order) == [Paper.blank("replies")]
}

test "the stack that is closest to finished is used first" {
  var order = half_printed("gold")
  order.work.stacks["drying"] = Stack { layout: "suite", sheets: 50, printed: ["gold", "navy"] }
  expect papers_used(order) == [Paper.stack("drying")]
}

test "a partly spoiled stack is finished for the cards that are still good" {
  var order = half_printed("gold")
  order.work.stacks["rack"].spoiled_cards = ["invitation"]
  order.work.finished["invitation"] = 100
  expect plan(order).runs == [Run { paper: :stack("rack"), inks: ["navy"], sheets: 55 }]
}

test "a stack isn't used if its spoilage costs more than it saves" {
  var order = half_printed("gold")
  order.press.impression_price = 1
  order.work.stacks["rack"].sheets = 6
  expect papers_used(order) == [Paper.blank("suite")]
}
