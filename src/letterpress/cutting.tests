import ./orders { Stack }
import ./plans { plan }
import ./samples { card_of, completed, cut_run, half_printed, layout_of, plate_of, stack_run }

// Adds two cards in different inks, and two stacks on which one or the other only needs cutting.
fn add_pair(edit order: Order, name: Str) {
  order.layouts[name] = layout_of([("gold {name}", 2), ("navy {name}", 2)])
  for ink in ["gold", "navy"] {
    order.cards["{ink} {name}"] = card_of(20, [("names", ink)])
    order.work.plates.push(plate_of(name, ink))
    order.work.stacks["{ink} {name}"] = Stack { layout: name, sheets: 30, printed: [ink] }
  }
}

test "stacks that are cut in place of a run are used and given as the order lists them" {
  var order = half_printed("gold")
  add_pair(edit order, "tags")
  add_pair(edit order, "notes")
  order.work.stacks["gold tags"].sheets = 8
  order.work.stacks["more tags"] = Stack { layout: "tags", sheets: 9, printed: ["gold"] }
  expect plan(order).runs == [
    stack_run("rack", ["navy"], 55),
    cut_run("gold tags", 8),
    cut_run("navy tags", 10),
    cut_run("gold notes", 10),
    cut_run("navy notes", 10),
    cut_run("more tags", 2),
  ]
}

test "a run that costs nothing isn't replaced by cutting" {
  var order = completed()
  add_pair(edit order, "tags")
  order.press.setup_price = 0
  order.press.impression_price = 0
  expect plan(order).runs == [stack_run("gold tags", ["navy"], 15)]
}

test "a stack can be cut though all of it would yield more cards than an Int holds" {
  var order = completed()
  add_pair(edit order, "tags")
  order.work.stacks["gold tags"].sheets = Int.max_value()
  expect plan(order).runs == [cut_run("gold tags", 10), cut_run("navy tags", 10)]
}
