import ./samples { approved, card_of, completed, half_printed, plate_of, plated }

fn order_error(take order: Order, damage: fn(edit Order)) -> Text {
  damage(edit order)
  validate(order) catch e { return "{e}" }
  "accepted"
}

test "an order is accepted at every stage" {
  validate(each(approved(), plated(), half_printed("gold"), completed()))
}

test "every name in the design has to resolve" {
  expect order_error(approved(), order => order.cards["reply"].lines[0].phrase = "rvsp")
    == "card 'reply' uses 'rvsp', which isn't in the wording"
  expect order_error(approved(), order => order.layouts["menus"].cards["map"] = 1)
    == "there is no card 'map'"
  expect order_error(approved(), order => order.cards["map"] = card_of(1, []))
    == "card 'map' isn't on any layout"
}

test "an ink has one name" {
  expect order_error(approved(), order => order.cards["reply"].lines[0].ink = "Navy")
    == "'navy' and 'Navy' are one ink, so spell them alike"
  expect order_error(approved(), order => order.cards["reply"].lines[0].ink = " ")
    == "an ink's name is blank"
}

test "a plate belongs to a layout and is listed once" {
  expect order_error(plated(), order => order.work.plates.push(plate_of("maps", "navy")))
    == "there is no layout 'maps'"
  expect order_error(plated(), order => order.work.plates.push(plate_of("suite", "red")))
    == "layout 'suite' has nothing for a 'red' plate"
  expect order_error(plated(), order => order.work.retired_plates.push(plate_of("suite", "navy")))
    == "the 'navy' plate of 'suite' is listed twice"
}

test "a stack has to agree with its layout and the plates" {
  start = half_printed("gold")
  expect order_error(start, order => order.work.stacks["rack"].layout = "maps")
    == "there is no layout 'maps'"
  expect order_error(start, order => order.work.plates.clear())
    == "stack 'rack' has 'gold', but no such plate was made"
  expect order_error(start, order => order.work.stacks["rack"].spoiled_cards.push("menu"))
    == "stack 'rack' has no card 'menu'"
}

test "finished cards have to agree with the design and the plates" {
  expect order_error(completed(), order => order.work.finished["map"] = 0)
    == "there is no card 'map'"
  expect order_error(completed(), order => order.work.plates.truncate(3))
    == "card 'menu' is finished, but its plates weren't all made"
}

test "a finished count of zero needs no plates" {
  expect order_error(approved(), order => order.work.finished["menu"] = 0) == "accepted"
}
