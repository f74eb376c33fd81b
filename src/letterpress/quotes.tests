import ./costs { Cost }
import ./runs { Run }
import ./samples {
  approved, completed, half_printed, new_venue, plate_of, plated, recolor_ink, recolor_line, reword,
}

test "a new venue costs more the later it comes" {
  expect quote(approved(), [new_venue()]).price == 0
  expect quote(plated(), [new_venue()]).price == 60
  expect quote(half_printed("gold"), [new_venue()]).price == 60

  // The gold pass that was still to come, at 67.50, is in the approved price.
  expect quote(half_printed("navy"), [new_venue()]).price == 250
  expect quote(completed(), [new_venue()]).price == 317.5
}

test "a reprint takes both passes, but remakes only the plate that changed" {
  quoted = quote(completed(), [new_venue()])
  expect quoted.remade_plates == [plate_of("suite", "navy")]
  expect quoted.plan == Plan {
    plates: [plate_of("suite", "navy")],
    runs: [Run { paper: :blank("suite"), inks: ["gold", "navy"], sheets: 60 }],
    cost: Cost { plates: 60, setups: 80, paper: 120, impressions: 57.5, total: 317.5 },
  }
}

test "correct cards count toward the order, and spoiled ones leave a shortfall" {
  var order = completed()
  order.work.finished["reply"] = 90
  order.work.finished["menu"] = 130
  expect quote(order, [new_venue()]).cards.values() == [
    CardCount { ordered: 100, usable: 0, spoiled: 100, shortfall: 100, planned: 100 },
    CardCount { ordered: 100, usable: 90, spoiled: 0, shortfall: 10, planned: 100 },
    CardCount { ordered: 120, usable: 130, spoiled: 0, shortfall: 0, planned: 0 },
  ]
}

test "changes that are submitted together share a plate" {
  quoted = quote(plated(), [new_venue(), reword("rsvp", "Do reply"), new_venue()])
  expect quoted.plan.plates == [plate_of("suite", "navy")] and quoted.price == 60
}

test "a later change pays for the plate again only if it has been remade" {
  var order = quote(plated(), [new_venue()]).revised
  expect quote(order, [reword("rsvp", "Do reply")]).price == 0

  order.work.plates.append(replace(edit order.work.retired_plates, []))
  expect quote(order, [reword("rsvp", "Do reply")]).price == 60
}

test "a new color reprints the sheets with the old plates" {
  expect quote(plated(), [recolor_ink("gold", "copper")]).price == 0
  quoted = quote(completed(), [recolor_ink("gold", "copper")])
  expect quoted.plan.plates == [] and quoted.price == 455
}

test "a third color adds a plate, a pass and its spoilage, even before work starts" {
  quoted = quote(approved(), [recolor_line("reply", "rsvp", "red")])
  expect quoted.plan.plates.has(plate_of("suite", "red")) and quoted.remade_plates == []
  expect quoted.price == 142.5
}

test "a plate with nothing left to print isn't remade" {
  quoted = quote(completed(), [reword("dinner", "")])
  expect quoted.plan.plates == []
  expect quoted.plan.runs == [Run { paper: :blank("menus"), inks: ["gold"], sheets: 35 }]
}

test "a change that saves work is free" {
  quoted = quote(approved(), [recolor_ink("gold", "navy")])
  expect quoted.plan.cost.total < quoted.already_covered and quoted.price == 0
}

test "the couple doesn't pay for a shortfall that the studio already had" {
  var order = completed()
  order.work.finished["menu"] = 100
  expect quote(order, []).price == 0 and quote(order, []).cards["menu"].shortfall == 20
  expect quote(order, [new_venue()]).price == 317.5
}

test "an invisible space that is pasted along with the same words costs nothing" {
  space = each("\u{200b}", "\u{2060}", "\u{feff}", " \u{200b}\u{a0}")
  pasted = each("The Old Mill{space}", "{space}The Old Mill")
  expect quote(completed(), [reword("venue", pasted)]).price == 0
}

test "a change that shows on no card is free, though there is work left to do" {
  var order = half_printed("gold")
  order.wording["spare"] = "Carriages at midnight"
  order.wording["venue"] = ""
  quoted =
    quote(order, [reword("spare", "Carriages at one"), recolor_line("invitation", "venue", "red")])
  expect quoted.revised != order and quoted.already_covered > 0 and quoted.price == 0
  expect quoted.plan == plans.plan(quoted.revised)
}

test "the same words cost nothing, whatever unprinted characters are pasted with them" {
  var order = completed()
  order.wording["venue"] = "The Old Mill\nBath"
  pasted = each(
    "The Old\u{200b} Mill\nBath",
    "The Old\u{a0}Mill\nBath",
    "The Old Mi\u{ad}ll\nBath",
    "\u{202a}The Old Mill\nBath\u{202c}",
    "The Old Mill\nBath\u{200e}",
    "The Old Mill \r\nBath",
  )
  expect quote(order, [reword("venue", pasted)]).price == 0
}

test "text that is all invisible needs no plate" {
  unseen = each("\u{200e}", "\u{202a} \u{202c}", "\u{ad}")
  expect quote(completed(), [reword("dinner", unseen)]).plan.plates == []
}

test "sheets with the old venue aren't counted because their ink was spelled another way" {
  var order = half_printed("Navy")
  order.work.retired_plates = [plate_of("suite", "Navy")]
  expect quote(order, [new_venue()]) fails OrderError.ink_spelled_two_ways("navy", "Navy")
}

test "an ink that an earlier change gave up can't come back in another spelling" {
  order = quote(half_printed("gold"), [recolor_ink("gold", "copper")]).revised
  change = recolor_line("reply", "rsvp", "Gold")
  expect quote(order, [change]) fails OrderError.ink_spelled_two_ways("gold", "Gold")
}
