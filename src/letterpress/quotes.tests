import ./amounts { Money, TooLarge }
import ./changes { Add }
import ./costs { Cost }
import ./samples {
  approved, blank_run, completed, half_printed, new_venue, plate_of, plated, recolor_ink,
  recolor_line, recount, reword, thanks_alone, thanks_on, with_fee,
}
import ./validation { OrderError }

test "a new venue costs more the later it comes" {
  expect quote(approved(), [new_venue()]).price == 0
  expect quote(plated(), [new_venue()]).price == 60
  expect quote(half_printed("gold"), [new_venue()]).price == 60

  // The gold pass that was still to come, at 67.50, is in the approved price.
  expect quote(half_printed("navy"), [new_venue()]).price == 250
  expect quote(completed(), [new_venue()]).price == 317.5
}

test "a reprint takes both passes, but remakes only the plate that changed" {
  quoted = quote(completed(), [new_venue()])
  expect quoted.remade_plates == [plate_of("suite", "navy")]
  expect quoted.plan == Plan {
    plates: [plate_of("suite", "navy")],
    runs: [blank_run("suite", ["gold", "navy"], 60)],
    cost: Cost { plates: 60, setups: 80, paper: 120, impressions: 57.5, total: 317.5 },
  }
}

test "correct cards count toward the order, and spoiled ones leave a shortfall" {
  var order = completed()
  order.work.finished["reply"] = 90
  order.work.finished["menu"] = 130
  expect quote(order, [new_venue()]).cards.values() == [
    CardCount {
      approved: 100,
      ordered: 100,
      usable: 0,
      spoiled: 100,
      shortfall: 100,
      planned: 100,
    },
    CardCount { approved: 100, ordered: 100, usable: 90, spoiled: 0, shortfall: 10, planned: 100 },
    CardCount { approved: 120, ordered: 120, usable: 130, spoiled: 0, shortfall: 0, planned: 0 },
  ]
}

test "changes that are submitted together share a plate" {
  quoted = quote(plated(), [new_venue(), reword("rsvp", "Do reply"), new_venue()])
  expect quoted.plan.plates == [plate_of("suite", "navy")] and quoted.price == 60
}

test "a later change pays for the plate again only if it has been remade" {
  var order = quote(plated(), [new_venue()]).revised
  expect quote(order, [reword("rsvp", "Do reply")]).price == 0

  order.work.plates.append(replace(edit order.work.retired_plates, []))
  expect quote(order, [reword("rsvp", "Do reply")]).price == 60
}

test "a new color reprints the sheets with the old plates" {
  expect quote(plated(), [recolor_ink("gold", "copper")]).price == 0
  quoted = quote(completed(), [recolor_ink("gold", "copper")])
  expect quoted.plan.plates == [] and quoted.price == 455
}

test "a third color adds a plate, a pass and its spoilage, even before work starts" {
  quoted = quote(approved(), [recolor_line("reply", "rsvp", "red")])
  expect quoted.plan.plates.has(plate_of("suite", "red")) and quoted.remade_plates == []
  expect quoted.price == 142.5
}

test "a plate with nothing left to print isn't remade" {
  quoted = quote(completed(), [reword("dinner", "")])
  expect quoted.plan.plates == []
  expect quoted.plan.runs == [blank_run("menus", ["gold"], 35)]
}

test "a change that saves work is free" {
  quoted = quote(approved(), [recolor_ink("gold", "navy")])
  expect quoted.plan.cost.total < quoted.already_covered and quoted.price == 0
}

test "the couple doesn't pay for a shortfall that the studio already had" {
  var order = completed()
  order.work.finished["menu"] = 100
  expect quote(order, []).price == 0 and quote(order, []).cards["menu"].shortfall == 20
  expect quote(order, [new_venue()]).price == 317.5
}

test "an invisible space that is pasted along with the same words costs nothing" {
  space = each("\u{200b}", "\u{2060}", "\u{feff}", " \u{200b}\u{a0}")
  pasted = each("The Old Mill{space}", "{space}The Old Mill")
  expect quote(completed(), [reword("venue", pasted)]).price == 0
}

test "a change that shows on no card is free, though there is work left to do" {
  var order = half_printed("gold")
  order.wording["unused"] = "Carriages at midnight"
  order.wording["venue"] = ""
  quoted =
    quote(order, [reword("unused", "Carriages at one"), recolor_line("invitation", "venue", "red")])
  expect quoted.revised != order and quoted.already_covered > 0 and quoted.price == 0
  expect quoted.plan == plans.plan(quoted.revised)
}

test "the same words cost nothing, whatever unprinted characters are pasted with them" {
  var order = completed()
  order.wording["venue"] = "The Old Mill\nBath"
  pasted = each(
    "The Old\u{200b} Mill\nBath",
    "The Old\u{a0}Mill\nBath",
    "The Old Mi\u{ad}ll\nBath",
    "\u{202a}The Old Mill\nBath\u{202c}",
    "The Old Mill\nBath\u{200e}",
    "The Old Mill \r\nBath",
  )
  expect quote(order, [reword("venue", pasted)]).price == 0
}

test "text that is all invisible needs no plate" {
  unseen = each("\u{200e}", "\u{202a} \u{202c}", "\u{ad}")
  expect quote(completed(), [reword("dinner", unseen)]).plan.plates == []
}

test "sheets with the old venue aren't counted because their ink was spelled another way" {
  var order = half_printed("Navy")
  order.work.retired_plates = [plate_of("suite", "Navy")]
  expect quote(order, [new_venue()]) fails OrderError.ink_spelled_two_ways("navy", "Navy")
}

test "an ink that an earlier change gave up can't come back in another spelling" {
  order = quote(half_printed("gold"), [recolor_ink("gold", "copper")]).revised
  change = recolor_line("reply", "rsvp", "Gold")
  expect quote(order, [change]) fails OrderError.ink_spelled_two_ways("gold", "Gold")
}

test "a recount to the approved number is no change" {
  order = half_printed("gold")
  expect quote(order, [recount("reply", 7), recount("reply", 100)]) == quote(order, [])
}

test "extra cards are free as far as the approved runs yield them" {
  var order = approved()
  order.cards["reply"].ordered = 60
  expect quote(order, [recount("reply", 100)]).price == 0

  // One more sheet, and its two passes.
  expect quote(order, [recount("reply", 101)]).price == 3
}

test "ordering fewer earns no refund, but is set against the changes sent with it" {
  expect quote(plated(), [recount("menu", 80)]).price == 0
  expect quote(plated(), [new_venue()]).price == 60
  expect quote(plated(), [new_venue(), recount("menu", 80)]).price == 30
}

test "a new card costs its plate, and whatever sheets the approved runs don't give it" {
  expect quote(approved(), [:add(thanks_on("suite", "navy"))]).price == 0
  expect quote(half_printed("gold"), [:add(thanks_on("suite", "navy"))]).price == 60

  // A plate, a setup and 55 printed sheets.
  expect quote(half_printed("gold"), [:add(thanks_on("suite", "gold"))]).price == 237.5
  expect quote(half_printed("gold"), [:add(thanks_alone())]).price == 237.5
}

test "each submission pays the handling fee once" {
  first = quote(with_fee(plated(), 25), [new_venue(), reword("rsvp", "Do reply"), new_venue()])
  expect first.handling_fee == 25 and first.price == 85
  expect quote(first.revised, [reword("rsvp", "Please reply")]).price == 25
}

test "saved work isn't set against the handling fee" {
  expect quote(with_fee(approved(), 25), [recolor_ink("gold", "navy")]).price == 25
  expect quote(with_fee(plated(), 25), [new_venue(), recount("menu", 80)]).price == 55
  expect quote(with_fee(plated(), 25), [recount("reply", 101), recount("menu", 0)]).price == 25
}

test "changes that leave every card and its number as they were pay no handling fee" {
  var order = with_fee(half_printed("gold"), 25)
  order.wording["unused"] = "Carriages at midnight"
  unchanged: List<List<Change>> = [
    [],
    [reword("venue", " The Old Mill\u{200b}")],
    [new_venue(), reword("venue", "The Old Mill")],
    [reword("unused", "Carriages at one")],
    [recolor_ink("gold", "gold")],
    [recount("reply", 100)],
  ]
  for changes in unchanged {
    quoted = quote(order, changes)
    expect quoted.price == 0 and quoted.handling_fee == 0 and quoted.revised.handling_fee == 25
  }
}

test "only ordering fewer pays no handling fee, since leaving the numbers alone would be free" {
  order = with_fee(half_printed("gold"), 25)
  expect quote(order, [recount("reply", each(0, 99))]).price == 0
  expect quote(order, [recount("reply", 200), recount("reply", 50), recount("menu", 1)]).price == 0
  expect quote(order, [recount("reply", 50), reword("venue", "The Old Mill")]).price == 0
}

test "a new card pays the handling fee, unless it has no words and none are ordered" {
  order = with_fee(approved(), 25)
  expect quote(order, [:add(Add { ..thanks_alone(), ordered: 0 })]).price == 25
  expect quote(order, [:add(Add { ..thanks_alone(), lines: [] })]).handling_fee == 25
  expect quote(order, [:add(Add { ..thanks_alone(), ordered: 0, lines: [] })]).price == 0
}

test "a handling fee that takes the price past 64 bits is refused" {
  order = with_fee(plated(), Money.units(Int.max_value()))
  expect quote(order, [new_venue()]) fails TooLarge {}
  expect quote(order, []).price == 0
}
