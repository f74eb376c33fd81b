import ./amounts { Money, TooLarge }
import ./changes { Add }
import ./costs { Cost }
import ./orders { Press, Stack }
import ./samples {
  approved, blank_run, card_of, completed, cut_run, half_printed, layout_of, new_venue, plate_of,
  plated, recolor_ink, recolor_line, recount, reword, stack_run, thanks_alone, thanks_on, with_fee,
}
import ./spoilage { Spoilage }
import ./validation { OrderError }

test "a new venue costs more the later it comes" {
  expect quote(approved(), [new_venue()]).price == 0
  expect quote(plated(), [new_venue()]).price == 60
  expect quote(half_printed("gold"), [new_venue()]).price == 60

  // The gold pass that was still to come, at 67.50, is in the approved price.
  expect quote(half_printed("navy"), [new_venue()]).price == 250
  expect quote(completed(), [new_venue()]).price == 317.5
}

test "a reprint takes both passes, but remakes only the plate that changed" {
  quoted = quote(completed(), [new_venue()])
  expect quoted.remade_plates == [plate_of("suite", "navy")]
  expect quoted.plan == Plan {
    plates: [plate_of("suite", "navy")],
    runs: [blank_run("suite", ["gold", "navy"], 60)],
    cost: Cost { plates: 60, setups: 80, paper: 120, impressions: 57.5, total: 317.5 },
  }
}

test "correct cards count toward the order, and spoiled ones leave a shortfall" {
  var order = completed()
  order.work.finished["reply"] = 90
  order.work.finished["menu"] = 130
  expect quote(order, [new_venue()]).cards.values() == [
    CardCount {
      approved: 100,
      ordered: 100,
      usable: 0,
      spoiled: 100,
      shortfall: 100,
      planned: 100,
    },
    CardCount { approved: 100, ordered: 100, usable: 90, spoiled: 0, shortfall: 10, planned: 100 },
    CardCount { approved: 120, ordered: 120, usable: 130, spoiled: 0, shortfall: 0, planned: 0 },
  ]
}

test "changes that are submitted together share a plate" {
  quoted = quote(plated(), [new_venue(), reword("rsvp", "Do reply"), new_venue()])
  expect quoted.plan.plates == [plate_of("suite", "navy")] and quoted.price == 60
}

test "a later change pays for the plate again only if it has been remade" {
  var order = quote(plated(), [new_venue()]).revised
  expect quote(order, [reword("rsvp", "Do reply")]).price == 0

  order.work.plates.append(replace(edit order.work.retired_plates, []))
  expect quote(order, [reword("rsvp", "Do reply")]).price == 60
}

test "a new color reprints the sheets with the old plates" {
  expect quote(plated(), [recolor_ink("gold", "copper")]).price == 0
  quoted = quote(completed(), [recolor_ink("gold", "copper")])
  expect quoted.plan.plates == [] and quoted.price == 455
}

test "a third color adds a plate, a pass and its spoilage, even before work starts" {
  quoted = quote(approved(), [recolor_line("reply", "rsvp", "red")])
  expect quoted.plan.plates.has(plate_of("suite", "red")) and quoted.remade_plates == []
  expect quoted.price == 142.5
}

test "a plate with nothing left to print isn't remade" {
  quoted = quote(completed(), [reword("dinner", "")])
  expect quoted.plan.plates == []
  expect quoted.plan.runs == [blank_run("menus", ["gold"], 35)]
}

test "a change that saves work is free" {
  quoted = quote(approved(), [recolor_ink("gold", "navy")])
  expect quoted.plan.cost.total < quoted.already_covered and quoted.price == 0
}

test "the couple doesn't pay for a shortfall that the studio already had" {
  var order = completed()
  order.work.finished["menu"] = 100
  expect quote(order, []).price == 0 and quote(order, []).cards["menu"].shortfall == 20
  expect quote(order, [new_venue()]).price == 317.5
}

test "an invisible space that is pasted along with the same words costs nothing" {
  space = each("\u{200b}", "\u{2060}", "\u{feff}", " \u{200b}\u{a0}")
  pasted = each("The Old Mill{space}", "{space}The Old Mill")
  expect quote(completed(), [reword("venue", pasted)]).price == 0
}

test "a change that shows on no card is free, though there is work left to do" {
  var order = half_printed("gold")
  order.wording["unused"] = "Carriages at midnight"
  order.wording["venue"] = ""
  quoted =
    quote(order, [reword("unused", "Carriages at one"), recolor_line("invitation", "venue", "red")])
  expect quoted.revised != order and quoted.already_covered > 0 and quoted.price == 0
  expect quoted.plan == plans.plan(quoted.revised)
}

test "the same words cost nothing, whatever unprinted characters are pasted with them" {
  var order = completed()
  order.wording["venue"] = "The Old Mill\nBath"
  pasted = each(
    "The Old\u{200b} Mill\nBath",
    "The Old\u{a0}Mill\nBath",
    "The Old Mi\u{ad}ll\nBath",
    "\u{202a}The Old Mill\nBath\u{202c}",
    "The Old Mill\nBath\u{200e}",
    "The Old Mill \r\nBath",
  )
  expect quote(order, [reword("venue", pasted)]).price == 0
}

test "text that is all invisible needs no plate" {
  unseen = each("\u{200e}", "\u{202a} \u{202c}", "\u{ad}")
  expect quote(completed(), [reword("dinner", unseen)]).plan.plates == []
}

test "sheets with the old venue aren't counted because their ink was spelled another way" {
  var order = half_printed("Navy")
  order.work.retired_plates = [plate_of("suite", "Navy")]
  expect quote(order, [new_venue()]) fails OrderError.ink_spelled_two_ways("navy", "Navy")
}

test "an ink that an earlier change gave up can't come back in another spelling" {
  order = quote(half_printed("gold"), [recolor_ink("gold", "copper")]).revised
  change = recolor_line("reply", "rsvp", "Gold")
  expect quote(order, [change]) fails OrderError.ink_spelled_two_ways("gold", "Gold")
}

// Replies and menus are on both layouts, and nothing has been made.
fn two_layouts() -> Order {
  var order = approved()
  order.wording["date"] = "June 12"
  order.cards["invitation"] = card_of(40, [("names", "navy"), ("date", "gold")])
  order.cards["reply"].ordered = 150
  order.cards["menu"] = card_of(60, [("venue", "navy"), ("dinner", "gold")])
  order.layouts["suite"] = layout_of([("reply", 2), ("menu", 2)], 55, 3)
  order.layouts["menus"] = layout_of([("invitation", 2), ("reply", 1), ("menu", 3)], 55, 2)
  spoilage = Spoilage { setup_sheets: 8, percent: 4 }
  order.press = Press { setup_price: 20, impression_price: 0.35, spoilage }
  order
}

// Invitations and replies are on both layouts, and all of the plates have been made.
fn two_plated_layouts() -> Order {
  var order = two_layouts()
  order.cards["invitation"] = card_of(150, [("names", "navy"), ("date", "navy")])
  order.cards["reply"].ordered = 120
  order.cards["menu"] = card_of(120, [("venue", "gold"), ("dinner", "navy")])
  order.layouts["suite"] = layout_of([("invitation", 3), ("reply", 1)], 55, 3)
  order.layouts["menus"] = layout_of([("invitation", 1), ("reply", 4), ("menu", 2)], 65, 2)
  order.press.setup_price = 30
  order.work.plates = [
    plate_of("suite", "navy"),
    plate_of("menus", "gold"),
    plate_of("menus", "navy"),
  ]
  order
}

// The date is all that's gold, and only the navy plates have been made.
fn three_layouts() -> Order {
  var order = two_plated_layouts()
  order.cards["invitation"] = card_of(150, [("names", "navy"), ("date", "gold")])
  order.cards["menu"] = card_of(120, [("venue", "navy"), ("dinner", "navy")])
  order.layouts["suite"] = layout_of([("reply", 1)], 40, 3)
  order.layouts["menus"] = layout_of([("invitation", 1), ("reply", 3), ("menu", 2)], 65, 3)
  order.layouts["mixed"] = layout_of([("invitation", 4), ("menu", 4)], 55, 2)
  order.work.plates = order.layouts.map((name, _) => plate_of(name, "navy"))
  order
}

test "a change is free if the approved runs still finish the order at the same cost" {
  quoted = quote(two_layouts(), [reword("date", "")])
  expect quoted.price == 0 and quoted.already_covered == 581.40
  expect quoted.plan == Plan {
    plates: [plate_of("suite", "navy"), plate_of("menus", "navy"), plate_of("menus", "gold")],
    runs: [blank_run("suite", ["navy"], 76), blank_run("menus", ["navy", "gold"], 39)],
    cost: Cost { plates: 165, setups: 60, paper: 306, impressions: 50.40, total: 581.40 },
  }
}

test "a change that spoils only plates costs only those plates" {
  quoted = quote(two_plated_layouts(), [recolor_line("menu", "dinner", "gold")])
  expect quoted.price == 130 and quoted.already_covered == 441.55
  expect quoted.plan == Plan {
    plates: [plate_of("menus", "navy"), plate_of("menus", "gold")],
    runs: [blank_run("suite", ["navy"], 40), blank_run("menus", ["navy", "gold"], 82)],
    cost: Cost { plates: 130, setups: 90, paper: 284, impressions: 67.55, total: 571.55 },
  }
}

test "an approved run loses a pass that would print nothing, and the sheets that it can spare" {
  quoted = quote(three_layouts(), [reword("date", "")])
  expect quoted.price == 0 and quoted.already_covered == 465.60
  expect quoted.plan == Plan {
    plates: [],
    runs: [blank_run("menus", ["navy"], 50), blank_run("mixed", ["navy"], 38)],
    cost: Cost { plates: 0, setups: 60, paper: 226, impressions: 30.80, total: 316.80 },
  }
}

test "a fresh plan stands if it's no dearer than the approved runs" {
  quoted = quote(two_layouts(), [reword("rsvp", "")])
  expect quoted.price == 0 and quoted.plan.cost.total == 446.80
  expect quoted.plan.runs == [blank_run("suite", [], 65), blank_run("menus", ["navy", "gold"], 39)]
  expect quoted.plan == plans.plan(quoted.revised)
}

test "a fresh plan stands if the approved runs no longer finish the order" {
  quoted = quote(two_plated_layouts(), [recolor_line("invitation", "names", "gold")])
  expect quoted.price == 229.20 and quoted.plan.cost.total == 670.75
  expect quoted.plan.runs == [blank_run("menus", ["gold", "navy"], 180)]
  expect quoted.plan == plans.plan(quoted.revised)
}

test "the approved runs don't leave out a stack that the change makes worth using" {
  var order = two_plated_layouts()
  order.cards["invitation"] = card_of(60, [("names", "navy"), ("date", "navy")])
  order.cards["reply"] = card_of(40, [("rsvp", "gold")])
  order.cards["menu"].ordered = 40
  order.layouts["suite"] = layout_of([("invitation", 2), ("reply", 1), ("menu", 2)], 65, 2)
  order.layouts["menus"] = layout_of([("reply", 1), ("menu", 4)], 55, 3)
  order.layouts["mixed"] = layout_of([("invitation", 2), ("reply", 2), ("menu", 1)], 65, 3)
  order.work.plates.clear()
  for (layout, sheets) in [("menus", 10), ("mixed", 20)] {
    for ink in ["gold", "navy"] { order.work.plates.push(plate_of(layout, ink)) }
    order.work.stacks[layout] = Stack { layout, sheets, printed: ["gold"] }
  }

  // A fresh plan costs 321.50, and the approved runs 309.80. They leave out the stack of menus,
  // which now only needs cutting.
  quoted = quote(order, [reword("dinner", "")])
  expect plans.plan(quoted.revised).cost.total == 321.50
  expect quoted.plan.cost.total == 269.10
    and quoted.plan.runs == [
      cut_run("menus", 3),
      stack_run("mixed", ["navy"], 20),
      blank_run("mixed", ["navy", "gold"], 38),
    ]
}

test "a recount to the approved number is no change" {
  order = half_printed("gold")
  expect quote(order, [recount("reply", 7), recount("reply", 100)]) == quote(order, [])
}

test "extra cards are free as far as the approved runs yield them" {
  var order = approved()
  order.cards["reply"].ordered = 60
  expect quote(order, [recount("reply", 100)]).price == 0

  // One more sheet, and its two passes.
  expect quote(order, [recount("reply", 101)]).price == 3
}

test "ordering fewer earns no refund, but is set against the changes sent with it" {
  expect quote(plated(), [recount("menu", 80)]).price == 0
  expect quote(plated(), [new_venue()]).price == 60
  expect quote(plated(), [new_venue(), recount("menu", 80)]).price == 30
}

test "ordering fewer doesn't raise the price, though a fresh plan for fewer is dearer" {
  var order = two_plated_layouts()
  order.cards["invitation"] = card_of(80, [("names", "gold"), ("date", "navy")])
  order.cards["reply"].ordered = 40
  order.cards["menu"] = card_of(60, [("venue", "gold"), ("dinner", "gold")])
  order.layouts["suite"] = layout_of([("invitation", 4), ("reply", 2), ("menu", 4)], 55, 3)
  order.layouts["menus"] = layout_of([("reply", 1), ("menu", 2)], 40, 1)
  order.work.plates.push(plate_of("suite", "gold"))

  quoted = quote(order, [reword("names", ""), recount("invitation", 70)])
  expect quoted.price == 10.35 and quote(order, [reword("names", "")]).price == 10.35
  expect quoted.plan == Plan {
    plates: [],
    runs: [blank_run("suite", ["navy"], 29), blank_run("menus", ["gold"], 40)],
    cost: Cost { plates: 0, setups: 60, paper: 127, impressions: 24.15, total: 211.15 },
  }

  expect plans.plan(quoted.revised).cost.total > quoted.plan.cost.total
}

// The approved runs yield 73 replies, but a fresh plan for 70 is dearer.
fn extra_replies() -> Order {
  var order = two_layouts()
  order.cards["invitation"] = card_of(70, [("names", "navy"), ("date", "navy")])
  order.cards["reply"].ordered = 30
  order.cards["backing"] = card_of(10, [])
  order.layouts = Map.of_pairs([
    ("suite", layout_of([("invitation", 4), ("reply", 1)], 65, 3)),
    ("menus", layout_of([("invitation", 2), ("menu", 1), ("reply", 1)], 65, 3)),
    ("mixed", layout_of([("invitation", 1), ("menu", 3), ("reply", 3)], 65, 3)),
    ("backings", layout_of([("backing", 1)], 65, 1)),
  ])
  order
}

test "extra cards that the approved runs yield stay free beside a change that has to be planned" {
  order = extra_replies()
  expect quote(order, []).cards["reply"].planned == 73

  quoted = quote(order, [recount("reply", 70), recount("backing", 20)])
  expect quoted.price == 10 and quote(order, [recount("backing", 20)]).price == 10
  expect plans.plan(quoted.revised).cost.total == quoted.plan.cost.total + 40.40
}

test "any number of extra cards are free if the plan without them yields them all" {
  var order = extra_replies()
  var changes: List<Change> = [recount("reply", 70), recount("backing", 20)]
  for number in 0..each(3, 4, 40) {
    order.cards["tag {number}"] = card_of(1, [])
    order.layouts["tags {number}"] = layout_of([("tag {number}", 2)])
    changes.push(recount("tag {number}", 2))
  }

  expect quote(order, changes).price == 10
}

test "a plan that keeps the rule on cutting stays, though the fresh plan cuts other stacks" {
  var order = completed()
  order.cards["invitation"] = card_of(80, [("names", "gold")])
  order.cards["reply"].ordered = 20
  order.layouts["suite"] = layout_of([("reply", 2), ("invitation", 1)])
  order.work.finished = Map.of_pairs([("menu", 120)])
  for (name, sheets, ink) in [("top", 28, "navy"), ("middle", 21, "navy"), ("low", 76, "gold")] {
    order.work.stacks[name] = Stack { layout: "suite", sheets, printed: [ink] }
  }

  quoted = quote(order, [recount("invitation", 50)])
  expect quoted.plan.runs == [cut_run("middle", 10), cut_run("low", 50)]
  expect plans.plan(quoted.revised).runs == [cut_run("top", 10), cut_run("low", 50)]
}

test "a draft that a rival beats ends up no dearer than the fresh one" {
  var order = approved()
  order.cards = Map.of_pairs([
    ("invitation", card_of(100, [("venue", "navy")])),
    ("reply", card_of(50, [("rsvp", "gold")])),
    ("menu", card_of(40, [("dinner", "gold")])),
    ("tag", card_of(20, [("names", "gold")])),
  ])
  order.layouts = Map.of_pairs([
    ("A", layout_of([("invitation", 3), ("menu", 3), ("tag", 4)], 60, 3)),
    ("B", layout_of([("invitation", 2), ("reply", 2), ("menu", 1), ("tag", 2)], 0, 1)),
    ("C", layout_of([("invitation", 1), ("reply", 4), ("menu", 3)], 55, 3)),
  ])
  spoilage = Spoilage { setup_sheets: 0, percent: 0 }
  order.press = Press { setup_price: 45, impression_price: 0, spoilage }
  order.work.plates = order.layouts.map((name, _) => plate_of(name, "gold"))
  for layout in ["B", "C"] { order.work.plates.push(plate_of(layout, "navy")) }
  order.work.stacks = Map.of_pairs([
    ("gold", Stack { layout: "A", sheets: 98, printed: ["gold"] }),
    ("plain", Stack { layout: "A", sheets: 18, printed: [] }),
    ("both", Stack { layout: "C", sheets: 67, printed: ["gold", "navy"] }),
  ])

  // The search finds a plan for 176.00, and a rival with fewer extra cards leads to 116.00.
  quoted = quote(order, [
    recolor_line("reply", "rsvp", "navy"),
    recount("reply", 52),
    recount("menu", 126),
  ])
  expect quoted.plan == plans.plan(quoted.revised) and quoted.plan.cost.total == 71
}

test "a new card costs its plate, and whatever sheets the approved runs don't give it" {
  expect quote(approved(), [:add(thanks_on("suite", "navy"))]).price == 0
  expect quote(half_printed("gold"), [:add(thanks_on("suite", "navy"))]).price == 60

  // A plate, a setup and 55 printed sheets.
  expect quote(half_printed("gold"), [:add(thanks_on("suite", "gold"))]).price == 237.5
  expect quote(half_printed("gold"), [:add(thanks_alone())]).price == 237.5
}

test "each submission pays the handling fee once" {
  first = quote(with_fee(plated(), 25), [new_venue(), reword("rsvp", "Do reply"), new_venue()])
  expect first.handling_fee == 25 and first.price == 85
  expect quote(first.revised, [reword("rsvp", "Please reply")]).price == 25
}

test "saved work isn't set against the handling fee" {
  expect quote(with_fee(approved(), 25), [recolor_ink("gold", "navy")]).price == 25
  expect quote(with_fee(plated(), 25), [new_venue(), recount("menu", 80)]).price == 55
  expect quote(with_fee(plated(), 25), [recount("reply", 101), recount("menu", 0)]).price == 25
}

test "changes that leave every card and its number as they were pay no handling fee" {
  var order = with_fee(half_printed("gold"), 25)
  order.wording["unused"] = "Carriages at midnight"
  unchanged: List<List<Change>> = [
    [],
    [reword("venue", " The Old Mill\u{200b}")],
    [new_venue(), reword("venue", "The Old Mill")],
    [reword("unused", "Carriages at one")],
    [recolor_ink("gold", "gold")],
    [recount("reply", 100)],
  ]
  for changes in unchanged {
    quoted = quote(order, changes)
    expect quoted.price == 0 and quoted.handling_fee == 0 and quoted.revised.handling_fee == 25
  }
}

test "only ordering fewer pays no handling fee, since leaving the numbers alone would be free" {
  order = with_fee(half_printed("gold"), 25)
  expect quote(order, [recount("reply", each(0, 99))]).price == 0
  expect quote(order, [recount("reply", 200), recount("reply", 50), recount("menu", 1)]).price == 0
  expect quote(order, [recount("reply", 50), reword("venue", "The Old Mill")]).price == 0
}

test "a new card pays the handling fee, unless it has no words and none are ordered" {
  order = with_fee(approved(), 25)
  expect quote(order, [:add(Add { ..thanks_alone(), ordered: 0 })]).price == 25
  expect quote(order, [:add(Add { ..thanks_alone(), lines: [] })]).handling_fee == 25
  expect quote(order, [:add(Add { ..thanks_alone(), ordered: 0, lines: [] })]).price == 0
}

test "a handling fee that takes the price past 64 bits is refused" {
  order = with_fee(plated(), Money.units(Int.max_value()))
  expect quote(order, [new_venue()]) fails TooLarge {}
  expect quote(order, []).price == 0
}
