// What the command reports where there is a choice of layouts or stacks.
import server/scenarios
import ../letterpress/orders { Order, Stack, Work }
import ../letterpress/samples {
  card_of, demo, layout_of, plate_of, plates_of, press_of, recolor_phrase, recount,
}
import ../main { prints, run_quote }

test "extra cards and fewer cards are planned together beside a recoloring" with scenarios {
  order = Order {
    wording: Map.of_pairs([
      ("names", "Zoe & Sam"),
      ("date", "June 12"),
      ("rsvp", "Kindly reply"),
      ("venue", "The Old Mill"),
      ("dinner", "Trout"),
    ]),
    cards: Map.of_pairs([
      ("invitation", card_of(100, [("names", "navy"), ("date", "navy")])),
      ("reply", card_of(80, [("rsvp", "gold")])),
      ("menu", card_of(80, [("venue", "gold"), ("dinner", "gold")])),
    ]),
    layouts: Map.of_pairs([
      ("suite", layout_of([("invitation", 4), ("reply", 1)], 65, 1)),
      ("menus", layout_of([("invitation", 1), ("reply", 3), ("menu", 2)], 65, 1)),
    ]),
    press: press_of(setup_price: 30, impression_price: 0.35, setup_sheets: 8, percent: 4),
    work: Work {
      plates: [plate_of("suite", "gold"), plate_of("suite", "navy"), plate_of("menus", "navy")],
    },
  }

  changes = [recolor_phrase("venue", "navy"), recount("reply", 120), recount("menu", 70)]
  expected = """
    Changes
      menu, venue: "The Old Mill" in gold -> "The Old Mill" in navy
        spoils the navy plate of menus
      reply: 80 -> 120 ordered
      menu: 80 -> 70 ordered

    Card        Ordered  Usable  Spoiled  Short  Planned
    invitation      100       0        0    100      100
    reply           120       0        0    120      120
    menu             70       0        0     70       80

    Plates to make
      navy plate of menus (remake)
      gold plate of menus (new)

    Layout  Paper  Passes      Sheets  Spoilage  Good
    suite   blank  navy            24         9    15
    menus   blank  navy, gold      61        21    40

    Plates                         130.00
    Press setups                    90.00
    Paper                           85.00
    Impressions                     47.25
    Cost to finish                 352.25
    Already in the approved price  239.75
    Price of the changes           112.50
    """
  expect run_quote(order, changes) == prints(expected)
}

test "extra cards that both plans yield are free beside another raised number" with scenarios {
  order = Order {
    wording: Map.of_pairs([("invitation", "Invitation"), ("reply", "Reply"), ("menu", "Menu")]),
    cards: Map.of_pairs([
      ("invitation", card_of(150, [("invitation", "navy")])),
      ("reply", card_of(60, [("reply", "gold")])),
      ("menu", card_of(40, [("menu", "navy")])),
    ]),
    layouts: Map.of_pairs([
      ("A", layout_of([("menu", 2), ("invitation", 1), ("reply", 4)], 60, 2)),
      ("B", layout_of([("invitation", 1), ("reply", 3), ("menu", 3)], 60, 3)),
      ("C", layout_of([("reply", 1), ("invitation", 4)], 40, 1)),
    ]),
    press: press_of(setup_price: 10, impression_price: 1, setup_sheets: 0, percent: 0),
    work: Work {
      plates: ["A", "B", "C"].flat_map(layout => plates_of(layout, ["gold", "navy"])),
      stacks: Map.of_pairs([
        ("s0", Stack { layout: "B", sheets: 20, printed: ["gold"] }),
        ("s1", Stack { layout: "A", sheets: 40, printed: ["gold", "navy"] }),
      ]),
    },
  }

  changes = [recolor_phrase("menu", "red"), recount("menu", 76), recount("reply", 152)]
  expected = """
    Changes
      menu, menu: "Menu" in navy -> "Menu" in red
        spoils the navy plate of A
        spoils the navy plate of B
        spoils the navy pass on s1
      reply: 60 -> 152 ordered
      menu: 40 -> 76 ordered

    Card        Ordered  Usable  Spoiled  Short  Planned
    invitation      150       0        0    150      150
    reply           152       0        0    152      212
    menu             76       0        0     76       78

    Plates to make
      red plate of B (new)

    Layout  Paper  Passes    Sheets  Spoilage  Good
    A       s1     cut only      38         0    38
    B       s0     red           20         0    20
    B       blank  red            6         0     6
    C       blank  navy          28         0    28

    Plates                          60.00
    Press setups                    20.00
    Paper                           46.00
    Impressions                     54.00
    Cost to finish                 180.00
    Already in the approved price   66.00
    Price of the changes           114.00
    """
  expect run_quote(order, changes) == prints(expected)
}

test "a stack that has had every pass is reported as only needing to be cut" with scenarios {
  var order = demo()
  order.work.stacks["rack 1"].printed = ["gold", "navy"]
  expect run_quote(order, []).stdout
    .contains("\nmenus   rack 1  cut only      50         0    50\n")
}

test "more cards that are correct on two stacks only need cutting" with scenarios {
  var order = demo()
  for edit line in order.cards["invitation"].lines { line.ink = "gold" }
  order.work.finished["menu"] = 150
  order.work.stacks = Map.of_pairs([
    ("rack 1", Stack { layout: "suite", sheets: 30, printed: ["gold"] }),
    ("rack 2", Stack { layout: "suite", sheets: 30, printed: ["navy"] }),
  ])
  changes = [recount("invitation", 140), recount("reply", 140)]
  expected = """
    Changes
      invitation: 120 -> 140 ordered
      reply: 120 -> 140 ordered

    Card        Ordered  Usable  Spoiled  Short  Planned
    invitation      140     120        0     20       20
    reply           140     120        0     20       20
    menu            150     150        0      0        0

    Plates to make: none

    Layout  Paper   Passes    Sheets  Spoilage  Good
    suite   rack 1  cut only      10         0    10
    suite   rack 2  cut only      10         0    10

    Plates                         0.00
    Press setups                   0.00
    Paper                          0.00
    Impressions                    0.00
    Cost to finish                 0.00
    Already in the approved price  0.00
    Price of the changes           0.00
    """
  expect run_quote(order, changes) == prints(expected)
}

test "the approved plan prints nothing if cutting its stacks will do" with scenarios {
  order = Order {
    wording: Map.of_pairs([("names", "Zoe & Sam"), ("rsvp", "Kindly reply"), ("dinner", "Trout")]),
    cards: Map.of_pairs([
      ("invitation", card_of(60, [("names", "gold")])),
      ("reply", card_of(150, [("rsvp", "navy")])),
      ("menu", card_of(60, [("dinner", "gold")])),
    ]),
    layouts: Map.of_pairs([
      ("suite", layout_of([("invitation", 4), ("reply", 1), ("menu", 2)], 65, 3)),
      ("extras", layout_of([("invitation", 1), ("reply", 3), ("menu", 1)], 55, 1)),
    ]),
    press: press_of(setup_price: 30, impression_price: 0.35, setup_sheets: 8, percent: 4),
    work: Work {
      plates: plates_of("suite", ["gold"]) + plates_of("extras", ["gold", "navy"]),
      stacks: Map.of_pairs([
        ("rack 1", Stack { layout: "suite", sheets: 95, printed: ["gold"] }),
        ("rack 2", Stack { layout: "extras", sheets: 52, printed: ["navy"] }),
      ]),
    },
  }

  expected = """
    Changes: none

    Card        Ordered  Usable  Spoiled  Short  Planned
    invitation       60       0        0     60      120
    reply           150       0        0    150      150
    menu             60       0        0     60       60

    Plates to make: none

    Layout  Paper   Passes    Sheets  Spoilage  Good
    suite   rack 1  cut only      30         0    30
    extras  rack 2  cut only      50         0    50

    Plates                         0.00
    Press setups                   0.00
    Paper                          0.00
    Impressions                    0.00
    Cost to finish                 0.00
    Already in the approved price  0.00
    Price of the changes           0.00
    """
  expect run_quote(order, []) == prints(expected)
}
