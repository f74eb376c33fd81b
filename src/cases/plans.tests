// What the command reports where there is a choice of layouts or stacks.
import server/scenarios
import ../letterpress/orders { Order, Work }
import ../letterpress/samples { card_of, layout_of, plate_of, press_of, recolor_phrase, recount }
import ../main { prints, run_quote }

test "extra cards and fewer cards are planned together beside a recoloring" with scenarios {
  order = Order {
    wording: Map.of_pairs([
      ("names", "Zoe & Sam"),
      ("date", "June 12"),
      ("rsvp", "Kindly reply"),
      ("venue", "The Old Mill"),
      ("dinner", "Trout"),
    ]),
    cards: Map.of_pairs([
      ("invitation", card_of(100, [("names", "navy"), ("date", "navy")])),
      ("reply", card_of(80, [("rsvp", "gold")])),
      ("menu", card_of(80, [("venue", "gold"), ("dinner", "gold")])),
    ]),
    layouts: Map.of_pairs([
      ("suite", layout_of([("invitation", 4), ("reply", 1)], 65, 1)),
      ("menus", layout_of([("invitation", 1), ("reply", 3), ("menu", 2)], 65, 1)),
    ]),
    press: press_of(setup_price: 30, impression_price: 0.35, setup_sheets: 8, percent: 4),
    work: Work {
      plates: [plate_of("suite", "gold"), plate_of("suite", "navy"), plate_of("menus", "navy")],
    },
  }

  changes = [recolor_phrase("venue", "navy"), recount("reply", 120), recount("menu", 70)]
  expected = """
    Changes
      menu, venue: "The Old Mill" in gold -> "The Old Mill" in navy
        spoils the navy plate of menus
      reply: 80 -> 120 ordered
      menu: 80 -> 70 ordered

    Card        Ordered  Usable  Spoiled  Short  Planned
    invitation      100       0        0    100      100
    reply           120       0        0    120      120
    menu             70       0        0     70       80

    Plates to make
      navy plate of menus (remake)
      gold plate of menus (new)

    Layout  Paper  Passes      Sheets  Spoilage  Good
    suite   blank  navy            24         9    15
    menus   blank  navy, gold      61        21    40

    Plates                         130.00
    Press setups                    90.00
    Paper                           85.00
    Impressions                     47.25
    Cost to finish                 352.25
    Already in the approved price  239.75
    Price of the changes           112.50
    """
  expect run_quote(order, changes) == prints(expected)
}
