// What the command reports for more or fewer cards.
import server/scenarios
import ../letterpress/samples { demo, new_venue, recount }
import ../main { prints, run_quote }

test "more cards are quoted after the extra ones are counted" with scenarios {
  var order = demo()
  order.cards["menu"].ordered = 148
  order.work.finished = Map.of_pairs([("invitation", 126), ("reply", 126)])
  changes = [
    recount("menu", 150),
    recount("invitation", 200),
    recount("reply", 120),
    recount("invitation", 140),
  ]
  expected = """
    Changes
      invitation: 120 -> 140 ordered
      menu: 148 -> 150 ordered

    Card        Ordered  Usable  Spoiled  Short  Planned
    invitation      140     126        0     14       14
    reply           120     126        0      0       14
    menu            150       0        0    150      150

    Plates to make: none

    Layout  Paper   Passes      Sheets  Spoilage  Good
    menus   rack 1  navy            61        11    50
    suite   blank   gold, navy      25        18     7

    Plates                           0.00
    Press setups                   135.00
    Paper                           60.00
    Impressions                     35.70
    Cost to finish                 230.70
    Already in the approved price   66.35
    Price of the changes           164.35
    """
  expect run_quote(order, changes) == prints(expected)
}

test "fewer cards earn no refund" with scenarios {
  changes = [recount("invitation", 100), recount("menu", 0)]
  expected = """
    Changes
      invitation: 120 -> 100 ordered
      menu: 150 -> 0 ordered

    Card        Ordered  Usable  Spoiled  Short  Planned
    invitation      100     120        0      0        0
    reply           120     120        0      0        0
    menu              0       0        0      0        0

    Plates to make: none

    Sheets to print: none

    Plates                          0.00
    Press setups                    0.00
    Paper                           0.00
    Impressions                     0.00
    Cost to finish                  0.00
    Already in the approved price  66.35
    Price of the changes            0.00
    """
  expect run_quote(demo(), changes) == prints(expected)
}

test "numbers are reported after the lines, in the order of the cards" with scenarios {
  changes = [recount("menu", 90), new_venue(), recount("invitation", 130)]
  expected = """
    Changes
      invitation, venue: "The Old Mill" in navy -> "Harbor House" in navy
        spoils the navy plate of suite
      menu, venue: "The Old Mill" in navy -> "Harbor House" in navy
        spoils the navy plate of menus
      invitation: 120 -> 130 ordered
      menu: 150 -> 90 ordered

    Card        Ordered  Usable  Spoiled  Short  Planned
    invitation      130       0      120    130      130
    reply           120     120        0      0      130
    menu             90       0        0     90       90

    Plates to make
      navy plate of menus (remake)
      navy plate of suite (remake)

    Layout  Paper   Passes      Sheets  Spoilage  Good
    menus   rack 1  navy            40        10    30
    suite   blank   gold, navy      88        23    65

    Plates                         120.00
    Press setups                   135.00
    Paper                          211.20
    Impressions                     71.40
    Cost to finish                 537.60
    Already in the approved price   66.35
    Price of the changes           471.25
    """
  expect run_quote(demo(), changes) == prints(expected)
}
