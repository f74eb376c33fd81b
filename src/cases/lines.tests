// What the command reports for new words and colors.
import server/scenarios
import ../letterpress/samples { demo, recolor_ink }
import ../main { prints, run_quote }

test "two inks that are swapped keep every plate, and spoil every sheet" with scenarios {
  changes = [recolor_ink("gold", "navy"), recolor_ink("navy", "gold")]
  expected = """
    Changes
      invitation, names: "Zoé & Sam" in gold -> "Zoé & Sam" in navy
        keeps the gold plate of suite
      invitation, date: "Saturday, the twelfth of June" in navy -> "Saturday, the twelfth of June" in gold
        keeps the navy plate of suite
      invitation, venue: "The Old Mill" in navy -> "The Old Mill" in gold
        keeps the navy plate of suite
      reply, rsvp: "Kindly reply by the first of May" in navy -> "Kindly reply by the first of May" in gold
        keeps the navy plate of suite
      menu, names: "Zoé & Sam" in gold -> "Zoé & Sam" in navy
        keeps the gold plate of menus
        spoils the gold pass on rack 1
      menu, venue: "The Old Mill" in navy -> "The Old Mill" in gold
        keeps the navy plate of menus
        spoils the gold pass on rack 1
      menu, dinner: "Trout, new potatoes, lemon tart" in navy -> "Trout, new potatoes, lemon tart" in gold
        keeps the navy plate of menus
        spoils the gold pass on rack 1

    Card        Ordered  Usable  Spoiled  Short  Planned
    invitation      120       0      120    120      120
    reply           120       0      120    120      120
    menu            150       0        0    150      150

    Plates to make: none

    Layout  Paper  Passes      Sheets  Spoilage  Good
    suite   blank  navy, gold      82        22    60
    menus   blank  navy, gold      72        22    50

    Plates                           0.00
    Press setups                   180.00
    Paper                          333.60
    Impressions                    100.10
    Cost to finish                 613.70
    Already in the approved price   66.35
    Price of the changes           547.35
    """
  expect run_quote(demo(), changes) == prints(expected)
}
