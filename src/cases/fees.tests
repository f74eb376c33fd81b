// How the command reads and reports the handling fee.
import server/scenarios
import ../letterpress/samples { demo, recount, with_fee }
import ../main { prints, run_quote }

test "only ordering fewer pays no handling fee, and has no row for it" with scenarios {
  expected = """
    Changes
      menu: 150 -> 90 ordered

    Card        Ordered  Usable  Spoiled  Short  Planned
    invitation      120     120        0      0        0
    reply           120     120        0      0        0
    menu             90       0        0     90       90

    Plates to make: none

    Layout  Paper   Passes  Sheets  Spoilage  Good
    menus   rack 1  navy        40        10    30

    Plates                          0.00
    Press setups                   45.00
    Paper                           0.00
    Impressions                    14.00
    Cost to finish                 59.00
    Already in the approved price  66.35
    Price of the changes            0.00
    """
  expect run_quote(with_fee(demo(), 25), [recount("menu", 90)]) == prints(expected)
}
