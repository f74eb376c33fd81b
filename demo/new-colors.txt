Changes
  invitation, names: "Zoé & Sam" in gold -> "Zoé & Sam" in copper
    keeps the gold plate of suite
  menu, names: "Zoé & Sam" in gold -> "Zoé & Sam" in copper
    spoils the gold plate of menus
    spoils the gold pass on rack 1
  menu, venue: "The Old Mill" in navy -> "The Old Mill" in copper
    spoils the navy plate of menus

Card        Ordered  Usable  Spoiled  Short  Planned
invitation      120       0      120    120      120
reply           120     120        0      0      120
menu            150       0        0    150      150

Plates to make
  copper plate of menus (new)
  navy plate of menus (remake)

Layout  Paper  Passes        Sheets  Spoilage  Good
suite   blank  copper, navy      82        22    60
menus   blank  copper, navy      72        22    50

Plates                         110.00
Press setups                   180.00
Paper                          333.60
Impressions                    100.10
Cost to finish                 723.70
Already in the approved price   66.35
Price of the changes           657.35
