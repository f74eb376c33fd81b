Changes
  invitation, venue: "The Old Mill" in navy -> "Harbor House" in navy
    spoils the navy plate of suite
  menu, venue: "The Old Mill" in navy -> "Harbor House" in navy
    spoils the navy plate of menus

Card        Ordered  Usable  Spoiled  Short  Planned
invitation      120       0      120    120      120
reply           120     120        0      0      120
menu            150       0        0    150      150

Plates to make
  navy plate of menus (remake)
  navy plate of suite (remake)

Layout  Paper   Passes      Sheets  Spoilage  Good
menus   rack 1  navy            61        11    50
suite   blank   gold, navy      82        22    60

Plates                         120.00
Press setups                   135.00
Paper                          196.80
Impressions                     74.90
Cost to finish                 526.70
Already in the approved price   66.35
Price of the changes           460.35
