// What the command reports for new cards.
import server/scenarios
import ../letterpress/changes { Add, Change }
import ../letterpress/orders { Line }
import ../letterpress/samples { demo, readme_thanks, reword, table_cards }
import ../main { prints, run_quote }

test "two new cards share a new layout, and a later rewording reaches them" with scenarios {
  favor_tags = Add {
    card: "favor tag",
    ordered: 100,
    lines: [Line { phrase: "thanks", ink: "navy" }, Line { phrase: "dinner", ink: "navy" }],
    layout: "notes",
    copies: 6,
  }

  changes = [Change.add(readme_thanks()), :add(favor_tags), reword("dinner", "Lamb")]
  expected = """
    Changes
      menu, dinner: "Trout, new potatoes, lemon tart" in navy -> "Lamb" in navy
        spoils the navy plate of menus
      thanks, thanks: nothing -> "Thank you" in navy
      favor tag, thanks: nothing -> "Thank you" in navy
      favor tag, dinner: nothing -> "Lamb" in navy
      thanks: 0 -> 80 ordered
      favor tag: 0 -> 100 ordered

    Card        Ordered  Usable  Spoiled  Short  Planned
    invitation      120     120        0      0        0
    reply           120     120        0      0        0
    menu            150       0        0    150      150
    thanks           80       0        0     80       80
    favor tag       100       0        0    100      120

    Plates to make
      navy plate of menus (remake)
      navy plate of notes (new)

    Layout  Paper   Passes  Sheets  Spoilage  Good
    menus   rack 1  navy        61        11    50
    notes   blank   navy        29         9    20

    Plates                          95.00
    Press setups                    90.00
    Paper                           43.50
    Impressions                     31.50
    Cost to finish                 260.00
    Already in the approved price   66.35
    Price of the changes           193.65
    """
  expect run_quote(demo(), changes) == prints(expected)
}

test "a stack gives a new card whose pass is still to come" with scenarios {
  expected = """
    Changes
      table card, welcome: nothing -> "Welcome" in navy
        spoils the navy plate of menus
      table card: 0 -> 15 ordered

    Card        Ordered  Usable  Spoiled  Short  Planned
    invitation      120     120        0      0        0
    reply           120     120        0      0        0
    menu            150       0        0    150      150
    table card       15       0        0     15       50

    Plates to make
      navy plate of menus (remake)

    Layout  Paper   Passes  Sheets  Spoilage  Good
    menus   rack 1  navy        61        11    50

    Plates                          55.00
    Press setups                    45.00
    Paper                            0.00
    Impressions                     21.35
    Cost to finish                 121.35
    Already in the approved price   66.35
    Price of the changes            55.00
    """
  expect run_quote(demo(), [:add(table_cards("navy"))]) == prints(expected)
}

test "a stack that has had a new card's pass can't give it" with scenarios {
  expected = """
    Changes
      table card, welcome: nothing -> "Welcome" in gold
        spoils the gold plate of menus
        spoils the gold pass on rack 1
      table card: 0 -> 15 ordered

    Card        Ordered  Usable  Spoiled  Short  Planned
    invitation      120     120        0      0        0
    reply           120     120        0      0        0
    menu            150       0        0    150      150
    table card       15       0        0     15       15

    Plates to make
      gold plate of menus (remake)

    Layout  Paper   Passes  Sheets  Spoilage  Good
    menus   rack 1  navy        61        11    50
    menus   blank   gold        24         9    15

    Plates                          55.00
    Press setups                    90.00
    Paper                           45.60
    Impressions                     29.75
    Cost to finish                 220.35
    Already in the approved price   66.35
    Price of the changes           154.00
    """
  expect run_quote(demo(), [:add(table_cards("gold"))]) == prints(expected)
}
