// How the command reads and reports the handling fee.
import json
import server/scenarios { CommandResult }
import ../letterpress/amounts { Price }
import ../letterpress/changes { Change }
import ../letterpress/orders { Order }
import ../letterpress/samples {
  card_of, demo, demo_json, layout_of, new_venue, plate_of, press_of, readme_thanks, recolor_ink,
  recount, reword, with_fee,
}
import ../main { new_venue_report, prints, run_on_json, run_quote, with_json_field }

// Runs the command for a new venue, on the demo with one field set to what a person typed.
fn run_with_typed(path: [Str], typed: Str, options: Str = "") -> CommandResult {
  run_on_json(
    with_json_field(json.encode(demo()), path, typed),
    json.encode([new_venue()]),
    options,
  )
}

test "a handling fee is refused as any other price is" with scenarios {
  for bad in ["-25", "25.005", `"free"`, "null", "1e30"] {
    of_setup = run_with_typed(["press", "setup_price"], bad).stderr
    stderr = of_setup.replace("press.setup_price", "handling_fee")
    expect run_with_typed(["handling_fee"], bad) == CommandResult { exit_code: 1, stderr }
    expect stderr.contains("handling_fee")
  }
}

test "the revised order keeps the handling fee, which is 0 if it's left out" with scenarios {
  kept = run_with_typed(["handling_fee"], each("37.5", `"37.50"`), "--show revised")
  expect json.decode<Order>(kept.stdout).handling_fee == 37.5

  left_out = run_on_json(demo_json, json.encode([new_venue()]), "--show revised")
  expect json.decode<Order>(left_out.stdout).handling_fee == 0
}

test "the handling fee has a row just above the price, which includes it" with scenarios {
  rows = "Handling fee                    25.00\nPrice of the changes           485.35"
  stdout = new_venue_report.utf8_lossy().replace("Price of the changes           460.35", rows)
  expect run_quote(with_fee(demo(), 25), [new_venue()]) == CommandResult { stdout }
}

fn expect_json_prices(order: Order, changes: [Change], price: Str, fee: Str) {
  printed = run_quote(order, changes, "--show json").stdout
  expect printed.starts_with("\{\n  \"price\": {price},\n  \"handling_fee\": {fee},\n")
}

test "the JSON gives the handling fee that is charged, even if that's 0" with scenarios {
  expect_json_prices(with_fee(demo(), 25), [new_venue()], price: "485.35", fee: "25.00")
  expect_json_prices(with_fee(demo(), 25), [], price: "0.00", fee: "0.00")
  expect_json_prices(demo(), [new_venue()], price: "460.35", fee: "0.00")
}

test "three changes that are sent together pay one handling fee" with scenarios {
  changes = [
    reword("dinner", "Lamb, greens, plum tart"),
    recount("invitation", 140),
    :add(readme_thanks()),
  ]
  expected = """
    Changes
      menu, dinner: "Trout, new potatoes, lemon tart" in navy -> "Lamb, greens, plum tart" in navy
        spoils the navy plate of menus
      thanks, thanks: nothing -> "Thank you" in navy
      invitation: 120 -> 140 ordered
      thanks: 0 -> 80 ordered

    Card        Ordered  Usable  Spoiled  Short  Planned
    invitation      140     120        0     20       20
    reply           120     120        0      0       20
    menu            150       0        0    150      150
    thanks           80       0        0     80       80

    Plates to make
      navy plate of menus (remake)
      navy plate of notes (new)

    Layout  Paper   Passes      Sheets  Spoilage  Good
    menus   rack 1  navy            61        11    50
    suite   blank   gold, navy      28        18    10
    notes   blank   navy            29         9    20

    Plates                          95.00
    Press setups                   180.00
    Paper                          110.70
    Impressions                     47.95
    Cost to finish                 433.65
    Already in the approved price   66.35
    Handling fee                    37.50
    Price of the changes           404.80
    """
  expect run_quote(with_fee(demo(), 37.5), changes) == prints(expected)
}

test "only ordering fewer pays no handling fee, and has no row for it" with scenarios {
  expected = """
    Changes
      menu: 150 -> 90 ordered

    Card        Ordered  Usable  Spoiled  Short  Planned
    invitation      120     120        0      0        0
    reply           120     120        0      0        0
    menu             90       0        0     90       90

    Plates to make: none

    Layout  Paper   Passes  Sheets  Spoilage  Good
    menus   rack 1  navy        40        10    30

    Plates                          0.00
    Press setups                   45.00
    Paper                           0.00
    Impressions                    14.00
    Cost to finish                 59.00
    Already in the approved price  66.35
    Price of the changes            0.00
    """
  expect run_quote(with_fee(demo(), 25), [recount("menu", 90)]) == prints(expected)
}

// Nothing has been made yet, and the approved run yields three extra cards.
fn one_card_order(handling_fee: Price) -> Order {
  Order {
    wording: Map.of_pairs([("names", "Ana & Lee"), ("venue", "The Old Mill")]),
    cards: Map.of_pairs([("invitation", card_of(97, [("names", "navy"), ("venue", "navy")]))]),
    layouts: Map.of_pairs([("suite", layout_of([("invitation", 4)], 60, 2))]),
    press: press_of(setup_price: 40, impression_price: 0.5, setup_sheets: 5, percent: 0),
    handling_fee,
  }
}

test "a rewording before any plate is made costs the handling fee" with scenarios {
  expected = """
    Changes
      invitation, venue: "The Old Mill" in navy -> "Harbor House" in navy

    Card        Ordered  Usable  Spoiled  Short  Planned
    invitation       97       0        0     97      100

    Plates to make
      navy plate of suite (new)

    Layout  Paper  Passes  Sheets  Spoilage  Good
    suite   blank  navy        30         5    25

    Plates                          60.00
    Press setups                    40.00
    Paper                           60.00
    Impressions                     15.00
    Cost to finish                 175.00
    Already in the approved price  175.00
    Handling fee                    25.00
    Price of the changes            25.00
    """
  expect run_quote(one_card_order(handling_fee: 25), [new_venue()]) == prints(expected)
}

test "extra cards that the approved run yields cost the handling fee" with scenarios {
  expected = """
    Changes
      invitation: 97 -> 100 ordered

    Card        Ordered  Usable  Spoiled  Short  Planned
    invitation      100       0        0    100      100

    Plates to make
      navy plate of suite (new)

    Layout  Paper  Passes  Sheets  Spoilage  Good
    suite   blank  navy        30         5    25

    Plates                          60.00
    Press setups                    40.00
    Paper                           60.00
    Impressions                     15.00
    Cost to finish                 175.00
    Already in the approved price  175.00
    Handling fee                    25.00
    Price of the changes            25.00
    """
  expect run_quote(one_card_order(handling_fee: 25), [recount("invitation", 100)])
    == prints(expected)
}

test "fewer cards in a new color save work, and still cost the handling fee" with scenarios {
  changes = [recount("invitation", 40), recolor_ink("navy", "sage")]
  expected = """
    Changes
      invitation, names: "Ana & Lee" in navy -> "Ana & Lee" in sage
      invitation, venue: "The Old Mill" in navy -> "The Old Mill" in sage
      invitation: 97 -> 40 ordered

    Card        Ordered  Usable  Spoiled  Short  Planned
    invitation       40       0        0     40       40

    Plates to make
      sage plate of suite (new)

    Layout  Paper  Passes  Sheets  Spoilage  Good
    suite   blank  sage        15         5    10

    Plates                          60.00
    Press setups                    40.00
    Paper                           30.00
    Impressions                      7.50
    Cost to finish                 137.50
    Already in the approved price  175.00
    Handling fee                    25.00
    Price of the changes            25.00
    """
  expect run_quote(one_card_order(handling_fee: 25), changes) == prints(expected)
}

test "a handling fee of 0 has no row" with scenarios {
  var order = one_card_order(handling_fee: 0)
  order.work.plates = [plate_of("suite", "navy")]
  expected = """
    Changes
      invitation, venue: "The Old Mill" in navy -> "Harbor House" in navy
        spoils the navy plate of suite

    Card        Ordered  Usable  Spoiled  Short  Planned
    invitation       97       0        0     97      100

    Plates to make
      navy plate of suite (remake)

    Layout  Paper  Passes  Sheets  Spoilage  Good
    suite   blank  navy        30         5    25

    Plates                          60.00
    Press setups                    40.00
    Paper                           60.00
    Impressions                     15.00
    Cost to finish                 175.00
    Already in the approved price  115.00
    Price of the changes            60.00
    """
  expect run_quote(order, [new_venue()]) == prints(expected)
}
