// What `--show json` and `--show revised` print.
import json
import server/scenarios { CommandResult }
import ../letterpress/orders { Order, Stack, Work }
import ../letterpress/quotes { Quote, quote }
import ../letterpress/samples { card_of, demo, layout_of, new_venue, plate_of, press_of, reword }
import ../main { prints, run_on_json, run_quote }

const quote_json: [u8] = embed "golden/quote.json"
const revised_json: [u8] = embed "golden/revised.json"

// Some of both cards are finished, and the rest only need cutting.
fn printed_suite() -> Order {
  Order {
    wording: Map.of_pairs([("names", "Ana & Lee"), ("rsvp", "Kindly reply")]),
    cards: Map.of_pairs([
      ("invitation", card_of(100, [("names", "navy")])),
      ("reply", card_of(100, [("rsvp", "navy")])),
    ]),
    layouts: Map.of_pairs([("suite", layout_of([("invitation", 2), ("reply", 2)], 60, 2))]),
    press: press_of(setup_price: 40, impression_price: 0.5, setup_sheets: 5, percent: 0),
    work: Work {
      plates: [plate_of("suite", "navy")],
      stacks: Map.of_pairs([("rack", Stack { layout: "suite", sheets: 30, printed: ["navy"] })]),
      finished: Map.of_pairs([("invitation", 40), ("reply", 40)]),
    },
    handling_fee: 25,
  }
}

test "the JSON has the whole quote" with scenarios {
  expect run_quote(printed_suite(), [reword("names", "Anna & Lee")], "--show json")
    == CommandResult { stdout: quote_json.utf8_lossy() }
}

test "the revised order records the plate and the cards that were spoiled" with scenarios {
  expect run_quote(printed_suite(), [reword("names", "Anna & Lee")], "--show revised")
    == CommandResult { stdout: revised_json.utf8_lossy() }
}

test "a second round pays the fee again, but not for the plate or the sheets" with scenarios {
  expected = """
    Changes
      reply, rsvp: "Kindly reply" in navy -> "Please reply" in navy
        spoils the navy pass on rack

    Card        Ordered  Usable  Spoiled  Short  Planned
    invitation      100       0        0    100      100
    reply           100       0       40    100      100

    Plates to make
      navy plate of suite (remake)

    Layout  Paper  Passes  Sheets  Spoilage  Good
    suite   blank  navy        55         5    50

    Plates                          60.00
    Press setups                    40.00
    Paper                          110.00
    Impressions                     27.50
    Cost to finish                 237.50
    Already in the approved price  237.50
    Handling fee                    25.00
    Price of the changes            25.00
    """
  expect run_on_json(revised_json, json.encode([reword("rsvp", "Please reply")]))
    == prints(expected)
}

test "the JSON is the library's quote" with scenarios {
  printed = run_quote(demo(), [new_venue()], "--show json").stdout
  expect json.try_decode<Quote>(printed) == quote(demo(), [new_venue()])
}

test "the revised order can be read back, and the same change is then free" with scenarios {
  revised = run_quote(demo(), [new_venue()], "--show revised").stdout
  printed = run_on_json(revised, json.encode([new_venue()])).stdout
  expect printed.starts_with("Changes: none\n")
  expect printed.ends_with("approved price  526.70\nPrice of the changes             0.00\n")
}
