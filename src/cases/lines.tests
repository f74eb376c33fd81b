// What the command reports for new words and colors.
import json
import server/scenarios { CommandResult }
import ../letterpress/changes { Recolor }
import ../letterpress/orders { Order }
import ../letterpress/samples { demo, recolor_ink, reword }
import ../main { new_venue_report, prints, run_quote }

test "two inks that are swapped keep every plate, and spoil every sheet" with scenarios {
  changes = [recolor_ink("gold", "navy"), recolor_ink("navy", "gold")]
  expected = """
    Changes
      invitation, names: "Zoé & Sam" in gold -> "Zoé & Sam" in navy
        keeps the gold plate of suite
      invitation, date: "Saturday, the twelfth of June" in navy -> "Saturday, the twelfth of June" in gold
        keeps the navy plate of suite
      invitation, venue: "The Old Mill" in navy -> "The Old Mill" in gold
        keeps the navy plate of suite
      reply, rsvp: "Kindly reply by the first of May" in navy -> "Kindly reply by the first of May" in gold
        keeps the navy plate of suite
      menu, names: "Zoé & Sam" in gold -> "Zoé & Sam" in navy
        keeps the gold plate of menus
        spoils the gold pass on rack 1
      menu, venue: "The Old Mill" in navy -> "The Old Mill" in gold
        keeps the navy plate of menus
        spoils the gold pass on rack 1
      menu, dinner: "Trout, new potatoes, lemon tart" in navy -> "Trout, new potatoes, lemon tart" in gold
        keeps the navy plate of menus
        spoils the gold pass on rack 1

    Card        Ordered  Usable  Spoiled  Short  Planned
    invitation      120       0      120    120      120
    reply           120       0      120    120      120
    menu            150       0        0    150      150

    Plates to make: none

    Layout  Paper  Passes      Sheets  Spoilage  Good
    suite   blank  navy, gold      82        22    60
    menus   blank  navy, gold      72        22    50

    Plates                           0.00
    Press setups                   180.00
    Paper                          333.60
    Impressions                    100.10
    Cost to finish                 613.70
    Already in the approved price   66.35
    Price of the changes           547.35
    """
  expect run_quote(demo(), changes) == prints(expected)
}

test "a name that is corrected to another form of its kanji is reprinted" with scenarios {
  var order = demo()
  order.wording["names"] = "\u{795e}\u{7530} & Sam"
  expected = """
    Changes
      invitation, names: "\u{795e}\u{7530} & Sam" in gold -> "\u{fa19}\u{7530} & Sam" in gold
        spoils the gold plate of suite
      menu, names: "\u{795e}\u{7530} & Sam" in gold -> "\u{fa19}\u{7530} & Sam" in gold
        spoils the gold plate of menus
        spoils the gold pass on rack 1

    Card        Ordered  Usable  Spoiled  Short  Planned
    invitation      120       0      120    120      120
    reply           120     120        0      0      120
    menu            150       0        0    150      150

    Plates to make
      gold plate of suite (remake)
      gold plate of menus (remake)

    Layout  Paper  Passes      Sheets  Spoilage  Good
    suite   blank  gold, navy      82        22    60
    menus   blank  gold, navy      72        22    50

    Plates                         120.00
    Press setups                   180.00
    Paper                          333.60
    Impressions                    100.10
    Cost to finish                 733.70
    Already in the approved price   66.35
    Price of the changes           667.35
    """
  expect run_quote(order, [reword("names", "\u{fa19}\u{7530} & Sam")]) == prints(expected)
}

// Runs the command on the demo with the venue that it `was`, for a rewording to the one it's `now`.
fn run_rewording(was: Str, now: Str, options: Str = "") -> CommandResult {
  var order = demo()
  order.wording["venue"] = was
  run_quote(order, [reword("venue", now)], options)
}

// The demo's report for a new venue, as it would be with other old and new texts.
fn venue_report(was: Str, now: Str) -> CommandResult {
  stdout = new_venue_report.utf8_lossy().replace("The Old Mill", was).replace("Harbor House", now)
  CommandResult { stdout }
}

test "the revised order keeps a corrected kanji as it was typed" with scenarios {
  (was, now) = each(("\u{795e}", "\u{fa19}"), ("\u{fa19}", "\u{795e}"))
  revised = json.decode<Order>(run_rewording(was, now, "--show revised").stdout)
  expect revised.wording["venue"] == now
}

test "a pasted joiner is a change, and the report shows it" with scenarios {
  expect run_rewording("The Old Mill", "The Old Mill\u{200d}")
    == venue_report("The Old Mill", `The Old Mill\u200d`)
  for output in ["json", "revised"] {
    printed = run_rewording("The Old Mill", "The Old Mill\u{200d}", "--show {output}").stdout
    expect printed.contains("The Old Mill\u{200d}") and not printed.contains(`\u200d`)
  }
}

test "the old and new texts show their invisible characters, and keep their letters"
    with scenarios {
  expect run_rewording("The Old Mill\u{200f}", "Café Har\u{ad}bor 葛\u{e0100}")
    == venue_report(`The Old Mill\u200f`, `Café Har\u00adbor 葛\udb40\udd00`)
}

test "a new line break is a change" with scenarios {
  expect run_rewording("The Old Mill Kyoto", "The Old Mill\rKyoto")
    == venue_report("The Old Mill Kyoto", `The Old Mill\rKyoto`)
}

// README.md gives this limit.
test "three kinds of line break are charged, but shown as U+FFFD" with scenarios {
  line_break = each("\u{85}", "\u{2028}", "\u{2029}")
  expect run_rewording("The Old Mill Kyoto", "The Old Mill{line_break}Kyoto")
    == venue_report("The Old Mill Kyoto", "The Old Mill\u{fffd}Kyoto")
}

test "a name can't send control characters to the terminal" with scenarios {
  ran = run_quote(demo(), [:recolor(Recolor { to: "\u{1b}[2J" })])
  expect ran.exit_code == 0 and not ran.stdout.contains("\u{1b}")
}

const unchanged_demo_report = """
  Changes: none

  Card        Ordered  Usable  Spoiled  Short  Planned
  invitation      120     120        0      0        0
  reply           120     120        0      0        0
  menu            150       0        0    150      150

  Plates to make: none

  Layout  Paper   Passes  Sheets  Spoilage  Good
  menus   rack 1  navy        61        11    50

  Plates                          0.00
  Press setups                   45.00
  Paper                           0.00
  Impressions                    21.35
  Cost to finish                 66.35
  Already in the approved price  66.35
  Price of the changes            0.00
  """

test "a pasted space at the end of a line is no change" with scenarios {
  expect run_rewording("The Old Mill\nKyoto", "The Old Mill\u{3000}\nKyoto")
    == prints(unchanged_demo_report)
}

test "other line endings and a narrow no-break space are no change" with scenarios {
  var order = demo()
  order.wording["names"] = "\u{304c}\u{304f} & Sam"
  order.wording["date"] = "June 12, 4:00 PM"
  order.wording["dinner"] = "Trout\nNew potatoes\nLemon tart\nCoffee"
  changes = [
    reword("date", "June 12, 4:00\u{202f}PM"),
    reword("dinner", "Trout\rNew potatoes\u{2009}\u{2028}Lemon tart\u{b}Coffee"),
    reword("names", "\u{304b}\u{3099}\u{304f} & Sam"),
  ]
  expect run_quote(order, changes) == prints(unchanged_demo_report)
}
