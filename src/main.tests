// These tests run the real main on a simulated machine.
import server/scenarios { CommandResult, run_command, start_command, write_file }
import ./letterpress/orders { Stack }

const demo_order: [u8] = embed "../demo/order.json"
const venue_changes: [u8] = embed "../demo/new-venue.json"
pub const new_venue_report: [u8] = embed "../demo/new-venue.txt"
const color_changes: [u8] = embed "../demo/new-colors.json"
const new_colors_report: [u8] = embed "../demo/new-colors.txt"

// Runs the command on a machine that has just these files.
pub fn run_on_files(files: [(Str, [u8])], arguments: Str) -> CommandResult {
  var ran = CommandResult {}
  scenarios.run(main, autostart: false, () => {
    for (name, contents) in files { write_file(name, contents) }
    ran = run_command(arguments)
  })

  ran
}

pub fn run_on_json(order: [u8], changes: [u8], options: Str = "") -> CommandResult {
  run_on_files([("order", order), ("changes", changes)], "order changes {options}")
}

pub fn run_quote(order: Order, changes: [Change], options: Str = "") -> CommandResult {
  run_on_json(json.encode(order), json.encode(changes), options)
}

// The command succeeds, and prints these lines.
pub fn prints(lines: Str) -> CommandResult { CommandResult { stdout: "{lines}\n" } }

fn with_demo(scene: fn()) {
  scenarios.run(main, autostart: false, () => {
    write_file("order", demo_order)
    write_file("venue", venue_changes)
    write_file("colors", color_changes)
    scene()
  })
}

fn refusal(message: Str) -> CommandResult {
  CommandResult { exit_code: 1, stderr: "second-thoughts: {message}\n" }
}

test "the demo's reports" with scenarios {
  with_demo(() => {
    expect run_command("order venue") == CommandResult { stdout: new_venue_report.utf8_lossy() }
    expect run_command("order colors") == CommandResult { stdout: new_colors_report.utf8_lossy() }
  })
}

test "the JSON is the library's quote" with scenarios {
  expected = quote(json.decode<Order>(demo_order), json.decode<List<Change>>(venue_changes))
  with_demo(() => {
    expect json.try_decode<Quote>(run_command("order venue --show json").stdout) == expected
  })
}

test "the revised order can be read back, and the same change is then free" with scenarios {
  with_demo(() => {
    write_file("revised", run_command("order venue --show revised").stdout)
    printed = run_command("revised venue").stdout
    expect printed.starts_with("Changes: none\n")
    expect printed.ends_with("approved price  526.70\nPrice of the changes             0.00\n")
  })
}

test "bad input is refused with its reason" with scenarios {
  with_demo(() => {
    write_file("typo", `[{"change": "reword", "phrase": "venu", "text": "The Barn"}]`)
    expect run_command("order typo") == refusal("change 1: 'venu' isn't in the wording")

    write_file("typo", `[{"change": "recolor", "form": "gold", "to": "red"}]`)
    expect run_command("order typo")
      == refusal(`typo: "[0]": line 1: form isn't allowed here. Did you mean from?`)

    write_file("huge", demo_order.replace("150", "{Int.max_value()}"))
    expect run_command("huge venue")
      == refusal("the order's counts or prices are too large to work with")

    expect run_command("order x")
      == CommandResult { exit_code: 2, stderr: "second-thoughts: \"x\": no such file or folder\n" }
  })
}

test "a stack that has had every pass is reported as only needing to be cut" with scenarios {
  with_demo(() => {
    write_file("printed", demo_order.replace(`["gold"]`, `["gold", "navy"]`))
    write_file("nothing", "[]")
    printed = run_command("printed nothing").stdout
    expect printed.contains("\nmenus   rack 1  cut only      50         0    50\n")
  })
}

test "a quote that couldn't be written exits with 3" with scenarios {
  with_demo(() => {
    command = start_command("order venue", has_piped_output: true)
    command.close_output()
    expect command.wait_for_exit(5s) == 3
  })
}

test "a damaged order is quoted or refused, and never panics" (position: u16, new_byte: u8) {
  var damaged = copy demo_order
  damaged[Int(position) % damaged.size] = new_byte
  order = json.decode_strict<Order>(damaged) catch _ { return }
  quoted = quote(order, json.decode<List<Change>>(color_changes)) catch _ { return }
  expect report.describe(quoted).contains("Price of the changes")
}

fn expect_report(order: [u8], changes: [Text], expected: Str) {
  with_demo(() => {
    write_file("order", order)
    write_file("changes", "[" + changes.join(", ") + "]")
    expect run_command("order changes") == CommandResult { stdout: "{expected}\n" }
  })
}

fn add_table_card(ink: Str) -> Text {
  `{"change": "add", "card": "table card", "ordered": 15, "wording": {"welcome": "Welcome"},`
    + `"lines": [{"phrase": "welcome", "ink": `
    + json.quote(ink)
    + `}], "layout": "menus", "copies": 1}`
}

test "a new card can't be recounted in the same submission" with scenarios {
  with_demo(() => {
    recount = `{"change": "recount", "card": "table card", "ordered": 20}`
    write_file("changes", "[" + add_table_card("navy") + ", {recount}]")
    expect run_command("order changes")
      == refusal("change 2: the approved order has no card 'table card'")
  })
}

test "a number or a price that an order couldn't hold is refused" with scenarios {
  with_demo(() => {
    add = add_table_card("navy")
    priced = add.replace(`"menus"`, `"tables", "plate_price": 40, "sheet_price": 1.5`)
    for (change, reason) in [
      (add.replace("15", "-1"), "ordered"),
      (add.replace("15", "1.5"), "ordered"),
      (add.replace("15", "{Int.max_value()}"), "too large"),
      (add.replace(`"copies": 1`, `"copies": 0`), "copies"),
      (priced.replace("40", "-40"), "plate_price"),
      (priced.replace("1.5", "1.505"), "sheet_price"),
      (`{"change": "recount", "card": "menu", "ordered": -1}`, "ordered"),
    ] {
      write_file("changes", "[{change}]")
      ran = run_command("order changes")
      expect ran.exit_code == 1 and ran.stdout == "" and ran.stderr.contains(reason)
    }
  })
}

// Adds a handling fee to an order's JSON, as it would be typed.
fn with_fee(order: [u8], fee: Str) -> List<u8> {
  order.replace(`"press"`, "\"handling_fee\": {fee}, \"press\"")
}

test "a handling fee is refused as any other price is" with scenarios {
  with_demo(() => {
    for bad in ["-25", "25.005", `"free"`, "null", "1e30"] {
      write_file("bad", demo_order.replace("45.00", bad))
      expected = run_command("bad venue").stderr.replace("press.setup_price", "handling_fee")
      write_file("bad", with_fee(demo_order, bad))
      expect run_command("bad venue") == CommandResult { exit_code: 1, stderr: expected }
      expect expected.contains("handling_fee")
    }
  })
}

test "the revised order keeps the handling fee, which is 0 if it's left out" with scenarios {
  with_demo(() => {
    write_file("fee", with_fee(demo_order, each("37.5", `"37.50"`)))
    expect json.decode<Order>(run_command("fee venue --show revised").stdout).handling_fee == 37.5
    expect json.decode<Order>(run_command("order venue --show revised").stdout).handling_fee == 0
  })
}

test "the handling fee has a row just above the price, which includes it" with scenarios {
  rows = "Handling fee                    25.00\nPrice of the changes           485.35"
  stdout = new_venue_report.utf8_lossy().replace("Price of the changes           460.35", rows)
  with_demo(() => {
    write_file("fee", with_fee(demo_order, "25"))
    expect run_command("fee venue") == CommandResult { stdout }
  })
}

test "the JSON gives the handling fee that is charged, even if that's 0" with scenarios {
  with_demo(() => {
    write_file("fee", with_fee(demo_order, "25"))
    write_file("nothing", "[]")
    for (files, price, fee) in [
      ("fee venue", "485.35", "25.00"),
      ("fee nothing", "0.00", "0.00"),
      ("order venue", "460.35", "0.00"),
    ] {
      printed = run_command("{files} --show json").stdout
      expect printed.starts_with("\{\n  \"price\": {price},\n  \"handling_fee\": {fee},\n")
    }
  })
}

test "three changes that are sent together pay one handling fee" with scenarios {
  changes: List<Text> = [
    `{"change": "reword", "phrase": "dinner", "text": "Lamb, greens, plum tart"}`,
    `{"change": "recount", "card": "invitation", "ordered": 140}`,
    `{"change": "add", "card": "thanks", "ordered": 80, "wording": {"thanks": "Thank you"},`
      + `"lines": [{"phrase": "thanks", "ink": "navy"}],`
      + `"layout": "notes", "copies": 4, "plate_price": 40, "sheet_price": 1.5}`,
  ]
  expected = """
    Changes
      menu, dinner: "Trout, new potatoes, lemon tart" in navy -> "Lamb, greens, plum tart" in navy
        spoils the navy plate of menus
      thanks, thanks: nothing -> "Thank you" in navy
      invitation: 120 -> 140 ordered
      thanks: 0 -> 80 ordered

    Card        Ordered  Usable  Spoiled  Short  Planned
    invitation      140     120        0     20       20
    reply           120     120        0      0       20
    menu            150       0        0    150      150
    thanks           80       0        0     80       80

    Plates to make
      navy plate of menus (remake)
      navy plate of notes (new)

    Layout  Paper   Passes      Sheets  Spoilage  Good
    menus   rack 1  navy            61        11    50
    suite   blank   gold, navy      28        18    10
    notes   blank   navy            29         9    20

    Plates                          95.00
    Press setups                   180.00
    Paper                          110.70
    Impressions                     47.95
    Cost to finish                 433.65
    Already in the approved price   66.35
    Handling fee                    37.50
    Price of the changes           404.80
    """
  expect_report(with_fee(demo_order, "37.5"), changes, expected)
}

// Nothing has been made yet, and the approved run yields three extra cards.
fn one_card_order(fee: Str) -> List<u8> {
  order = `{"wording": {"names": "Ana & Lee", "venue": "The Old Mill"},`
    + `"cards": {"invitation": {"ordered": 97,`
    + `"lines": [{"phrase": "names", "ink": "navy"}, {"phrase": "venue", "ink": "navy"}]}},`
    + `"layouts": {"suite": {"cards": {"invitation": 4}, "plate_price": 60, "sheet_price": 2}},`
    + `"press": {"setup_price": 40, "impression_price": 0.5,`
    + `"spoilage": {"setup_sheets": 5, "percent": 0}}}`
  with_fee(order, fee)
}

test "a rewording before any plate is made costs the handling fee" with scenarios {
  changes: List<Text> = [`{"change": "reword", "phrase": "venue", "text": "Harbor House"}`]
  expected = """
    Changes
      invitation, venue: "The Old Mill" in navy -> "Harbor House" in navy

    Card        Ordered  Usable  Spoiled  Short  Planned
    invitation       97       0        0     97      100

    Plates to make
      navy plate of suite (new)

    Layout  Paper  Passes  Sheets  Spoilage  Good
    suite   blank  navy        30         5    25

    Plates                          60.00
    Press setups                    40.00
    Paper                           60.00
    Impressions                     15.00
    Cost to finish                 175.00
    Already in the approved price  175.00
    Handling fee                    25.00
    Price of the changes            25.00
    """
  expect_report(one_card_order("25"), changes, expected)
}

test "extra cards that the approved run yields cost the handling fee" with scenarios {
  changes: List<Text> = [`{"change": "recount", "card": "invitation", "ordered": 100}`]
  expected = """
    Changes
      invitation: 97 -> 100 ordered

    Card        Ordered  Usable  Spoiled  Short  Planned
    invitation      100       0        0    100      100

    Plates to make
      navy plate of suite (new)

    Layout  Paper  Passes  Sheets  Spoilage  Good
    suite   blank  navy        30         5    25

    Plates                          60.00
    Press setups                    40.00
    Paper                           60.00
    Impressions                     15.00
    Cost to finish                 175.00
    Already in the approved price  175.00
    Handling fee                    25.00
    Price of the changes            25.00
    """
  expect_report(one_card_order("25"), changes, expected)
}

test "fewer cards in a new color save work, and still cost the handling fee" with scenarios {
  changes: List<Text> = [
    `{"change": "recount", "card": "invitation", "ordered": 40}`,
    `{"change": "recolor", "from": "navy", "to": "sage"}`,
  ]
  expected = """
    Changes
      invitation, names: "Ana & Lee" in navy -> "Ana & Lee" in sage
      invitation, venue: "The Old Mill" in navy -> "The Old Mill" in sage
      invitation: 97 -> 40 ordered

    Card        Ordered  Usable  Spoiled  Short  Planned
    invitation       40       0        0     40       40

    Plates to make
      sage plate of suite (new)

    Layout  Paper  Passes  Sheets  Spoilage  Good
    suite   blank  sage        15         5    10

    Plates                          60.00
    Press setups                    40.00
    Paper                           30.00
    Impressions                      7.50
    Cost to finish                 137.50
    Already in the approved price  175.00
    Handling fee                    25.00
    Price of the changes            25.00
    """
  expect_report(one_card_order("25"), changes, expected)
}

test "a handling fee of 0 has no row" with scenarios {
  work = `"work": {"plates": [{"layout": "suite", "ink": "navy"}]}, "press"`
  changes: List<Text> = [`{"change": "reword", "phrase": "venue", "text": "Harbor House"}`]
  expected = """
    Changes
      invitation, venue: "The Old Mill" in navy -> "Harbor House" in navy
        spoils the navy plate of suite

    Card        Ordered  Usable  Spoiled  Short  Planned
    invitation       97       0        0     97      100

    Plates to make
      navy plate of suite (remake)

    Layout  Paper  Passes  Sheets  Spoilage  Good
    suite   blank  navy        30         5    25

    Plates                          60.00
    Press setups                    40.00
    Paper                           60.00
    Impressions                     15.00
    Cost to finish                 175.00
    Already in the approved price  115.00
    Price of the changes            60.00
    """
  expect_report(one_card_order("0").replace(`"press"`, work), changes, expected)
}

test "an ink's name with a space left out is refused as a second spelling" with scenarios {
  expected = refusal("'PMS 871' and 'PMS871' are one ink, so spell them alike")
  with_demo(() => {
    write_file("order", demo_order.replace("gold", "PMS 871"))
    write_file("recolor", `[{"change": "recolor", "from": "PMS 871", "to": "PMS871"}]`)
    expect run_command("order recolor") == expected

    write_file("both", demo_order.replace("gold", "PMS 871").replace("navy", "PMS871"))
    expect run_command("both venue") == expected
  })
}

const three_layouts_order =
  `{"wording": {"invitation": "Invitation", "reply": "Reply", "menu": "Menu"},`
    + `"cards": {`
    + `"invitation": {"ordered": 150, "lines": [{"phrase": "invitation", "ink": "navy"}]},`
    + `"reply": {"ordered": 60, "lines": [{"phrase": "reply", "ink": "gold"}]},`
    + `"menu": {"ordered": 40, "lines": [{"phrase": "menu", "ink": "navy"}]}},`
    + `"layouts": {`
    + `"A": {"cards": {"menu": 2, "invitation": 1, "reply": 4}, "plate_price": 60, "sheet_price": 2},`
    + `"B": {"cards": {"invitation": 1, "reply": 3, "menu": 3}, "plate_price": 60, "sheet_price": 3},`
    + `"C": {"cards": {"reply": 1, "invitation": 4}, "plate_price": 40, "sheet_price": 1}},`
    + `"press": {"setup_price": 10, "impression_price": 1,`
    + `"spoilage": {"setup_sheets": 0, "percent": 0}},`
    + `"work": {"plates": [{"layout": "A", "ink": "gold"}, {"layout": "A", "ink": "navy"},`
    + `{"layout": "B", "ink": "gold"}, {"layout": "B", "ink": "navy"},`
    + `{"layout": "C", "ink": "gold"}, {"layout": "C", "ink": "navy"}],`
    + `"stacks": {"s0": {"layout": "B", "sheets": 20, "printed": ["gold"]},`
    + `"s1": {"layout": "A", "sheets": 40, "printed": ["gold", "navy"]}}}}`

test "extra cards that both plans yield are free beside another raised number" with scenarios {
  changes: List<Text> = [
    `{"change": "recolor", "to": "red", "phrase": "menu"}`,
    `{"change": "recount", "card": "menu", "ordered": 76}`,
    `{"change": "recount", "card": "reply", "ordered": 152}`,
  ]
  expected = """
    Changes
      menu, menu: "Menu" in navy -> "Menu" in red
        spoils the navy plate of A
        spoils the navy plate of B
        spoils the navy pass on s1
      reply: 60 -> 152 ordered
      menu: 40 -> 76 ordered

    Card        Ordered  Usable  Spoiled  Short  Planned
    invitation      150       0        0    150      150
    reply           152       0        0    152      212
    menu             76       0        0     76       78

    Plates to make
      red plate of B (new)

    Layout  Paper  Passes    Sheets  Spoilage  Good
    A       s1     cut only      38         0    38
    B       s0     red           20         0    20
    B       blank  red            6         0     6
    C       blank  navy          28         0    28

    Plates                          60.00
    Press setups                    20.00
    Paper                           46.00
    Impressions                     54.00
    Cost to finish                 180.00
    Already in the approved price   66.00
    Price of the changes           114.00
    """
  expect_report(three_layouts_order, changes, expected)
}

test "more cards that are correct on two stacks only need cutting" with scenarios {
  var order = json.decode<Order>(demo_order)
  for edit line in order.cards["invitation"].lines { line.ink = "gold" }
  order.work.finished["menu"] = 150
  order.work.stacks = Map.of_pairs([
    ("rack 1", Stack { layout: "suite", sheets: 30, printed: ["gold"] }),
    ("rack 2", Stack { layout: "suite", sheets: 30, printed: ["navy"] }),
  ])
  changes: List<Text> = [
    `{"change": "recount", "card": "invitation", "ordered": 140}`,
    `{"change": "recount", "card": "reply", "ordered": 140}`,
  ]
  expected = """
    Changes
      invitation: 120 -> 140 ordered
      reply: 120 -> 140 ordered

    Card        Ordered  Usable  Spoiled  Short  Planned
    invitation      140     120        0     20       20
    reply           140     120        0     20       20
    menu            150     150        0      0        0

    Plates to make: none

    Layout  Paper   Passes    Sheets  Spoilage  Good
    suite   rack 1  cut only      10         0    10
    suite   rack 2  cut only      10         0    10

    Plates                         0.00
    Press setups                   0.00
    Paper                          0.00
    Impressions                    0.00
    Cost to finish                 0.00
    Already in the approved price  0.00
    Price of the changes           0.00
    """
  expect_report(json.encode(order), changes, expected)
}

const two_racks_order =
  `{"wording": {"names": "Zoe & Sam", "rsvp": "Kindly reply", "dinner": "Trout"},`
    + `"cards": {"invitation": {"ordered": 60, "lines": [{"phrase": "names", "ink": "gold"}]},`
    + `"reply": {"ordered": 150, "lines": [{"phrase": "rsvp", "ink": "navy"}]},`
    + `"menu": {"ordered": 60, "lines": [{"phrase": "dinner", "ink": "gold"}]}},`
    + `"layouts": {"suite": {"cards": {"invitation": 4, "reply": 1, "menu": 2},`
    + `"plate_price": 65, "sheet_price": 3},`
    + `"extras": {"cards": {"invitation": 1, "reply": 3, "menu": 1},`
    + `"plate_price": 55, "sheet_price": 1}},`
    + `"press": {"setup_price": 30, "impression_price": 0.35,`
    + `"spoilage": {"setup_sheets": 8, "percent": 4}},`
    + `"work": {"plates": [{"layout": "suite", "ink": "gold"},`
    + `{"layout": "extras", "ink": "gold"}, {"layout": "extras", "ink": "navy"}],`
    + `"stacks": {"rack 1": {"layout": "suite", "sheets": 95, "printed": ["gold"]},`
    + `"rack 2": {"layout": "extras", "sheets": 52, "printed": ["navy"]}}}}`

test "the approved plan prints nothing if cutting its stacks will do" with scenarios {
  expected = """
    Changes: none

    Card        Ordered  Usable  Spoiled  Short  Planned
    invitation       60       0        0     60      120
    reply           150       0        0    150      150
    menu             60       0        0     60       60

    Plates to make: none

    Layout  Paper   Passes    Sheets  Spoilage  Good
    suite   rack 1  cut only      30         0    30
    extras  rack 2  cut only      50         0    50

    Plates                         0.00
    Press setups                   0.00
    Paper                          0.00
    Impressions                    0.00
    Cost to finish                 0.00
    Already in the approved price  0.00
    Price of the changes           0.00
    """
  expect_report(two_racks_order, [], expected)
}
