// Runs the real main on a simulated machine. The cases in cases/ use these helpers, by topic, and
// make their orders and changes with those in letterpress/samples.tests.
import server/scenarios { CommandResult, run_command, start_command, write_file }
import ./letterpress/samples { demo_json }

const new_venue_json: [u8] = embed "../demo/new-venue.json"
pub const new_venue_report: [u8] = embed "../demo/new-venue.txt"
const new_colors_json: [u8] = embed "../demo/new-colors.json"
const new_colors_report: [u8] = embed "../demo/new-colors.txt"

// Runs the command on a machine that has just these files.
pub fn run_on_files(files: [(Str, [u8])], arguments: Str) -> CommandResult {
  var ran = CommandResult {}
  scenarios.run(main, autostart: false, () => {
    for (name, contents) in files { write_file(name, contents) }
    ran = run_command(arguments)
  })

  ran
}

pub fn run_on_json(order: [u8], changes: [u8], options: Str = "") -> CommandResult {
  run_on_files([("order", order), ("changes", changes)], "order changes {options}")
}

pub fn run_quote(order: Order, changes: [Change], options: Str = "") -> CommandResult {
  run_on_json(json.encode(order), json.encode(changes), options)
}

// Sets a field of a JSON object to what a person typed, even if its type couldn't hold it.
pub fn with_json_field(object: Str, path: [Str], typed: Str) -> Text {
  var tree = json.Tree.read_json(object) else panic("it's JSON")
  expect tree.put_at(path, json.Tree.read_json(typed) else panic("it's JSON"))
  tree.json()
}

// The command succeeds, and prints these lines.
pub fn prints(lines: Str) -> CommandResult { CommandResult { stdout: "{lines}\n" } }

test "the demo's reports" with scenarios {
  expect run_on_json(demo_json, new_venue_json)
    == CommandResult { stdout: new_venue_report.utf8_lossy() }
  expect run_on_json(demo_json, new_colors_json)
    == CommandResult { stdout: new_colors_report.utf8_lossy() }
}

test "a quote that couldn't be written exits with 3" with scenarios {
  scenarios.run(main, autostart: false, () => {
    write_file("order", demo_json)
    write_file("changes", new_venue_json)
    command = start_command("order changes", has_piped_output: true)
    command.close_output()
    expect command.wait_for_exit(5s) == 3
  })
}

test "a damaged order is quoted or refused, and never panics" (position: u16, new_byte: u8) {
  var damaged = copy demo_json
  damaged[Int(position) % damaged.size] = new_byte
  order = json.decode_strict<Order>(damaged) catch _ { return }
  quoted = quote(order, json.decode<List<Change>>(new_colors_json)) catch _ { return }
  expect report.describe(quoted).contains("Price of the changes")
}
