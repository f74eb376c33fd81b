// The input that the command refuses, and what it says.
import json
import server/scenarios { CommandResult }
import ../letterpress/samples { demo }
import ../main { run_on_files, run_on_json }

fn refusal(message: Str) -> CommandResult {
  CommandResult { exit_code: 1, stderr: "second-thoughts: {message}\n" }
}

test "a misspelled field is refused, and not taken for one that was left out" with scenarios {
  expect run_on_json(json.encode(demo()), `[{"change": "recolor", "form": "gold", "to": "copper"}]`)
    == refusal(`changes: "[0]": line 1: form isn't allowed here. Did you mean from?`)
}

test "a missing file is named, and exits with 2" with scenarios {
  stderr = "second-thoughts: \"changes.json\": no such file or folder\n"
  expect run_on_files([("order.json", json.encode(demo()))], "order.json changes.json")
    == CommandResult { exit_code: 2, stderr }
}
