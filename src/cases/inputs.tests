// The other cases give the command JSON that the program itself wrote. These check that it reads
// the same values from JSON as a person types it.
import json
import server/scenarios
import ../letterpress/changes { Add, Change, Recolor }
import ../letterpress/orders { Order }
import ../letterpress/samples {
  approved, demo, readme_thanks, recolor_ink, recolor_line, recolor_phrase, recount, reword,
  table_cards,
}
import ../main { run_on_json, run_quote }

const typed_changes: [u8] = embed "typed/changes.json"
const typed_order: [u8] = embed "typed/order.json"

test "every kind of change is read, with its escapes, and without its optional fields"
    with scenarios {
  changes = [
    reword("venue", "Café\r\n\u{3000}\u{fa19}\u{200d} 葛\u{e0100}"),
    recolor_ink("gold", "copper"),
    recolor_line("menu", "venue", "copper"),
    recolor_phrase("rsvp", "red"),
    :recolor(Recolor { to: "navy" }),
    recount("invitation", 140),
    :add(readme_thanks()),
    :add(table_cards("navy")),
    :add(Add { card: "backing", ordered: 10, lines: [], layout: "notes", copies: 6 }),
  ]
  expect json.decode_strict<List<Change>>(typed_changes) == changes
  expect run_on_json(json.encode(demo()), typed_changes) == run_quote(demo(), changes)
}

test "an order is read without its work or its fee" with scenarios {
  expect json.decode_strict<Order>(typed_order) == approved()
  expect run_on_json(typed_order, "[]") == run_quote(approved(), [])
}
