// Writes a quote for a person to read.
import json
import printf
import unicode { Align, format_table }
import ./letterpress/amounts { Price }
import ./letterpress/orders { Plate }
import ./letterpress/quotes { Quote }
import ./letterpress/runs { Paper }
import ./letterpress/spelling { prints_nothing }
import ./letterpress/tracing { Alteration, Print }

pub fn describe(quote: Quote) -> Text {
  sections: List<Text> = [
    list("Changes", quote.alterations.flat_map(alteration_lines) + number_lines(quote)),
    card_table(quote),
    list("Plates to make", plate_lines(quote)),
    run_table(quote),
    price_table(quote),
  ]
  sections.join("\n")
}

fn list(heading: Str, lines: [Text]) -> Text {
  if lines.is_empty() { return "{heading}: none\n" }
  "{heading}\n" + lines.map(line => "  {printf.replace_control_chars(line)}\n").join("")
}

fn alteration_lines(found: Alteration) -> List<Text> {
  var lines: List<Text> = [
    "{found.card}, {found.phrase}: {print_name(found.was)} -> {print_name(found.now)}",
  ]
  for plate in found.reinked_plates { lines.push("  keeps the {plate_name(plate)}") }
  for plate in found.spoiled_plates { lines.push("  spoils the {plate_name(plate)}") }
  for pass in found.spoiled_passes { lines.push("  spoils the {pass.ink} pass on {pass.stack}") }
  lines
}

fn number_lines(quote: Quote) -> List<Text> {
  quote.cards.filter_map((name, card) => {
    if card.ordered == card.approved { return none }
    "{name}: {card.approved} -> {card.ordered} ordered"
  })
}

fn print_name(print: Print) -> Text {
  if prints_nothing(print.text) { "nothing" } else { "{quote_text(print.text)} in {print.ink}" }
}

// Returns a JSON string that shows every invisible character, since one may be all that changed.
fn quote_text(text: Str) -> Text { json.quote(text).chars.map(char => show_char(char)).join("") }

fn show_char(char: Char) -> Text {
  if not unicode.is_default_ignorable(char) { return "{char}" }
  "{char}".to_utf16().map(unit => "\\u{unit.hex(4)}").join("")
}

fn plate_name(plate: Plate) -> Text { "{plate.ink} plate of {plate.layout}" }

fn card_table(quote: Quote) -> Text {
  var rows: List<List<Text>> = [["Card", "Ordered", "Usable", "Spoiled", "Short", "Planned"]]
  for name, card in quote.cards {
    rows.push([
      name,
      "{card.ordered}",
      "{card.usable}",
      "{card.spoiled}",
      "{card.shortfall}",
      "{card.planned}",
    ])
  }

  format_table(rows, [:left, :right, :right, :right, :right, :right])
}

fn plate_lines(quote: Quote) -> List<Text> {
  quote.plan.plates.map(plate => {
    plate_name(plate) + if quote.remade_plates.has(plate) { " (remake)" } else { " (new)" }
  })
}

fn run_table(quote: Quote) -> Text {
  if quote.plan.runs.is_empty() { return list("Sheets to print", []) }

  var rows: List<List<Text>> = [["Layout", "Paper", "Passes", "Sheets", "Spoilage", "Good"]]
  for run in quote.plan.runs {
    good = quote.revised.press.spoilage.good_sheets(run.sheets, run.inks.size)
    rows.push([
      run.paper.layout(quote.revised),
      paper_name(run.paper),
      if run.inks.is_empty() { "cut only" } else { run.inks.join(", ") },
      "{run.sheets}",
      "{run.sheets - good}",
      "{good}",
    ])
  }

  format_table(rows, [:left, :left, :left, :right, :right, :right])
}

fn paper_name(paper: Paper) -> Text {
  match paper {
    :blank(_) => "blank"
    :stack(name) => name
  }
}

fn price_table(quote: Quote) -> Text {
  cost = quote.plan.cost
  var rows: List<List<Text>> = [
    price_row("Plates", cost.plates),
    price_row("Press setups", cost.setups),
    price_row("Paper", cost.paper),
    price_row("Impressions", cost.impressions),
    price_row("Cost to finish", cost.total),
    price_row("Already in the approved price", quote.already_covered),
  ]
  if quote.handling_fee > 0 { rows.push(price_row("Handling fee", quote.handling_fee)) }
  rows.push(price_row("Price of the changes", quote.price))
  format_table(rows, [:left, :right])
}

fn price_row(label: Str, price: Price) -> List<Text> { [label, price.text().with_commas()] }
