import ./samples {
  approved, card_of, layout_of, new_venue, recolor_ink, recolor_line, recount, reword, thanks_alone,
  thanks_on,
}
import ./validation { OrderError }

// The inks of the invitation's two lines, the reply card's one and the menu's two.
fn inks_after(changes: [Change]) -> Text { redesign(approved(), changes).named_inks().join(" ") }

test "a rewording changes one phrase, and the last one wins" {
  var expected = approved()
  expected.wording["venue"] = "Harbor House"
  expect redesign(approved(), [reword("venue", "The Barn"), new_venue()]) == expected
}

test "text that prints the same is left as it was approved" {
  retyped = each("Zoé & Sam", " Zoé & Sam\n", "Zoe\u{301} & Sam")
  expect redesign(approved(), [reword("names", "Z & S"), reword("names", retyped)]) == approved()
}

test "a capital, an accent, an inner space or one letter is a real change" {
  text = each("Zoe & Sam", "ZOÉ & SAM", "Zoé &  Sam", "Noé & Sam", "Zoé & Sal")
  expect redesign(approved(), [reword("names", text)]).wording["names"] == text
}

test "a joiner at the end is a real change, since it can reshape the last letter" {
  var order = approved()
  order.wording["names"] = "ه"
  expect redesign(order, [reword("names", "ه\u{200d}")]).wording["names"] == "ه\u{200d}"
}

test "a recoloring takes an ink, a card, a phrase, a line or everything" {
  expect inks_after([recolor_ink("navy", "red")]) == "gold red red gold red"
  expect inks_after([:recolor(Recolor { card: "menu", to: "red" })]) == "gold navy navy red red"
  expect inks_after([:recolor(Recolor { phrase: "names", to: "red" })]) == "red navy navy red navy"
  expect inks_after([recolor_line("menu", "names", "red")]) == "gold navy navy red navy"
  expect inks_after([:recolor(Recolor { to: "red" })]) == "red red red red red"
}

test "two inks can be swapped" {
  expect inks_after([recolor_ink("navy", "gold"), recolor_ink("gold", "navy")])
    == "navy gold gold navy gold"
}

test "a change that names nothing in the order is refused" {
  expect redesign(approved(), [
    new_venue(),
    reword("venu", "The Barn"),
  ]) fails ChangeError.unknown_phrase(2, "venu")
  expect redesign(approved(), [recolor_ink("red", "navy")]) fails ChangeError.unknown_name(1, "red")
  stray = recolor_line("reply", "names", "red")
  expect redesign(approved(), [stray]) fails ChangeError.matches_no_line(1)
}

test "a new spelling of an ink isn't taken for a new color" {
  expect redesign(approved(), [recolor_ink("navy", "Navy")]) fails OrderError.ink_spelled_two_ways(
    "navy",
    "Navy",
  )
}

test "an invisible space doesn't make a new color" {
  pasted = "navy\u{200b}"
  change = recolor_ink("navy", pasted)
  expect redesign(approved(), [change]) fails OrderError.ink_spelled_two_ways("navy", pasted)
  expect redesign(approved(), [recolor_ink("navy", "\u{200b}")]) fails OrderError.unnamed_ink
}

test "a joiner or a doubled space doesn't make a new color" {
  order = redesign(approved(), [recolor_ink("navy", "navy blue")])
  pasted = each("navy blue\u{200d}", "navy  blue", "navy blue\u{200f}")
  change = recolor_ink("navy blue", pasted)
  expect redesign(order, [change]) fails OrderError.ink_spelled_two_ways("navy blue", pasted)
  expect redesign(order, [recolor_ink("gold", "\u{200e}")]) fails OrderError.unnamed_ink
}

test "a recount changes one number, and the last one wins" {
  var expected = approved()
  expected.cards["reply"].ordered = each(0, 100, 140)
  last = recount("reply", expected.cards["reply"].ordered)
  expect redesign(approved(), [recount("reply", 7), last]) == expected
}

test "a recount of an unknown card is refused" {
  expect redesign(approved(), [recount("map", 7)]) fails ChangeError.unknown_card(1, "map")
}

// Uses the phrase and the layout of `thanks_alone`, and a phrase of the order's.
fn favor_tags() -> Add {
  lines = card_of(30, [("thanks", "navy"), ("venue", "gold")]).lines
  Add { card: "favor tag", ordered: 30, lines, layout: "notes", copies: 6 }
}

test "new cards, phrases and layouts come last, and an add may use an earlier one's" {
  var expected = approved()
  expected.wording["thanks"] = "Thank you"
  expected.cards["thanks"] = card_of(50, [("thanks", "navy")])
  expected.cards["favor tag"] = card_of(30, [("thanks", "navy"), ("venue", "gold")])
  expected.layouts["notes"] = layout_of([("thanks", 1), ("favor tag", 6)])
  design = redesign(approved(), [:add(thanks_alone()), :add(favor_tags())])
  expect "{design}" == "{expected}"
}

test "a rewording reaches a new card wherever it comes, and a recoloring doesn't" {
  adds: List<Change> = [:add(thanks_alone()), :add(favor_tags())]
  others = [new_venue(), Change.recolor(Recolor { to: "red" })]
  changes = each(adds + others, others + adds)
  expect redesign(approved(), changes).wording["venue"] == "Harbor House"
  expect inks_after(changes) == "red red red red red navy navy gold"
}

fn change_error(changes: [Change]) -> Text {
  _ = redesign(approved(), changes) catch e { return "{e}" }
  "accepted"
}

test "a new card, phrase or layout can't take a name that is in use" {
  notes = thanks_alone()
  expect change_error([:add(Add { ..notes, card: "menu" })])
    == "change 1: there is already a card 'menu'"
  expect change_error([:add(Add { ..notes, wording: approved().wording })])
    == "change 1: there is already a phrase 'names'"
  expect change_error([:add(Add { ..notes, layout: "suite" })])
    == "change 1: there is already a layout 'suite', so it takes no prices"

  expect change_error([:add(notes), :add(notes)]) == "change 2: there is already a card 'thanks'"
  expect change_error([:add(notes), :add(Add { ..notes, card: "tag" })])
    == "change 2: there is already a phrase 'thanks'"
  expect change_error([:add(notes), :add(Add { ..notes, card: "tag", wording: Map() })])
    == "change 2: there is already a layout 'notes', so it takes no prices"
}

test "an add can't use an unknown phrase or layout, even if a later add has it" {
  expect change_error([:add(favor_tags()), :add(thanks_alone())])
    == "change 1: 'thanks' isn't in the wording"
  expect change_error([:add(Add { ..favor_tags(), lines: [] }), :add(thanks_alone())])
    == "change 1: there is no layout 'notes', and a new one needs its prices"
}

test "an add has both prices or neither" {
  notes = thanks_on(each("notes", "suite"), "navy")
  expect change_error([
    :add(each(Add { ..notes, plate_price: 60 }, Add { ..notes, sheet_price: 2 })),
  ]) == "change 1: give layout '{notes.layout}' both plate_price and sheet_price, or neither"
}

test "a new card's ink has a name, and only one spelling" {
  expect change_error([:add(thanks_on("suite", " "))]) == "an ink's name is blank"
  expect change_error([:add(thanks_on("suite", "Navy"))])
    == "'navy' and 'Navy' are one ink, so spell them alike"
  expect change_error([:add(thanks_on("suite", "red")), recolor_ink("gold", "Red")])
    == "'red' and 'Red' are one ink, so spell them alike"
}

test "a rewording or a recount can't name what an add brings" {
  expect change_error([:add(thanks_alone()), reword("thanks", "Thanks!")])
    == "change 2: 'thanks' isn't in the wording"
  expect change_error([:add(thanks_alone()), recount("thanks", 7)])
    == "change 2: the approved order has no card 'thanks'"
}

test "a recoloring can't name what an add brings, and is told which name that is" {
  (name, recolor) = each(
    ("note", Recolor { card: "note", to: "gold" }),
    ("thanks", Recolor { phrase: "thanks", to: "gold" }),
    ("red", Recolor { from: "red", to: "gold" }),
  )
  expect change_error([:add(Add { ..thanks_on("suite", "red"), card: "note" }), :recolor(recolor)])
    == "change 2: no line of the approved order matches '{name}'"
}
