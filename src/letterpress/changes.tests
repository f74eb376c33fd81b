import ./samples { approved, new_venue, recolor_ink, recolor_line, recount, reword }
import ./validation { OrderError }

// The inks of the invitation's two lines, the reply card's one and the menu's two.
fn inks_after(changes: [Change]) -> Text { redesign(approved(), changes).named_inks().join(" ") }

test "a rewording changes one phrase, and the last one wins" {
  var expected = approved()
  expected.wording["venue"] = "Harbor House"
  expect redesign(approved(), [reword("venue", "The Barn"), new_venue()]) == expected
}

test "text that prints the same is left as it was approved" {
  retyped = each("Zoé & Sam", " Zoé & Sam\n", "Zoe\u{301} & Sam")
  expect redesign(approved(), [reword("names", "Z & S"), reword("names", retyped)]) == approved()
}

test "a capital, an accent, an inner space or one letter is a real change" {
  text = each("Zoe & Sam", "ZOÉ & SAM", "Zoé &  Sam", "Noé & Sam", "Zoé & Sal")
  expect redesign(approved(), [reword("names", text)]).wording["names"] == text
}

test "a joiner at the end is a real change, since it can reshape the last letter" {
  var order = approved()
  order.wording["names"] = "ه"
  expect redesign(order, [reword("names", "ه\u{200d}")]).wording["names"] == "ه\u{200d}"
}

test "a recoloring takes an ink, a card, a phrase, a line or everything" {
  expect inks_after([recolor_ink("navy", "red")]) == "gold red red gold red"
  expect inks_after([:recolor(Recolor { card: "menu", to: "red" })]) == "gold navy navy red red"
  expect inks_after([:recolor(Recolor { phrase: "names", to: "red" })]) == "red navy navy red navy"
  expect inks_after([recolor_line("menu", "names", "red")]) == "gold navy navy red navy"
  expect inks_after([:recolor(Recolor { to: "red" })]) == "red red red red red"
}

test "two inks can be swapped" {
  expect inks_after([recolor_ink("navy", "gold"), recolor_ink("gold", "navy")])
    == "navy gold gold navy gold"
}

test "a change that names nothing in the order is refused" {
  expect redesign(approved(), [
    new_venue(),
    reword("venu", "The Barn"),
  ]) fails ChangeError.unknown_phrase(2, "venu")
  stray = each(recolor_ink("red", "navy"), recolor_line("reply", "names", "red"))
  expect redesign(approved(), [stray]) fails ChangeError.matches_no_line(1)
}

test "a new spelling of an ink isn't taken for a new color" {
  expect redesign(approved(), [recolor_ink("navy", "Navy")]) fails OrderError.ink_spelled_two_ways(
    "navy",
    "Navy",
  )
}

test "an invisible space doesn't make a new color" {
  pasted = "navy\u{200b}"
  change = recolor_ink("navy", pasted)
  expect redesign(approved(), [change]) fails OrderError.ink_spelled_two_ways("navy", pasted)
  expect redesign(approved(), [recolor_ink("navy", "\u{200b}")]) fails OrderError.unnamed_ink
}

test "a joiner or a doubled space doesn't make a new color" {
  order = redesign(approved(), [recolor_ink("navy", "navy blue")])
  pasted = each("navy blue\u{200d}", "navy  blue", "navy blue\u{200f}")
  change = recolor_ink("navy blue", pasted)
  expect redesign(order, [change]) fails OrderError.ink_spelled_two_ways("navy blue", pasted)
  expect redesign(order, [recolor_ink("gold", "\u{200e}")]) fails OrderError.unnamed_ink
}

test "a recount changes one number, and the last one wins" {
  var expected = approved()
  expected.cards["reply"].ordered = each(0, 100, 140)
  last = recount("reply", expected.cards["reply"].ordered)
  expect redesign(approved(), [recount("reply", 7), last]) == expected
}

test "a recount of an unknown card is refused" {
  expect redesign(approved(), [recount("map", 7)]) fails ChangeError.unknown_card(1, "map")
}
