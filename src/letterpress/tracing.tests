import ./changes { Add, Change }
import ./revisions { revise }
import ./samples {
  approved, half_printed, new_venue, plate_of, plated, recolor_ink, recolor_line, reword, thanks_on,
}

fn traced(order: Order, change: Change) -> List<Alteration> {
  alterations(order, revise(order, [change]))
}

test "a word is traced to its plate and its pass" {
  expect traced(half_printed("navy"), new_venue()) == [
    Alteration {
      card: "invitation",
      phrase: "venue",
      was: Print { text: "The Old Mill", ink: "navy" },
      now: Print { text: "Harbor House", ink: "navy" },
      spoiled_plates: [plate_of("suite", "navy")],
      reinked_plates: [],
      spoiled_passes: [Pass { stack: "rack", ink: "navy" }],
    },
  ]
}

test "a word is traced on every card that prints it" {
  expect traced(plated(), reword("names", "Z & S")).map(found => (found.card, found.spoiled_plates))
    == [("invitation", [plate_of("suite", "gold")]), ("menu", [plate_of("menus", "gold")])]
}

test "work that hasn't been done can't be spoiled" {
  expect traced(approved(), new_venue())[0].spoiled_plates == []
  expect traced(half_printed("gold"), new_venue())[0].spoiled_passes == []
}

test "a new color spoils the pass and keeps the plate" {
  found = traced(half_printed("gold"), recolor_ink("gold", "copper"))[0]
  expect found.spoiled_plates == [] and found.reinked_plates == [plate_of("suite", "gold")]
  expect found.spoiled_passes == [Pass { stack: "rack", ink: "gold" }]
}

test "a line that joins an ink spoils the pass that went without it" {
  found = traced(half_printed("gold"), recolor_line("reply", "rsvp", "gold"))[0]
  expect found.spoiled_plates == [plate_of("suite", "gold"), plate_of("suite", "navy")]
  expect found.spoiled_passes == [Pass { stack: "rack", ink: "gold" }]
}

test "a pass that an earlier change spoiled isn't blamed on a later one" {
  order = revise(half_printed("navy"), [new_venue()])
  expect traced(order, reword("venue", "The Barn"))[0].spoiled_passes == []
}

test "a new card's line is traced as one that was nothing" {
  expect traced(half_printed("navy"), :add(thanks_on("suite", "navy"))) == [
    Alteration {
      card: "thanks",
      phrase: "thanks",
      was: Print { text: "", ink: "navy" },
      now: Print { text: "Thank you", ink: "navy" },
      spoiled_plates: [plate_of("suite", "navy")],
      reinked_plates: [],
      spoiled_passes: [Pass { stack: "rack", ink: "navy" }],
    },
  ]
}

test "a new card's blank line isn't an alteration" {
  blank = Add { ..thanks_on("suite", "navy"), wording: Map.of_pairs([("thanks", "")]) }
  expect traced(half_printed("navy"), :add(blank)) == []
}
