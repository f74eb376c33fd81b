import ./changes { Add }
import ./samples {
  completed, half_printed, new_venue, plate_of, plated, recolor_ink, recolor_line, recount, reword,
  thanks_alone, thanks_on,
}

fn retired_by(changes: [Change]) -> List<Plate> { revise(plated(), changes).work.retired_plates }

test "a word spoils the plates that print it, and no others" {
  expect retired_by([new_venue()]) == [plate_of("suite", "navy")]
  expect retired_by([reword("names", "Sam & Zoé")])
    == [plate_of("suite", "gold"), plate_of("menus", "gold")]
}

test "a line that changes ink spoils the plate that it leaves and the one that it joins" {
  expect retired_by([recolor_line("invitation", "venue", "gold")])
    == [plate_of("suite", "gold"), plate_of("suite", "navy")]
}

test "a plate whose lines all take one new ink is kept" {
  work = revise(plated(), [recolor_ink("gold", "copper")]).work
  expect work.plates.map(plate => plate.ink) == ["copper", "navy", "copper", "navy"]
  expect retired_by([recolor_ink("gold", "navy"), recolor_ink("navy", "gold")]) == []
}

test "finished cards survive a change to their neighbor on the sheet" {
  expect revise(completed(), [new_venue()]).work.finished
    == Map.of_pairs([("reply", 100), ("menu", 120)])
}

test "finished cards in an old color are spoiled, though their plate isn't" {
  expect revise(completed(), [recolor_ink("gold", "copper")]).work.finished.keys() == ["reply"]
}

test "a stack is spoiled only by a pass that it has had" {
  expect revise(half_printed("gold"), [new_venue()]).work.stacks["rack"].spoiled_cards == []
  expect revise(half_printed("navy"), [new_venue()]).work.stacks["rack"].spoiled_cards
    == ["invitation"]
}

test "a change that is taken back in the same submission spoils nothing" {
  order = each(completed(), half_printed("navy"))
  expect revise(order, [new_venue(), reword("venue", "The Old Mill")]) == order
}

test "the color of a blank line doesn't matter" {
  var order = completed()
  order.wording["venue"] = ""
  expect revise(order, [recolor_line("invitation", "venue", "red")]).work == order.work
}

test "what an earlier submission spoiled stays spoiled" {
  once = revise(half_printed("navy"), [new_venue()])
  expect revise(once, []) == once
}

test "a recount spoils nothing, and cards beyond the new number stay on record" {
  order = each(completed(), half_printed("navy"))
  change = recount(each("invitation", "menu"), each(0, 60, 500))
  expect revise(order, [change]).work == order.work
}

test "a card that is no longer wanted stays on its plates" {
  expect retired_by([recount("reply", 0), reword("rsvp", "Do reply")])
    == [plate_of("suite", "navy")]
}

test "a new card spoils nothing on a layout of its own, or in an ink of its own" {
  order = each(completed(), half_printed("navy"))
  expect revise(order, [:add(each(thanks_alone(), thanks_on("suite", "red")))]).work == order.work
}

test "a new card spoils the plate of its ink, and no finished card" {
  work = revise(completed(), [:add(thanks_on("suite", "navy"))]).work
  expect work.retired_plates == [plate_of("suite", "navy")]
  expect work.finished == completed().work.finished
}

test "a stack can't give a new card if it has had one of its inks" {
  change = Change.add(thanks_on("suite", "navy"))
  expect revise(half_printed("navy"), [change]).work.stacks["rack"].spoiled_cards == ["thanks"]
  expect revise(half_printed("gold"), [change]).work.stacks["rack"].spoiled_cards == []
}

test "a new card's blank line spoils nothing until it gets words" {
  blank = Add { ..thanks_on("suite", "navy"), wording: Map.of_pairs([("thanks", " ")]) }
  order = revise(half_printed("navy"), [:add(blank)])
  expect order.work == half_printed("navy").work
  expect revise(order, [reword("thanks", "Thanks")]).work.stacks["rack"].spoiled_cards == ["thanks"]
}

test "a plate isn't reused in a new ink that a new card prints too" {
  changes = [recolor_ink("gold", "copper"), Change.add(thanks_on("suite", "copper"))]
  expect revise(plated(), changes).work.plates
    == [plate_of("suite", "navy"), plate_of("menus", "copper"), plate_of("menus", "navy")]
}
