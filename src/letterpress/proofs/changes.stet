// Why recounts leave every card's words and colors alone.
part of changes

internal proof fn recounts_keep_the_design(approved: Order, changes: [Change], revised: Order) {
  require is_as_requested(approved, changes, revised)
  require every change in changes {
    change is :recount(recount) and approved.cards.has(recount.card)
  }

  claim every card: Text { revised.cards.has(card) == approved.cards.has(card) }
  claim every phrase: Text { revised.wording.get(phrase) == approved.wording.get(phrase) }
  claim every card: Text { lines_of(revised, card) == lines_of(approved, card) }

  recounts_request_only_numbers(approved, changes)
}

proof fn recounts_request_only_numbers(approved: Order, changes: [Change]) {
  require every change in changes {
    change is :recount(recount) and approved.cards.has(recount.card)
  }

  claim every card: Text {
    (requested_number(approved, changes, card) is not none) == approved.cards.has(card)
  }

  claim every phrase: Text {
    requested_text(changes, phrase) is none and added_text(changes, phrase) is none
  }

  claim every card: Text {
    every line: Line { requested_ink(changes, card, line) == line.ink }
  }

  if not changes.is_empty() {
    recounts_request_only_numbers(approved, changes[..changes.size - 1])
  }
}
