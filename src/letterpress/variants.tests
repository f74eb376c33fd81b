// README.md gives this limit.
test "up to four extra cards are left out in every way, and more only all together" {
  cards: List<Text> = ["a", "b", "c", "d", "e"]
  expect Set.of(ways_to_leave_out(cards[..4])).size == 16
  expect ways_to_leave_out(cards) == [cards, no_cards]
}
