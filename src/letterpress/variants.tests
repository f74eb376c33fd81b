const cards: List<Text> = ["a", "b", "c", "d", "e"]

// README.md gives this limit.
test "up to four extra cards are left out in every way, and more only all together" {
  ways = ways_to_leave_out(cards[..4])
  expect Set.of(ways).size == 15 and not ways.any(way => way.is_empty())
  expect ways_to_leave_out(cards) == [cards]
}

test "a way of leaving cards out comes after all that leave out more" {
  ways = ways_to_leave_out(cards[..each(0..=4)])
  expect every at, way in ways {
    not ways[at + 1..].any(later => way.all(card => later.has(card)))
  }
}
