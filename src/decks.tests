fn deal_some(edit decks: Decks, deck: Text, cards: [Text], count: Size) -> List<Text> {
  List.filled_by(count, _ => copy cards[decks.deal(deck, cards).index])
}

test "each pass through a deck has every card once, whatever another deck does" {
  cards: List<Text> = ["a", "b", "c", "d", "e"]
  var decks = Decks.new()
  for _ in 0..20 {
    first = deal_some(edit decks, "ours", cards, 2)
    _ = deal_some(edit decks, "theirs", cards, 3)
    expect (first + deal_some(edit decks, "ours", cards, 3)).sorted() == cards
  }
}

test "a deck that's rewritten halfway through still repeats nothing" {
  var decks = Decks.new()
  first = deal_some(edit decks, "deck", ["a", "b", "c"], 2)
  rest = deal_some(edit decks, "deck", ["d", "c", "a", "b"], 2)
  expect (first + rest).sorted() == ["a", "b", "c", "d"]
}
