// What each deck has dealt since it was last shuffled.
//
// A card is known by its text, and not by its position, so a table can be reordered or added to
// halfway through its deck.
import json { Json }

pub type Decks { dealt: Map<Text, Set<Text>> = Map() }
pub Decks is Json

pub data Deal { index: Size, was_shuffled: Bool }

pub fn Decks.new() -> Decks { Decks {} }

pub spec fn Decks.is_out(self, deck: Text, card: Text) -> Bool {
  @dealt.get(deck) is some(cards) and cards.has(card)
}

// The positions of the cards that are still in the deck.
pub fn Decks.remaining(self, deck: Str, cards: [Text]) -> List<Size> {
  var indexes = List<Size>()
  for index, card in cards {
    if @dealt.get(deck) is some(out) and out.has(card) { continue }
    indexes.push(index)
  }

  indexes
}

pub fn Decks.deal(edit self, deck: Text, cards: [Text]) -> Deal {
  require not cards.is_empty()

  claim result.index < cards.size

  // **No repeats.** A card that's out is dealt again only after a shuffle, and a deck is shuffled
  // only when all of its cards are out.
  claim result.was_shuffled or not (old self).is_out(deck, cards[result.index])
  claim result.was_shuffled == every card in cards { (old self).is_out(deck, card) }

  // A card is out from when it's dealt until its own deck is shuffled.
  claim every card: Text {
    @is_out(deck, card)
      == (card == cards[result.index]
        or ((old self).is_out(deck, card) and not result.was_shuffled))
  }

  claim every other: Text {
    other == deck or @dealt.get(other) == (old @dealt).get(other)
  }

  remaining = @remaining(deck, cards)
  was_shuffled = remaining.is_empty()
  index = if was_shuffled {
    Random.below(cards.size)
  } else {
    remaining[Random.below(remaining.size)]
  }

  edit out = @dealt.get_or_insert(deck, Set())
  if was_shuffled { out = Set() }
  out.add(cards[index])
  Deal { index, was_shuffled }
}
