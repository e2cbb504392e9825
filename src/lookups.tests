import ./modifiers

const find = """
  # find (d4)
  1-10 a purse of \{2d6}
  11-20 the @card card
  21-30 a purse of \{2d6}
  31+ @card and @find+30
  # card (deck)
  sun
  moon
  """

// The readings of one roll.
data Readings { known: Tables, all: List<Lookup> = [], piles: Decks = Decks.new() }

fn Readings.roll(edit self, typed: Str) -> Lookup {
  found = Call.new("find", modifiers.parse(typed), @known).roll(@known, @all, edit @piles)
  @all.push(found)
  found
}

test "a roll records its faces, its bonus and its total, and then its line's dice" {
  var readings = Readings { known: tables.parse(find) }
  for answer in [2, 0, 4] { Random.below.answer_next(answer) }
  found = readings.roll("-7")
  expect found.call().text() == "@find-7" and found.contents.text == "a purse of 6"
  expect found.working() == "find (d4-7: [3] - 7 = -4): a purse of \{2d6}; 2d6: [1 5]"
}

test "a line that the roll has had, known by its text, is neither rolled nor dealt again" {
  var readings = Readings { known: tables.parse(find) }
  (purse, card) = (readings.roll(""), readings.roll("+10"))
  expect readings.roll(each("+1", "+20")).contents == purse.contents
  expect readings.roll("+12").contents == card.contents
  expect Random.below.calls.size == 4
  expect readings.piles.remaining("card", ["sun", "moon"]).size == 1
}

test "a line that never finishes is given up, and uses no cards" {
  var readings = Readings { known: tables.parse(find) }
  expect readings.roll("+30") fails draws.Endless {}
  expect readings.piles == Decks.new()
}
