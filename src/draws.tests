test "a line's dice and calls are rolled, and each is recorded" {
  from = tables.parse("# loot\n\{d6+1} @metal rings\n# metal\ntin\ngold")
  for answer in [0, 3, 1] { Random.below.answer_next(answer) }
  var piles = Decks.new()
  loot = draw(from, "loot", edit piles)
  expect loot.text == "5 gold rings"
  expect loot.working() == "loot: \{d6+1} @metal rings; d6+1: [4] + 1; metal: gold"
}

test "a line comes up in proportion to its weight" {
  from = tables.parse("# sky\n2* rain\nfog\n3* sun")
  var piles = Decks.new()
  results = List.filled_by(6, ticket => {
    Random.below.answer_next(ticket)
    draw(from, "sky", edit piles).text
  })

  expect results == ["rain", "rain", "fog", "sun", "sun", "sun"]
  expect Random.below.calls.all(call => call.args.n == 6)
}

test "a deck repeats nothing, whether it's called or rolled directly" {
  from = tables.parse("# pair\n@card@card\n# card (deck)\na\nb\nc")
  var piles = Decks.new()
  for round in 0..20 {
    pair = draw(from, "pair", edit piles)
    expect (pair.text + draw(from, "card", edit piles).text).bytes.sorted() == "abc".bytes
    expect pair.working().contains("reshuffled") == (round > 0)
  }
}

test "tables that call each other for ever are given up, and use no cards" {
  from = tables.parse("# ping\n@card @pong\n# pong\n@ping @ping\n# card (deck)\na\nb\nc")
  var piles = Decks.new()
  expect draw(from, "ping", edit piles) fails Endless {}
  expect piles == Decks.new()
}

type Name = inn | ship | both | twice
type Names = List<Name> where it.size <= 100

test "decks with the same cards each keep their own count, however they're called" (names: Names) {
  from = tables.parse("""
    # inn (deck)
    a
    b
    c
    # ship (deck)
    a
    b
    # both
    @inn@ship
    # twice (deck)
    @both@both
    """)
  var piles = Decks.new(), inn = List<u8>(), ship = List<u8>()
  for name in names {
    dealt = draw(from, name.name, edit piles)
    for index, card in dealt.text.bytes {
      if name == :ship or index % 2 == 1 { ship.push(card) } else { inn.push(card) }
    }
  }

  expect inn.chunks(3).all(pass => Set.of(pass).size == pass.size)
  expect ship.chunks(2).all(pass => Set.of(pass).size == pass.size) and not ship.has('c')
}

test "a dice table that's called gives the line for its total, and records the throw" {
  from = tables.parse("# meeting\nan ogre, @mood\n# mood (2d6+1)\n7- grim\n8+ glad for \{d4} days")
  for answer in [0, 2, 3, 1] { Random.below.answer_next(answer) }
  var piles = Decks.new()
  meeting = draw(from, "meeting", edit piles)
  expect meeting.text == "an ogre, glad for 2 days"
  expect meeting.working().contains("; mood (2d6+1: [3 4] + 1 = 8): glad for \{d4} days; d4: [2]")
}

test "a call gives a dice table a bonus or other dice, which after other tables are text" {
  (line, phrase) = each(
    ("@mood+10!", "glad!"),
    ("@Mood-10", "grim"),
    ("\{@mood(d2+3)}ly", "gladly"),
    ("@pack+1 @pack(2d1)", "2 wolves+1 2 wolves(2d1)"),
  )
  from = tables.parse("# it\n{line}\n# mood (d6)\n1-3 grim\n4-6 glad\n# pack\n2 wolves")
  var piles = Decks.new()
  expect draw(from, "it", edit piles).text == phrase
}
