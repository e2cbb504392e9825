fn totals(text: Str) -> Text {
  tally(text).map(counter => "{counter.name}={counter.value}").join(" ")
}

test "phrases add, subtract and set, in the order of the story" {
  expect totals("We find [+12 coins], and pay [-5 coins].") == "coins=7"
  expect totals("[+3 Mira's health]\n[=10 mira's  HEALTH] [- 12 Mira's health]")
    == "Mira's health=-2"
  expect totals("[+1 rope][+2 coins]") == "rope=1 coins=2"
}

test "a roll in a phrase may be negative" { expect totals("[+-2 luck] [--5 luck]") == "luck=3" }

test "a word and its plural are one counter" {
  (one, many) = each(
    ("coin", "coins"),
    ("torch", "torches"),
    ("ruby", "rubies"),
    ("pie", "pies"),
    ("axe", "axes"),
    ("glass", "glasses"),
    ("topaz", "topazes"),
    ("bonus", "bonuses"),
    ("potato", "potatoes"),
    ("potion of healing", "potions of healing"),
  )
  expect totals("[+3 {many}] [-1 {one}]") == "{many}=2"
}

test "names that only look alike are two counters" {
  expect totals("[=10 Marie] [=12 Mary]") == "Marie=10 Mary=12"
}

test "a name that's spelled like another's plural is taken for it, until its own singular is used" {
  expect totals("[+1 teas] [+2 teases]") == "teas=3"
  expect totals("[+1 teas] [+2 teases] [+4 tease]") == "teas=1 teases=6"
}

// Each regular way to make a plural, and things whose names are nearly the same.
const nouns: List<(Text, Text)> = [
  ("coin", "coins"),
  ("key", "keys"),
  ("ruby", "rubies"),
  ("zombie", "zombies"),
  ("torch", "torches"),
  ("cache", "caches"),
  ("wish", "wishes"),
  ("box", "boxes"),
  ("axe", "axes"),
  ("topaz", "topazes"),
  ("quiz", "quizzes"),
  ("prize", "prizes"),
  ("lens", "lenses"),
  ("bonus", "bonuses"),
  ("hero", "heroes"),
  ("halo", "halos"),
  ("shoe", "shoes"),
  ("prince", "princes"),
  ("princess", "princesses"),
  ("tea", "tea"),
  ("tease", "teases"),
  ("Joe", "Joe"),
  ("Jo", "Jo"),
  ("Louis", "Louis"),
  ("Louise", "Louise"),
  ("Julie", "Julie"),
  ("July", "July"),
  ("gold coin", "gold coins"),
  ("bag of coins", "bags of coins"),
  ("red box of tea", "red boxes of tea"),
]

data Mention { noun: u8, is_plural: Bool, is_shouted: Bool, amount: u8 }
type Mentions = List<Mention> where it.size <= 100

test "each thing has one counter of its own, however it's written" (mentions: Mentions) {
  var text = "", expected = Map<Int, Counter>()
  for mention in mentions {
    thing = mention.noun % nouns.size
    word = if mention.is_plural { nouns[thing].1 } else { nouns[thing].0 }
    name = if mention.is_shouted { word.upper_ascii() } else { word }
    text.add("[+{mention.amount} {name}] ")
    expected.get_or_insert(thing, Counter { name }).value += mention.amount
  }

  expect tally(text) == expected.values()
}

test "other brackets are just prose" {
  expect totals(
    each(
      "[sic]",
      "[]",
      "[+5]",
      "[5 coins]",
      "[+2d6 coins]",
      "[+5 + 3 coins]",
      "[+5 coins",
      "[+5\ncoins]",
      "[é",
    )
  ) == ""
}

test "a phrase is found inside other brackets" {
  expect marks("[a [+1 b]]").map(mark => (mark.from, mark.to)) == [(3, 9)]
}

test "a hoard doesn't overflow" {
  expect totals("[+9223372036854775807 coins]".repeat(2)) == "coins=18446744073709551614"
}
