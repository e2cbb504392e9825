fn totals(text: Str) -> Text {
  tally(text).map(counter => "{counter.name}={counter.value}").join(" ")
}

test "phrases add, subtract and set, in the order of the story" {
  expect totals("We find [+12 coins], and pay [-5 coins].") == "coins=7"
  expect totals("[+3 Mira's health]\n[=10 mira's  HEALTH] [- 12 Mira's health]")
    == "Mira's health=-2"
  expect totals("[+1 rope][+2 coins]") == "rope=1 coins=2"
}

test "a roll in a phrase may be negative" { expect totals("[+-2 luck] [--5 luck]") == "luck=3" }

test "a word and its plural are one counter" {
  (one, many) = each(
    ("coin", "coins"),
    ("torch", "torches"),
    ("ruby", "rubies"),
    ("pie", "pies"),
    ("axe", "axes"),
    ("glass", "glasses"),
    ("topaz", "topazes"),
    ("bonus", "bonuses"),
    ("potato", "potatoes"),
    ("potion of healing", "potions of healing"),
  )
  expect totals("[+3 {many}] [-1 {one}]") == "{many}=2"
}

test "names that only look alike are two counters" {
  expect totals("[=10 Marie] [=12 Mary]") == "Marie=10 Mary=12"
}

test "other brackets are just prose" {
  expect totals(
    each(
      "[sic]",
      "[]",
      "[+5]",
      "[5 coins]",
      "[+2d6 coins]",
      "[+5 + 3 coins]",
      "[+5 coins",
      "[+5\ncoins]",
      "[é",
    )
  ) == ""
}

test "a phrase is found inside other brackets" {
  expect marks("[a [+1 b]]").map(mark => (mark.from, mark.to)) == [(3, 9)]
}

test "a hoard doesn't overflow" {
  expect totals("[+9223372036854775807 coins]".repeat(2)) == "coins=18446744073709551614"
}
