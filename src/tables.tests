test "tables are read with their weights, dice and calls" {
  tables =
    parse("// Ours\r\n# Météo\n 3* rain\n2*4 plank\n\n#loot (Deck)\n\{2d6} @MÉTÉO's \{@loot}s @")
  expect tables.by_name.map((name, table) => (copy name, table.is_deck))
    == [("météo", false), ("loot", true)]

  [weather, loot] = tables.by_name.values() else panic("there are two")
  expect weather.lines() == ["rain", "2*4 plank"] and weather.total_weight() == 4
  expect loot.entries[0].parts.filter(part => part != :words("")) == [
    :dice(dice.parse("2d6")),
    :words(" "),
    :call("météo"),
    :words("'s "),
    :call("loot"),
    :words("s "),
    :words("@"),
  ]
}

expect parse("# मौसम\nrain").by_name.has("मौसम")

fn mistake_in(source: Str) -> Text {
  _ = parse(source) catch mistake { return "{mistake.line}: {mistake.message}" }
  "none"
}

test "a mistake is reported with its line" {
  expect mistake_in("rain").starts_with("1: Start a table first")
  expect mistake_in(each("#", "# bad weather")).starts_with("1: Name a table in one word")
  expect mistake_in("# a\nx\n# A\ny") == "3: There's already a table called a."
  expect mistake_in("# a\n# b\nx") == "1: The table a has no lines yet."
  expect mistake_in("# a\nx\n@b") == "3: There's no table called b."
  expect mistake_in("# a\n\{2d6") == "2: A \{ has no } after it."
  expect mistake_in("# a\n\{d1}") == "2: A die has from 2 to 100 sides."
  expect mistake_in("# a\n{each("0", "1000001", "9".repeat(30))}* x")
    == "2: A weight goes from 1 to a million."
}

test "a deck can't hold the same line twice" {
  expect mistake_in(each("# a (deck)\nx\nx", "# a (deck)\nx\n2* y"))
    .starts_with("3: A deck repeats nothing")
  expect mistake_in("# a\nx\nx") == "none"
}
