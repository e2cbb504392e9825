test "tables are read with their weights, dice and calls" {
  tables =
    parse("// Ours\r\n# Météo\n 3* rain\n2*4 plank\n\n#loot (Deck)\n\{2d6} @MÉTÉO's \{@loot}s @")
  expect tables.by_name.map((name, table) => (copy name, table.is_deck))
    == [("météo", false), ("loot", true)]

  [weather, loot] = tables.by_name.values() else panic("there are two")
  expect weather.lines() == ["rain", "2*4 plank"] and weather.total_weight() == 4
  expect loot.entries[0].parts.filter(part => part != :words("")) == [
    :dice(dice.parse("2d6")),
    :words(" "),
    :call("météo", modifiers.plain),
    :words("'s "),
    :call("loot", modifiers.plain),
    :words("s "),
    :words("@"),
  ]
}

expect parse("# मौसम\nrain").by_name.has("मौसम")

fn mistake_in(source: Str) -> Text {
  _ = parse(source) catch mistake { return "{mistake.line}: {mistake.message}" }
  "none"
}

test "a mistake is reported with its line" {
  expect mistake_in("rain").starts_with("1: Start a table first")
  expect mistake_in(each("#", "# bad weather")).starts_with("1: Name a table in one word")
  expect mistake_in("# a\nx\n# A\ny") == "3: There's already a table called a."
  expect mistake_in("# a\n# b\nx") == "1: The table a has no lines yet."
  expect mistake_in("# a\nx\n@b") == "3: There's no table called b."
  expect mistake_in("# a\n\{2d6") == "2: A \{ has no } after it."
  expect mistake_in("# a\n\{d1}") == "2: A die has from 2 to 100 sides."
  expect mistake_in("# a\n{each("0", "1000001", "9".repeat(30))}* x")
    == "2: A weight goes from 1 to a million."
}

test "a deck can't hold the same line twice" {
  expect mistake_in(each("# a (deck)\nx\nx", "# a (deck)\nx\n2* y"))
    .starts_with("3: A deck repeats nothing")
  expect mistake_in("# a\nx\nx") == "none"
}

test "a heading takes any dice that the story does" {
  (written, plain) =
    each(("2d6", "2d6"), ("D%", "d100"), (" d8 - d4 ", "d8-d4"), ("1+3d6kh2", "3d6kh2+1"))
  [table] = parse("# t ({written})\n4- low\n5+ 3* high").by_name.values() else panic("there's one")
  expect table.dice == dice.parse(plain) and table.lines() == ["low", "3* high"]
}

test "other dice in a heading are a mistake" {
  expect mistake_in("# t (2d6 >= 7)\n1+ a") == "1: A table's dice can't have a target."
  expect mistake_in("# t (2d1)\n1+ a") == "1: A die has from 2 to 100 sides."
  expect mistake_in("# t {each("(d6) (deck)", "(d6 6)", "(d6", "()", "(dekc)", "d6")}\n1+ a")
    .starts_with("1: Name a table in one word")
}

test "a dice table has one line for each total, going upward" {
  (lines, mistake) = each(
    ("1-2 a\n4-6 b", "3: The total 3 is missing."),
    ("1-3 a\n\n3-6 b", "4: The total 3 is doubled."),
    ("1-5 a", "2: The total 6 is missing."),
    ("1-3 a\nb", "3: A dice table's line has a total"),
    ("6-1 a", "2: A range goes upward"),
    ("4-6 a\n1-3 b", "3: A dice table's lines go upward."),
    ("2* 1-6 a", "2: A dice table's line has a total"),
    ("", "1: The table t has no lines yet."),
  )
  expect mistake_in("# t (d6)\n{lines}").starts_with(mistake)
}

test "a call that would be refused in the story is a mistake" {
  (call, mistake) = each(
    ("@t(2d6>=7)", "A table's dice can't have a target."),
    ("\{@t(2d1)}", "A die has from 2 to 100 sides."),
    ("@t+9999", "A bonus or a target goes from -9999 to 9999."),
    ("\{@a+1}", "There's no table called a+1."),
  )
  expect mistake_in("# a\n{call}\n# t (d6+1)\n1+ x") == "2: {mistake}"
}
