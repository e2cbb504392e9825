import ./story { Snippet }

// The cursor is at the |, or else at the end.
fn find(typed: Str) -> Expression? {
  var written = Story.new()
  _ = written.splice(0, 0, Snippet { text: typed.replace("|", "") })
  at_cursor(written, typed.find_or_end('|'), Set.of([Text("mood")]))
}

fn found(typed: Str) -> Text {
  expression = find(typed) else return ""
  text = typed.replace("|", "")
  text[expression.from..expression.to]
}

test "dice are found in the middle of a sentence" {
  expect found("Mira swings: d20+3>=15") == "d20+3>=15"
  expect found("for 2d6 + 3 damage.") == "2d6 + 3"
  expect found("we take [+2d6 coins]") == "2d6"
  expect found("d4, then 2d|6+1, then d8") == "2d6+1"
  expect found("3+d6") == "3+d6"
  expect found("攻撃2d6") == "2d6"
}

test "the words around dice aren't taken with them" {
  expect found(each("Day 3 - d6", "a d6-sided coin", "d6+", "d6 >= ", "d6 3")) == "d6"
}

test "a hyphen, a phrase's sign, or the punctuation of a list or a pause isn't part of the dice" {
  expect found(each("half-2d6", "[-2d6 hp]", "- 2d6", "so --2d6", "Wait...2d6", "Room 1,2d6"))
    == "2d6"
  expect found("d6,2+d8") == "2+d8" and found("a .5+d8") == ".5+d8"
}

test "other words aren't dice" {
  expect found(each("", "we had 6", "R2D2", "and6", "3d", "2d6\nnext", "a |2d6")) == ""
}

test "dice that aren't allowed are found whole, so that no part of them is rolled" {
  expect find("4d6dl1")?.meaning == :bad_dice(:malformed)
  expect find("d1000")?.meaning == :bad_dice(:bad_sides)
}

test "a table is found by its name" {
  expect find("We meet @Stranger's dog")?.meaning == :table("stranger")
  expect find("@d6")?.meaning == :table("d6")
  expect find("@")?.meaning == :table("")
}

test "only a dice table's name takes a bonus or dice with it" {
  for typed in ["@mood+2", "@Mood-1", "@mood(3d6kh2+1)", "@mood(2d6 + d4)", "@mood(2d6"] {
    expect found("Osk is {typed}, we think") == typed
  }

  expect found("@pack+2") == "@pack" and found("@pack(2d6)") == "2d6"
  expect found("@mood+1d4") == "1d4" and found("@mood (2d6)") == "2d6"
}

test "any text can follow a dice table" (after: Text) {
  _ = found("@mood{each("", "+", "(", "(2")}|{after}")
}

test "any text can be searched" (before: Text, after: Text) { _ = found("{before}d6|{after}") }

data Term { is_die: Bool, number: u8, has_space_before: Bool, has_space_after: Bool }
type Terms = List<Term> where it.size <= 4

fn Term.text(self) -> Text { "{if @is_die { "d" } else { "" }}{2 + @number % 99}" }

fn Term.plus(self) -> Text {
  "{if @has_space_before { " " } else { "" }}+{if @has_space_after { " " } else { "" }}"
}

test "all that's added up for a target counts, however it's spaced" (front: Terms, back: Terms) {
  before = front.map(term => term.text() + term.plus()).join("")
  after = back.map(term => term.plus() + term.text()).join("")
  sum = "{before}d20{after}{each(">=15", " < 15")}"
  expect found("Day 3 - {sum} to leap") == sum
}

type Sum = List<(Term, Bool)> where 1 <= it.size <= 4

// Writes the terms with a minus before those that are subtracted, and `tail` on one of them.
fn sum_text(terms: [(Term, Bool)], tail: Str = "", tailed: Size = 0) -> Text {
  var text = ""
  for index, (term, is_subtracted) in terms {
    if is_subtracted { text.add("-") } else if index > 0 { text.add(term.plus()) }
    text.add(term.text() + if index == tailed { tail } else { "" })
  }

  text
}

test "the dice that are read have the totals of the sum that was written" (terms: Sum) {
  sum = "{sum_text(terms)}+d20>=10"
  var lowest = 1, highest = 20
  for (term, is_subtracted) in terms {
    most = 2 + Int(term.number) % 99
    least = if term.is_die { 1 } else { most }
    lowest += if is_subtracted { -most } else { least }
    highest += if is_subtracted { -least } else { most }
  }

  typed = each("", "Go!\n", "Mira lifts it with ", "She tries (", "[= ") + sum
  expect found(typed) == sum
  expect find(typed)?.meaning is some(:dice(rolled)) and rolled.extremes() == (lowest, highest)
}

test "no part of a sum is rolled if any of its numbers has a comma or a point" (
  terms: Sum,
  tailed: u8,
) {
  tail = each(",000", ".5", ",250,000.75")
  sum = sum_text(terms, tail, tailed % 5)
    + "+d20>=10"
    + if tailed % 5 >= terms.size { tail } else { "" }
  for cursor in 1..=sum.size {
    typed = "We find {sum[..cursor]}|{sum[cursor..]}, or so."
    expect found(typed) == sum and find(typed)?.meaning is some(:bad_dice(_))
  }
}
