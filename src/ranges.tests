import ./dice

test "each way of writing a range is read" {
  (label, plain) = each(
    ("2", "2"),
    ("3-5", "3-5"),
    ("4-4", "4"),
    ("01–50", "1-50"),
    ("96-00", "96-100"),
    ("00", "100"),
    ("0", "0"),
    ("000", "0"),
    ("6-", "6-"),
    ("6–", "6-"),
    ("10+", "10+"),
  )
  line = "{label}{each("", ".", ":")}{each(" ", "   ", "\t")}2 wolves"
  (range, text) = parse_line(line)
  expect range.text() == plain and text == "2 wolves"
}

test "a line without a proper range is refused" {
  expect parse_line(
    each(
      "b",
      "a b",
      "3",
      "3.",
      "3.a",
      "-1 a",
      "+1 a",
      "1--2 a",
      "1-2-3 a",
      "1-2+ a",
      "3* a",
      "3:. a",
    )
  ) fails :malformed
  expect parse_line(each("6-1 a", "00-09 a")) fails :downward
  expect parse_line("{"9".repeat(30)} a") fails :too_large
}

fn lines_of(labels: Str) -> List<Range> { labels.words().list().map(label => parse_range(label)) }

test "the first total that's missing or doubled is found, with its line" {
  (labels, index, fault) = each(
    ("1-2 4-6", 1, Fault.missing(3)),
    ("1-3 3-6", 1, Fault.doubled(3)),
    ("1-5", 0, Fault.missing(6)),
    ("3-4 6", 0, Fault.missing(1)),
    ("1-6 9", 1, Fault.missing(7)),
    ("1-3 4-6 2", 2, Fault.doubled(2)),
    ("1-3 6-", 1, Fault.doubled(1)),
    ("3- 6-", 1, Fault.doubled(1)),
    ("1-3 4+ 6", 2, Fault.doubled(6)),
    ("1-2 5-6 3-4", 2, Fault.out_of_order),
  )
  expect flaw_in(lines_of(labels), 1, 6) == Flaw { index, fault }
}

expect flaw_in(lines_of(each("1-6", "6-", "1+", "3- 4 5+", "0 1-10 11-20")), 1, 6) is none

test "any three lines are judged as counting each total's lines would" {
  labels: List<Text> = ["1", "1-2", "2", "2-3", "3", "3-4", "4"]
  lines = List.filled_by(3, _ => parse_range(labels[each(0..labels.size)]))
  var expected: Fault? = none
  if not lines.map(line => line.low).is_sorted() { expected = :out_of_order }
  for total in reverse 1..5 {
    count = lines.count(line => line.low <= total <= line.high)
    if count == 0 { expected = :missing(total) }
    if count > 1 { expected = :doubled(total) }
  }

  expect flaw_in(lines, 1, 4)?.fault == expected
}

test "a total beyond either end gets the line at that end" {
  lines = lines_of("2 3-5 6")
  expect [-9, 2, 3, 5, 6, 99].map(total => line_for(lines, total)) == [0, 0, 1, 1, 2, 2]
}

test "a line's chance is that of all the totals that get it" {
  found = chances(lines_of("2 3-5 6-8 9-11 12"), odds.of(dice.parse("2d6+2")))
  expect found.map(chance => chance.ways) == [0, 3, 12, 15, 6]
  expect found.all(chance => chance.out_of == 36)
}
