fn found_in(text: Str) -> Modifier { parse(text[..size_in(text)]) }

test "a bonus adds to the heading's dice, and other dice replace them" {
  (typed, written, thrown) = each(
    ("", "", "2d6+1"),
    ("+0", "", "2d6+1"),
    ("+2.", "+2", "2d6+3"),
    ("-01+5", "-1", "2d6"),
    ("(3D6kh2)+1", "(3d6kh2)", "3d6kh2"),
    ("(10-d%) (or so)", "(-d100+10)", "-d100+10"),
  )
  expect found_in(typed).text() == written
  expect found_in(typed).applied_to(dice.parse("2d6+1"))?.text() == thrown
}

expect size_in(each(" +2", "+ 2", "+", "-like", "+1d4", "+d4", "(s)", " (2d6)", "(")) == 0
expect found_in("+9999").applied_to(dice.parse("d6+1")) is none

test "a bonus or dice that a table can't take are refused, with the reason" {
  expect found_in("(2d6>=7)") fails :has_target
  expect found_in("(2d1)") fails :bad_sides
  expect found_in("(7)") fails :malformed
  expect found_in(each("(2d6", "(2d6 and so on", "(2d6 + d4)")) fails :bad_parentheses
  expect found_in(each("+10000", "-99999999999999999999")) fails :bad_number
}
