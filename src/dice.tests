test "each spelling reads as its plain form" {
  (typed, plain) = each(
    ("1D20", "d20"),
    ("d%", "d100"),
    ("2+2d6-5", "2d6-3"),
    ("d8+0", "d8"),
    ("2d20k", "2d20kh1"),
    ("2d20kl", "2d20kl1"),
    ("3d6kl3", "3d6"),
    ("4d6kh3-d4+1>=-2", "4d6kh3-d4+1>=-2"),
    ("d6<3", "d6<3"),
  )
  expect parse(typed).text() == plain
  expect parse(typed) == parse(plain)
}

test "the largest dice are allowed" {
  text = each("50d4", "42d6", "25d20", "16d100", "d2+9999=-9999")
  expect parse(text).text() == text
}

test "dice that are malformed or too large are refused, with the reason" {
  expect parse(
    each("", "7", "d", "2d6+", "2d6>=", "2d6 ", "2d6é", "-d6", "d6>1>2")
  ) fails :malformed
  expect parse(each("0d6", "51d2", "30d2+21d2", "99999999999999999999d6")) fails :bad_count
  expect parse(each("d0", "d1", "d101", "d99999999999999999999")) fails :bad_sides
  expect parse(each("2d6kh0", "2d6kl3")) fails :bad_keep
  expect parse(each("d6+10000", "d6+9999+1", "d6>10000")) fails :bad_number
  expect parse(each("43d6", "17d100")) fails :too_many_outcomes
}

test "a throw adds up the dice that are kept" {
  best = Throw { dice: parse("4d6kh3-d4+2"), faces: [[5, 1, 3, 6], [4]] }
  expect best.result() == "12" and best.working() == "[5 (1) 3 6] - [4] + 2"

  worst = Throw { dice: parse("3d20kl1-9"), faces: [[7, 7, 12]] }
  expect worst.result() == "-2" and worst.working() == "[7 (7) (12)] - 9"
}

test "a throw says whether it met its target" {
  met = Throw { dice: parse("d6" + each(">=4", "<=4", ">3", "<5", "=4")), faces: [[4]] }
  missed = Throw { dice: parse("d6" + each(">=5", "<=3", ">4", "<4", "=3")), faces: [[4]] }
  expect met.result() == "4 (success)" and missed.result() == "4 (failure)"
}

test "a die lands on each of its faces about as often" {
  die = parse("d6")
  var seen = [0; 6]
  for _ in 0..6000 { seen[die.throw().total() - 1] += 1 }
  expect seen.all(count => 800 < count < 1200)
}

test "the same handful can be read another way" {
  thrown = Throw { dice: parse("d6+d8+d6"), faces: [[2], [7], [5]] }
  other = parse("d8-2d6kh1+1")
  expect other.is_same_handful(thrown.dice)
  expect other.throw_keeping([thrown]).working() == "[7] - [(2) 5] + 1"
}
