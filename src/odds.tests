import ./dice { Face, Throw }

// Lists every way that the dice can fall.
fn every_fall(pools: [Pool]) -> List<List<List<Face>>> {
  var falls: List<List<List<Face>>> = [pools.map(_ => List<Face>())]
  for index, pool in pools {
    for _ in 0..pool.count {
      var longer = List<List<List<Face>>>()
      for fall in falls {
        for face in 1..=pool.sides {
          var next = copy fall
          next[index].push(face)
          longer.push(next)
        }
      }

      falls = longer
    }
  }

  falls
}

fn check_against_every_fall(text: Str) {
  rolled = dice.parse(text)
  check_against_falls(of(rolled), rolled, every_fall(rolled.pools))
  expect rolled.extremes() == (of(rolled).low, of(rolled).high())
}

fn check_against_falls(odds: Odds, rolled: Dice, falls: [List<List<Face>>]) {
  totals = falls.map(faces => Throw { dice: rolled, faces }.total())
  expect totals.min() == odds.low and totals.max() == odds.high()
  for index, ways in odds.ways {
    expect ways == totals.count(total => total == odds.low + index)
  }
}

test "the odds of every small pool match the totals of all its throws" {
  count = each(1..6)
  pool = "{count}d{each(2, 3, 5)}{each("kh", "kl")}{each(1..count + 1)}"
  check_against_every_fall(each("", "3-", "d4+", "2d3kh1-") + pool)
}

test "the odds of dice that people roll match the totals of all their throws" {
  check_against_every_fall(each("4d6kh3", "2d20kl1+5", "3d20kh2", "2d100kh1", "d8+2d6-d4-1"))
}

fn chance(text: Str) -> Text {
  rolled = dice.parse(text)
  of(rolled).chance_to_meet(rolled.target else panic("it has no target")).text()
}

test "well-known dice have their well-known chances" {
  expect chance("2d6=7") == "1/6 ≈ 16.7%"
  expect chance("d20+3>=15") == "9/20 = 45%"
  expect chance("d8<2") == "1/8 = 12.5%"
  expect chance("2d20kh1=20") == "39/400 ≈ 9.8%"
  expect chance("4d6kh3=18") == "7/432 ≈ 1.6%"
  expect chance("d6>6") == "impossible" and chance("d6<=6") == "certain"
}

test "the largest dice are still counted exactly" {
  expect chance("16d100=1600") == "1/1{"0".repeat(32)} < 0.1%"
  expect chance("16d100kh15>15") == "{"9".repeat(32)}/1{"0".repeat(32)} > 99.9%"
  expect chance("41d6>143") == "1/2 = 50%"
  expect of(dice.parse("50d4kl25")).outcomes() == 1_267_650_600_228_229_401_496_703_205_376
}

data SmallPool { count: u8, sides: u8, kept: u8, keeps_lowest: Bool }

fn SmallPool.text(self) -> Text {
  count = 1 + @count % 3
  "{count}d{2 + @sides % 4}{if @keeps_lowest { "kl" } else { "kh" }}{1 + @kept % count}"
}

test "once some dice have fallen, the odds are those of the throws that begin with them" (
  first: SmallPool,
  second: SmallPool,
  is_subtracted: Bool,
  choice: u16,
  fallen_counts: [u8; 2],
) {
  rolled = dice.parse("{first.text()}{if is_subtracted { "-" } else { "+" }}{second.text()}+2")
  falls = every_fall(rolled.pools)
  seen = falls[choice % falls.size]
  fallen = List.filled_by(2, index => copy seen[index].first_items(fallen_counts[index] % 4))
  possible = falls.filter(faces => every i in 0..2 { faces[i][..fallen[i].size] == fallen[i] })
  check_against_falls(given(rolled, fallen), rolled, possible)
}

test "in a large pool that keeps every die, those that have fallen count as a bonus" {
  expect given(dice.parse("16d100"), [[100, 7]]) == of(dice.parse("14d100+107"))
  expect given(dice.parse("42d6"), [[1]]) == of(dice.parse("41d6+1"))
}

// Reads the words back as numbers, and checks them against the true chance.
fn check_wording(text: Str, ways: Int, out_of: Int) {
  if ways == 0 or ways == out_of {
    expect text == if ways == 0 { "impossible" } else { "certain" }
    return
  }

  [fraction, sign, percentage] = text.words().list() else panic("a chance has three parts")
  expect fraction == "{ways / ways.gcd(out_of)}/{out_of / ways.gcd(out_of)}"
  (whole, tenth) = percentage.trim_suffix("%").cut('.')
  tenths = "{whole}{tenth else "0"}".to_int() else panic("a percentage is a number")
  excess = tenths * out_of - ways * 1000
  expect 0 < tenths < 1000 and match sign {
    "=" => excess == 0
    "≈" => 0 < 2 * excess.abs() <= out_of
    "<" => tenths == 1 and excess > 0
    ">" => tenths == 999 and excess < 0
    else => false
  }
}

test "any chance is worded truly, in its lowest terms" (hits: u32, misses: u32) {
  out_of = max(Int(hits) + misses, 1)
  check_wording(Chance { ways: hits, out_of }.text(), hits, out_of)
}

test "the chance that's shown is the share of throws that say success" (
  first: SmallPool,
  second: SmallPool,
  is_subtracted: Bool,
  bonus: i8,
  comparison: dice.Comparison,
  margin: u8,
) {
  pools = "{first.text()}{if is_subtracted { "-" } else { "+" }}{second.text()}"
  target = "{comparison.symbol}{Int(bonus) + margin % 16 - 4}"
  rolled = dice.parse("{pools}{if bonus < 0 { "" } else { "+" }}{bonus}{target}")
  results = every_fall(rolled.pools).map(faces => Throw { dice: rolled, faces }.result())
  check_wording(
    chance(rolled.text()),
    results.count(text => text.ends_with("(success)")),
    results.size,
  )
}

fn power(base: Int, exponent: Int) -> i128 {
  var product: i128 = 1
  for _ in 0..exponent { product *= base }
  product
}

test "pools that are too large to list match the formula for their best or worst die" {
  (count, sides) = each((50, 4), (42, 6), (25, 20), (16, 100))
  best = List.filled_by(sides, below => power(below + 1, count) - power(below, count))
  expect of(dice.parse("{count}d{sides}kh1")).ways == best
  expect of(dice.parse("{count}d{sides}kl1")).ways == best.reversed()
}

test "counting kept dice agrees with the proved count, when all of a large pool are kept" {
  rolled = dice.parse(each("50d4", "42d6", "25d20"))
  expect of_kept_dice(rolled.pools[0], []) == of(rolled)
}
