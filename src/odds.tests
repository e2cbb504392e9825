import ./dice { Face, Throw }

// Lists every way that the dice can fall.
fn every_fall(pools: [Pool]) -> List<List<List<Face>>> {
  var falls: List<List<List<Face>>> = [pools.map(_ => List<Face>())]
  for index, pool in pools {
    for _ in 0..pool.count {
      var longer = List<List<List<Face>>>()
      for fall in falls {
        for face in 1..=pool.sides {
          var next = copy fall
          next[index].push(face)
          longer.push(next)
        }
      }

      falls = longer
    }
  }

  falls
}

fn check_against_every_fall(text: Str) {
  rolled = dice.parse(text)
  totals = every_fall(rolled.pools).map(faces => Throw { dice: rolled, faces }.total())
  odds = of(rolled)
  expect totals.min() == odds.low and totals.max() == odds.high()
  for index, ways in odds.ways {
    expect ways == totals.count(total => total == odds.low + index)
  }
}

test "the odds of every small pool match the totals of all its throws" {
  count = each(1..6)
  pool = "{count}d{each(2, 3, 5)}{each("kh", "kl")}{each(1..count + 1)}"
  check_against_every_fall(each("", "3-", "d4+", "2d3kh1-") + pool)
}

test "so do the odds of dice that people roll" {
  check_against_every_fall(each("4d6kh3", "2d20kl1+5", "3d20kh2", "2d100kh1", "d8+2d6-d4-1"))
}

fn chance(text: Str) -> Text {
  rolled = dice.parse(text)
  of(rolled).chance_to_meet(rolled.target else panic("it has no target")).text()
}

test "well-known chances" {
  expect chance("2d6=7") == "1/6 ≈ 16.7%"
  expect chance("d20+3>=15") == "9/20 = 45%"
  expect chance("d8<2") == "1/8 = 12.5%"
  expect chance("2d20kh1=20") == "39/400 ≈ 9.8%"
  expect chance("4d6kh3=18") == "7/432 ≈ 1.6%"
  expect chance("d6>6") == "impossible" and chance("d6<=6") == "certain"
}

test "the largest dice are still counted exactly" {
  expect chance("16d100=1600") == "1/1{"0".repeat(32)} < 0.1%"
  expect chance("16d100kh15>15") == "{"9".repeat(32)}/1{"0".repeat(32)} > 99.9%"
  expect chance("41d6>143") == "1/2 = 50%"
  expect of(dice.parse("50d4kl25")).outcomes() == 1_267_650_600_228_229_401_496_703_205_376
}
