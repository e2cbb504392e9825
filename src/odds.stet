// Exact odds. Every way that the dice can fall is counted in whole numbers, with no floats.
import ./dice { Dice, Face, Pool, Target }

// `ways[i]` is how many ways there are to get a total of `low + i`.
pub data Odds { low: Int, ways: List<i128> }

pub data Chance { ways: i128, out_of: i128 } where 0 <= ways <= out_of and out_of > 0

// A die whose faces run from `low` to `high`. One that's subtracted has negative faces.
data Die { low: Int, high: Int } where low <= high

// What the odds mean: try each face of the last die, and let the others make up the rest.
spec fn ways_to_make(hand: [Die], total: Int) -> Int {
  claim result == 0 or lowest(hand) <= total <= highest(hand)
  decreases (hand.size, 0)

  die = hand.last() else return if total == 0 { 1 } else { 0 }
  ways_by_face(hand[..hand.size - 1], die.low, die.high + 1, total)
}

spec fn ways_by_face(others: [Die], low: Int, end: Int, total: Int) -> Int {
  claim result == 0 or lowest(others) + low <= total < highest(others) + end
  decreases (others.size, max(end - low, 0))

  if end <= low { return 0 }
  ways_by_face(others, low, end - 1, total) + ways_to_make(others, total - (end - 1))
}

spec fn lowest(hand: [Die]) -> Int { hand.sum(die => die.low) }
spec fn highest(hand: [Die]) -> Int { hand.sum(die => die.high) }

spec fn single_dice(pools: [Pool]) -> [Die] {
  pool = pools.last() else return []
  low = if pool.is_subtracted { -pool.sides } else { 1 }
  die = Die { low, high: low + pool.sides - 1 }
  with_copies(single_dice(pools[..pools.size - 1]), die, pool.count)
}

spec fn with_copies(hand: [Die], die: Die, count: Int) -> [Die] {
  if count <= 0 { hand } else { with_copies(hand, die, count - 1) + [die] }
}

spec fn ways_at(odds: Odds, total: Int) -> Int {
  if 0 <= total - odds.low < odds.ways.size { odds.ways[total - odds.low] } else { 0 }
}

spec fn counts(odds: Odds, hand: [Die], bonus: Int) -> Bool {
  odds.low == lowest(hand) + bonus
    and odds.ways.size == highest(hand) - lowest(hand) + 1
    and every i in 0..odds.ways.size { odds.ways[i] == ways_to_make(hand, lowest(hand) + i) }
}

pub fn of(rolled: Dice) -> Odds {
  // **Exact odds.** Where no die is dropped, each total has just the ways that there are to make
  // it.
  claim if rolled.pools.all(pool => pool.kept == pool.count) {
    counts(result, single_dice(rolled.pools), rolled.bonus)
  }

  var odds = Odds { low: rolled.bonus, ways: [1] }
  for index, pool in rolled.pools {
    // The odds so far are those of the pools before this one.
    invariant if rolled.pools.all(each => each.kept == each.count) {
      counts(odds, single_dice(rolled.pools[..index]), rolled.bonus)
    }

    if pool.kept < pool.count {
      odds = odds.plus(of_kept_dice(pool, []))
      continue
    }

    die = die_of(pool)
    spec earlier = single_dice(rolled.pools[..index])
    for added in 0..pool.count {
      invariant if rolled.pools.all(each => each.kept == each.count) {
        counts(odds, with_copies(earlier, die, added), rolled.bonus)
      }

      next = odds.plus_die(die)
      proof one_more_die(odds, next, with_copies(earlier, die, added), die, rolled.bonus)
      odds = next
    }
  }

  odds
}

// The odds when the first dice of each pool have already fallen, and show these faces.
pub fn given(rolled: Dice, fallen: [List<Face>]) -> Odds {
  var odds = Odds { low: rolled.bonus, ways: [1] }
  for index, pool in rolled.pools { odds = odds.plus(of_kept_dice(pool, fallen[index])) }
  odds
}

fn die_of(pool: Pool) -> Die {
  if pool.is_subtracted {
    Die { low: -pool.sides, high: -1 }
  } else {
    Die { low: 1, high: pool.sides }
  }
}

spec fn ways_with(odds: Odds, die: Die, total: Int) -> Int {
  range_list(die.low, die.high + 1).sum(face => ways_at(odds, total - face))
}

spec fn adds_die(before: Odds, die: Die, after: Odds) -> Bool {
  after.low == before.low + die.low
    and after.ways.size == before.ways.size + die.high - die.low
    and every i in 0..after.ways.size { after.ways[i] == ways_with(before, die, after.low + i) }
}

fn Odds.plus_die(self, die: Die) -> Odds {
  claim adds_die(self, die, result)

  low = @low + die.low
  var ways = List<i128>()
  for index in 0..@ways.size + die.high - die.low {
    var sum: i128 = 0
    for face in die.low..die.high + 1 {
      invariant sum == range_list(die.low, face).sum(each => ways_at(self, low + index - each))

      sum += @ways_to_total(low + index - face)
    }

    ways.push(sum)
  }

  Odds { low, ways }
}

proof fn one_more_die(before: Odds, after: Odds, hand: [Die], die: Die, bonus: Int) {
  require adds_die(before, die, after)
  claim if counts(before, hand, bonus) { counts(after, hand + [die], bonus) }

  if counts(before, hand, bonus) {
    prove every i in 0..after.ways.size {
      after.ways[i] == ways_to_make(hand + [die], lowest(hand + [die]) + i)
    } by {
      same_by_face(before, hand, bonus, die.low, die.high + 1, after.low + i)
    }
  }
}

proof fn same_by_face(odds: Odds, hand: [Die], bonus: Int, low: Int, end: Int, total: Int) {
  require counts(odds, hand, bonus)
  claim range_list(low, end).sum(face => ways_at(odds, total - face))
    == ways_by_face(hand, low, end, total - bonus)
  decreases max(end - low, 0)

  if end > low { same_by_face(odds, hand, bonus, low, end - 1, total) }
}

fn Odds.plus(self, other: Odds) -> Odds {
  var ways = List.filled(@ways.size + other.ways.size - 1, i128(0))
  for i, ours in @ways {
    for j, theirs in other.ways { ways[i + j] += ours * theirs }
  }

  Odds { low: @low + other.low, ways }
}

fn of_kept_dice(pool: Pool, fallen: [Face]) -> Odds {
  // Keeping the lowest dice mirrors the faces and the totals. Subtracting them mirrors the totals.
  var ways = ways_keeping_highest(pool, fallen.map(face => if pool.keeps_lowest {
    pool.sides + 1 - face
  } else {
    face
  }))

  if pool.keeps_lowest != pool.is_subtracted { ways.reverse() }

  // The dice that have fallen can rule out the totals at either end.
  first = ways.find_where(count => count > 0) else panic("dice have a total")
  last = ways.find_last_where(count => count > 0) else panic("dice have a total")
  Odds { low: die_of(pool).low * pool.kept + first, ways: ways[first..last + 1] }
}

// Goes through the faces from the highest down, and chooses which of the remaining dice show each.
// The dice that are chosen first are the ones that are kept. The result starts at the lowest total.
fn ways_keeping_highest(pool: Pool, fallen: [Int]) -> List<i128> {
  // `ways[placed][sum]` counts the ways to give `placed` dice faces whose kept ones add up to
  // `sum`.
  var ways = List.filled(pool.count + 1, List.filled(pool.kept * pool.sides + 1, i128(0)))
  ways[0][0] = 1
  for face in reverse 1..pool.sides + 1 {
    // A die that has fallen leaves no choice, so every way moves on by that one die.
    for _ in 0..fallen.count(each => each == face) {
      for placed in reverse 0..pool.count {
        gain = if placed < pool.kept { face } else { 0 }
        for sum in 0..=min(placed, pool.kept) * pool.sides {
          ways[placed + 1][sum + gain] += replace(edit ways[placed][sum], 0)
        }
      }
    }

    // In this order, a row is read before any dice with this face are added to it.
    available = pool.count - fallen.count(each => each < face)
    for placed in reverse 0..available {
      remaining = available - placed
      var choices: i128 = 1
      for showing in 1..=remaining {
        choices = choices * (remaining - showing + 1) / showing
        gain = face * min(showing, max(pool.kept - placed, 0))
        for sum in 0..=min(placed, pool.kept) * pool.sides {
          ways[placed + showing][sum + gain] += ways[placed][sum] * choices
        }
      }
    }
  }

  copy ways[pool.count][pool.kept..]
}

pub fn Odds.high(self) -> Int { @low + @ways.size - 1 }

fn Odds.ways_to_total(self, total: Int) -> i128 {
  if @low <= total <= @high() { @ways[total - @low] } else { 0 }
}

pub fn Odds.outcomes(self) -> i128 { @ways.sum() }

pub fn Odds.chance_to_meet(self, target: Target) -> Chance {
  claim result.out_of == @ways.sum()
  claim result.ways
    == range_list(0, @ways.size).sum(i => if target.allows(@low + i) { @ways[i] } else { 0 })

  var ways: i128 = 0
  for index, count in @ways {
    if target.is_met_by(@low + index) { ways += count }
  }

  Chance { ways, out_of: @outcomes() }
}

// **The chance of a target.** Where no die is dropped, it's the ways to make the totals that meet
// it, out of the ways to make any total.
pub proof fn chance_is_exact(rolled: Dice, target: Target) {
  require rolled.pools.all(pool => pool.kept == pool.count)

  spec hand = single_dice(rolled.pools)
  spec totals = range_list(lowest(hand), highest(hand) + 1)
  claim if of(rolled) returns odds and odds.chance_to_meet(target) returns chance {
    chance.out_of == totals.sum(total => ways_to_make(hand, total))
      and chance.ways == totals.sum(total => if target.allows(total + rolled.bonus) {
        ways_to_make(hand, total)
      } else {
        0
      })
  }
}

// The numbers that a chance is shown with. `tenths` counts tenths of a percent.
data Figures { top: i128, bottom: i128, tenths: i128 }

fn Chance.figures(self) -> Figures {
  // The fraction is the chance itself, and the percentage is the nearest one.
  claim result.bottom > 0 and result.top * @out_of == @ways * result.bottom
  claim -@out_of < 2 * (result.tenths * @out_of - @ways * 1000) <= @out_of

  divisor = common_divisor(@ways, @out_of)
  Figures {
    top: @ways / divisor,
    bottom: @out_of / divisor,
    tenths: (@ways * 2000 + @out_of) / (@out_of * 2),
  }
}

// Each way of wording a chance, and when it would be true.
spec fn Chance.is_told_by(self, text: Str, shown: Figures) -> Bool {
  fraction = "{shown.top}/{shown.bottom}"
  (whole, tenth) = (shown.tenths / 10, shown.tenths % 10)
  percentage = if tenth == 0 { "{whole}%" } else { "{whole}.{tenth}%" }
  is_exact = shown.tenths * @out_of == @ways * 1000
  (text == "impossible" and @ways == 0)
    or (text == "certain" and @ways == @out_of)
    or (text == fraction + " < 0.1%" and 0 < @ways * 1000 < @out_of)
    or (text == fraction + " > 99.9%" and @out_of * 999 < @ways * 1000 < @out_of * 1000)
    or (text == fraction + " = " + percentage and 0 < shown.tenths < 1000 and is_exact)
    or (text == fraction + " ≈ " + percentage and 0 < shown.tenths < 1000 and not is_exact)
}

// The fraction in its lowest terms, and then a percentage, as in "9/20 = 45%" or "1/6 ≈ 16.7%".
pub fn Chance.text(self) -> Text {
  // **A rounded figure says so.** What's merely unlikely never reads as 0%, and what's merely
  // likely never as 100%.
  claim @is_told_by(result, @figures())

  Figures { top, bottom, tenths } = @figures()
  if @ways == 0 { return "impossible" }
  if @ways == @out_of { return "certain" }

  fraction = "{top}/{bottom}"
  if tenths == 0 { return "{fraction} < 0.1%" }
  if tenths == 1000 { return "{fraction} > 99.9%" }

  sign = if tenths * @out_of == @ways * 1000 { "=" } else { "≈" }
  percentage = if tenths % 10 == 0 { "{tenths / 10}%" } else { "{tenths / 10}.{tenths % 10}%" }
  "{fraction} {sign} {percentage}"
}

fn common_divisor(first: i128, second: i128) -> i128 {
  require first >= 0, second > 0
  claim result > 0 and first % result == 0 and second % result == 0

  rest = first % second
  if rest == 0 { return second }
  common_divisor(second, rest)
}
