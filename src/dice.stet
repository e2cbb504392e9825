// Dice expressions, such as 2d6+1, 4d6kh3 and d20+5>=15: reading, writing and throwing them.
import json { Json }

const max_dice = 50
const max_sides = 100
const max_number = 9999

// The odds count every way that the dice can fall, in an i128. This leaves room in one to turn a
// count into a percentage.
const max_outcomes: i128 = 1_000_000_000_000_000_000_000_000_000_000_000

pub type Count = Int where 1 <= it <= max_dice
pub type Sides = Int where 2 <= it <= max_sides
pub type Face = Int where 1 <= it <= max_sides
pub type Number = Int where -max_number <= it <= max_number

// Dice of one kind. Only the `kept` highest or lowest of them count.
pub data Pool {
  count: Count,
  sides: Sides,
  kept: Count,
  keeps_lowest: Bool = false,
  is_subtracted: Bool = false,
} where kept <= count

// A symbol comes before any that it starts with, since the parser takes the first that matches.
pub table Comparison | symbol: Str {
  at_least           | ">="
  at_most            | "<="
  above              | ">"
  below              | "<"
  exactly            | "="
}

pub data Target { comparison: Comparison, number: Number }

pub data Dice { pools: List<Pool>, bonus: Number = 0, target: Target? = none }

// Dice that have fallen. `faces` has a list for each pool.
pub data Throw { dice: Dice, faces: List<List<Face>> } where can_show(dice.pools, faces)
pub Throw is Json

pub table Problem   | message: Str {
  malformed         | "Dice look like 2d6, d20+5, 4d6kh3 or d20+5>=15."
  bad_count         | "Roll from 1 to 50 dice at a time."
  bad_sides         | "A die has from 2 to 100 sides."
  bad_keep          | "Keep at least one die, and no more than you roll."
  bad_number        | "A bonus or a target goes from -9999 to 9999."
  split_number      | "A sum takes whole numbers with no comma or point, such as 1000."
  too_many_outcomes | "That's too many large dice to give exact odds for. Roll them in two goes."
  has_target        | "A table's dice can't have a target."
  bad_parentheses   | "A table's dice go in parentheses with no spaces, as in @reaction(3d6kh2+1)."
}

// Returns whether these pools can fall with these faces up.
pub fn can_show(pools: [Pool], faces: [List<Face>]) -> Bool {
  faces.size == pools.size and every i in 0..pools.size {
    faces[i].size == pools[i].count and faces[i].all(face => face <= pools[i].sides)
  }
}

// Returns whether the text begins as dice do, whether or not the rest makes sense.
pub fn starts_like_dice(text: Str) -> Bool {
  text.bytes[text.skip(0, digits)..] is ['d' | 'D', '0'..='9' | '%', ..]
}

// Where the digits at `from` end. A comma or a point among them, as in 1,000 or 1.5, is no end, so
// that such a number is never read in part.
pub fn number_end(text: Str, from: Size) -> Size {
  var end = text.skip(from, digits)
  while goes_on_with_number(text[end..], follows_dice: false) { end = text.skip(end + 1, digits) }
  end
}

// Returns whether the text starts with a comma or a point that's inside a number. The comma of
// "d6+1,2d8" is between two expressions.
pub fn goes_on_with_number(text: Str, follows_dice: Bool) -> Bool {
  if text.bytes is not [',' | '.', '0'..='9', ..] { return false }
  starts_dice = starts_like_dice(text[1..])
  if text[0] == '.' { return not (follows_dice and starts_dice) }
  text.skip(1, digits) == ",000".size or not (follows_dice or starts_dice)
}

pub fn check_numbers_are_whole(text: Str) {
  if text.has(',') or text.has('.') { fail Problem.split_number }
}

// A sum in the story may start with a minus, and a table's dice may not.
pub fn parse(text: Str, may_start_with_minus: Bool = false) -> Dice {
  lower = text.lower_ascii()
  var reader = Reader { rest: lower }, pools = List<Pool>(), bonus = 0
  var is_subtracted = may_start_with_minus and reader.accept("-")
  loop {
    if starts_like_dice(reader.rest) {
      pools.push(reader.pool(is_subtracted))
    } else {
      bonus += reader.number(is_subtracted)
    }

    is_subtracted = reader.accept("-")
    if not is_subtracted and not reader.accept("+") { break }
  }

  target = reader.target()
  if pools.is_empty() or not reader.rest.is_empty() { fail Problem.malformed }
  check_size(pools)
  Dice { pools, bonus: Number.of(bonus) else fail Problem.bad_number, target }
}

pub fn parse_for_table(text: Str) -> Dice {
  rolled = parse(text)
  if rolled.target is not none { fail Problem.has_target }
  rolled
}

fn check_size(pools: [Pool]) {
  if pools.sum(pool => pool.count) > max_dice { fail Problem.bad_count }
  var outcomes: i128 = 1
  for pool in pools {
    for _ in 0..pool.count {
      outcomes *= pool.sides
      if outcomes > max_outcomes { fail Problem.too_many_outcomes }
    }
  }
}

const digits = ascii_set("0123456789")

type Reader { rest: Str }

fn Reader.accept(edit self, prefix: Str) -> Bool {
  @rest = @rest.strip_prefix(prefix) else return false
  true
}

// Returns none if no digit comes next, and fails with `too_large` if the digits don't fit an Int.
fn Reader.unsigned(edit self, too_large: Problem) -> Int? {
  end = @rest.skip(0, digits)
  if end == 0 { return none }
  value = @rest[..end].to_int() else fail too_large
  @rest = @rest[end..]
  value
}

fn Reader.number(edit self, is_negative: Bool) -> Number {
  value = @unsigned(:bad_number) else fail Problem.malformed
  Number.of(if is_negative { -value } else { value }) else fail Problem.bad_number
}

fn Reader.pool(edit self, is_subtracted: Bool) -> Pool {
  count = Count.of(@unsigned(:bad_count) else 1) else fail Problem.bad_count
  if not @accept("d") { fail Problem.malformed }
  written = if @accept("%") { 100 } else { @unsigned(:bad_sides) else fail Problem.malformed }
  sides = Sides.of(written) else fail Problem.bad_sides

  is_lowest = @accept("kl")
  has_keep = is_lowest or @accept("kh") or @accept("k")
  kept = if has_keep { @unsigned(:bad_keep) else 1 } else { count }
  if not 1 <= kept <= count { fail Problem.bad_keep }
  Pool { count, sides, kept, keeps_lowest: is_lowest and kept < count, is_subtracted }
}

fn Reader.target(edit self) -> Target? {
  for comparison in Comparison.all {
    if @accept(comparison.symbol) {
      is_negative = @accept("-")
      return Target { comparison, number: @number(is_negative) }
    }
  }

  none
}

pub fn name(count: Count, sides: Sides) -> Text {
  if count == 1 { "d{sides}" } else { "{count}d{sides}" }
}

fn Pool.text(self) -> Text {
  var text = name(@count, @sides)
  if @kept < @count {
    text.add(if @keeps_lowest { "kl{@kept}" } else { "kh{@kept}" })
  }

  text
}

pub fn Dice.text(self) -> Text {
  var text = ""
  for index, pool in @pools {
    if pool.is_subtracted { text.add("-") } else if index > 0 { text.add("+") }
    text.add(pool.text())
  }

  if @bonus != 0 {
    text.add(if @bonus > 0 { "+{@bonus}" } else { "{@bonus}" })
  }

  if @target is some(target) { text.add("{target.comparison.symbol}{target.number}") }
  text
}

// The lowest total and the highest. Every total between them can come up.
pub fn Dice.extremes(self) -> (Int, Int) {
  var lowest: Int = @bonus, highest: Int = @bonus
  for pool in @pools {
    lowest += pool.kept * if pool.is_subtracted { -pool.sides } else { 1 }
    highest += pool.kept * if pool.is_subtracted { -1 } else { pool.sides }
  }

  (lowest, highest)
}

pub spec fn Target.allows(self, total: Int) -> Bool {
  if total < @number { return @comparison is :below | :at_most }
  if total > @number { return @comparison is :above | :at_least }
  @comparison is :exactly | :at_most | :at_least
}

pub fn Target.is_met_by(self, total: Int) -> Bool {
  claim result == @allows(total)

  match @comparison {
    :at_least => total >= @number
    :at_most => total <= @number
    :above => total > @number
    :below => total < @number
    :exactly => total == @number
  }
}

fn Pool.throw_one(self) -> Face { 1 + Random.below(@sides) }

pub fn Dice.throw(self) -> Throw {
  faces = @pools.map(pool => List<Face>.filled_by(pool.count, _ => pool.throw_one()))
  Throw { dice: self, faces }
}

spec fn number_with(pools: [Pool], sides: Int) -> Int {
  pools.sum(pool => if pool.sides == sides { pool.count } else { 0 })
}

pub spec fn Dice.has_same_dice(self, other: Dice) -> Bool {
  every sides: Sides {
    number_with(@pools, sides) == number_with(other.pools, sides)
  }
}

// Returns whether a player would pick up the same dice for both.
pub fn Dice.is_same_handful(self, other: Dice) -> Bool {
  claim result == @has_same_dice(other)

  (@pools + other.pools).all(
    pool => count_with(@pools, pool.sides) == count_with(other.pools, pool.sides)
  )
}

pub fn Dice.shares_a_kind(self, other: Dice) -> Bool {
  @pools.any(ours => other.pools.any(theirs => ours.sides == theirs.sides))
}

fn count_with(pools: [Pool], sides: Sides) -> Int {
  claim result == number_with(pools, sides)

  pools.filter(pool => pool.sides == sides).sum(pool => pool.count)
}

// The faces of the dice with so many sides in the first `end` pools, in the order that they fell.
spec fn showing(pools: [Pool], faces: [List<Face>], sides: Int, end: Int) -> [Face] {
  if not 0 < end <= min(pools.size, faces.size) { return [] }
  earlier = showing(pools, faces, sides, end - 1)
  if pools[end - 1].sides == sides { earlier + faces[end - 1] } else { earlier }
}

spec fn Throw.shows(self, sides: Int) -> [Face] {
  claim result.size == number_with(@dice.pools, sides) by {
    one_face_each(self, sides, @faces.size)
  }

  showing(@dice.pools, @faces, sides, @faces.size)
}

spec fn start_alike(ours: [Face], theirs: [Face]) -> Bool {
  every i in 0..min(ours.size, theirs.size) { ours[i] == theirs[i] }
}

// For each kind of die, both have the same faces in the same order, until one of them runs out.
pub spec fn Throw.has_same_faces(self, other: Throw) -> Bool {
  every sides: Sides { start_alike(@shows(sides), other.shows(sides)) }
}

pub spec fn all_agree(throws: [Throw]) -> Bool {
  every one in throws {
    every other in throws { one.has_same_faces(other) }
  }
}

pub fn Throw.agrees_with(self, other: Throw) -> Bool {
  claim if result { @has_same_faces(other) }

  @dice.pools.all(pool => {
    (ours, theirs) = (@faces_with(pool.sides), other.faces_with(pool.sides))
    ours.first_items(theirs.size) == theirs.first_items(ours.size)
  })
}

fn Throw.faces_with(self, sides: Sides) -> List<Face> {
  claim result == @shows(sides)

  var found = List<Face>()
  for index, pool in @dice.pools {
    if pool.sides == sides { found.extend(@faces[index]) }
  }

  found
}

// The faces that one pool takes over from the earlier throws of its roll.
pub fn Dice.staying(self, index: Size, earlier: [Throw]) -> List<Face> {
  spec sides = @pools[index].sides
  spec start = number_with(@pools[..index], sides)
  claim result.size <= @pools[index].count
  claim every throw in earlier {
    result.size >= min(@pools[index].count, throw.shows(sides).size - start)
  }

  claim if all_agree(earlier) {
    every throw in earlier {
      every i in start..min(start + result.size, throw.shows(sides).size) {
        result[i - start] == throw.shows(sides)[i]
      }
    }
  }

  pool = @pools[index]
  fallen =
    earlier.map(throw => throw.faces_with(pool.sides)).max_by(faces => faces.size) else return []
  used = count_with(@pools[..index], pool.sides)
  if used >= fallen.size { [] } else { copy fallen[used..].first_items(pool.count) }
}

// Leaves the dice of a roll's earlier throws as they lie, and throws any more that are needed.
pub fn Dice.throw_keeping(self, earlier: [Throw]) -> Throw {
  proved require all_agree(earlier)
  claim result.dice == self and every throw in earlier { result.has_same_faces(throw) }
  claim if any throw in earlier { throw.dice.has_same_dice(self) } { Random.below never called }

  var faces = List<List<Face>>()
  for index, pool in @pools {
    invariant faces.size == index
    invariant every sides: Sides {
      showing(@pools, faces, sides, index).size == number_with(@pools[..index], sides)
        and every throw in earlier {
          start_alike(showing(@pools, faces, sides, index), throw.shows(sides))
        }
    }

    var shown = @staying(index, earlier)
    while shown.size < pool.count { shown.push(pool.throw_one()) }

    faces.push(shown)
  }

  Throw { dice: self, faces }
}

proof fn one_face_each(throw: Throw, sides: Int, end: Size) {
  require end <= throw.dice.pools.size
  claim showing(throw.dice.pools, throw.faces, sides, end).size
    == number_with(throw.dice.pools[..end], sides)

  if end > 0 { one_face_each(throw, sides, end - 1) }
}

// If only the bonus or the target differs, then the same faces are in the same pools too.
pub proof fn faces_stay_in_their_pools(a: Throw, b: Throw) {
  require a.dice.pools == b.dice.pools, a.has_same_faces(b)
  claim a.faces == b.faces

  prove every index in 0..a.faces.size { a.faces[index] == b.faces[index] } by {
    same_pool(a, b, index, a.faces.size)
  }
}

proof fn same_pool(a: Throw, b: Throw, index: Size, end: Size) {
  spec pools = a.dice.pools

  require pools == b.dice.pools, index < end <= pools.size
  require showing(pools, a.faces, pools[index].sides, end)
    == showing(pools, b.faces, pools[index].sides, end)

  claim a.faces[index] == b.faces[index]

  if index < end - 1 { same_pool(a, b, index, end - 1) }
}

fn Pool.kept_faces(self, faces: [Face]) -> List<Face> {
  rising = faces.sorted()
  copy if @keeps_lowest { rising.first_items(@kept) } else { rising.last_items(@kept) }
}

pub fn Throw.total(self) -> Int {
  var total: Int = @dice.bonus
  for index, pool in @dice.pools {
    sum = pool.kept_faces(@faces[index]).sum()
    total += if pool.is_subtracted { -sum } else { sum }
  }

  total
}

// The words that go into the sentence.
pub fn Throw.result(self) -> Text {
  total = @total()
  target = @dice.target else return "{total}"
  if target.is_met_by(total) { "{total} (success)" } else { "{total} (failure)" }
}

// Shows each die, with those that don't count in parentheses, as in "[5 (1) 3 6] + 2".
pub fn Throw.working(self) -> Text {
  var text = ""
  for index, pool in @dice.pools {
    if pool.is_subtracted { text.add(" - ") } else if index > 0 { text.add(" + ") }
    var kept = pool.kept_faces(@faces[index]), shown = List<Text>()
    for face in @faces[index] {
      if kept.find(face) is some(at) {
        kept.remove(at)
        shown.push("{face}")
      } else {
        shown.push("({face})")
      }
    }

    text.add("[{shown.join(" ")}]")
  }

  bonus = @dice.bonus
  if bonus != 0 {
    text.add(if bonus > 0 { " + {bonus}" } else { " - {-bonus}" })
  }

  text.trim_start()
}

// The dice, their faces and the total, as in "2d6+1: [3 4] + 1 = 8".
pub fn Throw.summed(self) -> Text { "{@dice.text()}: {@working()} = {@total()}" }
