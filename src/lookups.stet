// A roll on a dice table in the story. Unlike one that a line calls for, it can be corrected.
import ./decks { Decks }
import ./dice { Dice, Throw }
import ./draws { Draw, Pick }
import ./modifiers { Modifier }
import ./ranges
import ./tables { Tables }

// A dice table as the story asks for it. `dice` is what that comes to, with the bonus. It's none if
// that can't be worked out, as when the tables have a mistake.
pub data Call { table: Text, modifier: Modifier, dice: Dice? }

// `line` is the text of the line that the throw gave, and `contents` is what that line came to.
pub data Lookup { modifier: Modifier, throw: Throw, line: Text, contents: Draw }

pub fn Call.new(table: Text, modifier: Modifier, known: Tables) -> Call {
  if modifier is :dice(other) { return Call { table, modifier, dice: other } }
  heading = known.dice_of(table) else return Call { table, modifier, dice: none }
  Call { table, modifier, dice: modifier.applied_to(heading) }
}

pub fn Call.known_dice(self) -> Dice {
  @dice else panic("a call is only looked up if its dice are known")
}

pub fn Call.text(self) -> Text { "@{@table}{@modifier.text()}" }

// It's the same table, and it's written the same way or has the same dice. Dice that aren't known
// could be any, so that a mistake in the tables doesn't hand a player somebody else's roll.
pub spec fn Call.is_like(self, other: Call) -> Bool {
  @table == other.table
    and (@modifier == other.modifier
      or if @dice is some(ours) and other.dice is some(theirs) {
        ours.has_same_dice(theirs)
      } else {
        true
      })
}

pub fn Call.is_repeated_by(self, other: Call) -> Bool {
  claim result == @is_like(other)

  if @table != other.table { return false }
  if @modifier != other.modifier and @dice is some(ours) and other.dice is some(theirs) {
    return ours.is_same_handful(theirs)
  }

  true
}

pub fn Call.shares_a_die(self, other: Call) -> Bool {
  @table == other.table
    and @dice is some(ours)
    and other.dice is some(theirs)
    and ours.shares_a_kind(theirs)
}

pub fn Lookup.call(self) -> Call {
  Call { table: @contents.table, modifier: @modifier, dice: @throw.dice }
}

// The dice that both have show the same faces, and the same line came to the same thing.
pub spec fn Lookup.fell_like(self, other: Lookup) -> Bool {
  @contents.table == other.contents.table
    and @throw.has_same_faces(other.throw)
    and (@line != other.line or @contents == other.contents)
}

pub fn Lookup.agrees_with(self, other: Lookup) -> Bool {
  claim if result { @fell_like(other) }

  @contents.table == other.contents.table
    and @throw.agrees_with(other.throw)
    and (@line != other.line or @contents == other.contents)
}

// Its line is the one that its total calls for.
pub spec fn Lookup.is_given_by(self, known: Tables) -> Bool {
  known.by_name.get(@contents.table) is some(table) and table.gives(@throw.total(), @line)
}

pub spec fn Lookup.has_line_of(self, earlier: [Lookup]) -> Bool {
  any one in earlier { one.line == @line }
}

spec fn Call.has_dice_of(self, earlier: [Lookup]) -> Bool {
  @dice is some(rolled) and any one in earlier { one.throw.dice.has_same_dice(rolled) }
}

// Rolls on a dice table, which has to be in `known`. `earlier` has the readings of the roll that
// this corrects, whose dice stay as they lie, and whose lines aren't rolled again.
pub fn Call.roll(self, known: Tables, earlier: [Lookup], edit piles: Decks) -> Lookup {
  proved require every one in earlier {
    one.contents.table == @table and every other in earlier { one.fell_like(other) }
  }

  claim if fails { identical(piles, old piles) }
  claim if succeeds { result.call() == self and result.is_given_by(known) }
  claim if succeeds {
    every one in earlier { result.fell_like(one) and one.fell_like(result) }
  }

  // **A line is rolled once.** If the roll has had it, chance is only consulted for further dice.
  claim if succeeds {
    if result.has_line_of(earlier) {
      identical(piles, old piles)
    } else {
      draws.deals(old piles, known, result.contents.steps, piles)
    }
  }

  claim before draws.fill_in(_, _, picked, _) {
    every one in earlier { one.line != picked.text }
  }

  claim if succeeds and result.has_line_of(earlier) and @has_dice_of(earlier) {
    Random.below never called
  }

  table = known.by_name.get(@table) else panic("a table that's rolled exists")
  throw = @known_dice().throw_keeping(earlier.map(each => copy each.throw))
  entry = table.entries[ranges.line_for(table.ranges, throw.total())]
  contents = match earlier.first_where(each => each.line == entry.text) {
    some(had) => copy had.contents
    none => draws.fill_in(known, @table, entry, edit piles)
  }

  Lookup { modifier: @modifier, throw, line: entry.text, contents }
}

// How the result came about.
pub fn Lookup.working(self) -> Text {
  pick = Pick { table: @contents.table, line: @line, throw: @throw }
  Draw { ..@contents, steps: [draws.Step.pick(pick)] + @contents.steps }.working()
}
