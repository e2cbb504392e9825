// A roll on a dice table in the story. Unlike one that a line calls for, it can be corrected.
import ./decks { Decks }
import ./dice { Dice, Throw }
import ./draws { Draw, Pick }
import ./modifiers { Modifier }
import ./ranges
import ./tables { Tables }

// A dice table as the story asks for it. `dice` is what that comes to, with the bonus. It's none if
// that can't be worked out, as when the tables have a mistake.
pub data Call { table: Text, modifier: Modifier, dice: Dice? }

// `line` is the text of the line that the throw gave, and `contents` is what that line came to.
pub data Lookup { modifier: Modifier, throw: Throw, line: Text, contents: Draw }

pub fn Call.new(table: Text, modifier: Modifier, known: Tables) -> Call {
  if modifier is :dice(other) { return Call { table, modifier, dice: other } }
  heading = known.dice_of(table) else return Call { table, modifier, dice: none }
  Call { table, modifier, dice: modifier.applied_to(heading) }
}

pub fn Call.known_dice(self) -> Dice {
  @dice else panic("a call is only looked up if its dice are known")
}

pub fn Call.text(self) -> Text { "@{@table}{@modifier.text()}" }

// It's the same table, and it's written the same way or has the same dice. Dice that aren't known
// could be any, so that a mistake in the tables doesn't hand a player somebody else's roll.
pub spec fn Call.is_like(self, other: Call) -> Bool {
  @table == other.table
    and (@modifier == other.modifier
      or if @dice is some(ours) and other.dice is some(theirs) {
        ours.has_same_dice(theirs)
      } else {
        true
      })
}

pub fn Call.is_repeated_by(self, other: Call) -> Bool {
  claim result == @is_like(other)

  if @table != other.table { return false }
  if @modifier != other.modifier and @dice is some(ours) and other.dice is some(theirs) {
    return ours.is_same_handful(theirs)
  }

  true
}

// One that's written the same way counts, even if the heading now has dice of another kind.
pub fn Call.shares_a_die(self, other: Call) -> Bool {
  if @table != other.table { return false }
  if @modifier != other.modifier and @dice is some(ours) and other.dice is some(theirs) {
    return ours.shares_a_kind(theirs)
  }

  true
}

pub fn Lookup.call(self) -> Call {
  Call { table: @contents.table, modifier: @modifier, dice: @throw.dice }
}

// The dice that both have show the same faces, and the same line came to the same thing.
pub spec fn Lookup.fell_like(self, other: Lookup) -> Bool {
  @contents.table == other.contents.table
    and @throw.has_same_faces(other.throw)
    and (@line != other.line or @contents == other.contents)
}

pub fn Lookup.agrees_with(self, other: Lookup) -> Bool {
  claim if result { @fell_like(other) }

  @contents.table == other.contents.table
    and @throw.agrees_with(other.throw)
    and (@line != other.line or @contents == other.contents)
}

// Rolls on a dice table, which has to be in `known`. `earlier` has the readings of the roll that
// this corrects, whose dice stay as they lie, and whose lines aren't rolled again.
pub fn Call.roll(self, known: Tables, earlier: [Lookup], edit piles: Decks) -> Lookup {
  proved require every one in earlier {
    one.contents.table == @table and every other in earlier { one.fell_like(other) }
  }

  table = known.by_name.get(@table) else panic("a table that's rolled exists")
  throw = @known_dice().throw_keeping(earlier.map(each => copy each.throw))
  entry = table.entries[ranges.line_for(table.ranges, throw.total())]
  contents = match earlier.first_where(each => each.line == entry.text) {
    some(had) => copy had.contents
    none => draws.fill_in(known, @table, entry, edit piles)
  }

  Lookup { modifier: @modifier, throw, line: entry.text, contents }
}

// How the result came about.
pub fn Lookup.working(self) -> Text {
  pick = Pick { table: @contents.table, line: @line, throw: @throw }
  Draw { ..@contents, steps: [draws.Step.pick(pick)] + @contents.steps }.working()
}
