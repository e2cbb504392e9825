// Rolling the last line of the list again.
//
// It's an ordinary request that takes up no text, so it's no way around a roll that's waiting. Nor
// does it take one that Tab would give to an earlier expression.
part of journal

pub type CannotRepeat =
  | empty_list
  | table_problem(Text)
  | no_table(Text)
  | no_dice(Call)
  | bad_bonus(Call)
  | older_roll_waits(RollId, table: Text)

pub fn CannotRepeat.message(self) -> Text {
  match self {
    :empty_list => "There's no roll to repeat."
    :table_problem(reason) => reason
    :no_table(name) => "There's no table called {name}."
    :no_dice(call) => "Can't roll {call.text()}, because its table no longer has dice."
    :bad_bonus(call) => "Can't roll {call.text()}. {dice.Problem.bad_number.message}"
    :older_roll_waits(id, name) =>
      "Roll {id + 1} was deleted, and has to come back first. Roll @{name} with Tab."
  }
}

spec fn can_roll(source: Source, known: Tables, table_problem: Text?) -> Bool {
  (name, modifier) = source.table_call() else return true
  table_problem is none
    and known.by_name.get(name) is some(table)
    and (modifier == modifiers.plain
      or (table.dice is some(heading) and modifier.applied_to(heading) is not none))
}

// What the list would name for this request's result.
pub spec fn Journal.source_given(self, request: Request) -> Source {
  if @as_it_fell(request) is some(id) { @rolls[id].source() } else { request.source }
}

// Asks for what the last line of the list names, at the cursor. A table is taken as it is now.
pub fn Journal.request_to_repeat(self, known: Tables, table_problem: Text?) -> Request {
  claim if succeeds {
    result.from == @editor.cursor and result.to == @editor.cursor
  }

  claim if succeeds {
    @rolls.last() is some(latest) and @source_given(result).names_the_same(latest.source())
  }

  claim if succeeds and result.source is :dice_table(asked) {
    asked == Call.new(asked.table, asked.modifier, known)
  }

  // Dice are never refused. A table that takes the modifier is refused only for a roll that waits.
  spec can_be_rolled =
    @rolls.last() is some(latest) and can_roll(latest.source(), known, table_problem)
  claim if succeeds { can_be_rolled }
  claim if can_be_rolled { succeeds or fails CannotRepeat.older_roll_waits(_, _) }

  last = @rolls.last() else fail CannotRepeat.empty_list
  same = Request {
    source: last.source(),
    from: @editor.cursor,
    to: @editor.cursor,
    dice_tables: @dice_tables(known),
  }

  call = match same.source {
    :dice(_) => return @in_its_turn(same, known)
    :table(name) => Call.new(name, modifiers.plain, known)
    :dice_table(earlier) => Call.new(earlier.table, earlier.modifier, known)
  }

  if table_problem is some(reason) { fail CannotRepeat.table_problem(reason) }
  table = known.by_name.get(call.table) else fail CannotRepeat.no_table(call.table)
  is_plain = call.modifier == modifiers.plain
  if not is_plain and table.dice is none { fail CannotRepeat.no_dice(call) }
  if not is_plain and call.dice is none { fail CannotRepeat.bad_bonus(call) }

  // A roll that comes back as it fell has the kind of table that it had then. If that had no dice,
  // Tab would leave the modifier in the story as text, but here there's none to leave.
  whole = @in_its_turn(Request { ..same, source: :dice_table(call) }, known)
  if @as_it_fell(whole) is some(id) {
    if is_plain or @rolls[id].outcome is :lookup(_) { return whole }
    fail CannotRepeat.older_roll_waits(id, call.table)
  }

  if table.dice is none { Request { ..whole, source: :table(call.table) } } else { whole }
}

pub spec fn Journal.has_roll_of(self, source: Source, at: Int) -> Bool {
  any place in @editor.story.places {
    place.is_present
      and place.at == at
      and @rolls.get(place.roll) is some(roll)
      and roll.source().names_the_same(source)
  }
}

// One result stands for the text from `from` up to `to`. A cursor that was at `to` is after it.
pub spec fn Journal.has_replaced(self, before: Journal, from: Size, to: Size) -> Bool {
  text = before.editor.story.text
  max(from, to) <= text.size
    and @editor.story.text.bytes == text.bytes[..from] + [story.roll_mark] + text.bytes[to..]
    and (before.editor.cursor != to or @editor.cursor == from + 1)
}
