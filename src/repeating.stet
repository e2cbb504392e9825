// Rolling the last line of the list again.
//
// It's an ordinary request that takes up no text, so it's no way around a roll that's waiting.
part of journal

pub type CannotRepeat =
  | empty_list
  | table_problem(Text)
  | no_table(Text)
  | no_dice(Call)
  | bad_bonus(Call)

pub fn CannotRepeat.message(self) -> Text {
  match self {
    :empty_list => "There's no roll to repeat."
    :table_problem(reason) => reason
    :no_table(name) => "There's no table called {name}."
    :no_dice(call) => "Can't roll {call.text()}, because its table no longer has dice."
    :bad_bonus(call) => "Can't roll {call.text()}. {dice.Problem.bad_number.message}"
  }
}

// Asks for what the last line of the list names, at the cursor. A table is taken as it is now.
pub fn Journal.request_to_repeat(self, known: Tables, table_problem: Text?) -> Request {
  last = @rolls.last() else fail CannotRepeat.empty_list
  same = Request {
    source: last.source(),
    from: @editor.cursor,
    to: @editor.cursor,
    dice_tables: @dice_tables(known),
  }

  call = match same.source {
    :dice(_) => return same
    :table(name) => Call.new(name, modifiers.plain, known)
    :dice_table(earlier) => Call.new(earlier.table, earlier.modifier, known)
  }

  if table_problem is some(reason) { fail CannotRepeat.table_problem(reason) }
  table = known.by_name.get(call.table) else fail CannotRepeat.no_table(call.table)
  if table.dice is none and call.modifier != modifiers.plain { fail CannotRepeat.no_dice(call) }
  if table.dice is none { return Request { ..same, source: :table(call.table) } }
  if call.dice is none { fail CannotRepeat.bad_bonus(call) }
  Request { ..same, source: :dice_table(call) }
}
