// What the roll key would do where the cursor is. The screen shows this and the key acts on it, so
// the two can't disagree.
import ./dice { Dice, Face }
import ./expressions
import ./journal { Journal, Request }
import ./leaders { StandIn }
import ./lookups { Call }
import ./odds { Odds }
import ./rolls { Source }
import ./story { RollId }
import ./tables { Tables }

// A deleted roll that gets other dice. `staying` has the faces that each of their pools takes over.
pub data Correction { roll: RollId, dice: Dice, staying: List<List<Face>> }

// Returns whether every die has fallen, so that there's none to throw.
pub fn Correction.is_already_rolled(self) -> Bool {
  every index, pool in @dice.pools { @staying[index].size == pool.count }
}

pub type Prospect =
  | throw(Dice, Odds)
  | draw(Text)
  // There are no odds to show for a result that's already known.
  | bring_back(Source, RollId)
  | correct(Correction, Odds)
  // A dice table, with the odds of the total that will be looked up in it.
  | look_up(Call, Odds)
  | look_up_again(Call, Correction, Odds)
  // What's been typed of a table's name, and the names that start with it.
  | complete(Text, List<Text>)
  | refuse(Text)

// The expression is the story's text from `from` up to `to`.
pub type Preview {
  pub readonly from: Size,
  pub readonly to: Size,
  pub readonly prospect: Prospect,
  dice_tables: Set<Text>,
  stand_in: StandIn = :any_deleted,
}
  // The odds are those of these dice, even if they were kept from an earlier key.
  claim if @prospect is :throw(rolled, counted) { counted == odds.of(rolled) }
  claim if @prospect is :correct(correction, counted) {
    counted == odds.given(correction.dice, correction.staying)
  }
  claim if @prospect is :look_up(call, counted) {
    call.dice is some(rolled) and counted == odds.of(rolled)
  }
  claim if @prospect is :look_up_again(call, correction, counted) {
    call.dice == correction.dice and counted == odds.given(correction.dice, correction.staying)
  }

// What Tab would roll, if anything.
pub fn Preview.request(self) -> Request? {
  source: Source = match @prospect {
    :throw(rolled, _) => :dice(rolled)
    :draw(name) => :table(name)
    :bring_back(wanted, _) => wanted
    :correct(correction, _) => :dice(correction.dice)
    :look_up(call, _) | :look_up_again(call, _, _) => :dice_table(call)
    :complete(_, _) | :refuse(_) => return none
  }

  Request { source, from: @from, to: @to, dice_tables: @dice_tables, stand_in: @stand_in }
}

// `last` is the previous preview, whose odds are used again if the dice haven't changed.
pub fn at_cursor(tale: Journal, known: Tables, table_problem: Text?, last: Preview?) -> Preview? {
  dice_tables = tale.dice_tables(known)
  typed = try expressions.at_cursor(tale.editor.story, tale.editor.cursor, dice_tables)
  asked = tale.first_to_roll(tale.request_for(typed, known, dice_tables), known) catch problem {
    return Preview {
      from: typed.from,
      to: typed.to,
      dice_tables,
      prospect: :refuse(problem.message),
    }
  }

  prospect = match tale.waiting_roll(asked) {
    some(id) => waiting_prospect(tale, id, asked.source, last)
    none => new_prospect(asked.source, known, table_problem, last)
  }

  Preview { from: asked.from, to: asked.to, dice_tables, stand_in: asked.stand_in, prospect }
}

fn new_prospect(source: Source, known: Tables, table_problem: Text?, last: Preview?) -> Prospect {
  match source {
    :dice(rolled) => :throw(rolled, odds_for(:fresh(rolled), last))
    :table(name) => table_prospect(name, known, table_problem)
    :dice_table(call) => :look_up(call, odds_for(:fresh(call.known_dice()), last))
  }
}

fn waiting_prospect(tale: Journal, id: RollId, source: Source, last: Preview?) -> Prospect {
  if source is :dice(rolled) and not tale.rolls[id].source().is_repeated_by(source) {
    correction = Correction.new(tale, id, rolled)
    return :correct(correction, odds_for(:corrected(correction), last))
  }

  :dice_table(call) = source else return :bring_back(source, id)
  if tale.reading(id, source) is some(listed) { return :bring_back(source, listed) }
  correction = Correction.new(tale, id, call.known_dice())
  :look_up_again(call, correction, odds_for(:corrected(correction), last))
}

fn Correction.new(tale: Journal, id: RollId, rolled: Dice) -> Correction {
  earlier = tale.throws_of(id) + tale.lookups_of(id).map(found => copy found.throw)
  staying = List.filled_by(rolled.pools.size, index => rolled.staying(index, earlier))
  Correction { roll: tale.origin(id), dice: rolled, staying }
}

fn table_prospect(name: Text, known: Tables, table_problem: Text?) -> Prospect {
  if table_problem is some(reason) { return :refuse(reason) }
  if known.by_name.has(name) { return :draw(name) }
  if known.by_name.is_empty() { return :refuse("There are no tables yet.") }

  names = known.by_name.keys().filter(other => other.starts_with(name))
  if names.is_empty() { :refuse("There's no table called {name}.") } else { :complete(name, names) }
}

// What a prospect's odds are counted from.
type Basis = fresh(Dice) | corrected(Correction)

fn Basis.count(self) -> Odds {
  match self {
    :fresh(rolled) => odds.of(rolled)
    :corrected(correction) => odds.given(correction.dice, correction.staying)
  }
}

fn Prospect.counted(self) -> (Basis, read Odds)? {
  match self {
    :throw(rolled, counted) => (:fresh(rolled), counted)
    :look_up(call, counted) => (:fresh(call.known_dice()), counted)
    :correct(correction, counted) | :look_up_again(_, correction, counted) =>
      (:corrected(correction), counted)
    :draw(_) | :bring_back(_, _) | :complete(_, _) | :refuse(_) => none
  }
}

// Large dice are too slow to count at every key, so the last preview's odds are used if they fit.
fn odds_for(basis: Basis, last: Preview?) -> Odds {
  if last is some(shown) and shown.prospect.counted() is some((earlier, counted)) {
    if earlier == basis { return counted }
  }

  basis.count()
}
