// Rolling on a table, along with the tables and dice that its lines call for.
import json { Json }
import ./decks { Decks }
import ./dice { Throw }
import ./modifiers { Modifier }
import ./ranges
import ./tables { Entry, Table, Tables }

// A table may call itself, as in "roll twice", so a roll that doesn't end has to be given up.
const max_picks = 500

// On a dice table, `throw` is what chose the line.
pub data Pick { table: Text, line: Text, was_shuffled: Bool = false, throw: Throw? = none }

pub type Step = pick(Pick) | throw(Throw)

// `text` is the finished phrase, and `steps` is all that was rolled to make it.
pub data Draw { table: Text, text: Text = "", steps: List<Step> = [] }
pub Draw is Json

pub data Endless {}

// Whether a card is out of its deck, going by the record of what was picked since `start`.
spec fn is_out_after(start: Decks, from: Tables, steps: [Step], deck: Text, card: Text) -> Bool {
  step = steps.last() else return start.is_out(deck, card)
  was_out = is_out_after(start, from, steps[..steps.size - 1], deck, card)
  if step is :pick(pick) and pick.table == deck and from.by_name.get(deck)?.is_deck == true {
    pick.line == card or (was_out and not pick.was_shuffled)
  } else {
    was_out
  }
}

spec fn Pick.is_given_by(self, table: Table) -> Bool {
  opaque
  @throw is some(throw) and table.gives(throw.total(), @line)
}

// Each pick is a line of its own table. A deck is shuffled just when all of it is out, and
// otherwise gives a card that isn't out. A dice table gives the line for its throw.
spec fn are_fair(start: Decks, from: Tables, steps: [Step]) -> Bool {
  step = steps.last() else return true
  earlier = steps[..steps.size - 1]
  if not are_fair(start, from, earlier) { return false }
  :pick(pick) = step else return true
  table = from.by_name.get(pick.table) else return false
  is_empty = every entry in table.entries {
    is_out_after(start, from, earlier, pick.table, entry.text)
  }

  (any entry in table.entries { entry.text == pick.line })
    and (table.dice is none or pick.is_given_by(table))
    and pick.was_shuffled == (table.is_deck and is_empty)
    and (not table.is_deck
      or is_empty
      or not is_out_after(start, from, earlier, pick.table, pick.line))
}

// The steps are fair, and the decks have changed by just what they record.
pub spec fn deals(start: Decks, from: Tables, steps: [Step], end: Decks) -> Bool {
  are_fair(start, from, steps) and every deck: Text {
    every card: Text {
      end.is_out(deck, card) == is_out_after(start, from, steps, deck, card)
    }
  }
}

// **No repeats.** If a deck gives a line twice, then it was shuffled in between.
pub proof fn repeats_need_a_shuffle(
  start: Decks,
  from: Tables,
  steps: [Step],
  first: Size,
  second: Size,
) {
  require are_fair(start, from, steps), first < second < steps.size
  claim if steps[first] is :pick(a)
      and steps[second] is :pick(b)
      and a.table == b.table
      and a.line == b.line
      and from.by_name.get(a.table)?.is_deck == true {
    has_shuffle(steps[first + 1..second + 1], a.table)
  }

  if second < steps.size - 1 {
    repeats_need_a_shuffle(start, from, steps[..steps.size - 1], first, second)
  } else {
    // With no shuffle, the card would still be out when it's picked again.
    stays_out(start, from, steps[..second], first)
  }
}

spec fn has_shuffle(steps: [Step], deck: Text) -> Bool {
  any step in steps {
    step is :pick(pick) and pick.table == deck and pick.was_shuffled
  }
}

proof fn stays_out(start: Decks, from: Tables, steps: [Step], index: Size) {
  require index < steps.size
  claim if steps[index] is :pick(pick) and from.by_name.get(pick.table)?.is_deck == true {
    is_out_after(start, from, steps, pick.table, pick.line)
      or has_shuffle(steps[index + 1..], pick.table)
  }

  if index < steps.size - 1 { stays_out(start, from, steps[..steps.size - 1], index) }
}

pub fn draw(from: Tables, name: Text, edit piles: Decks) -> Draw {
  require from.by_name.has(name)

  // A roll that's given up uses no cards.
  claim if fails { identical(piles, old piles) }

  // **The right deck.** That goes for the tables that it calls too.
  claim if succeeds { deals(old piles, from, result.steps, piles) }
  claim if succeeds {
    result.table == name and result.steps.first() is some(:pick(pick)) and pick.table == name
  }

  var drawing = Drawing { piles }
  entry = drawing.pick_line(from, name, modifiers.plain, proof_only(piles))
  drawing.roll_parts(from, entry, proof_only(piles))
  piles = drawing.piles
  Draw { table: name, text: drawing.text, steps: drawing.steps }
}

// Rolls the calls and the dice in a line that has been picked from the table `name`.
pub fn fill_in(from: Tables, name: Text, entry: Entry, edit piles: Decks) -> Draw {
  claim if fails { identical(piles, old piles) }
  claim if succeeds {
    result.table == name and deals(old piles, from, result.steps, piles)
  }

  var drawing = Drawing { piles, pick_count: 1 }
  drawing.roll_parts(from, entry, proof_only(piles))
  piles = drawing.piles
  Draw { table: name, text: drawing.text, steps: drawing.steps }
}

type Drawing { piles: Decks, text: Text = "", steps: List<Step> = [], pick_count: Int = 0 }

spec fn goes_on_with(before: [Step], after: [Step], table: Text) -> Bool {
  before.is_prefix_of(after) and after.get(before.size) is some(:pick(pick)) and pick.table == table
}

fn Drawing.pick_line(
  edit self,
  from: Tables,
  name: Text,
  modifier: Modifier,
  start: ProofOnly<Decks>,
) -> Entry {
  proved require deals(start, from, @steps, @piles)
  claim if succeeds { deals(start, from, @steps, @piles) }
  claim if succeeds { goes_on_with(old @steps, @steps, name) }

  if @pick_count >= max_picks { fail Endless {} }
  @pick_count += 1

  table = from.by_name.get(name) else panic("every table that's called exists")
  var thrown: Throw? = none
  (index, was_shuffled) = if table.is_deck {
    deal = @piles.deal(name, table.lines())
    (deal.index, deal.was_shuffled)
  } else if table.dice is some(heading) {
    rolled = modifier.applied_to(heading) else panic("a call's bonus has been checked")
    throw = rolled.throw()
    thrown = throw
    (ranges.line_for(table.ranges, throw.total()), false)
  } else {
    (entry_at(table, Random.below(table.total_weight())), false)
  }

  entry = table.entries[index]
  pick = Pick { table: name, line: entry.text, was_shuffled, throw: thrown }
  prove table.dice is none or pick.is_given_by(table)
  @steps.push(:pick(pick))
  prove are_fair(start, from, @steps)
  prove deals(start, from, @steps, @piles)
  entry
}

fn Drawing.roll_parts(edit self, from: Tables, entry: Entry, start: ProofOnly<Decks>) {
  proved require deals(start, from, @steps, @piles)
  claim if succeeds { deals(start, from, @steps, @piles) }
  claim if succeeds { (old @steps).is_prefix_of(@steps) }
  claim if entry.parts.all(part => part is :words(_)) { Random.below never called }

  for part in entry.parts {
    invariant deals(start, from, @steps, @piles)

    match part {
      :words(words) => @text.add(words)
      :call(called, modifier) => {
        picked = @pick_line(from, called, modifier, start)
        @roll_parts(from, picked, start)
      }
      :dice(rolled) => {
        throw = rolled.throw()
        @text.add(throw.result())
        @steps.push(:throw(throw))
      }
    }
  }
}

// Each entry holds as many tickets as its weight.
fn entry_at(table: Table, ticket: Size) -> Size {
  claim result < table.entries.size
    and 0
      <= ticket - table.entries[..result].sum(entry => entry.weight)
      < table.entries[result].weight

  var passed = 0
  for index, entry in table.entries {
    passed += entry.weight
    if ticket < passed { return index }
  }

  panic("a ticket is less than the total weight")
}

// How the result came about, or nothing if it's just a line of the table.
pub fn Draw.working(self) -> Text {
  if @steps is [:pick(only)] and not only.was_shuffled and only.throw is none { return "" }
  @steps.map(step => step.text()).join("; ")
}

fn Pick.text(self) -> Text {
  if @throw is some(throw) { return "{@table} ({throw.summed()}): {@line}" }

  if @was_shuffled { "{@table} (reshuffled): {@line}" } else { "{@table}: {@line}" }
}

fn Step.text(self) -> Text {
  match self {
    :pick(pick) => pick.text()
    :throw(throw) => "{throw.dice.text()}: {throw.working()}"
  }
}
