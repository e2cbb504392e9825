// Rolling on a table, along with the tables and dice that its lines call for.
import json { Json }
import ./decks { Decks }
import ./dice { Throw }
import ./tables { Table, Tables }

// A table may call itself, as in "roll twice", so a roll that doesn't end has to be given up.
const max_picks = 500

pub data Pick { table: Text, line: Text, was_shuffled: Bool = false }

pub type Step = pick(Pick) | throw(Throw)

// `text` is the finished phrase, and `steps` is all that was rolled to make it.
pub data Draw { table: Text, text: Text = "", steps: List<Step> = [] }
pub Draw is Json

pub data Endless {}

pub fn draw(from: Tables, name: Text, edit piles: Decks) -> Draw {
  require from.by_name.has(name)

  // A roll that's given up uses no cards.
  claim if fails { identical(piles, old piles) }

  var drawing = Drawing { piles }
  drawing.roll_on(from, name)
  piles = drawing.piles
  Draw { table: name, text: drawing.text, steps: drawing.steps }
}

type Drawing { piles: Decks, text: Text = "", steps: List<Step> = [], pick_count: Int = 0 }

fn Drawing.roll_on(edit self, from: Tables, name: Text) {
  if @pick_count >= max_picks { fail Endless {} }
  @pick_count += 1

  table = from.by_name.get(name) else panic("every table that's called exists")
  (index, was_shuffled) = if table.is_deck {
    deal = @piles.deal(name, table.lines())
    (deal.index, deal.was_shuffled)
  } else {
    (entry_at(table, Random.below(table.total_weight())), false)
  }

  entry = table.entries[index]
  @steps.push(:pick(Pick { table: name, line: entry.text, was_shuffled }))
  for part in entry.parts {
    match part {
      :words(words) => @text.add(words)
      :call(called) => @roll_on(from, called)
      :dice(rolled) => {
        throw = rolled.throw()
        @text.add(throw.result())
        @steps.push(:throw(throw))
      }
    }
  }
}

// Each entry holds as many tickets as its weight.
fn entry_at(table: Table, ticket: Size) -> Size {
  claim result < table.entries.size
    and 0
      <= ticket - table.entries[..result].sum(entry => entry.weight)
      < table.entries[result].weight

  var passed = 0
  for index, entry in table.entries {
    passed += entry.weight
    if ticket < passed { return index }
  }

  panic("a ticket is less than the total weight")
}

// How the result came about, or nothing if it's just a line of the table.
pub fn Draw.working(self) -> Text {
  if @steps is [:pick(only)] and not only.was_shuffled { return "" }
  @steps.map(step => step.text()).join("; ")
}

fn Step.text(self) -> Text {
  match self {
    :pick(pick) if pick.was_shuffled => "{pick.table} (reshuffled): {pick.line}"
    :pick(pick) => "{pick.table}: {pick.line}"
    :throw(throw) => "{throw.dice.text()}: {throw.working()}"
  }
}
