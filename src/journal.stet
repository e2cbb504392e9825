// The journal: a story, the list of every roll, and the state of the decks.
//
// A roll that has left the story is *waiting*. Asking for the same dice or table brings it back,
// and other dice in its place, after its words, correct it. A roll and its corrections are
// *readings* of one set of dice, and wait as one. The first reading is their *origin*. Chance is
// only consulted for what hasn't fallen.
import json { Json }
import ./counters { Counter }
import ./decks { Decks }
import ./dice { Throw }
import ./draws
import ./editor { Command, Editor }
import ./expressions { Expression }
import ./leaders { Leaders, StandIn }
import ./lookups { Call, Lookup }
import ./modifiers
import ./rolls { Outcome, Roll, Source }
import ./spots { Fit, Reserved, Spot }
import ./story { Closeness, Piece, Place, RollId, Story }
import ./tables { Tables }

part choosing, repeating, requests, reserving, setting_aside, tab_order, waiting

pub type Journal {
  pub readonly editor: Editor,
  pub readonly rolls: List<Roll>,
  pub readonly decks: Decks,
  // The origins of the deleted rolls that wait only for their own words.
  pub readonly set_aside: Set<RollId> = Set(),
  leaders: Leaders = Map(),
}
  // **Every roll stays.** Nothing changes a roll or takes it off the list.
  claim every method {
    @rolls.size >= (old @rolls).size
      and every id in 0..(old @rolls).size { @rolls[id] == (old @rolls)[id] }
  }
  // Each roll is in the story, or has a gap there to come back from.
  claim every id in 0..@rolls.size { story.has_place(@editor.story.places, id) }
  // **A die falls once.** It shows the same face in every reading of its roll that has it. On a
  // dice table, a line has the same contents in every reading that lands on it.
  claim rolls.readings_agree(@rolls)
  // A roll that's in the story isn't set aside.
  claim every id in @set_aside { is_absent(id, @editor.story.places, @rolls) }

pub fn Journal.new() -> Journal {
  Journal { editor: Editor.new(Story.new()), rolls: [], decks: Decks.new() }
}

pub fn Journal.write(edit self, command: Command) uses nothing {
  // Typing, deleting and undoing roll nothing, and put no card back.
  claim @rolls == old @rolls and identical(@decks, old @decks)
  claim @is_still_aside(old @set_aside)

  @editor.run(command)
  end_setting_aside(edit @set_aside, @editor.story.places, @rolls)
}

spec fn is_absent(origin: RollId, places: [Place], listed: [Roll]) -> Bool {
  every place in places {
    not place.is_present or (listed.get(place.roll)?.same_dice_as else place.roll) != origin
  }
}

pub fn Journal.origin(self, id: RollId) -> RollId { rolls.origin(@rolls, id) }

spec fn Journal.thrown_by(self, id: RollId) -> RollId { @rolls.get(id)?.same_dice_as else id }

// The roll that reads this one's dice as `source` asks, if the list has one.
pub fn Journal.reading(self, id: RollId, source: Source) -> RollId? {
  claim id < @rolls.size and (result == id or not @rolls[id].source().is_written_like(source))
  claim if result is some(found) {
    found < @rolls.size
      and @rolls[found].source().is_written_like(source)
      and @thrown_by(found) == @thrown_by(id)
  }

  claim if result is none {
    every other, roll in @rolls {
      @thrown_by(other) != @thrown_by(id) or not roll.source().is_written_like(source)
    }
  }

  if @rolls[id].source().is_written_like(source) { return id }
  for other, roll in @rolls {
    if @origin(other) == @origin(id) and roll.source().is_written_like(source) { return other }
  }

  none
}

// The line of the list that this request would bring back unchanged.
fn Journal.as_it_fell(self, request: Request) -> RollId? {
  @reading(try @waiting_roll(request), request.source)
}

// Puts a result in place of the request, and returns its roll. A table has to be in `known`, unless
// the roll that waits for it has been written this way before.
pub fn Journal.roll(edit self, request: Request, known: Tables) -> RollId {
  spec spot = (old self).spot(request)

  // A dice table that's written in a new way may land on a line that has yet to be rolled.
  spec is_looked_up = request.source is :dice_table(_) and (old self).as_it_fell(request) is none

  // **No rerolls.** While a roll of the same thing is waiting, the result is an earlier one. Chance
  // isn't consulted, except for the dice that a correction adds, and no card is dealt.
  claim if (old self).has_waiting(request.source, spot)
      and not (old self).changes_dice(request.source, spot)
      and request.source is not :dice_table(_) {
    Random.below never called
  }

  claim if (old self).as_it_fell(request) is not none { Random.below never called }

  spec is_retyped =
    (old self).has_waiting(request.source, spot) or (old self).changes_dice(request.source, spot)
  claim if is_retyped and not is_looked_up {
    succeeds
      and result < @rolls.size
      and @rolls[result].source().is_written_like(request.source)
      and identical(@decks, old @decks)
  }

  // **Correcting keeps the dice.** The result has the faces of the roll that it brings back, and is
  // that very roll if it's written the same way.
  claim if (old self).waiting_roll(request) is some(waiting) and (succeeds or not is_looked_up) {
    succeeds
      and @rolls[result].outcome.fell_like(@rolls[waiting].outcome)
      and @thrown_by(result) == @thrown_by(waiting)
      and (result == waiting or not @rolls[waiting].source().is_written_like(request.source))
  }

  claim if succeeds { @has_roll_of((old self).source_given(request), request.from) }
  claim if succeeds {
    any place in @editor.story.places {
      place.roll == result and place.at == request.from and place.is_present
    }
  }

  // The words around it stay as they were.
  claim if succeeds { @has_replaced(old self, request.from, request.to) }
  claim if succeeds {
    @editor.story.text[..request.from] == (old @editor).story.text[..request.from]
      and @editor.story.text[request.from + 1..] == (old @editor).story.text[request.to..]
  }

  // The journal's decks keep what a new roll on a table has dealt. Dice leave them alone.
  claim if succeeds and not is_retyped {
    result == (old @rolls).size
      and @rolls[result].source() == request.source
      and match @rolls[result].outcome {
        :draw(drawn) => draws.deals(old @decks, known, drawn.steps, @decks)
        :lookup(found) => draws.deals(old @decks, known, found.contents.steps, @decks)
        :throw(_) => identical(@decks, old @decks)
      }
  }

  // **The line for the total.** It deals cards only if it's new to its roll.
  claim if succeeds and is_looked_up {
    result == (old @rolls).size
      and @rolls[result].source() == request.source
      and @rolls[result].outcome is :lookup(found)
      and found.is_given_by(known)
      and if (old self).waiting_roll(request) is some(waiting)
          and (old self).has_had(waiting, found.line) {
            identical(@decks, old @decks)
          } else {
            draws.deals(old @decks, known, found.contents.steps, @decks)
          }
  }

  claim @is_still_aside(old @set_aside)
  claim if fails { identical(self, old self) }

  lead_in = @lead_in_at(request.from)
  new_line = @rolls.size
  var id = new_line
  match @waiting_roll(request) {
    none => {
      prove not is_retyped and @as_it_fell(request) is none
      @rolls.push(Roll { outcome: consult_chance(request.source, known, edit @decks), lead_in })
    }
    some(waiting) if @reading(waiting, request.source) is some(listed) => id = listed
    some(waiting) => {
      prove @as_it_fell(request) is none
      prove if @has_waiting(request.source, spot) and not @changes_dice(request.source, spot) {
        @is_repeated(waiting, request.source)
      }

      var piles = @decks
      outcome = @read_again(waiting, request.source, known, edit piles)
      @decks = piles
      @rolls.push(Roll { outcome, lead_in, same_dice_as: @origin(waiting) })
    }
  }

  leaders.note(edit @leaders, @editor.story, request.from, request.to, id, id == new_line)
  record_reservations(edit @editor, request.reserved, @rolls)
  @editor.place_roll(request.from, request.to, id)
  end_setting_aside(edit @set_aside, @editor.story.places, @rolls)
  id
}

fn consult_chance(source: Source, known: Tables, edit piles: Decks) -> Outcome {
  // With a claim of its own about chance, the proof of "no rerolls" needn't look inside.
  claim before Random.below(_) { source is not :table(_) or not known.by_name.is_empty() }
  claim if fails { identical(piles, old piles) }
  claim if succeeds {
    match result {
      :draw(drawn) =>
        source == :table(drawn.table) and draws.deals(old piles, known, drawn.steps, piles)
      :lookup(found) => source == :dice_table(found.call())
        and found.is_given_by(known)
        and draws.deals(old piles, known, found.contents.steps, piles)
      :throw(throw) => source == :dice(throw.dice) and identical(piles, old piles)
    }
  }

  match source {
    :dice(rolled) => :throw(rolled.throw())
    :table(name) => :draw(draws.draw(known, name, edit piles))
    :dice_table(call) => :lookup(call.roll(known, [], edit piles))
  }
}

// How the dice lay in each reading of this roll.
pub fn Journal.throws_of(self, id: RollId) -> List<Throw> {
  claim every throw in result {
    any other, roll in @rolls {
      @thrown_by(other) == @thrown_by(id) and roll.outcome == :throw(throw)
    }
  }

  claim every other, roll in @rolls {
    if @thrown_by(other) == @thrown_by(id) and roll.outcome is :throw(throw) { result.has(throw) }
  }

  var throws = List<Throw>()
  for other, roll in @rolls {
    if @origin(other) == @origin(id) and roll.outcome is :throw(throw) { throws.push(throw) }
  }

  throws
}

// Each reading of this roll on a dice table.
pub fn Journal.lookups_of(self, id: RollId) -> List<Lookup> {
  claim every found in result {
    any other, roll in @rolls {
      @thrown_by(other) == @thrown_by(id) and roll.outcome == :lookup(found)
    }
  }

  claim every other, roll in @rolls {
    if @thrown_by(other) == @thrown_by(id) and roll.outcome is :lookup(found) { result.has(found) }
  }

  var readings = List<Lookup>()
  for other, roll in @rolls {
    if @origin(other) == @origin(id) and roll.outcome is :lookup(found) { readings.push(found) }
  }

  readings
}

// A reading of this roll on a dice table has a line with this text.
spec fn Journal.has_had(self, id: RollId, line: Text) -> Bool {
  any other, roll in @rolls {
    @thrown_by(other) == @thrown_by(id) and roll.outcome is :lookup(found) and found.line == line
  }
}

fn Journal.read_again(
  self,
  id: RollId,
  source: Source,
  known: Tables,
  edit piles: Decks,
) -> Outcome {
  proved require id < @rolls.size and not @rolls[id].source().is_written_like(source)
  proved require @is_repeated(id, source) or @shares_a_die(id, source)

  claim if succeeds {
    every other, roll in @rolls {
      if @thrown_by(other) == @thrown_by(id) {
        result.fell_like(roll.outcome) and roll.outcome.fell_like(result)
      }
    }
  }

  claim if succeeds {
    match result {
      :throw(throw) => source == :dice(throw.dice) and identical(piles, old piles)
      :draw(drawn) => source == :table(drawn.table) and identical(piles, old piles)
      :lookup(found) => source == :dice_table(found.call())
        and found.is_given_by(known)
        and if @has_had(id, found.line) {
          identical(piles, old piles)
        } else {
          draws.deals(old piles, known, found.contents.steps, piles)
        }
    }
  }

  claim if fails { source is :dice_table(_) }
  claim if @is_repeated(id, source) and source is not :dice_table(_) { Random.below never called }

  prove any other, roll in @rolls {
    @thrown_by(other) == @thrown_by(id)
      and (roll.source().is_like(source) or roll.source().shares_a_die(source))
  }

  match source {
    :dice(rolled) => :throw(rolled.throw_keeping(@throws_of(id)))
    :table(_) => @rolls[id].outcome
    :dice_table(call) => :lookup(call.roll(known, @lookups_of(id), edit piles))
  }
}

// The story from `from` up to `to`, with each roll's result in its place.
pub fn Journal.spelled_out(self, from: Size, to: Size) -> Text {
  var text = ""
  pieces = @editor.story.pieces(from, to)
  for index, piece in pieces {
    if @needs_space(pieces, index) { text.push(' ') }
    match piece {
      :words(words) => text.add(words)
      :roll(id) => text.add(@rolls[id].result())
    }
  }

  text
}

// Returns whether this piece is a dice result that touches the one before. It's read with a space
// in front, which isn't in the text, so that the two are never one number.
pub fn Journal.needs_space(self, pieces: [Piece], index: Size) -> Bool {
  pieces[..index + 1].last_items(3) is [:roll(first), :words(""), :roll(second)]
    and @rolls[first].outcome is :throw(_)
    and @rolls[second].outcome is :throw(_)
}

pub fn Journal.counters(self) -> List<Counter> {
  counters.tally(@spelled_out(0, @editor.story.text.size))
}

// What the list would keep as the words before a roll at `at`, with any results spelled out.
fn Journal.lead_in_at(self, at: Size) -> Text {
  (start, _) = @editor.story.paragraph_around(at)
  before = @spelled_out(start, at)
  before.words().list().last_items(story.remembered_words).join(" ")
}

// The cursor and the undo history aren't saved.
data Saved {
  story: Story,
  rolls: List<Roll>,
  decks: Decks,
  set_aside: Set<RollId> = Set(),
  leaders: Leaders = Map(),
}

Saved is Json { is_saved = true }

// The file is well formed, but its story and its rolls don't agree.
pub data Inconsistent {}

pub fn Journal.to_json(self) -> Text {
  json.encode(Saved {
    story: @editor.story,
    rolls: @rolls,
    decks: @decks,
    set_aside: @set_aside,
    leaders: @leaders,
  })
}

pub fn Journal.from_json(source: [u8]) -> Journal uses nothing {
  saved = json.decode_saved<Saved>(source)
  if not saved.story.is_sound(saved.rolls.size) { fail Inconsistent {} }
  if not rolls.are_sound(saved.rolls) { fail Inconsistent {} }
  if not leaders.are_sound(saved.leaders, saved.story.places, saved.rolls.size) {
    fail Inconsistent {}
  }

  var set_aside = copy saved.set_aside
  end_setting_aside(edit set_aside, saved.story.places, saved.rolls)
  if set_aside != saved.set_aside or set_aside.any(id => id >= saved.rolls.size) {
    fail Inconsistent {}
  }

  Journal {
    editor: Editor.new(saved.story),
    rolls: saved.rolls,
    decks: saved.decks,
    set_aside,
    leaders: saved.leaders,
  }
}

// **Reopening.** A journal that opens has the story, the rolls and the decks that were saved, with
// the same rolls set aside.
pub proof fn reopens_as_saved(journal: Journal) {
  claim if (some(Journal.from_json(journal.to_json())) catch _ { none }) is some(reopened) {
    reopened.rolls == journal.rolls
      and reopened.editor.story == journal.editor.story
      and reopened.decks == journal.decks
      and reopened.set_aside == journal.set_aside
      and reopened.leaders == journal.leaders
  }
}
