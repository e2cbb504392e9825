// The journal: a story, the list of every roll, and the state of the decks.
//
// A roll that has left the story is *waiting*. Asking for the same dice or table brings it back,
// and other dice in its place, after its words, correct it. A roll and its corrections are
// *readings* of one set of dice, and wait as one. Chance is only consulted for what hasn't fallen.
import json { Json }
import ./counters { Counter }
import ./decks { Decks }
import ./dice { Throw }
import ./draws
import ./editor { Command, Editor }
import ./expressions
import ./retyping { Candidate, Fit, Offer, Spot }
import ./rolls { Outcome, Roll, Source }
import ./story { Place, RollId, Story }
import ./tables { Tables }

pub type Journal {
  pub readonly editor: Editor,
  pub readonly rolls: List<Roll>,
  pub readonly decks: Decks,
  // The origins of the deleted rolls that wait only for their own words.
  pub readonly set_aside: Set<RollId> = Set(),
}
  // **Every roll stays.** Nothing changes a roll or takes it off the list.
  claim every method {
    @rolls.size >= (old @rolls).size
      and every id in 0..(old @rolls).size { @rolls[id] == (old @rolls)[id] }
  }
  // Each roll is in the story, or has a gap there to come back from.
  claim every id in 0..@rolls.size { story.has_place(@editor.story.places, id) }
  // **A die falls once.** It shows the same face in every reading of its roll that has it.
  claim rolls.readings_agree(@rolls)

// What's written in the story from `from` up to `to`, and is to be rolled.
pub data Request { source: Source, from: Size, to: Size }

pub fn Journal.new() -> Journal {
  Journal { editor: Editor.new(Story.new()), rolls: [], decks: Decks.new() }
}

pub fn Journal.write(edit self, command: Command) uses nothing {
  // Typing, deleting and undoing roll nothing, and put no card back.
  claim @rolls == old @rolls and identical(@decks, old @decks)

  @editor.run(command)
  end_setting_aside(edit @set_aside, @editor.story.places, @rolls)
}

// A roll is only set aside until it's back in the story.
fn end_setting_aside(edit set_aside: Set<RollId>, places: [Place], listed: [Roll]) {
  if set_aside.is_empty() { return }
  for place in places {
    if place.is_present {
      _ = set_aside.swap_remove(listed[place.roll].same_dice_as else place.roll)
    }
  }
}

// The first reading of this roll.
pub fn Journal.origin(self, id: RollId) -> RollId { @rolls[id].same_dice_as else id }

pub fn Journal.is_set_aside(self, id: RollId) -> Bool { @set_aside.has(@origin(id)) }

spec fn Journal.thrown_by(self, id: RollId) -> RollId { @rolls.get(id)?.same_dice_as else id }

// No reading of this roll is in the story.
spec fn Journal.is_deleted(self, id: RollId) -> Bool {
  id < @rolls.size and every place in @editor.story.places {
    not place.is_present or @thrown_by(place.roll) != @thrown_by(id)
  }
}

// Rolling `source` would be a second try at this roll.
spec fn Journal.is_waiting(self, id: RollId, source: Source) -> Bool {
  @is_deleted(id) and @rolls[id].source().is_like(source)
}

spec fn Journal.has_waiting(self, source: Source) -> Bool {
  any id in 0..@rolls.size { @is_waiting(id, source) }
}

// This gap is where its roll's dice last stood.
spec fn Journal.is_newest(self, gap: Place) -> Bool {
  every place in @editor.story.places {
    place.deletion <= gap.deletion or @thrown_by(place.roll) != @thrown_by(gap.roll)
  }
}

spec fn Journal.waits_at(self, gap: Place, source: Source) -> Bool {
  @is_waiting(gap.roll, source) and @is_newest(gap)
}

spec fn Journal.waits_here(self, gap: Place, request: Request) -> Bool {
  @waits_at(gap, request.source) and request.from <= gap.at <= request.to
}

// A deleted roll has a gap for each of its readings, and waits only at the newest.
data Waiting { gap: Place, readings: List<Place> }

// These are in the order of the story.
fn Journal.all_waiting(self) -> List<Waiting> {
  places = @editor.story.places
  var by_origin = List.filled(@rolls.size, List<Place>())
  for place in places { by_origin[@origin(place.roll)].push(place) }

  places
    .filter(gap => {
      by_origin[@origin(gap.roll)].all(
        other => not other.is_present and other.deletion <= gap.deletion
      )
    })
    .map(gap => Waiting { gap, readings: by_origin[@origin(gap.roll)] })
}

fn Journal.spot(self, request: Request) -> Spot {
  Spot.new(@editor.story, request.from, request.to)
}

// The waiting rolls that this request could bring back or correct.
fn Journal.offers(self, request: Request, waiting: [Waiting]) -> List<Offer> {
  if waiting.is_empty() { return [] }

  spot = @spot(request)
  waiting.filter_map(each => @offer(each, request.source, spot))
}

fn Journal.offer(self, waiting: Waiting, source: Source, spot: Spot) -> Offer? {
  Waiting { gap, readings } = waiting
  is_repeated = readings.any(each => @rolls[each.roll].source().is_repeated_by(source))
  shares_a_die = readings.any(each => @rolls[each.roll].source().shares_a_die(source))
  if not is_repeated and not shares_a_die { return none }

  has_own_words = @has_words_of(readings, spot)
  is_corrected = shares_a_die and has_own_words and spot.is_at(gap)
  is_set_aside = @is_set_aside(gap.roll)
  if not (is_repeated or is_corrected) or (is_set_aside and not has_own_words) { return none }

  Offer {
    gap,
    is_repeated,
    has_own_words,
    is_corrected,
    changes_dice: not @rolls[gap.roll].source().is_repeated_by(source),
    is_set_aside,
  }
}

fn Journal.has_words_of(self, readings: [Place], spot: Spot) -> Bool {
  readings.any(each => spot.follows_words(@rolls[each.roll].lead_in, each.words))
}

// The roll that this request would bring back or correct, as it last stood in the story.
pub fn Journal.waiting_roll(self, request: Request) -> RollId? {
  claim if result is some(id) { @is_waiting(id, request.source) }
  claim if @has_waiting(request.source) { result is not none }

  // **The one that stood there.** A roll from somewhere else never takes its place.
  spec places = @editor.story.places
  claim if any gap in places { @waits_here(gap, request) } {
    any gap in places { @waits_here(gap, request) and result == gap.roll }
  }

  // Of those that were last deleted there, the first comes back if it came after the same words,
  // however the expression is written.
  claim every index, gap in places {
    if @waits_here(gap, request)
        and gap.at == request.to
        and gap.words == @editor.story.words_before(request.from)
        and every position, other in places {
          not @waits_here(other, request)
            or other.round < gap.round
            or (other.round == gap.round and position >= index)
        } {
      result == gap.roll
    }
  }

  gaps = retyping.shortlist(@offers(request, @all_waiting())).map(offer => offer.gap)
  if gaps.size <= 1 { return gaps.first()?.roll }

  spot = @spot(request)
  fitting = gaps.filter(gap => spot.fit(@rolls[gap.roll].lead_in, gap.words) != :other_words)
  candidates = gaps.map(gap => Candidate {
    roll: gap.roll,
    closeness: spot.closeness(gap),
    distance: (gap.at - request.to).abs(),
    is_written_alike: @rolls[gap.roll].source() == request.source,
    missed_cues: spot.missed_cues(@rolls[gap.roll].lead_in, gap.words),
    round: if fitting.any(other => other.round == gap.round) { gap.round } else { 0 },
  })

  retyping.choose(candidates)
}

// After its own words, a deleted roll can't be passed over.
pub fn Journal.can_pass_over(self, id: RollId, request: Request) -> Bool {
  readings = @editor.story.places.filter(place => @origin(place.roll) == @origin(id))
  not @has_words_of(readings, @spot(request))
}

pub type CannotSetAside = nothing_on_offer | own_words(RollId)

pub fn CannotSetAside.message(self) -> Text {
  match self {
    :nothing_on_offer => "No deleted roll is on offer, so there's nothing to set aside."
    :own_words(id) => "Roll {id + 1} can't be set aside, because it came after these same words."
  }
}

// Sets aside the roll that this request would bring back, and returns it.
pub fn Journal.pass_over(edit self, request: Request) -> RollId uses nothing {
  id = @waiting_roll(request) else fail CannotSetAside.nothing_on_offer
  if not @can_pass_over(id, request) { fail CannotSetAside.own_words(id) }
  @set_aside.add(@origin(id))
  id
}

// The expressions that may have to be rolled before `last`, and the gaps that they were typed at.
// Each corrects a roll's dice, or could take a roll from `last` or from a later rival.
fn Journal.rivals(self, last: Request) -> (List<Request>, List<Place>) {
  waiting = @all_waiting()
  offers = @offers(last, waiting)
  if offers.is_empty() { return ([], []) }

  offered = Set.of(offers.map(offer => offer.gap.roll))
  var retyped = List<Request>(), contested = Set<RollId>()
  for typed in reverse expressions.before_cursor(@editor.story, last.to) {
    request = Request {
      source: typed.meaning.source() else continue,
      from: typed.from,
      to: typed.to,
    }

    there = waiting.filter(each => each.gap.is_retyped_by(typed.from, typed.to))
    choices = @offers(request, there)
    wanted = choices.map(offer => offer.gap.roll)
    corrects = retyping.shortlist(choices).any(offer => offer.is_corrected and offer.changes_dice)
    if corrects or wanted.any(id => offered.has(id) or contested.has(id)) {
      retyped.push(request)
      contested.extend(wanted)
    }
  }

  (retyped.reversed(), waiting.map(each => each.gap).filter(gap => contested.has(gap.roll)))
}

// Other dice that were left in front of a result are only mentioned, if `last` alone has the exact
// lead-in of the roll that's next.
fn Journal.is_mention(self, earlier: Request, last: Request, next: RollId) -> Bool {
  not earlier.source.is_repeated_by(last.source)
    and @editor.story.text[earlier.to..last.to].has(story.roll_mark)
    and @words_before(last.from) == @rolls[next].lead_in
    and @words_before(earlier.from) != @rolls[next].lead_in
}

// What to roll when `last` is at the cursor. If several expressions have been typed where deleted
// rolls stood, then starting from the last could give it the first one's result.
pub fn Journal.first_to_roll(self, last: Request) -> Request {
  if @editor.cursor < last.to { return last }

  (retyped, waiting) = @rivals(last)
  next = waiting.first() else return last

  // Tab has already passed over what's in front of a result of this kind, whatever its words.
  passed = @editor.story.places.last_where(place => {
    place.is_present
      and place.at < last.from
      and @rolls[place.roll].source().is_repeated_by(last.source)
  })?.at else 0

  fits = retyped.map(request => {
    if request.from < passed or @is_mention(request, last, next.roll) { return Fit.other_words }
    spot = @spot(request)
    if spot.fit(@rolls[next.roll].lead_in, next.words) == :same_words { return Fit.same_as_next }
    waiting.map(gap => spot.fit(@rolls[gap.roll].lead_in, gap.words)).min_by(fit => Int(fit))
      else panic("a roll is waiting")
  })

  retyped[retyping.first_to_roll(fits, waiting.size)]
}

// The roll that reads this one's dice as `source` asks, if the list has one.
fn Journal.reading(self, id: RollId, source: Source) -> RollId? {
  if @rolls[id].source() == source { return id }
  for other, roll in @rolls {
    if @origin(other) == @origin(id) and roll.source() == source { return other }
  }

  none
}

// Puts a result in place of the request, and returns its roll. A table has to be in `known`, unless
// a roll on it is waiting.
pub fn Journal.roll(edit self, request: Request, known: Tables) -> RollId {
  // **No rerolls.** While a roll of the same thing is waiting, the result is an earlier one. Chance
  // isn't consulted, and no card is dealt.
  claim if (old self).has_waiting(request.source) {
    Random.below never called and identical(@decks, old @decks)
  }

  claim if (old self).has_waiting(request.source) {
    succeeds and result < @rolls.size and @rolls[result].source() == request.source
  }

  // **Correcting keeps the dice.** The result has the faces of the roll that it brings back, and is
  // that very roll if it's written the same way.
  claim if (old self).waiting_roll(request) is some(waiting) {
    succeeds
      and @rolls[result].outcome.fell_like(@rolls[waiting].outcome)
      and @thrown_by(result) == @thrown_by(waiting)
      and (result == waiting or @rolls[waiting].source() != request.source)
  }

  claim if succeeds {
    any place in @editor.story.places {
      place.roll == result and place.at == request.from and place.is_present
    }
  }

  // The words around it stay as they were.
  claim if succeeds {
    @editor.story.text[..request.from] == (old @editor).story.text[..request.from]
      and @editor.story.text[request.from + 1..] == (old @editor).story.text[request.to..]
  }

  // The journal's decks keep what a new roll on a table has dealt. Dice leave them alone.
  claim if succeeds and not (old self).has_waiting(request.source) {
    result == (old @rolls).size
      and @rolls[result].source() == request.source
      and match @rolls[result].outcome {
        :draw(drawn) => draws.deals(old @decks, known, drawn.steps, @decks)
        :throw(_) => identical(@decks, old @decks)
      }
  }

  claim if fails { identical(self, old self) }

  lead_in = @words_before(request.from)
  var id = @rolls.size
  match @waiting_roll(request) {
    none =>
      @rolls.push(Roll { outcome: consult_chance(request.source, known, edit @decks), lead_in })
    some(waiting) if @reading(waiting, request.source) is some(listed) => id = listed
    some(waiting) => {
      outcome = @read_again(waiting, request.source)
      @rolls.push(Roll { outcome, lead_in, same_dice_as: @origin(waiting) })
    }
  }

  @editor.place_roll(request.from, request.to, id)
  end_setting_aside(edit @set_aside, @editor.story.places, @rolls)
  id
}

fn consult_chance(source: Source, known: Tables, edit piles: Decks) -> Outcome {
  match source {
    :dice(rolled) => :throw(rolled.throw())
    :table(name) => :draw(draws.draw(known, name, edit piles))
  }
}

// How the dice lay in each reading of this roll.
pub fn Journal.throws_of(self, id: RollId) -> List<Throw> {
  var throws = List<Throw>()
  for other, roll in @rolls {
    if @origin(other) == @origin(id) and roll.outcome is :throw(throw) { throws.push(throw) }
  }

  throws
}

fn Journal.read_again(self, id: RollId, source: Source) -> Outcome {
  match source {
    :dice(rolled) => :throw(rolled.throw_keeping(@throws_of(id)))
    :table(_) => @rolls[id].outcome
  }
}

// The story from `from` up to `to`, with each roll's result in its place.
pub fn Journal.spelled_out(self, from: Size, to: Size) -> Text {
  var text = ""
  for piece in @editor.story.pieces(from, to) {
    match piece {
      :words(words) => text.add(words)
      :roll(id) => text.add(@rolls[id].result())
    }
  }

  text
}

pub fn Journal.counters(self) -> List<Counter> {
  counters.tally(@spelled_out(0, @editor.story.text.size))
}

fn Journal.words_before(self, at: Size) -> Text {
  (start, _) = @editor.story.paragraph_around(at)
  before = @spelled_out(start, at)
  before.words().list().last_items(story.remembered_words).join(" ")
}

// The cursor and the undo history aren't saved.
data Saved { story: Story, rolls: List<Roll>, decks: Decks, set_aside: Set<RollId> = Set() }
Saved is Json { is_saved = true }

// The file is well formed, but its story and its rolls don't agree.
pub data Inconsistent {}

pub fn Journal.to_json(self) -> Text {
  json.encode(Saved { story: @editor.story, rolls: @rolls, decks: @decks, set_aside: @set_aside })
}

pub fn Journal.from_json(source: [u8]) -> Journal uses nothing {
  saved = json.decode_saved<Saved>(source)
  if not saved.story.is_sound(saved.rolls.size) { fail Inconsistent {} }
  if not rolls.are_sound(saved.rolls) { fail Inconsistent {} }

  var set_aside = copy saved.set_aside
  end_setting_aside(edit set_aside, saved.story.places, saved.rolls)
  if set_aside != saved.set_aside or set_aside.any(id => id >= saved.rolls.size) {
    fail Inconsistent {}
  }

  Journal { editor: Editor.new(saved.story), rolls: saved.rolls, decks: saved.decks, set_aside }
}

// **Reopening.** A journal that opens has the story, the rolls and the decks that were saved, with
// the same rolls set aside.
pub proof fn reopens_as_saved(journal: Journal) {
  claim if (some(Journal.from_json(journal.to_json())) catch _ { none }) is some(reopened) {
    reopened.rolls == journal.rolls
      and reopened.editor.story == journal.editor.story
      and reopened.decks == journal.decks
      and reopened.set_aside == journal.set_aside
  }
}
