// Which rolls are waiting, and which of those are on offer to an expression. choosing.stet picks
// one. The spec functions at the top give the same rules as the code, for the claims to use.
part of journal

// No reading of this roll is in the story.
spec fn Journal.is_deleted(self, id: RollId) -> Bool {
  opaque
  id < @rolls.size and is_absent(@thrown_by(id), @editor.story.places, @rolls)
}

spec fn Journal.readings_of(self, id: RollId) -> [Place] {
  @editor.story.places.filter(place => @thrown_by(place.roll) == @thrown_by(id))
}

// Rolling `source` would be a second try at this roll.
spec fn Journal.is_repeated(self, id: RollId, source: Source) -> Bool {
  opaque
  any place in @readings_of(id) {
    @rolls.get(place.roll) is some(roll) and roll.source().is_like(source)
  }
}

spec fn Journal.shares_a_die(self, id: RollId, source: Source) -> Bool {
  opaque
  any place in @readings_of(id) {
    @rolls.get(place.roll) is some(roll) and roll.source().shares_a_die(source)
  }
}

// It has the words of one of the roll's readings, whatever result they follow.
spec fn Journal.has_words_ignoring_leader(self, id: RollId, spot: Spot) -> Bool {
  opaque
  any place in @readings_of(id) {
    @rolls.get(place.roll) is some(roll) and spot.matches_words_or_clause(roll.lead_in, place.words)
  }
}

// It has the same words, and they follow no result but the one that they did.
spec fn Journal.has_own_words(self, id: RollId, spot: Spot) -> Bool {
  opaque
  any place in @readings_of(id) {
    @rolls.get(place.roll) is some(roll)
      and spot.matches_words_or_clause(roll.lead_in, place.words)
      and spot.front.suits(place, @leaders, @rolls)
  }
}

// The same dice or table at this spot may bring this roll back.
spec fn Journal.is_waiting(self, id: RollId, source: Source, spot: Spot) -> Bool {
  @is_deleted(id)
    and not spot.reserved.has(@thrown_by(id))
    and @is_repeated(id, source)
    and (not @set_aside.has(@thrown_by(id)) or @has_own_words(id, spot))
}

spec fn Journal.has_waiting(self, source: Source, spot: Spot) -> Bool {
  any id in 0..@rolls.size { @is_waiting(id, source, spot) }
}

// This gap is where its roll's dice last stood.
spec fn Journal.is_newest(self, gap: Place) -> Bool {
  opaque
  every place in @editor.story.places {
    place.deletion <= gap.deletion or @thrown_by(place.roll) != @thrown_by(gap.roll)
  }
}

// These dice are where this roll last stood, after its words, and share a kind of die with it. A
// table that's written the same way counts too, even if its heading has changed.
spec fn Journal.is_corrected(self, gap: Place, source: Source, spot: Spot) -> Bool {
  @is_deleted(gap.roll)
    and not spot.reserved.has(@thrown_by(gap.roll))
    and @is_newest(gap)
    and spot.site.closeness(gap).is_in_place
    and @has_words_ignoring_leader(gap.roll, spot)
    and (not @set_aside.has(@thrown_by(gap.roll)) or @has_own_words(gap.roll, spot))
    and (@shares_a_die(gap.roll, source) or @is_repeated(gap.roll, source))
}

// They correct a roll that last had other dice.
spec fn Journal.changes_dice(self, source: Source, spot: Spot) -> Bool {
  any gap in @editor.story.places {
    @is_corrected(gap, source, spot) and not @rolls[gap.roll].source().is_like(source)
  }
}

// A roll of the very same dice stood there after those words.
spec fn Journal.repeats_in_place(self, source: Source, spot: Spot) -> Bool {
  any gap in @editor.story.places {
    @is_corrected(gap, source, spot) and @is_repeated(gap.roll, source)
  }
}

spec fn Journal.is_offered(self, gap: Place, source: Source, spot: Spot) -> Bool {
  (@is_waiting(gap.roll, source, spot) and @is_newest(gap)) or @is_corrected(gap, source, spot)
}

spec fn Journal.asks_for_set_aside(self, source: Source, spot: Spot) -> Bool {
  any gap in @editor.story.places {
    @set_aside.has(@thrown_by(gap.roll)) and @is_offered(gap, source, spot)
  }
}

spec fn Journal.reaches_across_blanks(self, source: Source, spot: Spot) -> Bool {
  any gap in @editor.story.places {
    spot.site.closeness(gap) == :across_blanks and @is_offered(gap, source, spot)
  }
}

// A deleted roll has a gap for each of its readings, and waits only at the newest. That has this
// `position` among the story's places.
data Waiting { gap: Place, position: Size, readings: List<Place> }

spec fn Journal.describes(self, waiting: Waiting) -> Bool {
  @editor.story.places.get(waiting.position) == waiting.gap
    and @is_deleted(waiting.gap.roll)
    and @is_newest(waiting.gap)
    and waiting.readings == @readings_of(waiting.gap.roll)
}

fn Journal.all_waiting(self) -> List<Waiting> {
  claim every place in @editor.story.places { place.roll < @rolls.size }
  claim every each in result { @describes(each) }
  claim every position, gap in @editor.story.places {
    if @is_deleted(gap.roll) and @is_newest(gap) {
      any each in result { each.position == position }
    }
  }

  places = @editor.story.places
  var by_origin = List.filled(@rolls.size, List<Place>())
  for index, place in places {
    invariant every seen in places[..index] { seen.roll < @rolls.size }
    invariant every id in 0..@rolls.size {
      by_origin[id] == places[..index].filter(seen => @thrown_by(seen.roll) == id)
    }

    by_origin[@origin(place.roll)].push(place)
  }

  var waiting = List<Waiting>()
  for position, gap in places {
    invariant every each in waiting { @describes(each) }
    invariant every index, seen in places[..position] {
      if @is_deleted(seen.roll) and @is_newest(seen) {
        any each in waiting { each.position == index }
      }
    }

    readings = by_origin[@origin(gap.roll)]
    if readings.all(other => not other.is_present and other.deletion <= gap.deletion) {
      waiting.push(Waiting { gap, position, readings })
    }
  }

  waiting
}

// How the words in front of an expression compare with a deleted roll's, from best to worst. The
// same words are the roll's `own` unless they follow a result that the roll didn't.
type Wording = own | after_another_result | different

// A waiting roll that an expression could bring back or correct.
data Offer {
  gap: Place,
  // The gap's position among the story's places.
  position: Size,
  closeness: Closeness,
  wording: Wording,
  // The expression has the same dice or table as one of the roll's readings.
  is_repeated: Bool,
  // Its dice aren't those that the roll last had.
  changes_dice: Bool,
  is_set_aside: Bool,
}
  where (is_repeated or (changes_dice and closeness.is_in_place and wording != :different))
    and (wording == :own or not is_set_aside)

// The expression is where the roll last stood, and has its words, whatever result they follow.
fn Offer.is_corrected(self) -> Bool { @closeness.is_in_place and @wording != :different }

fn Offer.corrects_dice(self) -> Bool { @is_corrected() and @changes_dice }

spec fn Journal.is_true_of(self, offer: Offer, source: Source, spot: Spot) -> Bool {
  id = offer.gap.roll
  @editor.story.places.get(offer.position) == offer.gap
    and @is_deleted(id)
    and @is_newest(offer.gap)
    and (@is_waiting(id, source, spot) or offer.is_corrected())
    and offer.closeness == spot.site.closeness(offer.gap)
    and offer.is_repeated == @is_repeated(id, source)
    and (offer.wording == :own) == @has_own_words(id, spot)
    and (offer.wording != :different) == @has_words_ignoring_leader(id, spot)
    and offer.is_corrected() == @is_corrected(offer.gap, source, spot)
    and offer.changes_dice == not @rolls[id].source().is_like(source)
    and offer.is_set_aside == @set_aside.has(@thrown_by(id))
}

// The waiting rolls that this request could bring back or correct.
fn Journal.offers(self, request: Request, waiting: [Waiting]) -> List<Offer> {
  proved require every each in waiting { @describes(each) }
  claim every offer in result { @is_true_of(offer, request.source, @spot(request)) }
  claim every each in waiting {
    if @is_waiting(each.gap.roll, request.source, @spot(request))
        or @is_corrected(each.gap, request.source, @spot(request)) {
      any offer in result { offer.position == each.position }
    }
  }

  if waiting.is_empty() { return [] }

  spot = @spot(request)
  waiting.filter_map(each => @offer(each, request.source, spot))
}

fn Journal.all_offers(self, request: Request) -> List<Offer> {
  spec places = @editor.story.places
  spec source = request.source
  spec spot = @spot(request)
  claim every place in places { place.roll < @rolls.size }
  claim every offer in result { @is_true_of(offer, source, spot) and places.has(offer.gap) }
  claim every position, gap in places {
    if @is_offered(gap, source, spot) {
      any offer in result { offer.position == position and offer.gap == gap }
    }
  }

  claim @changes_dice(source, spot) == result.any(offer => offer.corrects_dice())
  claim @repeats_in_place(source, spot)
    == result.any(offer => offer.is_corrected() and offer.is_repeated)
  claim @asks_for_set_aside(source, spot) == result.any(offer => offer.is_set_aside)
  claim if result.any(offer => offer.closeness == :across_blanks) {
    @reaches_across_blanks(source, spot)
  }

  claim if @has_waiting(source, spot) { not result.is_empty() }

  waiting = @all_waiting()
  proof each_roll_has_a_newest_gap(self)
  proof readings_wait_as_one(self, source)
  prove every id in 0..@rolls.size {
    if @is_deleted(id) {
      any each in waiting {
        each.gap.roll < @rolls.size and @thrown_by(each.gap.roll) == @thrown_by(id)
      }
    }
  }

  @offers(request, waiting)
}

fn Journal.offer(self, waiting: Waiting, source: Source, spot: Spot) -> Offer? {
  claim if @describes(waiting) {
    (result is not none)
      == (@is_waiting(waiting.gap.roll, source, spot) or @is_corrected(waiting.gap, source, spot))
  }

  claim if @describes(waiting) and result is some(made) {
    made.position == waiting.position and @is_true_of(made, source, spot)
  }

  Waiting { gap, position, readings } = waiting
  if spot.reserved.has(@origin(gap.roll)) { return none }

  is_repeated = readings.any(each => @rolls[each.roll].source().is_repeated_by(source))
  shares_a_die = readings.any(each => @rolls[each.roll].source().shares_a_die(source))
  if not is_repeated and not shares_a_die { return none }

  (closeness, wording) = (spot.site.closeness(gap), @wording(readings, spot))
  is_corrected = closeness.is_in_place and wording != :different
  is_set_aside = @is_set_aside(gap.roll)
  if not (is_repeated or is_corrected) or (is_set_aside and wording != :own) { return none }

  Offer {
    gap,
    position,
    closeness,
    wording,
    is_repeated,
    changes_dice: not @rolls[gap.roll].source().is_repeated_by(source),
    is_set_aside,
  }
}

// The best fit with any of a roll's readings.
fn Journal.wording(self, readings: [Place], spot: Spot) -> Wording {
  has_words =
    readings.any(each => spot.matches_words_or_clause(@rolls[each.roll].lead_in, each.words))
  if not has_words { return :different }

  has_leader_too = readings.any(each => {
    spot.matches_words_or_clause(@rolls[each.roll].lead_in, each.words)
      and spot.front.suits(each, @leaders, @rolls)
  })

  if has_leader_too { :own } else { :after_another_result }
}

proof fn each_roll_has_a_newest_gap(journal: Journal) {
  claim every id in 0..journal.rolls.size {
    any gap in journal.editor.story.places {
      journal.is_newest(gap) and journal.thrown_by(gap.roll) == journal.thrown_by(id)
    }
  } by {
    if journal.readings_of(id).max_by(place => place.deletion) is some(gap) {
      prove journal.is_newest(gap)
    }
  }
}

proof fn readings_wait_as_one(journal: Journal, source: Source) {
  claim every id in 0..journal.rolls.size {
    every other in 0..journal.rolls.size {
      every spot: Spot {
        if journal.thrown_by(other) == journal.thrown_by(id)
            and journal.is_waiting(id, source, spot) {
          journal.is_waiting(other, source, spot)
        }
      }
    }
  } by {
    prove journal.readings_of(other) == journal.readings_of(id)
  }
}
