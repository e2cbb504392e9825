// The rolls that are waiting, which of them an expression gets, and which expression Tab rolls.
part of journal

// No reading of this roll is in the story.
spec fn Journal.is_deleted(self, id: RollId) -> Bool {
  opaque
  id < @rolls.size and is_absent(@thrown_by(id), @editor.story.places, @rolls)
}

spec fn Journal.readings_of(self, id: RollId) -> [Place] {
  @editor.story.places.filter(place => @thrown_by(place.roll) == @thrown_by(id))
}

// Rolling `source` would be a second try at this roll.
spec fn Journal.is_repeated(self, id: RollId, source: Source) -> Bool {
  opaque
  any place in @readings_of(id) {
    @rolls.get(place.roll) is some(roll) and roll.source().is_like(source)
  }
}

spec fn Journal.shares_a_die(self, id: RollId, source: Source) -> Bool {
  opaque
  any place in @readings_of(id) {
    @rolls.get(place.roll) is some(roll) and roll.source().shares_a_die(source)
  }
}

// It has the words of one of the roll's readings, whatever result they follow.
spec fn Journal.has_words_ignoring_leader(self, id: RollId, spot: Spot) -> Bool {
  opaque
  any place in @readings_of(id) {
    @rolls.get(place.roll) is some(roll) and spot.matches_words_or_clause(roll.lead_in, place.words)
  }
}

// It has the same words, and they follow no result but the one that they did.
spec fn Journal.has_own_words(self, id: RollId, spot: Spot) -> Bool {
  opaque
  any place in @readings_of(id) {
    @rolls.get(place.roll) is some(roll)
      and spot.matches_words_or_clause(roll.lead_in, place.words)
      and spot.front.suits(place, @leaders, @rolls)
  }
}

// The same dice or table at this spot may bring this roll back.
spec fn Journal.is_waiting(self, id: RollId, source: Source, spot: Spot) -> Bool {
  @is_deleted(id)
    and not spot.reserved.has(@thrown_by(id))
    and @is_repeated(id, source)
    and (not @set_aside.has(@thrown_by(id)) or @has_own_words(id, spot))
}

spec fn Journal.has_waiting(self, source: Source, spot: Spot) -> Bool {
  any id in 0..@rolls.size { @is_waiting(id, source, spot) }
}

// This gap is where its roll's dice last stood.
spec fn Journal.is_newest(self, gap: Place) -> Bool {
  opaque
  every place in @editor.story.places {
    place.deletion <= gap.deletion or @thrown_by(place.roll) != @thrown_by(gap.roll)
  }
}

spec fn Journal.waits_here(self, gap: Place, request: Request, spot: Spot) -> Bool {
  @is_waiting(gap.roll, request.source, spot)
    and @is_newest(gap)
    and request.from <= gap.at <= request.to
}

// Of the rolls that were last deleted at the request, this one is first, and waits at its end.
spec fn Journal.was_last_deleted_here(self, index: Int, request: Request, spot: Spot) -> Bool {
  opaque
  gap = @editor.story.places.get(index) else return false
  @waits_here(gap, request, spot)
    and gap.at == request.to
    and every position, other in @editor.story.places {
      not @waits_here(other, request, spot)
        or other.round < gap.round
        or (other.round == gap.round and position >= index)
    }
}

// These dice are where this roll last stood, after its words, and share a kind of die with it. A
// table that's written the same way counts too, even if its heading has changed.
spec fn Journal.is_corrected(self, gap: Place, source: Source, spot: Spot) -> Bool {
  @is_deleted(gap.roll)
    and not spot.reserved.has(@thrown_by(gap.roll))
    and @is_newest(gap)
    and spot.site.closeness(gap).is_in_place
    and @has_words_ignoring_leader(gap.roll, spot)
    and (not @set_aside.has(@thrown_by(gap.roll)) or @has_own_words(gap.roll, spot))
    and (@shares_a_die(gap.roll, source) or @is_repeated(gap.roll, source))
}

// They correct a roll that last had other dice.
spec fn Journal.changes_dice(self, source: Source, spot: Spot) -> Bool {
  any gap in @editor.story.places {
    @is_corrected(gap, source, spot) and not @rolls[gap.roll].source().is_like(source)
  }
}

// A roll of the very same dice stood there after those words.
spec fn Journal.repeats_in_place(self, source: Source, spot: Spot) -> Bool {
  any gap in @editor.story.places {
    @is_corrected(gap, source, spot) and @is_repeated(gap.roll, source)
  }
}

spec fn Journal.is_offered(self, gap: Place, source: Source, spot: Spot) -> Bool {
  (@is_waiting(gap.roll, source, spot) and @is_newest(gap)) or @is_corrected(gap, source, spot)
}

spec fn Journal.asks_for_set_aside(self, source: Source, spot: Spot) -> Bool {
  any gap in @editor.story.places {
    @set_aside.has(@thrown_by(gap.roll)) and @is_offered(gap, source, spot)
  }
}

spec fn Journal.reaches_across_blanks(self, source: Source, spot: Spot) -> Bool {
  any gap in @editor.story.places {
    spot.site.closeness(gap) == :across_blanks and @is_offered(gap, source, spot)
  }
}

// A deleted roll has a gap for each of its readings, and waits only at the newest. That has this
// `position` among the story's places.
data Waiting { gap: Place, position: Size, readings: List<Place> }

spec fn Journal.describes(self, waiting: Waiting) -> Bool {
  @editor.story.places.get(waiting.position) == waiting.gap
    and @is_deleted(waiting.gap.roll)
    and @is_newest(waiting.gap)
    and waiting.readings == @readings_of(waiting.gap.roll)
}

fn Journal.all_waiting(self) -> List<Waiting> {
  claim every place in @editor.story.places { place.roll < @rolls.size }
  claim every each in result { @describes(each) }
  claim every position, gap in @editor.story.places {
    if @is_deleted(gap.roll) and @is_newest(gap) {
      any each in result { each.position == position }
    }
  }

  places = @editor.story.places
  var by_origin = List.filled(@rolls.size, List<Place>())
  for index, place in places {
    invariant by_origin.size == @rolls.size
    invariant every seen in places[..index] { seen.roll < @rolls.size }
    invariant every id in 0..@rolls.size {
      by_origin[id] == places[..index].filter(seen => @thrown_by(seen.roll) == id)
    }

    by_origin[@origin(place.roll)].push(place)
  }

  var waiting = List<Waiting>()
  for position, gap in places {
    invariant every each in waiting { @describes(each) }
    invariant every index, seen in places[..position] {
      if @is_deleted(seen.roll) and @is_newest(seen) {
        any each in waiting { each.position == index }
      }
    }

    readings = by_origin[@origin(gap.roll)]
    if readings.all(other => not other.is_present and other.deletion <= gap.deletion) {
      waiting.push(Waiting { gap, position, readings })
    }
  }

  waiting
}

spec fn Journal.is_true_of(self, offer: Offer, source: Source, spot: Spot) -> Bool {
  id = offer.gap.roll
  @editor.story.places.get(offer.position) == offer.gap
    and @is_deleted(id)
    and @is_newest(offer.gap)
    and (@is_waiting(id, source, spot) or offer.is_corrected())
    and offer.closeness == spot.site.closeness(offer.gap)
    and offer.is_repeated == @is_repeated(id, source)
    and (offer.wording == :own) == @has_own_words(id, spot)
    and (offer.wording != :different) == @has_words_ignoring_leader(id, spot)
    and offer.is_corrected() == @is_corrected(offer.gap, source, spot)
    and offer.changes_dice == not @rolls[id].source().is_like(source)
    and offer.is_set_aside == @set_aside.has(@thrown_by(id))
}

// The waiting rolls that this request could bring back or correct.
fn Journal.offers(self, request: Request, waiting: [Waiting]) -> List<Offer> {
  proved require every each in waiting { @describes(each) }
  claim every offer in result { @is_true_of(offer, request.source, @spot(request)) }
  claim every each in waiting {
    if @is_waiting(each.gap.roll, request.source, @spot(request))
        or @is_corrected(each.gap, request.source, @spot(request)) {
      any offer in result { offer.position == each.position }
    }
  }

  if waiting.is_empty() { return [] }

  spot = @spot(request)
  waiting.filter_map(each => @offer(each, request.source, spot))
}

fn Journal.all_offers(self, request: Request) -> List<Offer> {
  spec places = @editor.story.places
  spec source = request.source
  spec spot = @spot(request)
  claim every place in places { place.roll < @rolls.size }
  claim every offer in result { @is_true_of(offer, source, spot) and places.has(offer.gap) }
  claim every position, gap in places {
    if @is_offered(gap, source, spot) {
      any offer in result { offer.position == position and offer.gap == gap }
    }
  }

  claim @changes_dice(source, spot) == result.any(offer => offer.corrects_dice())
  claim @repeats_in_place(source, spot)
    == result.any(offer => offer.is_corrected() and offer.is_repeated)
  claim @asks_for_set_aside(source, spot) == result.any(offer => offer.is_set_aside)
  claim if result.any(offer => offer.closeness == :across_blanks) {
    @reaches_across_blanks(source, spot)
  }

  claim if @has_waiting(source, spot) { not result.is_empty() }

  waiting = @all_waiting()
  proof each_roll_has_a_newest_gap(self)
  proof readings_wait_as_one(self, source)
  prove every id in 0..@rolls.size {
    if @is_deleted(id) {
      any each in waiting {
        each.gap.roll < @rolls.size and @thrown_by(each.gap.roll) == @thrown_by(id)
      }
    }
  }

  @offers(request, waiting)
}

fn Journal.offer(self, waiting: Waiting, source: Source, spot: Spot) -> Offer? {
  claim if @describes(waiting) {
    (result is not none)
      == (@is_waiting(waiting.gap.roll, source, spot) or @is_corrected(waiting.gap, source, spot))
  }

  claim if @describes(waiting) and result is some(made) {
    made.position == waiting.position and @is_true_of(made, source, spot)
  }

  Waiting { gap, position, readings } = waiting
  if spot.reserved.has(@origin(gap.roll)) { return none }

  is_repeated = readings.any(each => @rolls[each.roll].source().is_repeated_by(source))
  shares_a_die = readings.any(each => @rolls[each.roll].source().shares_a_die(source))
  if not is_repeated and not shares_a_die { return none }

  (closeness, wording) = (spot.site.closeness(gap), @wording(readings, spot))
  is_corrected = closeness.is_in_place and wording != :different
  is_set_aside = @is_set_aside(gap.roll)
  if not (is_repeated or is_corrected) or (is_set_aside and wording != :own) { return none }

  Offer {
    gap,
    position,
    closeness,
    wording,
    is_repeated,
    changes_dice: not @rolls[gap.roll].source().is_repeated_by(source),
    is_set_aside,
  }
}

fn Journal.wording(self, readings: [Place], spot: Spot) -> Wording {
  var best = Wording.different
  for each in readings {
    if spot.matches_words_or_clause(@rolls[each.roll].lead_in, each.words) {
      if spot.front.suits(each, @leaders, @rolls) { return :own }
      best = :after_another_result
    }
  }

  best
}

// The offers that come before the rest.
fn Journal.shortlist(self, offers: [Offer], request: Request) -> List<Offer> {
  spec corrects = offers.any(offer => offer.corrects_dice())
  spec has_set_aside = offers.any(offer => offer.is_set_aside)
  spec has_sides = offers.any(offer => offer.closeness == :across_blanks)
  claim result.is_empty() == offers.is_empty()
  claim every offer in result {
    (any other in offers { identical(other, offer) })
      and if corrects {
        offer.is_corrected()
      } else {
        offer.is_repeated and (offer.wording == :own or not has_set_aside)
      }
  }

  claim if not has_sides and offers.any(offer => offer.is_corrected() and offer.is_repeated) {
    result.all(offer => offer.is_repeated)
  }

  claim if not has_set_aside and offers.any(offer => offer.closeness.is_in_place) {
    result.any(offer => offer.closeness.is_in_place)
  }

  claim every offer in offers {
    if offer.closeness == :here
        and offer.is_repeated
        and (offer.is_corrected() or not corrects)
        and (offer.wording == :own or not (has_sides or has_set_aside)) {
      result.has(offer) and result.all(other => other.is_repeated)
    }
  }

  retyping.shortlist(@on_one_side(offers, request))
}

// If rolls wait on several sides of some blanks, the expression is in the place of them all. It's
// taken for the side whose roll the words fit best, or else for the nearest.
fn Journal.on_one_side(self, offers: [Offer], request: Request) -> List<Offer> {
  spec corrects = offers.any(offer => offer.corrects_dice())
  spec stays = offers.all(offer => offer.closeness != :across_blanks)
    or offers.any(offer => offer.closeness == :here and offer.wording == :own)
  claim every offer in result {
    (any other in offers { identical(other, offer) }) and (offer.is_corrected() or not corrects)
  }

  claim every offer in offers {
    if (offer.is_corrected() or not corrects)
        and (offer.is_set_aside or (stays and offer.closeness != :across_blanks)) {
      result.has(offer)
    }
  }

  claim if offers.any(offer => offer.closeness.is_in_place) {
    result.any(offer => offer.closeness.is_in_place)
  }

  is_correcting = offers.any(offer => offer.corrects_dice())
  open = offers.filter(offer => offer.is_corrected() or not is_correcting)
  if open.all(offer => offer.closeness != :across_blanks) { return open }

  best = open.filter(offer => offer.closeness.is_in_place).min_by(offer => {
    is_next = not is_correcting and @is_next_in_row(offer.gap, request)
    wording = if is_next { Wording.own } else { offer.wording }
    (Int(wording), Int(offer.closeness), (offer.gap.at - request.to).abs())
  }) else panic("a roll across blanks is in place")

  open.filter(offer => {
    offer.is_on_the_side_of(best) or offer.is_set_aside or not offer.closeness.is_in_place
  })
}

// Returns whether this roll stood just at the request, with only blanks after its leader's gap. It
// then has no words of its own, and those in front of the request are the leader's.
fn Journal.is_next_in_row(self, gap: Place, request: Request) -> Bool {
  gap.words.is_empty()
    and gap.extent().stood_at == request.from
    and @editor.story.places.first_where(place => place.roll == gap.leader) is some(leader)
    and not leader.is_present
    and @editor.story.with_blanks(request.from, request.to).from <= leader.at < request.from
}

// The roll that this request would bring back or correct, as it last stood in the story.
pub fn Journal.waiting_roll(self, request: Request) -> RollId? {
  spec places = @editor.story.places
  spec source = request.source
  spec spot = @spot(request)
  spec has_sides = @reaches_across_blanks(source, spot)
  claim if result is some(id) {
    @is_waiting(id, source, spot)
      or any gap in places { gap.roll == id and @is_corrected(gap, source, spot) }
  }

  claim if @has_waiting(source, spot) and not @changes_dice(source, spot) {
    result is some(id) and @is_waiting(id, source, spot)
  }

  // **A correction comes first,** unless a roll of the same dice also stood there after those
  // words.
  claim if @changes_dice(source, spot) {
    any gap in places {
      result == gap.roll
        and @is_corrected(gap, source, spot)
        and (@is_repeated(gap.roll, source) or not @repeats_in_place(source, spot) or has_sides)
    }
  }

  // **Set aside.** Such a roll never turns up after other words, and no roll of other words takes
  // its place after its own. Only a correction's words may have followed another result.
  claim if result is some(id) and @set_aside.has(@thrown_by(id)) { @has_own_words(id, spot) }
  claim if result is some(id) and @asks_for_set_aside(source, spot) {
    @has_words_ignoring_leader(id, spot)
      and (@has_own_words(id, spot) or @changes_dice(source, spot))
  }

  // **The one that stood there.** Otherwise, a roll from somewhere else never takes its place,
  // whichever side of some blanks it's retyped from.
  claim if not @asks_for_set_aside(source, spot) and any gap in places {
    @is_offered(gap, source, spot) and spot.site.closeness(gap).is_in_place
  } {
    any gap in places { result == gap.roll and spot.site.closeness(gap).is_in_place }
  }

  // Nor does a roll from across blanks, if the words are the own words of one on this side.
  claim if not @changes_dice(source, spot)
      and not @asks_for_set_aside(source, spot)
      and any gap in places {
        @waits_here(gap, request, spot) and (not has_sides or @has_own_words(gap.roll, spot))
      } {
    any gap in places { @waits_here(gap, request, spot) and result == gap.roll }
  }

  // Of those that were last deleted there, the first comes back if it came after the same words,
  // however the same dice are written. Against a roll that's set aside or across blanks, those have
  // to follow the same result too.
  spec is_contested = has_sides or @asks_for_set_aside(source, spot)
  claim every index, gap in places {
    if @was_last_deleted_here(index, request, spot)
        and gap.words == @editor.story.words_since_roll(request.from)
        and (@has_own_words(gap.roll, spot) or not is_contested) {
      result == gap.roll
    }
  }

  offers = @all_offers(request)
  first = @shortlist(offers, request)
  prove if not offers.is_empty() { not first.is_empty() }
  prove every offer in first { @is_true_of(offer, source, spot) and places.has(offer.gap) }
  prove if not @changes_dice(source, spot) {
    every offer in first { offer.is_repeated }
  }

  prove if @changes_dice(source, spot) {
    every offer in first { offer.is_corrected() }
  } else if @asks_for_set_aside(source, spot) {
    every offer in first { offer.wording == :own }
  }

  prove every index, gap in places {
    if @waits_here(gap, request, spot)
        and (@is_corrected(gap, source, spot) or not @changes_dice(source, spot))
        and (@has_own_words(gap.roll, spot) or not is_contested) {
      first.all(offer => offer.is_repeated)
        and any offer in first { offer.position == index and offer.gap == gap }
    }
  } by {
    prove any offer in offers {
      offer.position == index
        and offer.gap == gap
        and offer.closeness == :here
        and offer.is_repeated
    }
  }

  prove every gap in places {
    if gap.words == spot.words { @has_words_ignoring_leader(gap.roll, spot) }
  }

  proof last_deleted_is_first(self, first, request, spot)

  prove every index, gap in places {
    if @was_last_deleted_here(index, request, spot)
        and gap.words == spot.words
        and (@has_own_words(gap.roll, spot) or not is_contested) {
      any offer in first {
        offer.gap == gap and is_first_of_latest(offer, first, request)
      }
    }
  }

  @choose(first, request)
}

// It's the first of the rolls that were last deleted at the request, and waits at its end.
spec fn is_first_of_latest(offer: Offer, offers: [Offer], request: Request) -> Bool {
  opaque
  request.from <= offer.gap.at and offer.gap.at == request.to and every other in offers {
    not request.from <= other.gap.at <= request.to
      or other.gap == offer.gap
      or other.gap.round < offer.gap.round
      or (other.gap.round == offer.gap.round and other.position > offer.position)
  }
}

fn Journal.choose(self, offers: [Offer], request: Request) -> RollId? {
  proved require every offer in offers {
    (offer.closeness == :here) == (request.from <= offer.gap.at <= request.to)
  }

  claim if offers.is_empty() {
    result is none
  } else {
    any offer in offers { result == offer.gap.roll }
  }

  claim if any offer in offers { request.from <= offer.gap.at <= request.to } {
    any offer in offers {
      request.from <= offer.gap.at <= request.to and result == offer.gap.roll
    }
  }

  claim if any offer in offers { offer.closeness.is_in_place } {
    any offer in offers { offer.closeness.is_in_place and result == offer.gap.roll }
  }

  claim every offer in offers {
    if is_first_of_latest(offer, offers, request)
        and offer.gap.words == @editor.story.words_since_roll(request.from) {
      result == offer.gap.roll
    }
  }

  if offers.size <= 1 { return offers.first()?.gap.roll }

  spot = @spot(request)
  fitting =
    offers.filter(each => spot.fit(@rolls[each.gap.roll].lead_in, each.gap.words) != :other_words)
  has_one_left = offers.any(offer => request.has_reservation(offer.gap))
  candidates = offers.map((Offer { gap, position, closeness, .. }) => Candidate {
    roll: gap.roll,
    closeness,
    gives_way: has_one_left and not request.has_reservation(gap) and gap.words != spot.words,
    distance: (gap.at - request.to).abs(),
    is_written_alike: @rolls[gap.roll].source().is_written_like(request.source),
    missed_cues: spot.missed_cues(@rolls[gap.roll].lead_in, gap.words),
    round: if fitting.any(other => other.gap.round == gap.round) { gap.round } else { 0 },
    position,
  })

  retyping.choose(candidates)
}

proof fn last_deleted_is_first(journal: Journal, offers: [Offer], request: Request, spot: Spot) {
  require every offer in offers {
    journal.editor.story.places.get(offer.position) == offer.gap
      and journal.is_newest(offer.gap)
      and (not offer.is_repeated or journal.is_waiting(offer.gap.roll, request.source, spot))
  }

  claim every offer in offers {
    if journal.was_last_deleted_here(offer.position, request, spot)
        and offers.all(other => other.is_repeated) {
      is_first_of_latest(offer, offers, request)
    }
  }
}

proof fn each_roll_has_a_newest_gap(journal: Journal) {
  claim every id in 0..journal.rolls.size {
    any gap in journal.editor.story.places {
      journal.is_newest(gap) and journal.thrown_by(gap.roll) == journal.thrown_by(id)
    }
  } by {
    if journal.readings_of(id).max_by(place => place.deletion) is some(gap) {
      prove journal.is_newest(gap)
    }
  }
}

proof fn readings_wait_as_one(journal: Journal, source: Source) {
  claim every id in 0..journal.rolls.size {
    every other in 0..journal.rolls.size {
      every spot: Spot {
        if journal.thrown_by(other) == journal.thrown_by(id)
            and journal.is_waiting(id, source, spot) {
          journal.is_waiting(other, source, spot)
        }
      }
    }
  } by {
    prove journal.readings_of(other) == journal.readings_of(id)
  }
}
