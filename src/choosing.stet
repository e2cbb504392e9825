// Which of the deleted rolls that are on offer an expression gets.
//
// It's the one that stood where the expression is. The rolls of a deleted sentence all wait at one
// point, so there it's the one that came after the same words, or else the next in order. The
// offers are narrowed to `contenders`, and then to `finalists`, and `choose` ranks those.
part of journal

// The roll that this request would bring back or correct, as it last stood in the story.
pub fn Journal.waiting_roll(self, request: Request) -> RollId? {
  spec places = @editor.story.places
  spec source = request.source
  spec spot = @spot(request)
  spec has_sides = @reaches_across_blanks(source, spot)
  claim if result is some(id) {
    @is_waiting(id, source, spot)
      or any gap in places { gap.roll == id and @is_corrected(gap, source, spot) }
  }

  claim if @has_waiting(source, spot) and not @changes_dice(source, spot) {
    result is some(id) and @is_waiting(id, source, spot)
  }

  // **A correction comes first,** unless a roll of the same dice also stood there after those
  // words. If that's on another side of some blanks, the correction may still be the better fit.
  claim if @changes_dice(source, spot) {
    any gap in places {
      result == gap.roll
        and @is_corrected(gap, source, spot)
        and (@is_repeated(gap.roll, source) or not @repeats_in_place(source, spot) or has_sides)
    }
  }

  // **The same dice first.** If they wait at the expression itself, after their own words, then a
  // roll of those dice that waits there comes back, whatever is on offer across blanks.
  claim if any gap in places {
    @waits_here(gap, request, spot) and @has_own_words(gap.roll, spot)
  } {
    any gap in places { result == gap.roll and @waits_here(gap, request, spot) }
  }

  // **Set aside.** Such a roll never turns up after other words, and no roll of other words takes
  // its place after its own. Only a correction's words may have followed another result.
  claim if result is some(id) and @set_aside.has(@thrown_by(id)) { @has_own_words(id, spot) }
  claim if result is some(id) and @asks_for_set_aside(source, spot) {
    @has_words_ignoring_leader(id, spot)
      and (@has_own_words(id, spot) or @changes_dice(source, spot))
  }

  // **The one that stood there.** Otherwise, a roll from somewhere else never takes its place,
  // whichever side of some blanks it's retyped from.
  claim if not @asks_for_set_aside(source, spot) and any gap in places {
    @is_offered(gap, source, spot) and spot.site.closeness(gap).is_in_place
  } {
    any gap in places { result == gap.roll and spot.site.closeness(gap).is_in_place }
  }

  // Nor does a roll from across blanks, if the words are the own words of one on this side.
  claim if not @changes_dice(source, spot)
      and not @asks_for_set_aside(source, spot)
      and any gap in places {
        @waits_here(gap, request, spot) and (not has_sides or @has_own_words(gap.roll, spot))
      } {
    any gap in places { @waits_here(gap, request, spot) and result == gap.roll }
  }

  // Of those that were last deleted there, the first comes back if it came after the same words,
  // however the same dice are written. Against a roll that's set aside or across blanks, those have
  // to follow the same result too.
  spec is_contested = has_sides or @asks_for_set_aside(source, spot)
  claim every index, gap in places {
    if @was_last_deleted_here(index, request, spot)
        and gap.words == @editor.story.words_since_roll(request.from)
        and (@has_own_words(gap.roll, spot) or not is_contested) {
      result == gap.roll
    }
  }

  offers = @all_offers(request)
  first = @shortlist(offers, request)
  prove if not offers.is_empty() { not first.is_empty() }
  prove every offer in first { @is_true_of(offer, source, spot) and places.has(offer.gap) } by {
    if offers.find_where(other => identical(other, offer)) is some(index) {
      prove @is_true_of(offers[index], source, spot)
    }
  }

  prove if not @changes_dice(source, spot) {
    every offer in first { offer.is_repeated }
  }

  prove if @changes_dice(source, spot) {
    every offer in first { offer.is_corrected() }
  } else if @asks_for_set_aside(source, spot) {
    every offer in first { offer.wording == :own }
  }

  prove every index, gap in places {
    if @waits_here(gap, request, spot)
        and (@is_corrected(gap, source, spot) or not @changes_dice(source, spot))
        and (@has_own_words(gap.roll, spot) or not is_contested) {
      first.all(offer => offer.is_repeated)
        and any offer in first { offer.position == index and offer.gap == gap }
    }
  } by {
    prove any offer in offers {
      offer.position == index
        and offer.gap == gap
        and offer.closeness == :here
        and offer.is_repeated
    }
  }

  prove every gap in places {
    if gap.words == spot.words { @has_words_ignoring_leader(gap.roll, spot) }
  }

  proof last_deleted_is_first(self, first, request, spot)

  prove every index, gap in places {
    if @was_last_deleted_here(index, request, spot)
        and gap.words == spot.words
        and (@has_own_words(gap.roll, spot) or not is_contested) {
      any offer in first {
        offer.gap == gap and is_first_of_latest(offer, first, request)
      }
    }
  }

  @choose(first, request)
}

// The offers that come before the rest, however near those are.
fn Journal.shortlist(self, offers: [Offer], request: Request) -> List<Offer> {
  spec corrects = offers.any(offer => offer.corrects_dice())
  spec has_set_aside = offers.any(offer => offer.is_set_aside)
  spec has_sides = offers.any(offer => offer.closeness == :across_blanks)
  claim result.is_empty() == offers.is_empty()
  claim every offer in result {
    (any other in offers { identical(other, offer) })
      and if corrects {
        offer.is_corrected()
      } else {
        offer.is_repeated and (offer.wording == :own or not has_set_aside)
      }
  }

  claim if not has_sides and offers.any(offer => offer.is_corrected() and offer.is_repeated) {
    result.all(offer => offer.is_repeated)
  }

  claim if not has_set_aside and offers.any(offer => offer.closeness.is_in_place) {
    result.any(offer => offer.closeness.is_in_place)
  }

  claim every offer in offers {
    if offer.closeness == :here
        and offer.is_repeated
        and (offer.is_corrected() or not corrects)
        and (offer.wording == :own or not (has_sides or has_set_aside)) {
      result.has(offer) and result.all(other => other.is_repeated)
    }
  }

  finalists(@contenders(offers, request))
}

// The offers that the expression could be meant for. If it corrects a roll's dice, those are only
// the rolls that stood there after its words.
fn Journal.contenders(self, offers: [Offer], request: Request) -> List<Offer> {
  spec corrects = offers.any(offer => offer.corrects_dice())
  spec stays = offers.all(offer => offer.closeness != :across_blanks)
    or offers.any(offer => offer.closeness == :here and offer.wording == :own)
  claim every offer in result {
    (any other in offers { identical(other, offer) }) and (offer.is_corrected() or not corrects)
  }

  claim every offer in offers {
    if (offer.is_corrected() or not corrects)
        and (offer.is_set_aside or (stays and offer.closeness != :across_blanks)) {
      result.has(offer)
    }
  }

  claim if offers.any(offer => offer.closeness.is_in_place) {
    result.any(offer => offer.closeness.is_in_place)
  }

  is_correcting = offers.any(offer => offer.corrects_dice())
  open = offers.filter(offer => offer.is_corrected() or not is_correcting)
  if open.all(offer => offer.closeness != :across_blanks) { return open }

  best = @best_side(open, request, is_correcting)
  open.filter(offer => {
    offer.is_on_the_side_of(best) or offer.is_set_aside or not offer.closeness.is_in_place
  })
}

// If rolls wait on several sides of some blanks, the expression is in the place of them all. It's
// taken for the side of this offer, which is the one that the words fit best, or else the nearest.
fn Journal.best_side(self, offers: [Offer], request: Request, is_correcting: Bool) -> Offer {
  offers.filter(offer => offer.closeness.is_in_place).min_by(offer => {
    is_next = not is_correcting and @is_next_in_row(offer.gap, request)
    wording = if is_next { Wording.own } else { offer.wording }
    (Int(wording), Int(offer.closeness), (offer.gap.at - request.to).abs())
  }) else panic("a roll across blanks is in place")
}

// Returns whether no blanks part the places of these two rolls, as the expression sees them.
fn Offer.is_on_the_side_of(self, other: Offer) -> Bool {
  @gap.at == other.gap.at or (@closeness != :across_blanks and other.closeness != :across_blanks)
}

// Returns whether this roll stood just at the request, with only blanks after its leader's gap. It
// then has no words of its own, and those in front of the request are the leader's.
fn Journal.is_next_in_row(self, gap: Place, request: Request) -> Bool {
  gap.words.is_empty()
    and gap.extent().stood_at == request.from
    and @editor.story.places.first_where(place => place.roll == gap.leader) is some(leader)
    and not leader.is_present
    and @editor.story.with_blanks(request.from, request.to).from <= leader.at < request.from
}

// Among the contenders, a correction gives way to a roll of the very same dice. Where there's no
// correction, a roll that's set aside is there for its own words, even if someone else's is nearer.
fn finalists(contenders: [Offer]) -> List<Offer> {
  if contenders.any(offer => offer.corrects_dice()) {
    has_same_dice = contenders.any(offer => offer.is_repeated)
    return contenders.filter(offer => offer.is_repeated or not has_same_dice)
  }

  has_set_aside = contenders.any(offer => offer.is_set_aside)
  contenders.filter(offer => offer.wording == :own or not has_set_aside)
}

// The offer that ranks first.
fn Journal.choose(self, offers: [Offer], request: Request) -> RollId? {
  proved require every offer in offers {
    (offer.closeness == :here) == (request.from <= offer.gap.at <= request.to)
  }

  claim if offers.is_empty() {
    result is none
  } else {
    any offer in offers { result == offer.gap.roll }
  }

  claim if any offer in offers { request.from <= offer.gap.at <= request.to } {
    any offer in offers {
      request.from <= offer.gap.at <= request.to and result == offer.gap.roll
    }
  }

  claim if any offer in offers { offer.closeness.is_in_place } {
    any offer in offers { offer.closeness.is_in_place and result == offer.gap.roll }
  }

  claim every offer in offers {
    if is_first_of_latest(offer, offers, request)
        and offer.gap.words == @editor.story.words_since_roll(request.from) {
      result == offer.gap.roll
    }
  }

  if offers.size <= 1 { return offers.first()?.gap.roll }

  spot = @spot(request)
  fitting =
    offers.filter(each => spot.fit(@rolls[each.gap.roll].lead_in, each.gap.words) != :other_words)
  has_reservation = offers.any(offer => request.has_reservation(offer.gap))
  offers.min_by((Offer { gap, position, closeness, .. }) => {
    roll = @rolls[gap.roll]

    // A roll that Ctrl-D left here goes first, except against one that had exactly these words.
    gives_way = has_reservation and not request.has_reservation(gap) and gap.words != spot.words
    missed_cues = spot.missed_cues(roll.lead_in, gap.words)

    // A gap in another paragraph says little, so there the way that a roll was written comes first.
    is_stray = closeness == :elsewhere and not roll.source().is_written_like(request.source)
    distance = (gap.at - request.to).abs()

    // A later deletion goes first only if the words fit something that went with it.
    round = if fitting.any(other => other.gap.round == gap.round) { gap.round } else { 0 }
    (Int(closeness), gives_way, missed_cues, is_stray, distance, -round, position)
  })?.gap.roll
}

// The same dice or table may bring this roll back, and it waits at the expression itself.
spec fn Journal.waits_here(self, gap: Place, request: Request, spot: Spot) -> Bool {
  @is_waiting(gap.roll, request.source, spot)
    and @is_newest(gap)
    and request.from <= gap.at <= request.to
}

// Of the rolls that were last deleted at the request, this one is first, and waits at its end.
spec fn Journal.was_last_deleted_here(self, index: Int, request: Request, spot: Spot) -> Bool {
  opaque
  gap = @editor.story.places.get(index) else return false
  @waits_here(gap, request, spot)
    and gap.at == request.to
    and every position, other in @editor.story.places {
      not @waits_here(other, request, spot)
        or other.round < gap.round
        or (other.round == gap.round and position >= index)
    }
}

// It's the first of the rolls that were last deleted at the request, and waits at its end.
spec fn is_first_of_latest(offer: Offer, offers: [Offer], request: Request) -> Bool {
  opaque
  request.from <= offer.gap.at and offer.gap.at == request.to and every other in offers {
    not request.from <= other.gap.at <= request.to
      or other.gap == offer.gap
      or other.gap.round < offer.gap.round
      or (other.gap.round == offer.gap.round and other.position > offer.position)
  }
}

proof fn last_deleted_is_first(journal: Journal, offers: [Offer], request: Request, spot: Spot) {
  require every offer in offers {
    journal.editor.story.places.get(offer.position) == offer.gap
      and journal.is_newest(offer.gap)
      and (not offer.is_repeated or journal.is_waiting(offer.gap.roll, request.source, spot))
  }

  claim every offer in offers {
    if journal.was_last_deleted_here(offer.position, request, spot)
        and offers.all(other => other.is_repeated) {
      is_first_of_latest(offer, offers, request)
    }
  }
}
