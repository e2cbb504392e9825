// Ctrl-K, which sets a deleted roll aside, so that it waits only for its own words.
part of journal

pub fn Journal.is_set_aside(self, id: RollId) -> Bool { @set_aside.has(@origin(id)) }

// After its own words, a deleted roll can't be set aside.
pub fn Journal.can_set_aside(self, id: RollId, request: Request) -> Bool {
  claim result == not @has_own_words(id, @spot(request))

  readings = @editor.story.places.filter(place => @origin(place.roll) == @origin(id))
  prove readings == @readings_of(id)
  @wording(readings, @spot(request)) != :own
}

pub type CannotSetAside = nothing_on_offer | own_words(RollId)

pub fn CannotSetAside.message(self) -> Text {
  match self {
    :nothing_on_offer => "No deleted roll is on offer, so there's nothing to set aside."
    :own_words(id) => "Roll {id + 1} can't be set aside, because it came after these same words."
  }
}

// Sets aside the roll that this request would bring back, and returns it.
pub fn Journal.set_roll_aside(edit self, request: Request) -> RollId uses nothing {
  claim succeeds
    == ((old self).waiting_roll(request) is some(offered)
      and not (old self).has_own_words(offered, (old self).spot(request)))
  claim if succeeds {
    result == (old self).waiting_roll(request) and every other: RollId {
      @set_aside.has(other) == ((old @set_aside).has(other) or other == @thrown_by(result))
    }
  }

  claim identical(@editor, old @editor) and @rolls == old @rolls and identical(@decks, old @decks)
  claim if fails { identical(self, old self) }

  id = @waiting_roll(request) else fail CannotSetAside.nothing_on_offer
  if not @can_set_aside(id, request) { fail CannotSetAside.own_words(id) }
  prove @is_deleted(id)
  @set_aside.add(@origin(id))
  id
}

// A roll is only set aside until it's back in the story.
fn end_setting_aside(edit set_aside: Set<RollId>, places: [Place], listed: [Roll]) {
  claim every id: RollId {
    set_aside.has(id) == ((old set_aside).has(id) and is_absent(id, places, listed))
  }

  if set_aside.is_empty() { return }
  for place in places {
    if place.is_present { _ = set_aside.swap_remove(rolls.origin(listed, place.roll)) }
  }
}

// The rolls that are set aside are just those of `before` that aren't back in the story.
spec fn Journal.is_still_aside(self, before: Set<RollId>) -> Bool {
  every id: RollId {
    @set_aside.has(id) == (before.has(id) and is_absent(id, @editor.story.places, @rolls))
  }
}
