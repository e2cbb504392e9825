// A roll's *leader* is the nearest result in front of it in its sentence. Words such as "for" say
// little by themselves, so it's the leader that tells one player's damage from another's.
import unicode
import ./expressions { Expression }
import ./rolls { Roll, origin }
import ./story { Place, RollId, Story }

// For each line of the list, its leader when it was rolled, and any that were then put in front of
// it. A line from before these were kept has no entry.
pub type Leaders = Map<RollId, List<RollId>>

// Notes what follows what, as line `id` is about to replace the text from `from` up to `to`.
pub fn note(edit noted: Leaders, written: Story, from: Size, to: Size, id: RollId, is_new: Bool) {
  if is_new {
    noted[id] = if written.result_before(from) is some(leader) { [leader] } else { [] }
  }

  for follower in written.followers(from, to) {
    if edit noted.get(follower) is some(others) { others.push_unique(id) }
  }
}

// What an unrolled expression stands for. Until that's worked out, it may be any deleted roll.
pub type StandIn = any_deleted | new_roll | deleted(origin: RollId)

// What's in front of an expression in its sentence.
pub type Front {
  // The origin of the nearest result.
  result: RollId?,
  // The nearest unrolled expression since then.
  pub readonly unrolled: Expression?,
  stand_in: StandIn,
  // The words since that result, or since the sentence began.
  words: Text,
  // The origins of the rolls in the story, if there's an unrolled expression.
  present: Set<RollId>,
}

// `nearest` is the last expression before `at` in its paragraph.
pub fn Front.new(
  written: Story,
  listed: [Roll],
  at: Size,
  nearest: Expression?,
  stand_in: StandIn,
) -> Front {
  var result: RollId? = none, unrolled: Expression? = none, present = Set<RollId>()
  if written.result_before(at) is some(id) and not story.ends_sentence(listed[id].result()) {
    result = origin(listed, id)
  }

  start = written.phrase_start(at)
  if nearest is some(typed) and start < typed.to <= at {
    unrolled = typed
    for place in written.places {
      if place.is_present { present.add(origin(listed, place.roll)) }
    }
  }

  words = unicode.lower(story.words_after_roll(written.text[start..at]))
  Front { result, unrolled, stand_in, words, present }
}

// Returns whether this gap's line would follow no result here but one that it has followed before.
pub fn Front.suits(self, gap: Place, noted: Leaders, listed: [Roll]) -> Bool {
  earlier = noted.get(gap.roll) else return true
  var followed = earlier.map(id => origin(listed, id))
  if gap.leader is some(id) { followed.push(origin(listed, id)) }

  suits_result = if @result is some(id) { followed.has(id) } else { true }
  if @unrolled is none { return suits_result }

  // If the roll left the story with the same dice unrolled in front of it, they're only mentioned.
  followed.any(id => @stands_for(id))
    or (suits_result
      and followed.all(id => @result == id)
      and unicode.lower(gap.words).ends_with(@words))
}

fn Front.stands_for(self, id: RollId) -> Bool {
  match @stand_in {
    :any_deleted => not @present.has(id)
    :new_roll => false
    :deleted(known) => known == id
  }
}

// Returns whether these name no roll beyond the list.
pub fn are_sound(noted: Leaders, places: [Place], roll_count: Size) -> Bool {
  noted.all((id, earlier) => id < roll_count and earlier.all(leader => leader < roll_count))
    and not places.any(place => place.leader is some(id) and id >= roll_count)
}
