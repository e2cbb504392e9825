// A roll, of dice or on a table, as the list records it.
import json { Json }
import ./dice { Dice, Throw }
import ./draws { Draw }
import ./lookups { Call, Lookup }
import ./modifiers { Modifier }
import ./story { RollId }

// What a player asks to roll.
pub type Source = dice(Dice) | table(Text) | dice_table(Call)

pub type Outcome = throw(Throw) | draw(Draw) | lookup(Lookup)

pub data Roll {
  outcome: Outcome,
  // The words before it when it was rolled, which say what a deleted roll was for.
  lead_in: Text,
  // If this is a new reading of an earlier roll, with its bonus or its dice corrected, the roll
  // that threw the first of those dice.
  same_dice_as: RollId? = none,
}

pub Roll is Json

// The first reading of a roll, which stands for it and all its corrections.
pub fn origin(listed: [Roll], id: RollId) -> RollId { listed[id].same_dice_as else id }

pub fn Source.text(self) -> Text {
  match self {
    :dice(rolled) => rolled.text()
    :table(name) => "@{name}"
    :dice_table(call) => call.text()
  }
}

// Returns whether `other` would bring a roll of this back as it fell. That holds even if the table
// has other dice by now, or had none then.
pub fn Source.is_written_like(self, other: Source) -> Bool {
  :dice_table(theirs) = other else return self == other
  match self {
    :dice(_) => false
    :table(name) => name == theirs.table
    :dice_table(ours) => ours.table == theirs.table and ours.modifier == theirs.modifier
  }
}

// The table that's named, and the bonus or the dice after its name.
pub spec fn Source.table_call(self) -> (Text, Modifier)? {
  match self {
    :dice(_) => none
    :table(name) => (name, modifiers.plain)
    :dice_table(call) => (call.table, call.modifier)
  }
}

// It's the same dice, bonus and target, or the same table with the same bonus or dice.
pub spec fn Source.names_the_same(self, other: Source) -> Bool {
  if self is :dice(_) { self == other } else { @table_call() == other.table_call() }
}

// It's the same table, or the same number of each kind of die, or for a dice table both.
pub spec fn Source.is_like(self, other: Source) -> Bool {
  if self is :dice(ours) and other is :dice(theirs) {
    ours.has_same_dice(theirs)
  } else if self is :dice_table(ours) and other is :dice_table(theirs) {
    ours.is_like(theirs)
  } else {
    @is_written_like(other)
  }
}

// Returns whether rolling `other` would be a second try at this. A new bonus, target or choice of
// dice to keep doesn't earn one.
pub fn Source.is_repeated_by(self, other: Source) -> Bool {
  claim result == @is_like(other)

  if self is :dice(ours) and other is :dice(theirs) and ours != theirs {
    return ours.is_same_handful(theirs)
  }

  if self is :dice_table(ours) and other is :dice_table(theirs) {
    return ours.is_repeated_by(theirs)
  }

  @is_written_like(other)
}

pub fn Source.shares_a_die(self, other: Source) -> Bool {
  match self {
    :dice(ours) => other is :dice(theirs) and ours.shares_a_kind(theirs)
    :table(_) => false
    :dice_table(ours) => other is :dice_table(theirs) and ours.shares_a_die(theirs)
  }
}

// It's the same phrase from a table, or the dice that both have show the same faces.
pub spec fn Outcome.fell_like(self, other: Outcome) -> Bool {
  if self is :throw(ours) and other is :throw(theirs) {
    ours.has_same_faces(theirs)
  } else if self is :lookup(ours) and other is :lookup(theirs) {
    ours.fell_like(theirs)
  } else {
    self == other
  }
}

fn Outcome.agrees_with(self, other: Outcome) -> Bool {
  claim if result { @fell_like(other) }

  if self is :throw(ours) and other is :throw(theirs) { return ours.agrees_with(theirs) }
  if self is :lookup(ours) and other is :lookup(theirs) { return ours.agrees_with(theirs) }
  self == other
}

// A new reading names the first one, and all the readings of a roll fell alike.
pub spec fn readings_agree(listed: [Roll]) -> Bool {
  opaque
  every id, roll in listed {
    listed.get(roll.same_dice_as else id) is some(first)
      and first.same_dice_as is none
      and every other_id, other in listed {
        (roll.same_dice_as else id) != (other.same_dice_as else other_id)
          or roll.outcome.fell_like(other.outcome)
      }
  }
}

pub fn are_sound(listed: [Roll]) -> Bool {
  claim if result { readings_agree(listed) }

  var by_origin = List.filled(listed.size, List<RollId>())
  for id, roll in listed {
    invariant by_origin.size == listed.size and readings_agree(listed[..id])
    invariant every seen in 0..id { by_origin[listed[seen].same_dice_as else seen].has(seen) }

    first = origin(listed, id)
    if first > id or listed[first].same_dice_as is not none { return false }
    if not by_origin[first].all(other => roll.outcome.agrees_with(listed[other].outcome)) {
      return false
    }

    by_origin[first].push(id)
  }

  true
}

pub fn Roll.source(self) -> Source {
  match @outcome {
    :throw(throw) => :dice(throw.dice)
    :draw(draw) => :table(draw.table)
    :lookup(found) => :dice_table(found.call())
  }
}

// The words that go into the sentence.
pub fn Roll.result(self) -> Text {
  match @outcome {
    :throw(throw) => throw.result()
    :draw(draw) => draw.text
    :lookup(found) => found.contents.text
  }
}

// How the result came about. It's empty if there's nothing to add to the result. `listed` is
// the list that this roll is in.
pub fn Roll.working(self, listed: [Roll]) -> Text {
  working = match @outcome {
    :throw(throw) => throw.working()
    :draw(draw) => draw.working()
    :lookup(found) => found.working()
  }

  first = @same_dice_as else return working
  if listed[first].source().is_repeated_by(@source()) {
    "{working}, with the dice of roll {first + 1}"
  } else {
    "{working}, correcting roll {first + 1}"
  }
}

// What the list says about this roll while it isn't in the story.
pub fn Roll.deletion_note(self, is_set_aside: Bool) -> Text {
  marks = if is_set_aside { "deleted and set aside" } else { "deleted" }
  if @lead_in.is_empty() { marks } else { "{marks}, after “{@lead_in}”" }
}
