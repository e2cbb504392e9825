// The words in front of an expression, and how they compare with those that a roll came after.
import unicode
import ./expressions
import ./leaders { Front, StandIn }
import ./rolls { Roll }
import ./story { RollId, Site, Span, Story, roll_mark }

// The deleted rolls that go to earlier expressions: each one's origin, and where its expression
// starts.
pub type Reserved = Map<RollId, Size>

// What's around an expression that's about to be rolled.
pub type Spot {
  pub readonly site: Site,
  pub readonly words: Text,
  // What `words` will be if the expression in front of this one is rolled.
  words_once_rolled: Text,
  // Words that this expression's own roll would have come after, with the surest first.
  cues: List<Text>,
  pub readonly reserved: Reserved,
  pub readonly front: Front,
}

pub fn Spot.new(
  written: Story,
  listed: [Roll],
  from: Size,
  to: Size,
  dice_tables: Set<Text>,
  reserved: Reserved,
  stand_in: StandIn,
) -> Spot {
  claim result.site.span == Span { from, to } and result.words == written.words_since_roll(from)
  claim identical(result.reserved, reserved)

  words = written.words_since_roll(from)
  var cues: List<Text> = [last_clause(words)], words_once_rolled = words

  // An unrolled expression in front of this one is part of its words if it's only mentioned.
  // Otherwise it stands for a roll, and the words count from there.
  nearest = expressions.at_cursor(written, from, dice_tables)
  if nearest is some(unrolled) and unrolled.to <= from {
    since = written.text[unrolled.to..from]
    if not since.has(roll_mark) {
      words_once_rolled = story.words_after_roll(since)
      is_a_roll = reserved.any((_, start) => start == unrolled.from)
      clause = last_clause(words_once_rolled)
      cues = if is_a_roll { [clause] } else { [words, clause] }
    }
  }

  cues = cues.filter(cue => not cue.is_empty()).map(cue => comparable(cue))
  front = Front.new(written, listed, from, nearest, stand_in)
  Spot { site: written.site(from, to), words, words_once_rolled, cues, reserved, front }
}

fn Spot.is_word_for_word(self, words: Str) -> Bool {
  words == @words or words == @words_once_rolled
}

pub fn Spot.missed_cues(self, when_rolled: Str, when_deleted: Str) -> Size {
  if @is_word_for_word(when_deleted) { return 0 }
  (first, last) = (comparable(when_rolled), comparable(when_deleted))
  @cues.find_where(cue => first.ends_with(cue) or last.ends_with(cue)) else @cues.size
}

// How much of the words in front of an expression a roll came after, from best to worst.
pub type Fit = same_words | same_clause | other_words

pub fn Spot.fit(self, when_rolled: Str, when_deleted: Str) -> Fit {
  if @is_word_for_word(when_deleted) { return :same_words }
  if @missed_cues(when_rolled, when_deleted) < @cues.size { :same_clause } else { :other_words }
}

// Returns whether the expression comes after the same words as a roll did, even if that's none, or
// after a clause that those ended with.
pub fn Spot.matches_words_or_clause(self, when_rolled: Str, when_deleted: Str) -> Bool {
  @is_word_for_word(when_deleted)
    or @is_word_for_word(when_rolled)
    or @fit(when_rolled, when_deleted) == :same_clause
}

// The space keeps a cue from matching the end of a longer word.
fn comparable(words: Str) -> Text { " {unicode.lower(words)}" }

const clause_ends = ascii_set(".,;!?")

fn last_clause(words: Str) -> Text {
  var clause = List<Str>()
  for word in words.words() {
    if clause.last() is some(last) and clause_ends.has(last[last.size - 1]) { clause.clear() }
    clause.push(word)
  }

  clause.last_items(story.remembered_words).join(" ")
}
