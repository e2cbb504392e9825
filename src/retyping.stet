// Which of several deleted rolls is being retyped.
//
// It's the one that stood where the expression is. The rolls of a deleted sentence all wait at one
// point, and come back in their order. But if the next one was written another way, this may be a
// correction of it, or a later roll that's been moved up, and only the words can tell which.
import unicode
import ./expressions
import ./rolls { lead_in_words }
import ./story { RollId, Story, roll_mark }

// Where a deleted roll's gap is, as seen from the expression.
pub type Closeness = here | same_paragraph | elsewhere

pub data Candidate {
  roll: RollId,
  closeness: Closeness,
  distance: Size,
  is_written_alike: Bool,
  // How many of the expression's cues fail before one fits the words that this was rolled after.
  missed_cues: Size,
}

// A gap in another paragraph says little, so there the way that a roll was written comes first.
fn Candidate.is_stray(self) -> Bool { @closeness == :elsewhere and not @is_written_alike }

// The candidates are in the order of the story.
pub fn choose(candidates: [Candidate], is_out_of_turn: Bool) -> RollId? {
  next = try candidates.min_by(each => (Int(each.closeness), each.is_stray(), each.distance))
  if next.is_written_alike and not is_out_of_turn { return next.roll }
  candidates.min_by(each => {
    (Int(each.closeness), each.missed_cues, each.is_stray(), each.distance)
  })?.roll
}

// What's around an expression that's about to be rolled.
pub type Spot {
  from: Size,
  to: Size,
  paragraph: (Size, Size),
  // An earlier expression in the paragraph hasn't been rolled, and may own the next roll in line.
  pub readonly is_out_of_turn: Bool,
  // Words that this expression's own roll would have come after, with the surest first.
  cues: List<Text>,
}

pub fn Spot.new(written: Story, from: Size, to: Size, lead_in: Str) -> Spot {
  paragraph = written.paragraph_around(from)
  unrolled = expressions.at_cursor(written, from)
  clause = last_clause(written.text[min(unrolled?.to else paragraph.0, from)..from])

  var cues = List<Text>()
  if unrolled is not none { cues.push(comparable(lead_in)) }
  if not clause.is_empty() { cues.push(comparable(clause)) }
  Spot { from, to, paragraph, is_out_of_turn: unrolled is not none, cues }
}

pub fn Spot.closeness(self, gap: Size) -> Closeness {
  if @from <= gap <= @to { return :here }
  if @paragraph.0 <= gap <= @paragraph.1 { :same_paragraph } else { :elsewhere }
}

pub fn Spot.missed_cues(self, lead_in: Str) -> Size {
  words = comparable(lead_in)
  @cues.find_where(cue => words.ends_with(cue)) else @cues.size
}

// The space keeps a cue from matching the end of a longer word.
fn comparable(words: Str) -> Text { " {unicode.lower(words)}" }

const clause_ends = ascii_set(".,;!?")

// The words since the last roll or the end of the previous clause.
fn last_clause(text: Str) -> Text {
  start = if text.find_last(roll_mark) is some(mark) { mark + 1 } else { 0 }
  var clause = List<Str>()
  for word in text[start..].words() {
    if clause.last() is some(last) and clause_ends.has(last[last.size - 1]) { clause.clear() }
    clause.push(word)
  }

  clause.last_items(lead_in_words).join(" ")
}
