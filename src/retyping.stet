// Which of several deleted rolls is being retyped.
//
// It's the one that stood where the expression is. The rolls of a deleted sentence all wait at one
// point, so there it's the one that came after the same words, or else the next in order.
import unicode
import ./expressions
import ./story { RollId, Story, roll_mark }

// Where a deleted roll's gap is, as seen from the expression.
pub type Closeness = here | same_paragraph | elsewhere

pub data Candidate {
  roll: RollId,
  closeness: Closeness,
  distance: Size,
  is_written_alike: Bool,
  // How many of the expression's cues fail before one fits the words that this roll came after.
  missed_cues: Size,
}

// A gap in another paragraph says little, so there the way that a roll was written comes first.
fn Candidate.is_stray(self) -> Bool { @closeness == :elsewhere and not @is_written_alike }

// The candidates are in the order of the story.
pub fn choose(candidates: [Candidate]) -> RollId? {
  candidates.min_by(
    each => (Int(each.closeness), each.missed_cues, each.is_stray(), each.distance)
  )?.roll
}

// What's around an expression that's about to be rolled.
pub type Spot {
  from: Size,
  to: Size,
  paragraph: (Size, Size),
  words: Text,
  // Words that this expression's own roll would have come after, with the surest first.
  cues: List<Text>,
}

pub fn Spot.new(written: Story, from: Size, to: Size) -> Spot {
  claim result.from == from and result.to == to and result.words == written.words_before(from)

  words = written.words_before(from)
  var cues: List<Text> = [last_clause(words)]

  // Expressions that are typed together are rolled from the last, so their order is no guide. The
  // ones that are still unrolled tell which this is.
  if expressions.at_cursor(written, from) is some(unrolled) and unrolled.to <= from {
    since = written.text[unrolled.to..from]
    if not since.has(roll_mark) { cues = [words, last_clause(since)] }
  }

  cues = cues.filter(cue => not cue.is_empty()).map(cue => comparable(cue))
  Spot { from, to, paragraph: written.paragraph_around(from), words, cues }
}

pub fn Spot.closeness(self, gap: Size) -> Closeness {
  if @from <= gap <= @to { return :here }
  if @paragraph.0 <= gap <= @paragraph.1 { :same_paragraph } else { :elsewhere }
}

pub fn Spot.missed_cues(self, when_rolled: Str, when_deleted: Str) -> Size {
  if when_deleted == @words { return 0 }
  (first, last) = (comparable(when_rolled), comparable(when_deleted))
  @cues.find_where(cue => first.ends_with(cue) or last.ends_with(cue)) else @cues.size
}

// The space keeps a cue from matching the end of a longer word.
fn comparable(words: Str) -> Text { " {unicode.lower(words)}" }

const clause_ends = ascii_set(".,;!?")

fn last_clause(words: Str) -> Text {
  var clause = List<Str>()
  for word in words.words() {
    if clause.last() is some(last) and clause_ends.has(last[last.size - 1]) { clause.clear() }
    clause.push(word)
  }

  clause.last_items(story.remembered_words).join(" ")
}
