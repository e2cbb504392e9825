// The text of the story, and where each roll is in it.
//
// A roll is one `roll_mark` in the text. Its result is kept elsewhere, so no edit can change part
// of one. A roll that's deleted leaves a gap, which moves with the text around it, so that retyping
// a sentence can put each of its rolls back in the right place.
import json { Json }

part places

// This is a control character, so it can't be typed or pasted.
pub const roll_mark: u8 = 0x1a

// How many of the words in front of a roll are kept in the list.
pub const remembered_words = 8

// A position in the journal's list of rolls.
pub type RollId = Size

// `places` is in the order of the text.
pub type Story { pub readonly text: Text = "", pub readonly places: List<Place> = [] }
pub Story is Json

// A piece of a story. It has its gaps as well as its rolls, so that an undo puts both back.
pub data Snippet { text: Text = "", places: List<Place> = [] }

pub fn Snippet.of_roll(roll: RollId) -> Snippet {
  Snippet { text: "{Char(roll_mark)}", places: [Place { roll, at: 0, is_present: true }] }
}

// Just this gap, with nothing typed in its place.
pub fn Snippet.of_gap(gap: Place) -> Snippet {
  Snippet { places: [Place { ..gap, at: 0, is_present: false, retyped: 0, reach: (0, 0) }] }
}

// Each mark in the text is the place of just one roll, and each roll that's present has a mark. No
// roll has two places.
pub spec fn agree(text: [u8], places: [Place]) -> Bool {
  are_in_order(places)
    and are_distinct(places)
    and are_marked(text, places)
    and covers_marks(text, places)
}

spec fn are_in_order(places: [Place]) -> Bool {
  every j in 0..places.size {
    every i in 0..j {
      places[i].at < places[j].at or (places[i].at == places[j].at and not places[i].is_present)
    }
  }
}

spec fn are_distinct(places: [Place]) -> Bool {
  every j in 0..places.size {
    every i in 0..j { places[i].roll != places[j].roll }
  }
}

spec fn are_marked(text: [u8], places: [Place]) -> Bool {
  every place in places {
    place.at <= text.size and (not place.is_present or text.get(place.at) == roll_mark)
  }
}

spec fn covers_marks(text: [u8], places: [Place]) -> Bool {
  every at, byte in text {
    byte != roll_mark or any place in places { place.is_present and place.at == at }
  }
}

pub spec fn has_place(places: [Place], roll: Int) -> Bool {
  any place in places { place.roll == roll }
}

// What replacing the text from `from` up to `to` does to the places. They keep their order, and a
// roll leaves the story just if its mark does. Its gap is then the newest.
pub spec fn Story.follows(self, before: Story, from: Int, to: Int) -> Bool {
  @places.size == before.places.size and every i, was in before.places {
    @places[i].roll == was.roll
      and (if was.is_present and from <= was.at < to {
        every other in before.places { other.deletion < @places[i].deletion }
      } else {
        @places[i].deletion == was.deletion
      })
      and @places[i].is_present == (was.is_present and not from <= was.at < to)
      and @places[i].at
        == if was.at < from or (was.at == from and from < to and not was.is_present) {
          was.at
        } else {
          max(was.at, to) + @text.size - before.text.size
        }
  }
}

pub type Piece = words(Str) | roll(RollId)

pub fn Story.new() -> Story { Story {} }

// Replaces the text from `from` up to `to`, and returns what was there.
pub fn Story.splice(edit self, from: Size, to: Size, snippet: Snippet) -> Snippet {
  claim @text == (old @text)[..from] + snippet.text + (old @text)[to..]
  claim if agree(old @text, old @places) and agree(snippet.text, snippet.places) {
    agree(@text, @places)
  }

  claim if agree(old @text, old @places) { agree(result.text, result.places) }

  // No roll loses its place, and the snippet's rolls are where it has them.
  claim every place in old @places { has_place(@places, place.roll) }
  claim every added in snippet.places {
    any place in @places {
      place.roll == added.roll
        and place.at == from + added.at
        and place.is_present == added.is_present
    }
  }

  claim if agree(old @text, old @places) and snippet.places.is_empty() {
    @follows(old self, from, to)
  }

  for place in @places {
    if place.is_present and not from <= place.at < to and snippet.has_place(place.roll) {
      panic("a roll is only put back while it's out of the story")
    }
  }

  inside = @places.filter(place => from <= place.at < to)
  removed = Snippet { text: @text[from..to], places: shifted(inside, -from) }
  deletion = 1 + (@places.max_by(place => place.deletion)?.deletion else 0)

  others = @places.filter(place => not snippet.has_place(place.roll))
  split = others.partition_point(place => place.is_before(from, to))
  added = shifted(snippet.places, from)
  change = Change { from, to, end: from + snippet.text.size, touched: @with_blanks(from, to) }
  kept = others[..split].map(place => place.after(change, place.at))
  carried = others[split..].map(place => place.carried(change, deletion))
  prove if are_distinct(@places) { are_distinct(others) }
  prove if are_in_order(@places) { are_in_order(others) }
  prove if are_in_order(@places) {
    every i, place in others { place.is_before(from, to) == (i < split) }
  }

  prove if are_distinct(@places) and are_distinct(snippet.places) {
    are_distinct(kept + added + carried)
  }

  @text = "{@text[..from]}{snippet.text}{@text[to..]}"
  @places = kept + added + carried
  removed
}

fn Snippet.has_place(self, roll: RollId) -> Bool { @places.any(place => place.roll == roll) }

fn shifted(places: [Place], distance: Int) -> List<Place> {
  places.map(place => Place { ..place, at: place.at + distance })
}

const punctuation =
  ascii_set_where(byte => not (byte.is_letter() or byte.is_digit() or byte == ' '))

// The words of a text that comes straight after a roll, without any punctuation on that roll.
pub fn words_after_roll(text: Str) -> Text {
  text[text.skip(0, punctuation)..].words().list().join(" ")
}

// The words in front of `at`, since the previous roll in its paragraph.
pub fn Story.words_since_roll(self, at: Size) -> Text {
  start = @text.bytes[..at].find_last_where(byte => byte == '\n' or byte == roll_mark) else 0
  since = @text[start..at]
  if since.get(0) == roll_mark {
    words_after_roll(since[1..])
  } else {
    since.words().list().join(" ")
  }
}

const sentence_ends = ascii_set(".!?\n")

pub fn ends_sentence(text: Str) -> Bool {
  text.bytes.last() is some(last) and sentence_ends.has(last)
}

fn ends_phrase(byte: u8) -> Bool { byte == roll_mark or sentence_ends.has(byte) }

// Where the text in front of `at` starts, since the previous roll or sentence.
pub fn Story.phrase_start(self, at: Size) -> Size {
  if @text.bytes[..at].find_last_where(ends_phrase) is some(end) { end + 1 } else { 0 }
}

// The nearest result in front of `at` in its sentence.
pub fn Story.result_before(self, at: Size) -> RollId? {
  start = @phrase_start(at)
  if @text.get(start - 1) != roll_mark { return none }
  @places[@places.partition_point(place => place.at < start) - 1].roll
}

// The rolls that come after the expression from `from` up to `to`: the next result in its sentence,
// and any that were deleted after it.
pub fn Story.followers(self, from: Size, to: Size) -> List<RollId> {
  end = to + (@text.bytes[to..].find_where(ends_phrase) else (@text.size - to))
  @places
    .filter(place => if place.is_present {
      place.at == end
    } else {
      start = place.extent().stood_at
      to <= start <= end and place.words.ends_with(@text[from..start].words().list().join(" "))
    })
    .map(place => place.roll)
}

pub fn Story.prepare_to_delete(edit self, round: Size) {
  claim if agree(old @text, old @places) { agree(@text, @places) }
  claim @text == old @text and @follows(old self, 0, 0)

  @places = @places.map(place => {
    if not place.is_present { return place }
    Place { ..place, words: @words_since_roll(place.at), leader: @result_before(place.at), round }
  })
}

fn mark_offsets(text: Str) -> List<Size> {
  claim every offset in result { text.get(offset) == roll_mark }
  claim every offset, byte in text.bytes { byte != roll_mark or result.has(offset) }

  var offsets = List<Size>()
  for offset, byte in text.bytes {
    if byte == roll_mark { offsets.push(offset) }
  }

  offsets
}

// The words and the rolls from `from` up to `to`.
pub fn Story.pieces(self, from: Size, to: Size) -> List<Piece> {
  var pieces = List<Piece>(), at = from
  for place in @places[@places.partition_point(place => place.at < from)..] {
    if place.at >= to { break }
    if not place.is_present { continue }
    pieces.push(:words(@text[at..place.at]))
    pieces.push(:roll(place.roll))
    at = place.at + 1
  }

  pieces.push(:words(@text[at..to]))
  pieces
}

pub fn Story.has_roll(self, roll: RollId) -> Bool {
  @places.any(place => place.roll == roll and place.is_present)
}

pub fn Story.present_rolls(self) -> Set<RollId> {
  Set.of(@places.filter(place => place.is_present).map(place => place.roll))
}

// Where the paragraph around `at` starts and ends, without its line break.
pub fn Story.paragraph_around(self, at: Size) -> (Size, Size) {
  start = if @text[..at].find_last('\n') is some(line_break) { line_break + 1 } else { 0 }
  (start, at + @text[at..].find_or_end('\n'))
}

// Returns whether each of so many rolls has one place, and the places agree with the text.
pub fn Story.is_sound(self, roll_count: Size) -> Bool {
  claim if result { agree(@text, @places) }
  claim if result {
    every id in 0..roll_count { has_place(@places, id) }
  }

  @places.map(place => place.roll).sorted() == List<RollId>.filled_by(roll_count, id => id)
    and @places.all(place => place.at <= @text.size)
    and @places.filter(place => place.is_present).map(place => place.at) == mark_offsets(@text)
    and every i in 1..@places.size { @places[i - 1].end() <= @places[i].at }
}
