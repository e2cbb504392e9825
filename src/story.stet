// The text of the story, and where each roll is in it.
//
// A roll is one `roll_mark` in the text. Its result is kept elsewhere, so no edit can change part
// of one. A roll that's deleted leaves a gap, which moves with the text around it, so that retyping
// a sentence can put each of its rolls back in the right place.
import json { Json }

// This is a control character, so it can't be typed or pasted.
pub const roll_mark: u8 = 0x1a

// A position in the journal's list of rolls.
pub type RollId = Size

// Where a roll's mark is in the text, or where its gap is if it isn't present.
pub data Place {
  roll: RollId,
  at: Size,
  is_present: Bool,
  // Of two gaps, the newer has the higher number.
  deletion: Size = 0,
}

// `places` is in the order of the text.
pub type Story { pub readonly text: Text = "", pub readonly places: List<Place> = [] }
pub Story is Json

// A piece of a story. `rolls` has an item for each mark in `text`.
pub data Snippet { text: Text = "", rolls: List<RollId> = [] }

pub fn Snippet.of_roll(roll: RollId) -> Snippet {
  Snippet { text: "{Char(roll_mark)}", rolls: [roll] }
}

pub type Piece = words(Str) | roll(RollId)

pub fn Story.new() -> Story { Story {} }

// Replaces the text from `from` up to `to`, and returns what was there.
pub fn Story.splice(edit self, from: Size, to: Size, snippet: Snippet) -> Snippet {
  var removed = Snippet { text: @text[from..to] }
  deletion = 1 + (@places.max_by(place => place.deletion)?.deletion else 0)
  for edit place in @places {
    if place.at < from { continue }
    if place.is_present and place.at < to {
      removed.rolls.push(place.roll)
      place.is_present = false
      place.deletion = deletion
    }

    place.at = max(place.at, to) - (to - from) + snippet.text.size
  }

  @text = "{@text[..from]}{snippet.text}{@text[to..]}"
  for index, offset in mark_offsets(snippet.text) { @put(snippet.rolls[index], from + offset) }
  removed
}

fn Story.put(edit self, roll: RollId, at: Size) {
  @places.retain(place => place.roll != roll)
  @places.insert(@places.partition_point(place => place.at <= at), Place {
    roll,
    at,
    is_present: true,
  })
}

fn mark_offsets(text: Str) -> List<Size> {
  var offsets = List<Size>()
  for offset, byte in text.bytes {
    if byte == roll_mark { offsets.push(offset) }
  }

  offsets
}

// The words and the rolls from `from` up to `to`.
pub fn Story.pieces(self, from: Size, to: Size) -> List<Piece> {
  var pieces = List<Piece>(), at = from
  for place in @places[@places.partition_point(place => place.at < from)..] {
    if place.at >= to { break }
    if not place.is_present { continue }
    pieces.push(:words(@text[at..place.at]))
    pieces.push(:roll(place.roll))
    at = place.at + 1
  }

  pieces.push(:words(@text[at..to]))
  pieces
}

pub fn Story.has_roll(self, roll: RollId) -> Bool {
  @places.any(place => place.roll == roll and place.is_present)
}

pub fn Story.present_rolls(self) -> Set<RollId> {
  Set.of(@places.filter(place => place.is_present).map(place => place.roll))
}

// Where the paragraph around `at` starts and ends, without its line break.
pub fn Story.paragraph_around(self, at: Size) -> (Size, Size) {
  start = if @text[..at].find_last('\n') is some(line_break) { line_break + 1 } else { 0 }
  (start, at + @text[at..].find_or_end('\n'))
}

// Returns whether each of so many rolls has one place, and the places agree with the text.
pub fn Story.is_sound(self, roll_count: Size) -> Bool {
  @places.map(place => place.roll).sorted() == List<RollId>.filled_by(roll_count, id => id)
    and @places.map(place => place.at).is_sorted()
    and @places.all(place => place.at <= @text.size)
    and @places.filter(place => place.is_present).map(place => place.at) == mark_offsets(@text)
}
