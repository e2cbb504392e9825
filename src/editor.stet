// Writing in a story: the cursor, typing, deleting and undo.
import unicode
import ./story { Place, RollId, Snippet, Story, agree, blanks, has_place, roll_mark }

pub type Motion = left | right | word_left | word_right | story_start | story_end

pub type Command = write(Text) | move(Motion) | move_to(Size) | delete(Motion) | undo | redo

// Replaces the text from `from` up to `to`, and leaves the cursor at `cursor`.
data Change { from: Size, to: Size, snippet: Snippet, cursor: Size }

pub type Editor {
  pub readonly story: Story,
  pub readonly cursor: Size,
  undo_changes: List<Change> = [],
  redo_changes: List<Change> = [],
  // The letters of one word are undone together.
  is_mid_word: Bool = false,
  is_deleting: Bool = false,
  // A round of deleting and undoing ends when the players write, roll or move the cursor.
  round: Size,
}
  // **Places agree with the text,** in the story and in all that an undo or a redo can put back.
  claim agree(@story.text, @story.places)
  claim every change in @undo_changes { agree(change.snippet.text, change.snippet.places) }
  claim every change in @redo_changes { agree(change.snippet.text, change.snippet.places) }
  // No edit makes the story forget a roll.
  claim every method {
    every place in (old @story).places { has_place(@story.places, place.roll) }
  }

pub fn Editor.new(take written: Story) -> Editor {
  proved require agree(written.text, written.places)

  round = 1 + (written.places.max_by(place => place.round)?.round else 0)
  Editor { cursor: written.text.size, story: written, round }
}

pub fn Editor.run(edit self, command: Command) {
  // Typing, deleting and moving keep each roll and gap where it was in the text, and in its order.
  claim if command is :write(_) | :move(_) | :move_to(_) {
    @story.follows(old @story, old @cursor, old @cursor)
  }

  claim if command is :write(_) {
    @cursor - old @cursor == @story.text.size - (old @story).text.size
  }

  claim if command is :delete(_) {
    @story.follows(old @story, @cursor, @cursor + (old @story).text.size - @story.text.size)
  }

  // The Delete key takes the words in front of a roll before it gets to the roll.
  was_deleting = replace(edit @is_deleting, command is :delete(_))
  if (@is_deleting and not was_deleting) or command is :undo | :redo {
    @story.prepare_to_delete(@round)
  }

  if command is :write(_) | :move(_) | :move_to(_) { @round += 1 }

  was_mid_word = replace(edit @is_mid_word, false)
  match command {
    :write(text) => @write(text, was_mid_word)
    :move(motion) => @cursor = @destination(motion)
    :move_to(at) => @cursor = at
    :delete(motion) => {
      end = @destination(motion)
      (from, to) = (min(@cursor, end), max(@cursor, end))
      if from < to {
        @change(Change { from, to, snippet: Snippet {}, cursor: from })
      }
    }
    :undo => if @undo_changes.pop() is some(change) { @redo_changes.push(@apply(change)) }
    :redo => if @redo_changes.pop() is some(change) { @undo_changes.push(@apply(change)) }
  }
}

// Puts a roll in place of the text from `from` up to `to`. The cursor ends up after it.
pub fn Editor.place_roll(edit self, from: Size, to: Size, roll: RollId) {
  claim any place in @story.places { place.roll == roll and place.at == from and place.is_present }
  claim @story.text
    == (old @story).text[..from] + Snippet.of_roll(roll).text + (old @story).text[to..]
  claim if old @cursor == to { @cursor == from + 1 }

  (@is_mid_word, @is_deleting) = (false, false)
  @round += 1
  cursor = max(@cursor, to) - (to - from) + 1
  @change(Change { from, to, snippet: Snippet.of_roll(roll), cursor })
}

// Makes a deleted roll wait at `at`.
pub fn Editor.move_gap(edit self, gap: Place, at: Size) {
  claim @story.text == (old @story).text and @cursor == old @cursor

  _ = @story.splice(at, at, Snippet.of_gap(gap))
}

fn Editor.write(edit self, typed: Str, continues_word: Bool) {
  text = printable(typed)
  last = text.bytes.last() else return
  typing = Change {
    from: @cursor,
    to: @cursor,
    snippet: Snippet { text },
    cursor: @cursor + text.size,
  }

  if continues_word {
    _ = @apply(typing)
    @undo_changes[@undo_changes.size - 1].to = @cursor
  } else {
    @change(typing)
  }

  @is_mid_word = not last.is_space()
}

fn Editor.change(edit self, change: Change) {
  proved require agree(change.snippet.text, change.snippet.places)

  @undo_changes.push(@apply(change))
  @redo_changes.clear()
}

// Returns the change that takes this one back.
fn Editor.apply(edit self, change: Change) -> Change {
  proved require agree(change.snippet.text, change.snippet.places)

  removed = @story.splice(change.from, change.to, change.snippet)
  cursor = replace(edit @cursor, change.cursor)
  Change { from: change.from, to: change.from + change.snippet.text.size, snippet: removed, cursor }
}

fn Editor.destination(self, motion: Motion) -> Size {
  before = @story.text[..@cursor]
  after = @story.text[@cursor..]
  match motion {
    :left => if @cursor == 0 { 0 } else { unicode.grapheme_start(before, @cursor - 1) }
    :right => @cursor + unicode.first_graphemes(after, 1).size
    :word_left => {
      trimmed = before.trim_end()
      end_of_previous = trimmed.bytes.find_last_where(ends_word) else return 0
      min(end_of_previous + 1, trimmed.size - 1)
    }
    :word_right => {
      start = after.skip(0, blanks)
      size = after.bytes[start..].find_where(ends_word) else return @story.text.size
      @cursor + start + max(size, 1)
    }
    :story_start => 0
    :story_end => @story.text.size
  }
}

// A roll counts as a word by itself.
fn ends_word(byte: u8) -> Bool { blanks.has(byte) or byte == roll_mark }

// Keeps line breaks, turns tabs into spaces and drops other control characters.
fn printable(typed: Str) -> Text {
  claim every byte in result.bytes { byte != roll_mark }

  var text = ""
  for char in typed.replace("\r\n", "\n").chars {
    match char {
      '\n' | '\r' | '\u{2028}' | '\u{2029}' => text.push('\n')
      '\t' => text.push(' ')
      '\u{0}'..='\u{1f}' | '\u{7f}'..='\u{9f}' => {}
      else => text.push_char(char)
    }
  }

  text
}
