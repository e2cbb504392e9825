// Writing in a story: the cursor, typing, deleting and undo.
import unicode
import ./story { RollId, Snippet, Story, roll_mark }

pub type Motion = left | right | word_left | word_right | story_start | story_end

pub type Command = write(Text) | move(Motion) | move_to(Size) | delete(Motion) | undo | redo

// Replaces the text from `from` up to `to`, and leaves the cursor at `cursor`.
data Change { from: Size, to: Size, snippet: Snippet, cursor: Size }

pub type Editor {
  pub readonly story: Story,
  pub readonly cursor: Size,
  undo_changes: List<Change> = [],
  redo_changes: List<Change> = [],
  // The letters of one word are undone together.
  is_mid_word: Bool = false,
  is_deleting: Bool = false,
}

pub fn Editor.new(take written: Story) -> Editor {
  Editor { cursor: written.text.size, story: written }
}

pub fn Editor.run(edit self, command: Command) {
  // The Delete key takes the words in front of a roll before it gets to the roll.
  was_deleting = replace(edit @is_deleting, command is :delete(_))
  if (@is_deleting and not was_deleting) or command is :undo | :redo { @story.note_words() }

  was_mid_word = replace(edit @is_mid_word, false)
  match command {
    :write(text) => @write(printable(text), was_mid_word)
    :move(motion) => @cursor = @destination(motion)
    :move_to(at) => @cursor = at
    :delete(motion) => {
      end = @destination(motion)
      (from, to) = (min(@cursor, end), max(@cursor, end))
      if from < to {
        @change(Change { from, to, snippet: Snippet {}, cursor: from })
      }
    }
    :undo => if @undo_changes.pop() is some(change) { @redo_changes.push(@apply(change)) }
    :redo => if @redo_changes.pop() is some(change) { @undo_changes.push(@apply(change)) }
  }
}

// Puts a roll in place of the text from `from` up to `to`. The cursor ends up after it.
pub fn Editor.place_roll(edit self, from: Size, to: Size, roll: RollId) {
  (@is_mid_word, @is_deleting) = (false, false)
  cursor = max(@cursor, to) - (to - from) + 1
  @change(Change { from, to, snippet: Snippet.of_roll(roll), cursor })
}

fn Editor.write(edit self, text: Str, continues_word: Bool) {
  last = text.bytes.last() else return
  typing = Change {
    from: @cursor,
    to: @cursor,
    snippet: Snippet { text },
    cursor: @cursor + text.size,
  }

  if continues_word {
    _ = @apply(typing)
    @undo_changes[@undo_changes.size - 1].to = @cursor
  } else {
    @change(typing)
  }

  @is_mid_word = not last.is_space()
}

fn Editor.change(edit self, change: Change) {
  @undo_changes.push(@apply(change))
  @redo_changes.clear()
}

// Returns the change that takes this one back.
fn Editor.apply(edit self, change: Change) -> Change {
  removed = @story.splice(change.from, change.to, change.snippet)
  cursor = replace(edit @cursor, change.cursor)
  Change { from: change.from, to: change.from + change.snippet.text.size, snippet: removed, cursor }
}

const blanks = ascii_set(" \n")

fn Editor.destination(self, motion: Motion) -> Size {
  before = @story.text[..@cursor]
  after = @story.text[@cursor..]
  match motion {
    :left => if @cursor == 0 { 0 } else { unicode.grapheme_start(before, @cursor - 1) }
    :right => @cursor + unicode.first_graphemes(after, 1).size
    :word_left => {
      trimmed = before.trim_end()
      end_of_previous = trimmed.bytes.find_last_where(ends_word) else return 0
      min(end_of_previous + 1, trimmed.size - 1)
    }
    :word_right => {
      start = after.skip(0, blanks)
      size = after.bytes[start..].find_where(ends_word) else return @story.text.size
      @cursor + start + max(size, 1)
    }
    :story_start => 0
    :story_end => @story.text.size
  }
}

// A roll counts as a word by itself.
fn ends_word(byte: u8) -> Bool { blanks.has(byte) or byte == roll_mark }

// Keeps line breaks, turns tabs into spaces and drops other control characters.
fn printable(typed: Str) -> Text {
  var text = ""
  for char in typed.replace("\r\n", "\n").chars {
    match char {
      '\n' | '\r' | '\u{2028}' | '\u{2029}' => text.push('\n')
      '\t' => text.push(' ')
      '\u{0}'..='\u{1f}' | '\u{7f}'..='\u{9f}' => {}
      else => text.push_char(char)
    }
  }

  text
}
