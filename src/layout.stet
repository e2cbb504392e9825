// Wraps the story into rows. Only the paragraphs near the cursor are laid out.
import unicode
import extra/tui
import ./counters
import ./journal { Journal }

pub data Glyph {
  text: Text,
  column: Size = 0,
  // The place in the story that the cursor has when it's on this glyph. The cursor can't be inside
  // a roll, so only a roll's first glyph has one.
  at: Size?,
  is_roll: Bool = false,
  is_marked: Bool = false,
}

pub type Row = List<Glyph>

pub data Layout { rows: List<Row>, cursor_row: Size, cursor_column: Size }

// Lays out at least `reach` rows above and below the cursor, where the story has them.
pub fn around_cursor(tale: Journal, columns: Size, reach: Size) -> Layout {
  written = tale.editor.story
  var (start, end) = written.paragraph_around(tale.editor.cursor)
  var rows = wrap(glyphs(tale, start, end), columns)
  var (cursor_row, cursor_column) = locate(rows, tale.editor.cursor)
  while cursor_row < reach and start > 0 {
    (previous_start, previous_end) = written.paragraph_around(start - 1)
    above = wrap(glyphs(tale, previous_start, previous_end), columns)
    cursor_row += above.size
    rows = above + rows
    start = previous_start
  }

  while rows.size <= cursor_row + reach and end < written.text.size {
    (next_start, next_end) = written.paragraph_around(end + 1)
    rows.append(wrap(glyphs(tale, next_start, next_end), columns))
    end = next_end
  }

  Layout { rows, cursor_row, cursor_column }
}

// A paragraph's glyphs, and then a blank one for the cursor at its end.
fn glyphs(tale: Journal, start: Size, end: Size) -> List<Glyph> {
  var all = List<Glyph>(), at = start
  pieces = tale.editor.story.pieces(start, end)
  for position, piece in pieces {
    if tale.needs_space(pieces, position) { all.push(Glyph { text: " ", at: none }) }
    match piece {
      :words(words) => for text in unicode.graphemes(words) {
        all.push(Glyph { text, at })
        at += text.size
      }
      :roll(id) => {
        rolled = tale.rolls[id].result()
        for index, text in unicode.graphemes(rolled).list() {
          all.push(Glyph { text, at: if index == 0 { at } else { none }, is_roll: true })
        }

        at += 1
      }
    }
  }

  flag_marks(edit all, tale.spelled_out(start, end))
  all.push(Glyph { text: " ", at: end })
  all
}

fn flag_marks(edit paragraph: [Glyph], text: Str) {
  marks = counters.marks(text)
  var offset = 0
  for edit glyph in paragraph {
    next = marks.partition_point(mark => mark.to <= offset)
    glyph.is_marked = marks.get(next) is some(mark) and mark.from <= offset
    offset += glyph.text.size
  }
}

// Breaks rows after a space, or inside a word that's longer than a row.
fn wrap(take paragraph: List<Glyph>, columns: Size) -> List<Row> {
  var rows = List<Row>(), row = List<Glyph>()
  for glyph in take paragraph {
    while not row.is_empty() and width(row) + tui.display_width(glyph.text) > columns {
      last_kept = row.find_last_where(earlier => earlier.text == " ") else (row.size - 1)
      word = row.split_off(last_kept + 1)
      rows.push(replace(edit row, []))
      for moved in take word { append(edit row, moved) }
    }

    append(edit row, glyph)
  }

  rows.push(row)
  rows
}

fn append(edit row: Row, take glyph: Glyph) { row.push(Glyph { ..glyph, column: width(row) }) }

fn width(row: [Glyph]) -> Size {
  last = row.last() else return 0
  last.column + tui.display_width(last.text)
}

// The cursor's row and column.
fn locate(rows: [Row], cursor: Size) -> (Size, Size) {
  for index, row in rows {
    for glyph in row {
      if glyph.at is some(at) and at >= cursor { return (index, glyph.column) }
    }
  }

  panic("a paragraph ends in a glyph for the cursor")
}

// The place in the story that's so many rows below the cursor, or above it if that's negative.
pub fn place_by_rows(tale: Journal, columns: Size, distance: Int) -> Size {
  layout = around_cursor(tale, columns, distance.abs())
  var index = layout.cursor_row + distance

  // A long result can fill a row, which leaves the cursor no place on it.
  while layout.rows.get(index) is some(row) {
    stops = row.filter(glyph => glyph.at is not none)
    if stops.min_by(glyph => (glyph.column - layout.cursor_column).abs())?.at is some(at) {
      return at
    }

    index += distance.sign()
  }

  if distance < 0 { 0 } else { tale.editor.story.text.size }
}

// The first and the last place in the cursor's row.
pub fn row_ends(tale: Journal, columns: Size) -> (Size, Size) {
  layout = around_cursor(tale, columns, 0)
  places = layout.rows[layout.cursor_row].filter_map(glyph => glyph.at)
  (places[0], places[places.size - 1])
}

// The first row to show in a window of this height. It keeps some of what follows the cursor in
// view.
pub fn Layout.top_row(self, height: Size) -> Size {
  max(min(@cursor_row + 1 + height / 3, @rows.size) - height, 0)
}
