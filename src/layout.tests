import ./journal { Request }
import ./tables

// A story of `before`, a roll that reads "a very old oak door", and `after`.
fn tale_with_roll(before: Str, after: Str) -> Journal {
  var tale = Journal.new()
  tale.write(:write(before))
  at = tale.editor.cursor
  _ = tale.roll(
    Request { source: :table("t"), from: at, to: at },
    tables.parse("# t\na very old oak door"),
  )
  tale.write(:write(after))
  tale
}

fn text_of(row: [Glyph]) -> Text { row.map(glyph => glyph.text).join("") }

test "words and results wrap alike, and a long word is broken" {
  layout = around_cursor(tale_with_roll("See ", ".\n竜竜竜竜竜"), 8, 9)
  expect layout.rows.map(row => text_of(row))
    == ["See a ", "very ", "old oak ", "door. ", "竜竜竜竜", "竜 "]
  expect layout.cursor_row == 5 and layout.cursor_column == 2
  expect layout.top_row(4) == 2 and layout.top_row(9) == 0
}

test "a marked phrase is flagged" {
  layout = around_cursor(tale_with_roll("é ", " [+1 key] [sic]"), 80, 0)
  expect text_of(layout.rows[0].filter(glyph => glyph.is_marked)) == "[+1 key]"
}

test "moving by rows steps over a result that fills them" {
  var tale = tale_with_roll("See ", ". Go")
  tale.write(:move_to(1))
  expect place_by_rows(tale, 8, 1) == 5 and row_ends(tale, 8) == (0, 4)
  tale.write(:move_to(5))
  expect place_by_rows(tale, 8, -1) == 4
  expect place_by_rows(tale, 8, -20) == 0 and place_by_rows(tale, 8, 20) == 9
}

test "Up always gets to the top, at any width" (before: Text, after: Text, columns: u8) {
  set_time_limit(120s)
  var tale = tale_with_roll(before, after)
  while tale.editor.cursor > 0 {
    above = place_by_rows(tale, columns, -1)
    expect above < tale.editor.cursor
    tale.write(:move_to(above))
  }
}
