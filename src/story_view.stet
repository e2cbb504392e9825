// The story on the screen, and the keys that write in it.
import extra/term_ui as ui
import extra/tui { Event, Frame, Style }
import ./app { App }
import ./editor { Command }
import ./journal { Journal }
import ./layout { Glyph }
import ./preview { Preview }
import ./styles

pub fn show(edit state: App) {
  ui.panel(
    "Story",
    width: :fill,
    height: :fill,
    padding: (1, 0),
    () => ui.with_size((columns, rows) => {
      ui.on_event(event => {
        state.write(command_for(event, state.journal, columns, rows) else return false)
        true
      })

      ui.canvas((edit frame) => draw(edit frame, state))
    }),
  )
}

fn command_for(event: Event, tale: Journal, columns: Size, rows: Size) -> Command? {
  page = max(rows - 1, 1)
  match event {
    :paste(text) => :write(text)
    :key(:char(char), :plain) => :write("{char}")
    :key(:enter, _) | :key(:char('j'), :ctrl) => :write("\n")
    :key(:backspace, :plain | :shift) | :key(:char('h'), :ctrl) => :delete(:left)
    :key(:backspace, _) | :key(:char('w'), :ctrl) => :delete(:word_left)
    :key(:delete, :ctrl | :alt) => :delete(:word_right)
    :key(:delete, _) => :delete(:right)
    :key(:char('z'), :ctrl) => :undo
    :key(:char('y'), :ctrl) => :redo
    :key(:left, :ctrl | :alt) | :key(:char('b'), :alt) => :move(:word_left)
    :key(:right, :ctrl | :alt) | :key(:char('f'), :alt) => :move(:word_right)
    :key(:left, _) => :move(:left)
    :key(:right, _) => :move(:right)
    :key(:home, :ctrl) => :move(:story_start)
    :key(:end, :ctrl) => :move(:story_end)
    :key(:home, _) => :move_to(layout.row_ends(tale, columns).0)
    :key(:end, _) => :move_to(layout.row_ends(tale, columns).1)
    :key(:up, _) => :move_to(layout.place_by_rows(tale, columns, -1))
    :key(:down, _) => :move_to(layout.place_by_rows(tale, columns, 1))
    :key(:page_up, _) => :move_to(layout.place_by_rows(tale, columns, -page))
    :key(:page_down, _) => :move_to(layout.place_by_rows(tale, columns, page))
    else => none
  }
}

fn draw(edit frame: Frame, state: App) {
  wrapped = layout.around_cursor(state.journal, frame.columns, frame.rows)
  top = wrapped.top_row(frame.rows)
  for index, row in wrapped.rows[top..].first_items(frame.rows) {
    for glyph in row {
      frame.put(glyph.column, index, glyph.text, style_of(glyph, state.preview))
    }
  }

  frame.cursor = (wrapped.cursor_column, wrapped.cursor_row - top)
}

fn style_of(glyph: Glyph, pending: Preview?) -> Style {
  if glyph.is_roll { return styles.result }
  if pending is some(expression)
      and glyph.at is some(at)
      and expression.from <= at < expression.to {
    return styles.expression
  }

  if glyph.is_marked { styles.counter } else { Style {} }
}
