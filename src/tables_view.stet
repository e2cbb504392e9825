// The page on which the players write their tables.
import extra/term_ui as ui
import extra/tui { Editor, Event, Frame, StyledRange }
import ./app { App }
import ./styles

pub fn page(edit state: App) {
  ui.panel("Tables", height: :fill, padding: (1, 0), () => {
    ui.with_size((columns, rows) => {
      ui.on_event(event => {
        var is_handled = false
        state.change_tables((edit editor) => is_handled = handle(edit editor, event, columns, rows))
        is_handled
      })

      ui.canvas((edit frame) => draw(edit frame, state.table_file.editor))
    })
  })

  if state.table_file.mistake is some(mistake) {
    line = state.table_file.cursor_line()
    ui.text(" {mistake.text()} (You're on line {line}.)", style: styles.problem)
  } else if state.table_file.problem() is some(problem) {
    ui.text(" {problem}", style: styles.problem)
  } else {
    names = state.table_file.tables.by_name.map((name, _) => "@{name}")
    ui.row(gap: 2, () => {
      if state.table_file.chance_at_cursor() is some(chance) {
        ui.text(" This line: {chance.text()}")
      }

      ui.label(" {names.join("  ")}", style: styles.accent, width: :fill)
    })
  }
}

fn handle(edit editor: Editor, event: Event, columns: Size, rows: Size) -> Bool {
  match event {
    :key(:enter, _) => _ = editor.handle_event(:paste("\n"))
    :key(:char('z'), :ctrl) => _ = editor.undo()
    :key(:char('y'), :ctrl) => _ = editor.redo()
    :key(:up, _) => _ = editor.move_by_row(false, columns)
    :key(:down, _) => _ = editor.move_by_row(true, columns)
    :key(:page_up, _) => for _ in 0..rows { _ = editor.move_by_row(false, columns) }
    :key(:page_down, _) => for _ in 0..rows { _ = editor.move_by_row(true, columns) }
    else => return editor.handle_event(event)
  }

  true
}

fn draw(edit frame: Frame, editor: Editor) {
  (rows, cursor) = editor.visible_rows(frame.columns, frame.rows, highlights(editor.text()))
  for index, runs in rows { frame.put_row(0, index, runs) }
  frame.cursor = cursor
}

fn highlights(source: Str) -> List<StyledRange> {
  var ranges = List<StyledRange>(), start = 0
  for line in source.split('\n') {
    end = start + line.size
    if line.trim().starts_with("#") {
      ranges.push(StyledRange { start, end, style: styles.accent })
    }

    if line.trim().starts_with("//") {
      ranges.push(StyledRange { start, end, style: styles.muted })
    }

    start = end + 1
  }

  ranges
}
