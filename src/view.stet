// What the screen shows, and what each key does.
import extra/term_ui as ui
import ./app { App, Page }
import ./odds_view
import ./record_view
import ./story_view
import ./styles
import ./tables_view

pub const save_interval = 500ms

pub fn show(edit state: App) {
  if ui.every("save", save_interval) { state.sync_with_folder() }
  ui.intercept_keys(_ => {
    state.notice.clear()
    false
  })

  if ui.is_pressed(:char('r'), mods: :ctrl) { toggle_page(edit state, :rolls) }
  if ui.is_pressed(:char('t'), mods: :ctrl) { toggle_page(edit state, :tables) }
  if ui.is_pressed(:escape) { state.page = :story }
  if ui.is_pressed(:char('e'), mods: :ctrl) { state.export() }
  if ui.is_pressed(:char('q'), mods: :ctrl) { ui.quit() }
  ui.component(state.page.name, () => match state.page {
    :story => story_page(edit state)
    :tables => tables_view.page(edit state)
    :rolls => record_view.page(state.journal, state.counters)
  })

  // Left alone, the undo key would suspend the program, with the journal still locked.
  if ui.is_pressed(:char('z'), mods: :ctrl) { state.notice = "There's nothing to undo here." }
  status_line(state)
}

fn toggle_page(edit state: App, page: Page) {
  state.page = if state.page == page { :story } else { page }
}

fn story_page(edit state: App) {
  if ui.is_pressed(:tab) { state.press_roll_key() }
  if ui.is_pressed(:char('d'), mods: :ctrl) { state.roll_again() }
  if ui.is_pressed(:char('k'), mods: :ctrl) { state.set_roll_aside() }
  ui.with_size((columns, rows) => {
    ui.row(height: :fill, () => {
      story_view.show(edit state)
      if columns >= 3 * record_view.sidebar_width {
        record_view.sidebar(state.journal, state.counters, rows)
      }
    })

    odds_view.show(state, (rows * 2 / 5).clamp(3, 8))
  })
}

table key_help(page: Page) -> Str {
  :story  => " Tab roll  ^D again  ^Z undo  ^Y redo  ^T tables  ^R rolls  ^E export  ^Q quit"
  :tables => " Esc story   ^Z undo   ^Y redo   ^Q quit"
  :rolls  => " Esc story   ↑↓ scroll   Tab other list   ^E export   ^Q quit"
}

fn status_line(state: App) {
  if not state.folder_problem.is_empty() { ui.text(state.folder_problem, style: styles.problem) }
  if state.notice.is_empty() {
    ui.label(key_help(state.page), style: styles.muted)
  } else {
    ui.label(" {state.notice}", style: styles.accent)
  }
}
