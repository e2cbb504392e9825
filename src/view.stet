// What the screen shows, and what each key does.
import extra/term_ui as ui
import ./app { App }
import ./odds_view
import ./story_view
import ./styles

const save_interval = 500ms

pub fn show(edit state: App) {
  if ui.every("save", save_interval) { state.autosave() }
  ui.intercept_keys(_ => {
    state.notice.clear()
    false
  })

  if ui.is_pressed(:char('q'), mods: :ctrl) { ui.quit() }
  story_page(edit state)
}

fn story_page(edit state: App) {
  if ui.is_pressed(:tab) { state.press_roll_key() }
  ui.with_size((_, rows) => {
    story_view.show(edit state)
    odds_view.show(state, (rows * 2 / 5).clamp(3, 8))
  })

  status_line(state, "Tab roll  ^Z undo  ^Q quit")
}

fn status_line(state: App, keys: Str) {
  if not state.save_problem.is_empty() { ui.text(state.save_problem, style: styles.problem) }
  if state.notice.is_empty() {
    ui.label(keys, style: styles.muted)
  } else {
    ui.label(state.notice, style: styles.accent)
  }
}
