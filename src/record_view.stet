// The counters and the list of rolls: in brief beside the story, and in full on a page of their
// own.
import extra/term_ui as ui
import extra/tui { Run, Style }
import ./counters { Counter }
import ./journal { Journal }
import ./rolls { Roll }
import ./story { RollId }
import ./styles

pub const sidebar_width = 24

pub fn sidebar(tale: Journal, totals: [Counter], rows: Size) {
  ui.column(width: :fixed(sidebar_width), height: :fill, () => {
    if not totals.is_empty() {
      ui.panel(
        "Counters",
        padding: (1, 0),
        () => for counter in totals.first_items(rows) { counter_line(counter) },
      )
    }

    ui.panel("Latest rolls", height: :fill, padding: (1, 0), () => ui.with_size((_, room) => {
      for id in reverse max(tale.rolls.size - room, 0)..tale.rolls.size {
        brief_entry(id, tale.rolls[id], tale.editor.story.has_roll(id))
      }
    }))
  })
}

pub fn page(tale: Journal, totals: [Counter]) {
  ui.row(height: :fill, () => {
    ui.panel("Every roll", width: :weighted(2), padding: (1, 0), () => {
      if tale.rolls.is_empty() { ui.text("Nothing has been rolled yet.") }
      ui.scroll_list("rolls", tale.rolls.size, follows_end: true, id => full_entry(tale, id))
    })

    if not totals.is_empty() {
      ui.panel("Counters", width: :fill, padding: (1, 0), () => {
        ui.scroll_list("counters", totals.size, index => counter_line(totals[index]))
      })
    }
  })
}

fn counter_line(counter: Counter) {
  ui.row(gap: 1, () => {
    ui.label(counter.name, width: :fill)
    ui.label(
      "{counter.value}",
      style: if counter.value < 0 { styles.problem } else { styles.counter },
    )
  })
}

fn number_run(id: RollId) -> Run { Run { text: "{id + 1}. ", style: styles.muted } }

fn result_run(roll: Roll, is_present: Bool) -> Run {
  Run { text: roll.result(), style: if is_present { styles.result } else { styles.deleted } }
}

// The result comes first, since the end of the line may be cut off.
fn brief_entry(id: RollId, roll: Roll, is_present: Bool) {
  source = Run { text: " on {roll.source().text()}", style: styles.muted }
  ui.styled_text([number_run(id), result_run(roll, is_present), source], wraps: false)
}

fn full_entry(tale: Journal, id: RollId) {
  roll = tale.rolls[id]
  is_present = tale.editor.story.has_roll(id)
  source = Run { text: "{roll.source().text()} → " }
  ui.styled_text([number_run(id), source, result_run(roll, is_present)])
  ui.column(padding: (3, 0), () => {
    working = roll.working(tale.rolls)
    if not working.is_empty() { ui.text(working, style: styles.muted) }
    if not is_present {
      ui.text(roll.deletion_note(tale.is_set_aside(id)), style: Style { italic: true })
    }
  })
}
