// journal FOLDER
//
// A story journal in which dice and random tables are rolled inside the sentence being typed.
import cli
import io
import screen_io { ScreenIo }
import terminal
import extra/term_ui as ui
import ./app { App }
import ./export
import ./folder { Folder, Unusable }
import ./view

// Opens the adventure journal in FOLDER, or starts one there.
data Options { folder: cli.File }

Options is cli.Cli { folder as "FOLDER" }

// How long the program has to finish after a signal such as SIGTERM.
const time_to_stop = 5s

// Takes over the terminal, runs the view until it ends, and then puts the terminal back.
fn run_on_screen(edit state: App) -> ui.Ending {
  (ending, received) = terminal.full_screen(time_to_stop, screen => with ScreenIo = screen.io() {
    // With the mouse off, the terminal's own selecting and copying work.
    ui.run(
      edit state,
      ui.Options { uses_mouse: false },
      (edit draft, edit provider) => with ui.View = edit provider { view.show(edit draft) },
    )
  }) catch e {
    fail Unusable { reason: "can't use the terminal: {e}" }
  }

  // If a signal stopped the program, it exits by that signal once main has returned.
  if received is some(signal) { Signals.exit_with_signal(signal) }
  ending
}

// This is the last chance to save, so whatever can't be saved is printed.
fn save_or_print(edit state: App) {
  var problem: io.Error? = none
  state.save_story() catch e {
    Console.print(export.markdown(state.journal))
    problem = e
  }

  state.save_tables() catch e {
    Console.print(state.table_file.editor.text())
    problem = e
  }

  if problem is some(e) {
    fail Unusable { reason: "can't save what's printed above: {e}" }
  }
}

fn play(place: Folder) -> u8 {
  _lock = place.create_and_lock()
  var state = App.open(place)
  ending = run_on_screen(edit state)
  save_or_print(edit state)
  match ending {
    :quit => 0
    :interrupted => 130  // as a shell reports Ctrl-C
  }
}

fn main() -> u8 {
  options = cli.read<Options>("journal") catch e { return cli.report(e) }
  play(Folder { path: options.folder.path() }) catch e {
    match e {
      Unusable(problem) => io.report(1, "journal: {problem.reason}")
      io.Error(problem) => io.report(1, "journal: {problem}")
    }
  }
}
