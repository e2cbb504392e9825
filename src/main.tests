// These tests run the real main on a simulated machine.
import extra/tui
import server/scenarios {
  HostProcess, becomes_true, read_file, run_command, start_command, write_file,
}

const quit = "\x11"

fn on_machine(scene: fn()) { scenarios.run(main, autostart: false, scene) }

fn screen(program: HostProcess) -> Text {
  var pane = tui.Pane.new(80, 24, 0)
  _ = pane.push(program.terminal_output().bytes)
  pane.frame(0).text()
}

// Types the keys, and waits for the screen to show the text.
fn press(program: HostProcess, keys: Str, expected: Str) {
  program.type_text(keys)
  expect becomes_true(5s, () => screen(program).contains(expected))
}

fn open_journal() -> HostProcess {
  program = start_command("tale", has_terminal: true)
  expect becomes_true(5s, () => screen(program).contains("Story"))
  program
}

test "the last words are saved, however the program is told to stop" with scenarios {
  way = each("quit", "Ctrl-C", "SIGTERM", "SIGHUP")
  on_machine(() => {
    program = open_journal()
    press(program, "The end", "The end")
    match way {
      "quit" => program.type_text(quit)
      "Ctrl-C" => program.type_text("\x03")
      "SIGTERM" => program.signal(:term)
      else => program.signal(:hup)
    }

    expect program.wait_for_exit(10s) is some(code) and (code == 0) == (way == "quit")
    expect screen(open_journal()).contains("The end")
  })
}

test "a second copy can't open the same journal" with scenarios {
  on_machine(() => {
    first = open_journal()
    second = run_command("tale")
    expect second.exit_code == 1 and second.stderr.contains("already open")
    press(first, "d6\t", "Roll 1")
  })
}

test "a damaged journal is reported, and left as it is" with scenarios {
  on_machine(() => {
    write_file("tale/journal.json", "\{")
    outcome = run_command("tale")
    expect outcome.exit_code == 1 and outcome.stderr.contains("journal.json is damaged")
    expect read_file("tale/journal.json") == "\{"
  })
}

test "it says so if there's no terminal" with scenarios {
  on_machine(() => {
    outcome = run_command("tale")
    expect outcome.exit_code == 1 and outcome.stderr.contains("can't use the terminal")
  })
}
