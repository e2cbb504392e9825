// These tests run the real main on a simulated machine.
import extra/tui
import server/scenarios {
  HostProcess, becomes_true, read_file, run_command, start_command, write_file,
}
import ./journal { Journal }
import ./keys { again_key, aside_key, backspace, interrupt_key, quit_key, tables_key, undo }

fn on_machine(scene: fn()) { scenarios.run(main, autostart: false, scene) }

fn screen(program: HostProcess) -> Text {
  var pane = tui.Pane.new(80, 24, 0)
  _ = pane.push(program.terminal_output().bytes)
  pane.frame(0).text()
}

// Types the keys, and waits for the screen to show the text.
fn press(program: HostProcess, keys: Str, expected: Str) {
  program.type_text(keys)
  expect becomes_true(5s, () => screen(program).contains(expected))
}

fn open_journal() -> HostProcess {
  program = start_command("tale", has_terminal: true)
  expect becomes_true(5s, () => screen(program).contains("Story"))
  program
}

test "the last words are saved, however the program is told to stop" with scenarios {
  way = each("quit", "Ctrl-C", "SIGTERM", "SIGHUP")
  on_machine(() => {
    program = open_journal()
    press(program, "The end", "The end")
    match way {
      "quit" => program.type_text(quit_key)
      "Ctrl-C" => program.type_text(interrupt_key)
      "SIGTERM" => program.signal(:term)
      else => program.signal(:hup)
    }

    expect program.wait_for_exit(10s) is some(code) and (code == 0) == (way == "quit")
    expect screen(open_journal()).contains("The end")
  })
}

test "a second copy can't open the same journal" with scenarios {
  on_machine(() => {
    first = open_journal()
    second = run_command("tale")
    expect second.exit_code == 1 and second.stderr.contains("already open")
    press(first, "d6\t", "Roll 1")
  })
}

test "a damaged journal is reported, and left as it is" with scenarios {
  on_machine(() => {
    write_file("tale/journal.json", "\{")
    outcome = run_command("tale")
    expect outcome.exit_code == 1 and outcome.stderr.contains("journal.json is damaged")
    expect read_file("tale/journal.json") == "\{"
  })
}

test "the program says so if there's no terminal" with scenarios {
  on_machine(() => {
    outcome = run_command("tale")
    expect outcome.exit_code == 1 and outcome.stderr.contains("can't use the terminal")
  })
}

fn saved_results() -> List<Text> {
  saved = read_file("tale/journal.json") else return []
  Journal.from_json(saved).rolls.map(roll => roll.result())
}

// The first row of the story, as words.
fn words_on_screen(program: HostProcess) -> List<Text> {
  shown = screen(program)
  row = shown.lines()[1].split_text("│").get(1) else panic("the story has a border")
  row.words().map(word => Text(word))
}

test "what was seen survives a kill or a power cut in the middle of the next roll" with scenarios {
  (is_power_cut, delay) = (each(false, true), each(0..12))
  on_machine(() => {
    program = open_journal()
    press(program, "@name\t @name\t", "Roll 2")
    press(program, " @name", "6 of 8")
    scenarios.set_disk_fault(:slow(20ms), optional: true)
    program.type_text("\t")
    scenarios.wait(15ms * delay)
    seen = words_on_screen(program).filter(word => word != "@name").join(" ")
    if is_power_cut { scenarios.power_loss() } else { program.signal(:kill) }
    scenarios.set_disk_fault(:ok)
    expect saved_results().join(" ").starts_with(seen)

    // The rest of the deck has none of the names that were dealt.
    reopened = open_journal()
    press(reopened, " @name\t".repeat(8 - saved_results().size), "Roll 8")
    expect words_on_screen(reopened).join(" ").starts_with(seen)
    expect Set.of(saved_results()).size == 8
  })
}

test "a roll is still set aside after a kill or a power cut" with scenarios {
  is_power_cut = each(false, true)
  on_machine(() => {
    program = open_journal()
    press(
      program,
      "Mira attacks d20\t{backspace}\rBram sneaks d20{aside_key}",
      "Roll 1 is set aside",
    )
    if is_power_cut { scenarios.power_loss() } else { program.signal(:kill) }
    reopened = open_journal()
    press(reopened, "\t", "Roll 2")
    press(reopened, "\rMira attacks d20\t", "Roll 1")
  })
}

test "a table roll's die and its lines outlast a kill or a power cut" with scenarios {
  is_power_cut = each(false, true)
  on_machine(() => {
    program = open_journal()
    press(program, "{tables_key}# find (d4)\r1-10 \{9d100} coins\r11+ @name{tables_key}", "Story")
    scenarios.wait(1s)
    press(program, "Mira finds @find\t{backspace}@find+10\t", "Roll 2")
    seen = saved_results()
    if is_power_cut { scenarios.power_loss() } else { program.signal(:kill) }
    reopened = open_journal()
    press(reopened, "{backspace}@find+2\t{backspace}@find+12\t @name", "7 of 8")
    expect saved_results() == seen + seen
  })
}

test "Ctrl-D works after a kill or a power cut, and its undone roll still waits" with scenarios {
  is_power_cut = each(false, true)
  on_machine(() => {
    program = open_journal()
    press(program, "Mira 9d100\t Bram {again_key}", "Roll 2")
    seen = saved_results()
    press(program, "{undo}again", "Bram again")
    scenarios.wait(1s)
    if is_power_cut { scenarios.power_loss() } else { program.signal(:kill) }
    reopened = open_journal()
    press(reopened, " {again_key}", "Ctrl-D brought back roll 2")
    expect saved_results() == seen and words_on_screen(reopened).last() == seen[1]
    press(reopened, " Pell {again_key}", "Roll 3: 9d100")
  })
}

test "words that can't be saved at the end are printed" with scenarios {
  on_machine(() => {
    program = open_journal()
    scenarios.set_disk_fault(:full)
    press(program, "Our last words", "Not saved")
    program.type_text(quit_key)
    expect program.wait_for_exit(10s) == 1
    expect screen(program).contains("Our last words") and screen(program).contains("## Rolls")
  })
}
