// Plays a long evening in the built program, PROGRAM, on a terminal of its own: a story of a
// megabyte, the slowest dice that are allowed, a reopening, Ctrl-K, the largest correction, a
// dice table with a line for every total of those dice, and Ctrl-D on both.
import exec
import io
import net
import settings
import tasks
import extra/tui

// Plays the program's output on `screen`, which is a terminal emulator, until that shows `text`.
fn wait_for(terminal: net.Conn, edit screen: tui.Pane, text: Str) {
  while not screen.frame(0).text().contains(text) {
    output = tasks.limit_waits(10s, () => terminal.next()) catch _ { none }
    _ = screen.push(output else panic("it didn't show {text}, but {screen.frame(0).text()}"))
  }
}

// Opens the journal, types each step's keys and waits for its text, and then quits.
fn play(steps: [(Text, Text)]) {
  program = settings.program("PROGRAM") else panic("PROGRAM isn't set")
  options = exec.Start {
    input: :terminal,
    output: :terminal,
    rows: 24,
    columns: 80,
    input_permit: exec.any_input(),
  }

  :started(child) = exec.start("{program} tale", options) else panic("it didn't start")
  terminal = Exec.stream(child, :input) else panic("it has no terminal")
  var screen = tui.Pane.new(80, 24, 0)
  wait_for(terminal, edit screen, "Story")
  for (keys, expected) in steps {
    terminal.add(keys.bytes)
    wait_for(terminal, edit screen, expected)
  }

  terminal.add("\x11".bytes)

  // Read to the end, since it can't end while the terminal's buffer is full.
  while tasks.limit_waits(10s, () => terminal.next()) is not none {}
  if not exec.wait_for_end(child) is :exited(0) { panic("it didn't end cleanly") }
}

fn main() {
  journey = ("The road goes on past yet another mill [+1 miles]. ".repeat(5) + "\r").repeat(4000)
  play([
    ("\x1b[200~{journey}\x1b[201~", "20000"),
    ("The dragon breathes: 16d100kh15>=15", "15 or more: certain"),
    ("\t", "(success)"),
    ("\x05", "story.md"),
    ("\x1a", "Tab brings back roll 1"),
  ])
  exported = io.read_text("tale/story.md")
  if not exported.contains("- miles: 20000\n\n## Rolls\n\n1. 16d100kh15>=15 → ") {
    panic("the export lacks its counter or its roll")
  }

  io.remove("tale/story.md")
  play([("\t", "(success)"), ("\x05", "story.md")])
  if io.read_text("tale/story.md") != exported { panic("reopening changed the evening") }

  play([
    ("\x7f\rBram tries 16d100", "Ctrl-K"),
    ("\x0b", "Roll 1 is set aside"),
    ("\rPell tries d100\t\x7f16d100kh15", "and throws 15d100"),
    ("\t", "Roll 3"),
    (" and \x04", "Roll 4: 16d100kh15 → "),
  ])

  rooms = List.filled_by(1500, index => "{index + 1} room {index + 1}")
  io.save("tale/tables.txt", "# maze (16d100kh15)\n{rooms.join("\n")}")
  play([
    ("\x14", "This line: 317/2{"0".repeat(31)} < 0.1%"),
    ("\x14\rWe enter @maze", "and 1481 more"),
    ("\t\x7f@maze+9999", "certain  1500 room 1500"),
    ("\t", "We enter room 1500"),
    (", then \x04", "Roll 7: @maze+9999 → room 1500"),
  ])
}
