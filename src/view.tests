// A Session runs the view with no terminal.
import io
import system { FakeDisk }
import ./folder { Folder }

with Fs, Disk, FileInfo, FileControl = FakeDisk.new()

const undo = "\x1a"
const backspace = "\x7f"
const up = "\x1b[A"
const home = "\x1b[H"

type Players { state: App, session: ui.Session }

fn Players.new(size: (Int, Int) = (80, 24)) -> Players {
  io.make_folders("tale")
  Players { state: App.open(Folder { path: "tale" }), session: ui.Session.new(size) }
}

// Returns the text on the screen after these keys.
fn Players.press(edit self, keys: Str) -> Text {
  @session.send_keys(keys)
  @session.render((edit provider) => with ui.View = edit provider { show(edit @state) }).text()
}

fn Players.pause(edit self) -> Text {
  _ = @press("")
  @session.advance(save_interval)
  @press("")
}

fn Players.story(self) -> Text {
  @state.journal.spelled_out(0, @state.journal.editor.story.text.size)
}

// Makes the next dice show these faces, or the next tables these lines.
fn load_dice(faces: [Int]) {
  for face in faces { Random.below.answer_next(face - 1) }
}

test "Tab rolls dice into the sentence, and writing goes on from the cursor" {
  var players = Players.new()
  load_dice([3, 6])
  expect players.press("Mira hits for 2d6+1 damage\t.").contains("Mira hits for 10 damage.")
  expect players.press("\rOuch{up}{home}Then ").contains("Then Mira hits for 10 damage.")
}

test "undoing, retyping and reopening all give the same result" {
  var players = Players.new()
  load_dice([1, 20])
  expect players.press("Sneak: d20\t").contains("Roll 1: d20 → 1 ")
  expect players.press(undo).contains("Sneak: d20")
  expect players.press("\t").contains("Sneak: 1 ")
  _ = players.press(backspace)
  _ = players.pause()

  var later = Players.new()
  expect later.story() == "Sneak: "
  expect later.press("1d20\t").contains("Sneak: 1 ")
  expect later.press(" and d20\t").contains("Sneak: 1 and 20")
}

test "Tab finishes a table's name, and then rolls it" {
  var players = Players.new()
  expect players.press("Outside is @wea\t").contains("Outside is @weather")
  load_dice([7, 2])
  expect players.press("\t").contains("Outside is a storm that howls for 3 hours")
}

test "a result that can't be saved is never shown" {
  var players = Players.new()
  Fs.free_bytes = 0
  expect players.press("d20\t").contains("Nothing was rolled, because it can't be saved")
  expect players.story() == "d20" and players.state.journal.rolls.is_empty()
  expect players.pause().contains("Not saved")

  Fs.free_bytes = 1_000_000
  expect not players.pause().contains("Not saved")
  expect Players.new().story() == "d20"
}
