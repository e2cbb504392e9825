// Plays the whole program by its keys, in a Session with no terminal, and reads its screen. A file
// that uses this provides a FakeDisk.
import io
import extra/term_ui as ui
import ./app { App }
import ./folder { Folder }
import ./keys { export_key }
import ./view

pub type Players { pub state: App, pub session: ui.Session }

pub fn Players.new(size: (Int, Int) = (80, 24)) -> Players {
  io.make_folders("tale")
  Players { state: App.open(Folder { path: "tale" }), session: ui.Session.new(size) }
}

// Returns the text on the screen after these keys.
pub fn Players.press(edit self, keys: Str) -> Text {
  @session.send_keys(keys)
  @session.render((edit provider) => with ui.View = edit provider { view.show(edit @state) }).text()
}

// Waits until the words are saved and the tables are read again.
pub fn Players.pause(edit self) -> Text {
  _ = @press("")
  @session.advance(view.save_interval)
  @press("")
}

// Quits, and opens the journal again.
pub fn Players.reopen(edit self) {
  _ = @pause()
  self = Players.new()
}

// Makes the next dice show these faces, or the next tables these lines.
pub fn load_dice(faces: [Int]) {
  for face in faces { Random.below.answer_next(face - 1) }
}

pub fn Players.use_tables(edit self, source: Str) {
  io.save("tale/tables.txt", source)
  _ = @pause()
}

pub fn Players.with_dice_tables() -> Players {
  var players = Players.new()
  players.use_tables(dice_tables)
  players
}

pub const dice_tables = """
  # reaction (2d6)
  2 attacks
  3-5 hostile
  6-8 wary
  9-11 curious
  12 friendly
  # hoard (d%)
  01–50. copper
  51-99: silver
  00\tgold
  # move (2d6)
  6- a miss
  7-9 a cost
  10+ a hit
  # find (d4)
  1-10 a purse [+\{2d6} coins]
  11-20 the @card card
  # card (deck)
  sun
  moon
  # mood (d6)
  1-3 grim
  4-6 glad
  # meeting
  an ogre who is @reaction+10
  # pack
  2 wolves
  3-5 rats
  """

// What may become of one table while its rolls wait.
pub const mood_tables: List<Text> = [
  "# mood (d6)\n1-3 grim \{d4}\n4-6 glad",
  "# mood (2d6+1)\n7- grim \{d4}\n8+ @mood-9",
  "# mood (d8)\n1+ sour",
  "# mood\nsour",
  "a mistake",
]

pub fn Players.story(self) -> Text {
  @state.journal.spelled_out(0, @state.journal.editor.story.text.size)
}

pub fn Players.exported(edit self) -> Text {
  _ = @press(export_key)
  io.read_text("tale/story.md")
}

// The lines of the exported list of rolls.
pub fn Players.list(edit self) -> List<Text> {
  exported = @exported()
  (_, some(list)) = exported.cut_text("## Rolls\n\n") else panic("the export has a list")
  list.lines().map(line => Text(line))
}

// Returns whether a row has these words, however they're spaced.
pub fn shows_row(screen: Str, words: Str) -> Bool {
  screen.lines().any(line => line.words().list().join(" ").contains(words))
}

// The rows of the panel at the foot of the screen, with single spaces and a slash between them.
pub fn panel_of(screen: Str) -> Text {
  rows = screen.lines()[16..22].map(row => row.replace("│", "").words().list().join(" "))
  rows.filter(row => not row.is_empty()).join(" / ")
}

pub fn bottom_line(screen: Str) -> Text { screen.lines()[23].trim() }
