import system { FakeDisk }
import ./layout

with Fs, Disk, FileInfo, FileControl = FakeDisk.new()

// A plain story, with a cell for each letter and each result.
data Model { cells: List<Cell> = [], cursor: Size = 0 }
data Cell { text: Text, is_result: Bool = false }

fn Model.text(self) -> Text {
  var text = ""
  for index, cell in @cells {
    if cell.is_result and @cells.get(index - 1)?.is_result == true { text.add(" ") }
    text.add(cell.text)
  }

  text
}

fn Model.insert(edit self, text: Str) {
  for char in text.chars {
    @cells.insert(@cursor, Cell { text: "{char}" })
    @cursor += 1
  }
}

fn Model.counters(self) -> List<Counter> {
  text = @text()
  var totals = Map<Text, i128>()
  for after_bracket in text.split('[').list()[1..] {
    (phrase, some(_)) = after_bracket.cut(']') else continue
    if phrase.has('\n') or phrase.get(0) is not some('+' | '-' | '=') { continue }
    words = phrase[1..].words().list()
    if words.size < 2 or not words[1][0].is_letter() { continue }
    amount = words[0].to_int() else continue
    edit total = totals.get_or_insert(words[1..].join(" "), 0)
    match phrase[0] {
      '+' => total += amount
      '-' => total -= amount
      else => total = amount
    }
  }

  totals.map((name, value) => Counter { name, value })
}

table Sign | symbol: Str {
  plus     | "+"
  minus    | "-"
  equals   | "="
}

type Name = gold | rum
type Direction = left | right

// A phrase with no amount rolls a die for it.
type Step =
  | phrase(Sign, amount: u8?, Name)
  | again
  | new_line
  | move(Direction, count: u8)
  | delete(Direction, count: u8)
  | undo
  | redo
  | reopen

type Steps = List<Step> where it.size <= 40

type History { now: Model = Model {}, past: List<Model> = [], future: List<Model> = [] }

fn History.begin_change(edit self) {
  @past.push(@now)
  @future.clear()
}

fn write(edit app: App, edit model: History, text: Str) {
  app.write(:write(text))
  model.begin_change()
  model.now.insert(text)
}

fn just_rolled(app: App) -> Cell {
  (_, some(result)) = app.notice.cut_text("→ ") else panic("the notice has the result")
  Cell { text: result.cut(' ').0, is_result: true }
}

fn take_step(edit app: App, edit model: History, step: Step) {
  match step {
    :phrase(sign, some(amount), name) =>
      write(edit app, edit model, "[{sign.symbol}{amount} {name.name}] ")
    :phrase(sign, none, name) => {
      at = model.now.cursor + 2
      write(edit app, edit model, "[{sign.symbol}d20 {name.name}] ")

      // From inside it, Tab rolls this die and not one that was undone earlier.
      end = replace(edit model.now.cursor, at + 1)
      app.write(:move_to(at + 1))
      app.press_roll_key()
      model.begin_change()
      model.now.cells.remove_range(at, at + 2)
      model.now.cells[at] = just_rolled(app)
      model.now.cursor = end - 2
      app.write(:move_to(end - 2))
    }
    :again => if not app.journal.rolls.is_empty() {
      app.roll_again()
      model.begin_change()
      model.now.cells.insert(model.now.cursor, just_rolled(app))
      model.now.cursor += 1
    }
    :new_line => write(edit app, edit model, "\n")
    :move(direction, count) => {
      distance = Int(count % 16) * if direction == :left { -1 } else { 1 }
      model.now.cursor = (model.now.cursor + distance).clamp(0, model.now.cells.size)
      app.write(:move_to(model.now.cursor))
    }
    :delete(direction, count) => for _ in 0..count % 16 {
      app.write(:delete(if direction == :left { :left } else { :right }))
      at = model.now.cursor - if direction == :left { 1 } else { 0 }
      if not 0 <= at < model.now.cells.size { continue }
      model.begin_change()
      model.now.cells.remove(at)
      model.now.cursor = at
    }
    :undo => {
      app.write(:undo)
      if model.past.pop() is some(earlier) { model.future.push(replace(edit model.now, earlier)) }
    }
    :redo => {
      app.write(:redo)
      if model.future.pop() is some(later) { model.past.push(replace(edit model.now, later)) }
    }
    :reopen => {
      app.save_story()
      app = App.open(app.folder)
      model = History { now: Model { cells: model.now.cells, cursor: model.now.cells.size } }
    }
  }
}

test "after each edit, the story and its counters match a plain model's" (steps: Steps) {
  io.make_folders("tale")
  var app = App.open(Folder { path: "tale" }), model = History {}
  for step in steps {
    take_step(edit app, edit model, step)
    expect app.journal.spelled_out(0, app.journal.editor.story.text.size) == model.now.text()
    expect app.counters == model.now.counters()
  }

  // On the screen, each paragraph ends in a blank for the cursor.
  rows = layout.around_cursor(app.journal, 1000, steps.size).rows
  expect rows.map(row => row.map(glyph => glyph.text).join("")).join("\n")
    == model.now.text().replace("\n", " \n") + " "
}

table Symbol      | byte: u8 {
  hash            | '#'
  letter          | 'a'
  line_feed       | '\n'
  carriage_return | '\r'
  latin_1         | 0xe9
}

type Contents = List<Symbol> where it.size <= 8
type TableEdit = outside(Contents) | on_the_page
type TableEdits = List<TableEdit> where it.size <= 20

test "tables.txt keeps what was written outside, and gains only what's typed" (edits: TableEdits) {
  io.make_folders("tale")
  var app = App.open(Folder { path: "tale" }), expected = io.read("tale/tables.txt")
  var shown: Text? = io.read_text("tale/tables.txt")
  for change in edits {
    match change {
      :outside(symbols) => {
        expected = symbols.map(symbol => symbol.byte)
        shown = expected.utf8().map(text => text.replace("\r\n", "\n"))
        io.save("tale/tables.txt", expected)
      }
      :on_the_page => {
        app.change_tables((edit page) => _ = page.handle_event(:paste("x")))
        if edit shown is some(text) {
          text.add("x")
          expected = text.bytes
        }
      }
    }

    app.sync_with_folder()
    expect io.read("tale/tables.txt") == expected
    expect expected.utf8() is not none or app.table_file.tables.by_name.is_empty()
  }
}
