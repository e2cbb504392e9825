// The tables as they're written, which the players can edit here or in an editor of their own.
import extra/tui
import ./dice { Dice }
import ./folder { Folder }
import ./odds { Chance, Odds }
import ./ranges
import ./tables { Mistake, Tables }

pub type TableFile {
  pub readonly editor: tui.Editor,
  // While there's a problem, there are no tables, so that none is rolled as it used to be.
  pub readonly tables: Frozen<Tables>,
  pub readonly mistake: Mistake?,
  // What the file held when it was last read or written.
  on_disk: Text,
  // A file that can't be read may hold newer work than the page does, so the page takes no edits.
  is_readable: Bool = true,
  // The odds of the last dice table that the cursor was in, since large dice are slow to count.
  last_odds: (Dice, Odds)? = none,
}

pub fn TableFile.new(source: Str) -> TableFile {
  (known, mistake) = interpret(source)
  TableFile {
    editor: tui.Editor.with_text(editable(source), []),
    tables: known,
    mistake,
    on_disk: source,
  }
}

fn editable(source: Str) -> Text { source.replace("\r\n", "\n") }

fn interpret(source: Str) -> (Frozen<Tables>, Mistake?) {
  known = tables.parse(source) catch mistake { return (Frozen.of(Tables.empty()), mistake) }
  (Frozen.of(known), none)
}

// Why no table can be rolled.
pub fn TableFile.problem(self) -> Text? {
  if not @is_readable {
    return "No table can be rolled or edited here until tables.txt can be read."
  }

  @mistake.map(found => found.text())
}

pub fn TableFile.change(edit self, apply: fn(edit tui.Editor)) {
  if not @is_readable { return }
  apply(edit @editor)
  (@tables, @mistake) = interpret(@editor.text())
  if @tables.around(@cursor_line()) is some(table) and table.dice is some(rolled) {
    @last_odds = (rolled, @odds_of(rolled))
  }
}

fn TableFile.odds_of(self, rolled: Dice) -> Odds {
  if @last_odds is some((earlier, counted)) and earlier == rolled { return counted }
  odds.of(rolled)
}

pub fn TableFile.cursor_line(self) -> Size { @editor.before_cursor.count("\n") + 1 }

// The chance of the entry that the cursor is on, unless it's in a deck.
pub fn TableFile.chance_at_cursor(self) -> Chance? {
  line = @cursor_line()
  table = try @tables.around(line)
  index = try table.entries.find_where(entry => entry.line == line)
  if table.is_deck { return none }
  if table.dice is some(rolled) { return ranges.chances(table.ranges, @odds_of(rolled))[index] }
  Chance { ways: table.entries[index].weight, out_of: table.total_weight() }
}

pub fn TableFile.save(edit self, place: Folder) {
  source = @editor.text()
  if source != @on_disk and source != editable(@on_disk) {
    place.save_tables(source)
    @on_disk = source
  }
}

// Takes up any edit that was made outside, and returns whether the tables changed. If it fails,
// there are no tables until it succeeds. Save first.
pub fn TableFile.reload(edit self, place: Folder) -> Bool {
  found = place.read_tables() catch e {
    (@tables, @mistake, @is_readable) = (Frozen.of(Tables.empty()), none, false)
    fail e
  }

  // Some editors remove a file for a moment while they save it.
  source = found else @on_disk
  if @is_readable and source == @on_disk { return false }
  self = TableFile.new(source)
  true
}
