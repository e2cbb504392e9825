// An open journal, and what the players can do to it. This module knows nothing about the screen.
import io
import extra/tui
import ./counters { Counter }
import ./draws
import ./editor { Command }
import ./export
import ./expressions
import ./folder { Folder }
import ./journal { CannotSetAside, Journal, Request }
import ./preview { Preview }
import ./story { RollId }
import ./table_file { TableFile }

pub type Page = story | rolls | tables

pub type App {
  folder: Folder,
  pub readonly journal: Journal,
  pub readonly table_file: TableFile,
  pub readonly preview: Preview? = none,
  pub readonly counters: List<Counter> = [],
  pub page: Page = :story,
  // The answer to the last key, if it needs one.
  pub notice: Text = "",
  // Why the folder and the screen differ. It stays until that's put right.
  pub readonly folder_problem: Text = "",
  has_unsaved_story: Bool = false,
}
  // **Nothing on screen is stale.** The counters are those of the story as it is now, and the odds
  // are for the dice at the cursor.
  claim @counters == @journal.counters()
  claim if @preview?.prospect is some(:throw(rolled, _)) {
    expressions.at_cursor(
      @journal.editor.story,
      @journal.editor.cursor,
      @journal.dice_tables(@table_file.tables),
    )?.meaning == :dice(rolled)
  }
  // **No way back.** Nothing swaps the journal for one that lacks a roll, or that has an unsaved
  // one. Nor is a roll set aside until that's saved.
  claim every method { (old @journal).rolls.is_prefix_of(@journal.rolls) }
  claim every method {
    (@journal.rolls == (old @journal).rolls
        and @journal.decks == (old @journal).decks
        and (old @journal).set_aside.has_all(@journal.set_aside))
      or Folder.save_journal(current: @journal) returned _
  }

pub fn App.open(take place: Folder) -> App {
  tale = place.read_journal() else Journal.new()
  written = TableFile.new(place.read_or_start_tables())
  (pending, totals) = work_out(tale, written, none)
  App { folder: place, journal: tale, table_file: written, preview: pending, counters: totals }
}

fn work_out(tale: Journal, written: TableFile, last: Preview?) -> (Preview?, List<Counter>) {
  (preview.at_cursor(tale, written.tables, written.problem(), last), tale.counters())
}

pub fn App.write(edit self, command: Command) {
  @journal.write(command)
  if command is not :move(_) | :move_to(_) { @has_unsaved_story = true }
  (@preview, @counters) = work_out(@journal, @table_file, @preview)
}

pub fn App.change_tables(edit self, apply: fn(edit tui.Editor)) {
  @table_file.change(apply)
  (@preview, @counters) = work_out(@journal, @table_file, @preview)
}

pub fn App.press_roll_key(edit self) {
  pending = @preview else {
    @notice = "Type dice such as 2d6, or @ and a table's name, and then press Tab."
    return
  }

  if pending.request() is some(request) {
    if @roll(request) is some(id) { @notice = "Roll {report(@journal, id)}" }
    return
  }

  match pending.prospect {
    :complete(typed, [only]) => {
      rest: Text = only[typed.size..]
      @write(:move_to(pending.to))
      @write(:write(rest))
    }
    :complete(_, _) => @notice = "Type more of the table's name."
    else => @notice = "Nothing was rolled."
  }
}

pub fn App.roll_again(edit self) {
  spec before = old @journal
  spec at = before.editor.cursor

  // **The same again.** What it puts at the cursor is a roll of what the last line names.
  claim identical(@journal, before)
    or (before.rolls.last() is some(last) and @journal.has_roll_of(last.source(), at))

  // **No word changes.** The story gains one result, and the cursor is after it.
  claim identical(@journal, before) or @journal.has_replaced(before, at, at)

  request = @journal.request_to_repeat(@table_file.tables, @table_file.problem()) catch reason {
    @notice = reason.message()
    return
  }

  line_count = @journal.rolls.size
  id = @roll(request) else return
  @notice = if id < line_count {
    "Ctrl-D brought back roll {report(@journal, id)}"
  } else if @journal.rolls[id].same_dice_as is some(first) {
    "Ctrl-D corrected roll {first + 1}. Roll {report(@journal, id)}"
  } else {
    "Roll {report(@journal, id)}"
  }
}

// A roll's number, its result and any dice.
fn report(tale: Journal, id: RollId) -> Text {
  made = tale.rolls[id]
  text = "{id + 1}: {made.source().text()} → {made.result()}"
  if made.outcome is :draw(_) { text } else { "{text}   {made.working(tale.rolls)}" }
}

// If nothing is rolled, the notice says why.
fn App.roll(edit self, request: Request) -> RollId? {
  // **Saved before it's seen.** Otherwise, killing the program would be a way to roll again.
  claim identical(@journal, old @journal) or Folder.save_journal(current: @journal) returned _
  claim identical(@journal, old @journal)
    or (@journal.has_replaced(old @journal, request.from, request.to)
      and @journal.has_roll_of((old @journal).source_given(request), request.from))

  var draft = copy @journal
  id = draft.roll(request, @table_file.tables) catch draws.Endless(_) {
    @notice = "Nothing was rolled, because the tables keep calling each other."
    return none
  }

  @save_and_show(draft) catch e {
    @notice = "Nothing was rolled, because it can't be saved: {e.reason}"
    return none
  }

  id
}

pub fn App.set_roll_aside(edit self) {
  request = @preview?.request() else {
    @notice = CannotSetAside.nothing_on_offer.message()
    return
  }

  var draft = copy @journal
  id = draft.set_roll_aside(request) catch reason {
    @notice = reason.message()
    return
  }

  @save_and_show(draft) catch e {
    @notice = "Nothing was set aside, because it can't be saved: {e.reason}"
    return
  }

  @notice = "Roll {id + 1} is set aside, and waits for its own words."
}

fn App.save_and_show(edit self, take draft: Journal) {
  proved require @journal.rolls.is_prefix_of(draft.rolls)
  claim identical(@journal, if succeeds { old draft } else { old @journal })

  @folder.save_journal(draft)
  @journal = draft
  (@preview, @counters) = work_out(@journal, @table_file, @preview)
  @has_unsaved_story = false
}

pub fn App.export(edit self) {
  // The file gets the whole export, or else the players are told.
  claim before io.save(path, contents, _) {
    path == (old @folder).export_path() and contents == export.markdown(old @journal)
  }

  claim io.save returned _ or @notice.starts_with("Can't write story.md")

  @notice = "The story and its rolls are in story.md, in the journal's folder."
  @folder.save_export(export.markdown(@journal)) catch e {
    @notice = "Can't write story.md: {e.reason}"
  }
}

pub fn App.save_story(edit self) {
  if @has_unsaved_story { @folder.save_journal(@journal) }
  @has_unsaved_story = false
}

pub fn App.save_tables(edit self) { @table_file.save(@folder) }

// The players can go on writing after a failure, and the next call tries again.
pub fn App.sync_with_folder(edit self) {
  @folder_problem = ""
  @save_story() catch e { @folder_problem = "Not saved: {e}" }
  @save_tables() catch e {
    @folder_problem = "Not saved: {e}"
    return
  }

  has_changed = @table_file.reload(@folder) catch e {
    if @folder_problem.is_empty() { @folder_problem = "Can't read the tables: {e}" }
    true
  }

  if has_changed {
    (@preview, @counters) = work_out(@journal, @table_file, @preview)
  }
}
