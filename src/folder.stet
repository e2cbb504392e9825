// The folder that holds a journal, its tables and its export.
import io
import json
import ./journal { Journal }

const first_tables: [u8] = embed "first_tables.txt"

pub data Folder { path: Path }

pub data Unusable { reason: LogLine }

// Two copies of the program would save over each other's rolls, so one that may save holds this
// lock.
pub fn Folder.create_and_lock(self) -> io.Lock {
  io.make_folders(@path)
  io.lock("{@path}/", 0s) catch io.Error { reason: :busy, .. } {
    fail Unusable { reason: "this journal is already open in another terminal" }
  }
}

// Returns none only if there's no journal yet. One that can't be read mustn't be saved over.
pub fn Folder.read_journal(self) -> Journal? {
  saved = io.read("{@path}/journal.json") catch io.Error { reason: :missing, .. } { return none }
  Journal.from_json(saved) catch e {
    fail Unusable {
      reason: match e {
        json.Error(problem) => "journal.json is damaged: {problem}"
        journal.Inconsistent(_) => "journal.json is damaged: its story and its rolls don't agree"
      },
    }
  }
}

pub fn Folder.save_journal(self, current: Journal) {
  claim if succeeds { io.save returned _ }
  claim before io.save(_, contents, _) { contents == current.to_json() }

  io.save("{@path}/journal.json", current.to_json())
}

pub fn Folder.read_tables(self) -> Text? {
  io.read_text("{@path}/tables.txt") catch io.Error { reason: :missing, .. } { return none }
}

pub fn Folder.read_or_start_tables(self) -> Text {
  if @read_tables() is some(source) { return source }
  examples = first_tables.utf8() else panic("the first tables are text")
  @save_tables(examples)
  examples
}

pub fn Folder.save_tables(self, source: Str) { io.save("{@path}/tables.txt", source) }

pub fn Folder.export_path(self) -> Path { "{@path}/story.md" }

pub fn Folder.save_export(self, markdown: Str) { io.save(@export_path(), markdown) }
