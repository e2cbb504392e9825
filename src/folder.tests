import system { FakeDisk }
import ./tables

with Fs, Disk, FileInfo, FileControl = FakeDisk.new()

test "a new folder has no journal, and tables that work" {
  folder = Folder { path: "tale" }
  _lock = folder.create_and_lock()
  expect folder.read_journal() is none
  expect tables.parse(folder.read_or_start_tables()).by_name.keys()
    == ["weather", "reaction", "stranger", "name", "loot"]

  folder.save_tables("")
  expect folder.read_or_start_tables() == ""
}

test "a damaged journal isn't taken for a missing one" {
  folder = Folder { path: "tale" }
  _lock = folder.create_and_lock()
  folder.save_journal(Journal.new())
  expect folder.read_journal() is not none

  io.save("tale/journal.json", "\{")
  expect folder.read_journal() fails Unusable { .. }
}
