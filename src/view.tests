// The pages and their keys. The other views, and each way of getting a roll back, have their own
// files.
import io
import system { FakeDisk }
import ./folder { Folder }
import ./keys {
  again_key, aside_key, backspace, delete, delete_word, down, end, escape, export_key, home,
  interrupt_key, left, quit_key, redo, right, rolls_key, tables_key, undo, up,
}
import ./players { Players, bottom_line, load_dice, shows_row }

with Fs, Disk, FileInfo, FileControl = FakeDisk.new()

test "Tab rolls dice into the sentence, and writing goes on from the cursor" {
  var players = Players.new()
  load_dice([3, 6])
  expect players.press("Mira hits for 2d6+1 damage\t.").contains("Mira hits for 10 damage.")
  expect players.press("\rOuch{up}{home}Then ").contains("Then Mira hits for 10 damage.")
}

test "Tab finishes a table's name, and then rolls it" {
  var players = Players.new()
  expect players.press("Outside is @wea\t").contains("Outside is @weather")
  load_dice([7, 2])
  expect players.press("\t").contains("Outside is a storm that howls for 3 hours")
}

test "tables that never finish roll nothing" {
  var players = Players.new()
  screen = players.press("{tables_key}# echo\r@echo{tables_key}@echo\t")
  expect screen.contains("the tables keep calling each other") and players.story() == "@echo"
}

test "a roll can take 500 lines, and no more" {
  calls = each(499, 500)
  var players = Players.new()
  players.use_tables("# one\nx\n# many\n{"@one ".repeat(calls)}")
  screen = players.press("@many\t")
  if calls == 499 {
    expect players.story() == "x ".repeat(499).trim()
  } else {
    expect bottom_line(screen).starts_with("Nothing was rolled")
    expect players.state.journal.rolls.is_empty()
  }
}

test "a result that can't be saved is never shown" {
  var players = Players.new()
  Fs.free_bytes = 0
  expect players.press("d20\t").contains("Nothing was rolled, because it can't be saved")
  expect players.story() == "d20" and players.state.journal.rolls.is_empty()
  expect players.pause().contains("Not saved")

  Fs.free_bytes = 1_000_000
  expect not players.pause().contains("Not saved")
  expect Players.new().story() == "d20"
}

test "counters follow the story through rolls, deleting, undoing and reopening" {
  var players = Players.new()
  load_dice([1, 4, 5])
  expect shows_row(players.press("[=10 coins] We find @loot\t"), "│ coins 19 │")
  expect shows_row(players.press(backspace), "│ coins 10 │")
  expect shows_row(players.press(undo), "│ coins 19 │")
  expect shows_row(players.press("{redo}@loot\t [-20 coins]"), "│ coins -1 │")
  _ = players.pause()

  var later = Players.new()
  expect shows_row(later.press(""), "│ coins -1 │")
}

test "the counters are beside the story from 72 columns, and else only with the list" {
  columns = each(71, 72)
  var players = Players.new((columns, 24))
  load_dice([3])
  beside = players.press("[=10 hp] [-d4-5 hp]\t [+1 knife] [+2 knives]")
  with_list = players.press(rolls_key)
  for row in ["│ hp 12 │", "│ knife 1 │", "│ knives 2 │"] {
    expect shows_row(beside, row) == (columns == 72) and shows_row(with_list, row)
  }
}

test "two dice results that touch read as if a space parted them" {
  var players = Players.new()
  load_dice([2, 4, 5, 5])
  expect players.press("[+2d6\t{again_key} coins]").contains("[+6 10 coins]")
  expect players.state.counters.is_empty()
  expect players.exported().starts_with("[+**6** **10** coins] *(rolls 1, 2)*\n\n## Rolls")
  screen = players.press(left.repeat(7) + backspace)
  expect screen.contains("[+6 coins]") and shows_row(screen, "│ coins 6 │")
}

test "a deleted roll is still in the list, and in the export" {
  var players = Players.new()
  load_dice([2])
  screen = players.press("Bram leaps: d20\t{backspace}{rolls_key}ignored")
  expect screen.contains("1. d20 → 2") and screen.contains("deleted, after “Bram leaps:”")
  expect players.press(export_key).contains("story.md")
  expect io.read_text("tale/story.md")
    == "Bram leaps:\n\n## Rolls\n\n1. d20 → **2** — [2] — *deleted, after “Bram leaps:”*\n"
  expect players.press(escape).contains("Story")

  Fs.free_bytes = 0
  expect players.press(export_key).contains("Can't write story.md")
}

test "the export has each result in bold, whatever it touches" {
  var players = Players.new()
  load_dice([16, 13, 6, 16, 1, 1])
  _ = players.press(
    "Goblins d20+5>=15\t{again_key}{again_key}\r攻击d20>=10\t然后\r@name\t{again_key}"
  )
  expect players.exported().lines().filter(line => not line.is_empty())[..3] == [
    "Goblins **21 (success)** **18 (success)** **11 (failure)** *(rolls 1, 2, 3)*",
    "攻击<strong>16 (success)</strong>然后 *(roll 4)*",
    "**Odile**<strong>Bram</strong> *(rolls 5, 6)*",
  ]
}

test "the line of keys shows every key at 80 columns" {
  var players = Players.new()
  expect bottom_line(players.press(""))
    == "Tab roll  ^D again  ^Z undo  ^Y redo  ^T tables  ^R rolls  ^E export  ^Q quit"
}

test "Ctrl-Z on the list of rolls is answered there, and isn't left to suspend the program" {
  var players = Players.new()
  expect players.press("Hello{rolls_key}{undo}").contains("nothing to undo here")
  expect players.story() == "Hello"
  expect players.press("{tables_key}mango").contains("mango")
  expect not players.press(undo).contains("mango")
}

test "every page can be quit from" {
  var players = Players.new()
  _ = players.press(each("", rolls_key, tables_key) + each(quit_key, interrupt_key))
  expect players.session.has_quit()
}

test "the screen can be any size" {
  set_time_limit(120s)
  var players = Players.new((each(0, 5, 30, 250), each(0, 4, 12, 70)))
  for keys in ["2d6", " 16d100kh15>900", "\t @loot", "\t{up}{home}"] { _ = players.press(keys) }
  expect players.state.journal.rolls.size == 2
  for keys in ["\r\r{left}d20\t", "{undo}+d4", "\t"] { _ = players.press(keys) }
}

test "a dice table can be shown on a screen of any size" {
  var players = Players.new((each(0, 5, 30), each(0, 4, 12)))
  for keys in ["@reaction", "\t{undo}", "+1", "\t{backspace}@reaction(3d6)", "\t", tables_key, up] {
    _ = players.press(keys)
  }

  expect players.state.journal.rolls.size == 3
}

const some_keys: List<Text> = [
  " d6\t",
  " d6+1\t",
  " @name\t",
  " @loot",
  "\t",
  "2d",
  "é\u{301}",
  "🇳",
  " [+",
  " coins]",
  "\r",
  undo,
  redo,
  backspace,
  delete_word,
  delete,
  left,
  right,
  down,
  end,
  up,
  home,
  rolls_key,
  tables_key,
  aside_key,
  " 2d6+d4\t",
  again_key,
]

// The test reads the whole journal back after each roll, so thousands of keys would take minutes.
type Choices = List<u8> where it.size <= 150

test "whatever is pressed, no roll changes, and each is already in the folder" (choices: Choices) {
  var players = Players.new((30, 12))
  for choice in choices {
    earlier = copy players.state.journal.rolls
    _ = players.press(some_keys[choice % some_keys.size])
    tale = players.state.journal
    expect tale.rolls[..earlier.size] == earlier
    expect players.state.counters == tale.counters()
    if tale.rolls.size > earlier.size {
      expect Folder { path: "tale" }.read_journal()?.rolls == tale.rolls
    }
  }
}
