import io
import system { FakeDisk }
import ./folder { Folder }
import ./keys {
  again_key, aside_key, backspace, delete, delete_word, down, end, escape, export_key, home,
  interrupt_key, left, pasted, quit_key, redo, right, rolls_key, tables_key, undo, up,
}
import ./players { Players, bottom_line, load_dice, panel_of, shows_row }

with Fs, Disk, FileInfo, FileControl = FakeDisk.new()

test "Tab rolls dice into the sentence, and writing goes on from the cursor" {
  var players = Players.new()
  load_dice([3, 6])
  expect players.press("Mira hits for 2d6+1 damage\t.").contains("Mira hits for 10 damage.")
  expect players.press("\rOuch{up}{home}Then ").contains("Then Mira hits for 10 damage.")
}

test "undoing, retyping and reopening all give the same result" {
  var players = Players.new()
  load_dice([1, 20])
  expect players.press("Sneak: d20\t").contains("Roll 1: d20 → 1 ")
  expect players.press(undo).contains("Sneak: d20")
  expect players.press("\t").contains("Sneak: 1 ")
  _ = players.press(backspace)
  _ = players.pause()

  var later = Players.new()
  expect later.story() == "Sneak: "
  expect later.press("1d20\t").contains("Sneak: 1 ")
  expect later.press(" and d20\t").contains("Sneak: 1 and 20")
}

test "correcting one bonus in a retyped sentence leaves both dice with their owners" {
  var players = Players.new()
  load_dice([89, 54])
  expect players.press("Mira d100+3\t Bram d100+4\t").contains("Mira 92 Bram 58")
  expect players.press("{backspace.repeat(13)}Mira d100+4").contains("the dice of roll 1")
  expect players.press("\t Bram d100+4\t").contains("Mira 93 Bram 58")
}

test "a sentence of tables and dice that's retyped whole reads as it did" {
  var players = Players.new()
  _ = players.press("@name\t, d6\t, @name\t, d6\t, @name\t.")
  first = players.story()
  screen = players.press("{backspace.repeat(14)}@name, d6, @name, d6, @name.")
  expect screen.contains("Tab brings back roll 1")
  _ = players.press("\t".repeat(5))
  expect players.story() == first
}

test "Tab finishes a table's name, and then rolls it" {
  var players = Players.new()
  expect players.press("Outside is @wea\t").contains("Outside is @weather")
  load_dice([7, 2])
  expect players.press("\t").contains("Outside is a storm that howls for 3 hours")
}

test "a result that can't be saved is never shown" {
  var players = Players.new()
  Fs.free_bytes = 0
  expect players.press("d20\t").contains("Nothing was rolled, because it can't be saved")
  expect players.story() == "d20" and players.state.journal.rolls.is_empty()
  expect players.pause().contains("Not saved")

  Fs.free_bytes = 1_000_000
  expect not players.pause().contains("Not saved")
  expect Players.new().story() == "d20"
}

test "typing dice shows their odds" {
  var players = Players.new()
  screen = players.press("2d6")
  expect screen.contains("total  2  3  4  5  6  7  8  9 10 11 12")
  expect screen.contains("ways   1  2  3  4  5  6  5  4  3  2  1")
  expect screen.contains("2d6: 2 to 12, in 36 ways")
  expect screen.contains("Likeliest is 7: 1/6 ≈ 16.7%")
  expect players.press("+1>=10").contains("10 or more: 5/18 ≈ 27.8%")
  expect players.press(" d%").contains("Each total: 1/100 = 1%")
  expect players.press(" 3d6").contains("Each of the 2 likeliest totals: 1/8 = 12.5%")
  expect players.press("00").contains("A die has from 2 to 100 sides.")
}

test "each kind of target is named beside its own chance" {
  (typed, shown) = each(
    ("d8>=3", "3 or more: 3/4 = 75%"),
    ("d8<=3", "3 or less: 3/8 = 37.5%"),
    ("d8>3", "More than 3: 5/8 = 62.5%"),
    ("d8<3", "Less than 3: 1/4 = 25%"),
    ("d8=3", "Exactly 3: 1/8 = 12.5%"),
  )
  var players = Players.new()
  expect players.press(typed).contains(shown)
}

test "a bonus in front of the dice counts toward the target" {
  var players = Players.new()
  load_dice([12])
  expect players.press(each("5 + d20 >= 15", "3+2+d20>=15")).contains("15 or more: 11/20 = 55%")
  _ = players.press("\t")
  expect players.story() == "17 (success)"
}

test "a roll that's waiting is shown in place of odds" {
  var players = Players.new()
  screen = players.press("2d6\t{undo}")
  expect screen.contains("Tab brings back roll 1") and not screen.contains("%")
  expect players.press("+1").contains("Tab brings back the dice of roll 1")
}

test "a table shows each line's chance, and a deck only those that are left" {
  var players = Players.new()
  expect players.press("@weather").contains("3/7 ≈ 42.9%  a thin drizzle")
  load_dice([1])
  screen = players.press(" @stranger\t @stranger")
  expect screen.contains("5 of 6 left") and screen.contains("1/5 = 20%  @name, a knight")
  expect not screen.contains("@name, a tinker")
  expect players.press("\t @stranger".repeat(5)).contains("the deck is empty")
}

test "the screen can be any size" {
  set_time_limit(120s)
  var players = Players.new((each(0, 5, 30, 250), each(0, 4, 12, 70)))
  for keys in ["2d6", " 16d100kh15>900", "\t @loot", "\t{up}{home}"] { _ = players.press(keys) }
  expect players.state.journal.rolls.size == 2
  for keys in ["\r\r{left}d20\t", "{undo}+d4", "\t"] { _ = players.press(keys) }
}

test "a dice table can be shown on a screen of any size" {
  var players = Players.new((each(0, 5, 30), each(0, 4, 12)))
  for keys in ["@reaction", "\t{undo}", "+1", "\t{backspace}@reaction(3d6)", "\t", tables_key, up] {
    _ = players.press(keys)
  }

  expect players.state.journal.rolls.size == 3
}

test "counters follow the story through rolls, deleting, undoing and reopening" {
  var players = Players.new()
  load_dice([1, 4, 5])
  expect shows_row(players.press("[=10 coins] We find @loot\t"), "│ coins 19 │")
  expect shows_row(players.press(backspace), "│ coins 10 │")
  expect shows_row(players.press(undo), "│ coins 19 │")
  expect shows_row(players.press("{redo}@loot\t [-20 coins]"), "│ coins -1 │")
  _ = players.pause()

  var later = Players.new()
  expect shows_row(later.press(""), "│ coins -1 │")
}

test "a deleted roll is still in the list, and in the export" {
  var players = Players.new()
  load_dice([2])
  screen = players.press("Bram leaps: d20\t{backspace}{rolls_key}ignored")
  expect screen.contains("1. d20 → 2") and screen.contains("deleted, after “Bram leaps:”")
  expect players.press(export_key).contains("story.md")
  expect io.read_text("tale/story.md")
    == "Bram leaps:\n\n## Rolls\n\n1. d20 → **2** — [2] — *deleted, after “Bram leaps:”*\n"
  expect players.press(escape).contains("Story")

  Fs.free_bytes = 0
  expect players.press(export_key).contains("Can't write story.md")
}

test "a table can be written in the middle of a sentence, and is saved" {
  var players = Players.new()
  expect players.press("We eat @meal").contains("There's no table called meal.")
  expect players.press("{tables_key}# meal").contains("The table meal has no lines yet.")
  expect players.press("{tables_key}\t").contains("The table meal has no lines yet.")
  expect players.press("{tables_key}\reel pie{tables_key}\t").contains("We eat eel pie")
  _ = players.pause()
  expect io.read_text("tale/tables.txt").ends_with("\n# meal\neel pie")
}

test "tables that are edited outside are taken up, and not rewritten" {
  var players = Players.new()
  _ = players.press("@meal")
  io.save("tale/tables.txt", "# meal\r\nturnips\r\n")
  expect players.pause().contains("certain  turnips")
  _ = players.pause()
  expect io.read_text("tale/tables.txt") == "# meal\r\nturnips\r\n"

  io.save("tale/tables.txt", [0xff])
  expect players.pause().contains("Can't read the tables")
}

test "tables that can't be read are neither rolled as they were nor saved over" {
  var players = Players.new()
  latin_1 = concat(["# weather\nbrume ", [0xe9], "paisse"])
  io.save("tale/tables.txt", latin_1)
  _ = players.pause()
  _ = players.press("{tables_key}x{tables_key}")
  _ = players.pause()
  expect io.read("tale/tables.txt") == latin_1
  expect players.press("@weather\t").contains("until tables.txt can be read")
  expect players.story() == "@weather"

  players.use_tables("# weather\nbrume épaisse")
  _ = players.press("\t")
  expect players.story() == "brume épaisse"
}

test "an outside edit is kept after the page has saved a file with doubled carriage returns" {
  var players = Players.new()
  players.use_tables("# meal\r\r\neels\r\r\n")
  _ = players.press("{tables_key}pie")
  _ = players.pause()
  players.use_tables("# meal\nturnips")
  expect io.read_text("tale/tables.txt") == "# meal\nturnips"
}

test "a result outlives its table" {
  var players = Players.new()
  load_dice([1])
  _ = players.press("@weather\t{undo}")
  players.use_tables(each("", "# weather\nfrogs", "a mistake"))
  _ = players.press("\t")
  expect players.story() == "a thin drizzle"
}

test "tables that never finish roll nothing" {
  var players = Players.new()
  screen = players.press("{tables_key}# echo\r@echo{tables_key}@echo\t")
  expect screen.contains("the tables keep calling each other") and players.story() == "@echo"
}

test "Ctrl-Z on the list of rolls is answered there, and isn't left to suspend the program" {
  var players = Players.new()
  expect players.press("Hello{rolls_key}{undo}").contains("nothing to undo here")
  expect players.story() == "Hello"
  expect players.press("{tables_key}mango").contains("mango")
  expect not players.press(undo).contains("mango")
}

test "every page can be quit from" {
  var players = Players.new()
  _ = players.press(each("", rolls_key, tables_key) + each(quit_key, interrupt_key))
  expect players.session.has_quit()
}

const some_keys: List<Text> = [
  " d6\t",
  " d6+1\t",
  " @name\t",
  " @loot",
  "\t",
  "2d",
  "é\u{301}",
  "🇳",
  " [+",
  " coins]",
  "\r",
  undo,
  redo,
  backspace,
  delete_word,
  delete,
  left,
  right,
  down,
  end,
  up,
  home,
  rolls_key,
  tables_key,
  aside_key,
  " 2d6+d4\t",
  again_key,
]

// The test reads the whole journal back after each roll, so thousands of keys would take minutes.
type Choices = List<u8> where it.size <= 150

test "whatever is pressed, no roll changes, and each is already in the folder" (choices: Choices) {
  var players = Players.new((30, 12))
  for choice in choices {
    earlier = copy players.state.journal.rolls
    _ = players.press(some_keys[choice % some_keys.size])
    tale = players.state.journal
    expect tale.rolls[..earlier.size] == earlier
    expect players.state.counters == tale.counters()
    if tale.rolls.size > earlier.size {
      expect Folder { path: "tale" }.read_journal()?.rolls == tale.rolls
    }
  }
}

test "the README's dice can all be rolled" {
  var players = Players.new()
  typed =
    each("2d6+1", "d%", "d8 - d4", "4d6kh3", "2d20kl1", "d20+3>=15", "42d6", "25d20", "16d100")
  _ = players.press("{typed}\t")
  expect players.story() == players.state.journal.rolls[0].result()
}

test "the tables page shows the chance of the cursor's line, in any table but a deck" {
  (rows_up, shown) = each(
    (0, " This line: 1/2 = 50%   @reaction"),
    (2, " @reaction"),
    (8, " @reaction"),
    (11, " This line: impossible"),
    (19, " This line: 49/100 = 49%"),
  )
  var players = Players.with_dice_tables()
  screen = players.press(tables_key + up.repeat(rows_up))
  expect screen.lines()[22].starts_with(shown)
}

test "the longest chance is shown whole on the tables page" {
  var players = Players.new()
  players.use_tables("# t (16d100kh15)\n15 rare\n16+ common")
  screen = players.press(tables_key)
  expect screen.contains("{"9".repeat(32)}/1{"0".repeat(32)}") and screen.contains("99.9%")
}

test "a table with tabs can be pasted on the tables page" {
  var players = Players.new()
  screen = players.press(tables_key + pasted("# t (d%)\r01–99\tlead\r00\tgold"))
  expect screen.contains("This line: 1/100 = 1%")
}

test "the hints have a bonus on a dice table, which a new journal can roll" {
  var players = Players.new()
  hints = panel_of(players.press(""))
  expect hints.contains("@reaction+1 ") and hints.ends_with("and set it with =.")
  load_dice([6, 5])
  _ = players.press("@reaction+1\t")
  expect players.story() == "friendly"
}

test "the line of keys shows every key at 80 columns" {
  var players = Players.new()
  expect bottom_line(players.press(""))
    == "Tab roll  ^D again  ^Z undo  ^Y redo  ^T tables  ^R rolls  ^E export  ^Q quit"
}

test "a minus in front of a sum is part of it" {
  (face, result) = each((10, "8 (failure)"), (11, "9 (failure)"), (12, "10 (success)"))
  var players = Players.new()
  load_dice([face])
  screen = players.press("Mira lifts it with {each("-2+d20>=10", "-2 + d20 >= 10")}")
  expect screen.contains("10 or more: 9/20 = 45%")
  _ = players.press("\t")
  expect players.story() == "Mira lifts it with {result}"
}

test "a minus in front of a die is part of the sum, but a spaced dash isn't" {
  (typed, shown) = each(
    ("-d4+d20>=10", "17/40 = 42.5%"),
    ("(-d6+10)", "-d6+10: 4 to 9"),
    ("Day 3 - d20>=15", "3/10 = 30%"),
  )
  var players = Players.new()
  expect players.press(typed).contains(shown)
}

test "a marked phrase keeps its own sign" {
  var players = Players.new()
  load_dice([3])
  expect shows_row(players.press("[=20 hp] [-d4+2 hp]\t"), "│ hp 15 │")
}

test "a sum with a comma or a point in a number is refused whole" {
  typed = each("1,000+d100", "d100+1,000", "1.5+d6", "1.5d6", "d10,000", "@reaction+1.5")
  var players = Players.new()
  expect panel_of(players.press("{typed}\t")).contains("no comma or point")
  expect players.story() == typed and players.state.journal.rolls.is_empty()
}

test "a comma between dice, or a full stop, only ends an expression" {
  (keys, story) = each(("d6+1,2d8\t\t", "5,5"), ("It does d6+1. 2 fall\t", "It does 3. 2 fall"))
  var players = Players.new()
  load_dice(if keys.has(',') { [2, 3, 4] } else { [2] })
  _ = players.press(keys)
  expect players.story() == story
}

test "two dice results that touch read as if a space parted them" {
  var players = Players.new()
  load_dice([2, 4, 5, 5])
  expect players.press("[+2d6\t{again_key} coins]").contains("[+6 10 coins]")
  expect players.state.counters.is_empty()
  expect players.exported().starts_with("[+**6** **10** coins] *(rolls 1, 2)*\n\n## Rolls")
  screen = players.press(left.repeat(7) + backspace)
  expect screen.contains("[+6 coins]") and shows_row(screen, "│ coins 6 │")
}

test "the export has each result in bold, whatever it touches" {
  var players = Players.new()
  load_dice([16, 13, 6, 16, 1, 1])
  _ = players.press(
    "Goblins d20+5>=15\t{again_key}{again_key}\r攻击d20>=10\t然后\r@name\t{again_key}"
  )
  expect players.exported().lines().filter(line => not line.is_empty())[..3] == [
    "Goblins **21 (success)** **18 (success)** **11 (failure)** *(rolls 1, 2, 3)*",
    "攻击<strong>16 (success)</strong>然后 *(roll 4)*",
    "**Odile**<strong>Bram</strong> *(rolls 5, 6)*",
  ]
}

test "a sentence that's retyped across a space or a line break keeps its dice in order" {
  sentence = "Arrows hit for d100 and d100 and d100."
  (blank, keys) = each(
    (" ", "{left.repeat(8)}{backspace.repeat(30)}{right}{sentence} "),
    ("\r", "{up}{home}{delete.repeat(30)}{left}\r{sentence}"),
  )
  var players = Players.new()
  load_dice([99, 96, 58])
  _ = players.press("Ambush!{blank}{sentence.replace("d100", "d100\t")}{blank}We run.")
  first = players.story()
  _ = players.press("{keys}\t\t\t")
  expect players.story() == first and players.list().size == 3
}
