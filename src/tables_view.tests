// The tables page, and tables.txt behind it.
import io
import system { FakeDisk }
import ./keys { pasted, tables_key, up }
import ./players { Players }

with Fs, Disk, FileInfo, FileControl = FakeDisk.new()

test "a table can be written in the middle of a sentence, and is saved" {
  var players = Players.new()
  expect players.press("We eat @meal").contains("There's no table called meal.")
  expect players.press("{tables_key}# meal").contains("The table meal has no lines yet.")
  expect players.press("{tables_key}\t").contains("The table meal has no lines yet.")
  expect players.press("{tables_key}\reel pie{tables_key}\t").contains("We eat eel pie")
  _ = players.pause()
  expect io.read_text("tale/tables.txt").ends_with("\n# meal\neel pie")
}

test "a table with tabs can be pasted on the tables page" {
  var players = Players.new()
  screen = players.press(tables_key + pasted("# t (d%)\r01–99\tlead\r00\tgold"))
  expect screen.contains("This line: 1/100 = 1%")
}

test "the tables page shows the chance of the cursor's line, in any table but a deck" {
  (rows_up, shown) = each(
    (0, " This line: 1/2 = 50%   @reaction"),
    (2, " @reaction"),
    (8, " @reaction"),
    (11, " This line: impossible"),
    (19, " This line: 49/100 = 49%"),
  )
  var players = Players.with_dice_tables()
  screen = players.press(tables_key + up.repeat(rows_up))
  expect screen.lines()[22].starts_with(shown)
}

test "the longest chance is shown whole on the tables page" {
  var players = Players.new()
  players.use_tables("# t (16d100kh15)\n15 rare\n16+ common")
  screen = players.press(tables_key)
  expect screen.contains("{"9".repeat(32)}/1{"0".repeat(32)}") and screen.contains("99.9%")
}

test "tables that are edited outside are taken up, and not rewritten" {
  var players = Players.new()
  _ = players.press("@meal")
  io.save("tale/tables.txt", "# meal\r\nturnips\r\n")
  expect players.pause().contains("certain  turnips")
  _ = players.pause()
  expect io.read_text("tale/tables.txt") == "# meal\r\nturnips\r\n"

  io.save("tale/tables.txt", [0xff])
  expect players.pause().contains("Can't read the tables")
}

test "tables that can't be read are neither rolled as they were nor saved over" {
  var players = Players.new()
  latin_1 = concat(["# weather\nbrume ", [0xe9], "paisse"])
  io.save("tale/tables.txt", latin_1)
  _ = players.pause()
  _ = players.press("{tables_key}x{tables_key}")
  _ = players.pause()
  expect io.read("tale/tables.txt") == latin_1
  expect players.press("@weather\t").contains("until tables.txt can be read")
  expect players.story() == "@weather"

  players.use_tables("# weather\nbrume épaisse")
  _ = players.press("\t")
  expect players.story() == "brume épaisse"
}

test "an outside edit is kept after the page has saved a file with doubled carriage returns" {
  var players = Players.new()
  players.use_tables("# meal\r\r\neels\r\r\n")
  _ = players.press("{tables_key}pie")
  _ = players.pause()
  players.use_tables("# meal\nturnips")
  expect io.read_text("tale/tables.txt") == "# meal\nturnips"
}
