import system { FakeDisk }
import ./keys { undo }
import ./players { Players, load_dice, panel_of }

with Fs, Disk, FileInfo, FileControl = FakeDisk.new()

test "the hints have a bonus on a dice table, which a new journal can roll" {
  var players = Players.new()
  hints = panel_of(players.press(""))
  expect hints.contains("@reaction+1 ") and hints.ends_with("and set it with =.")
  load_dice([6, 5])
  _ = players.press("@reaction+1\t")
  expect players.story() == "friendly"
}

test "typing dice shows their odds" {
  var players = Players.new()
  screen = players.press("2d6")
  expect screen.contains("total  2  3  4  5  6  7  8  9 10 11 12")
  expect screen.contains("ways   1  2  3  4  5  6  5  4  3  2  1")
  expect screen.contains("2d6: 2 to 12, in 36 ways")
  expect screen.contains("Likeliest is 7: 1/6 ≈ 16.7%")
  expect players.press("+1>=10").contains("10 or more: 5/18 ≈ 27.8%")
  expect players.press(" d%").contains("Each total: 1/100 = 1%")
  expect players.press(" 3d6").contains("Each of the 2 likeliest totals: 1/8 = 12.5%")
  expect players.press("00").contains("A die has from 2 to 100 sides.")
}

test "each kind of target is named beside its own chance" {
  (typed, shown) = each(
    ("d8>=3", "3 or more: 3/4 = 75%"),
    ("d8<=3", "3 or less: 3/8 = 37.5%"),
    ("d8>3", "More than 3: 5/8 = 62.5%"),
    ("d8<3", "Less than 3: 1/4 = 25%"),
    ("d8=3", "Exactly 3: 1/8 = 12.5%"),
  )
  var players = Players.new()
  expect players.press(typed).contains(shown)
}

test "a roll that's waiting is shown in place of odds" {
  var players = Players.new()
  screen = players.press("2d6\t{undo}")
  expect screen.contains("Tab brings back roll 1") and not screen.contains("%")
  expect players.press("+1").contains("Tab brings back the dice of roll 1")
}

test "a table shows each line's chance, and a deck only those that are left" {
  var players = Players.new()
  expect players.press("@weather").contains("3/7 ≈ 42.9%  a thin drizzle")
  load_dice([1])
  screen = players.press(" @stranger\t @stranger")
  expect screen.contains("5 of 6 left") and screen.contains("1/5 = 20%  @name, a knight")
  expect not screen.contains("@name, a tinker")
  expect players.press("\t @stranger".repeat(5)).contains("the deck is empty")
}

test "a reworded line is a new card, and a renamed deck is full" {
  var players = Players.new()
  players.use_tables("# card (deck)\nsun\nmoon")
  load_dice([1])
  expect players.press("@card\t @card").contains("1 of 2 left")
  players.use_tables("# card (deck)\nSun\nmoon")
  expect players.press("").contains("2 of 2 left")
  players.use_tables("# cards (deck)\nsun\nmoon")
  expect players.press("s").contains("2 of 2 left")
}
