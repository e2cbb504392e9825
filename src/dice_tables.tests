// Rolling on a dice table from the story, correcting that roll, and changing the table while it
// waits.
import system { FakeDisk }
import ./keys { aside_key, backspace, down, end, left, right, rolls_key, undo, up }
import ./players { Players, dice_tables, load_dice, mood_tables, panel_of, shows_row }

with Fs, Disk, FileInfo, FileControl = FakeDisk.new()

test "a dice table shows the range and the chance of each line that can come up" {
  (typed, shown) = each(
    (
      "@reaction",
      "1/36 ≈ 2.8% 2 attacks / 1/4 = 25% 3-5 hostile / 4/9 ≈ 44.4% 6-8 wary / 1/4 = 25% 9-11 curious / 1/36 ≈ 2.8% 12 friendly",
    ),
    (
      "@reaction+2",
      "1/12 ≈ 8.3% 3-5 hostile / 1/3 ≈ 33.3% 6-8 wary / 5/12 ≈ 41.7% 9-11 curious / 1/6 ≈ 16.7% 12 friendly",
    ),
    (
      "@reaction(3d6kh2)",
      "1/216 ≈ 0.5% 2 attacks / 11/108 ≈ 10.2% 3-5 hostile / 10/27 ≈ 37% 6-8 wary / 97/216 ≈ 44.9% 9-11 curious / 2/27 ≈ 7.4% 12 friendly",
    ),
    ("@hoard", "1/2 = 50% 1-50 copper / 49/100 = 49% 51-99 silver / 1/100 = 1% 100 gold"),
    ("@move+1", "5/18 ≈ 27.8% 6- a miss / 4/9 ≈ 44.4% 7-9 a cost / 5/18 ≈ 27.8% 10+ a hit"),
  )
  var players = Players.with_dice_tables()
  expect panel_of(players.press(typed)) == shown
}

test "a dice table writes its line without the range, and lists the faces, bonus and total" {
  var players = Players.with_dice_tables()
  load_dice([3, 4, 6, 6])
  _ = players.press("The ogre is @reaction+10\t\rThe troll @reaction-10\t")
  expect players.story() == "The ogre is friendly\nThe troll attacks"
  working = "reaction (2d6+10: [3 4] + 10 = 17): friendly"
  expect players.list()[0] == "1. @reaction+10 → **friendly** — {working}"
  expect players.press(rolls_key).contains(working)
}

test "the list has the faces of a dice table that another table called" {
  var players = Players.with_dice_tables()
  load_dice([1, 2, 5])
  expect players.press("@meeting\t{rolls_key}").contains("[2 5]")
  expect players.story() == "an ogre who is friendly"
  expect players.list()[0].contains("[2 5] + 10 = 17")
}

test "a bonus after another table is ordinary text" {
  var players = Players.with_dice_tables()
  expect panel_of(players.press("@pack+1")) == "1/2 = 50% 2 wolves / 1/2 = 50% 3-5 rats"
  load_dice([2])
  _ = players.press("\t")
  expect players.story() == "3-5 rats+1"
}

test "dice that a table can't have are refused, and Tab rolls nothing" {
  (typed, reason) = each(
    ("@reaction(2d6>=7)", "can't have a target"),
    ("@reaction(2d1)", "from 2 to 100 sides"),
    ("@reaction(2d6", "in parentheses with no spaces"),
    ("@reaction+10000", "from -9999 to 9999"),
  )
  var players = Players.with_dice_tables()
  expect players.press("{typed}\t").contains(reason)
  expect players.story() == typed and Random.below.calls.is_empty()
}

test "while a dice table has a mistake, no table can be rolled" {
  typed = each("@reaction+1", "@pack")
  var players = Players.new()
  players.use_tables("{dice_tables}\n# t (d6)\n1-5 a")
  expect players.press("{typed}\t").contains("Line 30 of the tables: The total 6 is missing.")
  expect players.story() == typed
}

test "another bonus keeps the die, and a line that the roll has had keeps its phrase" {
  var players = Players.with_dice_tables()
  load_dice([3, 4, 5, 2])
  _ = players.press("Mira finds @find\t")
  expect panel_of(players.press("{backspace}@find+1"))
    == "Tab keeps d4 [3] from roll 1, and throws nothing. / certain 1-10 a purse [+\{2d6} coins]"
  expect players.press("\t").contains("Mira finds a purse [+9 coins]")
  for bonus in [10, 12] {
    _ = players.press("{backspace}@find+{bonus}\t")
    expect players.story() == "Mira finds the moon card" and players.state.counters.is_empty()
    expect players.state.journal.decks.remaining("card", ["sun", "moon"]) == [0]
  }

  // It isn't given time to save, as in a kill.
  var later = Players.new()
  expect shows_row(later.press("{backspace}@find+2\t"), "│ coins 9 │")
  expect later.story() == "Mira finds a purse [+9 coins]" and Random.below.calls.size == 4
  expect later.press(" @card").contains("1 of 2 left")
  list = later.list()
  expect list.size == 5 and list.all(line => line.contains(": [3]"))
  expect list[1..].all(line => line.contains("with the dice of roll 1"))
}

test "going back to an earlier bonus shows and brings back that line of the list" {
  var players = Players.with_dice_tables()
  load_dice([3, 4])
  screen = players.press("@reaction\t{undo}+10\t{backspace}@reaction+0")
  expect screen.contains("Tab brings back roll 1") and screen.contains("@reaction → wary")
  _ = players.press("\t")
  expect players.story() == "wary" and players.list().size == 2
}

test "other dice correct a table roll, with odds that allow for those that stay" {
  (first, second) = (each(1..7), each(2, 5))
  var players = Players.with_dice_tables()
  load_dice([first, second])
  odds = if first <= 3 { "1/2 = 50% 1-3 grim / 1/2 = 50% 4-6 glad" } else { "certain 4-6 glad" }
  expect panel_of(players.press("Osk is @mood\t{backspace}@mood(2d6kh1)"))
    == "Tab keeps d6 [{first}] from roll 1, and throws d6. / {odds}"
  _ = players.press("\t")
  expect players.story() == if max(first, second) <= 3 { "Osk is grim" } else { "Osk is glad" }
  expect players.list()[1].ends_with("correcting roll 1") and Random.below.calls.size == 2
}

test "after other words, other dice for a table are a new roll" {
  var players = Players.with_dice_tables()
  expect panel_of(players.press("Osk is @mood\t{backspace}\rPell is @mood(2d6kh1)"))
    == "1/4 = 25% 1-3 grim / 3/4 = 75% 4-6 glad"
}

test "a correction on a dice table keeps its dice from the other side of a space" {
  var players = Players.new()
  load_dice([2, 3, 1])
  _ = players.press("The ogre is @reaction\t today.{left.repeat(7)}{backspace}{backspace}{right}")
  _ = players.press("@reaction(3d6kh2) \t")
  expect players.list()[1].ends_with("[2 3 (1)] = 5): hostile, correcting roll 1")
}

test "a sentence of table rolls can be retyped with corrections, and then rolled" {
  var players = Players.with_dice_tables()
  load_dice([1, 5, 2, 6])
  _ = players.press("Osk @mood+1\t, Pell @mood\t, Bram @mood\t{backspace.repeat(21)}")
  _ = players.press("Osk @mood+2, Pell @mood(d6-1), Bram @mood(2d6kh1)")

  // From inside it, the last is rolled first, and its words count from the end of the one before.
  if each(false, true) { _ = players.press(left) }
  _ = players.press("\t\t\t")
  expect players.story() == "Osk grim, Pell glad, Bram glad" and Random.below.calls.size == 4
}

test "a table roll comes back as it fell, and another bonus looks in the table as it is now" {
  var players = Players.with_dice_tables()
  load_dice([3, 4])
  _ = players.press("The ogre is @reaction+10\t{backspace}")
  players.use_tables(dice_tables.replace("12 friendly", "12 smitten"))
  _ = players.press("@reaction+10\t")
  expect players.story() == "The ogre is friendly" and players.list().size == 1
  _ = players.press("{backspace}@reaction+11\t")
  expect players.story() == "The ogre is smitten" and players.list()[1].contains("[3 4] + 11 = 18")
}

test "written the same way, a table roll comes back whatever has become of its table" {
  typed = each("@mood", "@mood+1", "@mood(d6-1)")
  var players = Players.with_dice_tables()
  load_dice([5])
  _ = players.press("Osk is {typed}\t{backspace}")
  players.use_tables(
    each("", "a mistake", "# mood\nsour", "# mood (d8+9999)\n1+ sour", "# mood (2d6)\n1+ sour")
  )
  _ = players.press("{typed}\t")
  expect players.story() == "Osk is glad" and Random.below.calls.size == 1
  expect players.list().size == 1
}

test "another bonus needs the dice table, and takes its heading as it is now" {
  (source, shown, story) = each(
    ("", "There are no tables yet.", "@mood+1"),
    ("a mistake", "Line 1 of the tables", "@mood+1"),
    ("# moods (d6)\n1+ sour", "Tab finishes the name.", "@moods+1"),
    ("# mood (d6+9999)\n1+ sour", "from -9999 to 9999", "@mood+1"),
    ("# mood\nsour", "certain sour", "sour+1"),
    ("# mood (2d6)\n1+ sour", "Tab keeps d6 [5] from roll 1, and throws d6.", "sour"),
  )
  var players = Players.with_dice_tables()
  load_dice([5])
  _ = players.press("Osk is @mood\t{backspace}")
  players.use_tables(source)
  expect panel_of(players.press("@mood+1")).contains(shown)
  _ = players.press("\t")
  expect players.story() == "Osk is {story}"
}

test "a bonus on a heading with another kind of die is a new roll, and the old one goes on waiting" {
  var players = Players.new()
  players.use_tables("# mood (2d6)\n1+ grim")
  _ = players.press("Osk is @mood\t{backspace}")
  players.use_tables("# mood (d20)\n1+ glad")
  _ = players.press("@mood+1\t")
  expect players.story() == "Osk is glad" and players.state.journal.origin(1) == 1
  expect players.list()[0].contains("deleted")
  _ = players.press("\rPell is @mood\t")
  expect players.story() == "Osk is glad\nPell is grim" and players.list().size == 2
}

test "a mistake in the tables doesn't hand a new bonus somebody else's roll" {
  var players = Players.with_dice_tables()
  _ = players.press("Pell is @mood+1\t\rOsk is @mood\t{backspace}{up}{end}{backspace}{down}")
  players.use_tables("a mistake")
  _ = players.press("@mood+1\t")
  expect players.story() == "Pell is \nOsk is @mood+1"
}

test "giving a table dice is no second try at a roll from before" {
  var players = Players.with_dice_tables()
  load_dice([1, 6])
  _ = players.press("We meet @pack+1\t")
  players.use_tables("# pack (d6)\n1-3 wolves\n4-6 rats")
  _ = players.press("\rThen @pack+1\t{backspace}{up}{end}{backspace.repeat(3)}@pack+1\t")
  expect players.story() == "We meet 2 wolves+1\nThen " and Random.below.calls.size == 2
}

const mood_keys: List<Text> = [
  " Osk @mood",
  " Pell @mood",
  "@mood",
  "+1",
  "(2d6kh1)",
  "\t",
  "\t{backspace}",
  "\t{undo}",
  backspace,
  left,
  aside_key,
]

type MoodStep = press(u8) | retype(u8) | swap_tables(u8)
type MoodSteps = List<MoodStep> where it.size <= 40

test "however a table changes between keys, Tab does what the panel says" (steps: MoodSteps) {
  var players = Players.new((30, 12))
  players.use_tables(mood_tables[0])
  for step in steps {
    match step {
      :press(choice) => _ = players.press(mood_keys[choice % mood_keys.size])
      :retype(choice) => _ = players.press("\t{backspace}@mood+{choice % 3}")
      :swap_tables(choice) => players.use_tables(mood_tables[choice % mood_tables.size])
    }

    shown = players.state.preview else continue
    (known, thrown) = (players.state.table_file.tables, Random.below.calls.size)
    var draft = copy players.state.journal
    id = draft.roll(shown.request() else continue, known)
    match shown.prospect {
      :bring_back(:dice(_), _) => {}
      :bring_back(_, listed) => expect id == listed and Random.below.calls.size == thrown
      :look_up_again(_, correction, _) => expect draft.rolls[id].same_dice_as == correction.roll
      :look_up(_, _) => expect draft.origin(id) == players.state.journal.rolls.size
      :draw(name) => expect known.dice_of(name) is none
      else => {}
    }
  }
}
