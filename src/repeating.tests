// What Ctrl-D rolls, and what it does to the story. reserving.tests has the rolls that it leaves.
import io
import system { FakeDisk }
import ./keys {
  again_key, aside_key, backspace, delete_word, end, left, redo, rolls_key, story_end, tables_key,
  undo, up, word_left,
}
import ./players { Players, bottom_line, load_dice, mood_tables, shows_row }

with Fs, Disk, FileInfo, FileControl = FakeDisk.new()

test "Ctrl-D rolls the same dice, bonus and target, with a die of its own" {
  var players = Players.new()
  load_dice([17, 9, 10])
  screen = players.press("One goblin d20+5>=15\t" + ", the next {again_key}".repeat(2))
  expect bottom_line(screen) == "Roll 3: d20+5>=15 → 15 (success)   [10] + 5"
  _ = players.press(".")
  expect players.story() == "One goblin 22 (success), the next 14 (failure), the next 15 (success)."
  expect players.list() == [
    "1. d20+5>=15 → **22 (success)** — [17] + 5",
    "2. d20+5>=15 → **14 (failure)** — [9] + 5",
    "3. d20+5>=15 → **15 (success)** — [10] + 5",
  ]
}

test "repeating a correction is a roll of its own" {
  var players = Players.new()
  load_dice([11, 6])
  _ = players.press("Pell climbs d20+3\t{backspace}d20+4\t\rOsk climbs {again_key}")
  expect players.list()[2] == "3. d20+4 → **10** — [6] + 4"
}

test "Ctrl-D goes by the last line of the list, even if an earlier one has come back since" {
  var players = Players.new()
  load_dice([14, 3, 5])
  screen = players.press("Mira d20\t{backspace}\rDamage d6\t\rBram d20\t")
  expect bottom_line(screen).starts_with("Roll 1: d20 → 14")
  expect bottom_line(players.press(" and {again_key}")) == "Roll 3: d6 → 5   [5]"
}

test "a repeated roll counts in a marked phrase" {
  var players = Players.new()
  load_dice([1, 2, 6, 4])
  screen = players.press("Mira finds [+2d6\t coins] and [+{again_key} coins]")
  expect shows_row(screen, "│ coins 13 │") and players.list()[1] == "2. 2d6 → **10** — [6 4]"
}

test "Ctrl-D leaves unrolled dice alone, and is undone and redone in one step" {
  var players = Players.new()
  load_dice([2, 7])
  _ = players.press("Bram hits for d8\t and  then 3d6{left.repeat(9)}{again_key}")
  expect players.story() == "Bram hits for 2 and 7 then 3d6"
  _ = players.press(undo)
  expect players.story() == "Bram hits for 2 and  then 3d6"
  expect players.list()[1] == "2. d8 → **7** — [7] — *deleted, after “Bram hits for 2 and”*"
  _ = players.press(redo)
  expect players.story() == "Bram hits for 2 and 7 then 3d6" and players.list().size == 2
}

test "Ctrl-D doesn't roll the dice that Tab would" {
  (keys, story) =
    each(("", "2 then 3d67!"), (left, "2 then 3d7!6"), (left.repeat(3), "2 then 7!3d6"))
  var players = Players.new()
  load_dice([2, 7])
  _ = players.press("d8\t then 3d6{keys}{again_key}!")
  expect players.story() == story and players.list()[1] == "2. d8 → **7** — [7]"
}

test "a repeated roll that can't be saved is never shown" {
  var players = Players.new()
  load_dice([4])
  _ = players.press("d6\t ")
  Fs.free_bytes = 0
  expect players.press(again_key).contains("Nothing was rolled, because it can't be saved")
  expect players.story() == "4 " and players.state.journal.rolls.size == 1
}

test "Ctrl-D does nothing on the other pages" {
  var players = Players.new()
  screen = players.press("d6\t{each(rolls_key, tables_key)}{up}")
  expect players.press(again_key) == screen and players.state.journal.rolls.size == 1
}

test "Ctrl-D deals a deck's next card, and reshuffles it once it's empty" {
  var players = Players.new()
  players.use_tables("# card (deck)\nsun\nmoon\nstar")
  _ = players.press("@card\t {again_key} {again_key}")
  expect players.story().words().list().sorted() == ["moon", "star", "sun"]
  _ = players.press(" {again_key}")
  expect players.list().map(line => line.contains("reshuffled")) == [false, false, false, true]
}

test "after reopening, Ctrl-D rolls the same bonus on the table as it is now" {
  var players = Players.new()
  load_dice([3, 4, 1, 2])
  _ = players.press("The ogre is @reaction+10\t")
  players.use_tables(io.read_text("tale/tables.txt").replace("12 friendly", "12 smitten"))
  players.reopen()
  _ = players.press(" and the troll is {again_key}")
  expect players.story() == "The ogre is friendly and the troll is smitten"
  expect players.list()[1]
    == "2. @reaction+10 → **smitten** — reaction (2d6+10: [1 2] + 10 = 13): smitten"
}

test "Ctrl-D takes a table's heading as it is now" {
  (typed, source, story, shown) = each(
    ("@mood+1", "# mood (d8)\n1+ sour", "glad sour", "mood (d8+1: [2] + 1 = 3): sour"),
    ("@mood(d6+1)", "# mood (d8)\n1+ sour", "glad sour", "mood (d6+1: [2] + 1 = 3): sour"),
    ("@mood", "# mood\nsour\nsweet", "glad sweet", "Roll 2: @mood → sweet"),
    ("@pack", "# pack (d8)\n1+ bats", "3-5 rats bats", "pack (d8: [2] = 2): bats"),
    ("@mood(d6+1)", "# mood\nsour", "glad ", "its table no longer has dice."),
    ("@mood+1", "# mood (d6+9999)\n1+ sour", "glad ", "from -9999 to 9999."),
    ("@pack", "# pack\n@pack", "3-5 rats ", "the tables keep calling each other."),
  )
  var players = Players.with_dice_tables()
  load_dice([if typed == "@pack" { 2 } else { 5 }])
  _ = players.press("{typed}\t ")
  players.use_tables(source)
  if not story.ends_with(" ") { load_dice([2]) }
  expect bottom_line(players.press(again_key)).ends_with(shown) and players.story() == story
}

test "Ctrl-D says so if the list is empty, or the table is gone" {
  var players = Players.new()
  expect bottom_line(players.press("Hello{again_key}")) == "There's no roll to repeat."
  expect players.story() == "Hello" and players.state.journal.rolls.is_empty()
  _ = players.press(" @weather\t")
  story = players.story()
  players.use_tables(io.read_text("tale/tables.txt").replace("# weather", "# sky"))
  expect bottom_line(players.press(again_key)) == "There's no table called weather."
  expect players.story() == story and players.list().size == 1
}

test "Ctrl-D rolls no table that has lost its dice, or while there's a mistake, but still rolls dice" {
  var players = Players.new()
  samples = io.read_text("tale/tables.txt")
  load_dice([3, 4, 5, 2])
  _ = players.press("@reaction+1\t")
  players.use_tables(samples.replace("# reaction (2d6)", "# reaction"))
  expect bottom_line(players.press(again_key))
    == "Can't roll @reaction+1, because its table no longer has dice."
  players.use_tables("{samples}# t (d6)\n1-5 a")
  expect bottom_line(players.press(again_key)) == "Line 43 of the tables: The total 6 is missing."
  expect players.story() == "wary" and players.list().size == 1
  _ = players.press(" d6\t {again_key}")
  expect players.story() == "wary 5 2" and players.list()[2] == "3. d6 → **2** — [2]"
}

test "undoing or deleting Ctrl-D's result is no way to a different one" {
  typed = each("3d100", "@name", "@loot", "@reaction+1")
  var players = Players.new()
  _ = players.press("Mira gets {typed}\t, Bram gets {again_key}")
  (story, list, thrown) = (players.story(), players.list(), Random.below.calls.size)
  _ = players.press(each(undo, backspace))
  if each(false, true) { players.reopen() }
  _ = players.press(each(again_key, "{typed}\t"))
  expect players.story() == story and players.list() == list and Random.below.calls.size == thrown
}

test "the bottom line says which roll Ctrl-D brought back or corrected" {
  (keys, shown) = each(
    ("{backspace}\rBram sneaks ", "Ctrl-D brought back roll 1: d100 → 53 "),
    ("\rd100+1\t{up}{end}{backspace}", "Ctrl-D corrected roll 1. Roll 3: d100+1 → 54 "),
    ("\r2d100\t{up}{end}{backspace}", "Ctrl-D corrected roll 1. Roll 3: 2d100 → "),
  )
  var players = Players.new()
  load_dice([53])
  expect bottom_line(players.press("Mira attacks d100\t{keys}{again_key}")).starts_with(shown)
}

test "Ctrl-D corrects a deleted roll in its place, even in front of what's been typed there" {
  after = each("", " damage")
  var players = Players.new()
  load_dice([5, 1, 2, 6])
  _ = players.press("Mira deals d6\t\rBram deals 2d6\t{up}{end}{backspace}{after}")
  _ = players.press(left.repeat(after.size) + again_key)
  expect players.story() == "Mira deals 11{after}\nBram deals 3"
  expect players.list()[2] == "3. 2d6 → **11** — [5 6], correcting roll 1"
}

test "Ctrl-D gives a deleted die its own bonus, whatever words that die came after" {
  var players = Players.new()
  load_dice([14, 3])
  _ = players.press("Mira d20\t\rBram d20+5\t{up}{end}{backspace}{story_end}\rPell {again_key}")
  expect players.list()[2] == "3. d20+5 → **19** — [14] + 5, with the dice of roll 1"
}

test "Ctrl-D gets a roll that's set aside only after its own words" {
  var players = Players.new()
  load_dice([14, 3])
  _ = players.press("Mira attacks d20\t{backspace}\rBram sneaks d20{aside_key}")
  _ = players.press("{backspace.repeat(3)}{again_key}\rMira attacks {again_key}")
  expect players.story() == "Mira attacks \nBram sneaks 3\nMira attacks 14"
}

test "wherever the cursor is, Ctrl-D finds the deleted roll that typing its dice would" {
  var players = Players.new((30, 12))
  _ = players.press("Mira {each("d6", "2d6", "d8")}\t\r2d6\t{up}{end}{backspace}")
  _ = players.press(each("", " ", "x y", "\rMira "))
  for cursor in 0..=players.state.journal.editor.story.text.size {
    var tale = copy players.state.journal
    tale.write(:move_to(cursor))
    request = tale.request_to_repeat(players.state.table_file.tables, none)
    found = tale.waiting_roll(request)
    tale.write(:write("2d6"))
    expect found == tale.waiting_roll(Request { ..request, to: cursor + 3 })
  }
}

test "Ctrl-D brings a table roll back as it fell, even if its table has changed its kind" {
  (typed, story) = each(("@mood", "grim"), ("@pack", "2 wolves"))
  var players = Players.with_dice_tables()
  load_dice([1])
  _ = players.press("{typed}\t{backspace}")
  players.use_tables("# mood\nsour\n# pack (d8)\n1+ bats")
  _ = players.press(again_key)
  expect players.story() == story and players.list().size == 1
}

test "Ctrl-D brings back no roll on a table that it can't roll" {
  var players = Players.with_dice_tables()
  _ = players.press("@mood+1\t{backspace}")
  players.use_tables(each("", "a mistake", "# mood\nsour"))
  expect not players.press(again_key).contains("^D again") and players.story() == ""
}

test "Ctrl-D with a bonus neither takes nor ignores a roll from before its table had dice" {
  var players = Players.with_dice_tables()
  load_dice([1, 6, 2])
  _ = players.press("We meet @pack\t")
  players.use_tables("# pack (d6)\n1-3 bats\n4-6 rats")
  screen = players.press("\rThen @pack+1\t{up}{end}{backspace}{again_key}")
  expect players.story() == "We meet \nThen rats" and Random.below.calls.size == 2
  expect bottom_line(screen)
    == "Roll 1 was deleted, and has to come back first. Roll @pack with Tab."
  _ = players.press("@pack\t and {again_key}")
  expect players.story() == "We meet 2 wolves and bats\nThen rats"
}

const again_keys: List<Text> = [
  " Osk d6\t",
  " Pell 2d6+1>7\t",
  " Osk @mood\t",
  " Pell @mood+1\t",
  " @mood(2d6kh1)\t",
  " Osk ",
  "d6",
  "é",
  "\r",
  backspace,
  delete_word,
  undo,
  redo,
  left,
  word_left,
  up,
  end,
  aside_key,
]

type AgainStep = press(u8) | again(is_deleted: Bool) | swap_tables(u8) | reopen
type AgainSteps = List<AgainStep> where it.size <= 40

// A space if two dice results touch at this point of the story.
fn space_at(tale: Journal, at: Size) -> Text {
  touching = tale.editor.story.places.count(place => {
    place.is_present and at - 1 <= place.at <= at and tale.rolls[place.roll].outcome is :throw(_)
  })

  if touching == 2 { " " } else { "" }
}

// Presses Ctrl-D, and checks what it did against what the story and the list were.
fn Players.check_again(edit self) {
  before = copy @state.journal
  (cursor, size) = (before.editor.cursor, before.editor.story.text.size)
  (front, back) = (before.spelled_out(0, cursor), before.spelled_out(cursor, size))
  _ = @press(again_key)
  if not @state.notice.contains("→") {
    expect not @state.notice.is_empty() and @state.journal.to_json() == before.to_json()
    expect before.rolls.last()?.outcome is not some(:throw(_))
    return
  }

  after = copy @state.journal
  [_, :roll(id), _] = after.editor.story.pieces(cursor, cursor + 1) else panic("nothing was rolled")
  expect after.rolls[id].source().text() == before.rolls.last()?.source().text()
  story =
    front + space_at(after, cursor) + after.rolls[id].result() + space_at(after, cursor + 1) + back
  expect @story() == story and after.editor.cursor == cursor + 1

  thrown = Random.below.calls.size
  _ = @press(undo)
  expect @story() == front + space_at(before, cursor) + back
  _ = @press(again_key)
  expect @story() == story
  expect @state.journal.rolls == after.rolls and Random.below.calls.size == thrown
}

test "after any keys, Ctrl-D adds just the last line's roll, and gives it again after an undo" (
  steps: AgainSteps,
) {
  var players = Players.new((30, 12))
  players.use_tables(mood_tables[0])
  for step in steps {
    match step {
      :press(choice) => _ = players.press(again_keys[choice % again_keys.size])
      :again(is_deleted) => {
        players.check_again()
        if is_deleted { _ = players.press(backspace) }
      }
      :swap_tables(choice) => players.use_tables(mood_tables[choice % mood_tables.size])
      :reopen => players.reopen()
    }
  }
}
