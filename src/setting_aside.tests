// Ctrl-K, and where a roll that's set aside comes back.
import system { FakeDisk }
import ./keys {
  again_key, aside_key, backspace, delete_word, end, left, redo, rolls_key, story_start, undo, up,
}
import ./players { Players, bottom_line, load_dice, panel_of }
import ./preview
import ./typing { Hero, Kind, origins, press, reopen }

with Fs, Disk, FileInfo, FileControl = FakeDisk.new()

test "the next player can set a deleted die aside, and it waits for its own words" {
  var players = Players.new()
  load_dice([14, 5, 9])
  offer = players.press("Mira attacks d20+3\t{backspace}\rBram sneaks d20+1>=12")
  expect players.press(aside_key).contains("12 or more: 1/2 = 50%")
  expect offer.contains("the dice of roll 1") and offer.contains("Ctrl-K")
  expect players.story() == "Mira attacks \nBram sneaks d20+1>=12" and Random.below.calls.size == 1
  expect players.press("\t").contains("Bram sneaks 6 (failure)")
  note = "deleted and set aside, after “Mira attacks”"
  expect players.list()[0] == "1. d20+3 → **17** — [14] + 3 — *{note}*"
  expect players.press(rolls_key).contains(note)

  var later = Players.new()
  expect later.press("\rPell climbs d20\t").contains("Pell climbs 9 ")
  expect later.press("{up}{up}{end}d20+3\t").contains("Mira attacks 17 ")
  expect later.list()[0] == "1. d20+3 → **17** — [14] + 3"
}

test "Ctrl-K goes on to the next roll that waits, and then to the odds" {
  var players = Players.new()
  expect players.press("Mira d6\t Pell d6\t{backspace.repeat(13)}Bram d6").contains("back roll 1")
  expect players.press(aside_key).contains("Tab brings back roll 2")
  expect players.press(aside_key).contains("Each total: 1/6")
}

test "with no deleted roll on offer, Ctrl-K changes nothing" {
  var players = Players.new()
  _ = players.press("Mira d6\t{backspace}" + each("", "d8", "d1", "@name", "@na"))
  before = players.state.journal.to_json()
  expect players.press(aside_key).contains("there's nothing to set aside")
  expect players.state.journal.to_json() == before
}

test "a long result leaves room to name Ctrl-K" {
  var players = Players.new()
  players.use_tables("# saga\n{"and so on ".repeat(60)}")
  screen = players.press("Mira @saga\t{backspace}\rBram @saga")
  expect screen.contains("@saga → and so on") and screen.contains("Ctrl-K")
}

test "a card that's set aside stays dealt" {
  var players = Players.new()
  players.use_tables("# card (deck)\nsun\nmoon")
  load_dice([1, 1])
  expect players.press("Mira draws @card\t{backspace}\rBram draws @card").contains("Ctrl-K")
  expect players.press(aside_key).contains("1 of 2 left")
  _ = players.press("\t{up}{end}@card\t")
  expect players.story() == "Mira draws sun\nBram draws moon"
}

test "undo leaves a roll set aside, until it undoes the deletion" {
  var players = Players.new()
  load_dice([14])
  _ = players.press("Mira attacks d20\t{backspace}\rBram sneaks d20{aside_key}{undo.repeat(4)}")
  expect players.story() == "Mira attacks " and players.list()[0].contains("set aside")
  _ = players.press(undo)
  expect players.story() == "Mira attacks 14" and players.list() == ["1. d20 → **14** — [14]"]
  expect players.press(redo.repeat(5)).contains("Tab brings back roll 1")
}

test "setting aside is saved at once, or doesn't happen" {
  var players = Players.new()
  _ = players.press("Mira d20\t{backspace}\rBram d20")
  Fs.free_bytes = 0
  screen = players.press(aside_key)
  expect screen.contains("Nothing was set aside") and screen.contains("Tab brings back roll 1")

  Fs.free_bytes = 1_000_000
  _ = players.press(aside_key)
  var later = Players.new()
  expect later.press("").contains("Each total: 1/20 = 5%")
}

test "a roll is set aside with its corrections, and can still be corrected" {
  var players = Players.new()
  load_dice([14, 2, 5, 3, 6])
  expect players.press("Mira d20\t{undo}+d4\t{backspace}\rBram d20").contains("Ctrl-K")
  expect players.press("{aside_key}+d4\t").contains("Bram 8 ")
  expect players.list().map(line => line.contains("set aside")) == [true, true, false]
  expect players.press("{up}{end}d20+d4+d6{aside_key}").contains("can't be set aside")
  expect players.press("\t").contains("Mira 22 ")
  expect not players.list().any(line => line.contains("set aside"))
}

test "a deleted table roll waits for its own table, and can be set aside" {
  var players = Players.with_dice_tables()
  load_dice([3, 4, 1, 2, 6, 5])
  expect players.press("The ogre is @reaction\t{backspace}\rDamage 2d6\t").contains("Damage 3 ")
  expect panel_of(players.press("\rThe guard is @reaction+1"))
    == [
      "Tab keeps 2d6 [3 4] from roll 1, and throws nothing.",
      "certain 6-8 wary",
      "If it isn't yours, Ctrl-K sets it aside.",
    ].join(" / ")
  expect panel_of(players.press("{aside_key}\t{up}{up}{end}@reaction"))
    == "Tab brings back roll 1, which was deleted: / @reaction → wary / Its dice stay, 2d6: [3 4] = 7"
  _ = players.press("\t")
  expect players.story() == "The ogre is wary\nDamage 3\nThe guard is friendly"
  expect players.list().size == 3
}

test "a roll can't be set aside after its own words" {
  words = each("Mira attacks ", "")
  var players = Players.new()
  load_dice([14])
  expect not players.press("{words}d20\t{undo}").contains("Ctrl-K")
  expect players.press(aside_key)
    .contains("Roll 1 can't be set aside, because it came after these same words.")
  _ = players.press("\t")
  expect players.story() == "{words}14" and players.list() == ["1. d20 → **14** — [14]"]
}

test "a roll can't be set aside in its own place, in whatever order its sentence was rolled" {
  keys = each(
    "Mira hits d20 for d100\t{undo}",
    "Mira hits d20 for d100\t\t{undo}{undo}",
    "Mira hits d20 for d100\t{backspace}\td100",
    "Mira hits d20 for d100\t\t{backspace}\rTrap d100\t{backspace}{up}{end}d100",
    "Mira hits d20\t. for d100\t{left.repeat(6)}{backspace}{end}{backspace}d100",
  )
  var players = Players.new()
  expect players.press(keys + aside_key).contains("can't be set aside")
}

test "a roll that someone else took is still there for its first words" {
  first_words = each("Mira ", "")
  var players = Players.new()
  load_dice([14])
  _ = players.press("{first_words}d20\t{backspace}\rBram d20{each("", "+1")}\t{backspace}")
  _ = players.press("\rPell d20{aside_key}\r{first_words}d20{aside_key}\t")
  expect players.story().ends_with("\n{first_words}14") and Random.below.calls.size == 1
}

test "damage that's set aside follows only its own hit, corrected or not" {
  var players = Players.new()
  load_dice([8, 37, 50, 6, 6])
  _ = players.press("Mira hits d20\t for d100\t{backspace}\rThe trap does d100{aside_key}\t")
  _ = players.press(each("\rBram hits d20\t for d100\t", "\rBram hits d20 for d100\t\t"))
  expect players.story().ends_with("Bram hits 6 for 6")
  players.reopen()
  _ = players.press("{story_start}{end}{left.repeat(5)}{backspace}d20+1{each("\t", "")}{end}d100")
  expect players.press(aside_key).contains("Roll 2 can't be set aside")
  _ = players.press("\t\t")
  expect players.story().starts_with("Mira hits 9 for 37\n")
}

test "a roll that's set aside doesn't turn up in another row of results" {
  var players = Players.new()
  _ = players.press("Goblins attack d20\t, {again_key}, {again_key}{backspace}")
  screen = players.press("\rPell hides d20{aside_key}\t\rWolves bite d20\t, {again_key}")
  expect bottom_line(screen).starts_with("Roll 6:") and players.list()[2].contains("set aside")
}

test "a roll that followed one rolled name can be set aside after another" {
  var players = Players.new()
  _ = players.press(each("@name\t attacks d100\t", "@name attacks d100\t\t") + backspace)
  screen = players.press("\r@name{each("\t", "")} attacks d100")
  expect screen.contains("Tab brings back roll") and screen.contains("Ctrl-K")
  expect players.press(aside_key).contains("is set aside")
  _ = players.press("\t\t")
  expect players.list().size == 4
}

test "a roll that other dice would correct after another result can be set aside there" {
  var players = Players.new()
  screen = players.press("Mira hits d20\t for d6\t{backspace}\rBram hits d20\t for 2d6")
  expect screen.contains("from roll 2, and throws d6") and screen.contains("Ctrl-K")
  expect players.press(aside_key).contains("Likeliest is 7: 1/6")
}

test "a roll that followed no result doesn't follow a table that's yet to be rolled" {
  name = each("name", "名字")
  var players = Players.new()
  players.use_tables("# {name}\nBram")
  _ = players.press("Mira attacks d100\t{backspace}\rThe trap does d100{aside_key}\t\r")
  expect players.press("@{name} attacks d100").contains("Each total: 1/100")
}

test "a table that has changed is taken as it is now, where its set-aside roll doesn't come back" {
  (typed, was, now, shown, story) = each(
    ("@mood+1", "(d6)\n1+ grim", "\nsour", "certain sour", "sour+1"),
    ("@mood(d6)", "(d6)\n1+ grim", "\nsour", "certain sour", "sour(d6)"),
    ("@mood+1", "(d6)\n1+ grim", "(d6+9999)\n1+ sour", "from -9999 to 9999", "@mood+1"),
    ("@mood+1", "\ngrim", "(d6)\n1 sour\n2+ glad", "certain 2+ glad", "glad"),
  )
  var players = Players.new()
  players.use_tables("# mood {was}")
  _ = players.press("Mira d20\t is {typed}\t{delete_word.repeat(6)}\rPell {typed}{aside_key}")
  players.use_tables("# mood {now}")
  expect panel_of(players.press("\rBram d8 is {typed}")).contains(shown)
  _ = players.press("\t")
  expect players.story().ends_with("Bram d8 is {story}") and players.list()[1].contains("set aside")
}

test "where a set-aside roll doesn't come back, its lost table doesn't correct another roll" {
  (after, shown) = each(("", "certain sour"), (" and @mood+1", "Tab brings back roll 3"))
  var players = Players.new()
  players.use_tables("# mood (d6)\n1+ grim")
  _ = players.press("Mira d20\t is @mood\t and @mood+1\t{delete_word.repeat(6)}")
  _ = players.press("\rPell @mood{aside_key}")
  players.use_tables("# mood\nsour")
  expect panel_of(players.press("\rBram d8 is @mood{after}")).contains(shown)
}

test "a result in an earlier sentence doesn't keep a roll from its words" {
  var players = Players.new()
  players.use_tables("# omen\nA crow calls.")
  _ = players.press("Mira attacks d100\t{backspace}\rThe trap does d100{aside_key}\t\r")
  before = each("Bram d6\t.", "Bram d6!", "Bram d6\t now?", "@omen\t", "Bram d6\t\r")
  expect players.press("{before} Mira attacks d100").contains("Tab brings back roll 1")
}

table Ask | typed: Str {
  die     | "d100"
  bonus   | "d100+1"
  card    | "@name"
}

data Turn { hero: Hero, ask: Ask, is_deleted: Bool, is_at_top: Bool, reopens: Bool }
type Turns = List<Turn> where it.size <= 16

// The face or the card of the roll that's just in front of the cursor.
fn Players.just_rolled(self) -> Text {
  tale = @state.journal
  [_, :roll(id), _] = tale.editor.story.pieces(tale.editor.cursor - 1, tale.editor.cursor)
    else panic("nothing was rolled")
  if tale.rolls[id].outcome is :throw(throw) { "{throw.faces}" } else { tale.rolls[id].result() }
}

test "players who refuse all that they can get their own deleted rolls, and nobody else's" (
  turns: Turns,
) {
  var players = Players.new(), owed = Map<(Hero, Bool), Text>()
  for turn in turns {
    _ = players.press(if turn.is_at_top { "{story_start}\r{up}" } else { "\r" })
    _ = players.press("{turn.hero.name} tries {turn.ask.typed}{aside_key.repeat(Hero.all.size)}")
    thrown = Random.below.calls.size
    _ = players.press("\t")

    owner = (turn.hero, turn.ask == :card)
    if owed.swap_remove(owner) is some(own) {
      expect players.just_rolled() == own and Random.below.calls.size == thrown
    } else {
      expect Random.below.calls.size == thrown + 1
    }

    if turn.is_deleted {
      owed[owner] = players.just_rolled()
      _ = players.press(backspace)
    }

    if turn.reopens { players.reopen() }
  }
}

type Rolling = after_each | at_the_end | from_inside
type Loss = nothing | damage | both | both_set_aside
data Attack { hero: Hero, kind: Kind, rolling: Rolling, loss: Loss, reopens: Bool }
type Attacks = List<Attack> where it.size <= 9

// Sets aside every roll that waits for these dice.
fn set_all_aside(edit tale: Journal, dice_text: Str) {
  _ = press(edit tale, "\nnobody {dice_text}")
  while preview.at_cursor(tale, Tables.empty(), none, none)?.request() is some(request)
      and tale.waiting_roll(request) is not none {
    _ = tale.set_roll_aside(request)
  }
}

test "a roll that's set aside follows the result that it followed before, and no other" (
  attacks: Attacks,
  is_a_row: Bool,
) {
  var tale = Journal.new(), owed = Map<Int, Int>()
  for Attack { hero, kind, rolling, loss, reopens } in attacks {
    (count, link) = (tale.rolls.size, if is_a_row { ", " } else { " for " })
    _ = press(edit tale, "\n{hero.name} hits d{kind.sides}")
    _ = press(edit tale, if rolling == :after_each { "\t{link}d100" } else { "{link}d100" })
    if rolling == :from_inside { tale.write(:move(:left)) }
    _ = press(edit tale, if rolling == :after_each { "\t" } else { "\t\t" })

    [.., hit, damage] = origins(tale, tale.rolls.size) else panic("both were rolled")
    if owed.swap_remove(hit) is some(own) { expect damage == own } else { expect damage >= count }
    if loss != :nothing {
      owed[hit] = damage
      _ = press(edit tale, "<".repeat(if loss == :damage { 1 } else { link.size + 2 }))
      set_all_aside(edit tale, "d100")
    }

    if loss == :both_set_aside { set_all_aside(edit tale, "d{kind.sides}") }
    if reopens { reopen(edit tale) }
  }
}
