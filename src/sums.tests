// Which of the numbers and signs around some dice are rolled with them.
import system { FakeDisk }
import ./players { Players, load_dice, panel_of, shows_row }

with Fs, Disk, FileInfo, FileControl = FakeDisk.new()

test "a bonus in front of the dice counts toward the target" {
  var players = Players.new()
  load_dice([12])
  expect players.press(each("5 + d20 >= 15", "3+2+d20>=15")).contains("15 or more: 11/20 = 55%")
  _ = players.press("\t")
  expect players.story() == "17 (success)"
}

test "a minus in front of a sum is part of it" {
  (face, result) = each((10, "8 (failure)"), (11, "9 (failure)"), (12, "10 (success)"))
  var players = Players.new()
  load_dice([face])
  screen = players.press("Mira lifts it with {each("-2+d20>=10", "-2 + d20 >= 10")}")
  expect screen.contains("10 or more: 9/20 = 45%")
  _ = players.press("\t")
  expect players.story() == "Mira lifts it with {result}"
}

test "a minus in front of a die is part of the sum, but a spaced dash isn't" {
  (typed, shown) = each(
    ("-d4+d20>=10", "17/40 = 42.5%"),
    ("(-d6+10)", "-d6+10: 4 to 9"),
    ("Day 3 - d20>=15", "3/10 = 30%"),
  )
  var players = Players.new()
  expect players.press(typed).contains(shown)
}

test "a marked phrase keeps its own sign" {
  var players = Players.new()
  load_dice([3])
  expect shows_row(players.press("[=20 hp] [-d4+2 hp]\t"), "│ hp 15 │")
}

test "a sum with a comma or a point in a number is refused whole" {
  typed = each("1,000+d100", "d100+1,000", "1.5+d6", "1.5d6", "d10,000", "@reaction+1.5")
  var players = Players.new()
  expect panel_of(players.press("{typed}\t")).contains("no comma or point")
  expect players.story() == typed and players.state.journal.rolls.is_empty()
}

test "a comma between dice, or a full stop, only ends an expression" {
  (keys, story) = each(("d6+1,2d8\t\t", "5,5"), ("It does d6+1. 2 fall\t", "It does 3. 2 fall"))
  var players = Players.new()
  load_dice(if keys.has(',') { [2, 3, 4] } else { [2] })
  _ = players.press(keys)
  expect players.story() == story
}

test "a spaced number is added for a target, a comma can split a number, and a point can part dice" {
  var players = Players.new()
  expect players.press("5 + 2-3+d20>=10").contains("3/4 = 75%")
  expect panel_of(players.press("\r1,5+d6\t")).contains("no comma or point")
  expect players.state.journal.rolls.is_empty()
  _ = players.press("\rd6.2d8\t\t")
  expect players.state.journal.rolls.map(roll => roll.source().text()) == ["2d8", "d6"]
}
