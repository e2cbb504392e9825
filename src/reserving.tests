// The deleted rolls that Ctrl-D leaves for earlier expressions.
import system { FakeDisk }
import ./journal { Journal }
import ./keys { again_key, backspace, undo }
import ./players { Players, bottom_line, load_dice }
import ./typing {
  Clause, Clauses, Lead, delete_all, faces, origins, press, roll_the_rest, write_sentence,
}

with Fs, Disk, FileInfo, FileControl = FakeDisk.new()

test "Ctrl-D leaves a deleted roll for the earlier expression that Tab would give it to" {
  var players = Players.new()
  load_dice([53, 88])
  screen = players.press("Mira attacks d100\t{undo} and Bram attacks {again_key}")
  expect bottom_line(screen) == "Roll 2: d100 → 88   [88]"
  _ = players.press("\t")
  expect players.story() == "Mira attacks 53 and Bram attacks 88"
}

test "Ctrl-D leaves a die for an earlier correction" {
  var players = Players.new()
  load_dice([16, 3, 2])
  _ = players.press("One goblin d20+5>=15\t{backspace}d20+d4+5>=15, the next {again_key}\t")
  expect players.story() == "One goblin 23 (success), the next 8 (failure)"
}

test "a roll that Ctrl-D left for an expression is still there after another Ctrl-D, or more dice" {
  var players = Players.new()
  load_dice([53, 88, 7])
  _ = players.press("Mira attacks d100\t{undo}, Bram {again_key}, Pell ")
  if each(false, true) { players.reopen() }
  _ = players.press(each("{again_key}\t", "d100\t\t"))
  expect players.story() == "Mira attacks 53, Bram 88, Pell 7"
}

test "undoing a Ctrl-D that touched an expression doesn't give that the new die" {
  words = each("", "Mira attacks ")
  var players = Players.new()
  load_dice([53, 88])
  _ = players.press("{words}d100\t{undo}{again_key}{undo}\t")
  expect players.story() == "{words}53"
}

test "Ctrl-D leaves every deleted roll where typing its dice would" (
  clauses: Clauses,
  retyped_count: u8,
  rewordings: [Lead?; 5],
  changes_dice: [Bool; 5],
  own_lead: Lead,
) {
  if clauses.is_empty() { return }
  var typed = Journal.new()

  // Tab can go by an earlier total, which Ctrl-D can't foresee if a correction has to throw a die.
  // With these bonuses, no correction happens to give the old total.
  write_sentence(edit typed, clauses.first_items(3).map(clause => Clause { ..clause, bonus: 0 }))
  count = typed.rolls.size
  delete_all(edit typed, :backward)
  for index, clause in clauses.first_items(retyped_count % 4) {
    dice_text = if clause.has_second_die != changes_dice[index] { "d100+d4" } else { "d100" }
    _ = press(
      edit typed,
      "{(rewordings[index] else clause.lead).words}{dice_text}+{9 * clause.bonus}",
    )
  }

  _ = press(edit typed, own_lead.words)
  var repeated = copy typed
  _ = press(edit repeated, "*")
  roll_the_rest(edit repeated)
  _ = press(edit typed, typed.rolls[count - 1].source().text())
  roll_the_rest(edit typed)
  expect origins(repeated, count) == origins(typed, count)
}

test "a retyped sentence keeps its dice in order, wherever Ctrl-D stands in for typing" (
  clauses: Clauses,
  more: Clauses,
  repeats: [Bool; 10],
) {
  var tale = Journal.new()
  for clause in clauses { _ = press(edit tale, "{clause.lead.words}d100\t") }
  before = faces(tale)
  delete_all(edit tale, :backward)
  for index, clause in clauses + more {
    _ = press(edit tale, clause.lead.words)
    _ = press(edit tale, if repeats[index] and not tale.rolls.is_empty() { "*" } else { "d100" })
    if clause.pauses { roll_the_rest(edit tale) }
  }

  roll_the_rest(edit tale)
  expect faces(tale).first_items(before.size) == before
}
