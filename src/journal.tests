import ./dice
import ./editor { Motion }

const cards =
  "# card (deck)\na\nb\nc\nd\n# omen (d6)\n9- nothing\n10+ the @card\n# sign (d6)\n1+ a crow"

fn Journal.text(self) -> Text { @spelled_out(0, @editor.story.text.size) }

// Rolls the expression, which has just been typed.
fn Journal.roll_typed(edit self, typed: Str) -> RollId {
  known = tables.parse(cards)
  source: Source = match typed.first_bytes(5) {
    "@card" => :table("card")
    "@omen" | "@sign" => :dice_table(Call.new(typed[1..5], modifiers.parse(typed[5..]), known))
    else => :dice(dice.parse(typed))
  }

  @roll(Request { source, from: @editor.cursor - typed.size, to: @editor.cursor }, known)
}

fn Journal.type_and_roll(edit self, typed: Str) -> RollId {
  @write(:write(" {typed}"))
  @roll_typed(typed)
}

test "rolling again after an undo brings back the same roll" {
  typed = each("3d100", "@card", "@omen+10", "@omen(3d100)")
  var journal = Journal.new()
  _ = journal.type_and_roll(typed)
  rolled = journal.text()
  journal.write(:undo)
  expect journal.text() == " {typed}" and journal.rolls.size == 1
  expect journal.roll_typed(typed) == 0
  expect journal.text() == rolled and journal.rolls.size == 1

  // Now that it's back in the story, the next one is new.
  expect journal.type_and_roll(typed) == 1
}

test "a sentence that's deleted and retyped gets each result back in its place" {
  var journal = Journal.new()
  for _ in 0..3 { _ = journal.type_and_roll("d100") }
  is_forward = each(false, true)
  if is_forward { journal.write(:move(:story_start)) }
  while journal.text() != "" {
    journal.write(:delete(if is_forward { :right } else { :left }))
  }

  expect List.filled_by(3, _ => journal.type_and_roll("1D%")) == [0, 1, 2]
}

test "a roll that was deleted elsewhere doesn't take the place of the one being retyped" {
  var journal = Journal.new()
  for _ in 0..2 { _ = journal.type_and_roll("d100") }
  for command in [Command.move_to(2), :delete(:left), :move(:story_end), :delete(:left)] {
    journal.write(command)
  }

  expect journal.type_and_roll("d100") == 1
}

test "correcting a bonus keeps the die, and lists both readings" {
  var journal = Journal.new()
  journal.write(:write("Mira swings:"))
  Random.below.answer_next(10)
  _ = journal.type_and_roll("d20+3")
  journal.write(:delete(:left))
  _ = journal.type_and_roll("d20+4>=15")
  expect journal.rolls.map(roll => roll.result()) == ["14", "15 (success)"]
  expect journal.rolls[1].working(journal.rolls) == "[11] + 4, with the dice of roll 1"
  expect journal.rolls[0].lead_in == "Mira swings:"

  // That die is in the story, so it isn't used a second time.
  expect journal.type_and_roll("d20+3") == 2 and Random.below.calls.size == 2
}

test "dice of another kind are a new roll" {
  var journal = Journal.new()
  _ = journal.type_and_roll("d6")
  journal.write(:delete(:left))
  expect journal.type_and_roll(each("d8", "@card")) == 1
  expect journal.rolls[1].same_dice_as is none
}

type Step = die | die_with_bonus | card | move(Motion) | delete(Motion) | undo | redo | reopen

test "chance is only consulted for more results than the story has ever held" (steps: List<Step>) {
  var journal = Journal.new(), most_dice = 0, most_cards = 0
  for step in steps {
    match step {
      :die => _ = journal.type_and_roll("d20")
      :die_with_bonus => _ = journal.type_and_roll("d20+1")
      :card => _ = journal.type_and_roll("@card")
      :move(motion) => journal.write(:move(motion))
      :delete(motion) => journal.write(:delete(motion))
      :undo => journal.write(:undo)
      :redo => journal.write(:redo)
      :reopen => journal = Journal.from_json(journal.to_json())
    }

    present = journal.editor.story.present_rolls()
    card_count = present.count(id => journal.rolls[id].outcome is :draw(_))
    most_cards = max(most_cards, card_count)
    most_dice = max(most_dice, present.size - card_count)
    expect Random.below.calls.size == most_dice + most_cards
    expect journal.editor.story.is_sound(journal.rolls.size)
  }
}

test "a deck carries on where it was after reopening" {
  var journal = Journal.new()
  for _ in 0..4 {
    _ = journal.type_and_roll("@card")
    journal = Journal.from_json(journal.to_json())
  }

  expect journal.rolls.map(roll => roll.result()).sorted() == ["a", "b", "c", "d"]
}

test "a file whose parts don't agree is refused" {
  var journal = Journal.new()
  _ = journal.type_and_roll("d6")
  (sound, damaged) = each(
    (`"roll":0`, `"roll":1`),
    (`"at":1`, `"at":0`),
    (`"lead_in"`, `"same_dice_as":0,"lead_in"`),
    (`"set_aside":[]`, `"set_aside":[0]`),
    (`"set_aside":[]`, `"set_aside":[1]`),
    (`"leaders":[[0,[]]]`, `"leaders":[[0,[1]]]`),
    (`"round"`, `"leader":1,"round"`),
  )
  expect Journal.from_json(journal.to_json().replace(sound, damaged)) fails Inconsistent {}
}

test "a journal from before gaps were numbered still brings its rolls back" {
  var journal = Journal.new()
  for typed in ["d20", "d20+1"] {
    _ = journal.type_and_roll(typed)
    journal.write(:delete(:left))
  }

  saved = journal.to_json().replace(`,"deletion":1`, "").replace(`,"deletion":2`, "")
  expect not saved.contains("deletion")
  journal = Journal.from_json(saved)
  expect journal.type_and_roll("d20") == 0 and Random.below.calls.size == 1
}

test "a file in which a corrected roll has other faces is refused" {
  var journal = Journal.new()
  Random.below.answer_next(2)
  _ = journal.type_and_roll("d6")
  journal.write(:delete(:left))
  _ = journal.type_and_roll(each("d6+1", "2d6", "d4+d6"))
  saved = journal.to_json()
  (front, some(back)) = saved.cut_text("[[3]]") else panic("it has the faces")
  expect Journal.from_json("{front}[[6]]{back}") fails Inconsistent {}
}

test "a file in which two corrections differ on a die that was added is refused" {
  var journal = Journal.new()
  for answer in [0, 2] { Random.below.answer_next(answer) }
  for typed in ["d6", "d6+d4", "d4"] {
    _ = journal.type_and_roll(typed)
    journal.write(:delete(:left))
  }

  expect Journal.from_json(journal.to_json().replace("[[3]]", "[[4]]")) fails Inconsistent {}
}

test "a roll on a dice table isn't offered to plain dice or another table, nor they to it" {
  (first, second) = each(
    ("@omen", "d6"),
    ("d6", "@omen"),
    ("@omen", "@sign"),
    ("@omen+10", "@card"),
    ("@omen", "@omen(d8)"),
  )
  var journal = Journal.new()
  _ = journal.type_and_roll(first)
  journal.write(:delete(:left))
  expect journal.type_and_roll(second) == 1 and journal.rolls[1].same_dice_as is none
}

test "a file in which a table roll's readings differ on a die or a line's phrase is refused" {
  var journal = Journal.new()
  for answer in [2, 0] { Random.below.answer_next(answer) }
  for typed in ["@omen+10", "@omen(d6+d4+10)"] {
    _ = journal.type_and_roll(typed)
    journal.write(:delete(:left))
  }

  saved = journal.to_json()
  expect Journal.from_json(saved).rolls == journal.rolls and journal.rolls[1].same_dice_as == 0
  (sound, damaged) = each(("[[3]]", "[[4]]"), (`"the a"`, `"the b"`), (`"omen"`, `"sign"`))
  (front, some(back)) = saved.cut_text(sound) else panic("it's in the file")
  expect Journal.from_json("{front}{damaged}{back}") fails Inconsistent {}
}

const earlier_journal: [u8] = embed "earlier_journal.json"

test "a journal that an earlier version saved opens, with its deleted roll and its deck" {
  var journal = Journal.from_json(earlier_journal)
  at = journal.editor.cursor
  _ = journal.roll(Request { source: :table("weather"), from: at, to: at }, Tables.empty())
  expect journal.text() == "Zoë: 8 (failure)\nCorvin pays [-2 coins] fog as thick as porridge"
  expect journal.decks.remaining("name", ["Corvin", "Odile"]) == [1]
}

test "a roll from before leaders were kept has its words, whatever they follow" {
  journal = Journal.from_json(earlier_journal)
  at = journal.editor.cursor
  expect not journal.can_set_aside(4, Request { source: :table("weather"), from: at, to: at })
}
