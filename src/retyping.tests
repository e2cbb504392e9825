import ./journal { Journal, Request }
import ./tables { Tables }

// Types the keys, in which a tab rolls, < is Backspace and ^ is undo. The dice fall as 10, 20, 30…
fn press(edit tale: Journal, keys: Str) -> Text {
  for key in keys.chars {
    match key {
      '\t' => roll_at_cursor(edit tale)
      '<' => tale.write(:delete(:left))
      '^' => tale.write(:undo)
      else => tale.write(:write("{key}"))
    }
  }

  tale.spelled_out(0, tale.editor.story.text.size)
}

fn roll_at_cursor(edit tale: Journal) {
  typed = expressions.at_cursor(tale.editor.story, tale.editor.cursor) else panic("nothing to roll")
  :dice(rolled) = typed.meaning else panic("these tests roll dice")
  request = Request { source: :dice(rolled), from: typed.from, to: typed.to }
  if tale.waiting_roll(request) is none {
    Random.below.answer_next(10 * Random.below.calls.size + 9)
  }

  _ = tale.roll(request, Tables.empty())
}

// The story after typing `first`, deleting it all from either end, and typing `second`.
fn retyped(first: Str, second: Str) -> Text {
  var tale = Journal.new()
  _ = press(edit tale, first)
  is_forward = each(false, true)
  if is_forward { tale.write(:move(:story_start)) }
  while not tale.editor.story.text.is_empty() {
    tale.write(:delete(if is_forward { :right } else { :left }))
  }

  if each(false, true) { tale = Journal.from_json(tale.to_json()) }
  press(edit tale, second)
}

test "a bonus that's corrected to match another roll's doesn't take that roll's die" {
  expect retyped("Mira d100+3\t Bram d100+4\t", "Mira d100+4\t Bram d100+4\t") == "Mira 14 Bram 24"
}

test "dice stay in their places when the words change too" {
  (second, story) = each(
    ("d100+4\t d100+3\t", "14 23"),
    ("Mira gets d100+4 now\t, Bram d100+4\t", "Mira gets 14 now, Bram 24"),
  )
  expect retyped("Mira rolls d100+3\t and Bram gets d100+4\t", second) == story
}

test "a roll that's retyped with its words keeps its die, though it now comes first" {
  expect retyped("Go! Mira d100+3\t, the ox d100+4\t", "Go! The ox d100+4\t, Mira d100+3\t")
    == "Go! The ox 24, Mira 13"
}

test "a sentence can be retyped whole, and then rolled from its end" {
  (first, second, story) = each(
    ("Mira d100\t Bram d100\t", "Mira d100 Bram d100\t\t", "Mira 10 Bram 20"),
    ("Mira d100+3\t Bram d100+4\t", "Mira d100+4 Bram d100+5.\t\t", "Mira 14 Bram 25."),
    ("d100 or d100 or d100\t\t\t", "d100 or d100 or d100\t\t\t", "30 or 20 or 10"),
  )
  expect retyped(first, second) == story
}

test "dice that are only mentioned take no roll's place" {
  sentence = "We roll d100 each: d100\t, d100\t"
  expect retyped(sentence, sentence) == "We roll d100 each: 10, 20"
}

test "in another paragraph, the roll that was written the same way comes back" {
  var tale = Journal.new()
  _ = press(edit tale, "\nd100+3\t d100+4\t<<<")
  tale.write(:move(:story_start))
  expect press(edit tale, "d100+4\t d100+3\t") == "24 13\n"
}

test "a die waits where it last stood, and not where it stood before it was corrected" {
  var tale = Journal.new()
  _ = press(edit tale, "\nd100\t d100\t<<<")
  tale.write(:move(:story_start))
  expect press(edit tale, "d100+1\t") == "11\n"
  _ = press(edit tale, "<")
  if each(false, true) { tale = Journal.from_json(tale.to_json()) }
  tale.write(:move(:story_end))
  expect press(edit tale, "d100\t") == "\n20"
}

test "undoing and redoing part of a deletion keeps its rolls in order" {
  var tale = Journal.new()
  _ = press(edit tale, "d100\t d100\t")
  tale.write(:move(:story_start))
  for _ in 0..3 { tale.write(:delete(:right)) }
  tale.write(:undo)
  tale.write(:redo)
  expect press(edit tale, "d100\t d100\t") == "10 20"
}

test "a roll that's undone comes back, though another was undone just in front of it" {
  var tale = Journal.new()
  _ = press(edit tale, "d100\t")
  tale.write(:move(:story_start))
  expect press(edit tale, "d100 \t") == "20 10"
  expect press(edit tale, "^^^\t") == "10"
}

test "a roll that's left out of the retyped sentence doesn't take the next one's place" {
  expect retyped("Mira d100\t Pell d100\t Bram d100\t", "Mira d100\t Bram d100\t")
    == "Mira 10 Bram 30"
}

test "a roll goes with the words that it had when it was deleted" {
  var tale = Journal.new()
  _ = press(edit tale, "A d100\t B d100\t")
  tale.write(:move_to(5))
  _ = press(edit tale, "<A")
  tale.write(:move_to(1))
  expect press(edit tale, "<B") == "B 10 A 20"
  tale.write(:move(:story_end))
  expect press(edit tale, "<<<<<<<B d100\t A d100\t") == "B 10 A 20"
}
