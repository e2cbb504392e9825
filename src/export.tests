import ./dice
import ./journal { Request }
import ./rolls { Source }
import ./tables

fn write_and_roll(edit tale: Journal, words: Str, source: Source, answers: [Int]) {
  tale.write(:write(words))
  for answer in answers { Random.below.answer_next(answer) }
  at = tale.editor.cursor
  _ = tale.roll(
    Request { source, from: at, to: at },
    tables.parse("# loot\na purse [+\{2d6} coins]"),
  )
}

test "an evening reads as a story, with its counters and every roll" {
  var tale = Journal.new()
  write_and_roll(edit tale, "# The mill\n\nBram sneaks: ", :dice(dice.parse("d20>=10")), [0])
  for _ in 0..3 { tale.write(:delete(:word_left)) }
  write_and_roll(edit tale, "We find ", :table("loot"), [0, 2, 5])
  write_and_roll(edit tale, " and pay [-", :dice(dice.parse("d4")), [1])
  tale.write(:write(" coins].\n"))
  expect markdown(tale) == """
    # The mill

    We find **a purse [+9 coins]** and pay [-**2** coins]. *(rolls 2, 3)*

    ## Counters

    - coins: 7

    ## Rolls

    1. d20>=10 → **1 (failure)** — [1] — *deleted, after “Bram sneaks:”*
    2. @loot → **a purse [+9 coins]** — loot: a purse [+\{2d6} coins]; 2d6: [3 6]
    3. d4 → **2** — [2]

    """
}

test "nothing that's typed can hide the list" {
  var tale = Journal.new()
  tale.write(:write("<!--\n```\n[+1 key]: gone"))
  expect markdown(tale).starts_with("\\<!--\n\n\\`\\`\\`\n\n[+1 key]\\: gone\n")
}

expect markdown(Journal.new()) == "## Rolls\n\nNothing was rolled.\n"

type Step = write(Text) | roll(face: u8) | delete | undo | redo
type Steps = List<Step> where it.size <= 60

test "after any edits, the list has each roll's own line" (steps: Steps) {
  var tale = Journal.new(), expected = List<Text>()
  for step in steps {
    match step {
      :write(text) => tale.write(:write(text))
      :delete => tale.write(:delete(:word_left))
      :undo => tale.write(:undo)
      :redo => tale.write(:redo)
      :roll(face) => {
        // No two rolls have the same die, so each is new.
        sides = expected.size + 2
        write_and_roll(edit tale, "", :dice(dice.parse("d{sides}")), [face % sides])
        expected.push(
          "{expected.size + 1}. d{sides} → **{face % sides + 1}** — [{face % sides + 1}]"
        )
      }
    }
  }

  exported = markdown(tale)
  for id, line in exported.lines().last_items(expected.size) {
    (entry, note) = line.cut_text(" — *deleted")
    expect entry == expected[id] and (note is none) == tale.editor.story.has_roll(id)
  }
}
