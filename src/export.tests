import unicode
import ./dice
import ./journal { Request }
import ./rolls { Source }
import ./tables

fn write_and_roll(edit tale: Journal, words: Str, source: Source, answers: [Int]) {
  tale.write(:write(words))
  for answer in answers { Random.below.answer_next(answer) }
  at = tale.editor.cursor
  _ = tale.roll(
    Request { source, from: at, to: at },
    tables.parse("# loot\na purse [+\{2d6} coins]"),
  )
}

test "an evening reads as a story, with its counters and every roll" {
  var tale = Journal.new()
  write_and_roll(edit tale, "# The mill\n\nBram sneaks: ", :dice(dice.parse("d20>=10")), [0])
  for _ in 0..3 { tale.write(:delete(:word_left)) }
  write_and_roll(edit tale, "We find ", :table("loot"), [0, 2, 5])
  write_and_roll(edit tale, " and pay [-", :dice(dice.parse("d4")), [1])
  tale.write(:write(" coins].\n"))
  expect markdown(tale) == """
    # The mill

    We find **a purse [+9 coins]** and pay [-**2** coins]. *(rolls 2, 3)*

    ## Counters

    - coins: 7

    ## Rolls

    1. d20>=10 → **1 (failure)** — [1] — *deleted, after “Bram sneaks:”*
    2. @loot → **a purse [+9 coins]** — loot: a purse [+\{2d6} coins]; 2d6: [3 6]
    3. d4 → **2** — [2]

    """
}

test "nothing that's typed can hide the list" {
  var tale = Journal.new()
  tale.write(:write("<!--\n```\n[+1 key]: gone"))
  expect markdown(tale).starts_with("\\<!--\n\n\\`\\`\\`\n\n[+1 key]\\: gone\n")
}

expect markdown(Journal.new()) == "## Rolls\n\nNothing was rolled.\n"

type Step = write(Text) | roll(face: u8) | delete | undo | redo
type Steps = List<Step> where it.size <= 60

test "after any edits, the list has each roll's own line" (steps: Steps) {
  var tale = Journal.new(), expected = List<Text>()
  for step in steps {
    match step {
      :write(text) => tale.write(:write(text))
      :delete => tale.write(:delete(:word_left))
      :undo => tale.write(:undo)
      :redo => tale.write(:redo)
      :roll(face) => {
        // No two rolls have the same die, so each is new.
        sides = expected.size + 2
        write_and_roll(edit tale, "", :dice(dice.parse("d{sides}")), [face % sides])
        expected.push(
          "{expected.size + 1}. d{sides} → **{face % sides + 1}** — [{face % sides + 1}]"
        )
      }
    }
  }

  exported = markdown(tale)
  for id, line in exported.lines().last_items(expected.size) {
    (entry, note) = line.cut_text(" — *deleted")
    expect entry == expected[id] and (note is none) == tale.editor.story.has_roll(id)
  }
}

// Whether a run of asterisks can open emphasis on `inner`, or close it, by section 6.2 of the
// CommonMark spec. Version 0.31 took symbols such as € for punctuation, and earlier ones didn't.
fn flanks(inner: Char, outer: Char, counts_symbols: Bool) -> Bool {
  [is_inner_mark, is_outer_mark] = [inner, outer].map(char => {
    unicode.category(char).label.starts_with("P")
      or (unicode.is_punctuation_or_symbol(char) and (counts_symbols or Int(char) < 128))
  }) else panic("there are two")

  not inner.is_space() and (not is_inner_mark or outer.is_space() or is_outer_mark)
}

// What a CommonMark reader shows for a line, with «» around what's bold. Any asterisks but a pair
// that opens or closes are left in.
fn rendered(line: Str, counts_symbols: Bool) -> Text {
  var shown = "", at = 0, is_bold = false
  while line[at..].chars.first() is some(char) {
    run_end = line.skip(at, "*")
    (before, after) = (line[..at].chars.last() else ' ', line[run_end..].chars.first() else ' ')
    (inner, outer) = if is_bold { (before, after) } else { (after, before) }
    (text, size) = if run_end == at + 2 and flanks(inner, outer, counts_symbols) {
      is_bold = not is_bold
      (if is_bold { "«" } else { "»" }, 2)
    } else if line[at..].starts_with("<strong>") {
      ("«", 8)
    } else if line[at..].starts_with("</strong>") {
      ("»", 9)
    } else if char == '\\' {
      (line[at + 1..at + 2], 2)
    } else {
      end = max(run_end, at + char.utf8_size())
      (line[at..end], end - at)
    }

    shown.add(text)
    at += size
  }

  shown
}

const scraps: List<Text> = ["a", "7", "然", " ", "\u{a0}", "(", ")", "-", "*", "\\", "<", "。", "€"]

type Part = words(u8) | die(is_negative: Bool, has_target: Bool) | line(u8, u8)
type Parts = List<Part> where it.size <= 8

test "a CommonMark reader shows the story, with each result in bold and no two dice as one" (
  parts: Parts,
  counts_symbols: Bool,
) {
  var tale = Journal.new(), expected = "", results = List<Text>()
  for index, part in parts {
    at = tale.editor.cursor
    result: Text = match part {
      :words(choice) => {
        tale.write(:write(scraps[choice % scraps.size]))
        expected.add(scraps[choice % scraps.size])
        continue
      }
      :die(is_negative, has_target) => {
        sum = "d6{if is_negative { "-9" } else { "" }}{if has_target { "<7" } else { "" }}"
        write_and_roll(edit tale, "", :dice(dice.parse(sum)), [3])
        if parts.get(index - 1) is some(:die(_, _)) { expected.add(" ") }
        "{if is_negative { -5 } else { 4 }}{if has_target { " (success)" } else { "" }}"
      }
      :line(first, last) => {
        line = "{scraps[first % scraps.size]}x{unicode.trim(scraps[last % scraps.size])}"
        known = tables.parse("# t\n2* {line}")
        _ = tale.roll(Request { source: :table("t"), from: at, to: at }, known)
        line.trim()
      }
    }

    expected.add("«{result}»")
    results.push(result)
  }

  exported = markdown(tale)
  lines = exported.lines().map(line => rendered(line, counts_symbols))
  expect expected.is_blank() or lines[0].cut_text(" *(roll").0 == expected.trim()
  for id, line in lines.last_items(results.size) { expect line.contains("→ «{results[id]}»") }
}
