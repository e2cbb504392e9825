// Writes a journal as Markdown: the story, the counters and the list of every roll.
import unicode
import ./journal { Journal }
import ./story { RollId }

pub fn markdown(tale: Journal) -> Text {
  claim tale.rolls.is_empty()
    or result.ends_with("## Rolls\n\n" + roll_lines(tale).join("\n") + "\n")

  var blocks = List<Text>(), start = 0
  for line in tale.editor.story.text.split('\n') {
    if not line.is_blank() { blocks.push(paragraph(tale, start, start + line.size)) }
    start += line.size + 1
  }

  totals = tale.counters().map(counter => "- {escaped(counter.name)}: {counter.value}")
  if not totals.is_empty() { blocks.push("## Counters\n\n{totals.join("\n")}") }

  list = if tale.rolls.is_empty() { "Nothing was rolled." } else { roll_lines(tale).join("\n") }
  blocks.push("## Rolls\n\n{list}\n")
  blocks.join("\n\n")
}

// The rolls' numbers go at the end, so that they don't break up the sentences.
fn paragraph(tale: Journal, start: Size, end: Size) -> Text {
  var text = "", numbers = List<Text>()
  pieces = tale.editor.story.pieces(start, end)
  for index, piece in pieces {
    match piece {
      :words(words) => text.add(escaped(words))
      :roll(id) => {
        [:words(before), _, :words(after)] =
          pieces[index - 1..index + 2] else panic("a roll is between words, even if they're empty")
        result = tale.rolls[id].result()
        needs_space = tale.needs_space(pieces, index)
        is_joined = index > 1 and before.is_empty() and not needs_space
        if needs_space { text.push(' ') }
        text.add(if is_joined { tagged(result) } else { bold(result, before, after) })
        numbers.push("{id + 1}")
      }
    }
  }

  if numbers.is_empty() { return text.trim() }
  "{text.trim()} *({if numbers.size == 1 { "roll" } else { "rolls" }} {numbers.join(", ")})*"
}

// CommonMark leaves asterisks as they are next to some characters, and those results get tags.
fn bold(text: Str, before: Str = "", after: Str = "") -> Text {
  claim result == "**{escaped(text)}**" or result == "<strong>{escaped(text)}</strong>"

  takes_asterisks = is_edge(text.chars.first(), before.chars.last())
    and is_edge(text.chars.last(), after.chars.first())
  if takes_asterisks { "**{escaped(text)}**" } else { tagged(text) }
}

fn tagged(text: Str) -> Text { "<strong>{escaped(text)}</strong>" }

// Returns whether emphasis can start or end between its own character and its neighbor. Versions of
// CommonMark differ on whether a symbol such as € is punctuation, and this suits them all.
fn is_edge(own: Char?, neighbor: Char?) -> Bool {
  inner = own else return false
  outer = neighbor else ' '
  is_apart = outer.is_space()
    or unicode.category(outer).label.starts_with("P")
    or (outer.utf8_size() == 1 and unicode.is_punctuation_or_symbol(outer))
  not inner.is_space() and (is_apart or not unicode.is_punctuation_or_symbol(inner))
}

fn roll_lines(tale: Journal) -> List<Text> {
  // **The whole list.** Every roll has its own line, in order, which says if it's been deleted.
  claim result.size == tale.rolls.size
  claim every id in 0..tale.rolls.size {
    result[id] == roll_line(tale, id, tale.editor.story.has_roll(id))
  }

  present = tale.editor.story.present_rolls()
  prove every id in 0..tale.rolls.size { present.has(id) == tale.editor.story.has_roll(id) }
  List.filled_by(tale.rolls.size, id => roll_line(tale, id, present.has(id)))
}

fn roll_line(tale: Journal, id: RollId, is_present: Bool) -> Text {
  spec listed = tale.rolls[id]
  claim result.starts_with("{id + 1}. {escaped(listed.source().text())} → {bold(listed.result())}")
  claim is_present or result.ends_with("*{escaped(listed.deletion_note(tale.is_set_aside(id)))}*")

  roll = tale.rolls[id]
  var line = "{id + 1}. {escaped(roll.source().text())} → {bold(roll.result())}"
  working = roll.working(tale.rolls)
  if not working.is_empty() { line.add(" — {escaped(working)}") }
  if not is_present {
    line.add(" — *{escaped(roll.deletion_note(tale.is_set_aside(id)))}*")
  }

  line
}

// What's typed can't hide the rest. A paragraph can still start a heading, a list or a quotation.
fn escaped(typed: Str) -> Text {
  claim without_backslashes(result) == without_backslashes(typed)

  var text = ""
  for char in typed.chars {
    invariant without_backslashes(text) + without_backslashes(_rest) == without_backslashes(typed)

    starts_link = char is '(' | ':' and text.ends_with("]")
    if starts_link or char is '\\' | '`' | '*' | '_' | '<' | '&' | '~' { text.push('\\') }
    text.push_char(char)
  }

  text
}

spec fn without_backslashes(text: [u8]) -> [u8] { text.filter(byte => byte != '\\') }
