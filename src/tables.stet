// The players' random tables, and how they're written:
//
//     # weather
//     3* drizzle
//     a storm that lasts {d4+1} hours
//
//     # stranger (deck)
//     a tinker who complains about the @weather
//
//     # mood (2d6)
//     2-6 grim
//     7+ glad
import unicode
import ./dice { Dice }
import ./modifiers { Modifier }
import ./ranges { Range }

pub type Weight = Int where 1 <= it <= 1_000_000

pub type Part = words(Text) | dice(Dice) | call(Text, Modifier)

// `text` is the line as it was written, without its weight or its range.
pub data Entry { text: Text, weight: Weight, parts: List<Part>, line: Size }

// A dice table has `dice`, and a range for each entry.
pub data Table {
  is_deck: Bool,
  dice: Dice? = none,
  entries: List<Entry> = [],
  ranges: List<Range> = [],
  line: Size,
}

// Every table here has an entry, and every table that an entry calls is here.
pub type Tables { pub readonly by_name: Map<Text, Table> }
  claim every _, table in @by_name { table.is_well_formed() and ranges.are_in_step(table.ranges) }

// Only a dice table has ranges, and it isn't a deck.
spec fn Table.is_well_formed(self) -> Bool {
  if @dice is none { @ranges.is_empty() } else { not @is_deck and @ranges.size == @entries.size }
}

// On this dice table, the total calls for a line with this text.
pub spec fn Table.gives(self, total: Int, text: Text) -> Bool {
  any index, entry in @entries {
    entry.text == text and ranges.calls_for(@ranges, total, index)
  }
}

pub fn Tables.empty() -> Tables { Tables { by_name: Map() } }

pub data Mistake { line: Size, message: Text }

pub fn Mistake.text(self) -> Text { "Line {@line} of the tables: {@message}" }

pub fn is_name_char(char: Char) -> Bool {
  unicode.is_letter(char)
    or unicode.is_digit(char)
    or unicode.category(char).label.starts_with("M")
    or char == '_'
}

// Names are the same in capitals or not.
pub fn plain_name(name: Str) -> Text { unicode.nfc(unicode.lower(name)) }

pub fn parse(source: Str) -> Tables {
  lines = source.trim_prefix("\u{feff}").lines()

  // What follows a call depends on the kind of its table, which may be further down.
  dice_tables = Set.of(lines.filter_map(dice_table_started_by))
  var by_name = Map<Text, Table>(), current = ""
  for index, untrimmed in lines {
    invariant every _, each in by_name { each.is_well_formed() }

    (line, text) = (index + 1, unicode.trim(untrimmed))
    if text.is_empty() or text.starts_with("//") { continue }
    if text.strip_prefix("#") is some(heading) {
      (name, table) = parse_heading(heading, line)
      if by_name.has(name) {
        fail Mistake { line, message: "There's already a table called {name}." }
      }

      by_name[name] = table
      current = name
    } else {
      edit table = by_name.get(current)
        else fail Mistake { line, message: "Start a table first, as in # weather" }
      table.add_line(text, line, dice_tables)
    }
  }

  for name, table in by_name { check_table(name, table, by_name) }
  Tables { by_name }
}

// A heading that has a mistake is passed over here, and reported in its turn.
fn dice_table_started_by(written: Str) -> Text? {
  if not written.has('#') { return none }
  heading = try unicode.trim(written).strip_prefix("#")
  (name, table) = parse_heading(heading, 0) catch Mistake(_) { return none }
  if table.dice is none { none } else { name }
}

fn parse_heading(heading: Str, line: Size) -> (Text, Table) {
  (name, rest) = unicode.split_prefix_where(heading.trim(), is_name_char)
  is_deck = rest.trim().equals_no_case_ascii("(deck)")
  if name.is_empty() { fail Mistake { line, message: heading_help } }
  if is_deck or rest.is_empty() { return (plain_name(name), Table { is_deck, line }) }

  rolled = parse_heading_dice(rest.trim()) catch problem {
    fail Mistake {
      line,
      message: if problem == :malformed { heading_help } else { problem.message },
    }
  }

  (plain_name(name), Table { is_deck, dice: rolled, line })
}

const heading_help = "Name a table in one word, as in # weather, # npc_name (deck) or # mood (2d6)"
const signs = ascii_set("+-<>=")

// As in the story, there may be spaces around a sign, but not inside a term.
fn parse_heading_dice(written: Str) -> Dice {
  inside = written.strip_prefix("(")?.strip_suffix(")") else fail dice.Problem.malformed
  if inside.split_in(signs).any(term => term.trim().has(' ')) { fail dice.Problem.malformed }
  dice.parse_for_table(inside.replace(" ", ""))
}

fn Table.add_line(edit self, written: Str, line: Size, dice_tables: Set<Text>) {
  if @dice is none {
    return @entries.push(parse_entry(written, line, dice_tables))
  }

  (range, text) = ranges.parse_line(written) catch problem {
    fail Mistake { line, message: problem.message }
  }

  @entries.push(Entry { text, weight: 1, parts: parse_parts(text, line, dice_tables), line })
  @ranges.push(range)
}

fn parse_entry(written: Str, line: Size, dice_tables: Set<Text>) -> Entry {
  (digits, rest) = unicode.split_prefix_where(written, char => char.is_digit())
  if digits.is_empty() or not rest.starts_with("* ") {
    return Entry { text: written, weight: 1, parts: parse_parts(written, line, dice_tables), line }
  }

  if digits.to_int() is some(number) and Weight.of(number) is some(weight) {
    text = rest[1..].trim()
    return Entry { text, weight, parts: parse_parts(text, line, dice_tables), line }
  }

  fail Mistake { line, message: "A weight goes from 1 to a million." }
}

const part_starts = ascii_set("@\{")

fn parse_parts(text: Str, line: Size, dice_tables: Set<Text>) -> List<Part> {
  var parts = List<Part>(), rest = text
  while rest.find_in(part_starts) is some(at) {
    parts.push(:words(rest[..at]))
    if rest[at] == '@' {
      (part, size) = parse_call(rest[at..], line, dice_tables)
      parts.push(part)
      rest = rest[at + size..]
    } else {
      (inside, some(after)) = rest[at + 1..].cut('}')
        else fail Mistake { line, message: "A \{ has no } after it." }
      parts.push(parse_braces(inside.trim(), line, dice_tables))
      rest = after
    }
  }

  parts.push(:words(rest))
  parts
}

// Reads the call at the start of the text, from its @, and returns its size too.
fn parse_call(text: Str, line: Size, dice_tables: Set<Text>) -> (Part, Size) {
  (written, after) = unicode.split_prefix_where(text[1..], is_name_char)
  if written.is_empty() { return (:words("@"), 1) }

  name = plain_name(written)
  size = if dice_tables.has(name) { modifiers.size_in(after) } else { 0 }
  modifier = modifiers.parse(after[..size]) catch problem {
    fail Mistake { line, message: problem.message }
  }

  (:call(name, modifier), 1 + written.size + size)
}

fn parse_braces(inside: Str, line: Size, dice_tables: Set<Text>) -> Part {
  if inside.strip_prefix("@") is some(name) {
    (part, size) = parse_call(inside, line, dice_tables)
    if part is :call(_, _) and size == inside.size { return part }

    // No table has such a name, which `check_table` reports.
    return :call(plain_name(name), modifiers.plain)
  }

  :dice(dice.parse(inside) catch problem { fail Mistake { line, message: problem.message } })
}

fn check_table(name: Str, table: Table, by_name: Map<Text, Table>) {
  claim if succeeds and table.is_well_formed() { ranges.are_in_step(table.ranges) }

  if table.entries.is_empty() {
    fail Mistake { line: table.line, message: "The table {name} has no lines yet." }
  }

  if table.dice is some(rolled) {
    (lowest, highest) = rolled.extremes()
    if ranges.flaw_in(table.ranges, lowest, highest) is some(flaw) {
      fail Mistake { line: table.entries[flaw.index].line, message: flaw.fault.message() }
    }
  }

  var seen = Set<Text>()
  for entry in table.entries {
    if table.is_deck and (entry.weight > 1 or seen.has(entry.text)) {
      fail Mistake {
        line: entry.line,
        message: "A deck repeats nothing, so it has each line once.",
      }
    }

    seen.add(entry.text)
    for part in entry.parts {
      :call(called, modifier) = part else continue
      other = by_name.get(called)
        else fail Mistake { line: entry.line, message: "There's no table called {called}." }
      if other.dice is some(heading) and modifier.applied_to(heading) is none {
        fail Mistake { line: entry.line, message: dice.Problem.bad_number.message }
      }
    }
  }
}

pub fn Table.lines(self) -> List<Text> { @entries.map(entry => copy entry.text) }

pub fn Table.total_weight(self) -> Int { @entries.sum(entry => entry.weight) }

// The dice in this table's heading, if it's a dice table.
pub fn Tables.dice_of(self, name: Str) -> Dice? { copy (try @by_name.get(name)).dice }

// The table whose entries are on or around this line of the source.
pub fn Tables.around(self, line: Size) -> read Table? {
  for _, table in @by_name {
    if table.line < line and table.entries.last() is some(last) and line <= last.line {
      return table
    }
  }

  none
}
