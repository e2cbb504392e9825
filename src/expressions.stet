// Finds the dice or the table that's being typed in a sentence.
import unicode
import ./dice { Dice, Problem }
import ./modifiers
import ./story { Story }
import ./tables

// A table's name may be unfinished, or empty. A dice table's modifier is as it was typed.
pub type Meaning = dice(Dice) | bad_dice(Problem) | table(Text) | dice_table(Text, modifier: Text)

pub data Expression { from: Size, to: Size, meaning: Meaning }

// The expressions in the cursor's paragraph that start before the cursor. Only the names in
// `dice_tables` take a modifier.
pub fn before_cursor(written: Story, cursor: Size, dice_tables: Set<Text>) -> List<Expression> {
  (start, end) = written.paragraph_around(cursor)
  var found = List<Expression>(), previous: Char = '\n', taken = start
  for (offset, char) in unicode.char_indices(written.text[start..cursor]) {
    from = start + offset
    if not may_start(replace(edit previous, char), char) or from < taken { continue }
    size = expression_size(written.text[from..end]) else {
      if char.is_digit() { taken = dice.number_end(written.text, from) }
      continue
    }

    to = from + size
    expression = match meaning_of(written.text[from..to]) {
      :table(name) if dice_tables.has(name) => {
        last = to + modifiers.size_in(written.text[to..end])
        Expression { from, to: last, meaning: :dice_table(name, written.text[to..last]) }
      }
      meaning => Expression { from, to, meaning }
    }

    taken = expression.to
    found.push(expression)
  }

  found
}

// Dice don't start inside a word. A minus is only theirs where it can't be a hyphen, or the sign of
// a marked phrase, and a point only where it can't end a sentence.
fn may_start(previous: Char, char: Char) -> Bool {
  match char {
    '@' => true
    '-' | '.' => previous.is_space() or previous == '('
    'd' | 'D' | '0'..='9' => previous is not 'a'..='z' | 'A'..='Z' | '0'..='9' | '_'
    else => false
  }
}

pub fn at_cursor(written: Story, cursor: Size, dice_tables: Set<Text>) -> Expression? {
  before_cursor(written, cursor, dice_tables).last()
}

fn meaning_of(text: Str) -> Meaning {
  if text.strip_prefix("@") is some(name) { return :table(tables.plain_name(name)) }
  :dice(parse_sum(text.replace(" ", "")) catch problem { return :bad_dice(problem) })
}

fn parse_sum(text: Str) -> Dice {
  dice.check_numbers_are_whole(text)
  dice.parse(text, may_start_with_minus: true)
}

const operators = ascii_set("+-<>=")
const comparisons = ascii_set("<>=")
const term_bytes = ascii_set_where(byte => byte.is_letter() or byte.is_digit() or byte == '%')

// The size of the expression that the text starts with.
fn expression_size(text: Str) -> Size? {
  if text.strip_prefix("@") is some(rest) {
    return 1 + unicode.split_prefix_where(rest, tables.is_name_char).0.size
  }

  first_die = try first_die_in(text)
  var end = term_end(text, first_die)
  while next_term(text, end) is some(term) { end = term_end(text, term) }

  // With spaces, numbers in front can stay in the sentence, unless a target needs them to be added.
  // A spaced dash there is punctuation, so "Day 3 - d6" is just a d6.
  front = text[..first_die]
  has_target = text[..end].find_in(comparisons) is not none
  has_dash = front.contains(" -") or front.contains("- ")
  if has_dash or (front.has(' ') and not has_target) { none } else { end }
}

fn term_end(text: Str, from: Size) -> Size {
  is_dice = dice.starts_like_dice(text[from..])
  var end = text.skip(from, term_bytes)
  while dice.goes_on_with_number(text[end..], is_dice) { end = text.skip(end + 1, term_bytes) }
  end
}

// Where the dice start, if there's nothing in front of them but numbers to add or subtract.
fn first_die_in(text: Str) -> Size? {
  var at = if text.starts_with("-") { 1 } else { 0 }
  loop {
    number_end = dice.number_end(text, at)
    if dice.starts_like_dice(text[number_end..]) { return at }
    if number_end == at { return none }
    at = try next_term(text, number_end)
    if text[number_end..at].trim() is not "+" | "-" { return none }
  }
}

// If an operator comes next, and then a number or dice, returns where those start.
fn next_term(text: Str, at: Size) -> Size? {
  operator = text.skip(at, " ")
  operator_end = text.skip(operator, operators)
  term = text.skip(operator_end, " ")
  first = try text.get(term)
  if operator_end > operator and (first.is_digit() or dice.starts_like_dice(text[term..])) {
    term
  } else {
    none
  }
}
