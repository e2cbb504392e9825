// Finds the dice or the table that's being typed in a sentence.
import unicode
import ./dice { Dice, Problem }
import ./rolls { Source }
import ./story { Story }
import ./tables

// A table's name may be unfinished, or empty.
pub type Meaning = dice(Dice) | bad_dice(Problem) | table(Text)

pub data Expression { from: Size, to: Size, meaning: Meaning }

// The expressions in the cursor's paragraph that start before the cursor.
pub fn before_cursor(written: Story, cursor: Size) -> List<Expression> {
  (start, end) = written.paragraph_around(cursor)
  var found = List<Expression>(), is_mid_word = false
  for (offset, char) in unicode.char_indices(written.text[start..cursor]) {
    from = start + offset
    is_taken = found.last() is some(last) and from < last.to
    if not is_taken and (char == '@' or not is_mid_word) {
      if expression_size(written.text[from..end]) is some(size) {
        to = from + size
        found.push(Expression { from, to, meaning: meaning_of(written.text[from..to]) })
      }
    }

    is_mid_word = char is 'a'..='z' | 'A'..='Z' | '0'..='9' | '_'
  }

  found
}

pub fn at_cursor(written: Story, cursor: Size) -> Expression? {
  before_cursor(written, cursor).last()
}

pub fn Meaning.source(self) -> Source? {
  match self {
    :dice(rolled) => :dice(rolled)
    :table(name) => :table(name)
    :bad_dice(_) => none
  }
}

fn meaning_of(text: Str) -> Meaning {
  if text.strip_prefix("@") is some(name) { return :table(tables.plain_name(name)) }
  :dice(dice.parse(text.replace(" ", "")) catch problem { return :bad_dice(problem) })
}

const digits = ascii_set("0123456789")
const operators = ascii_set("+-<>=")
const term_bytes = ascii_set_where(byte => byte.is_letter() or byte.is_digit() or byte == '%')

// The size of the expression that the text starts with.
fn expression_size(text: Str) -> Size? {
  if text.strip_prefix("@") is some(rest) {
    return 1 + unicode.split_prefix_where(rest, tables.is_name_char).0.size
  }

  // A number in front counts only without spaces, as in 3+d6. "Day 3 - d6" is just a d6.
  number_end = text.skip(0, digits)
  first_die = if number_end > 0 and text.get(number_end) is some('+' | '-') {
    number_end + 1
  } else {
    0
  }

  if not dice.starts_like_dice(text[first_die..]) { return none }

  var end = text.skip(first_die, term_bytes)
  while next_term(text, end) is some(term) { end = text.skip(term, term_bytes) }
  end
}

// If an operator comes next, and then a number or dice, returns where those start.
fn next_term(text: Str, at: Size) -> Size? {
  operator = text.skip(at, " ")
  operator_end = text.skip(operator, operators)
  term = text.skip(operator_end, " ")
  first = try text.get(term)
  if operator_end > operator and (first.is_digit() or dice.starts_like_dice(text[term..])) {
    term
  } else {
    none
  }
}
