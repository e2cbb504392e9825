// Marked phrases, such as [+5 coins], [-1 torch] and [=12 Mira's health].
//
// No total is saved. They're worked out from the story, so deleting a phrase takes it back.
import unicode
import ./tables

pub type Adjustment = add(i128) | set(i128)

// The phrase is the text from `from` up to `to`, with its brackets.
pub data Mark { from: Size, to: Size, name: Text, adjustment: Adjustment }

pub data Counter { name: Text, value: i128 = 0 }

const mark_ends = ascii_set("[]\n")

pub fn marks(text: Str) -> List<Mark> {
  var found = List<Mark>(), at = 0
  while text[at..].find('[') is some(offset) {
    from = at + offset
    at = from + 1 + (text[from + 1..].find_in(mark_ends) else break)
    if text[at] == ']' and parse_phrase(text[from + 1..at]) is some((name, adjustment)) {
      found.push(Mark { from, to: at + 1, name, adjustment })
    }
  }

  found
}

fn parse_phrase(phrase: Str) -> (Text, Adjustment)? {
  sign = try phrase.get(0)
  if sign is not '+' | '-' | '=' { return none }
  (digits, rest) = phrase[1..].trim().cut(' ')
  amount: i128 = try digits.to_int()
  name = (try rest).words().list().join(" ")
  if not unicode.is_letter(try name.chars.first()) { return none }

  (
    name,
    if sign == '=' {
      :set(amount)
    } else {
      :add(if sign == '-' { -amount } else { amount })
    },
  )
}

// The counters in the order that they first appear, each named as it was then.
pub fn tally(text: Str) -> List<Counter> {
  var counters = Map<Text, Counter>()
  for mark in marks(text) {
    edit counter = counters.get_or_insert(stem(mark.name), Counter { name: mark.name })
    match mark.adjustment {
      :add(amount) => counter.value += amount
      :set(amount) => counter.value = amount
    }
  }

  counters.values()
}

// An ending, and what it's cut back to. The first that matches is used. Singulars are here when
// their plurals look like another's, as "axes" looks like "boxes".
const endings: List<(Text, Text)> = [
  ("ies", "y"),
  ("ie", "y"),
  ("ches", "ch"),
  ("che", "ch"),
  ("shes", "sh"),
  ("xes", "x"),
  ("xe", "x"),
  ("sses", "ss"),
  ("ss", "ss"),
  ("s", ""),
]

// Gives a name and its regular plural the same key, in capitals or not.
fn stem(name: Str) -> Text {
  plain = tables.plain_name(name)
  for (ending, shorter) in endings {
    if plain.strip_suffix(ending) is some(front) { return front + shorter }
  }

  plain
}
