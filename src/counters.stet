// Marked phrases, such as [+5 coins], [-1 torch] and [=12 Mira's health].
//
// No total is saved. They're worked out from the story, so deleting a phrase takes it back.
import unicode
import ./tables

pub type Adjustment = add(i128) | set(i128)

// The phrase is the text from `from` up to `to`, with its brackets.
pub data Mark { from: Size, to: Size, name: Text, adjustment: Adjustment }

pub data Counter { name: Text, value: i128 = 0 }

const mark_ends = ascii_set("[]\n")

spec fn is_bracketed(text: [u8], from: Int, to: Int) -> Bool {
  0 <= from < to - 1 < text.size
    and text[from] == '['
    and text[to - 1] == ']'
    and every at in from + 1..to - 1 { text[at] is not '[' | ']' | '\n' }
}

pub fn marks(text: Str) -> List<Mark> {
  // These are all the phrases in the text, and nothing else, each once and in order.
  claim every mark in result {
    is_bracketed(text, mark.from, mark.to)
      and parse_phrase(text[mark.from + 1..mark.to - 1]) == (mark.name, mark.adjustment)
  }

  claim every from in 0..text.size {
    every to in 0..=text.size {
      if is_bracketed(text, from, to) and parse_phrase(text[from + 1..to - 1]) is not none {
        any mark in result { mark.from == from }
      }
    }
  }

  claim every i in 1..result.size { result[i - 1].to <= result[i].from }

  var found = List<Mark>(), at = 0
  while text[at..].find('[') is some(offset) {
    invariant every mark in found { mark.to <= at + 1 and text.get(mark.to - 1) == ']' }
    invariant every start in 0..at {
      every to in 0..=text.size {
        if is_bracketed(text, start, to) and parse_phrase(text[start + 1..to - 1]) is not none {
          any mark in found { mark.from == start }
        }
      }
    }

    from = at + offset
    at = from + 1 + (text[from + 1..].find_in(mark_ends) else break)
    if text[at] == ']' and parse_phrase(text[from + 1..at]) is some((name, adjustment)) {
      found.push(Mark { from, to: at + 1, name, adjustment })
    }
  }

  found
}

fn parse_phrase(phrase: Str) -> (Text, Adjustment)? {
  sign = try phrase.get(0)
  if sign is not '+' | '-' | '=' { return none }
  (digits, rest) = phrase[1..].trim().cut(' ')
  amount: i128 = try digits.to_int()
  name = (try rest).words().list().join(" ")
  if not unicode.is_letter(try name.chars.first()) { return none }

  (
    name,
    if sign == '=' {
      :set(amount)
    } else {
      :add(if sign == '-' { -amount } else { amount })
    },
  )
}

spec fn value_after(phrases: [Mark], names: Names, key: Text) -> Int {
  last = phrases.last() else return 0
  earlier = value_after(phrases[..phrases.size - 1], names, key)
  if names.key(last.name) != key { return earlier }
  match last.adjustment {
    :add(amount) => earlier + amount
    :set(amount) => amount
  }
}

// The counters in the order that they first appear, each named as it was then.
pub fn tally(text: Str) -> List<Counter> {
  spec written = Names.of(marks(text))

  // **Counters agree with the phrases.** Each phrase has one counter, and each counter is what its
  // phrases come to.
  claim every mark in marks(text) {
    any counter in result { written.key(counter.name) == written.key(mark.name) }
  }

  claim every j in 0..result.size {
    every i in 0..j { written.key(result[i].name) != written.key(result[j].name) }
  }

  claim every counter in result {
    any mark in marks(text) {
      mark.name == counter.name
        and counter.value == value_after(marks(text), written, written.key(mark.name))
    }
  }

  phrases = marks(text)
  names = Names.of(phrases)
  var counters = Map<Text, Counter>()
  for index, mark in phrases {
    invariant every seen in phrases[..index] { counters.has(names.key(seen.name)) }
    invariant every key, each in counters {
      any seen in phrases { names.key(seen.name) == key and seen.name == each.name }
    }

    invariant every key: Text {
      (counters.get(key)?.value else 0) == value_after(phrases[..index], names, key)
    }

    edit counter = counters.get_or_insert(names.key(mark.name), Counter { name: mark.name })
    match mark.adjustment {
      :add(amount) => counter.value += amount
      :set(amount) => counter.value = amount
    }
  }

  counters.values()
}

// The names that a story's phrases use. Spelling alone can't say which singular a plural has, as
// "rubies" and "zombies" show, so it's the one that the story uses too.
type Names { plain: Set<Text> }

fn Names.of(phrases: [Mark]) -> Names {
  Names { plain: Set.of(phrases.map(mark => tables.plain_name(mark.name))) }
}

// Names with the same key share a counter.
fn Names.key(self, name: Str) -> Text {
  var key = tables.plain_name(name)
  while singulars(key).first_where(each => @plain.has(each)) is some(singular) { key = singular }
  key
}

// What a name may be the plural of, as in "gold coins" and "potions of healing".
fn singulars(name: Str) -> List<Text> {
  (head, some(rest)) = name.cut_text(" of ") else return with_singular_ending(name)
  with_singular_ending(name) + with_singular_ending(head).map(one => "{one} of {rest}")
}

const endings: List<(Text, Text)> = [
  ("s", ""),
  ("ies", "y"),
  ("ches", "ch"),
  ("shes", "sh"),
  ("ses", "s"),
  ("xes", "x"),
  ("zes", "z"),
  ("zzes", "z"),
  ("oes", "o"),
]

fn with_singular_ending(name: Str) -> List<Text> {
  if name.ends_with("ss") { return [] }
  endings.filter_map(((many, one)) => name.strip_suffix(many).map(front => front + one))
}
