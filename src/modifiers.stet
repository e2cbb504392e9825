// What can follow a dice table's name: a bonus, as in @mood+2, or other dice, as in @mood(3d6kh2).
import ./dice { Dice, Number, Problem }

pub type Modifier = bonus(Number) | dice(Dice)

// The name by itself.
pub const plain = Modifier.bonus(0)

const dice_bytes = ascii_set_where(is_dice_byte)
const spaced_dice_bytes = ascii_set_where(byte => is_dice_byte(byte) or byte == ' ')

fn is_dice_byte(byte: u8) -> Bool {
  byte.is_letter() or byte.is_digit() or byte is '%' | '+' | '-' | '<' | '>' | '='
}

// The size of the modifier that the text starts with, or 0. One that isn't allowed is found whole,
// so that no part of it is rolled as plain dice.
pub fn size_in(text: Str) -> Size {
  match text.bytes {
    ['+' | '-', '0'..='9', ..] if not dice.starts_like_dice(text[1..]) => dice.number_end(text, 1)
    ['(', first, ..] if first.is_digit() or dice.starts_like_dice(text[1..]) => {
      end = text.skip(1, spaced_dice_bytes)
      if text.get(end) == ')' { end + 1 } else { text.skip(1, dice_bytes) }
    }
    else => 0
  }
}

// Reads what `size_in` has found.
pub fn parse(written: Str) -> Modifier {
  if written.is_empty() { return plain }
  if written.strip_prefix("(") is some(rest) {
    inside = rest.strip_suffix(")") else fail Problem.bad_parentheses
    if inside.has(' ') { fail Problem.bad_parentheses }
    return :dice(dice.parse_for_table(inside))
  }

  dice.check_numbers_are_whole(written)
  number = written.to_int() else fail Problem.bad_number
  :bonus(Number.of(number) else fail Problem.bad_number)
}

pub fn Modifier.text(self) -> Text {
  match self {
    :bonus(0) => ""
    :bonus(bonus) => if bonus > 0 { "+{bonus}" } else { "{bonus}" }
    :dice(other) => "({other.text()})"
  }
}

// The dice to throw for a table with these in its heading. It's none if the two bonuses come to
// more than dice can have.
pub fn Modifier.applied_to(self, heading: Dice) -> Dice? {
  match self {
    :bonus(bonus) => Dice { ..heading, bonus: try Number.of(heading.bonus + bonus) }
    :dice(other) => other
  }
}
