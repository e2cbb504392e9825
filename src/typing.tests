// Types straight into a Journal, with no screen or folder, which is quick enough for long drawn
// tests. It also has the parts that those tests build their sentences from.
import ./editor { Motion }
import ./journal { Journal, Request }
import ./preview
import ./tables { Tables }

// Types the keys, in which a tab rolls, * is Ctrl-D, < is Backspace and ^ is undo. The dice fall as
// 10, 20, 30…
pub fn press(edit tale: Journal, keys: Str) -> Text {
  for key in keys.chars {
    match key {
      '\t' => roll_at_cursor(edit tale)
      '*' => roll(edit tale, tale.request_to_repeat(Tables.empty(), none))
      '<' => tale.write(:delete(:left))
      '^' => tale.write(:undo)
      else => tale.write(:write("{key}"))
    }
  }

  tale.spelled_out(0, tale.editor.story.text.size)
}

fn roll_at_cursor(edit tale: Journal) {
  pending = preview.at_cursor(tale, Tables.empty(), none, none) else panic("nothing to roll")
  roll(edit tale, pending.request() else panic("these tests roll dice"))
}

pub fn roll_the_rest(edit tale: Journal) {
  while tale.editor.story.text[..tale.editor.cursor].contains("d100") { roll_at_cursor(edit tale) }
}

pub fn roll(edit tale: Journal, request: Request) {
  if request.source.text().starts_with("d100") and tale.waiting_roll(request) is none {
    Random.below.answer_next(10 * Random.below.calls.count(call => call.args.n == 100) + 9)
  }

  _ = tale.roll(request, Tables.empty())
}

pub fn reopen(edit tale: Journal) { tale = Journal.from_json(tale.to_json()) }

// Backspace or the Delete key.
pub table Direction | motion: Motion {
  backward          | :left
  forward           | :right
}

pub fn delete_at_cursor(edit tale: Journal, count: Size, direction: Direction) {
  for _ in 0..count { tale.write(:delete(direction.motion)) }
}

pub fn delete_range(edit tale: Journal, from: Size, to: Size, direction: Direction) {
  tale.write(:move_to(if direction == :forward { from } else { to }))
  delete_at_cursor(edit tale, to - from, direction)
}

pub fn delete_all(edit tale: Journal, direction: Direction) {
  delete_range(edit tale, 0, tale.editor.story.text.size, direction)
}

// The first die of each roll in the story, in order.
pub fn faces(tale: Journal) -> List<Int> {
  tale.editor.story.places.filter(place => place.is_present).map(place => {
    :throw(throw) = tale.rolls[place.roll].outcome else panic("these tests roll dice")
    Int(throw.faces[0][0])
  })
}

// Which of the first `count` rolls each result in the story has the dice of, or -1 for none.
pub fn origins(tale: Journal, count: Size) -> List<Int> {
  tale.editor.story.places
    .filter(place => place.is_present)
    .map(place => if tale.origin(place.roll) < count { tale.origin(place.roll) } else { -1 })
}

// What a player may do between rolls, besides typing.
pub type Edit = move(Motion) | delete(Motion) | undo | redo | reopen
pub type Edits = List<Edit> where 1 <= it.size <= 6

// `check` is called after each.
pub fn make_edits(edit tale: Journal, edits: [Edit], check: fn(Journal)) {
  for change in edits {
    match change {
      :move(motion) => tale.write(:move(motion))
      :delete(motion) => tale.write(:delete(motion))
      :undo => tale.write(:undo)
      :redo => tale.write(:redo)
      :reopen => reopen(edit tale)
    }

    check(tale)
  }
}

pub type Bonus = Int where 0 <= it <= 2
pub type Hero = mira | bram | pell | odile

pub table Kind | sides: Int {
  four         | 4
  six          | 6
  twenty       | 20
}

pub table Lead | words: Str {
  nothing      | " "
  comma        | ", "
  slash        | "/"
  mira         | " Mira "
  then_mira    | ". Then Mira "
  long         | " and the goblin by the door swings his rusty axe for "
}

// Tab is pressed at the end of the sentence, and after each clause that pauses.
pub data Clause { lead: Lead, bonus: Bonus, has_second_die: Bool, pauses: Bool }

pub type Clauses = List<Clause> where it.size <= 5

pub fn write_sentence(edit tale: Journal, clauses: [Clause], new_words: Str? = none) {
  var unrolled = 0
  for clause in clauses {
    _ = press(edit tale, "{new_words else clause.lead.words}d100+{clause.bonus}")
    if clause.has_second_die { _ = press(edit tale, "+d4") }
    unrolled += 1
    if clause.pauses { _ = press(edit tale, "\t".repeat(replace(edit unrolled, 0))) }
  }

  _ = press(edit tale, "\t".repeat(unrolled))
}
