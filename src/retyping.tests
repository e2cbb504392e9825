// Which deleted roll comes back when the same dice are typed again, and where Tab starts.
import system { FakeDisk }
import ./dice
import ./journal { Journal, Request }
import ./keys { backspace, delete, home, left, right, undo, up }
import ./players { Players, load_dice }
import ./typing {
  Bonus, Clause, Clauses, Direction, Edits, Hero, delete_all, delete_at_cursor, delete_range, faces,
  make_edits, press, reopen, roll, roll_the_rest, write_sentence,
}

with Fs, Disk, FileInfo, FileControl = FakeDisk.new()

// The story after typing `first`, deleting it all, and typing `second`.
fn retyped(first: Str, second: Str) -> Text {
  var tale = Journal.new()
  _ = press(edit tale, first)
  delete_all(edit tale, each(Direction.all))
  if each(false, true) { reopen(edit tale) }
  press(edit tale, second)
}

test "undoing, retyping and reopening all give the same result" {
  var players = Players.new()
  load_dice([1, 20])
  expect players.press("Sneak: d20\t").contains("Roll 1: d20 → 1 ")
  expect players.press(undo).contains("Sneak: d20")
  expect players.press("\t").contains("Sneak: 1 ")
  _ = players.press(backspace)
  _ = players.pause()

  var later = Players.new()
  expect later.story() == "Sneak: "
  expect later.press("1d20\t").contains("Sneak: 1 ")
  expect later.press(" and d20\t").contains("Sneak: 1 and 20")
}

test "a result outlives its table" {
  var players = Players.new()
  load_dice([1])
  _ = players.press("@weather\t{undo}")
  players.use_tables(each("", "# weather\nfrogs", "a mistake"))
  _ = players.press("\t")
  expect players.story() == "a thin drizzle"
}

test "a roll that's undone comes back, though another was undone just in front of it" {
  var tale = Journal.new()
  _ = press(edit tale, "d100\t")
  tale.write(:move(:story_start))
  expect press(edit tale, "d100 \t") == "20 10"
  expect press(edit tale, "^^^\t") == "10"
}

test "undoing and redoing part of a deletion keeps its rolls in order" {
  var tale = Journal.new()
  _ = press(edit tale, "d100\t d100\t")
  delete_all(edit tale, :forward)
  tale.write(:undo)
  tale.write(:redo)
  expect press(edit tale, "d100\t d100\t") == "10 20"
}

test "correcting one bonus in a retyped sentence leaves both dice with their owners" {
  var players = Players.new()
  load_dice([89, 54])
  expect players.press("Mira d100+3\t Bram d100+4\t").contains("Mira 92 Bram 58")
  expect players.press("{backspace.repeat(13)}Mira d100+4").contains("the dice of roll 1")
  expect players.press("\t Bram d100+4\t").contains("Mira 93 Bram 58")
}

test "a bonus that's corrected to match another roll's doesn't take that roll's die" {
  expect retyped("Mira d100+3\t Bram d100+4\t", "Mira d100+4\t Bram d100+4\t") == "Mira 14 Bram 24"
}

test "dice stay in their places when the words change too" {
  (second, story) = each(
    ("d100+4\t d100+3\t", "14 23"),
    ("Mira gets d100+4 now\t, Bram d100+4\t", "Mira gets 14 now, Bram 24"),
  )
  expect retyped("Mira rolls d100+3\t and Bram gets d100+4\t", second) == story
}

test "a roll that was cut earlier doesn't take the place of the one that's retyped" {
  var tale = Journal.new()
  _ = press(edit tale, "Mira d100\t. Mira d100\t")
  tale.write(:move_to(8))
  expect press(edit tale, "<".repeat(8)) == "Mira 20"
  delete_all(edit tale, each(Direction.all))
  if each(false, true) { reopen(edit tale) }
  expect press(edit tale, "Mira d100\t") == "Mira 20"
}

test "a sentence that's deleted in two goes still comes back in order" {
  var tale = Journal.new()
  _ = press(edit tale, "d100\t and d100\t")
  tale.write(:move_to(1))
  _ = press(edit tale, "<")
  delete_all(edit tale, each(Direction.all))
  (keys, story) = each(("d100\t and d100\t", "10 and 20"), ("She d100\t he d100\t", "She 10 he 20"))
  expect press(edit tale, keys) == story
}

test "a die waits where it last stood, and not where it stood before it was corrected" {
  var tale = Journal.new()
  _ = press(edit tale, "\nd100\t d100\t<<<")
  tale.write(:move(:story_start))
  expect press(edit tale, "d100+1\t") == "11\n"
  _ = press(edit tale, "<")
  if each(false, true) { reopen(edit tale) }
  tale.write(:move(:story_end))
  expect press(edit tale, "d100\t") == "\n20"
}

test "in another paragraph, the roll that was written the same way comes back" {
  var tale = Journal.new()
  _ = press(edit tale, ".\nd100+3\t d100+4\t<<<")
  tale.write(:move(:story_start))
  expect press(edit tale, "d100+4\t d100+3\t") == "24 13.\n"
}

test "a roll that's retyped with its words keeps its die, though it now comes first" {
  expect retyped("Go! Mira d100+3\t, the ox d100+4\t", "Go! The ox d100+4\t, Mira d100+3\t")
    == "Go! The ox 24, Mira 13"
}

test "a roll that's left out of the retyped sentence doesn't take the next one's place" {
  expect retyped("Mira d100\t Pell d100\t Bram d100\t", "Mira d100\t Bram d100\t")
    == "Mira 10 Bram 30"
}

test "a roll goes with the words that it had when it was deleted" {
  var tale = Journal.new()
  _ = press(edit tale, "A d100\t B d100\t")
  tale.write(:move_to(5))
  _ = press(edit tale, "<A")
  tale.write(:move_to(1))
  expect press(edit tale, "<B") == "B 10 A 20"
  delete_all(edit tale, each(Direction.all))
  expect press(edit tale, "B d100\t A d100\t") == "B 10 A 20"
}

test "a roll that came back after new words keeps them when it's undone" {
  expect retyped("A d100\t<<<B d100\t B d100\t", "B d100\t^\t") == "B 10"
}

test "a word isn't taken for the end of a longer one" {
  expect retyped("she d100\t he d100\t", "He d100\t") == "He 20"
}

test "a sentence can be retyped whole, and then rolled" {
  (first, second, story) = each(
    ("Mira d100\t Bram d100\t", "Mira d100 Bram d100\t\t", "Mira 10 Bram 20"),
    ("Mira d100+3\t Bram d100+4\t", "Mira d100+4 Bram d100+5.\t\t", "Mira 14 Bram 25."),
    ("d100 or d100 or d100\t\t\t", "d100 or d100 or d100\t\t\t", "30 or 20 or 10"),
  )
  expect retyped(first, second) == story
}

test "a sentence of tables and dice that's retyped whole reads as it did" {
  var players = Players.new()
  _ = players.press("@name\t, d6\t, @name\t, d6\t, @name\t.")
  first = players.story()
  screen = players.press("{backspace.repeat(14)}@name, d6, @name, d6, @name.")
  expect screen.contains("Tab brings back roll 1")
  _ = players.press("\t".repeat(5))
  expect players.story() == first
}

test "a sentence that's retyped whole keeps its order where the words can't tell" {
  (first, second, story) = each(
    ("Stats: d100\t, d100\t, d100\t", "Stats: d100, d100, d100\t\t\t", "Stats: 10, 20, 30"),
    ("Mira d100\t Bram d100\t", "She d100 he d100\t\t", "She 10 he 20"),
  )
  expect retyped(first, second) == story
}

test "a retyped sentence that mixes two kinds of dice keeps its order" {
  keys = "A d100+d4 A d100 A d100+d4 A d100\t\t\t\t"
  var tale = Journal.new()
  first = press(edit tale, keys)
  delete_all(edit tale, each(Direction.all))
  expect press(edit tale, keys) == first
}

test "a roll that's undone keeps its die, though another is typed before Tab is pressed" {
  var tale = Journal.new()
  keys = each("Mira d100\t^ and Bram d100\t\t", "Mira d100 and\t^ Bram d100\t\t")
  expect press(edit tale, keys) == "Mira 10 and Bram 20"
}

test "a roll that's added in front of a retyped one is the new one, if both are typed first" {
  expect retyped("Mira d100\t", "Pell d100 mira d100\t\t") == "Pell 20 mira 10"
}

test "with the cursor inside an expression, Tab rolls that one" {
  var tale = Journal.new()
  _ = press(edit tale, "We use a d100\t^ so Mira d100")
  tale.write(:move(:left))
  expect press(edit tale, "\t") == "We use a d100 so Mira 10"
}

test "dice that are only mentioned take no roll's place" {
  mention = each("We roll d100 each:", "d100 each:")
  sentence = "{mention} d100\t, d100\t"
  expect retyped(sentence, sentence) == "{mention} 10, 20"
}

test "dice that are mentioned after the same long clause take no roll's place" {
  clause = "and the goblin by the door swings his rusty axe for"
  sentence = "{clause} d100 {clause} d100\t"
  expect retyped(sentence, sentence) == "{clause} d100 {clause} 10"
}

test "dice that the new wording mentions take no roll's place, if none is left for them" {
  expect retyped("Mira d100\t", "A d100 gives d100\t") == "A d100 gives 10"
}

test "dice that are mentioned before another roll don't change the order" {
  var tale = Journal.new()
  _ = press(edit tale, "d100 d100\t d100\t B d100\t<<<<<")
  expect press(edit tale, "B d100\t d100\t") == "d100 10 B 30 20"
  expect press(edit tale, "<<<<<d100\t d100\t") == "d100 10 30 20"
}

test "a sentence that's retyped across a space or a line break keeps its dice in order" {
  sentence = "Arrows hit for d100 and d100 and d100."
  (blank, keys) = each(
    (" ", "{left.repeat(8)}{backspace.repeat(30)}{right}{sentence} "),
    ("\r", "{up}{home}{delete.repeat(30)}{left}\r{sentence}"),
  )
  var players = Players.new()
  load_dice([99, 96, 58])
  _ = players.press("Ambush!{blank}{sentence.replace("d100", "d100\t")}{blank}We run.")
  first = players.story()
  _ = players.press("{keys}\t\t\t")
  expect players.story() == first and players.list().size == 3
}

test "rolls with only spaces between their places each keep their own" {
  var tale = Journal.new()
  first = press(edit tale, "Stats: d100\t d100\t d100\t")
  for at in each([8, 9, 10], [12, 10, 8]) {
    tale.write(:move_to(at))
    tale.write(:delete(:left))
  }

  for at in each([7, 9, 11], [9, 8, 7], [8, 10, 7]) {
    tale.write(:move_to(at))
    _ = press(edit tale, each("d100\t", "*"))
  }

  expect press(edit tale, "") == first
}

test "two lines that have the same words each keep their own roll" {
  (at, story) = each((0, "Orc 10\n"), (1, "\nOrc 20"))
  var tale = Journal.new()
  _ = press(edit tale, "Orc d100\t\nOrc d100\t<<<<<")
  delete_range(edit tale, 0, 5, each(Direction.all))
  tale.write(:move_to(at))
  expect press(edit tale, "Orc d100\t") == story
}

type Cast = List<(Hero, Bonus)> where it.size <= 6
data Rewrite { cast: Cast, direction: Direction, undo_count: u8, reopens: Bool, rolls_last: Bool }
type Rewrites = List<Rewrite> where it.size <= 6

test "each hero keeps their die, however the sentence is rewritten" (rewrites: Rewrites) {
  var tale = Journal.new()
  for hero in Hero.all { _ = press(edit tale, "{hero.name} d100\t, ") }
  for rewrite in rewrites {
    size = tale.editor.story.text.size
    delete_all(edit tale, rewrite.direction)
    for _ in 0..min(rewrite.undo_count, size) { tale.write(:undo) }

    // The cursor isn't moved, so this is part of the same deletion.
    delete_at_cursor(edit tale, size, rewrite.direction)
    if rewrite.reopens { reopen(edit tale) }

    var cast = List<Hero>()
    for (hero, bonus) in rewrite.cast {
      if cast.has(hero) { continue }
      cast.push(hero)
      _ = press(edit tale, "{hero.name} d100+{bonus}{if rewrite.rolls_last { "" } else { "\t" }}, ")
    }

    if rewrite.rolls_last { _ = press(edit tale, "\t".repeat(cast.size)) }
    expect faces(tale) == cast.map(hero => 10 * Int(hero) + 10)
  }
}

type Retelling = reworded | extended(Clauses)

test "a retold sentence keeps its dice in order, whenever Tab is pressed" (
  clauses: Clauses,
  pauses: [Bool; 5],
  retelling: Retelling,
  direction: Direction,
  reopens: Bool,
) {
  var tale = Journal.new()
  start = press(edit tale, "We settle it with a d100 each:").size
  write_sentence(edit tale, clauses)
  before = faces(tale)
  delete_range(edit tale, start, tale.editor.story.text.size, direction)
  if reopens { reopen(edit tale) }
  again = List.filled_by(clauses.size, i => Clause { ..clauses[i], pauses: pauses[i] })
  match retelling {
    :reworded => write_sentence(edit tale, again, " anew ")
    :extended(more) => write_sentence(edit tale, again + more)
  }

  expect faces(tale).first_items(before.size) == before
  expect tale.editor.story.text.count("d100") == 1 and tale.editor.story.text.contains("d100 each")
}

test "the same keys write the same sentence again, whichever dice it only mentions" (
  clauses: Clauses,
) {
  keys =
    clauses.map(clause => "{clause.lead.words}d100{if clause.pauses { "\t" } else { "" }}").join("")
  var tale = Journal.new()
  first = press(edit tale, keys)
  delete_all(edit tale, each(Direction.all))
  expect press(edit tale, keys) == first
}

// Rolls just this die, even if what's left of an undone expression would join up with it.
fn type_and_roll(edit tale: Journal, bonus: Bonus) -> Request {
  from = tale.editor.cursor
  tale.write(:write("d100+{bonus}"))
  request = Request { source: :dice(dice.parse("d100+{bonus}")), from, to: from + 6 }
  roll(edit tale, request)
  request
}

type Step = roll(Bonus) | name(Hero) | edits(Edits)
type Steps = List<Step> where it.size <= 60
fn expect_each_face_once(tale: Journal) { expect Set.of(faces(tale)).size == faces(tale).size }

// `check` is called after each roll.
fn played(steps: [Step], check: fn(Journal, Request)) -> Journal {
  var tale = Journal.new()
  _ = press(edit tale, " d100\t".repeat(3))
  for step in steps {
    match step {
      :roll(bonus) => if Random.below.calls.size < 10 {
        request = type_and_roll(edit tale, bonus)
        check(tale, request)
      }
      :name(hero) => tale.write(:write(" {hero.name} "))
      :edits(edits) => make_edits(edit tale, edits, expect_each_face_once)
    }

    expect_each_face_once(tale)
  }

  tale
}

test "after any edits, undoing a roll and rolling again changes nothing" (steps: Steps) {
  _ = played(steps, (tale, request) => {
    var again = copy tale
    again.write(:undo)
    roll(edit again, request)
    expect faces(again) == faces(tale) and again.rolls == tale.rolls
  })
}

test "after any edits, a stretch that's retyped has the dice that stood there" (
  steps: Steps,
  direction: Direction,
  start: u8,
  size: u8,
  bonus: Bonus,
) {
  var tale = played(steps, (_, _) => {})
  tale.write(:move_to(start % (tale.editor.story.text.size + 1)))
  before = copy tale
  delete_at_cursor(edit tale, size, direction)

  deleted = before.editor.story.text.size - tale.editor.story.text.size
  for index, piece in before.editor.story.pieces(tale.editor.cursor, tale.editor.cursor + deleted) {
    match piece {
      :words(words) => tale.write(:write(words))
      :roll(_) => _ = type_and_roll(edit tale, (bonus + index) % 3)
    }
  }

  expect faces(tale) == faces(before)
}

table Blank  | text: Str {
  space      | " "
  line_break | "\n"
  empty_line | " \n\n"
}

// Of two deleted sentences that begin alike, it's rightly the nearer that comes back.
fn one_sentence(clauses: [Clause]) -> Clauses {
  clauses.filter(clause => clause.lead != :then_mira)
}

test "a sentence keeps its dice, wherever its retyping starts in the blanks around its place" (
  clauses: Clauses,
  neighbors: [Clauses; 2],
  blanks: [Blank; 4],
  gains_a_die: [Bool; 2],
  start: u8,
  direction: Direction,
  reopens: Bool,
) {
  // The sentences on either side are deleted too, so their rolls wait among the same blanks.
  var tale = Journal.new(), spans = List<(Size, Size)>()
  _ = press(edit tale, "Ambush!")
  for index, sentence in [one_sentence(neighbors[0]), clauses, one_sentence(neighbors[1])] {
    _ = press(edit tale, blanks[index].text)
    from = tale.editor.cursor
    _ = press(edit tale, "{Hero.all[index].name} d100\t")
    write_sentence(edit tale, sentence.first_items(2))
    _ = press(edit tale, ".")
    spans.push((from, tale.editor.cursor))
  }

  _ = press(edit tale, "{blanks[3].text}(We run.)")
  for (from, to) in [spans[2], spans[0]] { delete_range(edit tale, from, to, direction) }
  (before, cut) = (faces(tale), spans[0].1 - spans[0].0)
  delete_range(edit tale, spans[1].0 - cut, spans[1].1 - cut, direction)

  tale.write(:move_to("Ambush!".size + start % (1 + blanks.sum(blank => blank.text.size))))
  _ = press(edit tale, " {Hero.all[1].name} d100")
  if reopens {
    cursor = tale.editor.cursor
    reopen(edit tale)
    tale.write(:move_to(cursor))
  }

  for index, clause in clauses.first_items(2) {
    if clause.pauses { roll_the_rest(edit tale) }
    _ = press(edit tale, "{clause.lead.words}d100{if clause.has_second_die { "+d4" } else { "" }}")
    if gains_a_die[index] { _ = press(edit tale, "+d8") }
  }

  roll_the_rest(edit tale)
  expect faces(tale) == before
}
