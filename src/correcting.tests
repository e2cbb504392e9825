// Other dice in a deleted roll's place, which keep the faces that have fallen. dice_tables.tests
// has the corrections of a table roll.
import system { FakeDisk }
import ./journal { Journal }
import ./keys { backspace, left, right, undo, up }
import ./players { Players, load_dice, shows_row }
import ./preview
import ./tables { Tables }
import ./typing { Direction, Edits, Hero, Kind, Lead, delete_all, faces, make_edits, press, reopen }

with Fs, Disk, FileInfo, FileControl = FakeDisk.new()

test "adding a forgotten die keeps the one that has fallen" {
  var players = Players.new()
  load_dice([14, 2, 4])
  _ = players.press("Mira attacks d20+3\t{undo}{backspace.repeat(2)}+d4+3\t")
  expect players.story() == "Mira attacks 19"
  expect players.list()[1] == "2. d20+d4+3 → **19** — [14] + [2] + 3, correcting roll 1"
  expect players.press("\rBram sneaks d20").contains("Each total: 1/20 = 5%")
  expect players.press("\t").contains("Bram sneaks 4 ")
}

test "a die that's added for advantage stays with the roll, even while it's left off" {
  var players = Players.new()
  load_dice([8, 15])
  expect players.press("Mira attacks d20+3\t{backspace}2d20kh1+3\t").contains("Mira attacks 18 ")
  expect players.press("{backspace}d20+3\t").contains("Mira attacks 11 ")
  _ = players.press(backspace)
  players.reopen()
  expect players.press("2d20kl1+3\t").contains("2d20kl1+3 → 11   [8 (15)] + 3")
  expect Random.below.calls.size == 2
}

test "dice that are left off go to nobody else, and return in order" {
  var players = Players.new()
  load_dice([1, 2, 6, 4, 5])
  expect players.press("Damage 3d6\t{backspace}2d6\t").contains("Damage 3 ")
  expect players.press("\rBram falls d6\t").contains("Bram falls 4 ")
  expect players.press("{up}{backspace}4d6\t").contains("[1 2 6 5]")
  expect players.story() == "Damage 14\nBram falls 4" and Random.below.calls.size == 5
}

test "dice of another kind correct nothing" {
  var players = Players.new()
  load_dice([2, 7])
  expect players.press("Damage d6\t{backspace}d8\t").contains("Damage 7 ")
  expect players.list()[1] == "2. d8 → **7** — [7]"
  expect players.press("\rBram falls d6").contains("Tab brings back roll 1")
}

test "the panel says which dice a correction keeps, and which it throws" {
  (typed, shown) = each(
    ("4d6+d8+d4", "Tab keeps 2d6 [5 2], d8 [7] from roll 1, and throws 2d6, d4."),
    ("d6+2d6kh1", "Tab keeps d6 [5], d6 [2] from roll 1, and throws d6."),
    ("d6", "Tab keeps d6 [5] from roll 1, and throws nothing."),
  )
  var players = Players.new()
  load_dice([5, 2, 7])
  expect players.press("Damage 2d6+d8\t{backspace}{typed}").contains(shown)
}

test "a correction's odds allow for the dice that stay" {
  (typed, title, shown) = each(
    ("d20+d4+3>=21", "18 to 21, in 4 ways", "21 or more: 1/4 = 25%"),
    ("2d20kh1", "14 to 20, in 20 ways", "Likeliest is 14: 7/10 = 70%"),
    ("2d20kl1>14", "1 to 14, in 20 ways", "More than 14: impossible"),
    ("d20>=12", "already rolled", "throws nothing"),
  )
  var players = Players.new()
  load_dice([14, 1])
  screen = players.press("Mira attacks d20+d6\t{backspace}{typed}")
  expect screen.contains("{typed}: {title}") and screen.contains(shown)
}

test "a correction keeps its die from either side of a space" {
  keys = each("{backspace}{backspace}{right}d20+d4+3 ", "{backspace}{left} d20+d4+3")
  var players = Players.new()
  load_dice([2, 4])
  _ = players.press("Mira attacks d20+3\t and misses.{left.repeat(12)}{keys}\t")
  expect shows_row(players.story(), "Mira attacks 9 and misses.")
  expect players.list()[1] == "2. d20+d4+3 → **9** — [2] + [4] + 3, correcting roll 1"
}

test "other dice correct a roll only in its place, after its words" {
  (keys, face) = each(
    ("Mira d100\t<d100+d4\t", 10),
    ("Mira d100\t<<<<<<Now, MIRA d100+d4 hits\t", 10),
    ("d100\t<d100+d4\t", 10),
    ("Mira d100\t<Bram d100+d4\t", 20),
    ("Mira d100\t<\nd100+d4\t", 20),
    ("d100\t<Mira d100+d4\t", 20),
  )
  var tale = Journal.new()
  _ = press(edit tale, keys)
  expect faces(tale) == [face]
}

test "the same words somewhere else correct nothing" {
  var tale = Journal.new()
  _ = press(edit tale, each("\n", ". ") + "Mira d100\t<")
  tale.write(:move(:story_start))
  _ = press(edit tale, "Mira d100+d4\t")
  expect faces(tale) == [20]
}

test "typing that starts beyond a word or a full stop isn't in a roll's place" {
  var tale = Journal.new()
  _ = press(edit tale, "Mira d100\t{each(".", " so")}\n")
  tale.write(:move_to(6))
  tale.write(:delete(:left))
  tale.write(:move(:story_end))
  _ = press(edit tale, "Mira d100+d4\t")
  expect faces(tale) == [20]
}

test "a correction comes before another roll, unless that has the same dice, place and words" {
  (other, face) = each(("Bram", 20), ("Mira", 10))
  var tale = Journal.new()
  _ = press(edit tale, ". {other} d100+d4\t")
  tale.write(:move(:story_start))
  _ = press(edit tale, "Mira d100\t")
  delete_all(edit tale, each(Direction.all))
  _ = press(edit tale, "Mira d100+d4\t")
  expect faces(tale) == [face]
}

test "the same dice after their own words come before a correction, with a roll across blanks too" {
  var players = Players.new()
  load_dice([10, 20, 2, 30, 3])
  _ = players.press("Mira d100\t. Mira d100+d4\t Pell d100+d4\t")
  _ = players.press(backspace.repeat(6) + left + backspace.repeat(14))
  expect players.story() == " "
  _ = players.press("Mira d100+d4\t")
  expect players.story() == "Mira 22 "
  expect players.list().map(line => line.contains("deleted")) == [true, false, true]
}

test "a roll and its correction wait as one, for the dice of either" {
  var tale = Journal.new()
  _ = press(edit tale, "Mira d100\t<d100+d4\t<")
  _ = press(edit tale, each("Bram d100\t Pell d100+d4\t", "Bram d100+d4\t Pell d100\t"))
  expect faces(tale) == [10, 20]
}

test "Tab goes back to a correction, before a later expression can take its die" {
  (keys, expected) = each(
    ("Mira d100\t^+d4 and Bram d100\t\t", [10, 20]),
    ("d100\t, d100\t<<<<d100+d4, d100+d6\t\t", [10, 20]),
    ("Mira d100\t<<<<<<Pell d100+d4 Mira d100+d4\t\t", [20, 10]),
  )
  var tale = Journal.new()
  _ = press(edit tale, keys)
  expect faces(tale) == expected
}

test "repeated words don't put a sentence's corrections out of order" {
  axe = "and the goblin by the door swings his rusty axe for"
  (first, second) = each(
    ("A d100\t/d20\t A d100+d6\t/d20\t", "A d100+d8/d20+d8 A d100+d6+d8/d20+d8"),
    ("A d100+d6\t/d100\t A d100\t/d100\t", "A d100+d6+d8/d100+d8 A d100+d8/d100+d8"),
    ("{axe} d100+d4 d100 {axe} d100+d4\t\t\t", "{axe} d100+d4 d100 {axe} d100+d4 d100+d4"),
  )
  var tale = Journal.new()
  _ = press(edit tale, first)
  before = faces(tale)
  delete_all(edit tale, each(Direction.all))
  _ = press(edit tale, second + "\t".repeat(4))
  expect faces(tale).first_items(before.size) == before
}

test "other dice that a retyped sentence only mentions correct nothing" {
  keys = each("2d6 each: d6\t, d6+d4\t", "2d6 each: d20\t, d6\t, d6\t")
  var tale = Journal.new()
  first = press(edit tale, keys)
  delete_all(edit tale, each(Direction.all))
  expect press(edit tale, keys) == first
}

type Few = Int where 1 <= it <= 3
data Term { count: Few, kind: Kind, keeps_one: Bool }
type Handful = List<Term> where 1 <= it.size <= 3

fn written(handful: [Term]) -> Text {
  handful
    .map(term => "{term.count}d{term.kind.sides}{if term.keeps_one { "kh1" } else { "" }}")
    .join("+")
}

// The faces of one kind in the roll that's at this point of the story.
fn faces_at(tale: Journal, at: Size, kind: Kind) -> List<Int> {
  [_, :roll(id), _] = tale.editor.story.pieces(at, at + 1) else panic("no roll is there")
  :throw(throw) = tale.rolls[id].outcome else panic("these tests roll dice")
  var found = List<Int>()
  for index, pool in throw.dice.pools {
    if pool.sides == kind.sides { found.append(throw.faces[index].map(face => Int(face))) }
  }

  found
}

// All the dice that have fallen for one hero, in order.
type Tray { faces: Map<Kind, List<Int>> = Map() }

// Types the handful and rolls it. It has to use what's in the tray, and throw just what that lacks.
fn Tray.roll(edit self, edit tale: Journal, handful: [Term]) {
  thrown_before = Random.below.calls.size
  _ = press(edit tale, "{written(handful)}\t")
  for kind in Kind.all {
    edit fallen = @faces.get_or_insert(kind, [])
    wanted = handful.filter(term => term.kind == kind).sum(term => Int(term.count))
    thrown = Random.below.calls[thrown_before..].count(call => call.args.n == kind.sides)
    expect thrown == max(wanted - fallen.size, 0)

    shown = faces_at(tale, tale.editor.cursor - 1, kind)
    fallen.extend(shown.last_items(thrown))
    expect shown == fallen[..wanted]
  }
}

data Correction { hero: Hero, handful: Handful, retypes_name: Bool, reopens: Bool }
type Corrections = List<Correction> where it.size <= 12

test "whatever dice are added or taken away, none that has fallen is thrown again" (
  first: [Handful; 4],
  corrections: Corrections,
) {
  var tale = Journal.new(), trays = Hero.all.map(_ => Tray {})
  for index, hero in Hero.all {
    _ = press(edit tale, "\n{hero.name} ")
    trays[index].roll(edit tale, first[index])
  }

  for Correction { hero, handful, retypes_name, reopens } in corrections {
    edit tray = trays[Int(hero)]

    // Dice that share no kind with the roll don't correct it.
    if handful.all(term => tray.faces.get(term.kind)?.size == 0) { continue }
    place = tale.editor.story.places.filter(each => each.is_present)[Int(hero)]
    tale.write(:move_to(place.at + 1))
    _ = press(edit tale, "<")
    if retypes_name {
      _ = press(edit tale, "{"<".repeat(hero.name.size + 1)}{hero.name} ")
    }

    if reopens {
      reopen(edit tale)
      tale.write(:move_to(place.at))
    }

    tray.roll(edit tale, handful)
  }
}

data Retold { lead: Lead, handful: Handful, gains_a_die: Bool }
type Sentence = List<Retold> where it.size <= 5

test "a sentence can be retyped with more dice in any of its rolls, and then rolled" (
  sentence: Sentence,
) {
  var tale = Journal.new()
  for part in sentence {
    _ = press(edit tale, "{part.lead.words}{written(part.handful)}\t")
  }

  (before, thrown) = (faces(tale), Random.below.calls.size)
  delete_all(edit tale, :backward)
  for part in sentence {
    _ = press(edit tale, "{part.lead.words}{written(part.handful)}")
    if part.gains_a_die { _ = press(edit tale, "+d8") }
  }

  _ = press(edit tale, "\t".repeat(sentence.size))
  expect faces(tale) == before
  expect Random.below.calls.size == thrown + sentence.count(part => part.gains_a_die)
}

type Move = write(Hero?, Term) | tab | set_aside | edits(Edits)
type Moves = List<Move> where it.size <= 60

fn expect_each_roll_once(tale: Journal) {
  present = tale.editor.story.present_rolls()
  expect Set.of(present.map(id => tale.origin(id))).size == present.size
}

test "after any keys, a roll is in the story at most once, and Tab throws what the panel says" (
  moves: Moves,
) {
  var tale = Journal.new()
  for move in moves {
    pending = preview.at_cursor(tale, Tables.empty(), none, none)
    match move {
      :write(hero, term) => tale.write(:write(" {hero?.name else ""} {written([term])}"))
      :tab => if pending is some(shown) and shown.request() is some(request) {
        thrown_before = Random.below.calls.size
        _ = tale.roll(request, Tables.empty())
        var ways: i128 = 1
        for call in Random.below.calls[thrown_before..] { ways *= call.args.n }
        expect ways == match shown.prospect {
          :throw(_, counted) | :correct(_, counted) => counted.outcomes()
          else => 1
        }
      }
      :set_aside => if pending?.request() is some(request)
          and tale.waiting_roll(request) is some(id)
          and tale.can_set_aside(id, request) {
        _ = tale.set_roll_aside(request)
      }
      :edits(edits) => make_edits(edit tale, edits, expect_each_roll_once)
    }

    expect_each_roll_once(tale)
  }
}
