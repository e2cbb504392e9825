import ./dice
import ./ranges
import ./tables { Mistake }

const source = "# war\nx\n# warden\nx\n# loot\nx"

fn prospect_of(typed: Str, mistake: Mistake? = none) -> Prospect? {
  var tale = Journal.new()
  tale.write(:write(typed))
  at_cursor(tale, tables.parse(source), mistake.map(found => found.text()), none)?.prospect
}

test "dice have odds, unless they aren't allowed" {
  expect prospect_of("Hit for 2d2") == :throw(dice.parse("2d2"), Odds { low: 2, ways: [1, 2, 1] })
  expect prospect_of("Hit for d1") == :refuse("A die has from 2 to 100 sides.")
  expect prospect_of("Hit") is none
}

test "a table is only rolled by its whole name" {
  expect prospect_of("@war") == :draw("war")
  expect prospect_of("@Wa") == :complete("wa", ["war", "warden"])
  expect prospect_of("@peace") == :refuse("There's no table called peace.")
  expect prospect_of("@war", Mistake { line: 2, message: "No." })
    == :refuse("Line 2 of the tables: No.")
}

test "the last odds aren't shown for other dice, or for a roll that's waiting" {
  known = tables.parse(source)
  var tale = Journal.new()
  tale.write(:write("d2"))
  last = at_cursor(tale, known, none, none)
  _ = tale.roll(Request { source: :dice(dice.parse("d2")), from: 0, to: 2 }, known)
  tale.write(:undo)
  expect at_cursor(tale, known, none, last)?.prospect is some(:bring_back(_, 0))
  tale.write(:write("0"))
  expect at_cursor(tale, known, none, last)?.prospect is some(:throw(_, counted))
    and counted.high() == 20
}

const omens = """
  # omen (2d3)
  1-2 ash \{d100}
  3 bone @card
  4-5 crow \{d100}
  6 ash \{d100}
  7 dusk @sign+1
  # sign (d100)
  1+ far
  # card (deck)
  sun
  """

// The first word of the omen for a total, written out by hand.
fn omen_for(total: Int) -> Text {
  if total <= 2 or total == 6 { return "ash" }
  if total == 3 { "bone" } else if total <= 5 { "crow" } else { "dusk" }
}

type Few = Int where 1 <= it <= 3
type Bonus = Int where -3 <= it <= 3
data Way { count: Few?, keeps_one: Bool, bonus: Bonus, reopens: Bool }

fn Way.text(self) -> Text {
  bonus = if @bonus < 0 { "{@bonus}" } else { "+{@bonus}" }
  count = @count else return "@omen{bonus}"
  "@omen({count}d3{if @keeps_one { "kh1" } else { "" }}{bonus})"
}

fn Way.total(self, fallen: [Int]) -> Int {
  faces = fallen[..@count else 2].sorted()
  @bonus + if @keeps_one and @count is not none { faces[faces.size - 1] } else { faces.sum() }
}

// Deletes the result that's all of the story, if there is one, and types this in its place.
fn retype(edit tale: Journal, way: Way) -> Preview {
  tale.write(:delete(:left))
  if way.reopens { tale = Journal.from_json(tale.to_json()) }
  tale.write(:write(way.text()))
  at_cursor(tale, tables.parse(omens), none, none) else panic("it's an expression")
}

// Rolls with these as the next faces, and returns the phrase.
fn press_tab(edit tale: Journal, shown: Preview, faces: [Int]) -> Text {
  for face in faces { Random.below.answer_next(face - 1) }
  id = tale.roll(shown.request() else panic("it can be rolled"), tables.parse(omens))
  tale.rolls[id].result()
}

test "each line of a dice table comes up in just the share of throws that's shown" (
  earlier: Way?,
  way: Way,
) {
  var tale = Journal.new(), fallen = 0
  if earlier is some(first) {
    shown = retype(edit tale, first)
    _ = press_tab(edit tale, shown, [])
    fallen = first.count else 2
  }

  shown = retype(edit tale, way)
  further = max((way.count else 2) - fallen, 0)
  results = List.filled_by(3.pow(further), fall => {
    var draft = copy tale
    press_tab(edit draft, shown, List.filled_by(further, die => 1 + fall / 3.pow(die) % 3))
  })

  :look_up(_, counted) | :look_up_again(_, _, counted) = shown.prospect else return
  table = tables.parse(omens).by_name.values()[0]
  var ways = Map<Text, i128>()
  for index, chance in ranges.chances(table.ranges, counted) {
    expect chance.out_of == results.size
    ways.get_or_insert(table.entries[index].text.cut(' ').0, 0) += chance.ways
  }

  for word, count in ways {
    expect results.count(text => text.starts_with(word)) == count
  }
}

type Ways = List<Way> where it.size <= 12

test "however a table roll is corrected, each die falls once and each line is rolled once" (
  ways: Ways,
  dice_faces: [Few; 3],
) {
  faces = dice_faces.map(face => Int(face))
  var tale = Journal.new(), fallen = 0, phrases = Map<Text, Text>()
  for way in ways {
    needed = max(way.count else 2, fallen)
    shown = retype(edit tale, way)
    phrase = press_tab(edit tale, shown, faces[fallen..needed])
    fallen = needed

    word = omen_for(way.total(faces))
    expect phrase.starts_with(word) and phrases.get_or_insert(word, phrase) == phrase

    // Each line takes one random number.
    expect Random.below.calls.size == fallen + phrases.size
  }
}
