import ./dice
import ./tables { Mistake }

const source = "# war\nx\n# warden\nx\n# loot\nx"

fn prospect_of(typed: Str, mistake: Mistake? = none) -> Prospect? {
  var tale = Journal.new()
  tale.write(:write(typed))
  at_cursor(tale, tables.parse(source), mistake.map(found => found.text()), none)?.prospect
}

test "dice have odds, unless they aren't allowed" {
  expect prospect_of("Hit for 2d2") == :throw(dice.parse("2d2"), Odds { low: 2, ways: [1, 2, 1] })
  expect prospect_of("Hit for d1") == :refuse("A die has from 2 to 100 sides.")
  expect prospect_of("Hit") is none
}

test "a table is only rolled by its whole name" {
  expect prospect_of("@war") == :draw("war")
  expect prospect_of("@Wa") == :complete("wa", ["war", "warden"])
  expect prospect_of("@peace") == :refuse("There's no table called peace.")
  expect prospect_of("@war", Mistake { line: 2, message: "No." })
    == :refuse("Line 2 of the tables: No.")
}

test "the last odds aren't shown for other dice, or for a roll that's waiting" {
  known = tables.parse(source)
  var tale = Journal.new()
  tale.write(:write("d2"))
  last = at_cursor(tale, known, none, none)
  _ = tale.roll(Request { source: :dice(dice.parse("d2")), from: 0, to: 2 }, known)
  tale.write(:undo)
  expect at_cursor(tale, known, none, last)?.prospect is some(:bring_back(_, 0))
  tale.write(:write("0"))
  expect at_cursor(tale, known, none, last)?.prospect is some(:throw(_, counted))
    and counted.high() == 20
}
