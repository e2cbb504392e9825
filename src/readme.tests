// What README.md shows a new player is what the program does.
import system { FakeDisk }
import ./players { Players, load_dice, shows_row }

with Fs, Disk, FileInfo, FileControl = FakeDisk.new()

const readme: [u8] = embed "../README.md"

// The indented block that comes after these words.
fn block_after(words: Str) -> Text {
  text = readme.utf8() else panic("README.md is text")
  (_, some(rest)) = text.cut_text("{words}\n\n") else panic("README.md has these words")
  lines = rest.lines()
  size = lines.find_where(line => not line.is_empty() and not line.starts_with("    ")) else 0
  lines[..size].map(line => line.trim()).join("\n")
}

test "the README's example gives the story, the counter and the export that it shows" {
  var players = Players.new()
  load_dice([1, 14, 1, 3])
  for line in block_after("press Tab and Enter.").lines() { _ = players.press("{line}\t\r") }
  expect players.story() == block_after("the story reads:")
  expect readme.contains("`coins` now stands at 6") and shows_row(players.press(""), "│ coins 6 │")
  expect players.exported() == block_after("holds this:")
}

test "the README's dice can all be rolled" {
  var players = Players.new()
  typed =
    each("2d6+1", "d%", "d8 - d4", "4d6kh3", "2d20kl1", "d20+3>=15", "42d6", "25d20", "16d100")
  _ = players.press("{typed}\t")
  expect players.story() == players.state.journal.rolls[0].result()
}
