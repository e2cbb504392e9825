# Reviews

## 2027-01-08, of ccb7eb6 (Ctrl-D)

I played the built program on a terminal. These turned up nothing:
- The ticket's eight cases, and 700 random fights with stretches deleted and retyped by Tab and Ctrl-D.
- About 60,000 random steps, with odd text, small screens, reopening, and tables that change their kind.
  Nothing panicked, and every reopening gave the same export.
- The chance of a target for 150 sums with `kh`, `kl` and subtracted dice, against a count of every throw.
- A kill, other signals, a closed terminal, a second copy, a journal cut short and a folder moved while open.
- 1,500 rolls in one paragraph and then all undone, a paragraph of 200 KB, and a deck of 20,000 cards.
  The slowest was that paragraph, at 0.1 s a key.

### Bugs, worst first
Each starts with a new journal. The numbers are those that fell for me.

1. **Ctrl-D takes a die from an expression that's waiting for it, which then gets a second try.**
   - Input: roll `Mira attacks d100` (52), and press Ctrl-Z. Type ` and Bram attacks `, and press Ctrl-D
     and then Tab.
   - Right: Mira has 52, and Bram a new die. Her dice are in their place after their words (rules 1 and 7),
     and the panel says that Tab brings her roll back. README.md says that Ctrl-D treats a deleted roll "as
     typing the expression would", and typing Bram's `d100` and pressing Tab twice does leave Mira her die.
   - Seen: "Mira attacks 47 and Bram attacks 52", with no warning, and no line marked deleted.
   - A correction goes the same way. Roll `One goblin d20+5>=15` (the die was 16), and press Backspace.
     Type `d20+d4+5>=15, the next `, and press Ctrl-D and then Tab. The first goblin's d20 became 19, and
     the second had the 16. With the second expression typed instead, the first keeps its die.
2. **A penalty in front of the dice is added, so a failure is called a success.**
   - Input: `Mira lifts it with -2+d20>=10`, and Tab.
   - Right: 9/20 = 45%, as for `d20-2>=10`, and a die of 8 gives "6 (failure)". NOTES.md says that numbers
     in front of the dice count if there are no spaces. Refusing it would be fair too.
   - Seen: it's taken as `d20+2>=10`, with 13/20 = 65%. A die of 8 gave "Mira lifts it with -10 (success)".
     `-2 + d20 >= 10` does the same, and `-d4+d20>=10` shows 67.5% where 42.5% is right.
3. **The export shows stray asterisks where a result touches another, or a target's result touches a letter.**
   - Input: roll `攻击d20>=10`, type `然后` and export. Or roll `Goblins d20+5>=15`, press Ctrl-D twice
     and export.
   - Right: story.md reads as the story did, with its results in bold. SPEC.md asks for a readable story.
   - Seen: a CommonMark renderer (rustdoc's) shows `攻击**16 (success)**然后` and
     `Goblins **21 (success)****18 (success)**11 (failure)`, with the asterisks. A 10 and a 9 side by side
     show as `10****9`.
4. **Once a table has lost its dice, one deleted roll hides another, which gets a second try.**
   - Input: roll `The ogre is @reaction+1` and then ` and the troll is @reaction` ("wary"). Delete it all
     with Ctrl-W, and take `(2d6)` off that table's heading. Type `The troll seems ` and press Ctrl-D, or
     roll `@reaction` there with Tab.
   - Right: "wary". Roll 2 waits and isn't set aside, and NOTES.md says that it comes back if it's written
     the same way.
   - Seen: a new roll 3, "12 friendly", while roll 2 stays deleted.

### For the owner to decide
I tried each of these. They look deliberate, and all but the last are in README.md or NOTES.md, but they could
hurt a player.

- **Ctrl-D may not repeat what Tab has just rolled.** Press Ctrl-D for one goblin too many, undo it, and roll
  `Damage d6`. Next round, `d20+5>=15` brings the spare die back with no new line, so Ctrl-D gives the next
  goblin a d6. The ticket does say "the last line of the list".
- **Ctrl-D takes someone else's deleted roll with no warning** (NOTES.md's first question), and the bottom line
  reads as for a new roll. Ctrl-Z doesn't send it back. After Ctrl-D had taken Mira's deleted `d20+3` into
  another paragraph and I had undone that, `d20+d4+3` in her place threw her d20 again (13, then 11).
  Undoing a Tab does the same.
- **A roll that's set aside turns up in the next row of results.** Set aside the deleted third roll of
  "Goblins attack 19, 15, 18". Later, roll `Wolves bite d20`, type `, ` and press Ctrl-D: it's the 18, and
  Ctrl-K is refused there. Both count as coming after no words, though the list says "set aside, after
  “Goblins attack 19, 15,”". Ctrl-D makes such rows common.
- **Ctrl-D runs results together, and splits words.** Roll `[+2d6` (8), press Ctrl-D (7) and type ` coins]`:
  that's 87 coins. Inside a word, it gives "gob19 (success)lin".
- **One more word makes a correction a second try.** Undo `Mira attacks d20` (18), and change it to
  `Then Mira attacks d20+d4`: the d20 is thrown again (5). Renaming a table gives a second try too.
- **A spaced minus in front is left out of a target.** `10 - d6>=5` gave "10 - 3 (failure)", and
  `5 - 2 + d20 >= 10` is rolled as `d20+2>=10`.
- **Rewording a card puts it back.** With `moon` dealt, changing it to `Moon` let it be dealt again at once.
- **Counters' names.** `[=10 Andrea] [=7 Andreas]` leaves one counter, "Andrea: 7". Knives and a knife are two.
- **An outside edit of tables.txt is lost with no message** if it comes within half a second of a key on the
  tables page. And a tables.txt saved in Windows-1252 with an "é" in it keeps the story from opening.
- **Ctrl-D is refused while a roll waits from before its table had dice** (NOTES.md's second question). It says
  why, and nothing is lost.
- **Campaigns can't share tables.txt by a link.** If it leads out of the folder, the journal doesn't open, and
  says "access is denied".
