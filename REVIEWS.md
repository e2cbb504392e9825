# Reviews

Each is of the commit that it names. Most of their bugs have since been fixed, and README.md has today's limits.

## 2027-01-08, of ccb7eb6 (Ctrl-D)

I played the built program on a terminal. These turned up nothing:
- The ticket's eight cases, and 700 random fights with stretches deleted and retyped by Tab and Ctrl-D.
- About 60,000 random steps, with odd text, small screens, reopening, and tables that change their kind.
  Nothing panicked, and every reopening gave the same export.
- The chance of a target for 150 sums with `kh`, `kl` and subtracted dice, against a count of every throw.
- A kill, other signals, a closed terminal, a second copy, a journal cut short and a folder moved while open.
- 1,500 rolls in one paragraph and then all undone, a paragraph of 200 KB, and a deck of 20,000 cards.
  The slowest was that paragraph, at 0.1 s a key.

### Bugs, worst first
Each starts with a new journal. The numbers are those that fell for me.

1. **Ctrl-D takes a die from an expression that's waiting for it, which then gets a second try.**
   - Input: roll `Mira attacks d100` (52), and press Ctrl-Z. Type ` and Bram attacks `, and press Ctrl-D
     and then Tab.
   - Right: Mira has 52, and Bram a new die. Her dice are in their place after their words (rules 1 and 7),
     and the panel says that Tab brings her roll back. README.md says that Ctrl-D treats a deleted roll "as
     typing the expression would", and typing Bram's `d100` and pressing Tab twice does leave Mira her die.
   - Seen: "Mira attacks 47 and Bram attacks 52", with no warning, and no line marked deleted.
   - A correction goes the same way. Roll `One goblin d20+5>=15` (the die was 16), and press Backspace.
     Type `d20+d4+5>=15, the next `, and press Ctrl-D and then Tab. The first goblin's d20 became 19, and
     the second had the 16. With the second expression typed instead, the first keeps its die.
2. **A penalty in front of the dice is added, so a failure is called a success.**
   - Input: `Mira lifts it with -2+d20>=10`, and Tab.
   - Right: 9/20 = 45%, as for `d20-2>=10`, and a die of 8 gives "6 (failure)". NOTES.md says that numbers
     in front of the dice count if there are no spaces. Refusing it would be fair too.
   - Seen: it's taken as `d20+2>=10`, with 13/20 = 65%. A die of 8 gave "Mira lifts it with -10 (success)".
     `-2 + d20 >= 10` does the same, and `-d4+d20>=10` shows 67.5% where 42.5% is right.
3. **The export shows stray asterisks where a result touches another, or a target's result touches a letter.**
   - Input: roll `攻击d20>=10`, type `然后` and export. Or roll `Goblins d20+5>=15`, press Ctrl-D twice
     and export.
   - Right: story.md reads as the story did, with its results in bold. SPEC.md asks for a readable story.
   - Seen: a CommonMark renderer (rustdoc's) shows `攻击**16 (success)**然后` and
     `Goblins **21 (success)****18 (success)**11 (failure)`, with the asterisks. A 10 and a 9 side by side
     show as `10****9`.
4. **Once a table has lost its dice, one deleted roll hides another, which gets a second try.**
   - Input: roll `The ogre is @reaction+1` and then ` and the troll is @reaction` ("wary"). Delete it all
     with Ctrl-W, and take `(2d6)` off that table's heading. Type `The troll seems ` and press Ctrl-D, or
     roll `@reaction` there with Tab.
   - Right: "wary". Roll 2 waits and isn't set aside, and NOTES.md says that it comes back if it's written
     the same way.
   - Seen: a new roll 3, "12 friendly", while roll 2 stays deleted.

### For the owner to decide
I tried each of these. They look deliberate, and all but the last are in README.md or NOTES.md, but they could
hurt a player.

- **Ctrl-D may not repeat what Tab has just rolled.** Press Ctrl-D for one goblin too many, undo it, and roll
  `Damage d6`. Next round, `d20+5>=15` brings the spare die back with no new line, so Ctrl-D gives the next
  goblin a d6. The ticket does say "the last line of the list".
- **Ctrl-D takes someone else's deleted roll with no warning** (NOTES.md's first question), and the bottom line
  reads as for a new roll. Ctrl-Z doesn't send it back. After Ctrl-D had taken Mira's deleted `d20+3` into
  another paragraph and I had undone that, `d20+d4+3` in her place threw her d20 again (13, then 11).
  Undoing a Tab does the same.
- **A roll that's set aside turns up in the next row of results.** Set aside the deleted third roll of
  "Goblins attack 19, 15, 18". Later, roll `Wolves bite d20`, type `, ` and press Ctrl-D: it's the 18, and
  Ctrl-K is refused there. Both count as coming after no words, though the list says "set aside, after
  “Goblins attack 19, 15,”". Ctrl-D makes such rows common.
- **Ctrl-D runs results together, and splits words.** Roll `[+2d6` (8), press Ctrl-D (7) and type ` coins]`:
  that's 87 coins. Inside a word, it gives "gob19 (success)lin".
- **One more word makes a correction a second try.** Undo `Mira attacks d20` (18), and change it to
  `Then Mira attacks d20+d4`: the d20 is thrown again (5). Renaming a table gives a second try too.
- **A spaced minus in front is left out of a target.** `10 - d6>=5` gave "10 - 3 (failure)", and
  `5 - 2 + d20 >= 10` is rolled as `d20+2>=10`.
- **Rewording a card puts it back.** With `moon` dealt, changing it to `Moon` let it be dealt again at once.
- **Counters' names.** `[=10 Andrea] [=7 Andreas]` leaves one counter, "Andrea: 7". Knives and a knife are two.
- **An outside edit of tables.txt is lost with no message** if it comes within half a second of a key on the
  tables page. And a tables.txt saved in Windows-1252 with an "é" in it keeps the story from opening.
- **Ctrl-D is refused while a roll waits from before its table had dice** (NOTES.md's second question). It says
  why, and nothing is lost.
- **Campaigns can't share tables.txt by a link.** If it leads out of the folder, the journal doesn't open, and
  says "access is denied".

## 2027-01-08, of ada46e3 (a second look)

The code is the same, so the four bugs above still stand. I played the built program where that review
hadn't. These turned up nothing:
- 3,000 random sentences of two to four rolls, deleted in four ways and retyped with corrected dice or
  bonuses, some after reopening. Tab came after each expression or at the end, and each roll kept its place.
- The chance of a target for 100 corrections with `kh`, `kl` and subtracted dice, against a count of every throw.
- The evenness of 10,000 d20s and 70,000 picks by weight, and 240 deals from a deck that calls another.
- Journals written by the builds of 0c0c635, 6ea8d4e and 4caef45, then corrected and dealt from in this one.
- Control keys and pasting on the tables page, and a tables.txt with tabs, CRLF, a byte-order mark or control
  characters. A journal inside another, one reached by a link, and tables.txt as a link within the folder.
- Scrolling the list through a result that's taller than the screen, and the largest odds at 40 to 80 columns.
- A story of 1.2 MB with 20,000 rolls, 2,000 deleted rolls, and 500 d100 tables. Typing among those tables
  was the slowest, at 0.07 s a key.

### Bugs, worst first
Each starts with a new journal. The numbers are those that fell for me. In both, the player deletes something
in the middle of the story, and retypes it from the other side of the space that's left.

1. **A correction in the same place, after the same words, throws the fallen die again.**
   - Input: roll `Mira attacks d20+3` (the die was 8), and type ` and misses.`. Go back to just after the
     result, and press Backspace twice, which leaves "Mira attacks and misses.". Press Right, to the start of
     "and". Type `d20+d4+3 `, and press Tab.
   - Right: the d20 stays 8, and only the d4 is thrown. The dice are between the same two words as before, and
     rule 7 says that no die that has fallen is thrown again. It does stay if you leave out Right, and type
     the space first, which gives the very same text.
   - Seen: the panel gives the odds of a fresh roll, and line 2 is "[6] + [3] + 3", which corrects nothing.
     Roll 1 stays deleted.
   - A dice table goes the same way (rule 10). In "The ogre is hostile today.", `@reaction` had fallen 2 and 2,
     and `@reaction(3d6kh2)` threw 6, 3 and 5, for "curious". So does deleting only the result, and coming
     back to the end of "attacks" with Ctrl-Right. So does typing the corrected sentence after the old one,
     and deleting the old one before Tab.
2. **A sentence that's retyped word for word in its place trades its dice.**
   - Input: write `Ambush! Arrows hit for d100 and d100 and d100. We run.`, rolling each (99, 96, 58). Go back
     to the end of the middle sentence, and press Backspace until "Ambush! We run." is left. Press Right, type
     `Arrows hit for d100 and d100 and d100. `, and press Tab three times.
   - Right: "99 and 96 and 58" (rule 1). README.md says that each roll goes back after its words, or else in
     order, and that Tab goes back to the earlier ones first. Its limit is only for a sentence that's both
     reworded and reordered. The order is kept if you leave out Right, and type the space first.
   - Seen: "Arrows hit for 99 and 58 and 96".
   - A line does the same if it's deleted with the Delete key, and retyped from the end of the line above.

### For the owner to decide
I tried each of these. None is plainly against README.md or NOTES.md, but they could hurt a player.

- **One player's damage counts as another's, even once it's set aside.** Roll both dice of
  `Mira hits d20 for d100` (10, 46), delete the 46, and set it aside from `The trap does d100`. In a new
  paragraph, `Bram hits d20 for d100` gives "Bram hits 18 for 46", and Ctrl-K doesn't pass over it. NOTES.md
  counts the words from the last roll, so both come after "for", but a player would read rule 8 as forbidding
  this. It's the gap in rows of results above, in an everyday sentence. Rolled names go the same way: Ctrl-K
  can't keep Tamsin's deleted die from Nkechi, if both sentences are `@name attacks d100`.
- **A success or failure can be for just the end of a sum.** Roll `Mira attacks d20+14` (19), type `+d4>=15`
  and press Tab: the story says "19+1 (failure)". `d20+STR+d4>=15` is rolled as `d4>=15`, and `2*d6+3>=10`
  with a 6 gave "2*9 (failure)". Only the underline and the panel show what's left out.
- **Damage below zero heals.** `[=10 hp] [-d4-2 hp]` with a 1 reads "[--1 hp]", and leaves 11.
- **Two things in one phrase make one odd counter.** `[+5 coins, +2 torches]` adds 5 to a counter called
  "coins, +2 torches", and nothing to the coins.
- **A file that's removed while the journal is open isn't written again on quitting,** unless you've edited it
  since. The screen still has it all, but Ctrl-Q says nothing, and the story is gone, or the tables are the
  samples again.
- **Some slips in a table aren't called mistakes.** `3*rain`, `3 * hail`, and `3*` before a tab are text with a
  weight of 1. A line `#7` starts a new table, which takes the lines below it.
- **Signs pasted from a rulebook end the expression.** `d20−2>=10`, `d20+5≥15` and `@reaction–1` are rolled as
  `d20`, `d20+5` and `@reaction`, and the rest stays in the story as if it had counted.
