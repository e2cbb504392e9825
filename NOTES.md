# Notes

## Rules that must always hold
1. Undoing or retyping never gets me a different result, within the limits that README.md gives. Nor does
   the side of a space that I retype from, or using Ctrl-D in place of typing.
2. If I retype a roll in its place after the same words, no die that has fallen is thrown again, whatever
   dice I add to it or take from it. However often I correct a table roll, that holds too, and no line's
   contents are rolled twice.
3. A result that I've seen is still there when I reopen the journal, even after a crash.
4. Every roll stays in the list as it fell, even if I delete it from the story, and the export has
   the whole list.
5. The odds that I'm shown are exact, and a rounded figure says that it's rounded.
6. A dice table always gives the one line that its total calls for, with exactly the chance that I was shown.
7. A deck deals nothing twice until it's empty.
8. The counters always agree with the marked phrases that are in the story now.
9. A roll that's set aside is always there for its own words. It never turns up after other words, or
   follows someone else's result in a sentence.
10. Whatever Ctrl-D puts in the story is a roll of what the last line of the list names, and it never
    changes a word that I've written.
11. Two dice results never read or count as one number.

## Other rules

### Expressions
- Numbers in front of the dice count if there are no spaces, as in `10-d6`, or if they're added for a
  target, as in `5 + d20 >= 15`.
- A comma between digits is inside a number if just three digits follow, or if neither side is dice, so
  `d6,2+d8` is two expressions and `1,5+d6` is refused. A point is inside one unless both sides are dice.
  A dice table's bonus is refused in the same way.
- A dice table's bonus is one number, which is added to any in the heading, and the sum is at most 9999
  either way. A `(` straight after its name starts other dice if a digit or a die comes next, and with no
  `)` they're refused. What follows the bonus or the `)` is ordinary text, and so is the `+1d4` of
  `@reaction+1d4`.
- In tables.txt and after `@name(`, dice can't start with a minus. Those in a table's braces have no spaces
  between their terms, though a heading's may.

### Which deleted roll comes back
- **The same roll.** "The same dice" means the same number of each kind, whatever the bonus, target, order
  or `kh`. Reading or correcting them in a new way adds a line to the list, which names the first roll, and
  going back to an earlier way brings back that way's line. `@reaction+0` is written the same way as
  `@reaction`, and `@reaction(2d6)` isn't. The words and the kinds of die in any of a roll's lines count,
  and it's set aside with them all. The table lines that it "has had" are those that its own dice gave, and
  not those of its calls.
- **Its place.** A deleted roll waits where it last stood, and all that's typed on from there counts as that
  place, even in a new paragraph. If rolls wait on several sides of some spaces or line breaks, an expression
  is taken for the side whose roll had its words and followed the same result, then one that had its words,
  and then the nearest. A correction there comes before the same dice on another side. In a row with only
  spaces between its results, each place keeps its own roll.
- **Its words** are those that it came after, when it was rolled or when it was deleted, counted from the
  last roll or clause. An expression has them if its last clause is the end of them, in capitals or not, so
  "attacks" fits "Mira attacks", and "Then Mira attacks" doesn't. A long clause is compared by its last
  eight words.
- **The result that it followed** is the nearest in its sentence when it was rolled, the nearest when it was
  deleted, and any that was rolled in front of it. A table's result that ends in `.`, `!` or `?` ends the
  sentence. A roll that's set aside follows an unrolled expression only if Tab would give that the roll that
  it followed, or if the same sentence had that expression unrolled when the roll was deleted. A roll from an
  older journal has its words whatever they follow.
- **The order.** After its own words, a roll that's set aside comes before any that followed other words.
  Otherwise those that stood where the expression is come first, and then those of its paragraph. Among them,
  it's one that had the same words, then the nearest, then one from the latest deletion that the words fit,
  and then the first in the story. Writing or moving the cursor ends a deletion. From other paragraphs, one
  that was written the same way beats a nearer one.
- **A table that has changed** doesn't stop a deleted roll that's written the same way from coming back. If
  the table has gained dice since, a bonus or dice after its name stay in the story as text. Another bonus
  means the heading's dice as they are now. So if `2d6` became `3d6`, `@reaction+1` corrects a deleted
  `@reaction`, and if it became `d20`, that's a new roll, and the old one goes on waiting. While the table is
  gone, has no dice or is among tables with a mistake, its deleted roll takes no new bonus or dice, and Tab
  rolls the table of `@name(2d6)` before the dice.

### Keys
- Tab rolls the last expression in the paragraph that starts before the cursor. It goes back only to the
  same dice or table, or to a correction if a deleted roll is on offer for the last one, and only if that was
  typed in the paragraph where a deleted roll stood. It starts with the one since the last such roll whose
  words best fit a deleted roll, the next in order above all. If none fits, it goes back by one expression for
  each roll that waits there. But other dice in front of a result are left, if only the last one follows just
  what the next roll did.
- Ctrl-D goes by the last line of the list even if that's deleted, or an earlier line has come back since.
  Its result goes at the cursor even inside a word or unrolled dice. An expression that ends at the cursor is
  an earlier one, and a roll that Ctrl-D leaves for an expression waits at that expression from then on.
- Ctrl-D repeats a plain `@name` even if its table has gained or lost its dice. It refuses a table that's
  gone, doesn't take the bonus or dice, or is among tables with a mistake, and then brings back no deleted
  roll either. If the last line has a bonus or dice, and a roll waits from before its table had dice, it rolls
  nothing and names that roll.
- The panel names Ctrl-K only where the key would work.
- A result is deleted whole, and can't be edited. The list keeps the eight words before it.

### Tables
- A table's name is letters, digits and underscores, in capitals or not. In a table, `{@name}s` puts
  letters straight after a call, and a call that would be refused in the story is a mistake. A weight is at
  most a million.
- A table may call itself. A roll that needs over 500 lines is given up, and uses no cards. A line's
  odds are those of picking it, even if it's then given up. A correction that's given up leaves its
  roll as it was, and any dice that it added are neither shown nor kept.
- A deck can't have weights or the same line twice. It knows its lines by their text and itself by its
  name, so a reworded line is a new card and a renamed deck is full. A deleted card stays dealt.
- The tables page gives a line's chance on the heading's dice, so one that needs a bonus is "impossible".
- No table can be rolled while the tables have a mistake, or while tables.txt can't be read, as when it isn't
  UTF-8. Dice still can. While it can't be read, the tables page takes no edits, and the journal can't be
  reopened.

### Counters
- A counter starts at 0 and may go below it. Its name starts with a letter, and capitals and regular
  English plurals don't matter, in its last word or the one before "of". So Andrea and Andreas share a
  counter, and knife and knives don't. A typed phrase turns green when it counts.

### Files
- Words are saved within half a second. The cursor and the undo history aren't saved. If a roll can't be
  saved, it isn't made. Writing goes on with a warning, and whatever is still unsaved at the end is printed.
- Only one copy of the program can open a folder. A damaged journal is refused and left as it is.
- Each export replaces story.md. A result is between `**`, or `<strong>` tags where CommonMark wouldn't
  make that bold.
