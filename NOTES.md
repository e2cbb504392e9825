# Notes

## Open questions about the spec
- **What counts as retyping a roll?** Taken strictly: a roll that's deleted or undone waits, with no
  time limit, and the next roll of the same dice or table anywhere in the story brings it back. So
  nobody can fish for a better result, but a roll made by mistake is also the next one's result.
- **Where does an evening end?** The program doesn't decide. A journal goes on until the players
  start another folder, and the export has all of it.

## Rules that must always hold
1. Undoing or retyping never gets me a different result.
2. A result that I've seen is still there when I reopen the journal, even after a crash.
3. Every roll stays in the list as it fell, even if I delete it from the story, and the export has
   the whole list.
4. The odds that I'm shown are exact, and a rounded figure says that it's rounded.
5. A deck deals nothing twice until it's empty.
6. The counters always agree with the marked phrases that are in the story now.
