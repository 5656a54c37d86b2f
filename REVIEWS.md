# Reviews

## 2027-01-07, at 80a132c
**No bug found.** Six gaps that could hurt a user are listed below, for the owner to decide.

### What I tried
All of it was in the built program, in a terminal.
- 300 random plans with pins, mixed table sizes, diets, wishes, and split and partly seated
  households. On each I took the first suggestion and both proposals, and swapped two tables and
  swapped them back. Nobody lost a seat or was newly split, no pinned table was disturbed by a
  suggestion or a proposal, no wish was newly broken, and the bill matched a separate count.
- Up to 600 random keys on each of those plans, while resizing from 1 by 1 to 200 by 50. No panic.
- Odd names (Chinese, emoji, quotes, pasted tabs and newlines, invisible characters, 300 letters),
  odd prices, and pasting on the grid.
- A plan.json that's empty, cut short, doubled or misspelled, has a table twice, or is a link. A
  folder that's reached by a link, renamed, replaced or deleted while open. A second run, a pipe in
  place of the terminal, and closing the terminal just after a change.
- 999 tables with 6,000 households of one. Either proposal took under 0.2 s. With Chinese names,
  opening took 1.8 s and Moves 1.0 s, where README.md gives a quarter of a second for 6,000 guests.

### For the owner to decide
Each was seen, and follows from a rule or a limit in README.md or NOTES.md. The worst are first.

1. **Someone who keeps typing misses a clash, and their keys go to the other family's plan.** The
   clash is found up to a quarter of a second after a change, and any key clears its notice.
   - Tan, Lim and Ong have 2 waiting each, and the other family saves the plan with Aziz added. At
     table 2, type `2` ↓ `2` ↓ `2` Enter, at three keys a second. Lim and Ong are seated, but Tan's
     seats are only in set-aside-1. `q` prints nothing, and exits with 0.
   - After such a save, add Ong, press `a` at once, and type `Alex` and Enter. The form closes, the
     `e` opens their household's form, and Aziz is saved as "Azizx". Ong is only in set-aside-1.

   Should the notice stay, and hold back other keys, until it's dismissed?
2. **Closing the window while it says NOT SAVED loses everything since the last save.** Replace
   plan.json with `{`, add Ong, and close the terminal. Ong is in no file, though the folder can be
   written to. The plan is only ever printed, and the terminal has gone. Should it be set aside?
3. **A plan that arrives during a save is overwritten**, as README.md warns. I put theirs in place
   just as our temporary file appeared. It was lost, with no notice and exit code 0. Also, opening a
   plan and quitting with no change replaces plan.json, so a sync service sees a fresh save from a
   family that only looked. Should an unchanged plan be left alone?
4. **Starting without plan.json blanks both lists.** Quit, move plan.json away as an unfinished sync
   might, and start again. A new plan is saved without a word, and door-list.txt, which may have been
   the last record of the seating, says `0 confirmed`. Should it ask first, if there are lists?
5. **A suggestion can take the seats of a waiting household that's to be kept together with one at
   that table.** Tan has 6 at table 2, Lim has 4 at table 3, and Tan's son has 4 waiting, to be kept
   with Tan. Moves offers Lim to table 2, which "saves RM 1,888", and only warns that 4 are waiting.
   After that the son can't join Tan, and Arrange leaves him waiting. Seats are held only for a
   household's own guests. Should they be held for its whole party?
6. **A swap can leave no room for waiting relatives, without saying so.** Ng has 8 at table 5, which
   has 12 seats, and 4 waiting. Swap it with table 2, which has 10. The notice is just "Swapped tables
   5 and 2.", and the 4 no longer fit. Should the notice warn of that?
