# Reviews

## 2027-01-07, at 80a132c
**No bug found.** Six gaps that could hurt a user are listed below, for the owner to decide.

### What I tried
All of it was in the built program, in a terminal.
- 300 random plans with pins, mixed table sizes, diets, wishes, and split and partly seated
  households. On each I took the first suggestion and both proposals, and swapped two tables and
  swapped them back. Nobody lost a seat or was newly split, no pinned table was disturbed by a
  suggestion or a proposal, no wish was newly broken, and the bill matched a separate count.
- Up to 600 random keys on each of those plans, while resizing from 1 by 1 to 200 by 50. No panic.
- Odd names (Chinese, emoji, quotes, pasted tabs and newlines, invisible characters, 300 letters),
  odd prices, and pasting on the grid.
- A plan.json that's empty, cut short, doubled or misspelled, has a table twice, or is a link. A
  folder that's reached by a link, renamed, replaced or deleted while open. A second run, a pipe in
  place of the terminal, and closing the terminal just after a change.
- 999 tables with 6,000 households of one. Either proposal took under 0.2 s. With Chinese names,
  opening took 1.8 s and Moves 1.0 s, where README.md gives a quarter of a second for 6,000 guests.

### For the owner to decide
Each was seen, and follows from a rule or a limit in README.md or NOTES.md. The worst are first.

1. **Someone who keeps typing misses a clash, and their keys go to the other family's plan.** The
   clash is found up to a quarter of a second after a change, and any key clears its notice.
   - Tan, Lim and Ong have 2 waiting each, and the other family saves the plan with Aziz added. At
     table 2, type `2` ↓ `2` ↓ `2` Enter, at three keys a second. Lim and Ong are seated, but Tan's
     seats are only in set-aside-1. `q` prints nothing, and exits with 0.
   - After such a save, add Ong, press `a` at once, and type `Alex` and Enter. The form closes, the
     `e` opens their household's form, and Aziz is saved as "Azizx". Ong is only in set-aside-1.

   Should the notice stay, and hold back other keys, until it's dismissed?
2. **Closing the window while it says NOT SAVED loses everything since the last save.** Replace
   plan.json with `{`, add Ong, and close the terminal. Ong is in no file, though the folder can be
   written to. The plan is only ever printed, and the terminal has gone. Should it be set aside?
3. **A plan that arrives during a save is overwritten**, as README.md warns. I put theirs in place
   just as our temporary file appeared. It was lost, with no notice and exit code 0. Also, opening a
   plan and quitting with no change replaces plan.json, so a sync service sees a fresh save from a
   family that only looked. Should an unchanged plan be left alone?
4. **Starting without plan.json blanks both lists.** Quit, move plan.json away as an unfinished sync
   might, and start again. A new plan is saved without a word, and door-list.txt, which may have been
   the last record of the seating, says `0 confirmed`. Should it ask first, if there are lists?
5. **A suggestion can take the seats of a waiting household that's to be kept together with one at
   that table.** Tan has 6 at table 2, Lim has 4 at table 3, and Tan's son has 4 waiting, to be kept
   with Tan. Moves offers Lim to table 2, which "saves RM 1,888", and only warns that 4 are waiting.
   After that the son can't join Tan, and Arrange leaves him waiting. Seats are held only for a
   household's own guests. Should they be held for its whole party?
6. **A swap can leave no room for waiting relatives, without saying so.** Ng has 8 at table 5, which
   has 12 seats, and 4 waiting. Swap it with table 2, which has 10. The notice is just "Swapped tables
   5 and 2.", and the 4 no longer fit. Should the notice warn of that?

## 2027-01-07, second review, at a210aa7
**No bug found.** Seven more gaps are listed below, numbered on from the first review's.

### What I tried
The first review checked that no harm is done, so I checked exact answers, and looked at the pages
and situations that it left. All of it was in the built program, in a terminal.
- 500 random plans against a separate model of NOTES.md. It agreed on every guest's seat in both
  proposals, taking Start afresh twice, undo, which sparse tables can be emptied, the number of
  Checks, and each table's costs on Meals. The advice on Meals differed only as in gap 12.
- 100 runs of 40 edits, typed with no pause: adding, renaming and removing households, replies,
  wishes and single guests. Then I undid some and redid them. The saved plan was right each time.
- Four signals just after a change. Ctrl-Z followed by `fg`, `kill`, `exit` or closing the window.
  Saving with a dialog open, the plan that's printed after a failed save, and working in set-aside-1
  while its parent is open. Nothing was lost.
- Hand-edited plans with a byte-order mark, CR LF, a key twice, nulls, fractions or conflict marks.
  Tamil, Jawi and variant Chinese names. The prices form over Moves and Arrange.
- The end of each long page at 80 by 24, with long names, and a household of 999 at 141 tables.
- 5,495 households with about as many wishes. Opening took 1.3 s, and no page took over 0.5 s.

### For the owner to decide
Each was seen, and README.md and NOTES.md allow it. The worst are first.

7. **After a refused count, someone who keeps typing fills in the wrong households.** Table 2 has 3
   seats free, and Tan, Lim and Ong have 4, 2 and 1 waiting. From Tan's row, type `4` ↓ `2` ↓ `1`
   Enter. The 4 is refused and its ↓ is dropped, and the next key clears the notice. Tan gets Lim's
   2, Lim gets Ong's 1, and Ong has no seat. Should a refusal hold back keys until it's dismissed?
8. **Moves parts a circle, while its page says "those who sit together stay together".** That's true
   only within a household, or where there's a wish. Tan and Ng, both Cousins, have 2 each at table
   2. Lim, also Cousins, has 6 at table 3, and Boss, of Office, has 8 at table 4. Moves sends Tan to
   table 4 and Ng to 3, though both fit with their cousins. It can so undo what Arrange has just
   done. Should a circle count as "their own people", and should that line be reworded?
9. **The form can order a meal that isn't halal for a halal vegetarian.** Add Office, with 5 guests,
   3 of them halal, one of whom is also vegetarian: type 1 for vegetarian and 3 for halal. The order
   has "1 vegetarian, 3 halal", where they need 2 halal and 1 halal vegetarian. The list of guests
   can mend it, but the form gives no hint. Should it ask how many are both?
10. **A window that's left open doesn't notice the other family's save.** They add Aziz, who is
    halal. Our Kitchen page goes on showing the old order, with no warning. Our next change is then
    set aside, though their plan arrived well before it. Just quitting also makes a set-aside-1, and
    exits with 1. Should it take their plan while we're idle, if nothing of ours would be lost?
11. **The printed lists can be out of date, with no warning.** Add Ong, put the earlier door-list.txt
    back as a late sync might, and quit. The exit code is 0, and Ong is in the plan but not on the
    list. If all three files are deleted, quitting brings back only plan.json. Ctrl-Z within a quarter
    of a second of a change also leaves it out of the files until the program resumes or is ended.
    Should quitting always rewrite the lists, and suspending save first?
12. **A table of only halal vegetarians is never advised vegetarian dishes.** With 10 at a halal
    table, Meals says "standard saves RM 200", though vegetarian would save RM 500 and they're all
    vegetarian. A test shows that it's deliberate. Is it what you want?
13. **Find and the door list don't treat full-width letters as plain ones.** With a household
    ＴＡＮ（Ipoh）, adding Tan(Ipoh) is refused as the same name, yet `/tan` finds nobody, and the
    door list has it last, after the Chinese names. Those are in Unicode's order (李 林 王 陈 黄), and
    not by pinyin or number of strokes. What order do the people at the door expect?
