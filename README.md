# Wedding Banquet Tables

A full-screen terminal sheet for seating a Chinese wedding banquet, where dishes are ordered by the
table. Type how many of each household sit at each table. It tracks split families, special meals
and the tables that you must pay for, and writes the door list and the kitchen order.

    stet build
    tmp/main our-wedding                        # starts a plan in that folder, or opens it again
    cp -r demo trial && tmp/main trial          # or try a plan that's half done

It fits a terminal of 80 by 24. Every change is saved in the folder's plan.json, and door-list.txt
and kitchen-order.txt are kept up to date beside it for printing. The prices that it starts with are
only examples, so press `$` and enter your restaurant's.

    45 seated, 3 waiting · 1 split · pay for 7 tables · RM 15,412
                                                  *
      Household          All Kid Veg Hal Wait     1   2   3   5   6   7   8   9
    B Ah Gong & Ah Ma T…   2       1              2   ·   ·   ·   ·   ·   ·   ·
    G Second Uncle Lim     6   1                  ·   ·  /4  /2   ·   ·   ·   ·
    G Encik Aziz           4   2       4          ·   ·   ·   ·   4   ·   ·   ·
    B Ng family            3   1            3     ·   ·   ·   ·   ·   ·   ·   ·

Press `a` to add a household. Move to a table with the arrows, and type a number and Enter, or press
Space to seat them all. Enter alone lists the household's guests, to change one person's meal or
seat. `k` keeps two households together or apart, `t` edits or pins a table, `s` swaps two tables,
`u` undoes, `?` lists every key and `q` quits. Tab goes through the pages:

| Page | What it shows |
|-|-|
| Seating | The grid. `/` marks a split household, and `*` a pinned table |
| Checks | Who is waiting or split, wishes that aren't met, and children with no adult of their own |
| Meals | Individual special meals against a whole special table, overall and for each table |
| Moves | Moves that would empty a sparse table and leave room for waiting relatives, and what they save. Enter makes them |
| Arrange | A whole seating, with people among those they know. Enter takes it |
| Door list, Kitchen | The two printed lists |

In a new household's form, a guest who is both vegetarian and halal counts under each, and under "of
whom both". You may leave that blank if the other counts allow only one number.

## Swapping two tables
On the grid, press `s`, type another table's number and press Enter. Its guests and those of the
cursor's table change places, as one undo step, and take their dishes, name and pin with them. Either
table may be pinned or empty, so this also moves a whole table.

Each number keeps its seats, so a swap is refused if either table's guests wouldn't fit at the other.
Give that table more seats with `t` first.

## Arranging the tables
A household may have a circle, such as "Mum's cousins". It's the last field of its form, and shows
under the grid. A new household is offered the last one's, which typing or pasting replaces, Backspace
edits and Ctrl-U clears. Case and full-width forms don't matter.

Arrange offers two proposals. ← and → choose one, ↑ and ↓ scroll, and Enter takes it, as one undo
step. Only seats ever change, so set the tables' dishes first.

- **Seat the waiting** moves nobody who has a seat.
- **Start afresh** first unseats each party that sits at just one table, unless that's pinned, and
  then seats the waiting. It can't be taken if anyone would lose their seat, and the page names them.

The page shows the tables to pay for and the bill, before and after. It names those left waiting, and
says why, and then lists each table that would be in use, marking who's new there.

Confirmed households that are to be kept together are one party, whose waiting guests all go to one
table or all keep waiting. Each party takes one turn: first those with someone seated, then halal or
vegetarian ones, then circle by circle, then the rest, with the most waiting guests first in each. It
never joins a pinned table, someone it's to be kept apart from, or a vegetarian table unless it's
vegetarian, and it leaves room for waiting relatives. It prefers its own dishes, then its circle, then
its side if the rest of its circle would fit too, and then an empty table. NOTES.md has the exact
rules.

This is a rule of thumb, which may not find the fewest tables. Starting afresh can even need more
than you have now, so look at the bill before you take it.

## Sharing a folder
Both families can work in one synced folder. Before each save, and on quitting, the program looks at
plan.json. If someone else has saved a different plan there, theirs wins and nothing is merged. Yours
is first saved in a new subfolder, set-aside-1 or the lowest number that's free, which opens like any
plan:

    tmp/main our-wedding/set-aside-1

Then theirs is shown, and both lists are rewritten from it. Any open form or half-typed count is
dropped, and there's nothing to undo. A notice says where yours went, and stays until you press Esc.
Until then, whatever you type or paste is dropped, even `q`, though Ctrl-C and Ctrl-Z still work. If
you quit while it shows, or the clash is found on quitting, it's printed, and the exit code is 1.

If plan.json can't be read or isn't a plan, or yours can't be set aside, it and the lists are left
alone. The screen says NOT SAVED, and the save is tried again. If it still fails when you quit, close
the window or `kill` the program, your plan is set aside as above, if the folder allows it, and
printed. Nothing is set aside if only a list can't be saved.

A plan.json that goes missing while the program runs is written afresh. If it's missing at the start,
but either list is there, the program changes nothing and exits with 1. Bring plan.json back, or
remove the lists to start a new plan.

## Limits
Sharing and saving
- A plan that arrives during a save can be missed, and is then overwritten. Opening a plan also saves
  it again, so a sync service sees a fresh save from a family that only looked.
- A window that's left open doesn't notice the other family's save until you change something or
  quit. Your plan is then set aside, even if you had changed nothing.
- Quitting doesn't rewrite a list that was replaced or deleted since your last change. Ctrl-Z just
  after a change leaves that out of the files until the program resumes or ends.
- Any Esc dismisses the notice of a clash, including the one that Alt and a letter sends.

Seating
- Seats are held for a household's own waiting guests, and not for a waiting household that's to be
  kept together with it, so a suggested move can take the seats that they need.
- Moves doesn't look at circles, so it can part one, even one that Arrange has just brought together.
- A swap can leave no room for waiting relatives, and doesn't say so.
- A table of only halal vegetarians is never advised vegetarian dishes, even if they'd cost less.

Typing, names and speed
- When a count is refused, the arrow that entered it is dropped and the next key clears the notice. If
  you keep typing, your counts go to the wrong households.
- A count that's being typed ignores Ctrl-H, which some terminals send for Backspace.
- Find and the door list don't treat full-width letters as plain ones. Chinese names are listed in
  Unicode's order, and not by pinyin or strokes.
- Opening is slower with many households. With Chinese names, 6,000 households of one take over a
  second.

## What's proved
The proofs are about the plan and the numbers that are worked out from it. They don't cover the
keys, the screen or the text of the files, and they don't rule out a crash.

Seating
- No table ever has more guests than seats. Whoever has a seat has confirmed, and their table exists.
  No two households have the same name.
- A confirmed household's counts at each table and its count of waiting guests add up to its size.
  Each confirmed household is chosen for the door list exactly once.
- A count is accepted exactly when the table has room, and that many of the household are there or
  waiting. Raising it seats guests who were waiting, and lowering it sends some back to wait. Everyone
  else keeps their seat, and nobody's diet changes. A count that's refused changes nothing. Which of
  the household go first is only tested.
- A new or edited household is accepted exactly when its name and its seats are free. A new or changed
  name also mustn't look like another. Which names look alike, by case and full-width forms, is only
  tested.
- The number who are both vegetarian and halal always fits a new household's other counts, and a blank
  is accepted only if no other number would. That every number that fits is accepted, and that the
  guests then get those diets, are only tested.
- Changing a household or a table changes no other.
- A change of reply keeps the guests and their diets. They keep their seats if the reply is
  "confirmed", and otherwise give them up.
- When a household is removed, those that remain have the same wishes about each other as before.

Swapping two tables
- A swap is accepted exactly when both tables exist, and each has seats for the other's guests. One
  that's refused changes nothing. Reading the number, and refusing the cursor's own table, are only
  tested.
- The two tables then have each other's guests, dishes, name and pin, and their own seats. Nothing
  else changes.
- Who sits with whom, who is waiting, each guest's diet and shared dishes, the tables to pay for and
  the bill are all as they were. The kitchen order has the same dishes, counts and individual meals.
- The same two tables can always be swapped again, and that gives back the plan as it was.

The kitchen order and the bill
- The order has each table that has a guest, with that table's shared dishes, and no other table. It
  has exactly one suitable individual meal for each confirmed guest whose diet those dishes don't
  suit, or who has a dietary need and is waiting.
- Its counts of guests and children are right for each table and for the waiting list. So are its
  totals of guests seated, of tables with each menu, and of individual meals of each diet.
- The tables to pay for are those in the order, or the venue's minimum if that's more. The bill is
  each of those tables and each individual meal at its price.

Suggested moves
- Suggested moves empty the sparse table, fit at their new tables and avoid pinned ones. They're never
  refused while the plan is unchanged.
- Each table that receives anyone keeps a free seat for every waiting guest of the households that
  then sit there.
- When the moves are made, those in a household who sat together still do, and nobody loses a seat.
  Only guests at the emptied table move, and they go to the table that was suggested for them.
  Nothing but seats changes.
- In case a suggestion is out of date, the seats, the pins and the emptied table are checked again
  whenever one is taken.
- It's only tested that the moves respect wishes and vegetarian tables, and that they're found
  whenever they exist.

Arrangements
- Taking one changes nothing but seats. A household whose seats change is then all at one table, so
  none is newly split.
- Each one is checked as it's taken, and is refused unless all of these hold:
  - Nobody loses a seat, and nobody leaves or joins a pinned table.
  - No wish is broken that wasn't already. A wish is broken when households to be kept apart share a
    table, or households to be kept together both have seats and share none.
  - Each table where a household gains seats has room for the waiting guests of all who then sit there.
- It's proved that this check lets no such harm through. It's only tested that a good proposal is
  accepted, and that each household goes to the table that was chosen for it.

Saving
- No file is saved until the folder has been locked and its plan loaded.
- Every save of plan.json or a list begins by loading plan.json again. If that's there but can't be
  read, or isn't a plan, nothing is written.
- If it holds someone else's plan, yours is saved in a new file and then theirs is opened. If yours
  can't be saved there, it stays open and the save fails.
- If the last save fails, and not just for a list, it tries to set the open plan aside. That every way
  of ending leads to that last save is only tested.
- Every save of plan.json or a list asks for it to be synced to the disk.
- The rest is only tested: that each change gets saved, that their plan is told from yours, that yours
  isn't then written over theirs, and that a damaged file, or a list with no plan.json, stops the
  program from starting.

## What's only tested
- The screen, the keys, the forms, undo, the Checks page and the comparison of meals. The overall
  comparison is checked against the bills for real seatings, with random diets and prices.
- That every amount below RM 1,000,000 is whole at 80 columns, with random prices.
- That every move of a long suggestion can be read, on screens of 14 to 30 rows.
- Turning the two lists and the top line into text. A model that goes through the guests one at a
  time checks every line of the kitchen order, each household on the door list, and the top line. It
  runs after random keys, and on random plans.
- That every sparse table gets an answer, that a way is found if there is one, that it keeps to
  wishes and vegetarian tables, and what it saves. That's compared with trying every arrangement, on
  small plans with any tables pinned. Which table is preferred is tested by examples.
- Which table each party gets, and that Seat the waiting moves nobody. That's compared with a slow
  model of the rules, on random plans. Those also test that a proposal is refused only if someone
  would lose their seat, and that what's taken is what was shown. The reasons for waiting, and that
  all of a proposal can be read at 80 by 24, are tested by examples.
- That a saved plan reads back the same, including after a full disk or a power cut in the middle of
  a save, that a damaged file is refused, and that a second run is kept out.
- That neither family's plan is lost, with saves, damage and disk failures in any order.
- That your plan is in a file after quitting or a signal, with plan.json missing, damaged, unreadable
  or changed, and after closing a real terminal while it's damaged.
- That no key or paste does anything until a clash is dismissed, with random input.
- That the saved lists outlast a power cut, and that one is saved even if the other can't be.
- Size. With 999 tables and 6,000 guests, it opens and finds moves in about a quarter of a second each,
  and so does either proposal. A swap takes far less. The time to open grows with the square of the
  guests, to about 2 seconds for 18,000.
