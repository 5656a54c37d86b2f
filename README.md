# Wedding Banquet Tables

This is a full-screen terminal program for seating a Chinese wedding banquet, where dishes are
ordered by the table. You type how many of each household sit at each table. It keeps track of split
families, special meals and the tables that you must pay for, and it writes the door list and the
kitchen order.

## A first plan
Build the program, and start it on a folder that's new or empty. It fits a terminal of 80 by 24.

    stet build
    tmp/main our-wedding

1. Press `a` to add a household. Type `Tan`, press Tab, type `4` for its guests, and press Enter.
2. Press → to go to table 2, since table 1 is the elders'. Press Space to seat all four there.
3. Press `a` again. Type `Lim`, press Tab and type `3`. Press Tab twice to reach "of whom
   vegetarian", type `1`, and press Enter.
4. Press Space to seat them too.

Below the titles of the pages, the screen now shows this:

    7 seated, 0 waiting · 0 split · pay for 1 table · RM 2,046
                                                  *
      Household          All Kid Veg Hal Wait     1   2   3   4   5   6   7   8   9>
    B Tan                  4                      ·   4   ·   ·   ·   ·   ·   ·   ·
    B Lim                  3       1              ·   3   ·   ·   ·   ·   ·   ·   ·

Press `q` to quit. The two lists are in the folder, ready to print.

    $ cat our-wedding/door-list.txt
    DOOR LIST
    7 confirmed: 7 seated, 0 waiting

         Household  Side   Guests  Table  Notes
    [ ]  Lim        Bride       3  2      1 vegetarian
    [ ]  Tan        Bride       4  2

    $ cat our-wedding/kitchen-order.txt
    KITCHEN ORDER

    Item                         Count      Each    Amount
    Table, standard                  1  RM 1,888  RM 1,888
    Individual meal, vegetarian      1    RM 158    RM 158
    Total                                         RM 2,046

    Table  Shared dishes  Guests  Children  Individual meals
    2      standard            7         0  1 vegetarian

Every change is saved in the folder's plan.json, so the same command opens the plan again. The prices
that it starts with are only examples, so press `$` and enter your restaurant's. To try a plan that's
half done, copy the folder demo and open the copy.

## Keys and pages
To seat only some of a household, type a number and Enter. Enter alone lists the household's guests,
so that you can change one person's meal or seat. `k` keeps two households together or apart, which is
called a wish. `t` edits or pins a table, `u` undoes, and `?` lists every key. Tab goes through the
pages:

| Page | What it shows |
|-|-|
| Seating | This is the grid. `/` marks a split household, and `*` a pinned table. |
| Checks | It lists who is waiting or split, broken wishes, and children with no adult of their own. |
| Meals | It compares individual special meals with a whole special table, overall and for each table. |
| Moves | It suggests moves that would empty a sparse table, and says what they save. Enter makes them. |
| Arrange | It proposes a whole seating, with people among those they know. Enter takes it. |
| Door list, Kitchen | These are the two printed lists. |

A wish is broken when households to be kept apart share a table, or when households to be kept
together both have seats and share none.

In a new household's form, a guest who is both vegetarian and halal counts under each, and under "of
whom both". You may leave that blank if the other counts allow only one number.

## Swapping two tables
On the grid, press `s`, type another table's number and press Enter. Its guests and those of the
cursor's table change places, as one undo step, and take their dishes, name and pin with them. Either
table may be pinned or empty, so this also moves a whole table.

Each number keeps its seats, so a swap is refused if either table's guests wouldn't fit at the other.
Give that table more seats with `t` first.

## Arranging the tables
A household may have a circle, such as "Mum's cousins". It's the last field of its form, and shows
under the grid. A new household is offered the last one's, which you can type over, edit with
Backspace or clear with Ctrl-U. Case and full-width forms don't matter.

Confirmed households that are to be kept together, directly or through each other, are one party, and
so is a confirmed household on its own. A party's waiting guests all go to one table or all keep
waiting.

Arrange offers two proposals. ← and → choose one, ↑ and ↓ scroll, and Enter takes it, as one undo
step. Only seats ever change, so set the tables' dishes first.

- **Seat the waiting** moves nobody who has a seat.
- **Start afresh** first unseats each party that sits at just one table, unless that's pinned, and
  then seats the waiting. It can't be taken if anyone would lose their seat, and the page names them.

The page shows the tables to pay for and the bill, before and after. It names those left waiting, and
says why, and then lists each table that would be in use, marking who's new there.

Each party takes one turn, and prefers a table with its own dishes, then its circle, and then its
side. NOTES.md has the exact rules. They're a rule of thumb, which may not find the fewest tables.
Starting afresh can even need more than you have now, so look at the bill before you take it.

## Sharing a folder
Both families can work in one synced folder. Before each save, and on quitting, the program looks at
plan.json. If someone else has saved a different plan there, theirs wins and nothing is merged. Yours
is first saved in a new subfolder, set-aside-1 or the lowest number that's free, which opens like any
plan:

    tmp/main our-wedding/set-aside-1

Then theirs is shown, and both lists are rewritten from it. Any open form or half-typed count is
dropped, and there's nothing to undo or redo. A notice of this clash says where yours went, and stays
until you press Esc. Until then, whatever you type or paste is dropped, even `q`, though Ctrl-C and
Ctrl-Z still work. If you quit while it shows, or the clash is found on quitting, the notice is
printed, and the exit code is 1.

If plan.json can't be read or isn't a plan, or yours can't be set aside, it and the lists are left
alone. The screen says NOT SAVED, and the save is tried again. If it still fails when you quit, close
the window or `kill` the program, your plan is set aside as above, if the folder allows it, and
printed. Nothing is set aside if only a list can't be saved.

A plan.json that goes missing while the program runs is written afresh. If it's missing at the start,
but either list is there, the program changes nothing and exits with 1. Bring plan.json back, or
remove the lists to start a new plan.

## Limits
Sharing and saving
- A plan that arrives during a save can be missed, and is then overwritten. Opening a plan also saves
  it again, so a sync service sees a fresh save from a family that only looked.
- A window that's left open doesn't notice the other family's save until you change something or
  quit. Your plan is then set aside, even if you had changed nothing.
- Quitting doesn't rewrite a list that was replaced or deleted since your last change. Ctrl-Z just
  after a change leaves that out of the files until the program resumes or ends.
- Any Esc dismisses the notice of a clash, including the one that Alt and a letter sends.

Seating
- Seats are held for a household's own waiting guests, and not for a waiting household that's to be
  kept together with it, so a suggested move can take the seats that they need.
- Moves doesn't look at circles, so it can part one, even one that Arrange has just brought together.
- A swap can leave no room for waiting relatives, and doesn't say so.
- A table of only halal vegetarians is never advised vegetarian dishes, even if they'd cost less.

Typing, names and speed
- When a count is refused, the arrow that entered it is dropped and the next key clears the notice. If
  you keep typing, your counts go to the wrong households.
- A count that's being typed ignores Ctrl-H, which some terminals send for Backspace.
- Find and the door list don't treat full-width letters as plain ones. Chinese names are listed in
  Unicode's order, and not by pinyin or strokes.
- Opening is slower with many households, since its time grows with the square of the guests. With
  Chinese names, 6,000 households of one take over a second.

## What's proved
The proofs are about the plan, the numbers that are worked out from it, and the steps of a save. They
don't cover the keys, the screen or the text of the files, and they don't rule out a crash.

Seating
- No table has more guests than seats. Whoever has a seat has confirmed, and their table exists. No
  two households have the same name.
- A confirmed household's seated and waiting guests add up to its size, and it's chosen for the door
  list exactly once.
- A count is accepted exactly when the table has room, and that many of the household are there or
  waiting. It only moves guests between that table and the waiting list, or changes nothing if refused.
- A new or edited household is accepted exactly when its name and its seats are free, and a new or
  changed name doesn't look like another. A blank "of whom both" is accepted only if one number fits
  and no other does.
- Changing a household or a table changes no other, and removing a household keeps the others' wishes.
  Any reply but "confirmed" gives up the household's seats, and keeps its guests and their diets.
- A swap is accepted exactly when both tables exist and each has seats for the other's guests. It
  exchanges just their guests, dishes, name and pin, so company, meals and the bill stay the same. A
  second swap gives back the plan as it was.

The kitchen order and the bill
- The order has just the tables that have a guest, with their dishes. It has one suitable individual
  meal for each confirmed guest whose diet those don't suit, or who is waiting and has a dietary need.
  Its counts and totals are right.
- The tables to pay for are those in the order, or the venue's minimum if that's more. The bill is
  each of those tables and each individual meal at its price.

Moves and arrangements
- Suggested moves empty the sparse table, fit at their new tables, avoid pinned ones and leave room
  for waiting relatives. They're never refused while the plan is unchanged.
- Making them moves only the guests at that table, each to the table that was suggested. Those in a
  household who sat together still do, and nobody loses a seat.
- Taking an arrangement changes only seats, and newly splits no household.
- Each arrangement is checked as it's taken. That check is proved to refuse one that would cost anyone
  a seat, disturb a pinned table, newly break a wish or take the seats of waiting relatives.

Saving
- No file is saved until the folder has been locked. Every save of plan.json or a list begins by
  loading plan.json, writes nothing if that's unreadable or isn't a plan, and asks for a sync to disk.
- Your plan gives way to someone else's only once it has been saved in a new file.
- If the last save fails, and not just for a list, it tries to set the open plan aside.

## What's only tested
- The screen, the keys, the forms, undo, the Checks page and the comparison of meals are only tested.
  That includes which names look alike, which guests a count seats first, and that a new household's
  guests get the diets that were typed.
- At 80 by 24, every amount below RM 1,000,000 is whole, and all of a suggestion or a proposal can be
  read, even if it's longer than the screen.
- The text of the two lists and the top line is compared with a model that counts the guests one at a
  time, on random plans and after random keys.
- Moves respect wishes and vegetarian tables, are found whenever they exist, and save what they say.
  That's compared with trying every way, on small plans. Which table is preferred is tested by
  examples.
- The table that each party gets is compared with a slow model of the rules, on random plans. Those
  also test that Seat the waiting moves nobody, that what's taken is what was shown, and that a
  proposal is refused only if someone would lose their seat. The reasons for waiting have examples.
- Each change gets saved and reads back the same, even after a full disk or a power cut. A damaged
  file, a list with no plan.json or a second run stops the program from starting.
- Their plan is told from yours, and neither is lost, with saves, damage and disk failures in any
  order. No key or paste does anything until a clash is dismissed.
- Quitting, a signal and closing a real terminal all lead to the last save, and leave your plan in a
  file.
- The built program is run with 999 tables and 6,000 guests, and has two seconds for either proposal.
  In households of three, opening, finding moves and proposing each took under a quarter of a second.
