# Wedding Banquet Tables

A full-screen terminal sheet for seating a Chinese wedding banquet, where dishes are ordered by the
table. Type how many of each household sit at each table. It tracks split families, special meals
and the tables that you must pay for, and writes the door list and the kitchen order.

    stet build
    tmp/main our-wedding                        # starts a plan in that folder, or opens it again
    cp -r demo trial && tmp/main trial          # or try a plan that's half done

It fits a terminal of 80 by 24. Every change is saved in the folder's plan.json, and door-list.txt
and kitchen-order.txt are kept up to date beside it for printing. The prices that it starts with are
only examples, so press `$` and enter your restaurant's.

    45 seated, 3 waiting · 1 split · pay for 7 tables · RM 15,412
                                                  *
      Household          All Kid Veg Hal Wait     1   2   3   5   6   7   8   9
    B Ah Gong & Ah Ma T…   2       1              2   ·   ·   ·   ·   ·   ·   ·
    G Second Uncle Lim     6   1                  ·   ·  /4  /2   ·   ·   ·   ·
    G Encik Aziz           4   2       4          ·   ·   ·   ·   4   ·   ·   ·
    B Ng family            3   1            3     ·   ·   ·   ·   ·   ·   ·   ·

Press `a` to add a household. Move to a table with the arrows, and type a number and Enter, or press
Space to seat them all. Enter alone lists the household's guests, to change one person's meal or
seat. `k` keeps two households together or apart, `t` edits or pins a table, `u` undoes, `?` lists
every key and `q` quits. Tab goes through the pages:

| Page | What it shows |
|-|-|
| Seating | The grid. `/` marks a split household, and `*` a pinned table |
| Checks | Who is waiting or split, wishes that aren't met, and children with no adult of their own |
| Meals | Individual special meals against a whole special table, overall and for each table |
| Moves | Moves that would empty a sparse table, and what they save. Enter makes them |
| Door list, Kitchen | The two printed lists |

## What's proved
- No table ever has more guests than seats. Whoever has a seat has confirmed, and their table exists.
- A confirmed household's counts at each table and its count of waiting guests add up to its size.
  Each confirmed household is chosen for the door list exactly once.
- When a suggestion is carried out, those in a household who sat together still do, nobody leaves or
  joins a pinned table, nobody loses a seat, and only guests at the emptied table move. That the
  moves fit, avoid pinned tables and leave the table empty is checked on every call, before a
  suggestion is shown and again when it's taken.
- The kitchen order has shared dishes for each table with a guest, and for no other. It has exactly
  one suitable individual meal for each confirmed guest whose diet those dishes don't suit, or who
  has a dietary need and is waiting.
- The tables to pay for are those in the order, or the venue's minimum if that's more.

## What's only tested
- The screen, the keys, undo, the checks, all amounts of money and the comparison of meals.
- Turning the two lists into text. A test presses random keys, and then checks both against the guests.
- Finding the moves, and keeping to wishes in them. That's compared with trying every arrangement, on
  small plans.
- Saving and loading, including a full disk, a power cut, a damaged file and two runs at once.
- Size. With 999 tables and 6,000 guests, it opens and finds moves in about a quarter of a second each.
