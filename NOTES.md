# Notes

## What must always hold
1. Every confirmed guest is either seated once or listed as waiting.
2. No table has more guests than seats, whether they were typed in, swapped, moved or arranged.
3. Neither a suggested move nor an arrangement splits a household, takes the seats that a household
   at that table needs for its waiting guests, or makes anyone leave or join a pinned table.
4. Taking an arrangement never leaves a seated guest without a seat, and never breaks a wish that
   wasn't already broken.
5. A swap of two tables never changes who sits with whom, who is waiting, what anyone eats, or the
   bill. Swapping the same two again gives back the plan as it was.
6. The kitchen order includes a suitable meal for every stated dietary need, and the program never
   guesses whether a guest is both vegetarian and halal.
7. We pay for each table that has a guest, and for no empty one beyond the venue's minimum.
8. No plan is lost. While the folder can be written to, ours is still there when we come back, even
   if we closed the window or had to make way for someone else's. Theirs is never overwritten unseen,
   and a file that can't be read is never overwritten at all.
9. After a clash, nothing that we type changes their plan until we've dismissed the notice.

## Other rules
These are the ones that neither SPEC.md nor README.md gives.

Seating
- A new plan has ten tables of ten. Table 1 is the elders', and is pinned. Any table can be pinned.
- Tables are numbered from 1 to 999 and may skip numbers. Each has 1 to 99 seats. Only an empty one
  can be removed.
- A child takes a seat, and costs the same as an adult.
- A change by hand may use a pinned table, take the seats of waiting relatives, or break a wish.
- A count that's being typed is entered by any other command. Keys with Ctrl leave it as it is, so
  Ctrl-C quits without it.
- Guests whose diet matches a table's dishes are the first to be seated there and the last to leave.
  At a halal or vegetarian table, halal vegetarians come next. Otherwise guests are seated in the
  order of their list.
- A household is split if it's at two or more tables. Having some guests waiting isn't a split.
- Wishes are between households, so one person has to be a household of one to have their own.
- Undo goes back to the start of the run, or to when it last took a plan from outside.

Households
- Two households can't have the same name, even in different case. A new or changed name is also
  refused if it differs from another only by case and full-width forms of ASCII characters. A saved
  plan with such a pair opens, and either can be edited while it keeps its name.
- Names and circles show as typed, but invisible characters are dropped from one as it's entered,
  apart from joiners and variation selectors. A blank circle means none.
- A new household has 1 to 999 guests. Its children are the last in its list, and its special diets
  go to the first: vegetarian only, then both, and then halal only.
- "Of whom both" is at most the smaller of those two counts, and at least the number by which they
  together exceed the household, or 0. A refusal gives the range.
- A new household is offered the side and the circle of the last one in the grid. Typing or pasting
  replaces that circle until it's been edited. Moving the cursor or leaving the field isn't an edit.
- After any refusal, a form says why and stays open, with what was typed.

Swapping tables
- A blank, anything that isn't a table's number, or the cursor's own table is refused.
- A swap that changes nothing isn't an undo step. After any swap a notice names both tables, and the
  cursor stays on its household and goes to the table that was typed.

Meals and money
- Guests who haven't confirmed get no meals. The kitchen order says how many haven't replied.
- Vegetarian isn't halal. A guest who needs both gets an individual halal vegetarian meal.
- A table's dishes are standard, vegetarian or halal, and change only when the user says so.
- An individual meal is charged on top of its table. A halal vegetarian one has the halal price.
- Prices are from RM 0 to RM 1,000,000, include tax and service, and don't depend on a table's seats.
- Empty tables that make up the venue's minimum are charged at the standard price.
- Waiting guests add their special meals to the bill, but the tables to pay for leave out those that
  they will need. The order says that they're still to be seated.
- Vegetarian dishes are advised only for a table where everyone is vegetarian. Halal dishes are
  advised if a guest needs them and they're the cheapest.
- The overall comparison takes one diet at a time, and supposes that everyone is seated afresh at
  tables of the commonest size, with the special tables kept for that diet. Halal vegetarians take
  any spare seats at those, and have their individual meals either way.

Suggested moves
- A table is sparse if it has a guest and is half full or less.
- A split household may move, if those who sit together stay together.
- A split household's waiting guests need seats at each of its tables that receives anyone, and a
  household with nobody seated holds no seats. If no moves leave that room, the table is kept. While
  any household is partly seated, the page says that room is being left.
- Guests go only to tables already in use, never to one with a household that they're to be kept
  apart from, and to a vegetarian table only if they're vegetarian. Waiting guests' diets don't count.
- Households at the sparse table that are to be kept together move together. A wish about a household
  that sits elsewhere doesn't join them.
- A table with their own people is preferred, then their own dishes, then their own side, and then
  the tightest fit. The first way that works is shown, even if it saves nothing or costs more. For a
  halal vegetarian, both halal and vegetarian dishes count as their own.
- The search gives up on a table after 50,000 steps, and says so.

Arrangements
- A party has the circle and side of its first household in the grid. It's halal, or vegetarian, if
  all of its waiting guests are, and may be both.
- Parties with waiting guests take one turn each: those with someone seated, then halal or
  vegetarian ones, then circle by circle, then the rest. Within each, the most waiting guests go
  first, then grid order. Circles go by their first household in the grid, whatever its reply.
- A table can take a party only if it isn't pinned, nobody in the party sits elsewhere, they fit with
  the room that a suggested move leaves for waiting relatives, no household that gains seats is to be
  kept apart from one that's then there, and the party is vegetarian if the table is.
- Of those, it gets the first kind that there is: (1) a halal table for a halal party, or a vegetarian
  one for a vegetarian party; (2) one with someone of its circle; (3) one with someone of its side,
  and free seats for the party and everyone else of its circle who's waiting; (4) an empty standard
  table; (5) an empty halal table; (6) any other. Ties go to the fewest free seats (for 4 and 5, the
  most), then the lowest number. Having no circle isn't sharing one.
- A seated guest's circle and side are their own household's, and not their party's.
- Seats that are held for waiting relatives count as free when choosing among the tables that can
  take a party, but never when deciding whether it fits.
- Those of a circle who are waiting include any who have had their turn and got no table.
- A household is new at a table if it has more guests there than in the plan as it stands.
- If no seat would change, Enter does nothing.
- With 999 tables and 6,000 guests, either proposal appears within two seconds.

Files
- Only one run on a computer can have a folder open.
- A clash is a plan in plan.json that differs from the one that this run last read or wrote. Our own
  half-finished save isn't one.
- The Esc that dismisses the notice of a clash does nothing else, and Ctrl-L still redraws before
  then. A further clash adds its subfolder to the notice.
- The two lists are rewritten at each start and each change, so edits to them are lost. After a
  crash in the middle of a save, they may be behind the plan until the next start.
- A plan.json that keeps two households both together and apart is refused.
- If the last save fails, the exit code is 1, or the signal's if one ended the program. The message
  names the subfolder that the plan was set aside in, if one could be made. The plan is printed,
  unless only a list failed and there's a clash to report.
- The last save also follows SIGTERM, SIGINT, SIGHUP, SIGQUIT, SIGXCPU, SIGUSR1, SIGUSR2, SIGALRM,
  SIGVTALRM or SIGPROF. It then has five seconds.
