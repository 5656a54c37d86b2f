# Notes

## Open questions about the spec
- Should any Esc dismiss the notice of a clash? I assumed so. But one that was meant to cancel a form,
  just as the clash is found, then dismisses it unread, and a terminal sends Alt and a letter as Esc
  and that letter. A short delay would stop the first, at the cost of ignoring a quick Esc.

## What must always hold
1. Every confirmed guest is either seated once or listed as waiting.
2. No table has more guests than seats, whether we typed them in, swapped tables or took a suggestion.
3. A suggested move never splits a household.
4. A suggested move never disturbs a pinned table: nobody leaves it, and nobody joins it.
5. The kitchen order includes a suitable meal for every stated dietary need.
6. We pay for each table that has a guest, and for no empty one beyond the venue's minimum.
7. Our plan is still there when we come back, and a file that can't be read is never overwritten.
8. A plan that someone else saved in our folder is never overwritten unseen, and ours is never
   dropped to make way for it.
9. A suggested move never takes the seats that a household at that table needs for its waiting
   guests.
10. Taking an arrangement never leaves a seated guest without a seat, and never breaks a wish that
    wasn't already broken.
11. Like a suggested move, an arrangement never overfills a table, splits a household, disturbs a
    pinned table or takes the seats that waiting relatives need.
12. A swap of two tables never changes who sits with whom, who is waiting, what anyone eats, or the
    bill.
13. Swapping the same two tables again gives back the plan as it was.
14. After a clash, nothing that we type changes their plan until we've dismissed the notice.
15. The program never guesses whether a guest is both vegetarian and halal.
16. While the folder can be written to, quitting or closing the window never loses our plan.

## Other rules
Seating
- A new plan has ten tables of ten. Table 1 is the elders', and is pinned. Any table can be pinned,
  and a pin doesn't stop changes by hand.
- Tables are numbered from 1 to 999 and may skip numbers. Each has 1 to 99 seats. Only an empty one
  can be removed.
- A child takes a seat, and costs the same as an adult.
- A count that would overfill a table is refused. A higher count takes only guests who are waiting,
  and never takes one from another table.
- A count that's being typed is entered by any other command. Keys with Ctrl leave it as it is, so
  Ctrl-C quits without it.
- Guests whose diet matches a table's dishes are the first to be seated there and the last to leave.
  At a halal or vegetarian table, halal vegetarians come next. Otherwise guests are seated in the
  order of their list.
- A household is split if it's at two or more tables. Having some guests waiting isn't a split.
- Changing a reply from confirmed gives up the household's seats.
- Two households can't have the same name, even in different case. A new or changed name is also
  refused if it differs from another only by case and full-width forms of ASCII characters. A saved
  plan with such a pair opens, and either can be edited while it keeps its name.
- Names show as typed, but invisible characters are dropped from one as it's entered, apart from
  joiners and variation selectors.
- A new household has 1 to 999 guests. Its children are the last in its list, and its special diets
  go to the first: vegetarian only, then both, and then halal only.
- "Of whom both" is at most the smaller of those two counts, and at least the number by which they
  together exceed the household, or 0. Blank is accepted only if that leaves one number. A refusal
  gives the range, and leaves the form open with what was typed.
- Wishes are between households, so one person has to be a household of one to have their own. Two
  households are together if they share a table, and apart if they share none. Typing may break a
  wish, which is then listed under Checks.
- A household may have a circle, which is tidied as a name is. Blank means none. Circles that differ
  only by case or full-width forms are the same, and each shows as it was typed.
- The form for a new household starts with the circle of the last household in the grid. Typing or
  pasting replaces that until it's been edited. Moving the cursor or leaving the field isn't an edit.

Swapping tables
- The two tables' guests change places, and take their dishes, name and pin. Each number keeps its
  seats. Either table may be empty or pinned.
- A swap that would overfill either table is refused. Like typing, it may leave too few seats for
  waiting relatives.
- A blank, anything that isn't a table's number, or the cursor's own table is refused too. After any
  refusal the form says why and stays open, with what was typed.
- A swap is one undo step, or none if it changes nothing. Either way a notice names both tables, and
  the cursor stays on its household and goes to the table that was typed.

Meals and money
- Guests who haven't confirmed get no meals. The kitchen order says how many haven't replied.
- Vegetarian isn't halal. A guest who needs both gets an individual halal vegetarian meal.
- A table's dishes are standard, vegetarian or halal, and change only when the user says so.
- An individual meal is charged on top of its table. A halal vegetarian one has the halal price.
- Prices are from RM 0 to RM 1,000,000, include tax and service, and don't depend on a table's seats.
- Empty tables that make up the venue's minimum are charged at the standard price.
- Waiting guests add their special meals to the bill, but the tables to pay for leave out those that
  they will need. The order says that they're still to be seated.
- At 80 columns, every amount below RM 1,000,000 is shown whole.
- Vegetarian dishes are advised only for a table where everyone is vegetarian. Halal dishes are
  advised if a guest needs them and they're the cheapest.
- The overall comparison takes one diet at a time, and supposes that everyone is seated afresh at
  tables of the commonest size, with the special tables kept for that diet. Halal vegetarians take
  any spare seats at those, and have their individual meals either way.

Suggested moves
- A table is sparse if it has a guest and is half full or less.
- A split household may move, if those who sit together stay together.
- After the moves, each table that received anyone has a free seat for every waiting guest of every
  household that then sits there. A split household's waiting guests count once at each such table,
  and a household with nobody seated holds no seats. If no arrangement leaves that room, the table
  is kept.
- Waiting guests stay waiting, their diets play no part, and typing may still use their seats. While
  any household is partly seated, the page says that room is being left.
- Guests go only to tables already in use, never to one with a household that they're to be kept
  apart from, and to a vegetarian table only if they're vegetarian. Households at the sparse table
  that are to be kept together move together.
- A table with their own people is preferred, then their own dishes, then their own side, and then
  the tightest fit. The first arrangement that works is shown, even if it saves nothing or costs more.
  For a halal vegetarian, both halal and vegetarian dishes count as their own.
- The search gives up on a table after 50,000 steps, and says so.
- Every move of a suggestion can be read before it's made, however many there are.

Arrangements
- Seat the waiting moves nobody who has a seat. Start afresh first unseats each party that sits at
  just one table, unless that's pinned, and can't be taken if anyone would end up losing their seat.
  Either changes only seats, as one undo step. If no seat would change, Enter does nothing.
- Confirmed households that are joined by together wishes, directly or through other confirmed ones,
  are one party, with the circle and side of its first in the grid. So is a lone household.
- A party's waiting guests all go to one table, or all keep waiting. It's halal, or vegetarian, if
  all of those guests are, and may be both.
- Parties with waiting guests take one turn each: those with someone seated, then halal or
  vegetarian ones, then circle by circle, then the rest. Within each, the most waiting guests go
  first, then grid order. Circles go by their first household in the grid, whatever its reply.
- A table can take a party only if it isn't pinned, nobody in the party sits elsewhere, they fit with
  the room that a suggested move leaves for waiting relatives, no household that gains seats is to be
  kept apart from one that's then there, and the party is vegetarian if the table is.
- Of those, it gets the first kind that there is: (1) a halal table for a halal party, or a vegetarian
  one for a vegetarian party; (2) one with someone of its circle; (3) one with someone of its side,
  and free seats for the party and everyone else of its circle who's waiting; (4) an empty standard
  table; (5) an empty halal table; (6) any other. Ties go to the fewest free seats (for 4 and 5, the
  most), then the lowest number. Having no circle isn't sharing one.
- A seated guest's circle and side are their own household's, and not their party's.
- Seats that are held for waiting relatives count as free when choosing among the tables that can
  take a party, but never when deciding whether it fits.
- Those of a circle who are waiting include any who have had their turn and got no table.
- A household is new at a table if it has more guests there than in the plan as it stands.
- All of a proposal can be read at 80 by 24, even one that can't be taken. With 999 tables and 6,000
  guests, either appears within two seconds.

Files
- Only one run on a computer can have a folder open. Undo goes back to the start of that run, or to
  when it last took a plan from outside.
- If plan.json is missing at the start, but either list is there, the program says so, changes nothing
  and exits with 1. A folder with neither list starts a new plan.
- Before each save, and on quitting even if nothing is unsaved, plan.json is compared with the plan
  that this run last read or wrote. Our own half-finished save isn't a change, and a missing file is
  written afresh.
- If it holds a different plan, theirs wins and nothing is merged. Ours is first saved in a new
  subfolder, set-aside-N, with the lowest free N from 1. Then theirs is shown, both lists are
  rewritten from it, and any form, half-typed count, undo and redo are dropped.
- A notice says so until Esc, which does nothing else. Until then every other key and paste is
  dropped, except Ctrl-C, Ctrl-Z and Ctrl-L, which only redraws. A further clash adds its subfolder
  to the notice. If the program ends before it's dismissed, it's printed, and quitting exits with 1.
- If plan.json can't be read or isn't a plan, or ours can't be set aside, it and both lists are left
  alone. That's a failed save.
- The two lists are rewritten at each start and each change, so edits to them are lost. After a
  crash in the middle of a save, they may be behind the plan until the next start.
- A plan.json that keeps two households both together and apart is refused.
- A save that fails is shown and tried again. If it still fails at the end, the plan is printed and
  the exit code is 1, or the signal's if one ended the program.
- If it's plan.json that can't be saved at the end, and not just a list, ours is first set aside as in
  a clash, once. The message names the subfolder, if it could be made.
- The last save also follows closing the window, and SIGTERM, SIGINT, SIGHUP, SIGQUIT, SIGXCPU,
  SIGUSR1, SIGUSR2, SIGALRM, SIGVTALRM or SIGPROF. It then has five seconds.
- Loading may take time that grows with the square of the guests. That's fast enough.
