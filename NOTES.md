# Notes

## Open questions about the spec
- Does "every stated dietary need" include guests who haven't confirmed? I assumed not. The kitchen
  order covers every confirmed guest, seated or waiting, and says how many haven't replied.
- Is a vegetarian dish halal? I assumed not, since it may be cooked with wine or beside pork. A guest
  who needs both gets an individual halal vegetarian meal.
- May a suggestion move a household that's already split? I assumed so, as long as those who sit
  together stay together.
- Are the "people to keep together or apart" households or single guests? I assumed households. One
  person can be entered as a household of one.
- Should a suggestion leave room for a household's waiting guests? I assumed not. If two are seated
  and two are waiting, it may send the first two to a table's last seats, so that the others can't
  join them. It could instead prefer or require a table with room for all four.
- Will the two families edit one plan at the same time, as through a synced folder? I assumed not.
  plan.json is read only at the start, so a change made to it from outside is overwritten by the next
  change here. The program could instead notice that, and ask which to keep.
- Should the tables to pay for include those that waiting guests will need? I assumed not, so the
  figure can be too low until everyone is seated.

## What must always hold
1. Every confirmed guest is either seated once or listed as waiting.
2. No table has more guests than seats, whether we typed them in or took a suggestion.
3. A suggested move never splits a household.
4. A suggested move never disturbs a pinned table: nobody leaves it, and nobody joins it.
5. The kitchen order includes a suitable meal for every stated dietary need.
6. We pay for each table that has a guest, and for no empty one beyond the venue's minimum.
7. Our plan is still there when we come back, and a file that can't be read is never overwritten.

## Other rules
Seating
- A new plan has ten tables of ten. Table 1 is the elders', and is pinned. Any table can be pinned,
  and a pin doesn't stop changes by hand.
- Tables are numbered from 1 to 999 and may skip numbers. Each has 1 to 99 seats. Only an empty one
  can be removed.
- A child takes a seat, and costs the same as an adult.
- A count that would overfill a table is refused. A higher count takes only guests who are waiting,
  and never takes one from another table.
- A count that's being typed is entered by any other command. Keys with Ctrl leave it as it is, so
  Ctrl-C quits without it.
- Guests whose diet matches a table's dishes are the first to be seated there and the last to leave.
  At a halal or vegetarian table, halal vegetarians come next. Otherwise guests are seated in the
  order of their list.
- A household is split if it's at two or more tables. Having some guests waiting isn't a split.
- Changing a reply from confirmed gives up the household's seats.
- Two households can't have the same name, even in different case. Invisible characters are dropped
  from a name as it's entered, apart from joiners and variation selectors.
- A new household has 1 to 999 guests. Its children are the last in its list, and its special diets
  go to the first. A guest gets both diets only if the two counts add up to more than the household.
- Two households are together if they share a table, and apart if they share none. Typing may break
  a wish, which is then listed under Checks.

Meals and money
- A table's dishes are standard, vegetarian or halal, and change only when the user says so.
- An individual meal is charged on top of its table. A halal vegetarian one has the halal price.
- Prices are from RM 0 to RM 1,000,000, include tax and service, and don't depend on a table's seats.
- Empty tables that make up the venue's minimum are charged at the standard price.
- Waiting guests add their special meals to the bill, but no tables. The order says that they're
  still to be seated.
- Vegetarian dishes are advised only for a table where everyone is vegetarian. Halal dishes are
  advised if a guest needs them and they're the cheapest.
- The overall comparison takes one diet at a time, and supposes that everyone is seated afresh at
  tables of the commonest size, with the special tables kept for that diet. Halal vegetarians take
  any spare seats at those, and have their individual meals either way.

Suggested moves
- A table is sparse if it has a guest and is half full or less.
- Guests go only to tables already in use, never to one with a household that they're to be kept
  apart from, and to a vegetarian table only if they're vegetarian. Households at the sparse table
  that are to be kept together move together.
- A table with their own people is preferred, then their own dishes, then their own side, and then
  the tightest fit. The first arrangement that works is shown, even if it saves nothing or costs more.
  For a halal vegetarian, both halal and vegetarian dishes count as their own.
- The search gives up on a table after 50,000 steps, and says so.

Files
- Only one run can have a folder open. Undo goes back to the start of that run.
- The two lists are rewritten at each start and each change, so edits to them are lost. After a
  crash in the middle of a save, they may be behind the plan until the next start.
- A plan.json that keeps two households both together and apart is refused.
- A save that fails is shown and tried again. If it still fails at the end, the plan is printed and
  the exit code is 1.
