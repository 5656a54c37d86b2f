# Notes

## Open questions about the spec
- Does "every stated dietary need" include guests who haven't confirmed? I assumed not. The kitchen
  order covers every confirmed guest, seated or waiting, and says how many haven't replied.
- Is a vegetarian dish halal? I assumed not, since it may be cooked with wine or beside pork. A guest
  who needs both gets an individual halal vegetarian meal.
- May a suggestion move a household that's already split? I assumed so, as long as those who sit
  together stay together.
- Are the "people to keep together or apart" households or single guests? I assumed households. One
  person can be entered as a household of one.

## What must always hold
1. Every confirmed guest is either seated once or listed as waiting.
2. No table has more guests than seats, whether we typed them in or took a suggestion.
3. A suggested move never splits a household.
4. A suggested move never disturbs a pinned table: nobody leaves it, and nobody joins it.
5. The kitchen order includes a suitable meal for every stated dietary need.
6. We pay for each table that has a guest, and for no empty one beyond the venue's minimum.
7. Our plan is still there when we come back, and a file that can't be read is never overwritten.
