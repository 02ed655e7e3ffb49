# Notes

## Open questions
None.

## Rules that must always hold
1. The bikes in the garage always equal the backlog that it began with, plus arrivals, minus departures and removals. Moving a bike is none of those, and a bike stands in one space at most.
2. A bike only takes a free space that fits it and that its rider can reach, even when staff move it.
3. No bike is removed before its tag's full notice period has passed, and moving it never changes when that is.
4. A bike is collected only by its own owner, once they're back. An owner who's back before their bike is removed collects it, wherever it now stands.
5. Staff make a round on the first day and every `every_days` after it, however long the run, and on no other day.
6. Staff never remove more than the limit in a day, and leave an overdue bike only when they've reached it. They never take one while an overdue bike that has stood longer stays.
7. A sign is stale but never wrong: it shows whether an aisle had a space free for the rider's bike at its last refresh.
8. A rider's usual aisle has a space of a kind that they can use.
9. The comparison is fair: every plan meets the same riders, and the same seed gives the same report. No figure depends on the order of the aisles in the file, or on a sign that tells nobody anything.
10. A report names just those of its rounds, other than `none`, that removed no bike in any run of any of its plans.

## Other rules
- Commuters and cargo bikes come from Monday to Friday, and are back 7 to 11 hours after their train. Half of the weekend parkers leave on Friday and half on Saturday, and they're back on Sunday or Monday, 7 to 11 hours after their train's time of day but by 23:59. A long trip lasts its days and 7 to 11 hours more.
- Each visit is drawn afresh, so riders don't learn from one day to the next. Values near the middle of a range are the likeliest.
- Each kind of rack is spread evenly along its aisle.
- People walk at 1.25 meters a second, and never block each other. Parking takes 20 seconds in a lower rack, 40 in an upper one and 30 in a wide bay.
- Riders know which kinds of rack each aisle has. After any usual aisle, they try the one that's the least out of their way to the stairs, and of those the nearest to them. They head for its first suitable space that's free as they enter. If someone else reaches it first, they head for the next one further in. A dead heat goes to the rider who was drawn first, whatever the plan.
- Riders walk past a space that's freed while they're in its aisle, and may call the aisle full.
- A full aisle costs the walk to its end and back. A rider never tries an aisle again that they've found full, or that a sign has shown as full for their bike.
- A rider gives up on leaving a full aisle with their patience spent, or when no aisle is left to try.
- Search time runs from the entrance until the rider reaches a space or gives up. Reaching the train just as it leaves is catching it.
- A backlog's age goes by its `days`, counted back from the first midnight. So with `days` of 0, a rider for a train just after midnight has parked earlier. Under a limit that bike goes first, and the first of the backlog may go later than a warning says.
- Staff know how long a bike has stood, but not whether it's abandoned.
- Staff never move a bike to an upper rack if its rider can't lift, even one that turns out to be abandoned. The backlog's bikes have no rider, so they may go up, apart from those in wide bays, which are cargo bikes.
- A bike that finds no place in the `move_to` aisle doesn't hold up those after it. Of spaces of one kind that are equally far in, to the centimeter, staff first fill the one that riders would try last.
- A visit counts in the month of its train, and a tag or a move in the month in which it's made. A removed bike whose owner comes back counts in the month of its removal, even if the owner is only back after the run.
- Plans that tie on both missed trains and owners who lost a bike keep their order in the file. `none` is always a choice of signs and of rounds, and comes first.
- The lines on rounds that removed no bike come after one empty line, in the file's order. The bike that a line goes by is tagged at the first round by which it has stood for `tag_after_days`, and goes `notice_days` later. Its month is given even if it's beyond the 100,000 that `--months` allows.
