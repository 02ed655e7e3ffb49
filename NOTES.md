# Notes

## Open questions
- The spec gives no figures for how riders behave. The program's defaults will be guesses, which the manager can replace.
- It doesn't say what a rider does who finds no space. Here they give up, park in the street, and may still catch their train.

## Rules that must always hold
1. The bikes in the garage always equal arrivals minus departures and removals.
2. A bike only takes a free space that fits it and that its rider can reach.
3. No bike is removed before its tag's full notice period has passed.
4. Nobody rides off on someone else's bike.
5. A sign is stale but never wrong: it shows the spaces that were free at its last refresh.
6. The comparison is fair: every plan meets the same riders, and the same seed gives the same report.
