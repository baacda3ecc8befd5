# Notes

## Open questions about the spec
- **Is a limit for an average year, or for the worst one?** An average year of the record. One hot
  summer can pass a limit that the average meets. To plan for that summer, give just its year.
- **May a batch be split between plots?** Yes, but it's placed whole or not at all.
- **Who gives way when there isn't room for every batch?** The one that's listed later.
- **How do age and targets relate?** The farmer gives a target for each range of ages.
- **Does a short low tide count as workable?** Yes. Every minute counts, at any day of the week.

## Rules that must always hold
1. The minute counts are exactly what I'd get by checking each minute against each height.
2. Raising a table never increases its time underwater.
3. No plot receives more bags than it holds.
4. Every batch that's assigned meets its exposure and access limits, at a height that its plot's
   tables can be set to.
5. No bag goes missing: a batch is placed in full, or I'm told that it wasn't.
6. A batch is only turned away if it really can't fit, and the conflict that I'm shown is real.
7. A hole in the records is never counted as if it had been measured.
