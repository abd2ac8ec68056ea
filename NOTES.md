# Notes

## Open questions
- **Which items are "in flight" at cancellation?** The suite can't see inside a stage. It takes any item that was requested before the cancel and delivered after it to be in flight.
- **Does "nothing may follow" an ending cover the source's side?** We say yes, with one exception: a stage that has ended may still cancel its source. It may not request more from it.
- **What does a request for zero mean?** Reactive Streams makes it an error, and other protocols ignore it. The author declares which. Either way it permits no item.
- **Which delivery promises are there?** The spec names none. README.md lists the ones that we chose.

## Rules that must always hold
1. A stage that delivers more items than were requested fails, whatever it declares.
2. Demand is counted exactly, however large the requests are and however many add up.
3. A stage that sends anything after its completion or error fails, apart from canceling its source.
4. After a cancel, items in flight are tolerated up to the declared allowance, and not one more.
5. An obligation that was never exercised is never reported as passed, and nor is its stage.
6. A stage that keeps its contract isn't accused of a breach.
7. Every failure comes with a timeline of both sides that shows it, and moves that reproduce it.
