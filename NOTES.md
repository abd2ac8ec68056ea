# Notes

## Open questions
- **Does a fault count if it only shows when a scenario is replayed without its cancel?** We say that a breach or a panic does, and it's reported with the replay's moves. Going over a limit isn't a breach, since the scenario may have relied on its cancel to stay within it. The replay exercises no obligation but `stops_on_cancel`.
- **How far should the longest runs go?** No run can rule out every cap on demand, or fill the buffer of every filter. They carry 5,000 items, which `demand_reach` changes. They exercise nothing, and aren't a breach if they go over a limit, since an author sets those for the contract's own sizes.
- **Should a stage fail if it runs out of time or memory in a long run or a replay?** We can't tell a hang from a slow stage, so we call it inconclusive and show the run. Failing it would accuse some correct stages. Going over the limit on outputs there only ends that run.
- **May a stage that rejects zeros complete in answer to one?** We don't count that against `zero_request`, since its own completion may have been on its way. So a filter that cuts its stream short at a zero in mid-stream passes, though a stage that promises `no_loss` fails. The alternative is to demand the error, which accuses a slow "first two" whose completion wins the race.
- **Should `no_overflow` pass if only some of the enormous requests could be judged?** We say that one is enough. A run that reads its source at another pace than its control can't be judged by its count, so a fault that only changes that count is missed. The alternative is to call such a stage inconclusive, and that includes correct ones with a fast path.

## Rules that must always hold
1. A stage that delivers more items than were requested fails, whatever it declares.
2. Demand is counted exactly, however large the requests are and however many add up.
3. A stage that sends anything after its completion or error fails, apart from canceling its source. That covers the source's side too, so it may not request more.
4. After a cancel, items in flight are tolerated up to the declared allowance, and not one more. An item is in flight if it was requested before the cancel and is delivered after it.
5. An obligation that was never exercised is never reported as passed, and nor is its stage.
6. A stage that keeps its contract isn't accused of a breach.
7. Every failure comes with a timeline of both sides that shows it, and moves that reproduce it.

## Other rules
- The author declares whether a request for zero is ignored or rejected. Either way it permits no item.
- Where zeros are rejected, one excuses only an error. A stage that completes after it is held to its promises as usual.
- The delivery promises are the ones that README.md lists, and there are no others.
- With zero or enormous requests, a stage has to make as many items from the same input as with ordinary ones, and may not end before its source with fewer. It may read its source at another pace, and then that run's count isn't judged.
- A stage may still send its one ending after a cancel, since the two can cross.
- A scenario that's replayed without its cancel loses every cancel, if it has several.
- The count in a passed `stops_on_cancel` includes at most one scenario that took such a replay.
- A stage may hold back the source's completion or error until the subscriber has demand.
- An item that's delivered several times takes room in the buffer until its last delivery.
- A stage that keeps delivering reaches no deadline, so nothing is overdue while it does.
- A stage that never ends is inconclusive, since its single ending is never exercised.
- Each failed obligation shows one breach: the one that came earliest in its timeline. Its needless moves are left out, unless it still has over 300 once a needless second half is dropped, was found by comparing two runs, or the stage has crashed or run out of time or memory.
- A run that's only tried in order to shorten a breach exercises nothing, and isn't a breach if it goes over a limit.
- A request can't be negative. A stage that makes a negative one panics, and that's reported as a crash.
- A source that answers an enormous request in a single step fails `no_crash`. It has to spread its items over ticks.
- If the caller's task is canceled or passes its deadline, `check` and `play` fail with `Interrupted`.
