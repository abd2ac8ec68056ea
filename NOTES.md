# Notes

## Open questions
- A stage can make its count depend on when it delivers, as one does that hurries under enormous demand and also times out. If no pair of runs shows it delivering the same item at two different times, it can't be told from one that loses items, and it's blamed. Should it pass, at the cost of passing some faulty stages?

## Rules that must always hold
1. A stage that delivers more items than were requested fails, whatever it declares, whichever sources they came from, and even if `origins` panics on that item.
2. Demand is counted exactly, however large the requests are and however many add up.
3. A stage that sends anything after its completion or error fails, apart from canceling a source. That covers the sources' side too, so it may not request more.
4. After a cancel, items in flight are tolerated up to the declared allowance, and not one more. An item is in flight if it was requested before the cancel and is delivered after it.
5. An obligation that was never exercised is never reported as passed, and nor is its stage.
6. A stage that keeps its contract isn't accused of a breach, however its sources interleave, and whenever it chooses to deliver.
7. Every failure comes with a timeline of both sides that shows it, and moves that reproduce it.
8. A check that couldn't finish never passes.
9. A stage that promises to release its sources fails if it leaves any one of them running.
10. A check never gives a stage a request above the largest that it declared.
11. A stage that declares no largest request, or the unbounded one, gets a report that none of the rules for a largest request has changed.

## Other rules
- The author declares whether a request for zero is ignored or rejected. Either way it permits no item.
- Where zeros are rejected, one excuses only an error. A stage that completes after it is held to its promises as usual.
- A stage that rejects zeros may complete in answer to one without breaking `zero_request`, since its own completion may have been on its way. So a filter that cuts its stream short at a zero passes, though a stage that promises `no_loss` fails.
- The delivery promises are the ones that README.md lists, and there are no others.
- With zero or enormous requests, a stage has to make as many items from the same input as with ordinary ones, and may not end before its source with fewer. It may read its source at another pace, and then that run's count isn't judged.
- A comparison that's played again with fixed ticks is a replay: going over a limit there isn't a breach, and it can only exercise its own obligation, unless it's a sum's control. None is played once that obligation has failed.
- The late errors and zeros are ordinary scenarios, so going over a limit in one is a breach. The runs with a single request are long runs.
- `no_overflow` passes if just one of the enormous requests could be judged.
- The long runs carry 5,000 items, which `demand_reach` changes. They send no more than that, unless the contract and `extra_items` call for more. They exercise nothing, and going over a limit in one isn't a breach.
- A stage that runs out of time or memory in a long run or a replay is inconclusive, and the report shows the run. Going over the limit on outputs there only ends that run.
- The long runs whose end at `limits.outputs` is reported are those that `demand_reach` sets, including a cap's control and the runs with a single request. A replay or an attempt to shorten a breach isn't one.
- A stage may still send its one ending after a cancel, since the two can cross.
- A scenario that's replayed without its cancel loses every cancel, if it has several.
- A breach or a panic that only shows in such a replay counts, and is reported with the replay's moves. Going over a limit there isn't a breach, and the replay exercises nothing but `stops_on_cancel`.
- The count in a passed `stops_on_cancel` includes at most one scenario that took such a replay.
- A stage may hold back the source's completion or error until the subscriber has demand.
- An item that's delivered several times takes room in the buffer until its last delivery.
- A stage that keeps delivering reaches no deadline, so nothing is overdue while it does.
- A stage that never ends is inconclusive, since its single ending is never exercised.
- Each failed obligation shows one breach: the one that came earliest in its timeline. Its needless moves are left out, unless it still has over 300 once a needless second half is dropped, was found by comparing two runs, the stage has crashed or run out of time or memory, or `origins` has panicked.
- A drawing of a breach that leaves events out also shows the last delivery before the breach, with the three events on each side of it.
- A run that's only tried in order to shorten a breach exercises nothing, and isn't a breach if it goes over a limit.
- Time and memory that `make_item` and `origins` use count as the stage's. Only their panics are told apart.
- A request can't be negative. A stage that makes a negative one panics, and that's reported as a crash.
- A source that answers an enormous request in a single step fails `no_crash`. It has to spread its items over ticks.

## Other rules for a stage with several sources
- A join with fewer than two sources is refused, like one with more than four.
- What a join owes is worked out afresh at each deadline and at its ending. So under `:any`, a completion that was owed because no source was awaited stops being owed when the stage requests more.
- Completion isn't owed after an error from a running source.
- A run only exercises `forwards_errors` for a source if no other source fails in it.
- Where either ending will do, neither exercises anything. The stage still has to end once no source is awaited, or it breaks `forwards_errors`.
- Once `origins` has panicked under `:any`, either ending will do for an error that follows a completion, since all of that source's items may have been delivered.
- An error from any source excuses a loss, even if the stage had canceled that source.
- A source's last delivered item is the one with the highest number, of those that it sent.
- A join needn't reject a zero once its own ending may be on its way: after any source's error, or after a completion under `:any`, or under `:all` once a source has completed and none is running.
- Two runs only had the same input if their items came from the same sources in the same order. A join has ended before its sources if it ends before all of them have, or under `:any` before one has.
- `demand_reach` and `extra_items` count each source's items separately.
- A move that names a source which the stage doesn't have does nothing.
- Naming a source that doesn't exist is a breach in any run, as a panic is. The rest of that step's outputs aren't recorded.
- A delivery that `origins` puts down to a source that doesn't exist is an invention, and not a crash.

## Other rules for a stage with a largest request
- A check that's refused for its number of sources or its `max_steps` says that, even if one of the author's scenarios has too large a request as well.
- An author's request is too large even if it comes after a cancel or an ending.
- The printed report gives the limit whatever the outcome.
- A stage may not take its largest request to mean that there's no limit on its demand.
- A run with enormous requests is only compared with its control if each delivered fewer items than one of the control's ordinary requests allows. A crash in it counts regardless, and so does a stall or an excess within that many items.
- The control for a sum makes as many requests as the sum does, unless that many requests for 1 would be more than its own total. That's just under half the sum's, and at most 100,000,000, plus what the sum makes up for deliveries on the way.
- A run whose requests add up to a total that wraps is like a long run in that going over a limit isn't a breach. But its end at `limits.outputs` isn't reported, and if it finishes, it can exercise `no_overflow`, and its control can exercise anything.
