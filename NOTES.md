# Notes

## Open questions
There are none.

## Rules that must always hold
1. A stage that delivers more items than were requested fails, whatever it declares, whichever sources they came from, and even if `origins` panics on that item.
2. Demand is counted exactly, however large the requests are and however many add up.
3. A stage that sends anything after its completion or error fails, apart from canceling a source. That covers the sources' side too, so it may not request more.
4. After a cancel, items in flight are tolerated up to the declared allowance, and not one more. An item is in flight if it was requested before the cancel and is delivered after it.
5. An obligation that was never exercised is never reported as passed, and nor is its stage.
6. A stage that keeps its contract isn't accused of a breach, however its sources interleave, and whenever it chooses to deliver. README.md gives the two exceptions: a count that depends on timing which no pair of runs shows to vary, and a limit on outputs that the suite's own requests use up.
7. Every failure comes with a timeline of both sides that shows it, and moves that reproduce it.
8. A check that couldn't finish never passes.
9. A stage that promises to release its sources fails if it leaves any one of them running.
10. A check never gives a stage a request above the largest that it declared.

## Other rules
### What each kind of run counts for
Going over a limit is only a breach in an ordinary run. In any other, going over `limits.outputs` just ends the run, and running out of time or memory leaves the stage inconclusive. Every other breach counts in every run, and is reported with that run's moves.

| Run | Which those are | What it can exercise |
|-|-|-|
| Ordinary | All that aren't listed below, including the late errors and zeros | Anything |
| Long | Those that `demand_reach` sets, including a cap's control and the single requests. The report only mentions an end at `limits.outputs` for these | Nothing |
| Sum | Requests that add up to a total that wraps | `no_overflow`, if it stays within the limits |
| A sum's control | With or without fixed ticks | Anything, if it stays within the limits |
| Replay with fixed ticks | A comparison that differed, until its obligation has failed | That obligation |
| Replay without cancels | A scenario that left `stops_on_cancel` unexercised, with every cancel left out, until that's been exercised or broken | `stops_on_cancel`, and only once |
| Shortening | A breach with moves left out | Nothing |

### What exercises each obligation
| Obligation | It's exercised when |
|-|-|
| `within_demand` | An item uses up the last of the demand |
| `no_overflow`, an ignored `zero_request` | The stage delivers something in a run with the odd requests, and keeps pace with a control that has ordinary ones |
| A rejected `zero_request` | The stage answers one with an error, before a cancel or its source's ending |
| `single_ending` | The stage is given an input after its ending |
| `stops_on_cancel` | The stage is canceled before its ending. Either it has more unmet demand than its allowance and delivers something in that scenario, or it keeps back an item that the same moves without the cancel draw from it, and that would have been a breach |
| `no_stall` | A deadline passes after a delivery |
| `no_crash` | Any scenario is played |
| `within_buffer` | The stage receives more items than its buffer size and delivers something, or its buffer size is one or more and it holds exactly that many between two steps. An item counts as held if it's delivered later |
| `in_order` | Two different items of one source are delivered |
| `no_duplicates`, `no_invention` | An item is delivered |
| `no_loss` | The stage delivers something, and ends with no excuse for a loss |
| `forwards_completion`, `forwards_errors` | The stage passes that ending on, while it still owes its subscriber the stream. One that arrives after it has canceled its source counts for nothing, and one that arrived before is still owed |
| `releases_source` | The stream is canceled or ends, and the stage cancels its source |
| `no_starvation` | A deadline with unmet demand on an open stream follows a delivery, and two sources are running |

### What's played
- Each request size that's tried is requested by itself, once with nothing sent and once behind a backlog, and twice that many items are offered. The largest request takes the place of any that's larger.
- An error and a zero are each tried after `extra_items` items, and again past the buffer and the allowance, with a request just before. In a join, each source fails in turn.
- The long runs use an ordinary request and the largest one, and cancel before and after the source's ending. They send no more than `demand_reach` items, unless the contract and `extra_items` call for more.
- A join's long scenarios, comparisons and long runs are played with all the sources busy, and then with each one busy while the rest are silent or complete. Its buffer is also pressed with each one silent. Its sources are ended in every order, either way, with a cancel at each point. With more than two, only the random races have bursts.
- `play` and `play_join` play their moves as given, whatever the largest request.

### What a stage may do
- A stage may still send its one ending after a cancel, since the two can cross.
- A stage may hold back the source's completion or error until the subscriber has demand.
- Where zeros are rejected, one excuses only an error. A stage that completes after it is held to its promises as usual.
- An item that's delivered several times takes room in the buffer until its last delivery.
- A stage that keeps delivering reaches no deadline, so nothing is overdue while it does.
- A request can't be negative. A stage that makes a negative one panics, and that's reported as a crash.
- A source that answers an enormous request in a single step fails `no_crash`. It has to spread its items over ticks.
- Time and memory that `make_item` and `origins` use count as the stage's. Only their panics are told apart.

### Comparisons
- With zero or enormous requests, a stage may not end before its source with fewer items than in the control. It may read its source at another pace, and then that run's count isn't judged.
- `no_overflow` passes if just one of the enormous requests could be judged.
- A run with enormous requests is only compared with its control if each delivered fewer items than one of the control's ordinary requests allows. A crash in it counts regardless, and so does a stall or an excess within that many items.
- If the stage delivers between two requests, they're played again with that much more, so that its unmet demand reaches the total.
- Under a largest request, the sums go up to each of 2^7, 2^8, 2^15, 2^16, 2^31, 2^32, 2^63 and 2^64 that's above it. One may have up to twice the requests that turn out to be needed. It's given up once the stage has delivered more than `demand_reach` items and still meets each request in full.
- A sum's control requests just under half the sum's total, and at most 100,000,000, plus what the sum makes up for deliveries on the way. It makes as many requests as the sum, unless that many requests for 1 would be more.
- The replays with fixed ticks have twice `max_delay` before each item and ending, and then enough to make about 25,000 in all. If the first delivery that differs is the same item at another time, in any of the three pairs, the stage is only blamed if the slowest pair differs though it was idle at each of its sources' signals. Otherwise it's blamed for the original pair.
- A stall or a loss in a long draw on one large request also fails `no_overflow`, if the stage keeps up when each item is requested by itself. The reason says how many items had been delivered and sent.

### Reports and refusals
- Each failed obligation shows one breach: the one that came earliest in its timeline. Its needless moves are left out, unless it still has over 300 once a needless second half is dropped, was found by comparing two runs, the stage has crashed or run out of time or memory, or `origins` has panicked.
- A timeline begins with `:started(sources)`, and gives each item as an `Origin`, whose source is 1 if there's only one. A join's drawing shows each signal's source.
- A drawing of a breach that leaves events out also shows the last delivery before the breach, with the three events on each side of it.
- A check is refused for its number of sources first, then for `max_steps`, which counts all the sources' steps, and only then for too large a request in the author's scenarios. Such a request is too large even if it comes after a cancel or an ending. `RequestTooLarge` gives the first such scenario and amount.
- A panic in `make_item` ends that timeline with `:make_item_panicked`, and the other scenarios are played as far as that item.
- After `:origins_panicked`, a timeline has `:delivered([])` for each item. Those count against the demand, the allowance and the ending, but nothing is concluded about which items they were. Each later scenario is first tried without `origins`, and the search stops once the stage has failed.
- A stage that runs out of time or memory may be stopped at another event each time that its moves are played.

### Joins
- What a join owes is worked out afresh at each deadline and at its ending. So under `:any`, a completion that was owed because no source was awaited stops being owed when the stage requests more.
- A run only exercises `forwards_errors` for a source if no other source fails in it.
- Where either ending will do, neither exercises anything. The stage still has to end once no source is awaited, or it breaks `forwards_errors`.
- Once `origins` has panicked under `:any`, either ending will do for an error that follows a completion, since all of that source's items may have been delivered.
- An error from any source excuses a loss, even if the stage had canceled that source.
- A source's last delivered item is the one with the highest number, of those that it sent.
- A join needn't reject a zero once its own ending may be on its way: after any source's error, or after a completion under `:any`, or under `:all` once a source has completed and none is running.
- Two runs only had the same input if their items came from the same sources in the same order. A join has ended before its sources if it ends before all of them have, or under `:any` before one has.
- `demand_reach` and `extra_items` count each source's items separately.
- A move that names a source which the stage doesn't have does nothing.
- If a stage names a source that doesn't exist, the rest of that step's outputs aren't recorded. A delivery that `origins` puts down to such a source is an invention, and not a crash.
