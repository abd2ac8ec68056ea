# demand

A conformance suite for the stages of a push stream with backpressure. You supply a stage as a step function, with its buffer size and its promises. The suite plays its source, or up to four of them, and its subscriber through zero, tiny, accumulated and enormous requests, and races those with errors and cancellation. You get a verdict for each obligation, and a timeline of each breach:

```
within_demand: the stage delivered 1 in all, against requests for 0
Scenario: a race
                         SOURCE   STAGE   SUBSCRIBER             DEMAND
       1                          start
       2          <-- request 3     |
       3             item 1 -->     |
       4           complete -->     |
    >> 5                            |     item 1 -->             -1
       6                            |     complete -->
```

That comes from demo/main.stet, which `stet run demo/main.stet` builds and runs.

## Getting started
Add the package with `stet add PATH streams/demand`, where PATH is this folder. Then put `may use tasks` under its entry in your package.stet, which lets it survive a stage's panic.

```stet
import streams/demand { Contract, Input, Output }

// Passes every signal on, until the stream is over.
data Relay { is_done: Bool = false }

fn Relay.step(edit self, input: Input<Int>) -> List<Output<Int>> {
  if @is_done { return [] }
  @is_done = input is :cancel | :complete | :error
  match input {
    :start | :tick => []
    :request(amount) => [:request(amount)]
    :cancel => [:cancel]
    :item(number) => [:item(number)]
    :complete => [:complete]
    :error => [:error]
  }
}

fn main() -> u8 {
  report = demand.check(demand.number_stage(Contract { buffer_size: 0 }, Relay {}, Relay.step))
  Console.print("{report}")
  if report.outcome() == :passed { 0 } else { 1 }
}
```

Requests and cancels come from the subscriber and go to the source. Items and endings travel the other way. `:start` comes first, and `:tick` lets a stage work over time. The source never sends more than the stage requested, but it goes on sending that after a cancel, and the subscriber goes on requesting after an ending.

`number_stage` sends the items 1, 2, 3 and so on, and expects them back unchanged. For a stage that changes or groups its items, build a `Stage` with `make_item` and `origins`, as the demo does. If `make_item` only accepts some numbers, such as those of a byte, lower `demand_reach` to the largest.

## The contract
| Field | Default | What it declares |
|-|-|-|
| `buffer_size` | required | The most items held between two steps, or `none` for no limit |
| `cancel_allowance` | 0 | The most items that may still arrive after a cancel |
| `max_delay` | 4 | The most ticks that the stage needs, after an input or a delivery, to do what it owes next. A timeline marks their end as a `deadline` |
| `zero_request` | `:ignored` | Whether a request for zero is `:ignored`, or `:rejected` with an error |
| `promises` | all of them | A filter, for example, says `Promises { no_loss: false }` |
| `completes_after` | `:all` | Whether a [join](#several-sources) completes after `:all` its sources, like merge and concat, or after `:any` one, like zip |
| `largest_request` | `unbounded` | The [most that a subscriber can request at once](#the-largest-request), from 1 up |

A stage that makes its own items can start from `Contract.without_source()`. If it makes more than a few hundred, over as many ticks, raise `extra_items` to that many. Otherwise it never gets to its ending, and is inconclusive.

### The largest request
A stage whose protocol carries a request in 31 bits says `largest_request: 2_147_483_647`. A check then makes that request, and none that's larger, and the second line of the printed report is `No request was larger than 2,147,483,647.`

That limits each request, and not their total. Where the suite needs more demand, it makes several requests in a row, and timelines and moves show each one. The stage has to count them all, and may not take the largest to mean that there's no limit. It may request any amount of its own sources.

If one of your own `scenarios` has a larger request, the check fails with `RequestTooLarge` before anything is played. That has the name of the first such `scenario`, its first such `amount`, and the `largest_request`. `play` and `play_join` play their moves as given.

A very small limit makes for many more requests. With a limit of 1, a check takes three or four times as long, so a test has to begin with `set_time_limit(120s)`. Each request that the stage passes on counts against `limits.outputs`.

## The obligations
| Obligation | The stage | Applies |
|-|-|-|
| `within_demand` | delivers no more than was requested | always |
| `no_overflow` | delivers as it usually does when its unmet demand reaches 2^31, 2^32, 2^63 or 2^64, or goes past its largest request, and doesn't cap it | always |
| `zero_request` | treats a request for zero as declared | always |
| `single_ending` | sends nothing after its completion or error, but a cancel to its source | always |
| `stops_on_cancel` | delivers at most its allowance after a cancel, all requested before it | always |
| `no_stall` | only leaves demand unmet while it waits for its source | always |
| `no_crash` | never panics, or goes over the limits on time, memory and outputs | always |
| `within_buffer` | holds no more than its buffer size | if it has one |
| `in_order` | delivers items in the source's order | if promised |
| `no_duplicates` | delivers each item at most once | if promised |
| `no_loss` | delivers the whole stream before it ends, unless it's canceled, its source fails or it rejects a zero | if promised |
| `no_invention` | delivers only what the source sent | if promised |
| `forwards_completion` | completes if its source does, unless it had canceled that source | if promised |
| `forwards_errors` | ends with an error if its source does, unless it had canceled that source | if promised |
| `releases_source` | cancels its source when it's canceled or ends early | if promised |
| `no_starvation` | awaits every running source while demand is unmet | if a [join](#several-sources) promises it |

### What exercises them
An obligation only passes if some scenario put it to the test.

`stops_on_cancel` is exercised when a stage is canceled before its ending, and either:
- It has more unmet demand than its allowance, and delivers something in that scenario.
- It keeps back an item that the same moves without the cancel draw from it, and that would have been a breach had it come. The suite plays those moves too, until the obligation has been exercised or broken.

`within_buffer` is exercised when either:
- The stage receives more items than its buffer size, and delivers something.
- Its buffer size is one or more, and it's seen holding exactly that many items between two steps. An item is seen to be held if it's delivered later.

`forwards_completion` and `forwards_errors` are each exercised when the stage passes that ending on, while it still owes its subscriber the stream. An ending that arrives after the stage has canceled its source neither exercises nor breaks them. One that arrived before is still owed.

| Obligation | Is exercised when |
|-|-|
| `within_demand` | An item uses up the last of the demand |
| `no_overflow`, an ignored `zero_request` | The stage delivers something in a run with the odd requests, and keeps pace with a control that has ordinary ones |
| A rejected `zero_request` | The stage answers one with an error, before a cancel or its source's ending |
| `single_ending` | The stage is given an input after its ending |
| `no_stall` | A deadline passes after a delivery |
| `no_crash` | Any scenario is played |
| `in_order` | Two different items of one source are delivered |
| `no_duplicates`, `no_invention` | An item is delivered |
| `no_loss` | The stage delivers something, and ends with no excuse for a loss |
| `releases_source` | The stream is canceled or ends, and the stage cancels its source |
| `no_starvation` | A deadline with unmet demand on an open stream follows a delivery, and two sources are running |

Where zeros are `:rejected`, a stage that completes after one doesn't break `zero_request`, since its own ending may have won the race. Only `no_loss` and `forwards_errors` catch a completion that's false.

### Which amounts are tried
The races use up requests for 1 and 2. Each of these amounts is also requested by itself, once with nothing sent and once behind a backlog, and twice that many items are offered:
- Half of `demand_reach`, rounded down, or the largest request if that's smaller.
- Below that, each power of two and one more than each: 3, 4, 5, 8, 9, 16, 17 and so on.
- One less than `buffer_size`, or the largest request if that's smaller.

So a relay that gets every request wrong from some size up, even by one, fails if that size is at most half of `demand_reach`. A pass says nothing about a mistake at just one other amount, so put any that your stage treats specially in your own `scenarios`.

### Faults that come late
An error and a request for zero are each tried once `extra_items` items have gone by, and again past the buffer and the allowance. A request comes just before each, so that there's unmet demand unless the stage meets it all at once. In a join, each source fails in turn. A pass says nothing about a fault that only begins later, so raise `extra_items` above the number of items that your stage skips or counts.

### Comparing a run with its control
With zero or enormous requests, a stage has to make as many items from the same input as it does in a *control* with ordinary ones, and end the same way. It may deliver them sooner or later, though that changes how long the suite waits, and which signals find it busy. So if the two differ, both are played again with the same ticks before each item and ending: twice `max_delay`, and then enough to make about 25,000 in all.

If the first delivery that differs is the same item at another time, in any of those three pairs, the stage is only blamed if the slowest pair differs too, though it was idle at each of its sources' signals. That breach has `:tick`s among its moves in place of waits. A pass then says nothing about a miscount that only shows at a faster pace. A stage that isn't seen to vary its timing is blamed for the difference in the original pair.

### How far `no_overflow` reaches
A count that wraps around shows at once, so enormous requests find it. It's the unmet demand that has to reach each total, so if the stage delivers between two requests, the suite plays them again with that much more. That can't be done if the stream ends first, as it does for a source that hands over all its items at the first two requests.

A count that's capped only shows once that many items have gone by. So the suite makes one large request, and draws on it for `demand_reach` items. If the stage stalls, or loses an item that it promised not to, and doesn't when each item is requested by itself, then `no_overflow` fails. Its reason says how many items the stage had delivered, and how many its source had sent.

With the default reach of 5,000, that finds a cap such as 255, 1,000 or 4,096, on the stage's count or on each request to its source. A pass says nothing about:
- A cap of `demand_reach` or more, such as 65,535. Raise the option to look for one. It counts the source's items, so a stage that keeps one in ten needs ten times its cap.
- A cap that makes the stage drop items, if it doesn't promise `no_loss`. That looks like a filter.
- How many items a stage makes when an enormous request changes how much of its source it reads, unless it ends early with fewer.
- Items past the point where that run goes over `limits.outputs`. The run ends there, and that isn't a breach. The printed report says so, with the fewest items that the source had sent in any long run that ended that way.

Under a `largest_request`, that request takes the place of the unbounded one, and the suite draws on several if one doesn't cover the reach. It also adds requests up until the unmet demand is each of 2^7, 2^8, 2^15, 2^16, 2^31, 2^32, 2^63 and 2^64 that's above the largest. A pass says nothing about a total that takes more than 70,000 requests, or than `demand_reach` if that's larger, or whose run goes over `limits.outputs`. If the stage delivers on the way, that run may have up to twice the requests that turn out to be needed. The suite also gives up on a total once the stage has delivered more than `demand_reach` items and still meets each request in full. So requests of 16 bits find a count that wraps at 32, but requests of 32 bits don't find one that wraps at 64.

### How far the buffer and the allowance are pressed
The long runs also press the buffer and the allowance, under an ordinary request and the largest one, and cancel before and after the source's ending. A stage that keeps one item in ten takes ten times as many to reach those limits, and one that makes ten of each takes ten times as long to drain. So keep `demand_reach` above that ratio times the larger limit, or an overstep may go unnoticed.

## Several sources
A *join* is a stage with two to four sources, numbered from 1. Each item and ending that it's given says which source it's from, and each request and cancel that it sends names one. `check_join` and `play_join` are its `check` and `play`, and fail with `BadSourceCount` for any other number of sources.

```stet
import streams/demand { Contract, JoinInput, JoinOutput, Origin, unbounded }

// Holds at most one item of each source, and delivers the oldest first.
data Merge {
  running: List<Int> = [1, 2],
  held: Deque<Origin> = Deque(),
  wanted: Int = 0,
  is_done: Bool = false,
}

fn Merge.step(edit self, input: JoinInput<Origin>) -> List<JoinOutput<Origin>> {
  if @is_done { return [] }
  if input is :complete(ended) | :error(ended) { @running.retain(source => source != ended) }
  match input {
    :start => return @running.map(source => JoinOutput<Origin>.request(source, 1))
    :tick | :complete(_) => {}
    :request(amount) => @wanted = @wanted.checked_add(amount) else unbounded
    :item(_, item) => @held.push_back(item)
    :cancel => return @stop()
    :error(_) => return @stop() + [:error]
  }

  var outputs = List<JoinOutput<Origin>>()
  while @wanted > 0 and @held.pop_front() is some(item) {
    @wanted -= 1
    outputs.push(:item(item))
    if @running.has(item.source) { outputs.push(:request(item.source, 1)) }
  }

  if @running.is_empty() and @held.size == 0 { outputs + @stop() + [:complete] } else { outputs }
}

fn Merge.stop(edit self) -> List<JoinOutput<Origin>> {
  @is_done = true
  @running.map(source => JoinOutput<Origin>.cancel(source))
}

fn main() -> u8 {
  join = demand.number_join(2, Contract { buffer_size: 2 }, Merge {}, Merge.step)
  report = demand.check_join(join)
  Console.print("{report}")
  if report.outcome() == :passed { 0 } else { 1 }
}
```

An `Origin` is an item's `source` and its `number`, which each source counts from 1. `number_join` sends those as the items, and expects them back unchanged. For other items, such as a zip's pairs, build a `Join` whose `make_item` takes an `Origin`, and whose `origins` returns a list of them.

A concat and a zip say `Promises { no_starvation: false }`, and a zip says `completes_after: :any`.

### What a join owes
A source is *running* until it ends or is canceled. It's *awaited* while it's running and has sent less than was requested of it. The rules and excuses above carry over, with these changes:

| Obligation | For a join |
|-|-|
| `no_crash` | It also fails if a request or a cancel names a source that doesn't exist |
| `within_buffer` | All the sources' items count together |
| `in_order`, `no_duplicates`, `no_invention` | They're judged within each source, and the sources may interleave in any way |
| `no_stall` | Demand only goes unmet while some source is awaited |
| `no_starvation` | At a deadline with unmet demand on an open stream, every running source is awaited |
| `no_loss` | Under `:all`, it only ends once every source has completed and every item is delivered. Under `:any`, one source has completed with all its items delivered, and the others only lose items that come after their last delivered one |
| `forwards_completion` | Under `:all`, completion is owed once a source has completed and none is running. Under `:any`, it's owed once a source has completed, and either all its items are delivered or no source is awaited |
| `forwards_errors` | An error from any running source is owed in place of completion, but may be held back while another source is awaited. If completion was already owed, either ending will do |
| `releases_source` | Once the stream is canceled or ends, no source is left running |

`forwards_errors` and `releases_source` only pass if they were exercised for each source, and the printed report names one that they weren't.

### A join's scenarios
The moves `:send_from(source, count)` and `:end_source(source, ending)` name a source, and `:send` and `:end` mean source 1. A drawing shows each signal's source. This is `[:request(1), :send_from(1, 1), :send_from(2, 1)]`, on a join that passes each request on whole to both:

```
                                   SOURCE   STAGE   SUBSCRIBER                              DEMAND
       1                                    start
       2                                      |     <-- request 1                           1
       3  source 1          <-- request 1     |
       4  source 2          <-- request 1     |
       5  source 1             item 1 -->     |
       6                                      |     item 1 of source 1 -->                  0
       7  source 2             item 1 -->     |
       8                                      |     item 1 of source 2 -->                  -1
```

The long scenarios, the zero and enormous requests and the long runs are played with all the sources busy, and then with each one busy while the rest are silent or have completed. The buffer is also pressed with each one silent while the rest are busy, which is when a zip holds the most. The sources are ended in every order, each with a completion or an error, and with a cancel at each point. They race each other and the subscriber too, though with more than two sources, only the random races have bursts of items.

A small join takes about a second with two sources, and three with four. It's about four times that in a test, which has to begin with `set_time_limit(120s)`, or Stet stops it for making too many calls.

## The report
`report.verdict(:no_loss)` is `:passed(times)`, `:failed(breach)`, `:unexercised`, `:unfinished` or `:not_promised`. `report.failures()` lists the obligations that failed.

`report.outcome()` is `:passed` only if every obligation that applies has passed. If none failed but one is unexercised or unfinished, it's `:inconclusive`. So test the outcome, and not just that there are no failures.

A breach has its `scenario`, its whole `timeline`, the position `at` which it happened, and a `reason`. A timeline begins with `:started(sources)`, and its events give each item as an `Origin`, whose source is 1 if there's only one. To see it again after a change, print `demand.draw(demand.play(stage, breach.scenario.moves))`. If you set `limits`, pass them to `play` too. A stage that runs out of time or memory may be stopped at another event each time.

The first crash stops the suite, and whatever hasn't failed by then is `:unfinished`. The panic's location goes to the log. In a test, call `sim.allow_panics(1)` first if you want the report, since a test otherwise fails at the panic. Allow a few more if `make_item` or `origins` may panic too.

A panic in `make_item` breaks no obligation. It ends that timeline with `:make_item_panicked(origin)`, where the stage's own is `:crashed(:panicked)`. The suite plays the other scenarios as far as that item, and the breaches that it finds stand. Whatever hasn't failed is `:unfinished`, and the printed report shows the run.

Nor does a panic in `origins` break one, and it leaves the rest `:unfinished` too. The timeline has `:origins_panicked`, and goes on with `:delivered([])` for that item and each later one. They count against the demand, the allowance and the ending, but nothing is concluded about which items they were. From then on, the suite tries each scenario without calling `origins`, and stops once the stage has failed.

Your `limits` may not have been set for a long run, for requests that add up to a power of two, or for a replay with moves left out or with fixed ticks. If the stage runs out of time or memory in one, it may have run away or just be slow. So that isn't a breach, but whatever hasn't failed is `:unfinished`, and the printed report shows that run.

## Options
`demand.check(stage, Options { race_depth: 5 })` searches harder. The defaults play about 33,000 scenarios, which takes about a second for a small stage. The time grows in step with `max_delay`, to about 20 seconds at 1,000, and a buffer of 120,000 takes about 15 seconds.

| Field | Default | What it sets |
|-|-|-|
| `race_depth` | 4 | Every order of up to this many moves is played, at the start and in mid-stream |
| `random_races`, `seed` | 500, 0 | Longer races, which the seed decides |
| `extra_items` | 32 | How far the long scenarios go past the buffer and the allowance. Raise it for a stage that only acts after many items. An error and a zero are [tried after that many](#faults-that-come-late) |
| `demand_reach` | 5,000 | How many items the longest runs carry, to find a cap on demand or to press a filter's limits. Half of it is the [largest amount that's tried](#which-amounts-are-tried) |
| `scenarios` | none | Your own lists of moves |
| `limits` | 10 s, 1 GiB, 4 million outputs | What the stage may use in one scenario |
| `max_steps` | 2 million | `check` fails with `TooLarge` for a contract whose limits take more steps to reach, over all its sources, or for a `demand_reach` that's larger |

If the caller's task is canceled or passes its deadline, `check` and `play` fail with `Interrupted`. They notice that between one step of the stage and the next, so a step that never returns is only stopped by `limits`.

## What's proved, and what's tested
**The report.** These are proved of every report that `check` or `check_join` returns. They cover every timeline that it played, including controls, replays and attempts to shorten a breach. They don't cover the trial runs that follow a panic in `origins`.
- If any timeline has more items than had been requested, `within_demand` fails, whatever the contract says.
- If the stage sends an item, an ending or a request after its ending, `single_ending` fails.
- If more items follow a cancel than the allowance, or than had been requested before it, `stops_on_cancel` fails.
- Any other obligation that applies fails if a single timeline breaks it. For `no_crash`, that's only proved of a panic, and of naming a source that doesn't exist.
- If a join promises to release its sources, and any one is running at a deadline after a cancel or its ending, `releases_source` fails.
- If the stage runs out of time or memory, or a timeline has a panic in `make_item` or `origins`, no obligation passes.
- An obligation passes only if it was [exercised](#what-exercises-them), though for `no_overflow` only part of that is proved, as described below. A stage passes only if every obligation that applies was exercised, so one that delivers nothing can't pass.
- A join only passes `releases_source` if each source was canceled in some timeline that exercised it, and `forwards_errors` if each was the only one to fail in such a timeline.
- Nothing is played on a join with fewer than two sources or more than four.
- Every breach has moves that were played on your stage, under your limits, and the timeline that they gave. It points at an event that breaks that obligation, unless it was found by comparing two runs. A cap on demand is shown by the stall or the loss that's blamed on it.

**Comparing two runs.** `no_overflow` and an ignored `zero_request` compare a run with a *control*. It's proved that both were played, and that their moves are the same apart from their requests. A pass means that some run kept pace with its control, and a breach found this way means that one crashed or behaved differently.

If the suite finds that the run and its control first differ in when an item is delivered, it's proved that they're only the evidence for a breach if they had the same ticks, or if the run crashed, stalled or delivered too much. Finding that is only tested, and so is giving the stage enough ticks.

For `zero_request`, the control is proved to be the same moves without the zeros. For `no_overflow`, it's proved to make as many requests as the run, unless that's a sum and the control only has as many as it has demand. That the unmet demand gets to each total is only tested. Under a `largest_request`, a relay that wraps each request at more than half of `demand_reach` can still pass, and a correct source of many items can be inconclusive.

**The rules.** For any timeline, with one source or several, each rule is proved to blame the first event that breaks it, and otherwise to give credit exactly when it's exercised. What breaks and exercises each is written separately from the code, at the foot of its file in suite/rules. These are proved too:
- The suite counts demand exactly, however large it gets.
- When a stage gets credit for keeping an item back after a cancel, delivering that item would have been a breach.
- Telling a listening subscriber `complete` breaks `no_loss` if an item is missing and no source failed, whatever was requested, unless `origins` has panicked. Under `:any`, that's if every source that completed has an item missing.
- No rule blames the stage for a panic in `make_item` or `origins`.
- A comparison gives neither blame nor credit if `make_item` cut one of its runs short. It gives no credit if one run is over with fewer items than the other has delivered.

**The suite's own conduct.** Each source is proved to be one that the stage has, and to send only what was requested of it, numbered in order, and nothing after its one ending. A deadline only comes after `max_delay` ticks with no delivery and no other input. Each input that's given to the stage is recorded as that kind of signal, and so is each output that's recorded, with its source and a request's amount.

A check never gives a stage a request above its `largest_request`, even in the trial runs.

Every tick that's given to the stage is proved to reach its timeline, including those at the very end. After a crash, that relies on Stet running a cleanup, which is only tested. So is piecing a timeline together after a panic in `origins`.

**Where the proofs stop.** They say nothing about a scenario that isn't played, and a `check` that refused every stage, or called every one inconclusive, would keep most of them. The generic code is proved for stages of Ints and for the demo's pager and merge. The proofs about the report take each timeline as it was recorded. The rest is only tested:
- That a timeline has all that the stage did, with the right items. Timelines are compared with those of a simpler player, on generated stages and moves.
- That a panic is put down to the right function, and that one in `origins` hides no signal, and no excess in a later scenario.
- That playing a breach's moves a second time gives the same timeline, and that none of its moves is needless.
- That a correct stage is never accused, beyond what's proved above, and that one can pass. The tests use everyday stages, and generated ones that buffer, filter, repeat, delay, throttle and stop early. For joins, they use generated merges, concats and zips.
- That the search finds faults: which scenarios are played, how many items they send, that a difference from a control is reported, and that a stall or a loss is blamed on a cap. The tests plant 22 faults in a buffer, caps in a relay, one item too many in generated filters, faults in a merge, a concat and a zip, generated faults that depend on a request's size, on how many items have gone by, on the unmet demand or on which source is silent, and faults that only one part of the search reaches.
- That the largest request is itself made, that a request which is split keeps its total, what `RequestTooLarge` holds, and that it comes before anything is played.
- The limits on time, memory and outputs, which are checked as the stage runs, and that going over one fails `no_crash`.
- That a request or a cancel for a source that doesn't exist is recorded as that kind of crash.
- That a deadline or a cancel stops a scenario between two steps.
- That a default check of a small join takes under ten seconds with two sources, and under thirty with four.
- Which obligation each promise turns off, the count in `:passed(times)`, the reasons, the drawing and the rest of the printed report.

A pass is evidence about your stage, and not a proof of it. The suite only sees the stage's signals, so an item that's kept forever and never delivered looks dropped, and doesn't count against the buffer.
