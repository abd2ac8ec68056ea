# demand

This package tests one stage of a push stream with backpressure, such as a buffer, a filter or a merge. A *stage* gets items from a *source* and delivers them to a *subscriber*. The subscriber requests a number of items at a time, and what it has requested but not yet received is its *demand*.

You write your stage as a step function, and declare what it promises. The suite then plays the source and the subscriber through thousands of *scenarios*, in which zero, tiny, accumulated and enormous requests race with errors and cancellation. It reports whether the stage kept each of its *obligations*, such as never delivering more than was requested, and it shows how to reproduce each failure.

## Checking a stage
Add the package with `stet add PATH streams/demand`, where PATH is this folder. Then put `may use tasks` under its entry in your package.stet, which lets it survive a stage's panic. This program checks a relay, prints `Outcome: passed` and lists the obligations:

```stet
import streams/demand { Contract, Input, Output }

// Passes every signal on, until the stream is over.
data Relay { is_done: Bool = false }

fn Relay.step(edit self, input: Input<Int>) -> List<Output<Int>> {
  if @is_done { return [] }
  @is_done = input is :cancel | :complete | :error
  match input {
    :start | :tick => []
    :request(amount) => [:request(amount)]
    :cancel => [:cancel]
    :item(number) => [:item(number)]
    :complete => [:complete]
    :error => [:error]
  }
}

fn main() -> u8 {
  report = demand.check(demand.number_stage(Contract { buffer_size: 0 }, Relay {}, Relay.step))
  Console.print("{report}")
  if report.outcome() == :passed { 0 } else { 1 }
}
```

The step function takes one input, and returns the signals that the stage sends in answer. Requests and cancels come from the subscriber and go to the source. Items and *endings*, which are `:complete` and `:error`, travel the other way. `:start` comes first, and each `:tick` means that a moment has passed. The source never sends more than the stage requested, but it goes on sending that after a cancel, and the subscriber goes on requesting after an ending.

`number_stage` sends the items 1, 2, 3 and so on, and expects them back unchanged. For a stage that changes or groups its items, build a `Stage` with two more functions. `make_item` turns a number into an item, and `origins` returns the numbers that a delivered item was made from. `stet run demo/main.stet` runs an example.

A small stage takes about a second to check. In a test it takes several times as long, so begin a slow one with `set_time_limit(120s)`.

## Reading the report
`report.outcome()` is `:passed`, `:failed` or `:inconclusive`. It's only `:passed` if every obligation that applies has passed, so test the outcome, and not just that `report.failures()` is empty. Each obligation has its own verdict, such as `report.verdict(:no_loss)`:

| Verdict | What it means |
|-|-|
| `:passed(times)` | That many scenarios *exercised* the obligation, which means that they put it to the test, and none broke it |
| `:failed(breach)` | A scenario broke it, and the *breach* shows how |
| `:unexercised` | No scenario put it to the test, so the stage can't pass |
| `:unfinished` | The check was [cut short](#when-a-check-is-cut-short), so the stage can't pass |
| `:not_promised` | It doesn't apply to this stage |

The printed report draws each breach as a *timeline* of the signals on both sides, with `>>` at the one that broke the obligation. This stage sent its last item without waiting for a request:

```
within_demand: the stage delivered 1 in all, against requests for 0
Scenario: a race
                         SOURCE   STAGE   SUBSCRIBER             DEMAND
       1                          start
       2          <-- request 3     |
       3             item 1 -->     |
       4           complete -->     |
    >> 5                            |     item 1 -->             -1
       6                            |     complete -->
```

A breach has its `reason`, its whole `timeline`, the position `at` which it happened, and its `scenario`. A scenario is a name and a list of *moves*, such as `[:request(2), :send(3), :wait(8), :end(:complete)]`. There the subscriber requests two items, and the source sends up to three. Then ticks pass until the stage falls quiet, or has delivered in eight of them, and the source completes. The other moves are `:cancel` and `:tick`.

To see a breach again after a change, print `demand.draw(demand.play(stage, breach.scenario.moves))`. If you set the [option](#options) `limits`, pass them to `play` too.

## The contract
A `Contract` says what your stage promises.

| Field | Default | What it declares |
|-|-|-|
| `buffer_size` | required | The most items that it holds between two steps, or `none` for no limit |
| `cancel_allowance` | 0 | The most items that may still arrive after a cancel |
| `max_delay` | 4 | The most ticks that it needs, after an input or a delivery, to do what it owes next. A timeline marks their end as a *deadline* |
| `zero_request` | `:ignored` | Whether a request for zero is `:ignored`, or `:rejected` with an error |
| `promises` | all of them | Which optional obligations apply. A filter says `Promises { no_loss: false }` |
| `completes_after` | `:all` | Whether a stage with [several sources](#several-sources) completes after `:all` of them, or after `:any` one |
| `largest_request` | `unbounded` | The most that a subscriber can request at once, from 1 up |

A stage that makes its own items can start from `Contract.without_source()`. It's inconclusive unless it gets to its ending, so if it makes more than a few hundred items, raise the option `extra_items` to that many.

If you declare a `largest_request`, a check makes that request and none that's larger, and the report says so. Where the suite needs more demand, it makes several requests in a row. The stage has to count them all, and may not take the largest to mean that there's no limit. It may request any amount of its own source.

## The obligations
The first seven always apply. `within_buffer` applies if there's a buffer size, and the rest apply unless `promises` turns them off. NOTES.md says exactly what exercises each one.

| Obligation | What the stage has to do |
|-|-|
| `within_demand` | Deliver no more than was requested |
| `no_overflow` | Deliver as usual when its demand reaches 2^31, 2^32, 2^63 or 2^64, or goes past its largest request, and never cap that demand |
| `zero_request` | Treat a request for zero as declared |
| `single_ending` | Send nothing after its ending, except a cancel to its source |
| `stops_on_cancel` | Deliver at most its allowance after a cancel, all of it requested before the cancel |
| `no_stall` | Only leave demand unmet while it waits for its source |
| `no_crash` | Never panic, or go over the limits on time, memory and outputs |
| `within_buffer` | Hold no more than its buffer size |
| `in_order` | Deliver items in the source's order |
| `no_duplicates` | Deliver each item at most once |
| `no_loss` | Deliver the whole stream before it ends, unless it's canceled, its source fails or it rejects a zero |
| `no_invention` | Deliver only what the source sent |
| `forwards_completion` | Complete if its source does, unless it had canceled that source |
| `forwards_errors` | End with an error if its source does, unless it had canceled that source |
| `releases_source` | Cancel its source when it's canceled or ends early |
| `no_starvation` | Ask every source for items while demand is unmet, if it has several |

A stage that miscounts its demand may just drop items, as an honest filter does. So for `no_overflow` and an ignored zero, the suite also plays a *control*, which is the same scenario with ordinary requests. The stage has to make as many items from the same input in both, and end the same way. It may deliver them sooner or later, so if the two differ, both are played again with fixed ticks between the inputs.

## Options
A call such as `demand.check(stage, Options { race_depth: 5 })` searches harder. The defaults play about 33,000 scenarios.

| Field | Default | What it sets |
|-|-|-|
| `race_depth` | 4 | A *race* makes a few moves in some order. Every order of up to this many is played, at the start and in mid-stream |
| `random_races`, `seed` | 500, 0 | How many longer races are played, and which |
| `extra_items` | 32 | How far the scenarios go past the buffer and the allowance. An error and a zero are also tried after this many items |
| `demand_reach` | 5,000 | How many items the *long runs* carry. Those look for a cap on demand, and press a filter's buffer and allowance |
| `scenarios` | none | Your own scenarios, which are played first |
| `limits` | 10 s, 1 GiB, 4 million outputs | What the stage may use in one scenario |
| `max_steps` | 2 million | The most steps that it may take to reach the contract's limits, and the highest `demand_reach` |

Before it plays anything, `check` fails with `TooLarge` if `max_steps` is too low, or with `RequestTooLarge` if one of your scenarios goes over the `largest_request`. If the caller's task is canceled or passes its deadline, `check` and `play` fail with `Interrupted` between two steps. Only `limits` can stop a step that never returns.

## When a check is cut short
In each of these cases, the printed report shows the run, and whatever hasn't failed is `:unfinished`.
- The stage crashes, which fails `no_crash` and stops the suite. A panic's location goes to the log. In a test, call `sim.allow_panics(1)` first, or the test fails at the panic.
- `make_item` or `origins` panics. That isn't the stage's fault, and the suite goes on looking for breaches, so a test has to allow a few more panics. If `make_item` only accepts some numbers, such as those of a byte, lower `demand_reach` to the largest.
- The stage runs out of time or memory in a run that your `limits` may not have been set for, such as a long run. That isn't a breach, since it may just be slow.

## Several sources
A *join* is a stage with two to four sources, numbered from 1. Each item and ending that it's given says which source it's from, and each request and cancel that it sends names one. Use `check_join` and `play_join`, which fail with `BadSourceCount` for any other number of sources. This program checks a merge:

```stet
import streams/demand { Contract, JoinInput, JoinOutput, Origin, unbounded }

// Holds at most one item of each source, and delivers the oldest first.
data Merge {
  running: List<Int> = [1, 2],
  held: Deque<Origin> = Deque(),
  wanted: Int = 0,
  is_done: Bool = false,
}

fn Merge.step(edit self, input: JoinInput<Origin>) -> List<JoinOutput<Origin>> {
  if @is_done { return [] }
  if input is :complete(ended) | :error(ended) { @running.retain(source => source != ended) }
  match input {
    :start => return @running.map(source => JoinOutput<Origin>.request(source, 1))
    :tick | :complete(_) => {}
    :request(amount) => @wanted = @wanted.checked_add(amount) else unbounded
    :item(_, item) => @held.push_back(item)
    :cancel => return @stop()
    :error(_) => return @stop() + [:error]
  }

  var outputs = List<JoinOutput<Origin>>()
  while @wanted > 0 and @held.pop_front() is some(item) {
    @wanted -= 1
    outputs.push(:item(item))
    if @running.has(item.source) { outputs.push(:request(item.source, 1)) }
  }

  if @running.is_empty() and @held.size == 0 { outputs + @stop() + [:complete] } else { outputs }
}

fn Merge.stop(edit self) -> List<JoinOutput<Origin>> {
  @is_done = true
  @running.map(source => JoinOutput<Origin>.cancel(source))
}

fn main() -> u8 {
  join = demand.number_join(2, Contract { buffer_size: 2 }, Merge {}, Merge.step)
  report = demand.check_join(join)
  Console.print("{report}")
  if report.outcome() == :passed { 0 } else { 1 }
}
```

An `Origin` is an item's `source` and its `number`, which each source counts from 1. `number_join` sends those as the items. For other items, such as a zip's pairs, build a `Join` with its own `make_item` and `origins`. The moves `:send_from(source, count)` and `:end_source(source, ending)` name a source, and `:send` and `:end` mean source 1.

A concat and a zip say `Promises { no_starvation: false }`, and a zip says `completes_after: :any`.

A source is *running* until it ends or is canceled. It's *awaited* while it's running and has sent less than was requested of it. A join has the same obligations, with these changes:

| Obligation | For a join |
|-|-|
| `no_crash` | It also fails if a request or a cancel names a source that doesn't exist |
| `within_buffer` | All the sources' items count together |
| `in_order`, `no_duplicates`, `no_invention` | They're judged within each source, and the sources may interleave in any way |
| `no_stall` | Demand only goes unmet while some source is awaited |
| `no_starvation` | At a deadline with unmet demand on an open stream, every running source is awaited |
| `no_loss` | Under `:all`, it only ends once every source has completed and every item is delivered. Under `:any`, one source has completed with all its items delivered, and the others only lose items that come after their last delivered one |
| `forwards_completion` | Under `:all`, completion is owed once a source has completed and none is running. Under `:any`, it's owed once a source has completed, and either all its items are delivered or no source is awaited |
| `forwards_errors` | An error from any running source is owed in place of completion, but may be held back while another source is awaited. If completion was already owed, either ending will do |
| `releases_source` | Once the stream is canceled or ends, no source is left running |

`forwards_errors` and `releases_source` only pass if they were exercised for each source, and the report names one that they weren't.

## What a verdict can miss
A pass is evidence about your stage, and not a proof. If it treats some amount or some moment specially, put that in your own `scenarios`.

**These faults can pass, with any contract:**
- A mistake at just one request size passes, unless that size is tried. The suite tries each power of two and one more, up to half of `demand_reach`, that half itself, and one less than the buffer size.
- A fault that only begins after `extra_items` items can pass, so raise that above what your stage skips or counts.
- A cap on demand of `demand_reach` or more passes. The reach counts the source's items, so a stage that keeps one in ten needs ten times its cap. It also needs ten times its buffer and allowance, and so does one that makes ten items of each.
- A cap that makes the stage drop items looks like a filter, and passes if it doesn't promise `no_loss`.
- A long run ends at `limits.outputs`, so a later fault passes. The report says when that happened.
- If an enormous request changes how much of its source a stage reads, its count of items isn't judged, unless it ends early with fewer.
- If a stage varies its timing, a miscount that only shows at a fast pace passes.
- A count that wraps passes if the stream ends before the demand gets that high.
- An ignored zero in your own scenario isn't compared with a control, so a wrong answer to it passes unless it breaks another obligation.
- A stage that rejects zeros may answer one by completing, since its own ending may have won the race. Only `no_loss` and `forwards_errors` catch a completion that's false.
- A stage may request zero of its source, request after canceling it, or cancel it twice. No obligation forbids those.
- An item that's kept forever looks dropped, and doesn't count against the buffer.

**These can pass under a `largest_request`:**
- A relay that wraps each request at 16 bits passes under a largest request of 2,147,483,647. So can one that wraps them at any size above half of `demand_reach`.
- A stage that takes its largest request as unbounded, or stops counting there, passes if that's beyond `demand_reach`. If it may drop items, it can pass by stopping at a smaller one too.
- A cap above half of `demand_reach` can pass if it spares the largest request, and that's at most 100,000,000.
- A count that wraps passes if it takes more than 70,000 requests to get there, or more than `demand_reach` if that's larger, or if that run goes over `limits.outputs`. So requests of 16 bits find a count that wraps at 32, but requests of 32 bits don't find one that wraps at 64. The report doesn't mention a total that was out of reach.

**A correct stage can fail, be inconclusive or be slow to check:**
- A correct stage whose count depends on its timing is blamed if no pair of runs shows that timing vary. It can't be told from one that loses items.
- The suite's own requests can use up `limits.outputs`. The relay fails `no_crash` with a largest request of 1, a `max_delay` of 0 and 450,000 extra items.
- A correct source of 40,000 items is inconclusive under a largest request of 1,000.
- A source of 100,000 items that answers each request at once takes about two minutes to check. A `max_delay` of 1,000 or a buffer of 120,000 takes up to about 20 seconds.

## What's proved, and what's tested
**The report.** These are proved of every report that `check` or `check_join` returns. They cover every timeline that was played, including controls and second tries, but not the trial runs without `origins` that follow a panic in it.
- If any timeline has more items than had been requested, `within_demand` fails, whatever the contract says.
- If the stage sends an item, an ending or a request after its ending, `single_ending` fails.
- If more items follow a cancel than the allowance, or than had been requested before it, `stops_on_cancel` fails.
- Any other obligation that applies fails if a single timeline breaks it. For `no_crash`, that's only proved of a panic, and of naming a source that doesn't exist.
- If a join promises to release its sources, and any one is running at a deadline after a cancel or its ending, `releases_source` fails.
- If the stage runs out of time or memory, or `make_item` or `origins` panics in a timeline, no obligation passes.
- An obligation only passes if it was exercised, and for a join's errors and releases, for each source. A stage only passes if every obligation that applies was exercised, so one that delivers nothing can't pass.
- Every breach has moves that were played on your stage, under your limits, and the timeline that they gave. It points at an event that breaks that obligation, or at the stall or loss that's blamed on a cap, unless it was found with a control.

**Controls.** It's proved that a run and its control were both played, that the run has a zero, an enormous request or requests that add up past the largest, and that their moves only differ in their requests. A pass means that some run kept pace with its control, and a breach means that it crashed or behaved differently. If the suite finds that they first differ in when an item is delivered, they only show a breach if they had the same ticks, or if the run crashed, stalled or delivered too much. Finding that is only tested, and so is that the demand gets to each total.

**The rules.** For any timeline, each obligation's rule is proved to blame the first event that breaks it, and otherwise to say exactly whether it was exercised. The suite counts demand exactly, however large it gets, and no rule blames the stage for a panic in `make_item` or `origins`.

**The suite's own conduct.** It's proved that each source sends only what was requested of it, numbered in order, and nothing after its one ending. A deadline only comes after `max_delay` ticks with no delivery and no other input. A check never makes a request above the `largest_request`, and a request that's split keeps its total. Nothing is played on a join with fewer than two sources or more than four. Each input, and each output that's recorded, is recorded as the kind of signal that it is.

**What's only tested.** The proofs say nothing about a scenario that isn't played, so a `check` that called every stage inconclusive would keep most of them. They take each timeline as it was recorded, and the generic code is proved for stages of Ints and for the demo's stages. These are only tested:
- A timeline has all that the stage did, with the right items, even after a crash or a panic in `origins`. Timelines are compared with those of a simpler player.
- A correct stage passes. The tests use everyday stages, and generated buffers, filters, throttles, merges, concats and zips.
- The search finds faults, and makes the largest request. The tests plant 22 faults in a buffer, and many more in relays, filters and joins.
- Playing a breach's moves again gives the same timeline, and none of them is needless.
- The limits stop a stage, a panic is put down to the right function, and a caller's deadline or cancel stops a check.
- A default check of a small join takes under ten seconds with two sources, and under thirty with four.
- The refusals, the counts, the reasons and the printed report are right, and each promise turns off its own obligation.

## Finding your way in the code
demand.stet is all that a caller sees. The rest is in suite, and search.stet is the place to start.

| Where | What it does |
|-|-|
| search.stet | Sets the order in which scenarios are played |
| scenarios/ | Writes scripts, which a `Plan` sizes and turns into scenarios |
| comparisons/, caps.stet | Pair a scenario with its control |
| runner.stet, driver.stet | Decide what each run counts for, and play it |
| rules/ | Judge timelines. What the claims compare each rule with is written separately from it |
| scorecard.stet, report.stet | Turn the findings into verdicts and text |
