# Reviews

## 2027-01-09, of eb20888
I tried the package from a separate program, added as README.md says. I checked 14 everyday stages, such as batch, fold, debounce and drop-oldest, and a merge, a concat, a zip and a keep-latest join with two and four sources. All but a scan were checked with no limit and with ten largest requests from 1 to 2^63 - 2. None was accused, and the slowest check took 10 s. Then I checked stages with a known fault, and more correct ones, changing only `largest_request`, and confirmed the wraps with `play`.

All five bugs need a `largest_request`. The options are the defaults unless stated, and "the relay" is README.md's.

### Bugs, worst first
**1. A stage that wraps each request passes.**
- Input: the relay, with `largest_request: 2_147_483_647`, passing on `amount % 65_536` in place of `amount`.
- Right: `no_overflow` fails. `[:request(65_536), :wait(8)]` is within the limit, and stalls it at once. README.md says "A count that wraps around shows at once, so enormous requests find it", and only excuses caps and totals that are out of reach.
- Seen: the outcome is `passed`, as it is with limits of 100,000, 1,000,000 and 16,777,215. With no limit, or 4,294,967,295, it fails `no_overflow` and `no_stall`.
- The same goes for a relay that keeps every fourth item, with `no_loss` off, and requests `amount * 4 % 2^32`. It passes under 2,147,483,647, though a request for 1,073,741,824 stalls it.

**2. A count that wraps passes if the stage has an item ready before its source sends one.**
- Input: README.md's own example of 16-bit requests and a 32-bit count. A buffer of 4 declares `largest_request: 65_535`, and keeps its demand modulo 2^32. It starts with one header item, numbered 0, in its queue, so `no_invention` is off.
- Right: `no_overflow` fails, since "requests of 16 bits find a count that wraps at 32". Playing 65,537 requests for 65,535 and one for 2 stalls it, with a demand of 4,294,967,296 and four items held.
- Seen: `passed`, also with `demand_reach: 200_000`, and with a limit of 16,777,215. Without the header it fails `no_overflow`, as it does with the header and no limit.
- A smaller case: with a limit of 255 and a count modulo 2^16, it passes, though 257 requests for 255 and one for 2 stall it.

**3. A correct stage fails `no_overflow` if how much it delivers depends on how many requests it gets.**
- Input: the relay, with `largest_request: 2_147_483_647`, a buffer of 1, and `no_invention` and `no_duplicates` off. It answers each request above zero with its latest value, at first 0: `[:item(latest), :request(amount - 1)]`.
- Right: it passes, as it does with no limit. It keeps no count that could overflow, and NOTES.md's rule 6 says that a stage which keeps its contract isn't accused.
- Seen: `no_overflow` fails in "requests that add up to 2^31", because it "delivered 5 and then `complete`, but with ordinary requests it delivered 4 and then `complete`". It also fails under 255, 65,535 and 4,294,967,295.
- The same goes for a stage with no source that completes at its 50th tick, and until then delivers one item in each step in which it has demand, except at a request for zero: "delivered 52 …, but with ordinary requests it delivered 51".

**4. A cap on every request but the largest passes, if the limit is at most 100,000,000.**
- Input: the relay, with `largest_request: 65_535`. It passes on a request for 65,535 whole, and at most 1,000 of any other.
- Right: `no_overflow` and `no_stall` fail. README.md says that the default reach finds a cap of 1,000 "on each request to its source", and that the long runs use "an ordinary request and the largest one".
- Seen: `passed`, as it is under 16,777,215 and 100,000,000. Under 2,147,483,647, or with no limit, it fails both.

**5. A correct source of 40,000 items can't pass under a small limit.**
- Input: `Contract.without_source()` with `largest_request: 1_000`. The stage delivers 1 to 40,000, one in each tick with demand, and completes. `extra_items` is 40,000, as README.md advises.
- Right: it passes, as it does with no limit, and as the same source of 30,000 items does with this one.
- Seen: `inconclusive`, with `no_overflow` unexercised. So it is with `extra_items: 200_000` and `demand_reach: 2_000_000`. A source of 50,000 items that answers each request at once gets the same, with `extra_items: 50_000`.

### For the owner to decide
I saw each of these. README.md or NOTES.md allows for all but the first and the last.
- **Taking the largest request to mean "no limit" passes** once the limit is `demand_reach` or more. A relay that turns 65,535 into an unbounded request passes, and fails `within_demand` with a reach of 70,000. README.md forbids that, but doesn't say when it goes unnoticed.
- **A count that stops at the largest request passes**, though the ticket says that demand beyond it has to be counted. A buffer that saturates at 65,535 passes. With `no_loss` off, a stage that drops items for want of demand passes even when it saturates at 1, 16 or 255.
- **A total that's out of reach isn't mentioned in the report.** A relay that counts modulo 2^32 fails under a limit of 65,535. It passes with no warning under 32,767, or under 65,535 with `limits.outputs` at 50,000.
- **The suite's own requests can fail a correct stage.** The relay, with a limit of 1, `max_delay: 0` and `extra_items: 450_000`, fails `no_crash`. With no limit it passes.
- **A filter that rejects zeros may cut its stream short.** One that answers a zero with `complete`, once it has had another request, passes.
- **Items that are kept forever don't count against the buffer.** A filter that stores every item that it drops passes with a buffer of 0.
- **A long source that answers each request at once takes two minutes to check**, with 100,000 items and no limit, or a million and a limit of 65,535. With 2,000 items it takes 3 s.

## 2027-01-09, of 6871123
The review above varied `largest_request`, so this one looked at stages that declare none. From a separate program, I tried faults that depend on a request's size, faults that come late in a stream, zips of two to four sources, sources that answer a request at once, and correct stages that keep time. I confirmed each missed fault with `play` or a scenario of my own.

These held up:
- A stage that overflows its stack, loops, or allocates by the size of a request fails `no_crash`, and the caller survives.
- The caller's own limits on time and memory, and its deadline, are never blamed on the stage.
- A relay passes with the smallest options, and with the largest limits.
- A zip with a buffer of 20,000, an allowance of 200,000, and a stage that makes 4,096 items of each are each checked in under 20 s.

The options are the defaults unless stated. "The relay" and "the merge" are README.md's. "Searching harder" means `race_depth: 5`, `random_races: 20_000`, `extra_items: 1_000` and `demand_reach: 50_000`.

### Bugs, worst first
**1. A stage that delivers more than was requested passes, if it gets requests for 1 and 2 right.**
- Input: the relay, reading a quarter ahead. It passes on `amount.checked_add(amount / 4) else unbounded` in place of `amount`.
- Right: `within_demand` fails. `[:request(4), :send(5)]` draws five items from it, and SPEC.md says "Delivering more items than were requested always fails".
- Seen: every obligation is `passed`, also when searching harder.
- These pass too: a relay, or the merge, that takes any request above 2 as unbounded; a relay that doubles such a request; and a buffer of 16 that answers one with all that it holds, so that `[:send(16), :request(3)]` is a breach.
- So do relays that pass on too little: `amount - amount / 8`, or a request of 16 or more rounded down to a multiple of 16. `[:request(20), :send(300), :wait(8)]` stalls both, so `no_stall` should fail.

**2. A stage that hides an error, or ends twice, passes if it only does so after 50 items, however high `extra_items` is.**
- Input: a stage that skips 50 items, with a buffer of 0, `no_loss` off and `extra_items: 100`. It's the relay, except that it ignores zeros, adds 50 to its first request, saturating, and drops the first 50 items. Once it has delivered one, it answers the source's `error` with `complete`.
- Right: `forwards_errors` fails, as `[:request(5), :send(51), :end(:error), :wait(8)]` shows. README.md says to raise `extra_items` "for a stage that only acts after many items".
- Seen: `passed`, also with `extra_items: 10_000` and `demand_reach: 50_000`. If it only skips 20, it fails.
- It also passes if it answers that error with nothing, or with `error` and then `complete`, though SPEC.md says "Nothing may follow completion or an error".
- The same goes for a late zero. With zeros `:rejected` and `extra_items: 1_000`, it passes if it stops rejecting them after its first delivery.
- With zeros `:ignored`, skipping 10 is enough. One that answers a zero with a cancel and an error, once it has delivered an item, passes when searching harder. It even passes with `[:request(5), :send(11), :request(0), :wait(8)]` among its `scenarios`, though that timeline shows the error. If it skips 5, it fails `zero_request`.

**3. A correct throttle fails `no_overflow` or `zero_request`.**
- Input: a stage with a buffer of 1 and `no_loss` off, which requests one item at a time. It drops an item that comes fewer than 5 ticks after the last one that it kept. It delivers a kept item, if there's demand, at the next tick, completion or request above zero. Once its demand is unbounded, it delivers at once.
- Right: it passes, as it does without that last shortcut. Its count saturates, and NOTES.md's rule 6 says that a stage which keeps its contract isn't accused.
- Seen: `no_overflow` fails, because it "delivered 2 and then `complete`, but with ordinary requests it delivered 3 and then `complete`". But the two runs didn't have the same input: the items came 4 ticks apart in one, and 5 in the other. With four `:tick`s in place of each `:wait`, it delivers 2 in both. Periods of 9, 13 and 25 ticks fail too, and the ten others that I tried pass.
- Without the shortcut, it fails `zero_request` if a request for zero also lets out a kept item that earlier demand had permitted: "delivered 8 …, but with ordinary requests it delivered 9". With the same ticks, it delivers 6 in both.

**4. A zip of three or four sources can hold two or three times its `buffer_size`, and pass.**
- Input: a zip of three, with `buffer_size: 65`, `completes_after: :any` and `no_starvation` off. It keeps the smaller of its demand and 64 requested or held of each source, and delivers a row as soon as it has one.
- Right: `within_buffer` fails, since "all the sources' items count together". In `[:request(64), :send_from(1, 64), :send_from(2, 64), :send_from(3, 64)]`, it holds 128, and then delivers them all.
- Seen: `passed`, also with `extra_items: 1_000` and `demand_reach: 50_000`. With four sources it holds 192, and passes with a buffer of 66. With two, a buffer that's one too small fails. README.md lists which sources are kept busy, but doesn't say that a join's buffer may go unpressed.

**5. A count that wraps at 32 or 64 bits passes with no `largest_request`, if the stage answers a request with items at once.** This is a wider case of the second bug in the review above.
- Input: `Contract.without_source()`. The stage delivers 1 to 200, up to 16 at each tick or request above zero, and completes. It adds up its demand in a u64, with `+%`.
- Right: `no_overflow` fails, since the stage has to deliver as usual "when its demand reaches … 2^64". `[:request(unbounded), :request(unbounded), :request(34), :wait(8)]` stalls it for good after 32 items.
- Seen: `passed`, also when searching harder. If it only delivers at ticks, it fails `no_overflow` and `no_stall`. With 1, 2, 4 or 8 items at a time it fails `no_stall`, but `no_overflow` still passes.
- It also passes with 32 items at a time, if it clamps each request to 2^32 - 1 and counts modulo 2^32. `[:request(4_294_967_295), :request(33), :wait(8)]` stalls that one.

README.md says that the proofs say nothing about a scenario that isn't played. I still count bugs 1, 2, 4 and 5, because SPEC.md or README.md leads an author to expect each fault to be found, and raising the options didn't reveal them.
