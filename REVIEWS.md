# Reviews

## 2027-01-09, of eb20888
I tried the package from a separate program, added as README.md says. I checked 14 everyday stages, such as batch, fold, debounce and drop-oldest, and a merge, a concat, a zip and a keep-latest join with two and four sources. All but a scan were checked with no limit and with ten largest requests from 1 to 2^63 - 2. None was accused, and the slowest check took 10 s. Then I checked stages with a known fault, and more correct ones, changing only `largest_request`, and confirmed the wraps with `play`.

All five bugs need a `largest_request`. The options are the defaults unless stated, and "the relay" is README.md's.

### Bugs, worst first
**1. A stage that wraps each request passes.**
- Input: the relay, with `largest_request: 2_147_483_647`, passing on `amount % 65_536` in place of `amount`.
- Right: `no_overflow` fails. `[:request(65_536), :wait(8)]` is within the limit, and stalls it at once. README.md says "A count that wraps around shows at once, so enormous requests find it", and only excuses caps and totals that are out of reach.
- Seen: the outcome is `passed`, as it is with limits of 100,000, 1,000,000 and 16,777,215. With no limit, or 4,294,967,295, it fails `no_overflow` and `no_stall`.
- The same goes for a relay that keeps every fourth item, with `no_loss` off, and requests `amount * 4 % 2^32`. It passes under 2,147,483,647, though a request for 1,073,741,824 stalls it.

**2. A count that wraps passes if the stage has an item ready before its source sends one.**
- Input: README.md's own example of 16-bit requests and a 32-bit count. A buffer of 4 declares `largest_request: 65_535`, and keeps its demand modulo 2^32. It starts with one header item, numbered 0, in its queue, so `no_invention` is off.
- Right: `no_overflow` fails, since "requests of 16 bits find a count that wraps at 32". Playing 65,537 requests for 65,535 and one for 2 stalls it, with a demand of 4,294,967,296 and four items held.
- Seen: `passed`, also with `demand_reach: 200_000`, and with a limit of 16,777,215. Without the header it fails `no_overflow`, as it does with the header and no limit.
- A smaller case: with a limit of 255 and a count modulo 2^16, it passes, though 257 requests for 255 and one for 2 stall it.

**3. A correct stage fails `no_overflow` if how much it delivers depends on how many requests it gets.**
- Input: the relay, with `largest_request: 2_147_483_647`, a buffer of 1, and `no_invention` and `no_duplicates` off. It answers each request above zero with its latest value, at first 0: `[:item(latest), :request(amount - 1)]`.
- Right: it passes, as it does with no limit. It keeps no count that could overflow, and NOTES.md's rule 6 says that a stage which keeps its contract isn't accused.
- Seen: `no_overflow` fails in "requests that add up to 2^31", because it "delivered 5 and then `complete`, but with ordinary requests it delivered 4 and then `complete`". It also fails under 255, 65,535 and 4,294,967,295.
- The same goes for a stage with no source that completes at its 50th tick, and until then delivers one item in each step in which it has demand, except at a request for zero: "delivered 52 …, but with ordinary requests it delivered 51".

**4. A cap on every request but the largest passes, if the limit is at most 100,000,000.**
- Input: the relay, with `largest_request: 65_535`. It passes on a request for 65,535 whole, and at most 1,000 of any other.
- Right: `no_overflow` and `no_stall` fail. README.md says that the default reach finds a cap of 1,000 "on each request to its source", and that the long runs use "an ordinary request and the largest one".
- Seen: `passed`, as it is under 16,777,215 and 100,000,000. Under 2,147,483,647, or with no limit, it fails both.

**5. A correct source of 40,000 items can't pass under a small limit.**
- Input: `Contract.without_source()` with `largest_request: 1_000`. The stage delivers 1 to 40,000, one in each tick with demand, and completes. `extra_items` is 40,000, as README.md advises.
- Right: it passes, as it does with no limit, and as the same source of 30,000 items does with this one.
- Seen: `inconclusive`, with `no_overflow` unexercised. So it is with `extra_items: 200_000` and `demand_reach: 2_000_000`. A source of 50,000 items that answers each request at once gets the same, with `extra_items: 50_000`.

### For the owner to decide
I saw each of these. README.md or NOTES.md allows for all but the first and the last.
- **Taking the largest request to mean "no limit" passes** once the limit is `demand_reach` or more. A relay that turns 65,535 into an unbounded request passes, and fails `within_demand` with a reach of 70,000. README.md forbids that, but doesn't say when it goes unnoticed.
- **A count that stops at the largest request passes**, though the ticket says that demand beyond it has to be counted. A buffer that saturates at 65,535 passes. With `no_loss` off, a stage that drops items for want of demand passes even when it saturates at 1, 16 or 255.
- **A total that's out of reach isn't mentioned in the report.** A relay that counts modulo 2^32 fails under a limit of 65,535. It passes with no warning under 32,767, or under 65,535 with `limits.outputs` at 50,000.
- **The suite's own requests can fail a correct stage.** The relay, with a limit of 1, `max_delay: 0` and `extra_items: 450_000`, fails `no_crash`. With no limit it passes.
- **A filter that rejects zeros may cut its stream short.** One that answers a zero with `complete`, once it has had another request, passes.
- **Items that are kept forever don't count against the buffer.** A filter that stores every item that it drops passes with a buffer of 0.
- **A long source that answers each request at once takes two minutes to check**, with 100,000 items and no limit, or a million and a limit of 65,535. With 2,000 items it takes 3 s.
