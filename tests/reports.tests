// What a report says about README.md's relay.
import demand
import /demo/relay as readme_relay { Relay }

test "the relay's report has no line for no_starvation" {
  report = demand.check(Relay {}.stage())
  expect "{report}" == """
    Outcome: passed

    passed        within_demand        delivers no more than was requested
    passed        no_overflow          counts enormous demand without overflow
    passed        zero_request         treats a request for zero as declared
    passed        single_ending        sends nothing after completion or an error
    passed        stops_on_cancel      stops within its allowance when canceled
    passed        no_stall             never leaves demand waiting for nothing
    passed        no_crash             never panics or runs away
    passed        within_buffer        holds no more than its buffer size
    passed        in_order             delivers items in the source's order
    passed        no_duplicates        delivers each item at most once
    passed        no_loss              delivers every item before it ends
    passed        no_invention         delivers only what the source sent
    passed        forwards_completion  passes on the source's completion
    passed        forwards_errors      passes on the source's error
    passed        releases_source      cancels a source that it no longer needs
    """
}
