// Panics in `make_item` and `origins`. The stage is a relay of bytes, so it has no item for a
// number above 255.
import demand { Contract, Input, Obligation, Options, Output, Stage }
import sim

type Fault = ignores_cancel | panics_at_3 | misreads_2 | starts_with_0

data ByteRelay { fault: Fault? = none, is_done: Bool = false }

fn ByteRelay.step(edit self, input: Input<u8>) -> List<Output<u8>> {
  if @is_done { return [] }
  @is_done = input is :complete | :error or (input is :cancel and @fault != :ignores_cancel)
  match input {
    :start if @fault == :starts_with_0 => [:item(0)]
    :start | :tick => []
    :request(2) if @fault == :misreads_2 => [:request(3)]
    :request(amount) => [:request(amount)]
    :cancel => [:cancel]
    :item(3) if @fault == :panics_at_3 => panic("3")
    :item(byte) => [:item(byte)]
    :complete => [:complete]
    :error => [:error]
  }
}

fn to_byte(number: Int) -> u8 { u8(number) }
fn value_of(byte: u8) -> List<Int> { [byte] }

fn ByteRelay.stage(self) -> Stage<ByteRelay, u8, u8> {
  Stage {
    contract: Contract { buffer_size: 0 },
    state: self,
    step: ByteRelay.step,
    make_item: to_byte,
    origins: value_of,
  }
}

test "a relay of bytes passes with a reach of 255" {
  expect demand.check(ByteRelay {}.stage(), Options { demand_reach: 255 }).outcome() == :passed
}

test "a panic in make_item isn't the stage's, and the report says what to change" {
  sim.allow_panics(1)
  report = demand.check(ByteRelay {}.stage())
  expect report.outcome() == :inconclusive
  expect Obligation.all.filter(obligation => report.verdict(obligation) != :unfinished)
    == [:no_starvation]

  text = "{report}"
  expect text.contains("`make_item` panicked on the number 256\nScenario: a long draw")
  expect text.contains("item 255 -->") and text.contains(" make_item(256) panics")
  expect text.contains("`demand_reach`") and text.contains("`extra_items`")
  expect not text.contains("the stage panicked")
}

test "the stage's own faults are still its own" {
  sim.allow_panics(1)
  expect demand.check(ByteRelay { fault: :ignores_cancel }.stage()).failures() == [:stops_on_cancel]

  sim.allow_panics(2)
  report = demand.check(ByteRelay { fault: :panics_at_3 }.stage())
  expect report.failures() == [:no_crash] and "{report}".contains("the stage panicked")
}

test "the search goes on after a panic in make_item, and shortens what it finds" {
  sim.allow_panics(1)
  expect demand.check(ByteRelay { fault: :misreads_2 }.stage()).verdict(:within_demand)
      is :failed(breach)
    and breach.scenario.moves == [:request(2), :send(3)]
}

fn value_but(byte: u8, unlucky: u8) -> List<Int> {
  if byte == unlucky { panic("an unlucky byte") }
  [byte]
}

test "a panic in origins isn't the stage's either" {
  sim.allow_panics(1)
  stage = Stage { ..ByteRelay {}.stage(), origins: value_but(_, 7) }
  report = demand.check(stage, Options { demand_reach: 200 })
  expect report.outcome() == :inconclusive
  expect Obligation.all.filter(obligation => report.verdict(obligation) != :unfinished)
    == [:no_starvation]

  text = "{report}"
  expect text.contains("`origins` panicked") and text.contains("item 7 -->")
  expect text.contains("item ? -->")
  expect not text.contains("the stage panicked") and not text.contains("make_item")
}

test "an item that wasn't requested fails, even if origins panics on it" {
  sim.allow_panics(1)
  stage = Stage { ..ByteRelay { fault: :starts_with_0 }.stage(), origins: value_but(_, 0) }
  expect demand.check(stage).failures() == [:within_demand]
}

// A relay that delivers a 0 of its own whenever it's given `trigger`.
fn adds_0(edit relay: ByteRelay, input: Input<u8>, trigger: Input<u8>) -> List<Output<u8>> {
  extra: List<Output<u8>> = if input == trigger and not relay.is_done { [:item(0)] } else { [] }
  extra + relay.step(input)
}

test "such an item is still found when origins has panicked in an earlier scenario" {
  sim.allow_panics(2)
  (trigger, unlucky) = each(
    (Input<u8>.complete, u8(0)),    // The first scenario has demand to spare for it.
    (Input<u8>.request(2), u8(7)),  // Only the races make this request.
  )

  stage = Stage {
    ..ByteRelay {}.stage(),
    step: adds_0(_, _, trigger),
    origins: value_but(_, unlucky),
  }

  expect demand.check(stage, Options { demand_reach: 200 }).failures().has(:within_demand)
}

fn stops_at_150(edit relay: ByteRelay, input: Input<u8>) -> List<Output<u8>> {
  relay.step(if input is :item(150) { :complete } else { input })
}

test "and so is a breach that only the long runs reach" {
  sim.allow_panics(2)
  stage = Stage { ..ByteRelay {}.stage(), step: stops_at_150, origins: value_but(_, 7) }
  expect demand.check(stage, Options { demand_reach: 200 }).failures().has(:no_loss)
}
