// Each planted fault has to fail exactly the obligations that it breaks.
import demand { Obligation, Options, TooLarge }
import ./helpers/buffer { Buffer, Fault }
import ./helpers/searches { no_races }

table broken_by(fault: Fault) -> List<Obligation> {
  :sends_one_extra               => [:within_demand]
  :flushes_on_completion         => [:within_demand]
  :wraps_signed                  => [:no_overflow, :no_stall, :forwards_completion]
  :wraps_to_zero                 => [:no_overflow, :no_stall, :forwards_completion]
  :counts_in_32_bits             => [:no_overflow, :no_stall, :forwards_completion]
  :forgets_earlier_demand        => [:no_overflow, :no_stall, :forwards_completion]
  :zero_means_unbounded          => [:within_demand, :zero_request]
  :zero_means_pause              => [:zero_request, :no_stall, :forwards_completion]
  :completes_twice               => [:single_ending]
  :drains_after_error            => [:single_ending]
  :ignores_cancel                => [:stops_on_cancel]
  :ignores_cancel_while_draining => [:stops_on_cancel]
  :revived_by_error              => [:stops_on_cancel]
  :keeps_source                  => [:releases_source]
  :never_refills                 => [:no_stall]
  :fetches_one_extra             => [:within_buffer]
  :newest_first                  => [:in_order]
  :repeats_an_item               => [:no_duplicates, :no_loss]
  :drops_on_completion           => [:no_loss]
  :invents_an_item               => [:no_loss, :no_invention]
  :completion_as_error           => [:forwards_completion]
  :error_as_completion           => [:forwards_errors]
}

test "a fault fails its own obligations, and each breach can be replayed" {
  set_time_limit(120s)
  fault = each(Fault.all)
  stage = Buffer { fault }.stage()
  report = demand.check(stage)
  expect report.outcome() == :failed
  expect report.failures() == broken_by(fault)
  for obligation in report.failures() {
    expect report.verdict(obligation) is :failed(breach)
      and demand.play(stage, breach.scenario.moves) == breach.timeline
  }
}

test "a small largest request hides no fault, but for a wrap that its requests can't add up to" {
  set_time_limit(120s)
  fault = each(Fault.all)
  var stage = Buffer { fault }.stage()
  stage.contract.largest_request = each(1, 255)
  is_out_of_reach = fault is :wraps_signed | :wraps_to_zero | :counts_in_32_bits
  expect demand.check(stage, Options { race_depth: 2, random_races: 5, demand_reach: 400 })
      .failures()
    == if is_out_of_reach { [] } else { broken_by(fault) }
}

test "with no fault, every obligation passes" {
  report = demand.check(Buffer { capacity: each(1, 3, 500) }.stage())
  expect report.outcome() == :passed
  expect Obligation.all.filter(obligation => report.verdict(obligation) is not :passed(_))
    == [:no_starvation]
}

test "a large buffer is filled too" {
  report = demand.check(Buffer { capacity: 2000, fault: :fetches_one_extra }.stage())
  expect report.verdict(:within_buffer) is :failed(breach)
    and breach.reason == "held 2001 for later, with a buffer of 2000"
}

test "a contract whose limits can't be reached is refused" {
  expect demand.check(Buffer { capacity: 1 << 56 }.stage()) fails TooLarge { .. }
  expect demand.check(Buffer {}.stage(), Options { max_steps: 303 }) fails TooLarge {
    steps: 304,
    max_steps: 303,
  }
}

test "a reach that's more than the steps allow is refused" {
  options = Options { max_steps: 10_000, demand_reach: 10_001 }
  expect demand.check(Buffer {}.stage(), options) fails TooLarge {
    steps: 10_001,
    max_steps: 10_000,
  }

  expect demand.check(Buffer {}.stage(), Options { ..options, demand_reach: 10_000 }).outcome()
    == :passed
  expect demand.check(Buffer {}.stage(), Options { demand_reach: 1 << 32 }) fails TooLarge { .. }
}

test "a breach is cut down to the moves that it needs" {
  // With no races, the breach is found in a long scenario.
  report = demand.check(Buffer { fault: :flushes_on_completion }.stage(), no_races)
  expect report.verdict(:within_demand) is :failed(breach)
    and breach.scenario.moves == [:send(1), :end(:complete)]
}
