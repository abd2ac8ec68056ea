// Stages that only mistreat an error or a zero once many items have gone by.
import demand { Contract, Input, Obligation, Options, Output, Promises, Stage, unbounded }
import ./readme { Relay }

table Fault           | breaks: Obligation | at_zero: Bool {
  error_as_completion | :forwards_errors   | false
  swallows_error      | :forwards_errors   | false
  ends_twice          | :single_ending     | false
  rejects_zero        | :zero_request      | true
  ignores_zero        | :zero_request      | true
}

// A relay that drops its first `skips` items. Its fault only begins once it has delivered one.
data Skipper {
  skips: Int,
  rejects_zero: Bool = false,
  fault: Fault? = none,
  relay: Relay = Relay {},
  has_requested: Bool = false,
  has_delivered: Bool = false,
}

fn Skipper.stage(self) -> Stage<Skipper, Int, Int> {
  contract = Contract {
    buffer_size: 0,
    zero_request: if @rejects_zero { :rejected } else { :ignored },
    promises: Promises { no_loss: false },
  }

  demand.number_stage(contract, self, Skipper.step)
}

fn Skipper.step(edit self, input: Input<Int>) -> List<Output<Int>> {
  if @relay.is_done { return [] }
  fault = if @has_delivered { @fault } else { none }
  match input {
    :request(0) => {
      @relay.is_done = fault == :rejects_zero or (@rejects_zero and fault != :ignores_zero)
      return if @relay.is_done { [:cancel, :error] } else { [] }
    }
    :request(amount) if not @has_requested => {
      @has_requested = true
      return [:request(amount.checked_add(@skips) else unbounded)]
    }
    :item(number) if number <= @skips => return []
    :item(_) => @has_delivered = true
    else => {}
  }

  outputs = @relay.step(input)
  match (input, fault) {
    (:error, some(:error_as_completion)) => [:complete]
    (:error, some(:swallows_error)) => []
    (:error, some(:ends_twice)) => [:error, :complete]
    else => outputs
  }
}

test "a stage that skips 50 items passes, whichever way it treats a zero" {
  stage = Skipper { skips: 50, rejects_zero: each(false, true) }.stage()
  expect demand.check(stage, Options { extra_items: 100 }).outcome() == :passed
}

test "it fails if it then mistreats an error or a zero" {
  fault = each(Fault.all)
  stage = Skipper { skips: 50, rejects_zero: fault == :ignores_zero, fault }.stage()
  expect demand.check(stage, Options { extra_items: 100 }).verdict(fault.breaks) is :failed(breach)
    and demand.play(stage, breach.scenario.moves) == breach.timeline
}
