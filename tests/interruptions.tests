// A caller's deadline or cancel, in the middle of a scenario. Simulated time only passes as the
// suite checks for one, so these scenarios are long. test/deadline.stet uses the real clock.
import demand { Contract, Input, Interrupted, Move, Options, Output, Scenario, Stage, unbounded }
import sim
import tasks

const too_many_steps = 100_000

// Takes all that its source has, and fails the test if it's kept going for too long.
fn sink(edit steps: Int, input: Input<Int>) -> List<Output<Int>> {
  steps += 1
  if steps == too_many_steps { panic("the stage was kept going") }
  if input is :start { [:request(unbounded)] } else { [] }
}

// Each way that a scenario can take many steps.
type Work = one_burst | one_wait | many_items | many_requests | many_cancels | many_ticks

table moves_for(work: Work) -> List<Move> {
  :one_burst     => [:send(too_many_steps)]
  :one_wait      => [:wait(1)]
  :many_items    => List.filled(too_many_steps, :send(1))
  :many_requests => List.filled(too_many_steps, :request(1))
  :many_cancels  => List.filled(too_many_steps, :cancel)
  :many_ticks    => List.filled(too_many_steps, :tick)
}

type Interruption = deadline | cancel

fn interrupt<E>(interruption: Interruption, work: fn() fails E) fails E {
  sim.set_max_delay(0ms)
  match interruption {
    :deadline => tasks.limit_waits(2ms, work)
    :cancel => tasks.cancel_when(work, () => { _ = tasks.sleep(2ms) })
  }
}

fn patient_sink() -> Stage<Int, Int, Int> {
  demand.number_stage(Contract { buffer_size: 0, max_delay: too_many_steps }, 0, sink)
}

test "play stops between two steps, whatever the scenario is busy with" {
  moves = moves_for(each(Work.all))
  expect interrupt(each(Interruption.all), () => {
    _ = demand.play(patient_sink(), moves)
  }) fails Interrupted {}
}

test "so does check" {
  scenario = Scenario { name: "a long one", moves: moves_for(each(Work.all)) }
  options = Options { extra_items: 1, scenarios: [scenario] }
  expect interrupt(each(Interruption.all), () => {
    _ = demand.check(patient_sink(), options)
  }) fails Interrupted {}
}
