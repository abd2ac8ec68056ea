// Notices when the caller has given up, cheaply enough to look after each of the stage's steps.
import tasks

// The caller's task was canceled or passed its deadline, which says nothing about the stage.
pub data Interrupted {}

Interrupted is Shown {
  fn text(self) -> Text { "the conformance suite was interrupted" }
}

// A deadline that's years away. The time that's left until it serves as a clock, so that callers
// needn't grant this package the real one. With `forever` itself, that time would stand still.
const distant_deadline: Duration = forever / 2

pub type Lookout { time_left_at_yield: Duration }

pub fn with_lookout<E>(work: fn(take Lookout) fails E) fails E {
  tasks.limit_waits(distant_deadline, () => work(Lookout {
    time_left_at_yield: tasks.deadline_left(),
  }))
}

// `may_wait` sees a deadline at once, but can miss a cancel for several slow steps. `yield_now`
// sees both, but after every step it would make a small stage's check half as slow again.
pub fn Lookout.stop_if_interrupted(edit self) {
  if not tasks.may_wait() { fail Interrupted {} }
  time_left = tasks.deadline_left()
  if @time_left_at_yield - time_left < 1ms { return }
  @time_left_at_yield = time_left
  if not tasks.yield_now() { fail Interrupted {} }
}
