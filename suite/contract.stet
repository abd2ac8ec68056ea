// What the author of a stage declares about it.
import ./timeline { Amount, Event, Standing, unbounded }

pub data Contract {
  // The most items that the stage holds between two steps, or none if it has no limit.
  buffer_size: Size?,
  // The most items that may still reach the subscriber after it cancels.
  cancel_allowance: Size = 0,
  // The most ticks that the stage needs, after an input or a delivery, to do what it owes next.
  max_delay: Size = 4,
  zero_request: ZeroRequest = :ignored,
  promises: Promises = Promises {},
  completes_after: CompletesAfter = :all,
  // The most that a subscriber can request at once. Its requests may still add up to more.
  largest_request: LargestRequest = unbounded,
}

pub type LargestRequest = Amount where it >= 1

// Whether a request for zero items changes nothing, or ends the stream with an error.
pub type ZeroRequest = ignored | rejected

// Whether a stage completes after all its sources, like merge and concat, or after any one, like
// zip. With one source, they're the same.
pub type CompletesAfter = all | any

// A stage makes every promise that its author doesn't turn off, so none is skipped by accident.
pub data Promises {
  in_order: Bool = true,
  no_duplicates: Bool = true,
  no_loss: Bool = true,
  no_invention: Bool = true,
  forwards_completion: Bool = true,
  forwards_errors: Bool = true,
  releases_source: Bool = true,
  // This one only applies to a stage with several sources.
  no_starvation: Bool = true,
}

// The contract of a stage that makes its own items, numbered in rising order.
pub fn Contract.without_source() -> Contract {
  promises = Promises {
    no_loss: false,
    no_invention: false,
    forwards_completion: false,
    forwards_errors: false,
    releases_source: false,
  }

  Contract { buffer_size: none, promises }
}

// Whether the stage still owes its subscriber the rest of the stream, when the `next` event comes.
// A request for zero only excuses the error that rejects it.
pub fn is_stream_owed(standing: Standing, next: Event, zero_request: ZeroRequest) -> Bool {
  is_rejection = zero_request == :rejected and standing.has_zero_request and next == :ended(:error)
  standing.is_open() and not is_rejection
}
