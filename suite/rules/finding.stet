// What one timeline shows about one obligation.
pub type Finding =
  | unexercised  // Nothing in the timeline put the obligation to the test.
  | kept
  | broken(Size, Text)  // The position of the event that broke it, and why.

pub fn kept_if(is_exercised: Bool) -> Finding {
  if is_exercised { :kept } else { :unexercised }
}

// The finding points at the first of a timeline's `size` events that's a breach. If there's none,
// it says whether the obligation was exercised.
pub spec fn Finding.is_exact(
  self,
  size: Int,
  is_breach: fn(Int) -> Bool,
  is_exercised: Bool,
) -> Bool {
  match self {
    :broken(at, _) => at < size
      and is_breach(at)
      and every earlier in 0..at { not is_breach(earlier) }
    :kept => is_exercised and every at in 0..size { not is_breach(at) }
    :unexercised => not is_exercised and every at in 0..size { not is_breach(at) }
  }
}
