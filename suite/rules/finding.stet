// What one timeline shows about one obligation.
pub type Finding =
  | unexercised  // Nothing in the timeline put the obligation to the test.
  | kept
  | broken(Size, Text)  // The position of the event that broke it, and why.

pub fn kept_if(is_exercised: Bool) -> Finding {
  if is_exercised { :kept } else { :unexercised }
}
