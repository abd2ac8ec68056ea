// A comparison that was played again with fixed ticks.
import ../contract { Contract }
import ../rules/differences { departs, keeps_pace }
import ../rules/finding { Finding, kept_if }
import ../timeline { Event }
import ./comparison { Comparison }
import ./pacing { Pace, differ_in_timing, was_rushed }

pub data Replay { pair: Comparison, events: List<Event>, control: List<Event> }

pub fn Replay.differs_in_timing(self) -> Bool { differ_in_timing(@events, @control) }

// The stage is only blamed if it had plenty of ticks. Returns which replay shows the finding, and
// that's the brisk one if it can be, since it has far fewer moves.
pub fn judge_replays(brisk: Replay, slow: Replay, contract: Contract) -> (Pace, Finding) {
  spec shown = if result.0 == :brisk { brisk } else { slow }
  claim if result.1 is :kept { keeps_pace(shown.events, shown.control) }
  claim if result.1 is :broken(at, _) {
    at < shown.events.size and departs(shown.events, shown.control, contract.completes_after)
  }

  brisk_finding = brisk.pair.judge(brisk.events, brisk.control, contract.completes_after)
  slow_finding = slow.pair.judge(slow.events, slow.control, contract.completes_after)
  is_at_fault = slow_finding is :broken(_, _)
    and not was_rushed(slow.events, contract.max_delay)
    and not was_rushed(slow.control, contract.max_delay)

  if is_at_fault {
    if brisk_finding is :broken(_, _) { (:brisk, brisk_finding) } else { (:slow, slow_finding) }
  } else if brisk_finding is :kept {
    (:brisk, :kept)
  } else {
    (:slow, kept_if(slow_finding is :kept))
  }
}
