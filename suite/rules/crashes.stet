// A stage that panics, names a source that it doesn't have, or goes over a limit.
import ../timeline { Crash, Event }
import ./finding { Finding, kept_if }

// A fault is a breach in any run. The other two go over a limit, which not every run is held to.
pub type CrashKind =
  | fault
  | flood    // The stage sent too many outputs.
  | overrun  // It ran out of time or memory, so it may have run away or just be slow.

table kind_of(crash: Crash) -> CrashKind {
  :panicked or :no_such_source   => :fault
  :flooded                       => :flood
  :out_of_time or :out_of_memory => :overrun
}

// How the timeline ends, if that's in a crash.
pub fn kind_in(events: [Event]) -> CrashKind? {
  some(:crashed(crash)) = events.last() else return none
  kind_of(crash)
}

pub fn is_over_a_limit(events: [Event]) -> Bool { kind_in(events) is some(:flood | :overrun) }

// The stage never crashes. Any run exercises that.
pub fn no_crash(events: [Event]) -> Finding {
  some(:crashed(crash)) = events.last() else return kept_if(not events.is_empty())
  :broken(events.size - 1, match crash {
    :panicked => "panicked"
    :out_of_time => "ran for longer than `limits.cpu_time`"
    :out_of_memory => "used more than `limits.memory_bytes`"
    :flooded => "sent more than `limits.outputs`"
    :no_such_source => match events.get(events.size - 2) {
      some(:requested_source(source, _) | :canceled_source(source)) =>
        "named source {source}, which it doesn't have"
      else => "named a source that it doesn't have"
    }
  })
}
