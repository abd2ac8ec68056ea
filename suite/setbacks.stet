// A setback is a run that breaks no obligation, but keeps the suite from finishing.
import ./drawing { draw_breach }
import ./rules/crashes
import ./timeline { Event }
import ./wording { item_name }

// A report gives its setbacks in this order.
pub type Cause =
  | overrun  // The stage ran out of time or memory, in a run that the limits weren't set for.
  | make_item_panic
  | origins_panic

pub type Setback {
  pub readonly cause: Cause,
  scenario_name: Text,
  timeline: List<Event>,
  at: Size,
  reason: Text,
}

// Returns none if the timeline has no setback with this cause.
pub fn find(cause: Cause, scenario_name: Str, events: [Event]) -> Setback? {
  (at, reason) = try locate(cause, events)
  Setback { cause, scenario_name, timeline: events, at, reason }
}

fn locate(cause: Cause, events: [Event]) -> (Size, Text)? {
  match cause {
    :overrun => {
      if crashes.kind_in(events) != :overrun { return none }
      :broken(at, reason) = crashes.no_crash(events) else return none
      (at, "the stage {reason}")
    }
    :make_item_panic => {
      some(:make_item_panicked(item)) = events.last() else return none
      (events.size - 1, "`make_item` panicked on the number {item_name(events, item)}")
    }
    :origins_panic => {
      at = try events.find(:origins_panicked)
      (at, "`origins` panicked on an item that the stage delivered")
    }
  }
}

const more_room_advice =
  "If the stage is only slow or large, raise `limits` or lower `demand_reach`."

const fewer_items_advice = """
  Have it accept that number, or send fewer items. The longest runs send `demand_reach` of them.
  Other scenarios send more as `extra_items`, the contract's `buffer_size` and `cancel_allowance`,
  `race_depth`, `random_races` and your own `scenarios` call for.
  """

table advice_for(cause: Cause) -> Str? {
  :overrun         => more_room_advice
  :make_item_panic => fewer_items_advice
  :origins_panic   => none
}

Setback is Shown {
  fn text(self) -> Text {
    run = "{@reason}\nScenario: {@scenario_name}\n{draw_breach(@timeline, @at)}"
    if advice_for(@cause) is some(advice) { "{run}\n{advice}" } else { run }
  }
}
