// The search for a cap on demand. A count that's capped doesn't wrap around, so it only shows once
// that many items have gone by.
import ./contract { Contract }
import ./driver { Move }
import ./rules/finding { Finding }
import ./rules/items
import ./rules/liveness
import ./scenarios/moves { ample, pause, repeated, trickle }
import ./scenarios/plan { Plan, Script }
import ./timeline { Amount, Event, items_in }
import ./wording { is_join }

pub data LongDraw { script: Script, control: Script }

// These draw on one large request for the whole reach, where the control requests each item by
// itself. A stage may have a separate path for its largest request. Where that's too small, they
// draw on several that were made at once.
pub fn long_draws(plan: Plan) -> List<LongDraw> {
  // The ending is spread by itself, so no silent source sends what the control hadn't requested.
  ending = plan.traffic.spread([pause, :end(:complete), pause])
  round = repeated([:request(1)], plan.traffic.busy.size) + [pause, :send(1)]
  needed = plan.reach * plan.traffic.busy.size + 1
  largest = plan.largest()
  name = "a long draw on {if needed <= largest { "one request" } else { "several requests" }}"
  amounts: List<Amount> = if largest > ample { [ample, largest] } else { [largest] }
  amounts.map(amount => LongDraw {
    script: Script {
      name,
      moves: [Move.request(max(amount, needed))] + trickle(plan.reach) + copy ending,
    },
    control: Script {
      name: "the control for {name}",
      moves: repeated(round, plan.reach) + [:request(1)] + copy ending,
    },
  })
}

// The first sign that a stage has lost count of its demand. Each is a breach by itself, since a
// long draw's control is requested at another pace, and so may fairly deliver other items.
pub fn shortfall(events: [Event], contract: Contract) -> Finding {
  claim if result is :broken(at, _) {
    falls_short(events, contract, at)
  } else {
    every at in 0..events.size { not falls_short(events, contract, at) }
  }

  stall = liveness.no_stall(events)
  if stall is :broken(_, _) or not contract.promises.no_loss { return stall }
  items.no_loss(events, contract)
}

// The counts are what tell an author where the cap is.
pub fn cap_reason(shortfall_reason: Str, before: [Event]) -> Text {
  delivered = items_in(before).with_commas()
  sent = before.count(event => event is :received(_)).with_commas()
  senders = if is_join(before) { "sources" } else { "source" }
  "{shortfall_reason}, but kept up when each item was requested by itself. "
    + "It had delivered {delivered}, and its {senders} had sent {sent}"
}

pub spec fn falls_short(events: [Event], contract: Contract, at: Int) -> Bool {
  liveness.stalls(events, at)
    or (contract.promises.no_loss and items.ends_short(events, contract, at))
}
