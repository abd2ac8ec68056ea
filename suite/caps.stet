// The search for a cap on demand. A count that's capped doesn't wrap around, so it only shows once
// that many items have gone by.
import ./contract { Contract }
import ./driver { Move }
import ./evidence { follows_evidence }
import ./rules/finding { Finding }
import ./rules/items
import ./rules/liveness
import ./runner { Runner }
import ./scenarios/moves { ample, pause, repeated, trickle }
import ./scenarios/plan { Plan, Script }
import ./timeline { Amount, Event, items_in }
import ./wording { is_join }

pub data LongDraw { script: Script, control: Script }

// Overflow is blamed if the stage falls short on one large request, and keeps up with small ones.
pub fn search<State: Owned + Copy, In: Owned, Out: Owned>(
  edit runner: Runner<State, In, Out>,
  plan: Plan,
) {
  proved require plan.contract == runner.card.contract

  claim if succeeds { follows_evidence(old runner.card, runner.card) }

  for draw in take long_draws(plan) {
    invariant follows_evidence(old runner.card, runner.card)

    scenario = plan.scenario(take draw.script)
    events = runner.play(scenario, :long_run) else continue
    :broken(at, reason) = shortfall(events, plan.contract) else continue
    control = runner.play(plan.scenario(take draw.control), :long_run) else continue
    if keeps_up(control, plan.contract) {
      runner.card.note(
        :no_overflow,
        :broken(at, cap_reason(reason, events[..at])),
        scenario,
        events,
      )
    }
  }
}

// These draw on one large request for the whole reach, where the control requests each item by
// itself. A stage may have a separate path for its largest request. Where that's too small, they
// draw on several that were made at once.
pub fn long_draws(plan: Plan) -> List<LongDraw> {
  // The ending is spread by itself, so no silent source sends what the control hadn't requested.
  ending = plan.traffic.spread([pause, :end(:complete), pause])
  round = repeated([:request(1)], plan.traffic.busy.size) + [pause, :send(1)]
  needed = plan.reach * plan.traffic.busy.size + 1
  largest = plan.largest()
  name = "a long draw on {if needed <= largest { "one request" } else { "several requests" }}"
  amounts: List<Amount> = if largest > ample { [ample, largest] } else { [largest] }
  amounts.map(amount => LongDraw {
    script: Script {
      name,
      moves: [Move.request(max(amount, needed))] + trickle(plan.reach) + copy ending,
    },
    control: Script {
      name: "the control for {name}",
      moves: repeated(round, plan.reach) + [:request(1)] + copy ending,
    },
  })
}

// The first sign that a stage has lost count of its demand. Each is a breach by itself, since a
// long draw's control is requested at another pace, and so may fairly deliver other items.
fn shortfall(events: [Event], contract: Contract) -> Finding {
  claim if result is :broken(at, _) {
    falls_short(events, contract, at)
  } else {
    every at in 0..events.size { not falls_short(events, contract, at) }
  }

  stall = liveness.no_stall(events)
  if stall is :broken(_, _) or not contract.promises.no_loss { return stall }
  items.no_loss(events, contract)
}

fn keeps_up(control: [Event], contract: Contract) -> Bool {
  not control.any(event => event is :crashed(_) | :make_item_panicked(_) | :origins_panicked)
    and shortfall(control, contract) is not :broken(_, _)
}

// The counts are what tell an author where the cap is.
fn cap_reason(shortfall_reason: Str, before: [Event]) -> Text {
  delivered = items_in(before).with_commas()
  sent = before.count(event => event is :received(_)).with_commas()
  senders = if is_join(before) { "sources" } else { "source" }
  "{shortfall_reason}, but kept up when each item was requested by itself. "
    + "It had delivered {delivered}, and its {senders} had sent {sent}"
}

pub spec fn falls_short(events: [Event], contract: Contract, at: Int) -> Bool {
  liveness.stalls(events, at)
    or (contract.promises.no_loss and items.ends_short(events, contract, at))
}
