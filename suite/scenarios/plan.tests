import ../timeline { unbounded }

// The plan for a stage with no buffer, whose `length` is 5.
pub fn small_plan(
  sources: SourceCount,
  largest: LargestRequest = unbounded,
  reach: Size = 0,
) -> Plan {
  contract = Contract { buffer_size: 0, largest_request: largest }
  Plan(contract, sources, Options { extra_items: 5, demand_reach: reach })
}

test "a script is spread over the sources, named for its traffic and split" {
  plan = small_plan(2, largest: 3).under(Traffic.all(2)[3])
  expect plan.scenario(Script { name: "a run", moves: [:request(4), :send(2)] }) == Scenario {
    name: "a run, with source 2 busy and the rest silent",
    moves: [:request(3), :request(1), :send_from(2, 2)],
  }
}
