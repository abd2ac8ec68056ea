// Keeps a scenario's requests within the largest that a contract declares.
import ./contract { LargestRequest }
import ./report { Scenario }
import ./timeline { Amount }

pub data RequestTooLarge { scenario: Text, amount: Amount, largest_request: LargestRequest }

RequestTooLarge is Shown {
  fn text(self) -> Text {
    "the scenario \"{@scenario}\" requests {@amount.with_commas()}, "
      + "but Contract.largest_request is {@largest_request.with_commas()}"
  }
}

// An author's own scenarios are never changed to fit.
pub fn refuse_larger(scenarios: [Scenario], largest: LargestRequest) fails RequestTooLarge {
  for scenario in scenarios {
    for move in scenario.moves {
      if move is :request(amount) and amount > largest {
        fail RequestTooLarge { scenario: scenario.name, amount, largest_request: largest }
      }
    }
  }
}
