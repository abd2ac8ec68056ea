// Joins that deliver several items at once, as a zip does.
import demand { Contract, Join, JoinInput, JoinOutput, Origin }

pub type Row = List<Origin>

pub fn row_join<State: Owned + Copy>(
  sources: Int,
  contract: Contract,
  take state: State,
  take step: fn(edit State, JoinInput<Origin>) -> List<JoinOutput<Row>>,
) -> Join<State, Origin, Row> {
  Join { sources, contract, state, step, make_item: itself, origins: members }
}

fn itself(item: Origin) -> Origin { item }
fn members(row: Row) -> List<Origin> { copy row }
