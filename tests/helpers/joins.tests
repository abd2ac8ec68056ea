// A correct merge, concat and zip, in which a test can make one change.
import demand { Contract, Join, JoinInput, JoinOutput, Origin, Promises, unbounded }
import ./rows { Row, row_join }

// What each of them keeps track of.
data Links { running: List<Int>, wanted: Int = 0, is_done: Bool = false }

fn Links.new(sources: Int) -> Links { Links { running: List.filled_by(sources, at => at + 1) } }

fn Links.note(edit self, input: JoinInput<Origin>) {
  if input is :request(amount) { @wanted = @wanted.checked_add(amount) else unbounded }
  if input is :complete(ended) | :error(ended) { @running.retain(source => source != ended) }
}

fn Links.request<Out: Owned>(self, amount: Int) -> List<JoinOutput<Out>> {
  @running.map(source => JoinOutput<Out>.request(source, amount))
}

fn Links.stop<Out: Owned>(edit self) -> List<JoinOutput<Out>> {
  @is_done = true
  @running.map(source => JoinOutput<Out>.cancel(source))
}

pub type MergeChange =
  | holds_errors
  | completes_with_first
  | hides_error_of_2
  | keeps_3_at_an_error
  | asks_3_too

pub data Merge {
  links: Links,
  change: MergeChange?,
  held: Deque<Origin> = Deque(),
  has_completion: Bool = false,
  has_error: Bool = false,
}

pub fn merge(sources: Int, change: MergeChange? = none) -> Join<Merge, Origin, Origin> {
  state = Merge { links: Links(sources), change }
  demand.number_join(sources, Contract { buffer_size: sources }, state, Merge.step)
}

pub fn Merge.step(edit self, input: JoinInput<Origin>) -> List<JoinOutput<Origin>> {
  if @links.is_done { return [] }
  @links.note(input)
  match input {
    :start if @change == :asks_3_too => return @links.request<Origin>(1) + [:request(3, 1)]
    :start => return @links.request<Origin>(1)
    :tick | :request(_) => {}
    :cancel => return @links.stop<Origin>()
    :item(_, item) => @held.push_back(item)
    :complete(_) => @has_completion = true
    :error(2) if @change == :hides_error_of_2 => {}
    :error(_) if @change == :holds_errors => @has_error = true
    :error(_) => {
      if @change == :keeps_3_at_an_error { @links.running.retain(source => source != 3) }
      return @links.stop<Origin>() + [:error]
    }
  }

  var outputs = List<JoinOutput<Origin>>()
  while @links.wanted > 0 and @held.pop_front() is some(item) {
    @links.wanted -= 1
    outputs.push(:item(item))
    if @links.running.has(item.source) { outputs.push(:request(item.source, 1)) }
  }

  is_over = @links.running.is_empty() or (@change == :completes_with_first and @has_completion)
  if not is_over or @held.size > 0 { return outputs }
  outputs + @links.stop<Origin>() + [if @has_error { :error } else { :complete }]
}

pub type ConcatChange = forgets_demand | asks_twice

pub data Concat { links: Links, change: ConcatChange? }

const unfair = Promises { no_starvation: false }

pub fn concat_of(sources: Int, change: ConcatChange? = none) -> Join<Concat, Origin, Origin> {
  state = Concat { links: Links(sources), change }
  demand.number_join(sources, Contract { buffer_size: 0, promises: unfair }, state, Concat.step)
}

pub fn Concat.step(edit self, input: JoinInput<Origin>) -> List<JoinOutput<Origin>> {
  if @links.is_done { return [] }
  current = @links.running[0]
  @links.note(input)
  match input {
    :start | :tick => []
    :request(amount) if @change == :asks_twice => @links.request<Origin>(amount)
    :request(amount) => [:request(current, amount)]
    :cancel => @links.stop<Origin>()
    :item(_, item) => {
      @links.wanted -= 1
      [:item(item)]
    }
    :complete(source) => {
      next = @links.running.first() else return @links.stop<Origin>() + [:complete]
      if source == current and @change is none { [:request(next, @links.wanted)] } else { [] }
    }
    :error(_) => @links.stop<Origin>() + [:error]
  }
}

pub type ZipChange = completes_at_once | waits_for_all

pub data Zip { links: Links, change: ZipChange?, held: List<Origin?> }

pub fn zip(sources: Int, change: ZipChange? = none) -> Join<Zip, Origin, Row> {
  contract = Contract { buffer_size: sources, completes_after: :any, promises: unfair }
  state = Zip { links: Links(sources), change, held: List.filled(sources, none) }
  row_join(sources, contract, state, Zip.step)
}

pub fn Zip.step(edit self, input: JoinInput<Origin>) -> List<JoinOutput<Row>> {
  if @links.is_done { return [] }
  @links.note(input)
  match input {
    :start => return @links.request<Row>(1)
    :tick | :request(_) | :complete(_) => {}
    :cancel => return @links.stop<Row>()
    :item(source, item) => @held[source - 1] = item
    :error(_) => return @links.stop<Row>() + [:error]
  }

  var outputs = List<JoinOutput<Row>>()
  if @links.wanted > 0 and @held.all(item => item is not none) {
    @links.wanted -= 1
    outputs.push(:item(@held.filter_map(item => item)))
    for edit item in @held { item = none }
    outputs.append(@links.request<Row>(1))
  }

  if @is_over() { outputs + @links.stop<Row>() + [:complete] } else { outputs }
}

pub fn Zip.is_wanted(self) -> Bool { @links.wanted > 0 and not @links.is_done }

fn Zip.is_over(self) -> Bool {
  if @change == :waits_for_all and not @links.running.is_empty() { return false }
  for at, item in @held {
    if not @links.running.has(at + 1) and (item is none or @change == :completes_at_once) {
      return true
    }
  }

  false
}
