// A stage with several sources. It's the only kind that the driver plays, so a stage with one
// source is dressed as one of these.
import ./contract { Contract }
import ./stage { Input, Output, Stage }
import ./timeline { Amount, Origin, max_sources }

// Each Int is a source's number, from 1.
pub type JoinInput<Item: Owned> =
  | start            // This comes first, and only once.
  | tick             // A moment passes.
  | request(Amount)  // These two are from the subscriber.
  | cancel
  | item(Int, Item)  // These three are from a source.
  | complete(Int)
  | error(Int)

pub type JoinOutput<Item: Owned> =
  | request(Int, Amount)  // These two go to a source.
  | cancel(Int)
  | item(Item)  // These three go to the subscriber.
  | complete
  | error

pub data Join<State: Owned + Copy, In: Owned, Out: Owned> {
  sources: Int,
  contract: Contract,
  // Each scenario starts from a copy of this.
  state: State,
  step: fn(edit State, JoinInput<In>) -> List<JoinOutput<Out>>,
  // Makes an item from its source and its number.
  make_item: fn(Origin) -> In,
  // Returns the sources' items that a delivered item was made from.
  origins: fn(Out) -> List<Origin>,
}

pub data BadSourceCount { sources: Int }

BadSourceCount is Shown {
  fn text(self) -> Text {
    "a join has two to four sources, but this one has {@sources}"
  }
}

pub fn Join.check_source_count(self) fails BadSourceCount {
  claim succeeds == (2 <= @sources <= 4)

  if not 2 <= @sources <= max_sources { fail BadSourceCount { sources: @sources } }
}

// Describes a join whose items are their own origins.
pub fn of_origins<State: Owned + Copy>(
  sources: Int,
  contract: Contract,
  take state: State,
  take step: fn(edit State, JoinInput<Origin>) -> List<JoinOutput<Origin>>,
) -> Join<State, Origin, Origin> {
  Join { sources, contract, state, step, make_item: itself, origins: only_itself }
}

fn itself(item: Origin) -> Origin { item }
fn only_itself(item: Origin) -> List<Origin> { [item] }

// The source's items are made as whole inputs, since an `In` can't be copied into one later.
pub fn of_stage<State: Owned + Copy, In: Owned, Out: Owned>(
  stage: Stage<State, In, Out>,
) -> Join<State, Input<In>, Out> {
  claim result.sources == 1 and result.contract == stage.contract

  Join {
    sources: 1,
    contract: stage.contract,
    state: stage.state,
    step: step_alone(_, _, stage.step),
    make_item: make_input(_, stage.make_item),
    origins: origins_alone(_, stage.origins),
  }
}

fn step_alone<State: Owned + Copy, In: Owned, Out: Owned>(
  edit state: State,
  input: JoinInput<Input<In>>,
  step: fn(edit State, Input<In>) -> List<Output<Out>>,
) -> List<JoinOutput<Out>> {
  // The stage is given each signal as what it is.
  claim before give<State, In, Out>(_, given, _) {
    match input {
      :start => given is :start
      :tick => given is :tick
      :request(amount) => given is :request(passed_on) and passed_on == amount
      :cancel => given is :cancel
      :item(_, item) => identical(given, item)
      :complete(_) => given is :complete
      :error(_) => given is :error
    }
  }

  outputs = match input {
    :start => give(edit state, :start, step)
    :tick => give(edit state, :tick, step)
    :request(amount) => give(edit state, :request(amount), step)
    :cancel => give(edit state, :cancel, step)
    :item(_, item) => give(edit state, item, step)
    :complete(_) => give(edit state, :complete, step)
    :error(_) => give(edit state, :error, step)
  }

  name_source(outputs)
}

// Claims can't name the calls of a stored function, so they name this.
fn give<State: Owned + Copy, In: Owned, Out: Owned>(
  edit state: State,
  input: Input<In>,
  step: fn(edit State, Input<In>) -> List<Output<Out>>,
) -> List<Output<Out>> {
  step(edit state, input)
}

fn name_source<Out: Owned>(take outputs: List<Output<Out>>) -> List<JoinOutput<Out>> {
  claim result.size == (old outputs).size and every at, output in old outputs {
    match output {
      :request(amount) => result[at] is :request(1, passed_on) and passed_on == amount
      :cancel => result[at] is :cancel(1)
      :item(item) => result[at] is :item(passed_on) and identical(passed_on, item)
      :complete => result[at] is :complete
      :error => result[at] is :error
    }
  }

  var named = List<JoinOutput<Out>>()
  for output in take outputs {
    named.push(match take output {
      :request(amount) => :request(1, amount)
      :cancel => :cancel(1)
      :item(item) => :item(item)
      :complete => :complete
      :error => :error
    })
  }

  named
}

fn make_input<In: Owned>(item: Origin, make_item: fn(Int) -> In) -> Input<In> {
  claim result is :item(_)

  :item(make_item(item.number))
}

fn origins_alone<Out: Owned>(item: Out, origins: fn(Out) -> List<Int>) -> List<Origin> {
  origins(item).map(number => Origin(1, number))
}
