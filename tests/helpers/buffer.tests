// A correct buffering stage, in which a test can plant one fault.
import demand { Contract, Input, Output, Stage, unbounded }

pub type Fault =
  | sends_one_extra
  | flushes_on_completion
  | wraps_signed
  | wraps_to_zero
  | counts_in_32_bits
  | forgets_earlier_demand
  | zero_means_unbounded
  | zero_means_pause
  | completes_twice
  | drains_after_error
  | ignores_cancel
  | ignores_cancel_while_draining
  | revived_by_error
  | keeps_source
  | never_refills
  | fetches_one_extra
  | newest_first
  | repeats_an_item
  | drops_on_completion
  | invents_an_item
  | completion_as_error
  | error_as_completion

pub data Buffer {
  capacity: Size = 3,
  fault: Fault? = none,
  queue: Deque<Int> = Deque(),
  wanted: Int = 0,
  is_draining: Bool = false,
  is_done: Bool = false,
}

pub fn Buffer.stage(self) -> Stage<Buffer, Int, Int> {
  demand.number_stage(Contract { buffer_size: @capacity }, self, Buffer.step)
}

pub fn Buffer.step(edit self, input: Input<Int>) -> List<Output<Int>> {
  if @is_done {
    if @fault == :revived_by_error and input is :error { @is_done = false }
    return []
  }

  match input {
    :start => {
      if @fault == :sends_one_extra { @wanted = 1 }
      return [:request(@capacity + if @fault == :fetches_one_extra { 1 } else { 0 })]
    }
    :tick => {}
    :request(amount) => @wanted = @demand_after(amount)
    :cancel => {
      if @fault == :ignores_cancel_while_draining and @is_draining { return [] }
      @is_done = @fault != :ignores_cancel
      return if @fault == :keeps_source { [] } else { [:cancel] }
    }
    :item(number) => @store(number)
    :complete => {
      @is_draining = true
      if @fault == :flushes_on_completion { @wanted = unbounded }
      if @fault == :drops_on_completion { @queue = Deque() }
    }
    :error => {
      @is_done = @fault != :drains_after_error
      return [if @fault == :error_as_completion { :complete } else { :error }]
    }
  }

  @deliver()
}

fn Buffer.demand_after(self, amount: Int) -> Int {
  match @fault {
    some(:wraps_signed) => @wanted +% amount
    some(:wraps_to_zero) => (@wanted +% amount) & unbounded
    some(:counts_in_32_bits) => u32.wrap(@wanted +% amount)
    some(:forgets_earlier_demand) if amount > 0 => amount
    some(:zero_means_unbounded) if amount == 0 => unbounded
    some(:zero_means_pause) if amount == 0 => 0
    else => @wanted.checked_add(amount) else unbounded
  }
}

fn Buffer.store(edit self, number: Int) {
  match @fault {
    some(:newest_first) => @queue.push_front(number)
    some(:repeats_an_item) if number == 20 => @queue.push_back(19)
    some(:invents_an_item) if number == 1 => @queue.push_back(0)
    else => @queue.push_back(number)
  }
}

fn Buffer.deliver(edit self) -> List<Output<Int>> {
  var outputs = List<Output<Int>>()
  while @wanted > 0 and @queue.pop_front() is some(number) {
    @wanted -= 1
    outputs.push(:item(number))
  }

  if outputs.size > 0 and @fault != :never_refills { outputs.push(:request(outputs.size)) }
  if @is_draining and @queue.size == 0 {
    @is_done = @fault != :completes_twice
    outputs.push(if @fault == :completion_as_error { :error } else { :complete })
  }

  outputs
}
