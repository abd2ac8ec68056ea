// Checks a stage that groups log lines into pages. Its first draft is in too much of a hurry to
// send the last page, and the suite shows where. Then it checks a merge.
import demand { Contract, Input, Output, Stage, unbounded }
import ./merge { Merge }

const page_size = 3

data Line { number: Int, text: Text }

data Pager {
  is_first_draft: Bool,
  page: List<Line> = [],
  pages_wanted: Int = 0,
  is_source_complete: Bool = false,
  is_done: Bool = false,
}

fn Pager.step(edit self, input: Input<Line>) -> List<Output<List<Line>>> {
  if @is_done { return [] }
  match input {
    :start => return [:request(page_size)]
    :tick => {}
    :request(pages) => @pages_wanted = @pages_wanted.checked_add(pages) else unbounded
    :item(line) => @page.push(line)
    :complete => @is_source_complete = true
    :cancel | :error => {
      @is_done = true
      return [if input is :cancel { :cancel } else { :error }]
    }
  }

  @flush()
}

fn Pager.flush(edit self) -> List<Output<List<Line>>> {
  var outputs = List<Output<List<Line>>>()
  is_ready = @page.size == page_size or (@is_source_complete and not @page.is_empty())
  may_send = @pages_wanted > 0 or (@is_first_draft and @is_source_complete)
  if is_ready and may_send {
    @pages_wanted -= 1
    outputs.push(:item(replace(edit @page, [])))
    if not @is_source_complete { outputs.push(:request(page_size)) }
  }

  if @is_source_complete and @page.is_empty() {
    @is_done = true
    outputs.push(:complete)
  }

  outputs
}

fn make_line(number: Int) -> Line { Line { number, text: "line {number}" } }
fn line_numbers(page: List<Line>) -> List<Int> { page.map(line => line.number) }

fn pager_stage(is_first_draft: Bool) -> Stage<Pager, Line, List<Line>> {
  Stage {
    contract: Contract { buffer_size: page_size },
    state: Pager { is_first_draft },
    step: Pager.step,
    make_item: make_line,
    origins: line_numbers,
  }
}

fn main() {
  Console.print("The first draft\n{demand.check(pager_stage(is_first_draft: true))}\n")
  mended = demand.check(pager_stage(is_first_draft: false))
  Console.print("Once the last page waits for a request\nOutcome: {mended.outcome().name}\n")
  join = demand.number_join(2, Contract { buffer_size: 2 }, Merge {}, Merge.step)
  Console.print("A merge of two sources\nOutcome: {demand.check_join(join).outcome().name}")
}
