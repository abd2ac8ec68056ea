// Draws a timeline as text, with the sources on the left and the subscriber on the right.
import ./timeline { Amount, Crash, Event, Standing, unbounded }
import ./wording { is_join, item_name }

// A long timeline is drawn as its opening, the events around its breach, and those around the last
// delivery before that.
const opening_events = 8
const events_before_breach = 24
const events_after_breach = 6
const events_beside_delivery = 3

data Row { source_number: Int? = none, source: Text = "", stage: Text = "|", subscriber: Text = "" }

// Draws every event. The last column is the subscriber's demand, wherever that changes.
pub fn draw(events: [Event]) -> Text { draw_rows(events, none) }

// Draws the events around the one at `at`, and marks that one.
pub fn draw_breach(events: [Event], at: Size) -> Text { draw_rows(events, at) }

fn draw_rows(events: [Event], breach: Size?) -> Text {
  is_wide = is_join(events)
  heading = Row { source: "SOURCE", stage: "STAGE", subscriber: "SUBSCRIBER" }
  var lines: List<Text> = [line("", heading, "DEMAND", is_wide)]
  before_breach = events.first_items(breach else 0)
  delivery = before_breach.find_last_where(event => event is :delivered(_))
  var standing = Standing {}, hidden = 0, are_items_known = true
  for at, event in events {
    standing.apply(event)
    if event is :origins_panicked { are_items_known = false }
    if breach is some(marked) and not is_shown(at, marked, delivery) {
      hidden += 1
      continue
    }

    if hidden > 0 { lines.push(gap(replace(edit hidden, 0), is_wide)) }
    label = if breach == at { ">> {at + 1}" } else { "{at + 1}" }
    demand = if event is :requested(_) | :delivered(_) { "{standing.demand}" } else { "" }
    lines.push(line(label, row(events, event, are_items_known), demand, is_wide))
  }

  if hidden > 0 { lines.push(gap(hidden, is_wide)) }
  lines.join("\n")
}

fn is_shown(at: Size, breach: Size, last_delivery: Size?) -> Bool {
  at < opening_events
    or breach - events_before_breach <= at <= breach + events_after_breach
    or (last_delivery is some(delivery) and (at - delivery).abs() <= events_beside_delivery)
}

fn row(events: [Event], event: Event, are_items_known: Bool) -> Row {
  match event {
    :started(_) => Row { stage: "start" }
    :ticked(ticks) => Row { stage: ticks.with_noun("tick", "ticks") }
    :requested(amount) => Row { subscriber: "<-- {request(amount)}" }
    :canceled => Row { subscriber: "<-- cancel" }
    :received(item) => Row { source_number: item.source, source: "item {item.number} -->" }
    :source_ended(source, ending) => Row { source_number: source, source: "{ending.name} -->" }
    :delivered(_) if not are_items_known => Row { subscriber: "item ? -->" }
    :delivered([item]) => Row { subscriber: "item {item_name(events, item)} -->" }
    :delivered(items) => {
      names = items.map(item => item_name(events, item)).join(", ")
      Row { subscriber: "item [{names}] -->" }
    }
    :ended(ending) => Row { subscriber: "{ending.name} -->" }
    :requested_source(source, amount) => Row {
      source_number: source,
      source: "<-- {request(amount)}",
    }
    :canceled_source(source) => Row { source_number: source, source: "<-- cancel" }
    :deadline => Row { stage: "deadline" }
    :crashed(crash) => Row { stage: crash.name.replace("_", " ") }
    :make_item_panicked(item) => Row {
      source_number: item.source,
      source: "make_item({item.number}) panics",
    }
    :origins_panicked => Row { subscriber: "origins panicked" }
  }
}

fn request(amount: Amount) -> Text {
  if amount == unbounded { "request unbounded" } else { "request {amount}" }
}

fn gap(hidden: Int, is_wide: Bool) -> Text {
  line("", Row { stage: "({hidden} more)" }, "", is_wide)
}

// A join's lines are wider. They begin with their source, and have room for a pair of items.
fn line(label: Str, row: Row, demand: Str, is_wide: Bool) -> Text {
  var left = label.pad_start(8)
  if is_wide {
    name = if row.source_number is some(number) { "  source {number}" } else { "" }
    left.add(name.pad_end(10))
  }

  left.add(row.source.pad_start(23))
  right = row.subscriber.pad_end(if is_wide { 39 } else { 22 })
  "{left} {centered(row.stage, 9)} {right} {demand}".trim_end()
}

fn centered(text: Str, width: Size) -> Text {
  text.pad_start((width + text.size) / 2).pad_end(width)
}
