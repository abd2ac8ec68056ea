// How reasons and drawings refer to sources. A stage's only source isn't given a number.
import ./timeline { Event, Origin }

pub fn is_join(events: [Event]) -> Bool {
  events.first() is some(:started(sources)) and sources > 1
}

pub fn source_name(events: [Event], source: Int) -> Text {
  if is_join(events) { "source {source}" } else { "the source" }
}

// Such as "3", or "3 of source 2".
pub fn item_name(events: [Event], item: Origin) -> Text {
  if is_join(events) { "{item.number} of source {item.source}" } else { "{item.number}" }
}
