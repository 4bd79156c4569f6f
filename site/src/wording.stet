// Phrases that several screens use.
import locale
import ../../share/sighting { Sighting }

pub fn title(sighting: Sighting) -> Text { "Meteor over {sighting.place}" }

pub fn when(sighting: Sighting) -> Text {
  day = "{locale.date(sighting.date, :weekday)} {locale.date(sighting.date, :long)}"
  "{day}, {locale.time(sighting.time_of_day)} {sighting.city.label} time"
}

// A rough length of time, rounded down.
pub fn span(length: Duration) -> Text {
  proved require length >= 0s

  minutes = length.ms() / 60_000
  if minutes < 1 { return "under a minute" }
  if minutes < 60 { return minutes.with_noun("minute", "minutes") }
  if minutes < 48 * 60 { return (minutes / 60).with_noun("hour", "hours") }
  "{minutes / (24 * 60)} days"
}

expect [59s, 1m, 119m, 47h, 71h].map(span)
  == ["under a minute", "1 minute", "1 hour", "47 hours", "2 days"]
