// Phrases that several screens use.
import locale
import ../../share/sighting { Sighting }
import ../../share/testimony { LaterDetail, Witness }
import ./typed_text { contained }

pub fn title(sighting: Sighting) -> Text { "Meteor over {contained(sighting.place)}" }

pub fn when(sighting: Sighting) -> Text {
  day = "{locale.date(sighting.date, :weekday)} {locale.date(sighting.date, :long)}"
  "{day}, {locale.time(sighting.time_of_day)} {sighting.city.label} time"
}

// What's shown in place of findings when none of these accounts counts.
pub fn no_witnesses(accounts: [Witness]) -> Text {
  if accounts.is_empty() {
    "Nobody has given an account yet."
  } else {
    "Every account has been set aside."
  }
}

// A correction can put a meteor after one of its accounts. Refusing that would tell a coordinator
// who is outside the thread that someone has answered.
pub fn from_meteor(at: Moment, seen_at: Moment) -> Text {
  if at < seen_at { return "{span(seen_at - at)} before the meteor" }
  "{span(at - seen_at)} after the meteor"
}

// How long a witness took to add a detail. It always follows their account, but has the earlier
// time if the server's clock was set back in between.
pub fn time_to_add(witness: Witness, later: LaterDetail) -> Text {
  span(max(later.at - witness.answered_at, 0s))
}

// A rough length of time, rounded down.
fn span(length: Duration) -> Text {
  proved require length >= 0s

  minutes = length.ms() / 60_000
  if minutes < 1 { return "under a minute" }
  if minutes < 60 { return minutes.with_noun("minute", "minutes") }
  if minutes < 48 * 60 { return (minutes / 60).with_noun("hour", "hours") }
  "{minutes / (24 * 60)} days"
}

expect [59s, 1m, 119m, 47h, 71h].map(span)
  == ["under a minute", "1 minute", "1 hour", "47 hours", "2 days"]
