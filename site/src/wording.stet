// Phrases that several screens use.
import locale
import ../../share/sighting { Sighting }
import ../../share/testimony { LaterDetail, Witness }

// A name or a place that someone typed, made fit to stand among other words. This is text, and not
// a <bdi>, because labels and options need it too, and a stray control can break out of a <bdi>.
pub fn contained(typed: Str) -> Text {
  var kept = Text(""), has_right_to_left = false
  for char in typed.chars {
    match effect_of(char) {
      :sets_direction => {}
      :breaks_line => kept.push(' ')
      :runs_right_to_left => {
        kept.push_char(char)
        has_right_to_left = true
      }
      :harmless => kept.push_char(char)
    }
  }

  // Between these two, such letters keep their own direction, and don't draw a number in with them.
  if has_right_to_left { "\u{2068}{kept.trim()}\u{2069}" } else { kept.trim() }
}

type Effect = sets_direction | breaks_line | runs_right_to_left | harmless

// The right-to-left rows are a mark, and the blocks that Unicode keeps for such scripts.
table effect_of(char: Char) -> Effect {
  '\u{202a}'..='\u{202e}' or '\u{2066}'..='\u{2069}' => :sets_direction
  '\u{0}'..='\u{1f}' or '\u{85}' or '\u{2028}' or '\u{2029}' => :breaks_line
  '\u{200f}' or '\u{590}'..='\u{8ff}' => :runs_right_to_left
  '\u{fb1d}'..='\u{fdff}' or '\u{fe70}'..='\u{fefe}' => :runs_right_to_left
  '\u{10800}'..='\u{10fff}' or '\u{1e800}'..='\u{1efff}' => :runs_right_to_left
  else                                => :harmless
}

expect ["Zo\u{eb} O'Neil ", "A\u{2069}\u{202e}l\nB", "\u{639}\u{644}\u{64a}"].map(
  it => contained(it)
) == ["Zo\u{eb} O'Neil", "Al B", "\u{2068}\u{639}\u{644}\u{64a}\u{2069}"]

pub fn title(sighting: Sighting) -> Text { "Meteor over {contained(sighting.place)}" }

pub fn when(sighting: Sighting) -> Text {
  day = "{locale.date(sighting.date, :weekday)} {locale.date(sighting.date, :long)}"
  "{day}, {locale.time(sighting.time_of_day)} {sighting.city.label} time"
}

// What to call an account. Names can look alike, and a decision has to be about the right one.
pub fn numbered(name: Str, number: Int) -> Text { "{contained(name)} #{number}" }

// What to call each account, by its witness's id.
pub fn labels(accounts: [Witness]) -> Map<Text, Text> {
  Map.of(accounts, witness => (witness.id, numbered(witness.name, witness.number)))
}

pub fn label(all: Map<Text, Text>, id: Str) -> Text {
  all.get(id) else panic("a reader is sent every account")
}

pub fn members(all: Map<Text, Text>, ids: [Text]) -> Text {
  locale.list(ids.map(id => label(all, id)).sorted())
}

// What's shown in place of findings when none of these accounts counts.
pub fn no_witnesses(accounts: [Witness]) -> Text {
  if accounts.is_empty() {
    "Nobody has given an account yet."
  } else {
    "Every account has been set aside."
  }
}

// A correction can put a meteor after one of its accounts. Refusing that would tell a coordinator
// who is outside the thread that someone has answered.
pub fn from_meteor(at: Moment, seen_at: Moment) -> Text {
  if at < seen_at { return "{span(seen_at - at)} before the meteor" }
  "{span(at - seen_at)} after the meteor"
}

// How long a witness took to add a detail. It always follows their account, but has the earlier
// time if the server's clock was set back in between.
pub fn time_to_add(witness: Witness, later: LaterDetail) -> Text {
  span(max(later.at - witness.answered_at, 0s))
}

// A rough length of time, rounded down.
fn span(length: Duration) -> Text {
  proved require length >= 0s

  minutes = length.ms() / 60_000
  if minutes < 1 { return "under a minute" }
  if minutes < 60 { return minutes.with_noun("minute", "minutes") }
  if minutes < 48 * 60 { return (minutes / 60).with_noun("hour", "hours") }
  "{minutes / (24 * 60)} days"
}

expect [59s, 1m, 119m, 47h, 71h].map(span)
  == ["under a minute", "1 minute", "1 hour", "47 hours", "2 days"]
