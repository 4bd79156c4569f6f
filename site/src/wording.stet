// Phrases that several screens use.
import locale
import ../../share/sighting { Sighting }

pub fn title(sighting: Sighting) -> Text { "Meteor over {sighting.place}" }

pub fn when(sighting: Sighting) -> Text {
  day = "{locale.date(sighting.date, :weekday)} {locale.date(sighting.date, :long)}"
  "{day}, {locale.time(sighting.time_of_day)} {sighting.city.label} time"
}
