// Turns the local time that a coordinator types into an instant.
import calls
import tzdata
import zone
import ../share/sighting { Sighting }

// Refuses a time that hasn't happened.
pub fn moment_of(sighting: Sighting, now: Moment) -> Moment {
  claim if succeeds { result <= now }

  city = sighting.city
  clocks = tzdata.load(city.zone) else panic("every city's zone is in the database")
  local = zone.LocalTime { date: sighting.date, time: sighting.time_of_day }
  moment = match clocks.to_moment(local) {
    :unique(only) => only
    :ambiguous(earlier, _) => earlier
    :skipped(_, _) => fail calls.invalid(
      "{city.label}'s clocks skipped that time, as daylight saving began.",
      field: "time_of_day",
    )
  }

  if moment > now {
    fail calls.invalid("That time hasn't come yet in {city.label}.", field: "date")
  }

  moment
}
