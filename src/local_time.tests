import time
import ../share/sighting { City }
import ./helpers { sighting_over }

fn utc(city: City, date: Str, time_of_day: Str) -> Text {
  sighting = sighting_over("the bush", date, time_of_day, city)
  time.format_ms(moment_of(sighting, time.parse("2027-03-01T09:00:00Z") else never))
}

test "each city has its own offset in summer" {
  expect City.all.map(city => Text(utc(city, "2027-01-10", "23:00")[11..16]))
    == ["12:30", "13:00", "13:30", "12:00", "12:00", "15:00", "12:00"]
}

test "a repeated hour is taken the first time round, and a skipped one is refused" {
  expect utc(:sydney, "2026-04-05", "02:30") == "2026-04-04T15:30:00.000Z"
  expect utc(:sydney, "2026-10-04", "02:30") fails e and e.message.contains("skipped that time")
}

test "a time that has passed in Sydney may still be to come in Perth" {
  expect utc(:sydney, "2027-03-01", "20:00") == "2027-03-01T09:00:00.000Z"
  expect utc(:perth, each("2027-03-01", "9999-12-31"), "20:00") fails e
    and e.message == "That time hasn't come yet in Perth."
}
