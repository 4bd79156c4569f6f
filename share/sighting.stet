// Where and when a meteor was seen. This is all that a thread says before someone has answered it.
import time

pub type Place = Text
  where not it.is_blank() and it.char_count() <= 80, "Enter a place of up to 80 characters."

// A city whose clocks a time is given by.
pub table City | label: Str  | zone: Str {
  adelaide     | "Adelaide"  | "Australia/Adelaide"
  brisbane     | "Brisbane"  | "Australia/Brisbane"
  darwin       | "Darwin"    | "Australia/Darwin"
  hobart       | "Hobart"    | "Australia/Hobart"
  melbourne    | "Melbourne" | "Australia/Melbourne"
  perth        | "Perth"     | "Australia/Perth"
  sydney       | "Sydney"    | "Australia/Sydney"
}

pub data Sighting { place: Place, date: time.Date, time_of_day: time.TimeOfDay, city: City }

// A thread whose meteor may be the same as another's. This is all that a warning says of it.
pub data NearThread { key id: Text, sighting: Sighting }

// The code of a refusal to bring a thread near another.
pub const near_code = "near_thread"
