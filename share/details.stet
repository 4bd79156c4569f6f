// The details that a witness can tick.

pub table Sense | label: Str {
  color         | "Colour"
  light         | "In the sky"
  sound         | "Sound"
  other         | "On the ground"
}

// Cases are saved, so one can be added or reworded, but not removed or given a new meaning.
pub table Detail | sense: Sense | label: Str          | hint: Str {
  white          | :color       | "White"             | "Plain white or pale yellow"
  green          | :color       | "Green"             | "In the head or the tail"
  blue           | :color       | "Blue"              | "Blue or violet"
  orange         | :color       | "Orange or red"     | "Like a flame or an ember"
  fragments      | :light       | "Fragments"         | "It broke into separate pieces"
  flash          | :light       | "A flash"           | "It suddenly flared much brighter"
  sparks         | :light       | "Sparks"            | "It shed small sparks as it went"
  trail          | :light       | "A lasting trail"   | "A glow or smoke stayed behind"
  boom           | :sound       | "A boom"            | "One or more sharp bangs"
  rumble         | :sound       | "A rumble"          | "Like distant thunder"
  hiss           | :sound       | "A hiss or crackle" | "While it was still in view"
  shadows        | :other       | "Shadows"           | "It lit up the land around you"
  shaking        | :other       | "Shaking"           | "Windows or walls rattled"
  smell          | :other       | "A smell"           | "Such as sulphur or burning"
}
