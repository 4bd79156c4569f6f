// The details that a witness can tick.

pub table Sense | label: Str {
  color         | "Colour"
  light         | "In the sky"
  sound         | "Sound"
  other         | "On the ground"
}

// Cases are saved, so one can be added or reworded, but not removed or given a new meaning.
pub table Detail | sense: Sense | label: Str          | hint: Str {
  white          | :color       | "White"             | "Or pale yellow"
  green          | :color       | "Green"             | "Any shade of it"
  blue           | :color       | "Blue"              | "Or violet"
  orange         | :color       | "Orange or red"     | "Like an ember"
  fragments      | :light       | "Fragments"         | "It broke into pieces"
  flash          | :light       | "A flash"           | "It suddenly flared up"
  sparks         | :light       | "Sparks"            | "It shed them as it went"
  trail          | :light       | "A lasting trail"   | "A glow or smoke stayed"
  boom           | :sound       | "A boom"            | "One or more bangs"
  rumble         | :sound       | "A rumble"          | "Like distant thunder"
  hiss           | :sound       | "A hiss or crackle" | "While it was in view"
  whoosh         | :sound       | "A whoosh"          | "Like rushing air"
  shadows        | :other       | "Shadows"           | "It lit up the land"
  shaking        | :other       | "Shaking"           | "Windows rattled"
  smell          | :other       | "A smell"           | "Sulphur or burning"
  animals        | :other       | "Startled animals"  | "Dogs, birds or stock"
}
