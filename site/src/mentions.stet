// Finds the details that a post seems to talk about. It only matches words, so "it wasn't green"
// mentions green. No total depends on it.
import ../../share/details { Detail }

table words_for(detail: Detail) -> Str {
  :white     => "white whitish yellow yellowish"
  :green     => "green greenish greeny emerald"
  :blue      => "blue bluish bluey violet purple"
  :orange    => "orange red reddish amber"
  :fragments => "fragment fragments fragmented fragmenting pieces split broke"
  :flash     => "flash flashed flashes flare flared"
  :sparks    => "spark sparks sparking sparkler"
  :trail     => "trail smoke afterglow"
  :boom      => "boom booms bang bangs thud thump"
  :rumble    => "rumble rumbled rumbling thunder"
  :hiss      => "hiss hissed hissing crackle crackled crackling sizzle fizz"
  :whoosh    => "whoosh whooshed whooshing swoosh"
  :shadows   => "shadow shadows daylight"
  :shaking   => "shake shaking shook rattle rattled rattling"
  :smell     => "smell smelled smelt sulphur sulfur"
  :animals   => "barked barking startled spooked"
}

pub fn in_text(text: Str) -> List<Detail> {
  letters = text.lower_ascii().bytes.map(byte => if byte is 'a'..='z' { byte } else { ' ' })
  words = Set.of(letters.utf8_lossy().words().list().map(word => Text(word)))
  Detail.all.filter(detail => words_for(detail).words().list().any(word => words.has(word)))
}

expect in_text("A BOOM, then… blue-green “sparks”!") == [:green, :blue, :sparks, :boom]
expect in_text("I was scared, near Greenough, by a boomerang.").is_empty()
expect in_text("").is_empty()
