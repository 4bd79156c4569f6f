// Keeps a name or a place that someone typed from changing how the words around it read.

// Makes it fit to stand among other words. This is text, and not a <bdi>, because labels and
// options need it too, and a stray control can break out of a <bdi>.
pub fn contained(typed: Str) -> Text {
  var kept = Text(""), has_right_to_left = false
  for char in typed.chars {
    match effect_of(char) {
      :sets_direction => {}
      :breaks_line => kept.push(' ')
      :runs_right_to_left => {
        kept.push_char(char)
        has_right_to_left = true
      }
      :harmless => kept.push_char(char)
    }
  }

  // Between these two, such letters keep their own direction, and don't draw a number in with them.
  if has_right_to_left { "\u{2068}{kept.trim()}\u{2069}" } else { kept.trim() }
}

type Effect = sets_direction | breaks_line | runs_right_to_left | harmless

// The right-to-left rows are a mark, and the blocks that Unicode keeps for such scripts.
table effect_of(char: Char) -> Effect {
  '\u{202a}'..='\u{202e}' or '\u{2066}'..='\u{2069}' => :sets_direction
  '\u{0}'..='\u{1f}' or '\u{85}' or '\u{2028}' or '\u{2029}' => :breaks_line
  '\u{200f}' or '\u{590}'..='\u{8ff}' => :runs_right_to_left
  '\u{fb1d}'..='\u{fdff}' or '\u{fe70}'..='\u{fefe}' => :runs_right_to_left
  '\u{10800}'..='\u{10fff}' or '\u{1e800}'..='\u{1efff}' => :runs_right_to_left
  else                                => :harmless
}

expect ["Zo\u{eb} O'Neil ", "A\u{2069}\u{202e}l\nB", "\u{639}\u{644}\u{64a}"].map(
  it => contained(it)
) == ["Zo\u{eb} O'Neil", "Al B", "\u{2068}\u{639}\u{644}\u{64a}\u{2069}"]
