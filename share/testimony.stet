// What a witness tells the forum.
import ./details { Detail }
import ./sighting { Place }

pub type Story = Text
  where not it.is_blank() and it.char_count() <= 5_000, "Describe it in up to 5,000 characters."

// What a witness sends before they've read anything. `place` is where they were.
pub data FirstAccount { place: Place, story: Story, details: List<Detail> = [] }
