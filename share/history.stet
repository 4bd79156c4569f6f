// Each member's accounts, gathered from the threads that a coordinator has answered.
import ./sighting { Sighting }
import ./standing { Reason }

// Who gave an account in one thread. It has none of their words or ticks.
pub data Roster { thread_id: Text, sighting: Sighting, authors: List<Author> }

pub data Author { id: Text, set_aside: Reason? }

// One account in a member's list.
pub data Line { key thread_id: Text, sighting: Sighting, set_aside: Reason? }

// Every member's list. Their numbers are counted from it, so the two can't disagree.
pub type Histories { by_id: Map<Text, List<Line>> = Map() }

// Each list keeps the order of the rosters.
pub fn Histories.new(rosters: [Roster]) -> Histories {
  var all = Histories {}
  for roster in rosters {
    for author in roster.authors {
      all.by_id.get_or_insert(author.id, []).push(
        Line { thread_id: roster.thread_id, sighting: roster.sighting, set_aside: author.set_aside }
      )
    }
  }

  all
}

pub fn Histories.of(self, id: Str) -> List<Line> { @by_id.get(id) else [] }

// How many accounts a member has, and how many of those are set aside.
pub fn Histories.numbers(self, id: Str) -> (Int, Int) {
  lines = @of(id)
  (lines.size, lines.count(line => line.set_aside is not none))
}
