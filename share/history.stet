// Each member's accounts, gathered from the threads that a coordinator has answered.
import ./sighting { Sighting }
import ./standing { Reason }

// Who gave an account in one thread. It has none of their words or ticks.
pub data Roster { thread_id: Text, sighting: Sighting, authors: List<Author> }

// `number` is the account's, in that thread.
pub data Author { id: Text, number: Int, set_aside: Reason? }

// One account in a member's list.
pub data Line { key thread_id: Text, sighting: Sighting, number: Int, set_aside: Reason? }

// A member's accounts, in the order of the rosters.
pub spec fn lines_of(rosters: [Roster], id: Str) -> [Line] {
  rosters.flat_map(roster => lines_among(roster, roster.authors, id))
}

spec fn lines_among(roster: Roster, authors: [Author], id: Str) -> [Line] {
  authors.filter(author => author.id == id).map(it => Line {
    thread_id: roster.thread_id,
    sighting: roster.sighting,
    number: it.number,
    set_aside: it.set_aside,
  })
}

// Every member's list. Their counts are taken from it, so the two can't disagree.
pub type Histories { by_id: Map<Text, List<Line>> = Map() }

pub fn Histories.new(rosters: [Roster]) -> Histories {
  claim every id: Text { result.of(id) == lines_of(rosters, id) }

  var all = Histories {}
  for done, roster in rosters {
    invariant every id: Text { all.of(id) == lines_of(rosters[..done], id) }

    for at, author in roster.authors {
      invariant every id: Text {
        all.of(id) == lines_of(rosters[..done], id) + lines_among(roster, roster.authors[..at], id)
      }

      all.by_id.get_or_insert(author.id, []).push(Line {
        thread_id: roster.thread_id,
        sighting: roster.sighting,
        number: author.number,
        set_aside: author.set_aside,
      })
    }
  }

  all
}

pub fn Histories.of(self, id: Str) -> List<Line> { @by_id.get(id) else [] }

// How many accounts a member has, and how many of those are set aside.
pub data Counts { accounts: Int, set_aside: Int }

pub fn Histories.counts(self, id: Str) -> Counts {
  claim result.accounts == @of(id).size
  claim result.set_aside == result.accounts - @of(id).count(line => line.set_aside is none)

  lines = @of(id)
  Counts { accounts: lines.size, set_aside: lines.count(line => line.set_aside is not none) }
}

// A member has one line for each roster that they're on, and no other.
pub proof fn lines_match(rosters: [Roster], id: Str) {
  require rosters.all_distinct(roster => roster.thread_id)
  require every roster in rosters { roster.authors.all_distinct(author => author.id) }

  spec lines = lines_of(rosters, id)
  claim lines.all_distinct(line => line.thread_id)
  claim every line in lines {
    any roster in rosters {
      roster.thread_id == line.thread_id
        and roster.sighting == line.sighting
        and any author in roster.authors {
          author.id == id and author.number == line.number and author.set_aside == line.set_aside
        }
    }
  }

  claim every roster in rosters {
    if roster.authors.any(author => author.id == id) {
      lines.any(line => line.thread_id == roster.thread_id)
    }
  }

  if rosters.last() is some(last) {
    lines_match(rosters[..rosters.size - 1], id)
    prove lines == lines_of(rosters[..rosters.size - 1], id) + lines_among(last, last.authors, id)
    prove lines_among(last, last.authors, id).size <= 1
  }
}
