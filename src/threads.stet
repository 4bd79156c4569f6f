// The threads, one for each meteor.
import server/backend { User }
import ../share/sighting { Sighting }
import ./state { State }

// What any member may know of a thread.
pub data Heading { key id: Text, sighting: Sighting, seen_at: Moment, is_closed: Bool }

fn Heading.new(id: Str, thread: state.Thread) -> Heading {
  Heading { id, sighting: thread.sighting, seen_at: thread.seen_at, is_closed: thread.is_closed }
}

// The latest meteor comes first.
export query list(_: User, db: State) -> List<Heading> {
  headings = db.threads.all().map(row => Heading(row.key(), row.value()))
  headings.sorted_by(heading => heading.seen_at).reversed()
}
