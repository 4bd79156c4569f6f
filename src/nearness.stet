// Finds the threads that may be of the same meteor as another.
part of state

// Threads whose meteors are this close may be of the same one, wherever they were seen.
const near_span = 60m

// The threads that this one isn't near, but would be if its meteor were at `seen_at`. It needn't
// exist yet. The earliest meteor comes first.
pub fn State.newly_near(self, id: Str, seen_at: Moment) -> List<NearThread> {
  claim @are_the_newly_near(id, seen_at, result)

  was_at = @threads.get(id)?.seen_at
  rows = @threads.all().to_list().filter(((other, thread)) => {
    was_near = was_at is some(at) and thread.is_near(at)
    other != id and thread.is_near(seen_at) and not was_near
  })

  prove every other: Text {
    if @comes_near(id, seen_at, other) {
      any (listed, _) in rows { listed == other }
    }
  }

  rows
    .sorted_by(((_, thread)) => thread.seen_at)
    .map(((other, thread)) => NearThread { id: other, sighting: thread.sighting })
}

fn Thread.is_near(self, instant: Moment) -> Bool {
  max(@seen_at, instant) - min(@seen_at, instant) <= near_span
}
