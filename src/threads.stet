// The threads, one for each meteor.
import calls { Edit }
import server/backend { Now, Staff, User }
import ../share/sighting { NearThread, Sighting }
import ./local_time
import ./state { Pass, State, Thread }

// What any member may know of a thread.
pub data Heading { key id: Text, sighting: Sighting, seen_at: Moment, is_closed: Bool }

pub fn Heading.new(id: Str, thread: Thread) -> Heading {
  Heading { id, sighting: thread.sighting, seen_at: thread.seen_at, is_closed: thread.is_closed }
}

// `witness_count` leaves out the accounts that are set aside.
pub data Summary { is_witness: Bool, witness_count: Int, post_count: Int }

// `summary` is none if the reader hasn't answered the thread.
pub data Listed { heading: Heading, summary: Summary? }

// The latest meteor comes first.
export query list(user: User, db: State) -> List<Listed> {
  claim succeeds
  claim if succeeds {
    every listed in result {
      (listed.summary is not none) == db.has_answered(listed.heading.id, user.id)
    }
  }

  claim if succeeds {
    every listed in result {
      if listed.summary is some(shown) { is_summary_of(db, listed.heading.id, user.id, shown) }
    }
  }

  claim if succeeds {
    every id: Text {
      db.threads.has(id) == result.any(listed => listed.heading.id == id)
    }
  }

  claim if succeeds {
    every listed in result { is_as_saved(db, listed.heading) }
  }

  latest_first(db).map(heading => Listed {
    heading,
    summary: db.pass(user, heading.id).map(pass => summary(db, pass)),
  })
}

// The order of the list of meteors, and of each member's accounts.
pub fn latest_first(db: State) -> List<Heading> {
  claim result.all_distinct(heading => heading.id)
  claim every heading in result { is_as_saved(db, heading) }
  claim every id: Text {
    if db.threads.has(id) { result.any(heading => heading.id == id) }
  }

  headings = db.threads.all().to_list().map(((id, thread)) => Heading(id, thread))
  headings.sorted_by(heading => heading.seen_at).reversed()
}

spec fn is_as_saved(db: State, shown: Heading) -> Bool {
  db.threads.row(shown.id)
    == Thread { sighting: shown.sighting, seen_at: shown.seen_at, is_closed: shown.is_closed }
}

spec fn is_summary_of(db: State, id: Str, user_id: Str, shown: Summary) -> Bool {
  shown.is_witness == (db.saved_account(id, user_id) is not none)
    and shown.witness_count == db.saved_answers(id)
      .count(((who, answer)) => answer.account is not none and db.is_counted(id, who))
    and shown.post_count == db.saved_posts(id).count(((_, post)) => post.text is not none)
}

fn summary(db: State, pass: Pass) -> Summary {
  standings = pass.standings(db)
  Summary {
    is_witness: pass.own_answer(db).account is not none,
    witness_count: pass.answers(db).count(((who, answer)) => {
      answer.account is not none and standings.of(who).set_aside is none
    }),
    post_count: pass.posts(db).count(((_, post)) => post.text is not none),
  }
}

export query one(_: User, db: State, id: Text) -> Heading {
  claim succeeds == db.threads.has(id)
  claim if succeeds { result.id == id and is_as_saved(db, result) }

  Heading(id, db.thread(id))
}

// Whether the thread has this sighting, and the instant that it stands for.
spec fn has_sighting(db: State, id: Str, sighting: Sighting, now: Moment) -> Bool {
  db.threads.row(id)?.sighting == sighting
    and local_time.moment_of(sighting, now) returns seen_at
    and db.threads.row(id)?.seen_at == seen_at
}

// Threads are numbered in turn, because an id from `tx.new_id` has a counter in it, which could
// tell an outsider how much else had been saved.
fn next_id(db: State) -> Text {
  id: Text = "{db.threads.size() + 1}"
  if db.threads.has(id) { panic("threads are numbered in turn, and none is deleted") }
  id
}

// The threads that a coordinator has to be shown before they give one this sighting. `id` is none
// for a new thread.
export query near(
  _: Staff,
  db: State,
  now: Now,
  id: Text?,
  sighting: Sighting,
) -> List<NearThread> {
  claim if succeeds {
    local_time.moment_of(sighting, now) returns seen_at
      and db.are_the_newly_near(id else next_id(db), seen_at, result)
  }

  db.newly_near(id else next_id(db), local_time.moment_of(sighting, now))
}

// Returns the new thread's id. `different_from` has the threads from `near` that the coordinator
// has said are of other meteors.
export mutation open(
  _: Staff,
  edit db: State,
  now: Now,
  sighting: Sighting,
  different_from: List<NearThread> = [],
) -> Text {
  claim if succeeds {
    not (old db).threads.has(result) and db.threads.differs_only_at(old db.threads, result)
  }

  claim if succeeds {
    has_sighting(db, result, sighting, now) and db.is_open(result)
  }

  claim if succeeds {
    every other: Text {
      if db.are_near(result, other) { db.is_among(other, different_from) }
    }
  }

  id = next_id(db)
  db.save_thread(
    id,
    Thread { sighting, seen_at: local_time.moment_of(sighting, now) },
    different_from,
  )
  id
}

export mutation correct(
  _: Staff,
  edit db: State,
  now: Now,
  id: Text,
  change: Edit<Sighting>,
  different_from: List<NearThread> = [],
) -> Sighting {
  claim db.threads.differs_only_at(old db.threads, id)
  claim db.is_open(id) == (old db).is_open(id)
  claim if succeeds { has_sighting(db, id, result, now) }
  claim every other: Text {
    if db.are_near(id, other) and not (old db).are_near(id, other) {
      db.is_among(other, different_from)
    }
  }

  saved = db.thread(id)
  sighting = change.over(saved.sighting)
  db.save_thread(
    id,
    Thread { ..saved, sighting, seen_at: local_time.moment_of(sighting, now) },
    different_from,
  )
  sighting
}

export mutation set_closed(_: Staff, edit db: State, id: Text, is_closed: Bool) {
  claim db.threads.differs_only_at(old db.threads, id)
  claim succeeds == (old db).threads.has(id)
  claim if (old db).threads.row(id) is some(was) {
    db.threads.row(id) == Thread { ..was, is_closed }
  }

  db.save_thread(id, Thread { ..db.thread(id), is_closed }, [])
}
