// Who gave an account in each thread, from which the People screen lists each member's.
import server/backend { User }
import ../share/history { Author, Roster, lines_of }
import ./roles
import ./state { Pass, State, coordinates }
import ./threads { Heading }

// A thread that the coordinator hasn't answered is left out, since even a count would tell them who
// has. The rest are in the order of the list of meteors.
export query list(user: User, db: State) -> List<Roster> {
  claim succeeds == coordinates(user)
  claim if succeeds { are_the_rosters(db, user.id, result) }

  roles.check_at_least(user.role, :coordinator)
  threads.latest_first(db).filter_map(heading => roster_for(db, user, heading))
}

fn roster_for(db: State, user: User, heading: Heading) -> Roster? {
  claim (result is not none) == db.has_answered(heading.id, user.id)
  claim if result is some(roster) {
    roster.thread_id == heading.id
      and roster.sighting == heading.sighting
      and are_the_authors(db, heading.id, roster.authors)
  }

  pass = try db.pass(user, heading.id)
  Roster { thread_id: heading.id, sighting: heading.sighting, authors: authors(db, pass) }
}

fn authors(db: State, pass: Pass) -> List<Author> {
  claim are_the_authors(db, pass.thread_id, result)

  standings = pass.standings(db)
  pass.accounts(db).map(it => Author {
    id: it.witness_id,
    number: it.number,
    set_aside: standings.of(it.witness_id).set_aside,
  })
}

// Each thread that the reader has answered is there exactly once, and no other is.
spec fn are_the_rosters(db: State, reader_id: Str, shown: [Roster]) -> Bool {
  shown.all_distinct(roster => roster.thread_id)
    and (every roster in shown {
      db.has_answered(roster.thread_id, reader_id)
        and db.threads.row(roster.thread_id)?.sighting == roster.sighting
        and are_the_authors(db, roster.thread_id, roster.authors)
    })
    and every id: Text {
      if db.threads.has(id) and db.has_answered(id, reader_id) {
        shown.any(roster => roster.thread_id == id)
      }
    }
}

// Each saved account of the thread is there exactly once, and nobody who saw nothing is.
spec fn are_the_authors(db: State, thread_id: Str, shown: [Author]) -> Bool {
  shown.all_distinct(author => author.id)
    and (every author in shown {
      db.saved_account(thread_id, author.id) is not none
        and db.account_number(thread_id, author.id) == author.number
        and author.set_aside == db.saved_standing(thread_id, author.id).set_aside
    })
    and every id: Text {
      if db.saved_account(thread_id, id) is not none { shown.any(author => author.id == id) }
    }
}

// The page makes a member's list by `Histories`, which gives these lines.
pub proof fn lists_are_the_saved_ones(db: State, reader_id: Str, shown: [Roster], member_id: Str) {
  require are_the_rosters(db, reader_id, shown)

  spec lines = lines_of(shown, member_id)

  // Nobody is shown with an account that they didn't give, or a number or a reason that the thread
  // doesn't have.
  claim every line in lines {
    db.has_answered(line.thread_id, reader_id)
      and db.saved_account(line.thread_id, member_id) is not none
      and line.sighting == db.threads.row(line.thread_id)?.sighting
      and db.account_number(line.thread_id, member_id) == line.number
      and line.set_aside == db.saved_standing(line.thread_id, member_id).set_aside
  }

  // No account that the reader could find in its thread is missed, or counted twice.
  claim every id: Text {
    may_read = db.threads.has(id) and db.has_answered(id, reader_id)
    if may_read and db.saved_account(id, member_id) is not none {
      lines.any(line => line.thread_id == id)
    }
  }

  claim lines.all_distinct(line => line.thread_id)

  history.lines_match(shown, member_id)
}

// A roster is made from its own thread's rows, and only if the reader has answered that thread.
pub proof fn rosters_agree(one: State, other: State, user: User) {
  require one.looks_like(other, user.id)
  claim if list(user, one) returns a and list(user, other) returns b { identical(a, b) }

  if list(user, one) returns a and list(user, other) returns b {
    spec headings = threads.latest_first(one)
    prove identical(headings, threads.latest_first(other))
    prove every heading in headings {
      identical(roster_for(one, user, heading), roster_for(other, user, heading))
    } by {
      if one.has_answered(heading.id, user.id) { state.lists_agree(one, other, heading.id) }
    }

    prove identical(a, headings.filter_map(heading => roster_for(one, user, heading)))
    prove identical(b, headings.filter_map(heading => roster_for(other, user, heading)))
  }
}
