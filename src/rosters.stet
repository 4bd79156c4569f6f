// Who gave an account in each thread, from which the People screen lists each member's.
import server/backend { User }
import ../share/history { Author, Roster }
import ./roles
import ./state { Pass, State }
import ./threads

// A thread that the coordinator hasn't answered is left out, since even a count would tell them who
// has. The rest are in the order of the list of meteors.
export query list(user: User, db: State) -> List<Roster> {
  roles.check_at_least(user.role, :coordinator)
  threads.latest_first(db).filter_map(heading => {
    pass = try db.pass(user, heading.id)
    Roster { thread_id: heading.id, sighting: heading.sighting, authors: authors(db, pass) }
  })
}

fn authors(db: State, pass: Pass) -> List<Author> {
  standings = pass.standings(db)
  pass.answers(db)
    .filter(((_, answer)) => answer.account is not none)
    .map(((id, _)) => Author { id, set_aside: standings.of(id).set_aside })
}
