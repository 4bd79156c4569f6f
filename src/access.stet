// Who may see and do what. Queries and mutations get their rows from these functions, and don't
// test the user themselves.
import calls
import ./state { State, Thread }

// Every member may know of every thread.
pub fn thread(db: State, id: Str) -> Thread {
  db.threads.get(id) else fail calls.not_found("There's no thread at this address.")
}
