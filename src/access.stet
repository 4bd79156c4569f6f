// Who may see and do what. Queries and mutations get their rows from these functions, and don't
// test the user themselves.
import calls
import server/backend { User }
import server/private_rows { Reader }
import ./state { Answer, State, Thread }

// Every member may know of every thread.
pub fn thread(db: State, id: Str) -> Thread {
  db.threads.get(id) else fail calls.not_found("There's no thread at this address.")
}

// The right to read one thread. Only `pass` makes one, and it can't be saved.
pub check Pass { reader: Reader, pub readonly thread_id: Text, pub readonly user_id: Text }

// Returns none unless the user has answered the thread. No role gets round that.
pub fn pass(db: State, user: User, thread_id: Str) -> Pass? {
  claim (result is not none) == db.answers.has((thread_id, user.id))
  claim if result is some(given) { given.reader.owner == thread_id and given.user_id == user.id }

  if not db.answers.has((thread_id, user.id)) { return none }
  Pass { reader: private_rows.read_as(thread_id), thread_id, user_id: user.id }
}

// Everyone's answer, with their id.
pub fn Pass.answers(self, db: State) -> List<(Text, Answer)> {
  db.answers.all().under(@thread_id).map(row => (row.key().1, @open(row.value())))
}

fn Pass.open<T: Copy + Owned>(self, row: private_rows.Private<T>) -> T {
  row.read(@reader) else panic("a row belongs to the thread that it's filed under")
}
