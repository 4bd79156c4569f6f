// Who may see and do what. Queries and mutations get their rows from these functions, and don't
// test the user themselves.
import calls
import server/backend { User }
import server/private_rows { Reader }
import ./state { Addition, Answer, State, Thread }

// Every member may know of every thread.
pub fn thread(db: State, id: Str) -> Thread {
  db.threads.get(id) else fail calls.not_found("There's no thread at this address.")
}

// The right to read one thread. Only `pass` makes one, and it can't be saved.
pub check Pass { reader: Reader, pub readonly thread_id: Text, pub readonly user_id: Text }

// Returns none unless the user has answered the thread. No role gets round that.
pub fn pass(db: State, user: User, thread_id: Str) -> Pass? {
  claim (result is not none) == db.answers.has((thread_id, user.id))
  claim if result is some(given) { given.reader.owner == thread_id and given.user_id == user.id }

  if not db.answers.has((thread_id, user.id)) { return none }
  Pass { reader: private_rows.read_as(thread_id), thread_id, user_id: user.id }
}

// A pass for someone who wants to add to the thread.
pub fn pass_to_write(db: State, user: User, thread_id: Str) -> Pass {
  is_closed = thread(db, thread_id).is_closed
  given = pass(db, user, thread_id)
    else fail calls.forbidden("First send your own account, or say that you saw nothing.")
  if is_closed {
    fail calls.forbidden("A coordinator has closed this discussion.")
  }

  given
}

pub fn Pass.own_answer(self, db: State) -> Answer {
  @open(db.answers.get((@thread_id, @user_id)) else panic("a pass is only for those who answered"))
}

// Everyone's answer, with their id.
pub fn Pass.answers(self, db: State) -> List<(Text, Answer)> {
  db.answers.all().under(@thread_id).map(row => (row.key().1, @open(row.value())))
}

pub fn Pass.additions_of(self, db: State, witness_id: Str) -> List<Addition> {
  db.additions.all().under((@thread_id, witness_id)).map(row => @open(row.value()))
}

fn Pass.open<T: Copy + Owned>(self, row: private_rows.Private<T>) -> T {
  row.read(@reader) else panic("a row belongs to the thread that it's filed under")
}
