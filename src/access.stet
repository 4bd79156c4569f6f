// Who may see and do what. Queries and mutations get their rows from these functions, and don't
// test the user themselves.
import calls
import server/backend { User }
import server/private_rows { Reader }
import ./roles { Role }
import ./state { Addition, Answer, Post, State, Thread }

// Every member may know of every thread.
pub fn thread(db: State, id: Str) -> Thread {
  db.threads.get(id) else fail calls.not_found("There's no thread at this address.")
}

// The right to read one thread. Only `pass` makes one, and it can't be saved.
pub check Pass {
  reader: Reader,
  pub readonly thread_id: Text,
  pub readonly user_id: Text,
  pub readonly is_coordinator: Bool,
}

// Returns none unless the user has answered the thread. No role gets round that.
pub fn pass(db: State, user: User, thread_id: Str) -> Pass? {
  claim (result is not none) == db.answers.has((thread_id, user.id))
  claim if result is some(given) { given.reader.owner == thread_id and given.user_id == user.id }

  if not db.answers.has((thread_id, user.id)) { return none }
  Pass {
    reader: private_rows.read_as(thread_id),
    thread_id,
    user_id: user.id,
    is_coordinator: user.role >= Role.coordinator.rank(),
  }
}

pub fn required_pass(db: State, user: User, thread_id: Str) -> Pass {
  _ = thread(db, thread_id)
  pass(db, user, thread_id)
    else fail calls.forbidden("First send your own account, or say that you saw nothing.")
}

// A pass for someone who wants to add to the thread.
pub fn pass_to_write(db: State, user: User, thread_id: Str) -> Pass {
  given = required_pass(db, user, thread_id)
  if thread(db, thread_id).is_closed {
    fail calls.forbidden("A coordinator has closed this discussion.")
  }

  given
}

pub fn pass_to_moderate(db: State, user: User, thread_id: Str) -> Pass {
  roles.check_at_least(user.role, :coordinator)
  required_pass(db, user, thread_id)
}

pub fn Pass.own_answer(self, db: State) -> Answer {
  @open(db.answers.get((@thread_id, @user_id)) else panic("a pass is only for those who answered"))
}

pub fn Pass.has_witness(self, db: State, id: Str) -> Bool {
  db.answers.get((@thread_id, id)) is some(row) and @open(row).account is not none
}

// Everyone's answer, with their id.
pub fn Pass.answers(self, db: State) -> List<(Text, Answer)> {
  db.answers.all().under(@thread_id).map(row => (row.key().1, @open(row.value())))
}

pub fn Pass.additions_of(self, db: State, witness_id: Str) -> List<Addition> {
  db.additions.all().under((@thread_id, witness_id)).map(row => @open(row.value()))
}

// The thread's posts in order, each with its position.
pub fn Pass.posts(self, db: State) -> List<(Int, Post)> {
  db.posts.all().under(@thread_id).map(row => (row.key().1, @open(row.value())))
}

pub fn Pass.is_hidden(self, db: State, witness_id: Str) -> Bool {
  db.hidden.has((@thread_id, witness_id))
}

pub fn Pass.may_read_words_of(self, db: State, witness_id: Str) -> Bool {
  not @is_hidden(db, witness_id) or @is_coordinator or witness_id == @user_id
}

pub fn Pass.may_remove(self, post: Post) -> Bool { @is_coordinator or post.author_id == @user_id }

pub fn post_to_remove(db: State, user: User, thread_id: Str, position: Int) -> Post {
  given = required_pass(db, user, thread_id)
  post = given.open(db.posts.get((thread_id, position)) else fail calls.not_found())
  if not given.may_remove(post) {
    fail calls.forbidden("Only its author or a coordinator can remove a post.")
  }

  post
}

fn Pass.open<T: Copy + Owned>(self, row: private_rows.Private<T>) -> T {
  row.read(@reader) else panic("a row belongs to the thread that it's filed under")
}
