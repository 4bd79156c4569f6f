// Who may see and do what. Only this module can reach a thread's tables, so queries and mutations
// get their rows from these functions, and don't test the user themselves.
part of state

// Every member may know everyone's name.
pub fn State.name_of(self, user_id: Str) -> Text { @names.get(user_id) else "" }

// Every member may know of every thread.
pub fn State.thread(self, id: Str) -> Thread {
  @threads.get(id) else fail calls.not_found("There's no thread at this address.")
}

// The right to read one thread. Only `pass` makes one, and it can't be saved.
pub check Pass {
  reader: Reader,
  pub readonly thread_id: Text,
  pub readonly user_id: Text,
  pub readonly is_coordinator: Bool,
}

// Returns none unless the user has answered the thread. No role gets round that.
pub fn State.pass(self, user: User, thread_id: Str) -> Pass? {
  claim (result is not none) == @has_answered(thread_id, user.id)
  claim if result is some(given) {
    given.reader.owner == thread_id
      and given.thread_id == thread_id
      and given.user_id == user.id
      and given.is_coordinator == coordinates(user)
  }

  // An ordinary member never gets a coordinator's powers.
  claim if user.role == Role.member.rank() { result?.is_coordinator != true }

  if not @answers.has((thread_id, user.id)) { return none }
  Pass {
    reader: private_rows.read_as(thread_id),
    thread_id,
    user_id: user.id,
    is_coordinator: user.role >= Role.coordinator.rank(),
  }
}

pub fn State.required_pass(self, user: User, thread_id: Str) -> Pass {
  _ = @thread(thread_id)
  @pass(user, thread_id)
    else fail calls.forbidden("First send your own account, or say that you saw nothing.")
}

// A pass for someone who wants to add to the thread.
pub fn State.pass_to_write(self, user: User, thread_id: Str) -> Pass {
  given = @required_pass(user, thread_id)
  if @thread(thread_id).is_closed {
    fail calls.forbidden("A coordinator has closed this discussion.")
  }

  given
}

pub fn State.pass_to_moderate(self, user: User, thread_id: Str) -> Pass {
  roles.check_at_least(user.role, :coordinator)
  @required_pass(user, thread_id)
}

pub fn Pass.own_answer(self, db: State) -> Answer {
  @open(db.answers.get((@thread_id, @user_id)) else panic("a pass is only for those who answered"))
}

fn Pass.has_witness(self, db: State, id: Str) -> Bool {
  db.answers.get((@thread_id, id)) is some(row) and @open(row).account is not none
}

// Those who saw nothing aren't listed, so they get the same refusal as those who never came.
pub fn Pass.check_witnesses(self, db: State, ids: [Text]) {
  if not ids.all(id => @has_witness(db, id)) { fail calls.not_found() }
}

// Everyone's answer, with their id.
pub fn Pass.answers(self, db: State) -> List<(Text, Answer)> {
  claim result == db.saved_answers(@thread_id)
  claim result.all_distinct(((id, _)) => id)
  claim every (id, answer) in result { db.saved_answer(@thread_id, id) == answer }
  claim every id: Text {
    if db.saved_answer(@thread_id, id) is some(answer) { result.has((id, answer)) }
  }

  rows = db.answers.all().under(@thread_id).to_list()
  proof is_filtered(rows, db.answers.entries(), key => key.0 == @thread_id)
  rows.map(((key, row)) => (key.1, @open(row)))
}

// The thread's accounts, in the order of their numbers.
pub fn Pass.accounts(self, db: State) -> List<Account> {
  claim result.all_distinct(account => account.witness_id)
  claim every i, account in result {
    account.number == i + 1
      and db.account_number(@thread_id, account.witness_id) == account.number
      and db.saved_account(@thread_id, account.witness_id) == account.first
      and db.saved_answer(@thread_id, account.witness_id)?.at == account.at
  }

  claim every id: Text {
    if db.saved_account(@thread_id, id) is not none { result.any(it => it.witness_id == id) }
  }

  numbered(@answers(db))
}

pub fn Pass.additions_of(self, db: State, witness_id: Str) -> List<Addition> {
  claim result == db.saved_additions(@thread_id, witness_id)

  rows = db.additions.all().under((@thread_id, witness_id)).to_list()
  proof is_filtered(
    rows,
    db.additions.entries(),
    key => key.0 == @thread_id and key.1 == witness_id,
  )
  rows.map(((_, row)) => @open(row))
}

// The thread's posts in order, each with its position.
pub fn Pass.posts(self, db: State) -> List<(Int, Post)> {
  claim result == db.saved_posts(@thread_id)

  rows = db.posts.all().under(@thread_id).to_list()
  proof is_filtered(rows, db.posts.entries(), key => key.0 == @thread_id)
  rows.map(((key, row)) => (key.1, @open(row)))
}

// The thread's record, oldest first.
pub fn Pass.decisions(self, db: State) -> List<Decision> {
  claim result == db.saved_decisions(@thread_id)

  rows = db.decisions.all().under(@thread_id).to_list()
  proof is_filtered(rows, db.decisions.entries(), key => key.0 == @thread_id)
  rows.map(((_, row)) => @open(row))
}

pub fn Pass.acts(self, db: State) -> List<Act> { @decisions(db).map(decision => decision.act) }

pub fn Pass.standings(self, db: State) -> Standings {
  claim every id: Text { result.of(id) == db.saved_standing(@thread_id, id) }

  Standings(@acts(db))
}

// This counts removed posts too.
fn State.count_posts_by(self, reader: Reader, user_id: Str) -> Int {
  claim result == @saved_posts(reader.owner).count(((_, post)) => post.author_id == user_id)

  rows = @posts.all().under(reader.owner).to_list()
  proof is_filtered(rows, @posts.entries(), key => key.0 == reader.owner)
  rows.count(((_, row)) => {
    post = row.read(reader) else panic("a row belongs to the thread that it's filed under")
    post.author_id == user_id
  })
}

pub fn Pass.is_hidden(self, db: State, witness_id: Str) -> Bool {
  db.hidden.has((@thread_id, witness_id))
}

pub fn Pass.may_read_words_of(self, db: State, witness_id: Str) -> Bool {
  not @is_hidden(db, witness_id) or @is_coordinator or witness_id == @user_id
}

pub fn Pass.may_remove(self, post: Post) -> Bool { @is_coordinator or post.author_id == @user_id }

fn Pass.open<T: Copy + Owned>(self, row: Private<T>) -> T {
  row.read(@reader) else panic("a row belongs to the thread that it's filed under")
}
