// What each rule in `State.rules` means. Each compares the State before a change with the one after
// it, and looks only at the rows that changed.
part of state

fn is_coordinator(tx: saved_state.Tx) -> Bool { tx.role >= Role.coordinator.rank() }

// What's in a row of this thread. Returns none if there's no row, or if it's another thread's. Only
// the rules may call this, since it needs no Pass, and a claim in main.stet sees to that.
fn opened<T>(thread_id: Str, row: Private<T>?) -> read T? {
  from row

  stored = try row
  stored.read(private_rows.read_as(thread_id))
}

// Whether someone has answered a thread that's still open.
fn State.may_write(self, thread_id: Str, user_id: Str) -> Bool {
  @answers.has((thread_id, user_id)) and @threads.get(thread_id)?.is_closed == false
}

fn names_are_managed(before: State, after: State, tx: saved_state.Tx) -> Bool {
  after.names.all_changes(before.names, (id, _, name) => {
    if id == tx.user_id { return true }

    // A name goes with an invitation that's withdrawn.
    person = tx.members.get(id) else return is_coordinator(tx) and name is none
    tx.role >= Role.admin.rank() or (is_coordinator(tx) and person.role < tx.role)
  })
}

fn threads_are_managed(before: State, after: State, tx: saved_state.Tx) -> Bool {
  after.threads.all_changes(before.threads, (_, _, row) => is_coordinator(tx) and row is not none)
}

fn answers_are_own(before: State, after: State, tx: saved_state.Tx) -> Bool {
  after.answers.all_changes(before.answers, ((thread_id, user_id), _, row) => {
    user_id == tx.user_id and after.threads.has(thread_id) and row?.owner == thread_id
  })
}

fn answers_take_turns(before: State, after: State) -> Bool {
  after.answers.all_changes(before.answers, ((thread_id, _), _, row) => {
    opened(thread_id, row)?.turn == before.answers.count_under(thread_id) + 1
  })
}

fn new_accounts_were_asked(before: State, after: State) -> Bool {
  after.answers.all_changes(before.answers, ((thread_id, _), _, row) => {
    answer = opened(thread_id, row) else return false
    answer.account?.had_heard != :not_asked
  })
}

fn additions_are_own(before: State, after: State, tx: saved_state.Tx) -> Bool {
  after.additions.all_changes(before.additions, ((thread_id, user_id, _), _, row) => {
    user_id == tx.user_id and before.may_write(thread_id, user_id) and row?.owner == thread_id
  })
}

fn additions_are_new(before: State, after: State) -> Bool {
  after.additions.all_changes(before.additions, ((thread_id, user_id, _), _, row) => {
    detail = opened(thread_id, row)?.detail else return false
    answer = before.answers.get((thread_id, user_id))
    first = opened(thread_id, answer)?.account else return false
    not first.details.has(detail)
  })
}

fn additions_are_unique(before: State, after: State) -> Bool {
  after.additions.all_changes(before.additions, ((thread_id, user_id, position), _, row) => {
    detail = opened(thread_id, row)?.detail else return false
    not after.has_added_elsewhere(thread_id, user_id, position, detail)
  })
}

// Whether the witness has this detail at any other position.
fn State.has_added_elsewhere(
  self,
  thread_id: Str,
  user_id: Str,
  position: Int,
  detail: Detail,
) -> Bool {
  claim if result {
    any other: Int {
      other != position and @saved_addition(thread_id, user_id, other)?.detail == detail
    }
  }

  theirs = @additions.all().under((thread_id, user_id)).to_list()
  prove every (key, row) in theirs { @saved_addition(thread_id, user_id, key.2) == unwrapped(row) }
  theirs.any(((key, row)) => key.2 != position and opened(thread_id, row)?.detail == detail)
}

fn new_posts_are_own(before: State, after: State, tx: saved_state.Tx) -> Bool {
  after.posts.all_changes(before.posts, ((thread_id, _), old_row, row) => {
    if old_row is not none { return true }
    opened(thread_id, row)?.author_id == tx.user_id and before.may_write(thread_id, tx.user_id)
  })
}

fn new_posts_have_room(before: State, after: State, tx: saved_state.Tx) -> Bool {
  after.posts.all_changes(before.posts, ((thread_id, _), old_row, _) => {
    if old_row is not none { return true }
    reader = private_rows.read_as(thread_id)
    after.posts.count_under(thread_id) <= max_posts_per_thread
      and (is_coordinator(tx) or before.count_posts_by(reader, tx.user_id) < max_posts_per_member)
  })
}

fn old_posts_are_only_removed(before: State, after: State, tx: saved_state.Tx) -> Bool {
  after.posts.all_changes(before.posts, ((thread_id, _), old_row, row) => {
    if old_row is none { return true }
    post = opened(thread_id, old_row) else return false
    row == Private(thread_id, Post { ..post, text: none })
      and (post.author_id == tx.user_id or is_coordinator(tx))
  })
}

fn hiding_is_managed(before: State, after: State, tx: saved_state.Tx) -> Bool {
  after.hidden.all_changes(before.hidden, ((thread_id, _), _, _) => {
    is_coordinator(tx) and before.answers.has((thread_id, tx.user_id))
  })
}

fn new_decisions_are_last(before: State, after: State) -> Bool {
  after.decisions.all_changes(before.decisions, ((thread_id, position), _, _) => {
    position >= before.next_decision_position(thread_id)
  })
}

fn decisions_are_managed(before: State, after: State, tx: saved_state.Tx) -> Bool {
  after.decisions.all_changes(before.decisions, ((thread_id, _), _, row) => {
    decision = opened(thread_id, row) else return false
    is_about_accounts = decision.act.witness_ids().all(id => {
      before.answers.get((thread_id, id)) is some(answer)
        and opened(answer.owner, answer)?.account is not none
    })

    is_coordinator(tx)
      and before.answers.has((thread_id, tx.user_id))
      and decision.coordinator_id == tx.user_id
      and decision.at == tx.now
      and is_about_accounts
  })
}
