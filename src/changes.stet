// The only ways to write to a thread's tables. All but the first two take a Pass.
part of state

// `different_from` has the threads that a coordinator was shown, and said were of other meteors.
pub fn State.save_thread(edit self, id: Str, thread: Thread, different_from: [NearThread]) {
  claim @threads.differs_only_at(old @threads, id)
  claim succeeds == (old self).lists_all_newly_near(id, thread.seen_at, different_from)
  claim if succeeds { @threads.row(id) == thread } else { identical(@threads, old @threads) }

  // No thread comes to be near another unless that one was confirmed, as it now stands.
  claim every other: Text {
    if @are_near(id, other) and not (old self).are_near(id, other) {
      @is_among(other, different_from)
    }
  }

  if not @newly_near(id, thread.seen_at).all(near => different_from.has(near)) {
    fail calls.invalid("Another thread's meteor was within an hour of this one.")
      .with_code(near_code)
  }

  @threads.put(id, thread)
}

// `shown` is the place and time that they're answering about, since a correction may have made it
// another meteor to them. `account` is none for someone who saw nothing.
pub fn State.save_answer(
  edit self,
  tx: saved_state.Tx,
  id: Str,
  shown: calls.Seen<Sighting>,
  account: FirstAccount?,
) {
  // No answer is taken for a place or time that its sender wasn't shown. The rules would all hold
  // if every answer were refused, so this also says when one is taken.
  claim succeeds
    == (@threads.row(id)?.sighting == shown.value and not (old self).has_answered(id, tx.user_id))
  claim if succeeds {
    @saved_answer(id, tx.user_id)
      == Answer { account, at: tx.now, turn: (old self).count_answers(id) + 1 }
  }

  // It doesn't use up their answer to any other thread.
  claim @answers.differs_only_at(old @answers, (id, tx.user_id))

  shown.check_unchanged(@thread(id).sighting)
  if @answers.has((id, tx.user_id)) {
    fail calls.invalid("You've already answered this thread, and that can't be changed.")
  }

  turn = @answers.count_under(id) + 1
  @answers.insert((id, tx.user_id), Private(id, Answer { account, at: tx.now, turn }))
}

pub fn Pass.save_addition(self, edit db: State, addition: Addition) {
  position = db.additions.count_under((@thread_id, @user_id))
  db.additions.insert((@thread_id, @user_id, position), Private(@thread_id, addition))
}

pub fn Pass.save_post(self, edit db: State, post: Post) {
  position = db.posts.count_under(@thread_id)
  if position >= max_posts_per_thread { fail calls.forbidden("This discussion is full.") }
  if not @is_coordinator and db.count_posts_by(@reader, @user_id) >= max_posts_per_member {
    fail calls.forbidden("You've used all {max_posts_per_member} of your posts here.")
  }

  db.posts.insert((@thread_id, position), Private(@thread_id, post))
}

pub fn Pass.remove_post(self, edit db: State, position: Int) {
  post = @open(db.posts.get((@thread_id, position)) else fail calls.not_found())
  if not @may_remove(post) {
    fail calls.forbidden("Only its author or a coordinator can remove a post.")
  }

  db.posts.put((@thread_id, position), Private(@thread_id, Post { ..post, text: none }))
}

pub fn Pass.hide(self, edit db: State, witness_id: Str, now: Moment) {
  db.hidden.put((@thread_id, witness_id), now)
}

pub fn Pass.show(self, edit db: State, witness_id: Str) {
  db.hidden.remove((@thread_id, witness_id))
}

pub fn Pass.save_decision(self, edit db: State, act: Act, now: Moment) {
  claim db.saved_decisions(@thread_id)
    == (old db).saved_decisions(@thread_id) + [Decision { act, coordinator_id: @user_id, at: now }]

  key = (@thread_id, db.next_decision_position(@thread_id))
  row = Private(@thread_id, Decision { act, coordinator_id: @user_id, at: now })
  spec expected = db.decisions.entries().filter(((it, _)) => it.0 == @thread_id) + [(key, row)]
  db.decisions.insert(key, row)
  proof is_filtered(expected, db.decisions.entries(), it => it.0 == @thread_id)
}

fn State.next_decision_position(self, thread_id: Str) -> Int {
  claim every position: Int {
    if @decisions.row((thread_id, position)) is not none { position < result }
  }

  positions = @decisions.all().under(thread_id).keys().map(key => key.1)
  (positions.max() else -1) + 1
}
