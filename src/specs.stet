// What's saved in a thread, in the words that claims use. These need no Pass, since no running code
// can call a spec function.
part of state

pub spec fn State.has_answered(self, thread_id: Str, user_id: Str) -> Bool {
  @answers.row((thread_id, user_id)) is not none
}

pub spec fn State.saved_answer(self, thread_id: Str, user_id: Str) -> Answer? {
  @answers.row((thread_id, user_id)).map(row => unwrapped(row))
}

// Returns none if they saw nothing, or haven't answered.
pub spec fn State.saved_account(self, thread_id: Str, user_id: Str) -> FirstAccount? {
  @saved_answer(thread_id, user_id)?.account
}

pub spec fn State.is_witness(self, thread_id: Str, user_id: Str) -> Bool {
  @saved_account(thread_id, user_id) is not none
}

pub spec fn State.saved_addition(self, thread_id: Str, user_id: Str, position: Int) -> Addition? {
  @additions.row((thread_id, user_id, position)).map(row => unwrapped(row))
}

pub spec fn State.has_added(self, thread_id: Str, user_id: Str, detail: Detail) -> Bool {
  @saved_additions(thread_id, user_id).any(addition => addition.detail == detail)
}

pub spec fn State.saved_post(self, thread_id: Str, position: Int) -> Post? {
  @posts.row((thread_id, position)).map(row => unwrapped(row))
}

pub spec fn State.count_answers(self, thread_id: Str) -> Int {
  @answers.count_in(:under(thread_id))
}

pub spec fn State.count_posts(self, thread_id: Str) -> Int { @posts.count_in(:under(thread_id)) }

pub spec fn State.has_hidden(self, thread_id: Str, witness_id: Str) -> Bool {
  @hidden.row((thread_id, witness_id)) is not none
}

pub spec fn State.is_open(self, thread_id: Str) -> Bool {
  @threads.row(thread_id)?.is_closed == false
}

// Whether a thread's meteor was within 60 minutes of this instant, either way.
pub spec fn State.is_near(self, id: Str, instant: Moment) -> Bool {
  @threads.row(id) is some(thread) and -60m <= thread.seen_at - instant <= 60m
}

pub spec fn State.are_near(self, id: Str, other: Str) -> Bool {
  id != other and @threads.row(id) is some(thread) and @is_near(other, thread.seen_at)
}

// Whether a thread is in the list, with the place and time that it has now.
pub spec fn State.is_among(self, id: Str, shown: [NearThread]) -> Bool {
  any it in shown { it.id == id and @threads.row(id)?.sighting == it.sighting }
}

// Whether putting a thread's meteor at this instant would bring it near another.
spec fn State.comes_near(self, id: Str, instant: Moment, other: Str) -> Bool {
  id != other and @is_near(other, instant) and not @are_near(id, other)
}

pub spec fn State.are_the_newly_near(self, id: Str, instant: Moment, shown: [NearThread]) -> Bool {
  (every it in shown {
    @comes_near(id, instant, it.id) and @threads.row(it.id)?.sighting == it.sighting
  }) and @lists_all_newly_near(id, instant, shown)
}

pub spec fn State.lists_all_newly_near(
  self,
  id: Str,
  instant: Moment,
  shown: [NearThread],
) -> Bool {
  every other: Text {
    if @comes_near(id, instant, other) { @is_among(other, shown) }
  }
}

// An admin is a coordinator too.
pub spec fn coordinates(user: User) -> Bool { user.role >= Role.coordinator.rank() }

// Whether they may hide an account's words in this thread, or make a decision in it.
pub spec fn State.may_moderate(self, user: User, thread_id: Str) -> Bool {
  coordinates(user) and @threads.has(thread_id) and @has_answered(thread_id, user.id)
}

spec fn unwrapped<T: Copy + Owned>(row: Private<T>) -> T {
  row.read(private_rows.read_as(row.owner)) else never
}

// Everyone's answer to a thread, with their id.
pub spec fn State.saved_answers(self, thread_id: Str) -> [(Text, Answer)] {
  claim result.all_distinct(((id, _)) => id)
  claim every (id, answer) in result { @saved_answer(thread_id, id) == answer }
  claim every id: Text {
    if @has_answered(thread_id, id) {
      any (listed, _) in result { listed == id }
    }
  }

  @answers.entries()
    .filter(((key, _)) => key.0 == thread_id)
    .map(((key, row)) => (key.1, unwrapped(row)))
}

pub spec fn State.saved_additions(self, thread_id: Str, user_id: Str) -> [Addition] {
  @additions.entries()
    .filter(((key, _)) => key.0 == thread_id and key.1 == user_id)
    .map(((_, row)) => unwrapped(row))
}

pub spec fn State.saved_posts(self, thread_id: Str) -> [(Int, Post)] {
  @posts.entries()
    .filter(((key, _)) => key.0 == thread_id)
    .map(((key, row)) => (key.1, unwrapped(row)))
}

pub spec fn State.saved_decisions(self, thread_id: Str) -> [Decision] {
  @decisions.entries().filter(((key, _)) => key.0 == thread_id).map(((_, row)) => unwrapped(row))
}

pub spec fn State.saved_acts(self, thread_id: Str) -> [Act] {
  @saved_decisions(thread_id).map(decision => decision.act)
}

pub spec fn State.saved_standing(self, thread_id: Str, user_id: Str) -> Standing {
  standing_after(@saved_acts(thread_id), user_id)
}

pub spec fn State.is_counted(self, thread_id: Str, user_id: Str) -> Bool {
  @saved_standing(thread_id, user_id).set_aside is none
}

// Whether two states differ only inside threads that the user hasn't answered in either.
pub spec fn State.looks_like(self, other: State, user_id: Str) -> Bool {
  identical(@names, other.names) and identical(@threads, other.threads) and every id: Text {
    if @has_answered(id, user_id) or other.has_answered(id, user_id) { @agrees_inside(other, id) }
  }
}

// Whether a change left everything outside one thread alone, including that thread's heading.
pub spec fn State.differs_only_inside(self, was: State, thread_id: Str) -> Bool {
  identical(@names, was.names)
    and identical(@threads, was.threads)
    and every id: Text { id == thread_id or @agrees_inside(was, id) }
}

// Whether a change left alone all that a detail's sources come from.
pub spec fn State.keeps_sources(self, was: State) -> Bool {
  identical(@answers, was.answers) and identical(@decisions, was.decisions)
}

pub spec fn State.agrees_inside(self, other: State, id: Str) -> Bool {
  (every who: Text {
    identical(@answers.row((id, who)), other.answers.row((id, who)))
  })
    and (every who: Text {
      identical(@hidden.row((id, who)), other.hidden.row((id, who)))
    })
    and (every at: Int { identical(@posts.row((id, at)), other.posts.row((id, at))) })
    and (every at: Int {
      identical(@decisions.row((id, at)), other.decisions.row((id, at)))
    })
    and every who: Text {
      every at: Int {
        identical(@additions.row((id, who, at)), other.additions.row((id, who, at)))
      }
    }
}
