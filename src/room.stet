// The inside of a thread, which is only for those who have answered it.
import server/backend { User }
import ../share/testimony { LaterDetail, Witness }
import ./access { Pass }
import ./account
import ./state { State }

// `text` is none if the post has been removed.
pub data Post {
  key position: Int,
  author: Text,
  is_by_coordinator: Bool,
  text: Text?,
  at: Moment,
  may_remove: Bool,
}

// Both lists are oldest first. `my_id` is the reader's.
pub data Room {
  thread_id: Text,
  my_id: Text,
  witnesses: List<Witness>,
  saw_nothing_count: Int,
  posts: List<Post>,
}

// Returns none if the user hasn't answered the thread.
export query contents(user: User, db: State, id: Text) -> Room? {
  claim if succeeds { (result is not none) == db.answers.has((id, user.id)) }

  room_for(db, try access.pass(db, user, id))
}

pub fn room_for(db: State, pass: Pass) -> Room {
  answers = pass.answers(db).sorted_by(((_, answer)) => answer.at)
  witnesses = answers.filter_map(((id, answer)) => Witness {
    id,
    name: account.name_of(db, id),
    first: try answer.account,
    answered_at: answer.at,
    additions: pass.additions_of(db, id)
      .map(added => LaterDetail { detail: added.detail, note: added.note, at: added.at }),
  })

  Room {
    thread_id: pass.thread_id,
    my_id: pass.user_id,
    saw_nothing_count: answers.size - witnesses.size,
    witnesses,
    posts: posts(db, pass),
  }
}

fn posts(db: State, pass: Pass) -> List<Post> {
  pass.posts(db).map(((position, post)) => Post {
    position,
    author: account.name_of(db, post.author_id),
    is_by_coordinator: post.is_by_coordinator,
    text: post.text,
    at: post.at,
    may_remove: post.text is not none and pass.may_remove(post),
  })
}
