// Posting in a thread, and taking a post down.
import server/backend { Tx, User }
import ./state { Post, State, coordinates }

pub type PostText = state.PostText

export mutation post(user: User, edit db: State, edit tx: Tx, id: Text, text: PostText) {
  claim db.differs_only_inside(old db, id)
  claim db.keeps_sources(old db)

  spec used = (old db).saved_posts(id).count(((_, saved)) => saved.author_id == user.id)
  spec has_room = (old db).count_posts(id) < 5_000 and (used < 200 or coordinates(user))
  claim succeeds == (db.is_open(id) and db.has_answered(id, user.id) and has_room)

  // Readers see its position, so that mustn't count another thread's posts.
  spec position = (old db).count_posts(id)
  claim if succeeds {
    db.saved_post(id, position)
      == Post { author_id: user.id, is_by_coordinator: coordinates(user), text, at: tx.now }
  }

  claim every other: Int {
    other == position or db.saved_post(id, other) == (old db).saved_post(id, other)
  }

  pass = db.pass_to_write(user, id)
  added = Post { author_id: user.id, is_by_coordinator: pass.is_coordinator, text, at: tx.now }
  pass.save_post(edit db, added)
}

// A post is never reworded and keeps its position, so this can't remove one that wasn't meant.
export mutation remove(user: User, edit db: State, id: Text, position: Int) {
  claim db.differs_only_inside(old db, id)

  // It makes no difference whether the thread is closed.
  spec is_theirs_to_remove = (old db).saved_post(id, position) is some(saved)
    and (saved.author_id == user.id or coordinates(user))
  claim succeeds == (db.threads.has(id) and db.has_answered(id, user.id) and is_theirs_to_remove)
  claim if succeeds {
    db.saved_post(id, position) is some(left) and left.text is none
  }

  claim every other: Int {
    other == position or db.saved_post(id, other) == (old db).saved_post(id, other)
  }

  pass = db.required_pass(user, id)
  pass.remove_post(edit db, position)
}
