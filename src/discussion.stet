// Posting in a thread, and taking a post down.
import server/backend { Tx, User }
import ./state { Post, State }

pub type PostText = state.PostText

export mutation post(user: User, edit db: State, edit tx: Tx, id: Text, text: PostText) {
  pass = db.pass_to_write(user, id)
  added = Post { author_id: user.id, is_by_coordinator: pass.is_coordinator, text, at: tx.now }
  pass.save_post(edit db, added)
}

// A post is never reworded and keeps its position, so this can't remove one that wasn't meant.
export mutation remove(user: User, edit db: State, id: Text, position: Int) {
  pass = db.required_pass(user, id)
  pass.remove_post(edit db, position)
}
