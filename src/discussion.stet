// Posting in a thread, and taking a post down.
import server/backend { Tx, User }
import server/private_rows { Private }
import ./access
import ./state { Post, State }

pub type PostText = state.PostText

export mutation post(user: User, edit db: State, edit tx: Tx, id: Text, text: PostText) {
  pass = access.pass_to_write(db, user, id)
  added = Post { author_id: user.id, is_by_coordinator: pass.is_coordinator, text, at: tx.now }
  db.posts.insert((id, db.posts.count_under(id)), Private(id, added))
}

// A post is never reworded and keeps its position, so this can't remove one that wasn't meant.
export mutation remove(user: User, edit db: State, id: Text, position: Int) {
  saved = access.post_to_remove(db, user, id, position)
  db.posts.put((id, position), Private(id, Post { ..saved, text: none }))
}
