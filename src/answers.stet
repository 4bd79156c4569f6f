// The two ways into a thread, and the details that a witness adds afterward. None can be undone.
import calls { Seen }
import server/backend { Tx, User }
import server/private_rows { Private }
import ../share/details { Detail }
import ../share/sighting { Sighting }
import ../share/testimony { FirstAccount, Note }
import ./access
import ./state { Addition, Answer, State }

export mutation send_account(edit db: State, edit tx: Tx, id: Text, account: FirstAccount) {
  // A caller may list a detail many times, or out of order.
  details = Detail.all.filter(detail => account.details.has(detail))
  save(edit db, tx, id, FirstAccount { ..account, details })
}

// Someone who missed the meteor as it was first described may have seen it as it's been corrected.
export mutation saw_nothing(edit db: State, edit tx: Tx, id: Text, shown: Seen<Sighting>) {
  shown.check_unchanged(access.thread(db, id).sighting)
  save(edit db, tx, id, none)
}

fn save(edit db: State, tx: Tx, id: Str, account: FirstAccount?) {
  // The rules would all hold if every answer were refused, so this says when one is taken.
  claim succeeds == (db.threads.has(id) and not (old db).answers.has((id, tx.user_id)))
  claim if succeeds { db.answers.has((id, tx.user_id)) }

  _ = access.thread(db, id)
  if db.answers.has((id, tx.user_id)) {
    fail calls.invalid("You've already answered this thread, and that can't be changed.")
  }

  db.answers.insert((id, tx.user_id), Private(id, Answer { account, at: tx.now }))
}

export mutation add_later(
  user: User,
  edit db: State,
  edit tx: Tx,
  id: Text,
  detail: Detail,
  note: Note,
) {
  pass = access.pass_to_write(db, user, id)
  first = pass.own_answer(db).account
    else fail calls.forbidden("You said that you saw nothing, so you can't add details.")
  earlier = pass.additions_of(db, user.id)
  if first.details.has(detail) or earlier.any(addition => addition.detail == detail) {
    fail calls.invalid("You've already reported that detail.")
  }

  db.additions.insert((id, user.id, earlier.size), Private(id, Addition {
    detail,
    note,
    at: tx.now,
  }))
}
