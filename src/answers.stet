// The two ways into a thread, and the details that a witness adds afterward. None can be undone.
import calls { Seen }
import server/backend { Tx, User }
import ../share/details { Detail }
import ../share/sighting { Sighting }
import ../share/testimony { FirstAccount, Note }
import ./state { Addition, State }

export mutation send_account(edit db: State, edit tx: Tx, id: Text, account: FirstAccount) {
  // A caller may list a detail many times, or out of order.
  details = Detail.all.filter(detail => account.details.has(detail))
  db.save_answer(tx, id, FirstAccount { ..account, details })
}

// Someone who missed the meteor as it was first described may have seen it as it's been corrected.
export mutation saw_nothing(edit db: State, edit tx: Tx, id: Text, shown: Seen<Sighting>) {
  shown.check_unchanged(db.thread(id).sighting)
  db.save_answer(tx, id, none)
}

export mutation add_later(
  user: User,
  edit db: State,
  edit tx: Tx,
  id: Text,
  detail: Detail,
  note: Note,
) {
  pass = db.pass_to_write(user, id)
  first = pass.own_answer(db).account
    else fail calls.forbidden("You said that you saw nothing, so you can't add details.")
  earlier = pass.additions_of(db, user.id)
  if first.details.has(detail) or earlier.any(addition => addition.detail == detail) {
    fail calls.invalid("You've already reported that detail.")
  }

  pass.save_addition(edit db, Addition { detail, note, at: tx.now })
}
