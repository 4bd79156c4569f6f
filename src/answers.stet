// The two ways into a thread. Neither can be undone.
import calls { Seen }
import server/backend { Tx }
import server/private_rows { Private }
import ../share/details { Detail }
import ../share/sighting { Sighting }
import ../share/testimony { FirstAccount }
import ./access
import ./state { Answer, State }

export mutation send_account(edit db: State, edit tx: Tx, id: Text, account: FirstAccount) {
  // A caller may list a detail many times, or out of order.
  details = Detail.all.filter(detail => account.details.has(detail))
  save(edit db, tx, id, FirstAccount { ..account, details })
}

// Someone who missed the meteor as it was first described may have seen it as it's been corrected.
export mutation saw_nothing(edit db: State, edit tx: Tx, id: Text, shown: Seen<Sighting>) {
  shown.check_unchanged(access.thread(db, id).sighting)
  save(edit db, tx, id, none)
}

fn save(edit db: State, tx: Tx, id: Str, account: FirstAccount?) {
  // The rules would all hold if every answer were refused, so this says when one is taken.
  claim succeeds == (db.threads.has(id) and not (old db).answers.has((id, tx.user_id)))
  claim if succeeds { db.answers.has((id, tx.user_id)) }

  _ = access.thread(db, id)
  if db.answers.has((id, tx.user_id)) {
    fail calls.invalid("You've already answered this thread, and that can't be changed.")
  }

  db.answers.insert((id, tx.user_id), Private(id, Answer { account, at: tx.now }))
}
