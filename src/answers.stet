// The two ways into a thread, and the details that a witness adds afterward. None can be undone.
import calls { Seen }
import server/backend { Tx, User }
import ../share/details { Detail }
import ../share/sighting { Sighting }
import ../share/testimony { FirstAccount, Note }
import ./state { Addition, State }

export mutation send_account(
  edit db: State,
  edit tx: Tx,
  id: Text,
  shown: Seen<Sighting>,
  account: FirstAccount,
) {
  claim db.differs_only_inside(old db, id)

  spec may_answer = (old db).threads.row(id)?.sighting == shown.value
    and not (old db).has_answered(id, (old tx).user_id)
  claim succeeds == (may_answer and account.had_heard is :yes | :no)
  claim if succeeds {
    db.saved_answer(id, tx.user_id) is some(answer)
      and answer.at == tx.now
      and answer.account is some(saved)
      and is_as_sent(saved, account)
  }

  if account.had_heard is :not_asked {
    fail calls.invalid("Say whether you'd already heard about it.", field: "had_heard")
  }

  // A caller may list a detail many times, or out of order.
  details = Detail.all.filter(detail => account.details.has(detail))
  db.save_answer(tx, id, shown, FirstAccount { ..account, details })
}

// The same words, the same yes or no, and the same ticks, with no tick twice.
spec fn is_as_sent(saved: FirstAccount, sent: FirstAccount) -> Bool {
  saved.place == sent.place
    and saved.story == sent.story
    and saved.had_heard == sent.had_heard
    and saved.details.all_distinct(detail => detail)
    and every detail: Detail { saved.details.has(detail) == sent.details.has(detail) }
}

export mutation saw_nothing(edit db: State, edit tx: Tx, id: Text, shown: Seen<Sighting>) {
  claim db.differs_only_inside(old db, id)

  claim succeeds
    == (db.threads.row(id)?.sighting == shown.value and not (old db).has_answered(id, tx.user_id))
  claim if succeeds {
    db.saved_answer(id, tx.user_id) is some(answer)
      and answer.account is none
      and answer.at == tx.now
  }

  db.save_answer(tx, id, shown, none)
}

export mutation add_later(
  user: User,
  edit db: State,
  edit tx: Tx,
  id: Text,
  detail: Detail,
  note: Note,
) {
  claim db.differs_only_inside(old db, id)
  claim db.keeps_sources(old db)

  spec is_news = (old db).saved_account(id, user.id) is some(account)
    and not account.details.has(detail)
    and not (old db).has_added(id, user.id, detail)
  claim succeeds == (db.is_open(id) and is_news)
  claim if succeeds {
    any position: Int {
      db.saved_addition(id, user.id, position) == Addition { detail, note, at: tx.now }
        and every other: Int {
          other == position
            or db.saved_addition(id, user.id, other) == (old db).saved_addition(id, user.id, other)
        }
    }
  }

  pass = db.pass_to_write(user, id)
  first = pass.own_answer(db).account
    else fail calls.forbidden("You said that you saw nothing, so you can't add details.")
  earlier = pass.additions_of(db, user.id)
  if first.details.has(detail) or earlier.any(addition => addition.detail == detail) {
    fail calls.invalid("You've already reported that detail.")
  }

  pass.save_addition(edit db, Addition { detail, note, at: tx.now })
}
