// A coordinator's decisions about which accounts count. Each goes on the thread's record, even once
// it's closed, and none changes an answer.
import server/backend { Tx, User }
import ../share/standing { Act, Reason, Standing }
import ./state { Decision, State, coordinates }

// One that's already aside keeps the reason that it has.
export mutation set_aside(
  user: User,
  edit db: State,
  edit tx: Tx,
  id: Text,
  witness_id: Text,
  reason: Reason,
) {
  claim db.differs_only_inside(old db, id)

  spec was = (old db).saved_standing(id, witness_id)
  claim succeeds == (may_decide(old db, user, id) and is_witness(old db, id, witness_id))
  claim if succeeds and was.set_aside is none {
    has_recorded(db, old db, user, tx, id, :set_aside(witness_id, reason))
  } else {
    identical(db, old db)
  }

  pass = db.pass_to_moderate(user, id)
  pass.check_witness(db, witness_id)
  if pass.standings(db).of(witness_id).set_aside is none {
    pass.save_decision(edit db, :set_aside(witness_id, reason), tx.now)
  }
}

export mutation restore(user: User, edit db: State, edit tx: Tx, id: Text, witness_id: Text) {
  claim db.differs_only_inside(old db, id)

  spec was = (old db).saved_standing(id, witness_id)
  claim succeeds == (may_decide(old db, user, id) and is_witness(old db, id, witness_id))
  claim if succeeds and was.set_aside is not none {
    has_recorded(db, old db, user, tx, id, :restore(witness_id))
  } else {
    identical(db, old db)
  }

  pass = db.pass_to_moderate(user, id)
  pass.check_witness(db, witness_id)
  if pass.standings(db).of(witness_id).set_aside is not none {
    pass.save_decision(edit db, :restore(witness_id), tx.now)
  }
}

spec fn may_decide(db: State, user: User, id: Str) -> Bool {
  coordinates(user) and db.threads.has(id) and db.has_answered(id, user.id)
}

spec fn is_witness(db: State, id: Str, user_id: Str) -> Bool {
  db.saved_account(id, user_id) is not none
}

// Whether the record has gained just this entry.
spec fn has_recorded(db: State, was: State, user: User, tx: Tx, id: Str, act: Act) -> Bool {
  db.saved_decisions(id)
    == was.saved_decisions(id) + [Decision { act, coordinator_id: user.id, at: tx.now }]
}
