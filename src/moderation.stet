// An account can't be changed or removed, so if one is abusive or gives away too much, a
// coordinator hides its words.
import calls
import server/backend { Now, User }
import ./state { State }

export mutation set_hidden(
  user: User,
  edit db: State,
  now: Now,
  id: Text,
  witness_id: Text,
  is_hidden: Bool,
) {
  claim db.differs_only_inside(old db, id)
  claim db.keeps_sources(old db)

  claim succeeds == ((old db).may_moderate(user, id) and db.is_witness(id, witness_id))
  claim if succeeds { db.has_hidden(id, witness_id) == is_hidden }
  claim every other: Text {
    other == witness_id or db.has_hidden(id, other) == (old db).has_hidden(id, other)
  }

  // This comes first, or a coordinator outside the thread could find out who has answered.
  pass = db.pass_to_moderate(user, id)
  pass.check_witnesses(db, [witness_id])
  if is_hidden { pass.hide(edit db, witness_id, now) } else { pass.show(edit db, witness_id) }
}
