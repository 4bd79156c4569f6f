// An account can't be changed or removed, so if one is abusive or gives away too much, a
// coordinator hides its words.
import calls
import server/backend { Now, User }
import ./state { State, coordinates }

export mutation set_hidden(
  user: User,
  edit db: State,
  now: Now,
  id: Text,
  witness_id: Text,
  is_hidden: Bool,
) {
  claim db.differs_only_inside(old db, id)
  claim db.keeps_sources(old db)

  spec may_moderate =
    coordinates(user) and (old db).threads.has(id) and (old db).has_answered(id, user.id)
  claim succeeds == (may_moderate and db.saved_account(id, witness_id) is not none)
  claim if succeeds { db.has_hidden(id, witness_id) == is_hidden }
  claim every other: Text {
    other == witness_id or db.has_hidden(id, other) == (old db).has_hidden(id, other)
  }

  // This comes first, or a coordinator outside the thread could find out who has answered.
  pass = db.pass_to_moderate(user, id)
  pass.check_witnesses(db, [witness_id])
  if is_hidden { pass.hide(edit db, witness_id, now) } else { pass.show(edit db, witness_id) }
}
