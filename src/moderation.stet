// An account can't be changed or removed, so if one is abusive or gives away too much, a
// coordinator hides its words.
import calls
import server/backend { Now, User }
import ./state { State }

export mutation set_hidden(
  user: User,
  edit db: State,
  now: Now,
  id: Text,
  witness_id: Text,
  is_hidden: Bool,
) {
  // This comes first, or a coordinator outside the thread could find out who has answered.
  pass = db.pass_to_moderate(user, id)

  // Those who saw nothing aren't listed, so they get the same refusal as those who never came.
  if not pass.has_witness(db, witness_id) { fail calls.not_found() }
  if is_hidden { pass.hide(edit db, witness_id, now) } else { pass.show(edit db, witness_id) }
}
