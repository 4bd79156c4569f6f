// A coordinator's decisions about which accounts count. Each goes on the thread's record, even once
// it's closed, and none changes an answer.
import calls
import server/backend { Tx, User }
import ../share/standing { Act, Party, Reason, party_numbers, was_made }
import ./state { Decision, State, coordinates }

// One that's already aside keeps the reason that it has.
export mutation set_aside(
  user: User,
  edit db: State,
  edit tx: Tx,
  id: Text,
  witness_id: Text,
  reason: Reason,
) {
  claim db.differs_only_inside(old db, id)

  spec was = (old db).saved_standing(id, witness_id)
  claim succeeds == (may_decide(old db, user, id) and is_witness(old db, id, witness_id))
  claim if succeeds and was.set_aside is none {
    has_recorded(db, old db, user, tx, id, :set_aside(witness_id, reason))
  } else {
    identical(db, old db)
  }

  pass = db.pass_to_moderate(user, id)
  pass.check_witness(db, witness_id)
  if pass.standings(db).of(witness_id).set_aside is none {
    pass.save_decision(edit db, :set_aside(witness_id, reason), tx.now)
  }
}

export mutation restore(user: User, edit db: State, edit tx: Tx, id: Text, witness_id: Text) {
  claim db.differs_only_inside(old db, id)

  spec was = (old db).saved_standing(id, witness_id)
  claim succeeds == (may_decide(old db, user, id) and is_witness(old db, id, witness_id))
  claim if succeeds and was.set_aside is not none {
    has_recorded(db, old db, user, tx, id, :restore(witness_id))
  } else {
    identical(db, old db)
  }

  pass = db.pass_to_moderate(user, id)
  pass.check_witness(db, witness_id)
  if pass.standings(db).of(witness_id).set_aside is not none {
    pass.save_decision(edit db, :restore(witness_id), tx.now)
  }
}

export mutation make_party(
  user: User,
  edit db: State,
  edit tx: Tx,
  id: Text,
  witness_ids: List<Text>,
) {
  claim db.differs_only_inside(old db, id)

  spec are_free = every who in witness_ids {
    is_witness(old db, id, who) and (old db).saved_standing(id, who).party is none
  }

  spec are_several = witness_ids.size >= 2 and witness_ids.all_distinct(who => who)
  claim succeeds == (may_decide(old db, user, id) and are_free and are_several)
  claim if succeeds {
    any number: Int {
      is_next_number((old db).saved_acts(id), number)
        and has_recorded(db, old db, user, tx, id, :make_party(Party { number, witness_ids }))
    }
  } else {
    identical(db, old db)
  }

  pass = db.pass_to_moderate(user, id)
  standings = pass.standings(db)
  var chosen = Set<Text>()
  for witness_id in witness_ids {
    pass.check_witness(db, witness_id)
    if not chosen.add(witness_id) { fail calls.invalid("Choose each witness just once.") }
    if standings.of(witness_id).party is some(number) {
      fail calls.invalid("One of them is already in party {number}.")
    }
  }

  if witness_ids.size < 2 { fail calls.invalid("Choose two or more witnesses.") }
  party = Party { number: (party_numbers(pass.acts(db)).max() else 0) + 1, witness_ids }
  pass.save_decision(edit db, :make_party(party), tx.now)
}

// A party's members never change and its number is never reused, so this can't dissolve one that
// wasn't meant.
export mutation dissolve(user: User, edit db: State, edit tx: Tx, id: Text, number: Int) {
  claim db.differs_only_inside(old db, id)

  spec members = (old db).saved_answers(id)
    .filter(
      ((who, answer)) => answer.account is not none
        and (old db).saved_standing(id, who).party == number
    )
    .map(((who, _)) => who)
  claim succeeds == (may_decide(old db, user, id) and was_made((old db).saved_acts(id), number))
  claim if succeeds and members.size > 0 {
    db.saved_acts(id).last() is some(:dissolve(party))
      and party.number == number
      and party.witness_ids == members
      and has_recorded(db, old db, user, tx, id, :dissolve(party))
  } else {
    identical(db, old db)
  }

  pass = db.pass_to_moderate(user, id)
  if not party_numbers(pass.acts(db)).has(number) { fail calls.not_found() }
  standings = pass.standings(db)
  witness_ids = pass.answers(db)
    .filter(((who, answer)) => answer.account is not none and standings.of(who).party == number)
    .map(((who, _)) => who)
  if not witness_ids.is_empty() {
    pass.save_decision(edit db, :dissolve(Party { number, witness_ids }), tx.now)
  }
}

// The first party is number 1, and each of the others is one above the highest that there has been.
spec fn is_next_number(acts: [Act], number: Int) -> Bool {
  (every used: Int {
    if was_made(acts, used) { used < number }
  })
    and if acts.any(act => act is :make_party(_)) {
      was_made(acts, number - 1)
    } else {
      number == 1
    }
}

spec fn may_decide(db: State, user: User, id: Str) -> Bool {
  coordinates(user) and db.threads.has(id) and db.has_answered(id, user.id)
}

spec fn is_witness(db: State, id: Str, user_id: Str) -> Bool {
  db.saved_account(id, user_id) is not none
}

// Whether the record has gained just this entry.
spec fn has_recorded(db: State, was: State, user: User, tx: Tx, id: Str, act: Act) -> Bool {
  db.saved_decisions(id)
    == was.saved_decisions(id) + [Decision { act, coordinator_id: user.id, at: tx.now }]
}
