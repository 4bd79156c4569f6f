// A coordinator's decisions about which accounts count. Each goes on the thread's record, even once
// it's closed, and none changes an answer.
import calls
import server/backend { Tx, User }
import ../share/standing { Act, Party, Reason, Standings, party_numbers, standing_after, was_made }
import ./state { Decision, Pass, State }

// One that's already aside keeps the reason that it has.
export mutation set_aside(
  user: User,
  edit db: State,
  edit tx: Tx,
  id: Text,
  witness_id: Text,
  reason: Reason,
) {
  claim db.differs_only_inside(old db, id)

  spec was = (old db).saved_standing(id, witness_id)
  claim succeeds == ((old db).may_moderate(user, id) and (old db).is_witness(id, witness_id))
  claim if succeeds and was.set_aside is none {
    has_recorded(db, old db, user, tx, id, :set_aside(witness_id, reason))
  } else {
    identical(db, old db)
  }

  pass = db.pass_to_moderate(user, id)
  pass.check_witnesses(db, [witness_id])
  if pass.standings(db).of(witness_id).set_aside is none {
    pass.save_decision(edit db, :set_aside(witness_id, reason), tx.now)
  }
}

export mutation restore(user: User, edit db: State, edit tx: Tx, id: Text, witness_id: Text) {
  claim db.differs_only_inside(old db, id)

  spec was = (old db).saved_standing(id, witness_id)
  claim succeeds == ((old db).may_moderate(user, id) and (old db).is_witness(id, witness_id))
  claim if succeeds and was.set_aside is not none {
    has_recorded(db, old db, user, tx, id, :restore(witness_id))
  } else {
    identical(db, old db)
  }

  pass = db.pass_to_moderate(user, id)
  pass.check_witnesses(db, [witness_id])
  if pass.standings(db).of(witness_id).set_aside is not none {
    pass.save_decision(edit db, :restore(witness_id), tx.now)
  }
}

export mutation make_party(
  user: User,
  edit db: State,
  edit tx: Tx,
  id: Text,
  witness_ids: List<Text>,
) {
  claim db.differs_only_inside(old db, id)

  spec are_free = every who in witness_ids {
    (old db).is_witness(id, who) and (old db).saved_standing(id, who).party is none
  }

  spec are_several = witness_ids.size >= 2 and witness_ids.all_distinct(who => who)
  claim succeeds == ((old db).may_moderate(user, id) and are_free and are_several)
  claim if succeeds {
    db.saved_acts(id).last() is some(:make_party(party))
      and is_next_number((old db).saved_acts(id), party.number)
      and party.witness_ids == witness_ids
      and has_recorded(db, old db, user, tx, id, :make_party(party))
  } else {
    identical(db, old db)
  }

  pass = db.pass_to_moderate(user, id)
  pass.check_witnesses(db, witness_ids)
  pass.save_decision(edit db, :make_party(next_party(pass.acts(db), witness_ids)), tx.now)
}

fn next_party(acts: [Act], witness_ids: [Text]) -> Party {
  spec are_free = every who in witness_ids { standing_after(acts, who).party is none }
  claim succeeds == (are_free and witness_ids.size >= 2 and witness_ids.all_distinct(who => who))
  claim if succeeds {
    result.witness_ids == witness_ids and is_next_number(acts, result.number)
  }

  standings = Standings(acts)
  var chosen = Set<Text>()
  for at, witness_id in witness_ids {
    invariant every who: Text { chosen.has(who) == witness_ids[..at].has(who) }

    if not chosen.add(witness_id) { fail calls.invalid("Choose each witness just once.") }
    if standings.of(witness_id).party is some(number) {
      fail calls.invalid("One of them is already in party {number}.")
    }
  }

  if witness_ids.size < 2 { fail calls.invalid("Choose two or more witnesses.") }
  Party { number: (party_numbers(acts).max() else 0) + 1, witness_ids }
}

// A party's members never change and its number is never reused, so this can't dissolve one that
// wasn't meant.
export mutation dissolve(user: User, edit db: State, edit tx: Tx, id: Text, number: Int) {
  claim db.differs_only_inside(old db, id)

  spec has_members = any who: Text { is_in_party(old db, id, who, number) }
  claim succeeds == ((old db).may_moderate(user, id) and was_made((old db).saved_acts(id), number))
  claim if succeeds and has_members {
    db.saved_acts(id).last() is some(:dissolve(party))
      and party.number == number
      and (every who: Text {
        party.witness_ids.has(who) == is_in_party(old db, id, who, number)
      })
      and has_recorded(db, old db, user, tx, id, :dissolve(party))
  } else {
    identical(db, old db)
  }

  pass = db.pass_to_moderate(user, id)
  if not party_numbers(pass.acts(db)).has(number) { fail calls.not_found() }
  witness_ids = members(db, pass, number)
  if not witness_ids.is_empty() {
    prove is_in_party(db, id, witness_ids[0], number)
    act = Act.dissolve(Party { number, witness_ids })
    pass.save_decision(edit db, act, tx.now)
    prove db.saved_acts(id).last() == act
  }
}

fn members(db: State, pass: Pass, number: Int) -> List<Text> {
  claim every who: Text {
    result.has(who) == is_in_party(db, pass.thread_id, who, number)
  }

  claim every who in result { db.is_witness(pass.thread_id, who) }

  standings = pass.standings(db)
  pass.answers(db)
    .filter(((who, answer)) => answer.account is not none and standings.of(who).party == number)
    .map(((who, _)) => who)
}

spec fn is_in_party(db: State, id: Str, user_id: Str, number: Int) -> Bool {
  db.is_witness(id, user_id) and db.saved_standing(id, user_id).party == number
}

// The first party is number 1, and each of the others is one above the highest that there has been.
spec fn is_next_number(acts: [Act], number: Int) -> Bool {
  (every used: Int {
    if was_made(acts, used) { used < number }
  })
    and if acts.any(act => act is :make_party(_)) {
      was_made(acts, number - 1)
    } else {
      number == 1
    }
}

// Whether the record has gained just this entry.
spec fn has_recorded(db: State, was: State, user: User, tx: Tx, id: Str, act: Act) -> Bool {
  db.saved_decisions(id)
    == was.saved_decisions(id) + [Decision { act, coordinator_id: user.id, at: tx.now }]
}
