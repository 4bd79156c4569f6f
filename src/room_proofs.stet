// Proofs about what a reader is sent: that its totals are right, and that it depends on no other
// thread.
part of room

// The page counts a detail by `findings.tally`. On the witnesses that a reader is sent, its
// first two counts are the saved first accounts with that tick, by whether they had heard about it.
// Its later count is the number of other witnesses who have added it. None is set aside.
pub proof fn totals_are_the_saved_ones(db: State, id: Str, witnesses: [Witness], detail: Detail) {
  require are_the_witnesses(db, id, witnesses)

  spec finding = findings.tally(witnesses, detail)
  claim finding.independent == count_witnesses(db, id, who => is_independent(db, id, who, detail))
  claim finding.heard == count_witnesses(db, id, who => had_heard_it(db, id, who, detail))
  claim finding.later == count_witnesses(db, id, who => has_only_added(db, id, who, detail))

  counts_agree(db, id, witnesses, who => is_independent(db, id, who, detail))
  counts_agree(db, id, witnesses, who => had_heard_it(db, id, who, detail))
  counts_agree(db, id, witnesses, who => has_only_added(db, id, who, detail))
  prove every witness in witnesses {
    (witness.is_counted() and witness.first.details.has(detail))
      == has_ticked(db, id, witness.id, detail)
  }

  prove every witness in witnesses {
    witness.additions.any(later => later.detail == detail) == db.has_added(id, witness.id, detail)
  }
}

// A detail is backed up just when two saved first accounts have it that aren't set aside, hadn't
// heard about it, and aren't in the same party.
pub proof fn backing_is_real(db: State, id: Str, witnesses: [Witness], detail: Detail) {
  require are_the_witnesses(db, id, witnesses)

  claim (findings.tally(witnesses, detail).verdict() is :backed_up) == any one: Text {
    any other: Text { back_each_other(db, id, one, other, detail) }
  }

  findings.talk_decides_nothing(witnesses, detail)
}

spec fn back_each_other(db: State, id: Str, one: Str, other: Str, detail: Detail) -> Bool {
  party = db.saved_standing(id, one).party
  one != other
    and is_independent(db, id, one, detail)
    and is_independent(db, id, other, detail)
    and (party is none or party != db.saved_standing(id, other).party)
}

spec fn has_ticked(db: State, thread_id: Str, user_id: Str, detail: Detail) -> Bool {
  db.is_counted(thread_id, user_id)
    and db.saved_account(thread_id, user_id) is some(first)
    and first.details.has(detail)
}

spec fn had_heard_it(db: State, thread_id: Str, user_id: Str, detail: Detail) -> Bool {
  has_ticked(db, thread_id, user_id, detail)
    and db.saved_account(thread_id, user_id)?.had_heard == :yes
}

spec fn is_independent(db: State, thread_id: Str, user_id: Str, detail: Detail) -> Bool {
  has_ticked(db, thread_id, user_id, detail) and not had_heard_it(db, thread_id, user_id, detail)
}

spec fn has_only_added(db: State, thread_id: Str, user_id: Str, detail: Detail) -> Bool {
  db.is_counted(thread_id, user_id)
    and db.has_added(thread_id, user_id, detail)
    and not has_ticked(db, thread_id, user_id, detail)
}

spec fn count_witnesses(db: State, thread_id: Str, is_counted: fn(Text) -> Bool) -> Int {
  db.saved_answers(thread_id).count(((id, answer)) => answer.account is not none and is_counted(id))
}

// Neither list has anyone twice, or anyone whom the other lacks, so neither is the longer.
proof fn counts_agree(
  db: State,
  thread_id: Str,
  witnesses: [Witness],
  is_counted: fn(Text) -> Bool,
) {
  require are_the_witnesses(db, thread_id, witnesses)
  claim witnesses.count(witness => is_counted(witness.id))
    == count_witnesses(db, thread_id, is_counted)

  spec shown = witnesses.filter(witness => is_counted(witness.id))
  spec saved = db.saved_answers(thread_id)
    .filter(((id, answer)) => answer.account is not none and is_counted(id))
  prove every witness in shown {
    any (id, _) in saved { id == witness.id }
  }

  prove every (id, _) in saved {
    any witness in shown { id == witness.id }
  }

  pigeonhole(shown, witness => witness.id, saved.map(((id, _)) => id))
  pigeonhole(saved, ((id, _)) => id, shown.map(witness => witness.id))
}

// A room is made from its own thread's rows and people's names, and from nothing else.
pub proof fn rooms_agree(one: State, other: State, pass: Pass) {
  require one.agrees_inside(other, pass.thread_id), identical(one.names, other.names)
  claim if room_for(one, pass) returns a and room_for(other, pass) returns b { identical(a, b) }

  state.lists_agree(one, other, pass.thread_id)
  prove every accounts: List<Account> {
    if witnesses_among(one, pass, accounts) returns a
        and witnesses_among(other, pass, accounts) returns b {
      identical(a, b)
    }
  } by {
    witnesses_agree(one, other, pass, accounts)
  }
}

// Two readers' witnesses differ only in hidden words, so what they pass on is the same.
pub proof fn readers_agree(db: State, one: Pass, other: Pass) {
  require one.thread_id == other.thread_id
  claim if witnesses_to_pass_on(db, one) returns a and witnesses_to_pass_on(db, other) returns b {
    identical(a, b)
  }

  prove every accounts: List<Account> {
    if witnesses_among(db, one, accounts) returns a
        and witnesses_among(db, other, accounts) returns b {
      identical(a.map(without_hidden_words), b.map(without_hidden_words))
    }
  } by {
    readers_agree_among(db, one, other, accounts)
  }
}

proof fn readers_agree_among(db: State, one: Pass, other: Pass, accounts: [Account]) {
  require one.thread_id == other.thread_id
  claim if witnesses_among(db, one, accounts) returns a
      and witnesses_among(db, other, accounts) returns b {
    identical(a.map(without_hidden_words), b.map(without_hidden_words))
  }
}

proof fn witnesses_agree(one: State, other: State, pass: Pass, accounts: [Account]) {
  require one.agrees_inside(other, pass.thread_id), identical(one.names, other.names)
  claim if witnesses_among(one, pass, accounts) returns a
      and witnesses_among(other, pass, accounts) returns b {
    identical(a, b)
  }

  state.lists_agree(one, other, pass.thread_id)
}
