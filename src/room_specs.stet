// What a reader has to be sent, given the rows that are saved. The claims in room.stet use these.
part of room

spec fn is_room_for(db: State, pass: Pass, room: Room) -> Bool {
  room.thread_id == pass.thread_id
    and room.my_id == pass.user_id
    and are_the_witnesses(db, pass.thread_id, room.witnesses)
    and are_oldest_first(room.witnesses)
    and (every witness in room.witnesses { has_right_words(db, pass, witness) })
    and room.saw_nothing_count
      == db.saved_answers(pass.thread_id).count(((_, answer)) => answer.account is none)
    and are_the_posts(db, pass, room.posts)
}

// Each saved account of the thread is there exactly once, and nobody else is.
spec fn are_the_witnesses(db: State, thread_id: Str, witnesses: [Witness]) -> Bool {
  witnesses.all_distinct(witness => witness.id)
    and (every witness in witnesses { has_saved_ticks(db, thread_id, witness) })
    and every id: Text {
      if db.saved_account(thread_id, id) is not none { witnesses.any(witness => witness.id == id) }
    }
}

// Their own first ticks and later details, with their times. Hiding makes no difference to these.
spec fn has_saved_ticks(db: State, thread_id: Str, witness: Witness) -> Bool {
  db.saved_account(thread_id, witness.id)?.details == witness.first.details
    and db.saved_answer(thread_id, witness.id)?.at == witness.answered_at
    and db.saved_additions(thread_id, witness.id).map(added => (added.detail, added.at))
      == witness.additions.map(later => (later.detail, later.at))
}

// A hidden account's words go to its author and the coordinators, and to nobody else. Any other
// account's go to every reader.
spec fn has_right_words(db: State, pass: Pass, witness: Witness) -> Bool {
  is_hidden = db.has_hidden(pass.thread_id, witness.id)
  is_withheld = is_hidden and witness.id != pass.user_id and not pass.is_coordinator
  witness.is_hidden == is_hidden
    and witness.name == (db.names.row(witness.id) else "")
    and if is_withheld {
      has_no_words(witness)
    } else {
      has_saved_words(db, pass.thread_id, witness)
    }
}

spec fn has_saved_words(db: State, thread_id: Str, witness: Witness) -> Bool {
  db.saved_account(thread_id, witness.id) == witness.first
    and db.saved_additions(thread_id, witness.id).map(added => added.note)
      == witness.additions.map(later => later.note)
}

spec fn has_no_words(witness: Witness) -> Bool {
  witness.first.place == hidden_place
    and witness.first.story == hidden_story
    and every later in witness.additions { later.note == "" }
}

spec fn are_oldest_first(witnesses: [Witness]) -> Bool {
  every i in 1..witnesses.size { witnesses[i - 1].answered_at <= witnesses[i].answered_at }
}

spec fn are_the_posts(db: State, pass: Pass, shown: [Post]) -> Bool {
  shown.map(post => (post.position, post.author, post.is_by_coordinator, post.text, post.at))
    == db.saved_posts(pass.thread_id).map(
      ((position, post)) => (
        position,
        db.names.row(post.author_id) else "",
        post.is_by_coordinator,
        post.text,
        post.at,
      )
    )
}

// The page counts a detail by `findings.tally`. On the witnesses that a reader is sent, its
// independent count is the number of saved first accounts with that tick, and its later count is
// the number of other witnesses who have added it.
pub proof fn totals_are_the_saved_ones(db: State, id: Str, witnesses: [Witness], detail: Detail) {
  require are_the_witnesses(db, id, witnesses)

  spec finding = findings.tally(witnesses, detail)
  claim finding.first == count_witnesses(db, id, who => has_ticked(db, id, who, detail))
  claim finding.later == count_witnesses(db, id, who => has_only_added(db, id, who, detail))

  counts_agree(db, id, witnesses, who => has_ticked(db, id, who, detail))
  counts_agree(db, id, witnesses, who => has_only_added(db, id, who, detail))
  prove every witness in witnesses {
    witness.first.details.has(detail) == has_ticked(db, id, witness.id, detail)
  }

  prove every witness in witnesses {
    witness.additions.any(later => later.detail == detail) == db.has_added(id, witness.id, detail)
  }
}

spec fn has_ticked(db: State, thread_id: Str, user_id: Str, detail: Detail) -> Bool {
  db.saved_account(thread_id, user_id) is some(first) and first.details.has(detail)
}

spec fn has_only_added(db: State, thread_id: Str, user_id: Str, detail: Detail) -> Bool {
  db.has_added(thread_id, user_id, detail) and not has_ticked(db, thread_id, user_id, detail)
}

spec fn count_witnesses(db: State, thread_id: Str, is_counted: fn(Text) -> Bool) -> Int {
  db.saved_answers(thread_id).count(((id, answer)) => answer.account is not none and is_counted(id))
}

// Neither list has anyone twice, or anyone whom the other lacks, so neither is the longer.
proof fn counts_agree(
  db: State,
  thread_id: Str,
  witnesses: [Witness],
  is_counted: fn(Text) -> Bool,
) {
  require are_the_witnesses(db, thread_id, witnesses)
  claim witnesses.count(witness => is_counted(witness.id))
    == count_witnesses(db, thread_id, is_counted)

  spec shown = witnesses.filter(witness => is_counted(witness.id))
  spec saved = db.saved_answers(thread_id)
    .filter(((id, answer)) => answer.account is not none and is_counted(id))
  prove every witness in shown {
    any (id, _) in saved { id == witness.id }
  }

  prove every (id, _) in saved {
    any witness in shown { id == witness.id }
  }

  pigeonhole(shown, witness => witness.id, saved.map(((id, _)) => id))
  pigeonhole(saved, ((id, _)) => id, shown.map(witness => witness.id))
}
