// What a reader has to be sent, given the rows that are saved. The claims in room.stet use these.
part of room

spec fn is_room_for(db: State, pass: Pass, room: Room) -> Bool {
  room.thread_id == pass.thread_id
    and room.my_id == pass.user_id
    and are_the_witnesses(db, pass.thread_id, room.witnesses)
    and are_numbered(db, pass.thread_id, room.witnesses)
    and (every witness in room.witnesses { has_right_words(db, pass, witness) })
    and room.saw_nothing_count
      == db.saved_answers(pass.thread_id).count(((_, answer)) => answer.account is none)
    and are_the_posts(db, pass, room.posts)
    and have_their_authors_numbers(db, pass.thread_id, room.posts)
    and are_the_decisions(db, pass.thread_id, room.decisions)
}

// Each saved account of the thread is there exactly once, and nobody else is.
spec fn are_the_witnesses(db: State, thread_id: Str, witnesses: [Witness]) -> Bool {
  witnesses.all_distinct(witness => witness.id)
    and (every witness in witnesses { has_saved_ticks(db, thread_id, witness) })
    and every id: Text {
      if db.saved_account(thread_id, id) is not none { witnesses.any(witness => witness.id == id) }
    }
}

// Their own first ticks and later details, with their times, whether they had heard about it, and
// their standing. Hiding makes no difference to these.
spec fn has_saved_ticks(db: State, thread_id: Str, witness: Witness) -> Bool {
  db.saved_account(thread_id, witness.id)?.details == witness.first.details
    and db.saved_account(thread_id, witness.id)?.had_heard == witness.first.had_heard
    and db.saved_standing(thread_id, witness.id) == witness.standing
    and db.saved_answer(thread_id, witness.id)?.at == witness.answered_at
    and db.saved_additions(thread_id, witness.id).map(added => (added.detail, added.at))
      == witness.additions.map(later => (later.detail, later.at))
}

// A hidden account's words go to its author and the coordinators, and to nobody else. Any other
// account's go to every reader.
spec fn has_right_words(db: State, pass: Pass, witness: Witness) -> Bool {
  is_hidden = db.has_hidden(pass.thread_id, witness.id)
  is_withheld = is_hidden and witness.id != pass.user_id and not pass.is_coordinator
  witness.is_hidden == is_hidden
    and witness.name == (db.names.row(witness.id) else "")
    and if is_withheld {
      has_no_words(witness)
    } else {
      has_saved_words(db, pass.thread_id, witness)
    }
}

// What leaves the forum has every account, and none of a hidden one's words, whoever takes it out.
pub spec fn are_fit_to_pass_on(db: State, thread_id: Str, witnesses: [Witness]) -> Bool {
  are_the_witnesses(db, thread_id, witnesses) and every witness in witnesses {
    if db.has_hidden(thread_id, witness.id) {
      has_no_words(witness)
    } else {
      has_saved_words(db, thread_id, witness)
    }
  }
}

spec fn has_saved_words(db: State, thread_id: Str, witness: Witness) -> Bool {
  db.saved_account(thread_id, witness.id) == witness.first
    and db.saved_additions(thread_id, witness.id).map(added => added.note)
      == witness.additions.map(later => later.note)
}

spec fn has_no_words(witness: Witness) -> Bool {
  witness.first.place == hidden_place
    and witness.first.story == hidden_story
    and every later in witness.additions { later.note == "" }
}

// They go 1, 2, 3, in the order that they were saved, so no two have the same number.
spec fn are_numbered(db: State, thread_id: Str, witnesses: [Witness]) -> Bool {
  every i, witness in witnesses {
    witness.number == i + 1 and db.account_number(thread_id, witness.id) == witness.number
  }
}

spec fn are_the_posts(db: State, pass: Pass, shown: [Post]) -> Bool {
  shown.map(post => (post.position, post.author, post.is_by_coordinator, post.text, post.at))
    == db.saved_posts(pass.thread_id).map(
      ((position, post)) => (
        position,
        db.names.row(post.author_id) else "",
        post.is_by_coordinator,
        post.text,
        post.at,
      )
    )
}

spec fn have_their_authors_numbers(db: State, thread_id: Str, shown: [Post]) -> Bool {
  shown.map(post => post.account_number)
    == db.saved_posts(thread_id).map(((_, post)) => db.account_number(thread_id, post.author_id))
}

spec fn are_the_decisions(db: State, thread_id: Str, shown: [Decision]) -> Bool {
  shown.map(it => (it.act, it.coordinator, it.at)) == db.saved_decisions(thread_id)
    .map(it => (it.act, db.names.row(it.coordinator_id) else "", it.at))
}
