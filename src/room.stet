// The inside of a thread, which is only for those who have answered it.
part room_proofs
part room_specs

import server/backend { User }
import ../share/details { Detail }
import ../share/findings
import ../share/standing { Act, Standings }
import ../share/testimony { FirstAccount, LaterDetail, Witness }
import ./state { Account, Pass, State }

// `text` is none if the post has been removed, and `account_number` if its author saw nothing.
pub data Post {
  key position: Int,
  author: Text,
  account_number: Int?,
  is_by_coordinator: Bool,
  text: Text?,
  at: Moment,
  may_remove: Bool,
}

pub data Decision { act: Act, coordinator: Text, at: Moment }

// The lists are in the order that they were saved, and `witnesses` includes those who are set
// aside. `my_id` is the reader's.
pub data Room {
  thread_id: Text,
  my_id: Text,
  witnesses: List<Witness>,
  saw_nothing_count: Int,
  posts: List<Post>,
  decisions: List<Decision>,
}

// Returns none if the user hasn't answered the thread.
export query contents(user: User, db: State, id: Text) -> Room? {
  claim succeeds
  claim if succeeds { (result is not none) == db.has_answered(id, user.id) }
  claim if succeeds and result is some(room) {
    db.pass(user, id) is some(pass) and is_room_for(db, pass, room)
  }

  room_for(db, try db.pass(user, id))
}

pub fn room_for(db: State, pass: Pass) -> Room {
  claim is_room_for(db, pass, result)

  accounts = pass.accounts(db)
  Room {
    thread_id: pass.thread_id,
    my_id: pass.user_id,
    saw_nothing_count: pass.answers(db).count(((_, answer)) => answer.account is none),
    witnesses: witnesses_among(db, pass, accounts),
    posts: posts(db, pass, accounts),
    decisions: decisions(db, pass),
  }
}

// The witnesses with no hidden words, even those that this reader may see on the page.
pub fn witnesses_to_pass_on(db: State, pass: Pass) -> List<Witness> {
  claim are_fit_to_pass_on(db, pass.thread_id, result)

  room_for(db, pass).witnesses.map(without_hidden_words)
}

fn without_hidden_words(witness: Witness) -> Witness {
  if witness.is_hidden { without_words(witness) } else { witness }
}

fn witnesses_among(db: State, pass: Pass, accounts: [Account]) -> List<Witness> {
  standings = pass.standings(db)
  accounts.map(account => as_witness(db, pass, standings, account))
}

fn as_witness(db: State, pass: Pass, standings: Standings, account: Account) -> Witness {
  // What's shown as a first account has just the ticks that were saved, even if it's hidden.
  claim result.first.details == account.first.details
  claim result.id == account.witness_id
    and result.number == account.number
    and result.answered_at == account.at
  claim if db.saved_account(pass.thread_id, result.id) == account.first
      and db.saved_answer(pass.thread_id, result.id)?.at == account.at
      and db.saved_standing(pass.thread_id, result.id) == standings.of(result.id) {
    has_saved_ticks(db, pass.thread_id, result) and has_right_words(db, pass, result)
  }

  id = account.witness_id
  whole = Witness {
    id,
    name: db.name_of(id),
    number: account.number,
    first: account.first,
    answered_at: account.at,
    additions: pass.additions_of(db, id)
      .map(added => LaterDetail { detail: added.detail, note: added.note, at: added.at }),
    is_hidden: pass.is_hidden(db, id),
    standing: standings.of(id),
  }

  if pass.may_read_words_of(db, id) { whole } else { without_words(whole) }
}

const hidden_place = "Hidden"
const hidden_story = "A coordinator has hidden these words."

fn without_words(whole: Witness) -> Witness {
  Witness {
    ..whole,
    first: FirstAccount { ..whole.first, place: hidden_place, story: hidden_story },
    additions: whole.additions.map(later => LaterDetail { ..later, note: "" }),
  }
}

fn posts(db: State, pass: Pass, accounts: [Account]) -> List<Post> {
  numbers = Map.of(accounts, it => (it.witness_id, it.number))
  pass.posts(db).map(((position, post)) => Post {
    position,
    author: db.name_of(post.author_id),
    account_number: numbers.get(post.author_id),
    is_by_coordinator: post.is_by_coordinator,
    text: post.text,
    at: post.at,
    may_remove: post.text is not none and pass.may_remove(post),
  })
}

fn decisions(db: State, pass: Pass) -> List<Decision> {
  pass.decisions(db).map(saved => Decision {
    act: saved.act,
    coordinator: db.name_of(saved.coordinator_id),
    at: saved.at,
  })
}
