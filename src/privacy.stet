// Proves that no reply depends on what's inside a thread that its caller hasn't answered. Each
// function makes the same call on two states that differ only in such threads, in any way at all,
// and compares the replies or refusals. Nothing calls them. Add one for each new export that takes
// a pass.
import calls { Edit, Seen }
import server/backend { Now, Staff, Tx, User }
import ../share/details { Detail }
import ../share/sighting { NearThread, Sighting }
import ../share/standing { Reason }
import ../share/testimony { FirstAccount, Note }
import ./answers
import ./decisions
import ./discussion
import ./download
import ./moderation
import ./room
import ./rosters
import ./state { PostText, State }
import ./threads

type Outcome<T, E> = replied(T) | refused(E)

fn outcome<T, E>(call: fn() -> T fails E) -> Outcome<T, E> {
  :replied(call() catch refusal { return :refused(refusal) })
}

pub fn list_tells_nothing(one: State, other: State, user: User) -> ProofOnly<Bool> fails nothing {
  proved require one.looks_like(other, user.id)
  claim result

  prove every id: Text {
    if one.has_answered(id, user.id) {
      one.saved_answers(id) == other.saved_answers(id)
        and one.saved_posts(id) == other.saved_posts(id)
        and identical(one.saved_decisions(id), other.saved_decisions(id))
    }
  } by {
    state.lists_agree(one, other, id)
  }

  first = outcome(() => threads.list(user, one))
  second = outcome(() => threads.list(user, other))
  proof_only(identical(first, second))
}

pub fn rosters_tell_nothing(one: State, other: State, user: User) -> ProofOnly<Bool> fails nothing {
  proved require one.looks_like(other, user.id)
  claim result

  proof rosters.rosters_agree(one, other, user)
  first = outcome(() => rosters.list(user, one))
  second = outcome(() => rosters.list(user, other))
  proof_only(identical(first, second))
}

pub fn room_tells_nothing(one: State, other: State, user: User, id: Text) -> ProofOnly<Bool>
    fails nothing {
  proved require one.looks_like(other, user.id)
  claim result

  proof if one.pass(user, id) is some(pass) { room.rooms_agree(one, other, pass) }
  first = outcome(() => room.contents(user, one, id))
  second = outcome(() => room.contents(user, other, id))
  proof_only(identical(first, second))
}

pub fn download_tells_nothing(one: State, other: State, user: User, id: Text) -> ProofOnly<Bool>
    fails nothing {
  proved require one.looks_like(other, user.id)
  claim result

  proof if one.pass(user, id) is some(pass) { room.rooms_agree(one, other, pass) }
  first = outcome(() => download.reply(user, one, id))
  second = outcome(() => download.reply(user, other, id))
  proof_only(identical(first, second))
}

// This one compares two readers of the same state.
pub fn downloads_are_alike(db: State, one: User, other: User, id: Text) -> ProofOnly<Bool>
    fails nothing {
  proved require db.has_answered(id, one.id), db.has_answered(id, other.id)
  claim result

  proof if db.pass(one, id) is some(a) and db.pass(other, id) is some(b) {
    room.readers_agree(db, a, b)
  }

  first = outcome(() => download.reply(one, db, id))
  second = outcome(() => download.reply(other, db, id))
  proof_only(identical(first, second))
}

// This and the next two say more: the states may differ inside every thread, answered or not.
pub fn warning_tells_nothing(
  one: State,
  other: State,
  staff: Staff,
  now: Now,
  id: Text?,
  sighting: Sighting,
) -> ProofOnly<Bool> fails nothing {
  proved require identical(one.threads, other.threads)
  claim result

  first = outcome(() => threads.near(staff, one, now, id, sighting))
  second = outcome(() => threads.near(staff, other, now, id, sighting))
  proof_only(identical(first, second))
}

pub fn opening_tells_nothing(
  edit one: State,
  edit other: State,
  staff: Staff,
  now: Now,
  sighting: Sighting,
  shown: List<NearThread>,
) -> ProofOnly<Bool> fails nothing {
  proved require identical(one.threads, other.threads)
  claim result

  first = outcome(() => threads.open(staff, edit one, now, sighting, shown))
  second = outcome(() => threads.open(staff, edit other, now, sighting, shown))
  proof_only(identical(first, second))
}

pub fn correcting_tells_nothing(
  edit one: State,
  edit other: State,
  staff: Staff,
  now: Now,
  id: Text,
  change: Edit<Sighting>,
  shown: List<NearThread>,
) -> ProofOnly<Bool> fails nothing {
  proved require identical(one.threads, other.threads)
  claim result

  first = outcome(() => threads.correct(staff, edit one, now, id, change, shown))
  second = outcome(() => threads.correct(staff, edit other, now, id, change, shown))
  proof_only(identical(first, second))
}

pub fn sending_tells_nothing(
  edit one: State,
  edit other: State,
  edit tx: Tx,
  id: Text,
  shown: Seen<Sighting>,
  account: FirstAccount,
) -> ProofOnly<Bool> fails nothing {
  proved require one.looks_like(other, tx.user_id)
  claim result

  first = outcome(() => answers.send_account(edit one, edit tx, id, shown, account))
  second = outcome(() => answers.send_account(edit other, edit tx, id, shown, account))
  proof_only(identical(first, second))
}

pub fn seeing_nothing_tells_nothing(
  edit one: State,
  edit other: State,
  edit tx: Tx,
  id: Text,
  shown: Seen<Sighting>,
) -> ProofOnly<Bool> fails nothing {
  proved require one.looks_like(other, tx.user_id)
  claim result

  first = outcome(() => answers.saw_nothing(edit one, edit tx, id, shown))
  second = outcome(() => answers.saw_nothing(edit other, edit tx, id, shown))
  proof_only(identical(first, second))
}

pub fn adding_tells_nothing(
  edit one: State,
  edit other: State,
  user: User,
  edit tx: Tx,
  id: Text,
  detail: Detail,
  note: Note,
) -> ProofOnly<Bool> fails nothing {
  proved require one.looks_like(other, user.id)
  claim result

  proof if one.has_answered(id, user.id) { state.lists_agree(one, other, id) }
  first = outcome(() => answers.add_later(user, edit one, edit tx, id, detail, note))
  second = outcome(() => answers.add_later(user, edit other, edit tx, id, detail, note))
  proof_only(identical(first, second))
}

pub fn posting_tells_nothing(
  edit one: State,
  edit other: State,
  user: User,
  edit tx: Tx,
  id: Text,
  text: PostText,
) -> ProofOnly<Bool> fails nothing {
  proved require one.looks_like(other, user.id)
  claim result

  if one.pass(user, id) is not none {
    proof state.lists_agree(one, other, id)
    state.post_counts_agree(one, other, id)
  }

  first = outcome(() => discussion.post(user, edit one, edit tx, id, text))
  second = outcome(() => discussion.post(user, edit other, edit tx, id, text))
  proof_only(identical(first, second))
}

pub fn removing_tells_nothing(
  edit one: State,
  edit other: State,
  user: User,
  id: Text,
  position: Int,
) -> ProofOnly<Bool> fails nothing {
  proved require one.looks_like(other, user.id)
  claim result

  first = outcome(() => discussion.remove(user, edit one, id, position))
  second = outcome(() => discussion.remove(user, edit other, id, position))
  proof_only(identical(first, second))
}

pub fn hiding_tells_nothing(
  edit one: State,
  edit other: State,
  user: User,
  now: Now,
  id: Text,
  witness_id: Text,
  is_hidden: Bool,
) -> ProofOnly<Bool> fails nothing {
  proved require one.looks_like(other, user.id)
  claim result

  first = outcome(() => moderation.set_hidden(user, edit one, now, id, witness_id, is_hidden))
  second = outcome(() => moderation.set_hidden(user, edit other, now, id, witness_id, is_hidden))
  proof_only(identical(first, second))
}

pub fn setting_aside_tells_nothing(
  edit one: State,
  edit other: State,
  user: User,
  edit tx: Tx,
  id: Text,
  witness_id: Text,
  reason: Reason,
) -> ProofOnly<Bool> fails nothing {
  proved require one.looks_like(other, user.id)
  claim result

  proof if one.has_answered(id, user.id) { state.lists_agree(one, other, id) }
  first = outcome(() => decisions.set_aside(user, edit one, edit tx, id, witness_id, reason))
  second = outcome(() => decisions.set_aside(user, edit other, edit tx, id, witness_id, reason))
  proof_only(identical(first, second))
}

pub fn restoring_tells_nothing(
  edit one: State,
  edit other: State,
  user: User,
  edit tx: Tx,
  id: Text,
  witness_id: Text,
) -> ProofOnly<Bool> fails nothing {
  proved require one.looks_like(other, user.id)
  claim result

  proof if one.has_answered(id, user.id) { state.lists_agree(one, other, id) }
  first = outcome(() => decisions.restore(user, edit one, edit tx, id, witness_id))
  second = outcome(() => decisions.restore(user, edit other, edit tx, id, witness_id))
  proof_only(identical(first, second))
}

pub fn making_a_party_tells_nothing(
  edit one: State,
  edit other: State,
  user: User,
  edit tx: Tx,
  id: Text,
  witness_ids: List<Text>,
) -> ProofOnly<Bool> fails nothing {
  proved require one.looks_like(other, user.id)
  claim result

  proof if one.has_answered(id, user.id) { state.lists_agree(one, other, id) }
  first = outcome(() => decisions.make_party(user, edit one, edit tx, id, witness_ids))
  second = outcome(() => decisions.make_party(user, edit other, edit tx, id, witness_ids))
  proof_only(identical(first, second))
}

pub fn dissolving_tells_nothing(
  edit one: State,
  edit other: State,
  user: User,
  edit tx: Tx,
  id: Text,
  number: Int,
) -> ProofOnly<Bool> fails nothing {
  proved require one.looks_like(other, user.id)
  claim result

  proof if one.has_answered(id, user.id) { state.lists_agree(one, other, id) }
  first = outcome(() => decisions.dissolve(user, edit one, edit tx, id, number))
  second = outcome(() => decisions.dissolve(user, edit other, edit tx, id, number))
  proof_only(identical(first, second))
}
