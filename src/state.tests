// These tests break each rule in `State.rules` on purpose. The mutations never do, so nothing else
// would notice if a rule were weakened or removed.
import time
import ../share/standing { Party }
import ../share/testimony { HadHeard }

const coordinator = Role.coordinator.rank()

fn a_thread(is_closed: Bool = false) -> Thread {
  now = Moment.epoch()
  sighting = Sighting {
    place: "Perth",
    date: time.date(now),
    time_of_day: time.time_of_day(now),
    city: :perth,
  }

  Thread { sighting, seen_at: now, is_closed }
}

fn put_answer(
  edit db: State,
  thread_id: Str,
  user_id: Str,
  ticked: List<Detail>?,
  had_heard: HadHeard = :no,
) {
  account =
    ticked.map(details => FirstAccount { place: "York", story: "A light.", details, had_heard })
  answer = Answer { account, at: Moment.epoch(), turn: db.answers.count_under(thread_id) + 1 }
  db.answers.put((thread_id, user_id), Private(thread_id, answer))
}

fn put_addition(edit db: State, key: (Text, Text, Int), detail: Detail) {
  db.additions.put(key, Private(key.0, Addition { detail, note: "", at: Moment.epoch() }))
}

fn put_post(edit db: State, key: (Text, Int), author_id: Str, text: PostText?) {
  post = Post { author_id, is_by_coordinator: false, text, at: Moment.epoch() }
  db.posts.put(key, Private(key.0, post))
}

// In the open thread, Ann saw something green and later remembered sparks, Bo saw nothing and
// posted, and Cy hasn't answered. Ann is a witness in the closed one too.
fn sample_state() -> State {
  var sample = State {}
  sample.threads.insert("open", a_thread())
  put_answer(edit sample, "open", "ann", [:green])
  put_answer(edit sample, "open", "bo", none)
  put_addition(edit sample, ("open", "ann", 0), :sparks)
  put_post(edit sample, ("open", 0), "bo", "Missed it!")
  sample.threads.insert("closed", a_thread(is_closed: true))
  put_answer(edit sample, "closed", "ann", [:green])
  sample
}

// Returns whether the rules let `user_id` make this edit to the sample.
fn is_allowed(user_id: Str, role: Int = 0, make_edit: fn(edit State)) -> Bool {
  is_allowed_in(sample_state(), user_id, role, make_edit)
}

fn is_allowed_in(before: State, user_id: Str, role: Int, make_edit: fn(edit State)) -> Bool {
  var after = copy before, tx = saved_state.fake_tx(user_id, Moment.epoch(), role)
  make_edit(edit after)
  saved_state.run_rules(before, after, edit tx)
  tx.broken_rule is none
}

// Whether someone in one role may give this name, or none, to someone else in another.
fn may_name(role: Role, their_role: Role, name: UserName?) -> Bool {
  var tx = saved_state.fake_tx("bo", Moment.epoch(), role.rank()), before = State {}
  id = members.add_account(edit tx, "ann@example.com", members.no_password(), database).id
  members.set_role(edit tx, id, their_role.rank(), members.allowed_by_app(), database)
  before.names.put(id, "Ann")
  var after = copy before
  if name is some(given) { after.names.put(id, given) } else { after.names.remove(id) }
  saved_state.run_rules(before, after, edit tx)
  tx.broken_rule is none
}

test "nobody changes the name of someone else whom they couldn't disable or enable" {
  (role, their_role) = (each(Role.all), each(Role.all))
  is_theirs_to_change = role is :admin or (role is :coordinator and their_role is :member)
  expect may_name(role, their_role, "A witness") == is_theirs_to_change
  expect may_name(role, their_role, none) == is_theirs_to_change
}

test "anyone sets their own name, and only a coordinator removes one whose member has gone" {
  expect is_allowed("ann", db => db.names.put("ann", "Ann"))
  expect not is_allowed("bo", db => db.names.put("ann", "Ann"))
  expect not is_allowed("bo", coordinator, db => db.names.put("gone", "Ann"))

  var before = State {}
  before.names.put("gone", "Ann")
  expect is_allowed_in(before, "bo", coordinator, db => db.names.remove("gone"))
  expect not is_allowed_in(before, "bo", 0, db => db.names.remove("gone"))
}

test "only a coordinator opens or changes a thread, and none is deleted" {
  id = each("open", "another")
  expect is_allowed("ann", coordinator, db => db.threads.put(id, a_thread(is_closed: true)))
  expect not is_allowed("ann", db => db.threads.put(id, a_thread(is_closed: true)))
  expect not is_allowed("ann", coordinator, db => db.threads.remove("open"))
}

test "an answer is never changed, replaced or removed" {
  role = each(0, Role.admin.rank())
  expect not is_allowed("ann", role, db => put_answer(edit db, "open", "ann", [:green, :boom]))
  expect not is_allowed("ann", role, db => put_answer(edit db, "open", "ann", [:green], :yes))
  expect not is_allowed("ann", role, db => put_answer(edit db, "open", "ann", none))
  expect not is_allowed("bo", role, db => put_answer(edit db, "open", "bo", [:green]))
  expect not is_allowed("bo", role, db => db.answers.remove(("open", "bo")))
}

test "everyone answers only for themselves, in a thread that exists" {
  expect is_allowed("cy", db => put_answer(edit db, "open", "cy", [:green]))
  expect not is_allowed("ann", coordinator, db => put_answer(edit db, "open", "cy", none))
  expect not is_allowed("cy", db => put_answer(edit db, "missing", "cy", none))

  misfiled = Private("another", Answer { account: none, at: Moment.epoch(), turn: 3 })
  expect not is_allowed("cy", db => db.answers.put(("open", "cy"), misfiled))
}

test "a new answer takes its thread's next turn" {
  turn = each(0..=4)
  row = Private("open", Answer { account: none, at: Moment.epoch(), turn })
  expect is_allowed("cy", db => db.answers.put(("open", "cy"), row)) == (turn == 3)
}

test "a new account says whether its witness had heard about the meteor" {
  had_heard = each(HadHeard.all)
  expect is_allowed("cy", db => put_answer(edit db, "open", "cy", [], had_heard))
    == (had_heard is not :not_asked)
}

test "a later detail is never changed or removed" {
  expect not is_allowed("ann", db => put_addition(edit db, ("open", "ann", 0), :boom))
  expect not is_allowed("ann", coordinator, db => db.additions.remove(("open", "ann", 0)))
}

test "everyone adds only to their own answer, while the thread is open" {
  expect is_allowed("ann", db => put_addition(edit db, ("open", "ann", 1), :boom))
  expect not is_allowed("bo", coordinator, db => put_addition(edit db, ("open", "ann", 1), :boom))
  expect not is_allowed("cy", db => put_addition(edit db, ("open", "cy", 0), :boom))
  expect not is_allowed("ann", db => put_addition(edit db, ("closed", "ann", 0), :boom))
}

test "only a witness adds a detail, and not one that they've reported" {
  expect not is_allowed("bo", db => put_addition(edit db, ("open", "bo", 0), :boom))
  reported = each(Detail.green, Detail.sparks)
  expect not is_allowed("ann", db => put_addition(edit db, ("open", "ann", 1), reported))
}

test "one change may add two details, but not the same one twice" {
  second = each(Detail.boom, Detail.smell)
  allowed = is_allowed("ann", db => {
    put_addition(edit db, ("open", "ann", 1), :boom)
    put_addition(edit db, ("open", "ann", 2), second)
  })

  expect allowed == (second is :smell)
}

test "everyone posts in their own name, after they've answered and while the thread is open" {
  expect is_allowed("bo", db => put_post(edit db, ("open", 1), "bo", "Hello"))
  expect not is_allowed("bo", db => put_post(edit db, ("open", 1), "ann", "Hello"))
  expect not is_allowed("cy", coordinator, db => put_post(edit db, ("open", 1), "cy", "Hello"))
  expect not is_allowed("ann", db => put_post(edit db, ("closed", 0), "ann", "Hello"))
}

// Whether Ann may post once the open thread has `count` posts, which are all by this author.
fn may_post_after(count: Int, author_id: Str, role: Int) -> Bool {
  var before = sample_state()
  for position in 0..count { put_post(edit before, ("open", position), author_id, none) }
  is_allowed_in(before, "ann", role, db => put_post(edit db, ("open", count), "ann", "Hello"))
}

test "no post overfills its thread, or comes from a member who has used their share" {
  role = each(0, coordinator)
  expect may_post_after(199, "ann", role)
  expect may_post_after(200, "ann", role) == (role == coordinator)
  expect may_post_after(4_999, "bo", role)
  expect not may_post_after(5_000, "bo", role)
}

test "a post is never reworded, and only its author or a coordinator removes it" {
  expect is_allowed("bo", db => put_post(edit db, ("open", 0), "bo", none))
  expect is_allowed("ann", coordinator, db => put_post(edit db, ("open", 0), "bo", none))
  expect not is_allowed("ann", db => put_post(edit db, ("open", 0), "bo", none))
  expect not is_allowed("bo", db => put_post(edit db, ("open", 0), "bo", "I saw it."))
  expect not is_allowed("bo", db => put_post(edit db, ("open", 0), "ann", none))
  expect not is_allowed("bo", db => db.posts.remove(("open", 0)))
}

test "only a coordinator who has answered a thread hides an account in it" {
  expect is_allowed("bo", coordinator, db => db.hidden.put(("open", "ann"), Moment.epoch()))
  expect not is_allowed("bo", db => db.hidden.put(("open", "ann"), Moment.epoch()))
  expect not is_allowed("cy", coordinator, db => db.hidden.put(("open", "ann"), Moment.epoch()))
}

fn put_decision(
  edit db: State,
  position: Int,
  coordinator_id: Str,
  act: Act,
  at: Moment = Moment.epoch(),
) {
  db.decisions.put(("open", position), Private("open", Decision { act, coordinator_id, at }))
}

test "a decision is never changed or removed, and a new one goes after the others" {
  var before = sample_state()
  put_decision(edit before, 1, "bo", :set_aside("ann", :not_genuine))
  position = each(0, 1, 2)
  expect is_allowed_in(
    before,
    "bo",
    coordinator,
    db => put_decision(edit db, position, "bo", :restore("ann")),
  ) == (position == 2)
  expect not is_allowed_in(before, "bo", Role.admin.rank(), db => db.decisions.remove(("open", 1)))
}

test "only a coordinator who has answered decides, in their own name and about accounts" {
  act = Act.set_aside("ann", :not_genuine)
  expect is_allowed("bo", coordinator, db => put_decision(edit db, 0, "bo", act))
  expect not is_allowed("bo", db => put_decision(edit db, 0, "bo", act))
  expect not is_allowed("cy", coordinator, db => put_decision(edit db, 0, "cy", act))
  expect not is_allowed("bo", coordinator, db => put_decision(edit db, 0, "ann", act))
  expect not is_allowed(
    "bo",
    coordinator,
    db => put_decision(edit db, 0, "bo", act, Moment.epoch() + 1h),
  )
  for no_witness in ["bo", "cy"] {
    party = Party { number: 1, witness_ids: ["ann", no_witness] }
    expect not is_allowed(
      "bo",
      coordinator,
      db => put_decision(edit db, 0, "bo", :make_party(party)),
    )
    expect not is_allowed(
      "bo",
      coordinator,
      db => put_decision(edit db, 0, "bo", :restore(no_witness)),
    )
  }
}
