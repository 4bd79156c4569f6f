// What the scenes do to the forum and read from it. The features' tests import this and
// samples.tests, and never one another.
import calls { Edit, ExportCall, Seen }
import csv
import test_tabs { BrowserTab, css }
import time
import server/scenarios {
  Checkpoint, Reply, TestClient, anonymous, as_user, becomes_true, checkpoint, last_as_reply,
}
import ../share/details { Detail }
import ../share/joining { anyone_may_join }
import ../share/sighting { City, Sighting }
import ../share/testimony { FirstAccount, HadHeard }
import ./account
import ./answers
import ./people
import ./reset
import ./roles { Role }
import ./room { Room }
import ./threads

// ## Members
// Someone who is signed in. `client` is for what takes a visitor too.
pub data Member { id: Text, client: TestClient }

// `Server.FILE.NAME(…)` makes the call that the page would. This sends it and returns the result,
// or fails as it would on the page.
pub fn Member.send<T: Owned>(self, call: ExportCall<T>) -> T { @client.send(call) }

// The same, but it returns the whole reply, even a refusal.
pub fn Member.post_call<T: Owned>(self, call: ExportCall<T>) -> Reply { @client.post_call(call) }

pub fn Member.download(self, id: Str) -> Reply { @client.get("/downloads/{id}") }

pub fn Member.open_tab(self, address: Str, browser: Str = "") -> BrowserTab {
  @client.open_tab(address, browser: browser)
}

// A new member, whose email address is HANDLE@example.com. Their name is the handle by default.
pub fn joined(handle: Str, role: Role = :member, name: Str? = none) -> Member {
  if not anyone_may_join { return invited(handle, role, name) }
  since = checkpoint()
  _ = post_join(handle, none, name)
  member = logged_in(handle, post_join(handle, mailed_code(handle, since), name))
  if role is not :member {
    signed_in("admin").send(Server.people.set_role(member.id, role))
  }

  member
}

// The same by an invitation, for the tests in which that way in matters.
pub fn invited(handle: Str, role: Role = :member, name: Str? = none) -> Member {
  (admin, since) = (signed_in("admin"), checkpoint())
  admin.send(Server.people.invite(name else handle, "{handle}@example.com", role))
  anonymous().send(Server.reset.set_password(mailed_code(handle, since), "a-password"))
  signed_in(handle)
}

// A member who already exists. The settings in `play` add an admin, who is `signed_in("admin")`.
pub fn signed_in(handle: Str) -> Member {
  signing_in = Server.account.sign_in("{handle}@example.com", "a-password")
  logged_in(handle, anonymous().post_call(signing_in))
}

// Stet tells the page who is signed in by a cookie, which has their id.
fn logged_in(handle: Str, login: Reply) -> Member {
  client = as_user(handle).with_login(login)
  id = client.with_cookies().cookie("stet-who") else panic("they aren't signed in")
  Member { id, client }
}

// For someone who has been invited, and can't sign in yet.
pub fn id_of(staff: Member, handle: Str) -> Text {
  everyone = staff.send(Server.people.list())
  copy (everyone.first_where(it => it.email == "{handle}@example.com") else panic("not listed")).id
}

pub fn post_join(handle: Str, code: Text?, name: Str? = none) -> Reply {
  joining = Server.account.join(name else handle, "{handle}@example.com", "a-password", code)
  anonymous().post_call(joining)
}

// Returns the code in the newest mail to them, which starts with that or with a link that ends in
// it.
pub fn mailed_code(handle: Str, since: Checkpoint) -> Text {
  to_them: Text = "MAIL {handle.lower_ascii()}@example.com"
  expect becomes_true(20s, () => not since.outgoing_calls(to_them).is_empty())
  line = copy last_as_reply(since.outgoing_calls(to_them)).body.lines()[0]
  Text(line.cut('#').1 else line)
}

// ## Threads
// By default, it was on the night before a scene starts.
pub fn sighting_over(
  place: Str,
  date: Str = "2027-02-28",
  time_of_day: Str = "21:42",
  city: City = :perth,
) -> Sighting {
  Sighting {
    place,
    date: time.Date.parse(date) else panic("not a date"),
    time_of_day: time.TimeOfDay.parse(time_of_day) else panic("not a time"),
    city,
  }
}

// Returns the new thread's id. Any others of that night are confirmed as different meteors.
pub fn open_thread(
  coordinator: Member,
  place: Str = "the Wheatbelt",
  date: Str = "2027-02-28",
) -> Text {
  sighting = sighting_over(place, date)
  near = coordinator.send(Server.threads.near(none, sighting))
  coordinator.send(Server.threads.open(sighting, near))
}

pub fn correct(coordinator: Member, id: Str, corrected: Sighting) {
  _ = coordinator.send(Server.threads.correct(id, Edit.of(sighting_of(coordinator, id), corrected)))
}

// The place and time that a member's page would show now. It doesn't call `threads.one`, since the
// searches in access.tests then fail to make up a `send_account` that works.
fn sighting_of(member: Member, id: Str) -> Sighting {
  listed = member.send(Server.threads.list())
  copy (listed.first_where(it => it.heading.id == id) else panic("no such thread")).heading.sighting
}

// ## Answers
pub fn Member.tell(
  self,
  id: Str,
  details: List<Detail>,
  story: Str = "It crossed the sky.",
  had_heard: HadHeard = :no,
  place: Str = "York",
) {
  @send(@telling(id, FirstAccount { place, story, details, had_heard }))
}

pub fn Member.see_nothing(self, id: Str) { @send(@seeing_nothing(id)) }

pub fn Member.add_later(self, id: Str, detail: Detail, note: Str = "") {
  @send(Server.answers.add_later(id, detail, note))
}

// The calls for the two answers, as the page would make them now, to send later or several at once.
pub fn Member.telling(self, id: Str, account: FirstAccount) -> ExportCall<()> {
  Server.answers.send_account(id, Seen.of(sighting_of(self, id)), account)
}

pub fn Member.seeing_nothing(self, id: Str) -> ExportCall<()> {
  Server.answers.saw_nothing(id, Seen.of(sighting_of(self, id)))
}

pub fn ticking(details: List<Detail>) -> FirstAccount {
  FirstAccount { place: "York", story: "It crossed the sky.", details, had_heard: :no }
}

// Has someone join, and send a first account with these ticks.
pub fn witness(handle: Str, id: Str, details: List<Detail>, had_heard: HadHeard = :no) -> Member {
  member = joined(handle)
  member.tell(id, details, had_heard: had_heard)
  member
}

// Has someone join, and say that they saw nothing.
pub fn onlooker(handle: Str, id: Str) -> Member {
  member = joined(handle)
  member.see_nothing(id)
  member
}

// ## Reading
pub fn room_of(member: Member, id: Str) -> Room {
  member.send(Server.room.contents(id)) else panic("they haven't been let in")
}

// Returns the rows of the spreadsheet, which has to be the same for all of these readers.
pub fn shared_rows(readers: [Member], id: Str) -> List<List<Text>> {
  sheets = readers.map(reader => copy reader.download(id).body)
  for sheet in sheets { expect sheet == sheets[0] }
  csv.rows(sheets[0], ',')
}

// ## On the page
pub fn join_by_form(tab: BrowserTab, name: Str) {
  if not anyone_may_join {
    _ = invited(name)
    return sign_in_by_form(tab, name, "a-password")
  }

  tab.click("Join the forum")
  tab.type("Email", "{name}@example.com")
  tab.type("Name", name)
  tab.type("Password", "a-password")
  since = checkpoint()
  tab.click("Join")
  tab.type("Code", mailed_code(name, since))
  tab.click("Join")
}

pub fn sign_in_by_form(tab: BrowserTab, name: Str, password: Str) {
  tab.type("Email", "{name}@example.com")
  tab.type("Password", password)
  tab.click("Sign in")
}

pub fn write_account(tab: BrowserTab, story: Str) {
  tab.type("Where were you?", "Northam")
  tab.type("What happened?", story)
  tab.click("No")
}

pub fn send_account_by_form(tab: BrowserTab) {
  tab.click("Send my account")
  tab.click("Send it")
}

// Fay has filled in her account, and has its confirmation open.
pub fn about_to_send(fay: Member, id: Str) -> BrowserTab {
  tab = fay.open_tab("/meteors/{id}")
  write_account(tab, "Very quick.")
  tab.click("Green")
  tab.click("Send my account")
  tab
}

// Each group's title, followed by its details.
pub fn groups(tab: BrowserTab) -> List<Text> { tab.texts(css(".group :is(h2, li)")) }
