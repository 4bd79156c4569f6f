import calls { Edit }
import test_tabs { BrowserTab, css }
import server/scenarios { anonymous, becomes_true, kill, start }
import ../share/history { Histories }
import ./account
import ./decisions
import ./helpers { Member, correct, joined, open_thread, room_of, sighting_over, signed_in }
import ./main { play }
import ./moderation
import ./people
import ./rosters
import ./threads

data Forum {
  gippsland: Text,
  pilbara: Text,
  mallee: Text,
  kim: Member,
  ann: Member,
  bo: Member,
  cy: Member,
  ed: Member,
}

// Kim, a coordinator, saw nothing in each, and has set aside Ed's account in the Pilbara.
fn three_threads() -> Forum {
  kim = joined("kim", :coordinator)
  (ann, bo, cy, ed) = (joined("ann"), joined("bo"), joined("cy"), joined("ed"))
  gippsland = open_thread(kim, "Gippsland", "2027-01-05")
  pilbara = open_thread(kim, "the Pilbara", "2027-01-01")
  mallee = open_thread(kim, "the Mallee", "2027-01-03")
  for id in [copy gippsland, copy pilbara, copy mallee] { kim.see_nothing(id) }

  ann.tell(gippsland, [])
  ann.tell(pilbara, [:green])
  ann.see_nothing(mallee)
  ed.tell(gippsland, [])
  ed.tell(pilbara, [:flash])
  ed.tell(mallee, [])
  bo.see_nothing(gippsland)
  kim.send(Server.decisions.set_aside(pilbara, ed.id, :not_genuine))
  Forum { gippsland, pilbara, mallee, kim, ann, bo, cy, ed }
}

fn places(coordinator: Member, member_id: Str) -> List<Text> {
  Histories(coordinator.send(Server.rosters.list())).of(member_id).map(line => {
    if line.set_aside is some(reason) { return Text("{line.sighting.place}: {reason.label}") }
    line.sighting.place
  })
}

test "a member's accounts go by the latest meteor, and seeing nothing isn't one" with scenarios {
  play(() => {
    expect signed_in("admin").send(Server.rosters.list()).is_empty()
    forum = three_threads()
    expect places(forum.kim, forum.ed.id) == ["Gippsland", "the Mallee", "the Pilbara: Not genuine"]
    expect places(forum.kim, forum.ann.id) == ["Gippsland", "the Pilbara"]
    expect places(forum.kim, forum.bo.id).is_empty() and places(forum.kim, forum.cy.id).is_empty()
  })
}

test "even an admin gets only the accounts in threads that they've answered" with scenarios {
  play(() => {
    (forum, admin) = (three_threads(), signed_in("admin"))
    expect admin.send(Server.rosters.list()).is_empty()
    admin.see_nothing(forum.mallee)
    expect places(admin, forum.ed.id) == ["the Mallee"] and places(admin, forum.ann.id).is_empty()
    admin.tell(forum.pilbara, [])
    expect places(admin, forum.ed.id) == ["the Mallee", "the Pilbara: Not genuine"]
  })
}

test "a member is refused the accounts, even her own, and so is a visitor"
    with test_tabs, scenarios {
  play(() => {
    forum = three_threads()
    expect forum.ann.send(Server.rosters.list()) fails e and e.kind is :forbidden
    expect anonymous().send(Server.rosters.list()) fails e and e.kind is :signed_out
    for outsider in [forum.ann.client, anonymous()] {
      expect outsider.open_tab("/people").count(css("table")) == 0
    }
  })
}

// Each row's name and two counts.
fn counts(tab: BrowserTab) -> List<Text> {
  cells = tab.texts(css("tbody td:is(:nth-child(1), :nth-child(4), :nth-child(5))"))
  cells.chunks(3).map(row => row.join(" "))
}

const first_counts: List<Text> = ["Admin 0 0", "ann 2 0", "bo 0 0", "cy 0 0", "ed 3 1", "kim 0 0"]

test "the People screen has each member's two counts, which sort as numbers"
    with scenarios, test_tabs {
  play(() => {
    forum = three_threads()
    tab = forum.kim.open_tab("/people")
    expect tab.texts(css("th")) == ["Name", "Email", "Role", "Accounts", "Set aside", "Change"]
    expect counts(tab) == first_counts
    for _ in 0..2 { tab.click(css("th button", text: "Accounts")) }
    expect counts(tab)[..2] == ["ed 3 1", "ann 2 0"]

    for day in 10..20 {
      id = open_thread(forum.kim, "Cue", "2027-01-{day}")
      forum.kim.see_nothing(id)
      forum.cy.tell(id, [])
      forum.kim.send(Server.decisions.set_aside(id, forum.cy.id, :same_person))
    }

    for id in [copy forum.gippsland, copy forum.pilbara] {
      forum.kim.send(Server.decisions.set_aside(id, forum.ann.id, :something_else))
    }

    expect becomes_true(2s, () => counts(tab)[..3] == ["cy 10 10", "ed 3 1", "ann 2 2"])
    for _ in 0..2 { tab.click(css("th button", text: "Set aside")) }
    expect counts(tab)[..3] == ["cy 10 10", "ann 2 2", "ed 3 1"]

    // Looking at a list keeps the order, and a search is still only for people.
    tab.click("10 accounts by cy@example.com")
    expect tab.count(css("dialog li")) == 10
    tab.click("Close")
    expect counts(tab)[..3] == ["cy 10 10", "ann 2 2", "ed 3 1"]
    tab.type("Search", "10")
    expect becomes_true(2s, () => tab.count(css("tbody button", text: "10")) == 0)
  })
}

test "the counts follow decisions and new accounts" with scenarios, test_tabs {
  play(() => {
    forum = three_threads()
    people = forum.kim.open_tab("/people")
    thread = forum.kim.open_tab("/meteors/{forum.mallee}?tab=accounts")
    thread.click("Set aside ed #1's account")
    thread.click("Saw something else")
    thread.click("Set it aside")
    expect becomes_true(2s, () => counts(people).has("ed 3 2"))

    thread.visit("/meteors/{forum.pilbara}?tab=accounts")
    thread.click("Restore ed #2's account")
    expect becomes_true(2s, () => counts(people).has("ed 3 1"))
    forum.cy.tell(forum.gippsland, [])
    expect becomes_true(2s, () => counts(people).has("cy 1 0"))
  })
}

test "the screen says that it counts only the threads that its reader has answered"
    with scenarios, test_tabs {
  play(() => {
    (forum, admin) = (three_threads(), signed_in("admin"))
    tab = admin.open_tab("/people")
    expect tab.is_visible("Accounts are counted only in the threads that you've answered.")
    expect counts(tab) == ["Admin 0 0", "ann 0 0", "bo 0 0", "cy 0 0", "ed 0 0", "kim 0 0"]
    admin.see_nothing(forum.pilbara)
    expect becomes_true(2s, () => counts(tab).has("ed 1 1") and counts(tab).has("ann 1 0"))
  })
}

fn listed(tab: BrowserTab) -> List<Text> { tab.texts(css("dialog :is(hgroup > *, li)")) }

const eds_list: List<Text> = [
  "ed",
  "ed@example.com",
  "Meteor over Gippsland Tuesday 5 January 2027, 9:42 pm Perth time ed #2",
  "Meteor over the Mallee Sunday 3 January 2027, 9:42 pm Perth time ed #1",
  "Meteor over the Pilbara Friday 1 January 2027, 9:42 pm Perth time ed #2 Set aside: Not genuine",
]

test "a count above 0 opens a list, whose lines lead to the threads' accounts"
    with scenarios, test_tabs {
  play(() => {
    forum = three_threads()
    before = room_of(forum.kim, forum.pilbara)
    tab = forum.kim.open_tab("/people")
    expect tab.texts(css("td:is(:nth-child(4), :nth-child(5)) :is(a, button)")) == ["2", "3"]
    tab.click("3 accounts by ed@example.com")
    expect listed(tab) == eds_list
    tab.click("Meteor over the Pilbara")
    expect tab.address() == "/meteors/{forum.pilbara}?tab=accounts"
    expect tab.texts(css(".account:has(.set-aside) :is(h3, .set-aside b)"))
      == ["ed #2", "Set aside: Not genuine."]

    tab.back()
    expect listed(tab) == eds_list
    tab.click("Close")
    expect tab.count(css("dialog")) == 0 and counts(tab) == first_counts
    expect room_of(forum.kim, forum.pilbara) == before
  })
}

test "an open list follows corrections, decisions and new accounts" with scenarios, test_tabs {
  play(() => {
    forum = three_threads()
    tab = forum.kim.open_tab("/people")
    tab.click("3 accounts by ed@example.com")
    correct(forum.kim, forum.pilbara, sighting_over("the Pilbara", "2027-01-07"))
    corrected: Text = "Meteor over the Pilbara Thursday 7 January 2027, 9:42 pm Perth time ed #2"
    expect becomes_true(2s, () => listed(tab)[2] == "{corrected} Set aside: Not genuine")

    forum.kim.send(Server.decisions.restore(forum.pilbara, forum.ed.id))
    expect becomes_true(2s, () => listed(tab)[2] == corrected)
    expect listed(tab)[3..] == eds_list[2..4]

    // Meteors that were at the same time are in the same order as on their own list too.
    for place in ["Cue", "Eucla"] {
      id = open_thread(forum.kim, place)
      forum.kim.see_nothing(id)
      forum.ed.tell(id, [])
    }

    meteors = forum.kim.open_tab("/").texts(css("li h2"))
    expect meteors.size == 5 and becomes_true(2s, () => tab.texts(css("dialog a")) == meteors)
  })
}

test "closing, hiding, disabling and a restart change no count or list" with scenarios, test_tabs {
  play(() => {
    forum = three_threads()
    forum.kim.send(Server.threads.set_closed(forum.gippsland, true))
    forum.kim.send(Server.moderation.set_hidden(forum.gippsland, forum.ed.id, true))
    forum.kim.send(Server.people.set_disabled(forum.ed.id, true))
    if each(false, true) {
      kill()
      start([])
    }

    tab = forum.kim.open_tab("/people")
    expect counts(tab) == first_counts
    tab.click("3 accounts by ed@example.com")
    expect listed(tab) == eds_list
  })
}

test "members who share a name each have their own counts and list" with scenarios, test_tabs {
  play(() => {
    forum = three_threads()
    _ = forum.cy.send(Server.account.rename(Edit.of("cy", "ed")))
    forum.cy.tell(forum.mallee, [])
    tab = forum.kim.open_tab("/people")
    expect counts(tab).filter(row => row.starts_with("ed")).sorted() == ["ed 1 0", "ed 3 1"]
    tab.click("1 account by cy@example.com")
    expect listed(tab) == ["ed", "cy@example.com", eds_list[3].replace("#1", "#2")]
  })
}

test "a coordinator who is demoted loses the list that they have open" with scenarios, test_tabs {
  play(() => {
    (forum, admin) = (three_threads(), signed_in("admin"))
    tab = forum.kim.open_tab("/people?accounts_of={forum.ed.id}")
    expect listed(tab) == eds_list
    admin.send(Server.people.set_role(forum.kim.id, :member))
    expect becomes_true(5s, () => tab.count(css("table, dialog li")) == 0)
  })
}

test "a decision rewords only its own thread's findings and side-by-side view"
    with scenarios, test_tabs {
  play(() => {
    forum = three_threads()
    tab = forum.kim.open_tab("/meteors/{forum.pilbara}")
    line = copy tab.texts(css(".unreported"))[0]
    expect line.starts_with("No account that counts reported ") and line.contains("a flash")

    forum.kim.send(Server.decisions.make_party(forum.gippsland, [forum.ann.id, forum.ed.id]))
    tab.visit("/meteors/{forum.gippsland}")
    expect tab.texts(css(".unreported"))[0].starts_with("Nobody reported ")
    tab.click("Side by side")
    names = css("tbody td:first-child")
    expect tab.texts(names).sorted() == ["ann #1 Party 1", "ed #2 Party 1"]
    expect forum.kim.open_tab("/meteors/{forum.pilbara}?tab=grid").texts(names) == ["ann #1"]
    forum.kim.send(Server.decisions.dissolve(forum.gippsland, 1))
    expect becomes_true(2s, () => tab.texts(names).sorted() == ["ann #1", "ed #2"])
  })
}
