import calls { Seen }
import test_tabs { BrowserTab, css }
import time
import server/scenarios { TestClient, anonymous, becomes_true }
import ../share/history { Histories }
import ../share/sighting { Sighting }
import ./account { signed_in }
import ./answers { telling }
import ./decisions
import ./main { play }
import ./people { invited }
import ./rosters
import ./threads { sighting_over }

fn in_january(place: Str, day: Int) -> Sighting {
  Sighting { ..sighting_over(place), date: time.Date.of(2027, 1, day) else never }
}

fn say_saw_nothing(member: TestClient, id: Str) {
  member.send(Server.answers.saw_nothing(id, Seen.of(member.send(Server.threads.one(id)).sighting)))
}

data Forum {
  gippsland: Text,
  pilbara: Text,
  mallee: Text,
  kim: TestClient,
  ann: (TestClient, Text),
  bo: (TestClient, Text),
  cy: (TestClient, Text),
  ed: (TestClient, Text),
}

// Kim, a coordinator, saw nothing in each, and has set aside Ed's account in the Pilbara.
fn three_threads() -> Forum {
  (kim, _) = invited("kim", :coordinator)
  (ann, bo, cy, ed) = (invited("ann"), invited("bo"), invited("cy"), invited("ed"))
  gippsland = kim.send(Server.threads.open(in_january("Gippsland", 5)))
  pilbara = kim.send(Server.threads.open(in_january("the Pilbara", 1)))
  mallee = kim.send(Server.threads.open(in_january("the Mallee", 3)))
  for id in [copy gippsland, copy pilbara, copy mallee] { say_saw_nothing(kim, id) }

  ann.0.send(telling(gippsland, []))
  ann.0.send(telling(pilbara, [:green]))
  say_saw_nothing(ann.0, mallee)
  ed.0.send(telling(gippsland, []))
  ed.0.send(telling(pilbara, [:flash]))
  ed.0.send(telling(mallee, []))
  say_saw_nothing(bo.0, gippsland)
  kim.send(Server.decisions.set_aside(pilbara, ed.1, :not_genuine))
  Forum { gippsland, pilbara, mallee, kim, ann, bo, cy, ed }
}

fn places(coordinator: TestClient, member_id: Str) -> List<Text> {
  Histories(coordinator.send(Server.rosters.list())).of(member_id).map(line => {
    if line.set_aside is some(reason) { return Text("{line.sighting.place}: {reason.label}") }
    line.sighting.place
  })
}

test "a member's accounts go by the latest meteor, and seeing nothing isn't one" with scenarios {
  play(() => {
    expect signed_in("admin").send(Server.rosters.list()).is_empty()
    forum = three_threads()
    expect places(forum.kim, forum.ed.1) == ["Gippsland", "the Mallee", "the Pilbara: Not genuine"]
    expect places(forum.kim, forum.ann.1) == ["Gippsland", "the Pilbara"]
    expect places(forum.kim, forum.bo.1).is_empty() and places(forum.kim, forum.cy.1).is_empty()
  })
}

test "even an admin gets only the accounts in threads that they've answered" with scenarios {
  play(() => {
    (forum, admin) = (three_threads(), signed_in("admin"))
    expect admin.send(Server.rosters.list()).is_empty()
    say_saw_nothing(admin, forum.mallee)
    expect places(admin, forum.ed.1) == ["the Mallee"] and places(admin, forum.ann.1).is_empty()
    admin.send(telling(forum.pilbara, []))
    expect places(admin, forum.ed.1) == ["the Mallee", "the Pilbara: Not genuine"]
  })
}

test "a member is refused the accounts, even her own, and so is a visitor"
    with test_tabs, scenarios {
  play(() => {
    forum = three_threads()
    expect forum.ann.0.send(Server.rosters.list()) fails e and e.kind is :forbidden
    expect anonymous().send(Server.rosters.list()) fails e and e.kind is :signed_out
    for outsider in [copy forum.ann.0, anonymous()] {
      expect outsider.open_tab("/people").count(css("table")) == 0
    }
  })
}

// Each row's name and two numbers.
fn numbers(tab: BrowserTab) -> List<Text> {
  cells = tab.texts(css("tbody td:is(:nth-child(1), :nth-child(4), :nth-child(5))"))
  cells.chunks(3).map(row => row.join(" "))
}

const first_numbers: List<Text> = ["Admin 0 0", "ann 2 0", "bo 0 0", "cy 0 0", "ed 3 1", "kim 0 0"]

test "the People screen has each member's two numbers, which sort as numbers"
    with scenarios, test_tabs {
  play(() => {
    forum = three_threads()
    tab = forum.kim.open_tab("/people")
    expect tab.texts(css("th")) == ["Name", "Email", "Role", "Accounts", "Set aside", "Change"]
    expect numbers(tab) == first_numbers
    for _ in 0..2 { tab.click(css("th button", text: "Accounts")) }
    expect numbers(tab)[..2] == ["ed 3 1", "ann 2 0"]

    for day in 10..20 {
      id = forum.kim.send(Server.threads.open(in_january("Cue", day)))
      say_saw_nothing(forum.kim, id)
      forum.cy.0.send(telling(id, []))
      forum.kim.send(Server.decisions.set_aside(id, forum.cy.1, :same_person))
    }

    for id in [copy forum.gippsland, copy forum.pilbara] {
      forum.kim.send(Server.decisions.set_aside(id, forum.ann.1, :something_else))
    }

    expect becomes_true(2s, () => numbers(tab)[..3] == ["cy 10 10", "ed 3 1", "ann 2 2"])
    for _ in 0..2 { tab.click(css("th button", text: "Set aside")) }
    expect numbers(tab)[..3] == ["cy 10 10", "ann 2 2", "ed 3 1"]
  })
}

test "the numbers follow decisions and new accounts" with scenarios, test_tabs {
  play(() => {
    forum = three_threads()
    people = forum.kim.open_tab("/people")
    thread = forum.kim.open_tab("/meteors/{forum.mallee}?tab=accounts")
    thread.click("Set aside ed's account")
    thread.click("Saw something else")
    thread.click("Set it aside")
    expect becomes_true(2s, () => numbers(people).has("ed 3 2"))

    thread.visit("/meteors/{forum.pilbara}?tab=accounts")
    thread.click("Restore ed's account")
    expect becomes_true(2s, () => numbers(people).has("ed 3 1"))
    forum.cy.0.send(telling(forum.gippsland, []))
    expect becomes_true(2s, () => numbers(people).has("cy 1 0"))
  })
}

test "the screen says that it counts only the threads that its reader has answered"
    with scenarios, test_tabs {
  play(() => {
    (forum, admin) = (three_threads(), signed_in("admin"))
    tab = admin.open_tab("/people")
    expect tab.is_visible("Accounts are counted only in the threads that you've answered.")
    expect numbers(tab) == ["Admin 0 0", "ann 0 0", "bo 0 0", "cy 0 0", "ed 0 0", "kim 0 0"]
    say_saw_nothing(admin, forum.pilbara)
    expect becomes_true(2s, () => numbers(tab).has("ed 1 1") and numbers(tab).has("ann 1 0"))
  })
}
