import calls { Seen }
import time
import server/scenarios { TestClient, anonymous }
import ../share/history { Histories }
import ../share/sighting { Sighting }
import ./account { signed_in }
import ./answers { telling }
import ./decisions
import ./main { play }
import ./people { invited }
import ./rosters
import ./threads { sighting_over }

fn in_january(place: Str, day: Int) -> Sighting {
  Sighting { ..sighting_over(place), date: time.Date.of(2027, 1, day) else never }
}

fn say_saw_nothing(member: TestClient, id: Str) {
  member.send(Server.answers.saw_nothing(id, Seen.of(member.send(Server.threads.one(id)).sighting)))
}

data Forum {
  gippsland: Text,
  pilbara: Text,
  mallee: Text,
  kim: TestClient,
  ann: (TestClient, Text),
  bo: (TestClient, Text),
  cy: (TestClient, Text),
  ed: (TestClient, Text),
}

// Kim, a coordinator, saw nothing in each, and has set aside Ed's account in the Pilbara.
fn three_threads() -> Forum {
  (kim, _) = invited("kim", :coordinator)
  (ann, bo, cy, ed) = (invited("ann"), invited("bo"), invited("cy"), invited("ed"))
  gippsland = kim.send(Server.threads.open(in_january("Gippsland", 5)))
  pilbara = kim.send(Server.threads.open(in_january("the Pilbara", 1)))
  mallee = kim.send(Server.threads.open(in_january("the Mallee", 3)))
  for id in [copy gippsland, copy pilbara, copy mallee] { say_saw_nothing(kim, id) }

  ann.0.send(telling(gippsland, []))
  ann.0.send(telling(pilbara, [:green]))
  say_saw_nothing(ann.0, mallee)
  ed.0.send(telling(gippsland, []))
  ed.0.send(telling(pilbara, [:flash]))
  ed.0.send(telling(mallee, []))
  say_saw_nothing(bo.0, gippsland)
  kim.send(Server.decisions.set_aside(pilbara, ed.1, :not_genuine))
  Forum { gippsland, pilbara, mallee, kim, ann, bo, cy, ed }
}

fn places(coordinator: TestClient, member_id: Str) -> List<Text> {
  Histories(coordinator.send(Server.rosters.list())).of(member_id).map(line => {
    if line.set_aside is some(reason) { return Text("{line.sighting.place}: {reason.label}") }
    line.sighting.place
  })
}

test "a member's accounts go by the latest meteor, and seeing nothing isn't one" with scenarios {
  play(() => {
    expect signed_in("admin").send(Server.rosters.list()).is_empty()
    forum = three_threads()
    expect places(forum.kim, forum.ed.1) == ["Gippsland", "the Mallee", "the Pilbara: Not genuine"]
    expect places(forum.kim, forum.ann.1) == ["Gippsland", "the Pilbara"]
    expect places(forum.kim, forum.bo.1).is_empty() and places(forum.kim, forum.cy.1).is_empty()
  })
}

test "even an admin gets only the accounts in threads that they've answered" with scenarios {
  play(() => {
    (forum, admin) = (three_threads(), signed_in("admin"))
    expect admin.send(Server.rosters.list()).is_empty()
    say_saw_nothing(admin, forum.mallee)
    expect places(admin, forum.ed.1) == ["the Mallee"] and places(admin, forum.ann.1).is_empty()
    admin.send(telling(forum.pilbara, []))
    expect places(admin, forum.ed.1) == ["the Mallee", "the Pilbara: Not genuine"]
  })
}

test "a member is refused the accounts, even her own, and so is a visitor" with scenarios {
  play(() => {
    forum = three_threads()
    expect forum.ann.0.send(Server.rosters.list()) fails e and e.kind is :forbidden
    expect anonymous().send(Server.rosters.list()) fails e and e.kind is :signed_out
  })
}
