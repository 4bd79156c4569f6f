import calls { Edit }
import tasks
import test_tabs { css }
import server/scenarios { TestClient, kill, move_clock, start }
import ./account { UserName }
import ./answers { seeing_nothing, telling }
import ./decisions
import ./main { play }
import ./people { invited }
import ./room { room_of }
import ./threads { open_thread }

// Has someone join and take this name. Returns them with their id.
pub fn named(address: Str, name: Str) -> (TestClient, Text) {
  member = invited(address)
  _ = member.0.send(Server.account.rename(Edit.of(UserName(address), UserName(name))))
  member
}

// Returns the thread's id, and a coordinator who saw nothing.
pub fn kims_thread() -> (Text, TestClient) {
  (kim, _) = invited("kim", :coordinator)
  id = open_thread(kim)
  kim.send(seeing_nothing(id))
  (id, kim)
}

test "an account keeps its number when the server's clock is set back" with scenarios, test_tabs {
  play(() => {
    (id, kim) = kims_thread()
    ((fake, fake_id), (honest, _)) = (named("fake", "Bo"), named("honest", "Bo"))
    fake.send(telling(id, [], "A prank."))
    kim.send(Server.decisions.set_aside(id, fake_id, :not_genuine))
    move_clock(-1h)
    honest.send(telling(id, [], "The truth."))

    tab = kim.open_tab("/meteors/{id}?tab=accounts")
    expect tab.texts(css(".account :is(h3, .story)"))
      == ["Bo #1", "A prank.", "Bo #2", "The truth."]
    tab.click("Decisions (1)")
    expect tab.texts(css(".record span")) == ["Set aside Bo #1's account: Not genuine"]
  })
}

test "accounts that are sent at once each keep the number that their witness first saw"
    with scenarios {
  play(() => {
    (id, kim) = kims_thread()
    members = ["ann", "bo", "cy", "di"].map(name => invited(name))
    simulate(only: [], () => {
      first_seen = tasks.map_index(members.size, i => {
        (member, member_id) = members[i]
        member.send(telling(id, []))
        room_of(member, id).witnesses.filter(it => it.id == member_id).map(it => (it.number, it.id))
      })

      kill()
      start([])
      numbers = room_of(kim, id).witnesses.map(it => (it.number, it.id))
      expect numbers == first_seen.flatten().sorted() and numbers.map(it => it.0) == [1, 2, 3, 4]
    })
  })
}
