import server/scenarios { TestClient, anonymous }
import ./account { joined, signed_in }
import ./answers { onlooker, seeing_nothing, witness }
import ./main { play }
import ./threads { open_thread }

pub fn room_of(member: TestClient, id: Str) -> Room {
  member.send(Server.room.contents(id)) else panic("they haven't been let in")
}

test "a thread is sealed until it's answered, even to the admin who opened it" with scenarios {
  play(() => {
    admin = signed_in("admin")
    (id, other_id) = (open_thread(admin), open_thread(admin))
    _ = witness("ann", id, [:green])
    for outsider in [copy admin, joined("bo"), onlooker("cy", other_id)] {
      expect outsider.send(Server.room.contents(id)) is none
    }

    expect anonymous().send(Server.room.contents(id)) fails e and e.kind is :signed_out
    admin.send(seeing_nothing(id))
    expect room_of(admin, id).witnesses.map(it => it.name) == ["ann"]
  })
}
