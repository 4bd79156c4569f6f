import calls { ExportCall }
import tasks
import server/scenarios { TestClient, kill, start }
import ./account { joined, signed_in }
import ./main { play }
import ./room { room_of }
import ./threads { open_thread, sighting_over }

pub fn telling(
  id: Str,
  details: List<Detail>,
  story: Str = "It crossed the sky.",
) -> ExportCall<()> {
  Server.answers.send_account(id, FirstAccount { place: "York", story, details })
}

pub fn seeing_nothing(id: Str) -> ExportCall<()> {
  Server.answers.saw_nothing(id, Seen.of(sighting_over("the Wheatbelt")))
}

// Has someone join, and send a first account with these ticks.
pub fn witness(name: Str, id: Str, details: List<Detail>) -> TestClient {
  member = joined(name)
  member.send(telling(id, details))
  member
}

// Has someone join, and say that they saw nothing.
pub fn onlooker(name: Str, id: Str) -> TestClient {
  member = joined(name)
  member.send(seeing_nothing(id))
  member
}

const already = "You've already answered this thread, and that can't be changed."

test "neither answer can be followed by another, even after a restart" with scenarios {
  play(() => {
    id = open_thread(signed_in("admin"))
    (ann, bo) = (witness("ann", id, [:green]), onlooker("bo", id))
    kill()
    start([])
    for member in [copy ann, bo] {
      expect member.send(telling(id, [:boom])) fails e and e.message == already
      expect member.send(seeing_nothing(id)) fails e and e.message == already
    }

    room = room_of(ann, id)
    expect room.witnesses.map(it => it.first.details) == [[:green]] and room.saw_nothing_count == 1
  })
}

test "of several answers that one person sends at once, just one is kept" with scenarios {
  play(() => {
    (id, ann) = (open_thread(signed_in("admin")), joined("ann"))
    simulate(only: [], () => {
      attempts = [telling(id, [:green]), seeing_nothing(id), telling(id, [:boom])]
      replies = tasks.map_index(attempts.size, i => ann.post_call(attempts[i]))
      expect replies.count(reply => reply.status() == 200) == 1
      room = room_of(ann, id)
      expect room.witnesses.size + room.saw_nothing_count == 1
    })
  })
}

test "an account is saved once, even if the server crashes or its disk fails" with scenarios {
  play(() => {
    id = open_thread(signed_in("admin"))
    same_call = joined("ann").with_header("idempotency-key", "first-account")
    _ = simulate(() => same_call.post_call(telling(id, [:green])))
    same_call.send(telling(id, [:green]))
    expect room_of(onlooker("bo", id), id).witnesses.size == 1
  })
}

test "a tick that's sent twice is saved once" with scenarios {
  play(() => {
    id = open_thread(signed_in("admin"))
    ann = witness("ann", id, [:boom, :green, :boom])
    expect room_of(ann, id).witnesses[0].first.details == [:green, :boom]
  })
}

test "nobody says that they saw nothing of a meteor whose date has since changed" with scenarios {
  play(() => {
    (admin, ann) = (signed_in("admin"), joined("ann"))
    id = open_thread(admin)
    change = calls.Edit.of(sighting_over("the Wheatbelt"), sighting_over("the Wheatbelt", 27))
    _ = admin.send(Server.threads.correct(id, change))
    expect ann.send(seeing_nothing(id)) fails e and e.code == "changed_elsewhere"
    expect ann.send(telling("99", [])) fails e and e.kind is :not_found
    ann.send(telling(id, []))
  })
}
