import calls { ExportCall }
import server/scenarios { TestClient }
import ./answers { seeing_nothing }
import ./main { play }
import ./people { invited }
import ./room { five_witnesses, room_of }
import ./threads

fn acts(reader: TestClient, id: Str) -> List<Act> {
  room_of(reader, id).decisions.map(it => it.act)
}

test "a decision that's repeated changes nothing, even in a closed thread" with scenarios {
  play(() => {
    five = five_witnesses()
    (id, clerk, (ed, ed_id)) = (five.id, five.clerk, five.ed)
    clerk.send(Server.threads.set_closed(id, each(false, true)))
    before = room_of(ed, id).witnesses
    clerk.send(Server.decisions.restore(id, ed_id))
    expect acts(ed, id).is_empty()

    for reason in [Reason.same_person, :same_person, :not_genuine] {
      clerk.send(Server.decisions.set_aside(id, ed_id, reason))
    }

    expect room_of(ed, id).witnesses.map(it => it.standing.set_aside)
      == [none, none, none, none, :same_person]
    for _ in 0..2 { clerk.send(Server.decisions.restore(id, ed_id)) }
    expect acts(ed, id) == [:set_aside(ed_id, :same_person), :restore(ed_id)]
    expect room_of(ed, id).witnesses == before
  })
}

// Each decision that names this person, with the caller's status and words for it.
fn replies(caller: TestClient, id: Str, named: Str) -> List<(Int, Text)> {
  attempts: List<ExportCall<()>> = [
    Server.decisions.set_aside(id, named, :not_genuine),
    Server.decisions.restore(id, named),
  ]

  attempts.map(attempt => {
    reply = caller.post_call(attempt)
    (reply.status(), reply.text_at("message"))
  })
}

test "a refused decision tells nothing of who has answered" with scenarios {
  play(() => {
    five = five_witnesses()
    ((outsider, _), (flo, flo_id), (_, gus_id)) =
      (invited("lee", :coordinator), invited("flo"), invited("gus"))
    flo.send(seeing_nothing(five.id))
    for named in [copy five.ed.1, copy flo_id, copy gus_id, "nobody"] {
      expect replies(five.ann.0, five.id, named)
        .all(it => it == (403, "You aren't allowed to do that."))
      expect replies(outsider, five.id, named)
        .all(it => it == (403, "First send your own account, or say that you saw nothing."))
    }

    expect replies(five.clerk, five.id, flo_id) == replies(five.clerk, five.id, gus_id)
    expect replies(five.clerk, five.id, flo_id).all(((status, _)) => status == 404)
    expect acts(five.clerk, five.id).is_empty()
  })
}
