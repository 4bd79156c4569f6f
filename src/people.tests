import test_tabs { css, open_tab }
import server/scenarios { TestClient, anonymous, checkpoint }
import ./account { mailed_code, signed_in }
import ./answers { adding, telling, witness }
import ./discussion
import ./main { play }
import ./people
import ./reset
import ./roles { Role }
import ./room { room_of }
import ./threads { open_thread }

// Returns someone whom the admin has invited, and their account's id.
pub fn invited(name: Str, role: Role = :member) -> (TestClient, Text) {
  (admin, since) = (signed_in("admin"), checkpoint())
  admin.send(Server.people.invite(name, "{name}@example.com", role))
  anonymous().send(Server.reset.set_password(mailed_code(name, since), "a-password"))
  (signed_in(name), id_of(admin, name))
}

pub fn id_of(staff: TestClient, name: Str) -> Text {
  everyone = staff.send(Server.people.list())
  copy (everyone.first_where(it => it.email == "{name}@example.com") else panic("not listed")).id
}

test "an admin invites someone as a coordinator, demotes them, and disables them"
    with scenarios, test_tabs {
  play(() => {
    (office, since) = (signed_in("admin").open_tab("/account"), checkpoint())
    office.click("People")
    office.type("Their name", "ann")
    office.type("Their email", "ann@example.com")
    office.type("Their role", "coordinator")
    office.click("Invite")
    anonymous().send(Server.reset.set_password(mailed_code("ann", since), "a-password"))

    ann = signed_in("ann")
    expect ann.send(Server.people.list()).size == 2
    office.click("Make ann@example.com member")
    expect ann.send(Server.people.list()) fails e and e.kind is :forbidden
    office.click("Disable ann@example.com")
    expect ann.send(Server.people.list()) fails e and e.kind is :signed_out
  })
}

test "a disabled member's account, later details and posts stay, and still count"
    with scenarios, test_tabs {
  play(() => {
    (admin, (ann, ann_id)) = (signed_in("admin"), invited("ann"))
    id = open_thread(admin)
    ann.send(telling(id, [:green]))
    ann.send(adding(id, :boom, "Like a car door."))
    ann.send(Server.discussion.post(id, "Did anyone else hear it?"))
    bo = witness("bo", id, [:green])
    (room, sheet) = (room_of(bo, id), bo.get("/downloads/{id}").body)

    admin.send(Server.people.set_disabled(ann_id, true))
    expect ann.send(Server.room.contents(id)) fails e and e.kind is :signed_out
    expect room_of(bo, id) == room and bo.get("/downloads/{id}").body == sheet
    expect bo.open_tab("/").texts(css(".standing")) == ["2 witnesses · 1 post You gave an account"]
    expect bo.open_tab("/meteors/{id}").texts(css("[data-verdict] li"))
      == ["Green 2 of 2 before reading", "A boom 0 of 2 before reading 1 added later"]

    // Coming back doesn't give her a second first account.
    admin.send(Server.people.set_disabled(ann_id, false))
    expect signed_in("ann").send(telling(id, [:boom])) fails e and e.message.contains("already")
  })
}

test "an invitation can be withdrawn, but not one that a witness has accepted" with scenarios {
  play(() => {
    (admin, (ann, ann_id)) = (signed_in("admin"), invited("ann"))
    id = open_thread(admin)
    ann.send(telling(id, [:green]))
    admin.send(Server.people.invite("bo", "bo@example.com", :member))
    admin.send(Server.people.withdraw(id_of(admin, "bo")))
    expect admin.post_call(Server.people.withdraw(ann_id)).status() == 409
    expect admin.send(Server.people.list()).map(it => it.name).sorted() == ["Admin", "ann"]
    expect room_of(ann, id).witnesses.map(it => it.name) == ["ann"]
  })
}

test "staff can't give a role, or change their equals or an admin" with scenarios {
  play(() => {
    ((ann, _), _) = (invited("ann", :coordinator), invited("bo", :coordinator))
    inviting = Server.people.invite("cy", "cy@example.com", :coordinator)
    expect ann.send(inviting) fails e and e.kind is :forbidden
    for person in ann.send(Server.people.list()) {
      expect ann.send(Server.people.set_disabled(person.id, true)) fails e and e.kind is :forbidden
    }
  })
}

test "an admin can disable another, even the first, but not themselves" with scenarios {
  play(() => {
    ((ann, ann_id), first) = (invited("ann", :admin), signed_in("admin"))
    ann.send(Server.people.set_disabled(id_of(ann, "admin"), true))
    expect first.send(Server.people.list()) fails e and e.kind is :signed_out
    expect ann.send(Server.people.set_disabled(ann_id, true)) fails e and e.kind is :forbidden
  })
}
