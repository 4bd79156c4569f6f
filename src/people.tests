import tasks
import test_tabs { css }
import server/scenarios { anonymous, checkpoint }
import ./account
import ./decisions
import ./discussion
import ./helpers {
  Member, id_of, invited, joined, mailed_code, open_thread, room_of, signed_in, witness,
}
import ./main { play }
import ./people
import ./reset
import ./roles { Role }
import ./room
import ./samples { kims_thread }
import ./threads

test "an admin invites someone as a coordinator, demotes them, and disables them"
    with scenarios, test_tabs {
  play(() => {
    (office, since) = (signed_in("admin").open_tab("/account"), checkpoint())
    office.click("People")
    office.type("Their name", "ann")
    office.type("Their email", "ann@example.com")
    office.type("Their role", "coordinator")
    office.click("Invite")
    anonymous().send(Server.reset.set_password(mailed_code("ann", since), "a-password"))

    ann = signed_in("ann")
    expect ann.send(Server.people.list()).size == 2
    office.click("Make ann@example.com member")
    expect ann.send(Server.people.list()) fails e and e.kind is :forbidden
    office.click("Disable ann@example.com")
    expect ann.send(Server.people.list()) fails e and e.kind is :signed_out
  })
}

test "a coordinator who is demoted keeps her earlier badge and decision, but has no buttons"
    with scenarios, test_tabs {
  play(() => {
    (id, kim) = kims_thread()
    ann = witness("ann", id, [])
    kim.send(Server.discussion.post(id, "One"))
    kim.send(Server.decisions.set_aside(id, ann.id, :not_genuine))
    signed_in("admin").send(Server.people.set_role(kim.id, :member))
    kim.send(Server.discussion.post(id, "Two"))

    tab = kim.open_tab("/meteors/{id}?tab=discussion")
    expect tab.texts(css(".post :is(h3, .badge, .words)"))
      == ["kim", "Coordinator", "One", "kim", "Two"]
    tab.click("Decisions (1)")
    expect tab.texts(css(".record li"))
      == ["Set aside ann #1's account: Not genuine By kim · 1 Mar 2027, 9:00 am"]
    tab.click("Accounts (1)")
    expect tab.texts(css(".account h3")) == ["ann #1"] and tab.count(css(".account button")) == 0
  })
}

test "a disabled member's account, later details and posts stay, and still count"
    with scenarios, test_tabs {
  play(() => {
    (admin, ann) = (signed_in("admin"), joined("ann"))
    id = open_thread(admin)
    ann.tell(id, [:green])
    ann.add_later(id, :boom, "Like a car door.")
    ann.send(Server.discussion.post(id, "Did anyone else hear it?"))
    bo = witness("bo", id, [:green])
    (room, sheet) = (room_of(bo, id), bo.download(id).body)

    admin.send(Server.people.set_disabled(ann.id, true))
    expect ann.send(Server.room.contents(id)) fails e and e.kind is :signed_out
    expect room_of(bo, id) == room and bo.download(id).body == sheet
    expect bo.open_tab("/").texts(css(".summary")) == ["2 witnesses · 1 post You gave an account"]
    expect bo.open_tab("/meteors/{id}").texts(css("[data-verdict] li")) == [
      "Green 2 sources 2 of 2 independent 0 had heard about it 0 added later",
      "A boom 0 sources 0 of 2 independent 0 had heard about it 1 added later",
    ]

    // Coming back doesn't give her a second first account.
    admin.send(Server.people.set_disabled(ann.id, false))
    expect signed_in("ann").tell(id, [:boom]) fails e and e.message.contains("already")
  })
}

test "an invitation can be withdrawn, but not one that a witness has accepted" with scenarios {
  play(() => {
    (admin, ann) = (signed_in("admin"), invited("ann"))
    id = open_thread(admin)
    ann.tell(id, [:green])
    admin.send(Server.people.invite("bo", "bo@example.com", :member))
    admin.send(Server.people.withdraw(id_of(admin, "bo")))
    expect admin.post_call(Server.people.withdraw(ann.id)).status() == 409
    expect admin.send(Server.people.list()).map(it => it.name).sorted() == ["Admin", "ann"]
    expect room_of(ann, id).witnesses.map(it => it.name) == ["ann"]
  })
}

test "staff can't give a role, or change their equals or an admin" with scenarios {
  play(() => {
    (ann, _) = (joined("ann", :coordinator), joined("bo", :coordinator))
    inviting = Server.people.invite("cy", "cy@example.com", :coordinator)
    expect ann.send(inviting) fails e and e.kind is :forbidden
    for person in ann.send(Server.people.list()) {
      expect ann.send(Server.people.set_disabled(person.id, true)) fails e and e.kind is :forbidden
    }
  })
}

test "an admin can disable another, even the first, but not themselves" with scenarios {
  play(() => {
    (ann, first) = (joined("ann", :admin), signed_in("admin"))
    ann.send(Server.people.set_disabled(first.id, true))
    expect first.send(Server.people.list()) fails e and e.kind is :signed_out
    expect ann.send(Server.people.set_disabled(ann.id, true)) fails e and e.kind is :forbidden
  })
}

fn name_of(staff: Member, id: Str) -> Text {
  copy (staff.send(Server.people.list()).first_where(it => it.id == id)
    else panic("not listed")).name
}

test "a coordinator renames a disabled member, on all that they've written"
    with scenarios, test_tabs {
  play(() => {
    (kim, ann) = (joined("kim", :coordinator), joined("ann"))
    id = open_thread(kim)
    ann.tell(id, [:green])
    ann.send(Server.discussion.post(id, "Did anyone else see it?"))
    bo = witness("bo", id, [:green])
    kim.send(Server.people.set_disabled(ann.id, true))
    (listed, sheet) = (bo.send(Server.threads.list()), bo.download(id).body)

    office = kim.open_tab("/people")
    office.click("Rename ann@example.com")
    expect office.value("New name") == "ann"
    for refused in [Text(" "), "a".repeat(101)] {
      office.type("New name", refused)
      office.click("Change name")
      expect office.is_visible("Enter a name of up to 100 characters.")
      body = `{"id":"ID","change":{"was":"ann","now":"NAME"}}`
        .replace("ID", ann.id)
        .replace("NAME", refused)
      expect kim.client.post("/_calls/people/rename", body).contains("up to 100 characters")
      expect name_of(kim, ann.id) == "ann"
    }

    office.type("New name", "A witness")
    office.click("Change name")
    expect office.count(css("dialog")) == 0 and office.is_visible("A witness")

    expect bo.open_tab("/meteors/{id}?tab=accounts").texts(css(".account h3"))
      == ["A witness #1", "bo #2"]
    expect bo.open_tab("/meteors/{id}?tab=discussion").is_visible("A witness")
    expect bo.download(id).body == sheet.replace("\nann,", "\nA witness,")
    expect bo.send(Server.threads.list()) == listed
    expect bo.open_tab("/meteors/{id}").texts(css("[data-verdict] li"))
      == ["Green 2 sources 2 of 2 independent 0 had heard about it 0 added later"]
    expect kim.send(Server.room.contents(id)) is none
  })
}

test "someone who has been renamed may change it again, unless they're disabled" with scenarios {
  play(() => {
    (admin, ann) = (signed_in("admin"), joined("ann"))
    _ = admin.send(Server.people.rename(ann.id, Edit.of("ann", "Admin")))
    expect ann.send(Server.account.rename(Edit.of("Admin", "Ann"))) == "Ann"
    expect admin.send(Server.people.rename(ann.id, Edit.of("Admin", "Late"))) fails e
      and e.code == "changed_elsewhere"

    admin.send(Server.people.set_disabled(ann.id, true))
    expect ann.send(Server.account.rename(Edit.of("Ann", "Rude"))) fails e and e.kind is :signed_out
    expect name_of(admin, ann.id) == "Ann"
    expect admin.send(Server.people.rename("nobody", Edit.of("Ann", "A"))) fails e
      and e.kind is :not_found
  })
}

type Membership = active | disabled | invited

test "each person may rename just those whom they may disable or enable" with scenarios {
  (role, their_role) = (each(Role.all), each(Role.all))
  membership = each(Membership.all)
  play(() => {
    (admin, ann) = (signed_in("admin"), joined("ann", role))
    if membership is :invited {
      admin.send(Server.people.invite("bo", "bo@example.com", their_role))
    } else {
      _ = joined("bo", their_role)
    }

    bo_id = id_of(admin, "bo")
    if membership is :disabled { admin.send(Server.people.set_disabled(bo_id, true)) }

    is_allowed = role is :admin or (role is :coordinator and their_role is :member)
    status = if is_allowed { 200 } else { 403 }
    if membership is :invited and not is_allowed {
      expect ann.post_call(Server.people.invite("Other", "bo@example.com", :member)).status() == 403
    }

    expect ann.post_call(Server.people.rename(bo_id, Edit.of("bo", "A witness"))).status() == status
    expect name_of(admin, bo_id) == if is_allowed { "A witness" } else { "bo" }
    expect ann.post_call(Server.people.set_disabled(bo_id, membership is not :disabled)).status()
      == status

    // Nobody can disable themselves, and their own name is in their settings.
    expect ann.post_call(Server.people.rename(ann.id, Edit.of("ann", "Ann"))).status() == 403
  })
}

test "of several changes to a name at once, just one is saved" with scenarios {
  play(() => {
    (admin, kim, ann) = (signed_in("admin"), joined("kim", :coordinator), joined("ann"))
    simulate(only: [], () => {
      names: List<UserName> = ["A witness", "Someone", "Rude"]
      replies = tasks.map_index(names.size, i => match i {
        0 => admin.post_call(Server.people.rename(ann.id, Edit.of("ann", names[i])))
        1 => kim.post_call(Server.people.rename(ann.id, Edit.of("ann", names[i])))
        else => ann.post_call(Server.account.rename(Edit.of("ann", names[i])))
      })

      expect replies.map(reply => reply.status() == 200)
        == names.map(name => name == name_of(admin, ann.id))
      expect name_of(admin, ann.id) != "ann"
    })
  })
}
