import calls { ExportCall }
import tasks
import test_tabs { css }
import server/scenarios { becomes_true, kill, start, wait }
import ./discussion
import ./helpers { Member, groups, joined, open_thread, room_of, signed_in, witness }
import ./main { play }
import ./moderation
import ./people
import ./samples { first_groups, five_witnesses, kims_thread, party_without_ann }
import ./threads

fn acts(reader: Member, id: Str) -> List<Act> { room_of(reader, id).decisions.map(it => it.act) }

test "a decision that's repeated changes nothing, even in a closed thread" with scenarios {
  play(() => {
    five = five_witnesses()
    (id, kim, ed) = (five.id, five.kim, five.ed)
    kim.send(Server.threads.set_closed(id, each(false, true)))
    before = room_of(ed, id).witnesses
    kim.send(Server.decisions.restore(id, ed.id))
    expect acts(ed, id).is_empty()

    for reason in [Reason.same_person, :same_person, :not_genuine] {
      kim.send(Server.decisions.set_aside(id, ed.id, reason))
    }

    expect room_of(ed, id).witnesses.map(it => it.standing.set_aside)
      == [none, none, none, none, :same_person]
    for _ in 0..2 { kim.send(Server.decisions.restore(id, ed.id)) }
    expect acts(ed, id) == [:set_aside(ed.id, :same_person), :restore(ed.id)]
    expect room_of(ed, id).witnesses == before
  })
}

test "an account that's set aside leaves every total until it's restored"
    with scenarios, test_tabs {
  play(() => {
    five = five_witnesses()
    (id, kim, ed) = (five.id, five.kim, five.ed)
    for _ in 0..2 {
      kim.send(Server.decisions.set_aside(id, ed.id, :same_person))
    }

    expect acts(ed, id).size == 1
    ed.send(Server.discussion.post(id, "What a smell."))
    expect ed.tell(id, []) fails e and e.message.contains("already answered")
    ed.add_later(id, :rumble)

    tab = ed.open_tab("/")
    expect tab.texts(css(".summary > *")) == ["4 witnesses · 1 post", "You gave an account"]
    tab.click("Meteor over the Wheatbelt")
    expect tab.texts(css(".stats > div")) == [
      "Witnesses 4",
      "Independent ticks 7",
      "Ticks after hearing 3",
      "Added later 0",
      "Saw nothing 1",
      "Set aside 1",
    ]
    expect groups(tab) == [
      "Independent, and backed up",
      "Green 3 sources 3 of 4 independent 1 had heard about it 0 added later",
      "A boom 2 sources 2 of 4 independent 0 had heard about it 0 added later",
      "Independent, from one source",
      "Fragments 1 source 1 of 4 independent 1 had heard about it 0 added later",
      "A smell 1 source 1 of 4 independent 0 had heard about it 0 added later",
      "Only from witnesses who had heard about it",
      "Sparks 0 sources 0 of 4 independent 1 had heard about it 0 added later",
      "Only after people talked",
    ]
    expect tab.has_text(css(".unreported"), "a rumble, a hiss or crackle,")
    expect tab.attribute(
      css("[data-verdict=one_source] li:last-child .bar > .independent"),
      "style",
    ) == "width: 25%;"

    tab.click("Accounts (5)")
    expect tab.texts(css(".account:has(.set-aside) :is(h3, .set-aside, .story, .tag)")) == [
      "ed #5",
      "Set aside: Same person as another account. Its ticks aren't counted.",
      "It crossed the sky.",
      "A smell",
      "Fragments",
      "A hiss or crackle",
      "A rumble",
    ]
    tab.click("Side by side")
    expect tab.texts(css("tbody td:first-child")) == ["ann #1", "bo #2", "cy #3", "di #4"]
    tab.click("Discussion (1)")
    expect tab.count(css(".talk .remembered")) == 0 and tab.is_visible("What a smell.")

    tab.visit("/meteors/{id}/details/smell")
    expect tab.texts(css(".stats dd")) == ["1", "1", "0", "0", "3"]
      and tab.texts(css(".who")) == ["cy #3"]
    expect tab.texts(css(".step")) == [
      "cy #3 ticked it before reading anything.",
      "ed #5 mentioned it in the discussion. What a smell.",
    ]

    tab.visit("/meteors/{id}")
    kim.send(Server.decisions.restore(id, ed.id))
    var restored = copy first_groups
    restored.insert(
      restored.size - 1,
      "A rumble 0 sources 0 of 5 independent 0 had heard about it 1 added later",
    )
    expect becomes_true(2s, () => groups(tab) == restored)
  })
}

test "the findings don't say that nobody reported a detail while any account is set aside"
    with scenarios, test_tabs {
  play(() => {
    five = five_witnesses()
    tab = five.ann.open_tab("/meteors/{five.id}")
    expect tab.has_text(css(".unreported"), "Nobody reported white,")

    // Others reported all that Bo did, so only the line's opening changes.
    before = copy tab.texts(css(".unreported"))[0]
    five.kim.send(Server.decisions.set_aside(five.id, five.bo.id, :not_genuine))
    after = before.replace("Nobody", "No account that counts")
    expect becomes_true(2s, () => tab.texts(css(".unreported")) == [after])
    five.kim.send(Server.decisions.restore(five.id, five.bo.id))
    expect becomes_true(2s, () => tab.texts(css(".unreported")) == [before])
  })
}

test "the findings say so when every account is set aside" with scenarios, test_tabs {
  play(() => {
    admin = signed_in("admin")
    id = open_thread(admin)
    admin.tell(id, [:green])
    admin.send(Server.decisions.set_aside(id, admin.id, :something_else))
    for name in ["findings", "grid"] {
      expect admin.open_tab("/meteors/{id}?tab={name}")
        .is_visible("Every account has been set aside.")
    }

    expect admin.open_tab("/meteors/{id}/details/green").has_text(css(".verdict"), "Not reported.")
  })
}

test "a coordinator sets an account aside and restores it, and everyone sees the record"
    with scenarios, test_tabs {
  play(() => {
    five = five_witnesses()
    address: Text = "/meteors/{five.id}?tab=accounts"
    (office, home) = (five.kim.open_tab(address), five.ann.open_tab(address))
    expect not home.is_visible("Set aside ed #5's account")
    home.click("Decisions (0)")
    expect home.is_visible("No coordinator has made a decision here.")

    office.click("Set aside ed #5's account")
    expect office.texts(css("dialog label"))
      == ["Not genuine", "Same person as another account", "Saw something else"]
    office.click("Set it aside")
    expect office.count(css("dialog .field-error")) == 1
    office.click("Same person as another account")
    office.click("Set it aside")
    expect becomes_true(2s, () => home.is_visible("Decisions (1)"))
    expect not home.is_visible("Restore ed #5's account")

    wait(1h)
    office.click("Restore ed #5's account")
    expect becomes_true(2s, () => home.is_visible("Decisions (2)"))
    expect home.texts(css(".record li")) == [
      "Set aside ed #5's account: Same person as another account By kim · 1 Mar 2027, 9:06 am",
      "Restored ed #5's account By kim · 1 Mar 2027, 10:06 am",
    ]
  })
}

test "a party is one source until it's dissolved, and its number isn't used again"
    with scenarios, test_tabs {
  play(() => {
    five = five_witnesses()
    (id, kim, ann, bo, cy) = (five.id, five.kim, five.ann.id, five.bo.id, five.cy.id)
    kim.send(Server.threads.set_closed(id, each(false, true)))
    kim.send(Server.decisions.make_party(id, [ann, bo]))
    tab = five.di.open_tab("/meteors/{id}")
    expect tab.texts(css(".stats dd")) == ["5", "8", "3", "2", "1", "0"]
    expect groups(tab)[..6] == [
      "Independent, and backed up",
      "Green 2 sources 3 of 5 independent 1 had heard about it 0 added later",
      "A smell 2 sources 2 of 5 independent 0 had heard about it 0 added later",
      "Independent, from one source",
      "A boom 1 source 2 of 5 independent 0 had heard about it 0 added later",
      "Fragments 1 source 1 of 5 independent 1 had heard about it 1 added later Grew in the telling",
    ]

    refusals: List<(List<Text>, Text)> = [
      ([bo, cy], "One of them is already in party 1."),
      ([], "Choose two or more witnesses."),
      ([cy], "Choose two or more witnesses."),
      ([cy, cy], "Choose each witness just once."),
    ]
    for (chosen, refusal) in refusals {
      expect kim.send(Server.decisions.make_party(id, chosen)) fails e and e.message == refusal
    }

    expect kim.send(Server.decisions.dissolve(id, 2)) fails e and e.kind is :not_found
    for _ in 0..2 { kim.send(Server.decisions.dissolve(id, 1)) }
    expect becomes_true(2s, () => groups(tab) == first_groups)
    tab.click("Decisions (2)")
    expect tab.texts(css(".record span"))
      == ["Made party 1: ann #1 and bo #2", "Dissolved party 1: ann #1 and bo #2"]

    // A late request to dissolve the first party leaves the second alone.
    kim.send(Server.decisions.make_party(id, [bo, cy]))
    kim.send(Server.decisions.dissolve(id, 1))
    expect parties(kim, id) == [none, 2, 2, none, none] and acts(kim, id).size == 3

    other_id = open_thread(kim)
    for member in [copy kim, copy five.ann] { member.tell(other_id, []) }
    kim.send(Server.decisions.make_party(other_id, [ann, kim.id]))
    expect parties(kim, other_id) == [1, 1]
  })
}

test "a coordinator makes a party and dissolves it, and each account shows which it's in"
    with scenarios, test_tabs {
  play(() => {
    five = five_witnesses()
    address: Text = "/meteors/{five.id}?tab=accounts"
    (office, home) = (five.kim.open_tab(address), five.cy.open_tab(address))
    expect not home.is_visible("Make a party")

    office.click("Make a party")
    office.type("Who watched together?", "bo")
    office.click("bo #2, York")
    office.click("Make it")
    expect office.has_text(css("dialog"), "Choose two or more witnesses.")
    office.type("Who watched together?", "ann")
    office.click("ann #1, York")
    office.click("Make it")
    expect office.texts(css(".parties li")) == ["Party 1: ann #1 and bo #2 Dissolve"]
    expect becomes_true(2s, () => home.is_visible("Decisions (1)"))
    expect home.texts(css(".account :is(h3, .badge)"))
      == ["ann #1", "Party 1", "bo #2", "Party 1", "cy #3", "You", "di #4", "ed #5"]
    expect not home.is_visible("Dissolve party 1")

    office.click("Make a party")
    office.type("Who watched together?", "York")
    expect office.texts(css("[role=option]")) == ["cy #3, York", "di #4, York", "ed #5, York"]
    office.press("escape")
    office.click("Cancel")

    home.visit("/meteors/{five.id}/details/boom")
    expect home.texts(css(".stats dd")) == ["1", "2", "0", "0", "3"]
    expect home.texts(css(".step"))[1]
      == "bo #2 ticked it before reading anything, as one of party 1."

    office.click("Dissolve party 1")
    expect office.count(css(".parties, .account .badge")) == 0
    expect becomes_true(2s, () => home.has_text(css(".verdict"), "Independent, and backed up."))
  })
}

fn parties(reader: Member, id: Str) -> List<Int?> {
  room_of(reader, id).witnesses.map(it => it.standing.party)
}

test "a party is a source only through an independent tick that counts" with scenarios, test_tabs {
  play(() => {
    five = party_without_ann()
    if each(false, true) {
      five.kim.send(Server.moderation.set_hidden(five.id, five.ann.id, true))
      signed_in("admin").send(Server.people.set_disabled(five.bo.id, true))
    }

    expect parties(five.cy, five.id) == [1, 1, none, 1, none]
    expect groups(five.cy.open_tab("/meteors/{five.id}")) == [
      "Independent, and backed up",
      "Green 2 sources 2 of 4 independent 1 had heard about it 0 added later",
      "A smell 2 sources 2 of 4 independent 0 had heard about it 0 added later",
      "Independent, from one source",
      "A boom 1 source 1 of 4 independent 0 had heard about it 0 added later",
      "Only from witnesses who had heard about it",
      "Fragments 0 sources 0 of 4 independent 1 had heard about it 1 added later",
      "Sparks 0 sources 0 of 4 independent 1 had heard about it 0 added later",
      "Only after people talked",
      "A hiss or crackle 0 sources 0 of 4 independent 0 had heard about it 1 added later",
    ]
  })
}

test "an account that's set aside can be put in a party, and is in it once restored"
    with scenarios, test_tabs {
  play(() => {
    (id, kim) = kims_thread()
    (_, bo) = (witness("ann", id, [:green]), witness("bo", id, [:green]))
    kim.send(Server.decisions.set_aside(id, bo.id, :not_genuine))

    tab = kim.open_tab("/meteors/{id}?tab=accounts")
    tab.click("Make a party")
    tab.type("Who watched together?", "York")
    expect tab.texts(css("[role=option]")) == ["ann #1, York", "bo #2, York"]
    for name in ["ann #1", "bo #2"] {
      tab.type("Who watched together?", name)
      tab.click("{name}, York")
    }

    tab.click("Make it")
    tab.click("Restore bo #2's account")
    findings = kim.open_tab("/meteors/{id}")
    expect groups(findings)[1..3] == [
      "Independent, from one source",
      "Green 1 source 2 of 2 independent 0 had heard about it 0 added later",
    ]

    tab.click("Dissolve party 1")
    expect becomes_true(
      2s,
      () => groups(findings)[..2] == [
        "Independent, and backed up",
        "Green 2 sources 2 of 2 independent 0 had heard about it 0 added later",
      ],
    )
  })
}

test "the side-by-side view has each party beside its members' names" with scenarios, test_tabs {
  play(() => {
    five = party_without_ann()
    five.kim.send(Server.decisions.make_party(five.id, [five.ed.id, five.cy.id]))
    tab = five.cy.open_tab("/meteors/{five.id}?tab=grid")
    names = css("tbody td:first-child")
    expect tab.texts(names) == ["bo #2 Party 1", "cy #3 Party 2", "di #4 Party 1", "ed #5 Party 2"]
    tab.type("Find a witness or a place", "ed")
    expect becomes_true(2s, () => tab.texts(names) == ["ed #5 Party 2"])

    tab.type("Find a witness or a place", "")
    five.kim.send(Server.decisions.dissolve(five.id, 1))
    expect becomes_true(
      2s,
      () => tab.texts(names) == ["bo #2", "cy #3 Party 2", "di #4", "ed #5 Party 2"],
    )
  })
}

test "of two parties that are made at once with the same witness, just one is saved"
    with scenarios {
  play(() => {
    (five, admin) = (five_witnesses(), signed_in("admin"))
    admin.see_nothing(five.id)
    simulate(only: [], () => {
      replies = tasks.map_index(2, i => match i {
        0 => five.kim.post_call(Server.decisions.make_party(five.id, [five.ann.id, five.bo.id]))
        else => admin.post_call(Server.decisions.make_party(five.id, [five.bo.id, five.cy.id]))
      })

      expect replies.count(reply => reply.status() == 200) == 1
      saved: List<Int?> = if replies[0].status() == 200 {
        [1, 1, none, none, none]
      } else {
        [none, 1, 1, none, none]
      }

      expect parties(admin, five.id) == saved and acts(admin, five.id).size == 1
      kill()
      start([])
      expect parties(admin, five.id) == saved and acts(admin, five.id).size == 1
    })
  })
}

// The status and words that the caller gets for each way of naming someone in a decision.
fn replies(caller: Member, id: Str, witness_id: Str, named: Str) -> List<(Int, Text)> {
  attempts: List<ExportCall<()>> = [
    Server.decisions.set_aside(id, named, :not_genuine),
    Server.decisions.restore(id, named),
    Server.decisions.make_party(id, [named]),
    Server.decisions.make_party(id, [named, named]),
    Server.decisions.make_party(id, [witness_id, named]),
    Server.decisions.dissolve(id, 1),
  ]

  attempts.map(attempt => {
    reply = caller.post_call(attempt)
    (reply.status(), reply.text_at("message"))
  })
}

test "a refused decision tells nothing of who has answered" with scenarios {
  play(() => {
    five = five_witnesses()
    (outsider, flo, gus) = (joined("lee", :coordinator), joined("flo"), joined("gus"))
    flo.see_nothing(five.id)
    for named in [copy five.ed.id, flo.id, gus.id, "nobody"] {
      expect replies(five.ann, five.id, five.cy.id, named)
        .all(it => it == (403, "You aren't allowed to do that."))
      expect replies(outsider, five.id, five.cy.id, named)
        .all(it => it == (403, "First send your own account, or say that you saw nothing."))
    }

    expect replies(five.kim, five.id, five.cy.id, flo.id)
      == replies(five.kim, five.id, five.cy.id, gus.id)
    expect replies(five.kim, five.id, five.cy.id, flo.id).all(((status, _)) => status == 404)
    expect acts(five.kim, five.id).is_empty()
  })
}
