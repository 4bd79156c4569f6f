import tasks
import test_tabs { BrowserTab, css }
import server/scenarios { becomes_true, kill, start, wait }
import ./discussion
import ./helpers {
  about_to_send, correct, groups, joined, onlooker, open_thread, room_of, send_account_by_form,
  sighting_over, signed_in, ticking, witness, write_account,
}
import ./main { play }
import ./room
import ./samples { kims_thread }
import ./threads

const already = "You've already answered this thread, and that can't be changed."

test "neither answer can be followed by another, even after a restart" with scenarios {
  play(() => {
    id = open_thread(signed_in("admin"))
    (ann, bo) = (witness("ann", id, [:green]), onlooker("bo", id))
    kill()
    start([])
    for member in [copy ann, bo] {
      expect member.tell(id, [:boom]) fails e and e.message == already
      expect member.see_nothing(id) fails e and e.message == already
    }

    room = room_of(ann, id)
    expect room.witnesses.map(it => it.first.details) == [[:green]] and room.saw_nothing_count == 1
  })
}

test "of several answers that one person sends at once, just one is kept" with scenarios {
  play(() => {
    (id, ann) = (open_thread(signed_in("admin")), joined("ann"))
    attempts = [
      ann.telling(id, ticking([:green])),
      ann.seeing_nothing(id),
      ann.telling(id, ticking([:boom])),
    ]
    simulate(only: [], () => {
      replies = tasks.map_index(attempts.size, i => ann.post_call(attempts[i]))
      expect replies.count(reply => reply.status() == 200) == 1
      room = room_of(ann, id)
      expect room.witnesses.size + room.saw_nothing_count == 1
    })
  })
}

test "an account is saved once, even if the server crashes or its disk fails" with scenarios {
  play(() => {
    (id, ann) = (open_thread(signed_in("admin")), joined("ann"))
    call = ann.telling(id, ticking([:green]))
    with_one_key = ann.client.with_header("idempotency-key", "first-account")
    _ = simulate(() => with_one_key.post_call(call))
    with_one_key.send(call)
    expect room_of(onlooker("bo", id), id).witnesses.size == 1
  })
}

test "a tick that's sent twice is saved once" with scenarios {
  play(() => {
    id = open_thread(signed_in("admin"))
    ann = witness("ann", id, [:boom, :green, :boom])
    expect room_of(ann, id).witnesses[0].first.details == [:green, :boom]
  })
}

test "an account has to say whether its witness had heard, and keeps that answer" with scenarios {
  play(() => {
    (id, ann) = (open_thread(signed_in("admin")), joined("ann"))
    expect ann.tell(id, [:green], had_heard: :not_asked) fails e
      and e.message == "Say whether you'd already heard about it."
    expect ann.send(Server.room.contents(id)) is none

    ann.tell(id, [:green], had_heard: :yes)
    expect ann.tell(id, [:green], had_heard: :no) fails e and e.message == already
    expect room_of(ann, id).witnesses.map(it => it.first.had_heard) == [:yes]
  })
}

test "neither answer is taken once any part of its place or time has changed" with scenarios {
  play(() => {
    (admin, ann) = (signed_in("admin"), joined("ann"))
    id = open_thread(admin)
    stale_calls = [ann.seeing_nothing(id), ann.telling(id, ticking([]))]
    corrected = each(
      sighting_over("Cue"),
      sighting_over("the Wheatbelt", "2027-02-27"),
      sighting_over("the Wheatbelt", time_of_day: "21:43"),
      sighting_over("the Wheatbelt", city: :darwin),
    )
    correct(admin, id, corrected)
    for stale in stale_calls {
      expect ann.send(stale) fails e and e.code == "changed_elsewhere"
    }

    to_no_thread = Server.answers.send_account("99", Seen.of(corrected), ticking([]))
    expect ann.send(to_no_thread) fails e and e.kind is :not_found
    ann.tell(id, [])
  })
}

test "a later detail is refused if it's a repeat, or isn't from a witness" with scenarios {
  play(() => {
    id = open_thread(signed_in("admin"))
    ann = witness("ann", id, [:green])
    ann.add_later(id, :boom)
    for reported in [Detail.green, Detail.boom] {
      expect ann.add_later(id, reported) fails e and e.message.contains("already reported")
    }

    expect onlooker("bo", id).add_later(id, :boom) fails e and e.message.contains("saw nothing")
    expect joined("cy").add_later(id, :boom) fails e and e.message.starts_with("First send")
  })
}

test "a detail that's added from two devices at once is kept once" with scenarios {
  play(() => {
    id = open_thread(signed_in("admin"))
    ann = witness("ann", id, [])
    simulate(only: [], () => {
      attempts = [Detail.boom, :smell, :boom].map(it => Server.answers.add_later(id, it, ""))
      _ = tasks.map_index(attempts.size, i => ann.post_call(attempts[i]))
      added = room_of(ann, id).witnesses[0].additions.map(it => Text(it.detail.name))
      expect added.sorted() == ["boom", "smell"]
    })
  })
}

test "a closed thread takes first answers, but no later details" with scenarios {
  play(() => {
    admin = signed_in("admin")
    id = open_thread(admin)
    admin.send(Server.threads.set_closed(id, true))
    (ann, _) = (witness("ann", id, [:green]), onlooker("bo", id))
    expect ann.add_later(id, :boom) fails e and e.message.contains("closed this discussion")
    admin.send(Server.threads.set_closed(id, false))
    ann.add_later(id, :boom)
  })
}

// ## Through the page

test "the form asks whether they had heard, and keeps what was typed until they say"
    with scenarios, test_tabs {
  play(() => {
    (id, ann) = (open_thread(signed_in("admin")), joined("ann"))
    tab = ann.open_tab("/meteors/{id}")
    expect tab.texts(css(".had-heard :is(legend, small)")) == [
      "Had you already seen a video of it, or read or heard anyone else's description?",
      "Merely knowing that there was a meteor is a no.",
    ]
    expect not tab.is_checked("Yes") and not tab.is_checked("No")

    tab.type("Where were you?", "Northam")
    tab.type("What happened?", "Very quick.")
    tab.click("Green")
    tab.click("Send my account")
    expect tab.count(css(".had-heard .field-error")) == 1 and not tab.is_visible("Send it")
    expect ann.send(Server.room.contents(id)) is none
    expect tab.value("Where were you?") == "Northam"
      and tab.value("What happened?") == "Very quick."
    expect tab.is_checked("Green")

    (button, verb, shown) = each(("Yes", "had", "yes"), ("No", "hadn't", "no"))
    tab.click(button)
    tab.click("Send my account")
    expect tab.has_text(css("dialog"), "You {verb} already seen a video")
    tab.click("Send it")
    tab.click("Accounts (1)")
    expect tab.texts(css(".account .had-heard")) == ["Had heard about it: {shown}"]
  })
}

test "a witness sees nothing of the others until they've sent their own" with scenarios, test_tabs {
  play(() => {
    id = open_thread(signed_in("admin"))
    _ = witness("ann", id, [:fragments])
    tab = joined("bo").open_tab("/meteors/{id}")
    write_account(tab, "Very quick.")
    tab.click("Green")
    tab.click("A boom")
    tab.click("Send my account")
    expect tab.has_text(css("dialog"), "You ticked green and a boom.")
    tab.click("Keep writing")
    expect not tab.screen().contains("It crossed the sky.")

    tab.click("A boom")
    send_account_by_form(tab)
    tab.click("Accounts (2)")
    expect tab.texts(css(".story")) == ["It crossed the sky.", "Very quick."]
    expect tab.texts(css(".first-ticks")) == ["Fragments", "Green"]
    expect tab.is_visible("Northam · written 19 hours after the meteor")
  })
}

test "the form reads the same whatever the story says" with scenarios, test_tabs {
  play(() => {
    (id, ann) = (open_thread(signed_in("admin")), joined("ann"))
    tab = ann.open_tab("/meteors/{id}")
    stories = [
      "I was out having a smoke in the Blue Mountains, and saw it for a split second",
      "It kept flashing and there was a booming noise",
      "It was green",
    ]
    screens = stories.map(story => {
      write_account(tab, story)
      wait(2s)
      tab.screen().replace(story, "")
    })

    for screen in screens { expect screen == screens[0] }
    expect tab.texts(css("form :is(.only-ticks, .choices legend)"))[..2]
      == ["Only ticks are counted, so tick a detail even if your story describes it.", "Colour"]

    tab.click("Send my account")
    expect tab.has_text(css("dialog"), "You ticked nothing.")
    tab.click("Send it")
    ann.send(Server.discussion.post(id, "It was green"))
    tab.visit("/meteors/{id}/details/green")
    expect tab.has_text(css(".verdict"), "Not reported.")
    expect tab.texts(css(".step blockquote")) == ["It was green"]
  })
}

type FewDetails = List<Detail> where it.size <= 3

// All that the page says as someone writes this story and comes to send it, but for the story.
fn said_about(tab: BrowserTab, story: Str) -> List<Text> {
  tab.type("What happened?", story)
  wait(2s)
  writing = tab.screen()
  tab.click("Send my account")
  asking = tab.screen()
  tab.click("Keep writing")
  [writing, asking].map(screen => screen.replace(story, ""))
}

test "nothing in a story prompts a detail" (described: FewDetails, ticked: FewDetails)
    with scenarios, test_tabs {
  set_time_limit(2m)
  play(() => {
    tab = joined("ann").open_tab("/meteors/{open_thread(signed_in("admin"))}")
    write_account(tab, "")
    for detail in ticked { tab.click(detail.label) }
    words = described.map(detail => Text("{detail.label}. {detail.hint}."))
    expect said_about(tab, "I saw it. {words.join(" ")}") == said_about(tab, "I saw it.")
  })
}

test "a blank story is refused, and an unsent one outlasts a reload" with scenarios, test_tabs {
  play(() => {
    tab = joined("ann").open_tab("/meteors/{open_thread(signed_in("admin"))}")
    write_account(tab, " ")
    tab.click("Send my account")
    expect tab.is_visible("Describe it in up to 5,000 characters.")
    write_account(tab, "Half a story")
    tab.click("Sparks")
    wait(2s)
    tab.reload()
    expect tab.value("What happened?") == "Half a story" and tab.is_checked("Sparks")
    expect tab.is_checked("No")
  })
}

test "an account gets in once, whatever the network does" with scenarios, test_tabs {
  play(() => {
    tab = joined("ann").open_tab("/meteors/{open_thread(signed_in("admin"))}")
    write_account(tab, "Very quick.")
    tab.click("Send my account")
    tab.set_network(each(:lost_request(1), :lost_reply(1), :repeat(5s)))
    tab.click("Send it")
    wait(45s)
    tab.click("Accounts (1)")
    expect tab.texts(css(".story")) == ["Very quick."] and not tab.screen().contains(already)
    expect not tab.screen().lower_ascii().contains("saved")

    // No draft is left over.
    tab.click("Findings")
    tab.reload()
    expect not tab.screen().contains("Very quick.")
  })
}

test "saying that you saw nothing asks first, and opens your other tabs too"
    with scenarios, test_tabs {
  play(() => {
    (ann, id) = (joined("ann"), open_thread(signed_in("admin")))
    (laptop, phone) =
      (ann.open_tab("/meteors/{id}"), ann.open_tab("/meteors/{id}", browser: "phone"))
    laptop.click("I saw nothing")
    laptop.click("Cancel")
    expect ann.send(Server.room.contents(id)) is none

    laptop.click("I saw nothing")
    laptop.click("That's right")
    expect laptop.is_visible("Nobody has given an account yet.")
    expect becomes_true(2s, () => not phone.is_visible("Send my account"))
  })
}

test "a detail that's remembered later is kept apart from the first ticks"
    with scenarios, test_tabs {
  play(() => {
    id = open_thread(signed_in("admin"))
    tab = witness("ann", id, [:green]).open_tab("/meteors/{id}?tab=accounts")
    wait(3h)
    tab.click("Add a detail")
    expect tab.count(css("dialog input[value=green]")) == 0
    tab.click("A boom")
    tab.type("What brought it back? (optional)", "I'd taken it for a car door.")
    tab.click("Add it")
    expect tab.texts(css(".first-ticks")) == ["Green"]
    expect tab.texts(css(".later-ticks li"))
      == ["A boom 3 hours later I'd taken it for a car door."]
    expect not onlooker("bo", id).open_tab("/meteors/{id}").is_visible("Add a detail")
  })
}

test "once every detail is reported, none is offered or listed as unreported"
    with scenarios, test_tabs {
  play(() => {
    (id, _) = kims_thread()
    tab = witness("ann", id, Detail.all.filter(it => it is not :smell)).open_tab("/meteors/{id}")
    expect tab.texts(css(".unreported")) == ["Nobody reported a smell."]
    tab.click("Add a detail")
    expect tab.texts(css("dialog .choice b")) == ["A smell"]
    tab.click("A smell")
    tab.click("Add it")
    expect tab.count(css(".unreported")) == 0 and not tab.is_visible("Add a detail")
    expect groups(tab).reversed()[..2] == [
      "A smell 0 sources 0 of 1 independent 0 had heard about it 1 added later",
      "Only after people talked",
    ]
  })
}

test "an account that's overtaken by the same person's other answer is refused in words"
    with scenarios, test_tabs {
  play(() => {
    (ann, id) = (joined("ann"), open_thread(signed_in("admin")))
    tab = ann.open_tab("/meteors/{id}")
    write_account(tab, "Very quick.")
    tab.click("Send my account")
    tab.set_network(:late_request(2s))
    tab.click("Send it")
    ann.see_nothing(id)
    expect becomes_true(10s, () => tab.screen().contains(already))
    expect room_of(ann, id).witnesses.is_empty()
  })
}

test "a story that was never sent can still be read after answering on another device"
    with scenarios, test_tabs {
  play(() => {
    (ann, id) = (joined("ann"), open_thread(signed_in("admin")))
    laptop = ann.open_tab("/meteors/{id}")
    write_account(laptop, "The long version")
    wait(2s)
    laptop.close()
    ann.tell(id, [], "The short version")
    expect ann.open_tab("/meteors/{id}").screen().contains("The long version")
  })
}

const now_cue: List<Text> = [
  "Your answer wasn't taken, because the place or time has been corrected.",
  "Meteor over Cue",
  "Saturday 20 February 2027, 9:42 pm Perth time",
  "Check whether you saw this one, and then answer again. All that you entered is still here.",
]

test "an account is refused once after a correction, and either answer can follow"
    with scenarios, test_tabs {
  play(() => {
    ((id, kim), fay) = (kims_thread(), joined("fay"))
    tab = about_to_send(fay, id)

    // The correction reaches her page before she confirms, or overtakes her account on its way.
    if each(true, false) {
      correct(kim, id, sighting_over("Cue", "2027-02-20"))
      wait(2s)
      tab.click("Send it")
    } else {
      tab.set_network(:late_request(2s))
      tab.click("Send it")
      correct(kim, id, sighting_over("Cue", "2027-02-20"))
      tab.set_network(:ok)
    }

    wait(5s)
    expect fay.send(Server.room.contents(id)) is none and room_of(kim, id).witnesses.is_empty()
    expect tab.texts(css(".corrected p")) == now_cue
    expect tab.value("Where were you?") == "Northam"
      and tab.value("What happened?") == "Very quick."
    expect tab.is_checked("No") and tab.is_checked("Green")

    if each(true, false) {
      send_account_by_form(tab)
      expect room_of(fay, id).witnesses.map(it => it.first) == [
        FirstAccount { place: "Northam", story: "Very quick.", details: [:green], had_heard: :no },
      ]
    } else {
      tab.click("I saw nothing")
      tab.click("That's right")
      expect room_of(fay, id).saw_nothing_count == 2 and room_of(fay, id).witnesses.is_empty()
    }
  })
}

test "saying that you saw nothing is refused in the same way, and an account can follow"
    with scenarios, test_tabs {
  play(() => {
    ((id, kim), fay) = (kims_thread(), joined("fay"))
    tab = fay.open_tab("/meteors/{id}")
    tab.click("I saw nothing")
    correct(kim, id, sighting_over("Cue", "2027-02-20"))
    wait(2s)
    tab.click("That's right")
    expect tab.texts(css(".corrected p")) == now_cue
    expect fay.send(Server.room.contents(id)) is none

    write_account(tab, "Very quick.")
    send_account_by_form(tab)
    expect tab.is_visible("Accounts (1)")
  })
}

test "each correction stops one try, even if the form was only begun" with scenarios, test_tabs {
  play(() => {
    ((id, kim), fay) = (kims_thread(), joined("fay"))
    tab = fay.open_tab("/meteors/{id}")
    tab.type("Where were you?", "Northam")
    correct(kim, id, sighting_over("Cue", "2027-02-20"))
    wait(2s)
    tab.type("What happened?", "Very quick.")
    tab.click("No")
    send_account_by_form(tab)
    expect tab.texts(css(".corrected p")) == now_cue

    correct(kim, id, sighting_over("Eucla", "2027-02-21"))
    wait(2s)
    send_account_by_form(tab)
    expect tab.texts(css(".corrected p"))[1..3]
      == ["Meteor over Eucla", "Sunday 21 February 2027, 9:42 pm Perth time"]
    expect fay.send(Server.room.contents(id)) is none

    send_account_by_form(tab)
    expect tab.is_visible("Accounts (1)") and tab.count(css(".corrected")) == 0
    expect room_of(kim, id).witnesses.map(it => it.first.place) == ["Northam"]
  })
}

test "a correction that comes during an outage still stops the next try" with scenarios, test_tabs {
  play(() => {
    ((id, kim), fay) = (kims_thread(), joined("fay"))
    tab = about_to_send(fay, id)
    tab.set_network(:offline)
    tab.click("Send it")
    correct(kim, id, sighting_over("Cue", "2027-02-20"))
    wait(1m)
    tab.set_network(:ok)
    wait(each(0s, 1m))
    send_account_by_form(tab)
    expect becomes_true(5s, () => tab.texts(css(".corrected p")) == now_cue)
    expect fay.send(Server.room.contents(id)) is none
  })
}

test "closing a thread doesn't stop an account that's about to be sent" with scenarios, test_tabs {
  play(() => {
    ((id, kim), fay) = (kims_thread(), joined("fay"))
    tab = about_to_send(fay, id)
    kim.send(Server.threads.set_closed(id, true))
    wait(2s)
    tab.click("Send it")
    expect tab.is_visible("Accounts (1)")
  })
}
