import test_tabs { css }
import server/scenarios { anonymous, becomes_true, wait }
import ./discussion
import ./helpers {
  correct, groups, joined, onlooker, open_thread, room_of, sighting_over, signed_in, witness,
}
import ./main { play }
import ./samples { busy_thread, first_groups, five_witnesses, kims_thread }

test "a thread is sealed until it's answered, even to the admin who opened it" with scenarios {
  play(() => {
    admin = signed_in("admin")
    (id, other_id) = (open_thread(admin), open_thread(admin))
    _ = witness("ann", id, [:green])
    for outsider in [copy admin, joined("bo"), onlooker("cy", other_id)] {
      expect outsider.send(Server.room.contents(id)) is none
    }

    expect anonymous().send(Server.room.contents(id)) fails e and e.kind is :signed_out
    admin.see_nothing(id)
    expect room_of(admin, id).witnesses.map(it => it.name) == ["ann"]
  })
}

test "the findings keep first ticks and later ones apart" with scenarios, test_tabs {
  play(() => {
    (id, ann) = busy_thread()
    tab = ann.open_tab("/meteors/{id}")
    expect tab.texts(css(".stats > div")) == [
      "Witnesses 4",
      "Independent ticks 7",
      "Ticks after hearing 0",
      "Added later 4",
      "Saw nothing 1",
      "Set aside 0",
    ]
    expect tab.texts(css("[data-verdict=backed_up] li")) == [
      "Fragments 3 sources 3 of 4 independent 0 had heard about it 0 added later",
      "Green 2 sources 2 of 4 independent 0 had heard about it 1 added later",
    ]
    expect tab.texts(css("[data-verdict=one_source] li")) == [
      "A boom 1 source 1 of 4 independent 0 had heard about it 2 added later Grew in the telling",
      "Sparks 1 source 1 of 4 independent 0 had heard about it 0 added later",
    ]
    expect tab.texts(css("[data-verdict=only_later] li"))
      == ["A hiss or crackle 0 sources 0 of 4 independent 0 had heard about it 1 added later"]
    expect tab.has_text(
      css(".unreported"),
      "Nobody reported white, blue, orange or red, a flash, a lasting trail, a rumble,",
    )

    boom_bar = "[data-verdict=one_source] li:first-child .bar"
    expect tab.attribute(css("{boom_bar} > .independent"), "style") == "width: 25%;"
    expect tab.attribute(css("{boom_bar} > .later"), "style") == "width: 50%;"
  })
}

test "every view tells apart the ticks of a witness who had heard about it"
    with scenarios, test_tabs {
  play(() => {
    five = five_witnesses()
    tab = five.kim.open_tab("/meteors/{five.id}")
    expect tab.texts(css(".stats > div")) == [
      "Witnesses 5",
      "Independent ticks 8",
      "Ticks after hearing 3",
      "Added later 2",
      "Saw nothing 1",
      "Set aside 0",
    ]
    expect groups(tab) == first_groups
    widths = [".independent", ".heard", ".later"].map(part => {
      tab.attribute(css("[data-verdict=backed_up] li:first-child .bar > {part}"), "style") else ""
    })

    expect widths == ["width: 60%;", "width: 20%;", "width: 0%;"]

    tab.click("Side by side")
    expect tab.texts(css("tr")) == [
      "Witness Place Green A boom A smell Fragments Sparks A hiss or crackle",
      "ann #1 York independent independent · independent · ·",
      "bo #2 York independent independent · · · ·",
      "cy #3 York independent · independent · · ·",
      "di #4 York heard · · heard heard ·",
      "ed #5 York · · independent later · later",
    ]

    tab.click("Accounts (5)")
    expect tab.texts(css(".tag.heard")) == ["Green", "Fragments", "Sparks"]

    tab.visit("/meteors/{five.id}/details/fragments")
    expect tab.texts(css(".stats > div")) == [
      "Sources 1",
      "Independent 1",
      "Had heard about it 1",
      "Added later 1",
      "Didn't report it 2",
    ]
    expect tab.texts(css(".lane:has(.heard)")) == ["di #4"]
      and tab.texts(css(".lane:has(.later)")) == ["ed #5"]
    expect tab.texts(css(".step")) == [
      "ann #1 ticked it before reading anything.",
      "di #4 ticked it, but had already seen a video or had someone else's description.",
      "ed #5 added it 1 minute after being let in.",
    ]
  })
}

test "a late witness's first account is independent, and shows at once" with scenarios, test_tabs {
  play(() => {
    (id, ann) = busy_thread()
    tab = ann.open_tab("/meteors/{id}")
    _ = witness("flo", id, [:hiss])
    expect becomes_true(
      2s,
      () => tab.texts(css("[data-verdict=only_later] .none")) == ["None so far"],
    )
    expect tab.texts(css("[data-verdict=one_source] li"))[1]
      == "A hiss or crackle 1 source 1 of 5 independent 0 had heard about it 1 added later"
  })
}

test "a detail's screen traces it from first account to last addition" with scenarios, test_tabs {
  play(() => {
    (id, ann) = busy_thread()
    wait(10m)
    ann.send(Server.discussion.post(id, "Such a loud bang."))
    ann.send(Server.discussion.post(id, "And so green."))
    tab = ann.open_tab("/meteors/{id}")
    tab.click("A boom")
    expect tab.has_text(css(".verdict"), "Independent, from one source.")
    expect tab.texts(css(".stats > div")) == [
      "Sources 1",
      "Independent 1",
      "Had heard about it 0",
      "Added later 2",
      "Didn't report it 1",
    ]
    expect tab.texts(css(".step")) == [
      "ann #1 ticked it before reading anything.",
      "bo #2 added it 30 minutes after being let in. Now that Ann says so.",
      "di #4 added it 20 minutes after being let in.",
      "ann #1 mentioned it in the discussion. Such a loud bang.",
    ]

    // An hour takes up 92% of the chart. Bo came in after 10 minutes, and added it after 40. Di
    // came in after 30, and added it after 50.
    expect tab.texts(css(".who")) == ["ann #1", "bo #2", "di #4"]
    starts = [(1, ".report"), (2, ".reading"), (2, ".later"), (3, ".reading"), (3, ".later")].map(
      ((lane, part)) => tab.attribute(css(".lane:nth-child({lane}) {part}"), "style") else ""
    )
    expect starts == ["left: 0%;", "left: 15%;", "left: 61%;", "left: 46%;", "left: 77%;"]
    expect tab.texts(css(".axis span")) == ["1 Mar 2027, 9:10 am", "1 Mar 2027, 10:10 am"]
    expect tab.attribute(css(".mark"), "style") == "left: 92%;"
  })
}

test "a post that's removed leaves its detail's timeline, and no figure changes"
    with scenarios, test_tabs {
  play(() => {
    (id, _) = kims_thread()
    ann = witness("ann", id, [:green])
    wait(1m)
    ann.send(Server.discussion.post(id, "It wasn't green"))
    tab = ann.open_tab("/meteors/{id}/details/green")
    ticked = "ann #1 ticked it before reading anything."
    expect tab.texts(css(".step"))
      == [ticked, "ann #1 mentioned it in the discussion. It wasn't green"]
    expect tab.count(css(".mark")) == 1
    figures = tab.texts(css(".stats > div"))

    ann.send(Server.discussion.remove(id, 0))
    expect becomes_true(2s, () => tab.texts(css(".step")) == [ticked])
    expect tab.count(css(".mark")) == 0 and tab.texts(css(".stats > div")) == figures
    expect figures == [
      "Sources 1",
      "Independent 1",
      "Had heard about it 0",
      "Added later 0",
      "Didn't report it 0",
    ]
  })
}

test "a link to a detail shows an outsider nothing of it" with scenarios, test_tabs {
  play(() => {
    id = open_thread(signed_in("admin"))
    ann = witness("ann", id, [:boom])
    tab = joined("bo").open_tab("/meteors/{id}/details/boom")
    expect tab.is_visible("Tell us what you saw") and not tab.screen().contains("A boom")

    // With just one event, the chart's period has no length.
    expect ann.open_tab("/meteors/{id}/details/boom").texts(css(".who")) == ["ann #1"]
    expect ann.open_tab("/meteors/{id}/details/smell").has_text(css(".verdict"), "Not reported.")
  })
}

test "the grid marks each witness's details as first or later" with scenarios, test_tabs {
  play(() => {
    (id, ann) = busy_thread()
    tab = ann.open_tab("/meteors/{id}")
    tab.click("Side by side")
    expect tab.texts(css("thead tr"))
      == ["Witness Place Fragments Green A boom Sparks A hiss or crackle"]
    expect tab.texts(css("tbody tr")) == [
      "ann #1 York independent independent independent · ·",
      "bo #2 York independent independent later · ·",
      "cy #3 York independent · · independent later",
      "di #4 York · later later · ·",
    ]

    tab.type("Find a witness or a place", "cy")
    wait(1s)
    expect tab.texts(css("tbody tr")) == ["cy #3 York independent · · independent later"]
    expect tab.attribute("Download CSV", "href") == "/downloads/{id}"
  })
}

test "accounts are in the order they were sent, and the reader's is marked"
    with scenarios, test_tabs {
  play(() => {
    id = open_thread(signed_in("admin"))
    (ann, bo, cy) = (joined("ann"), joined("bo"), joined("cy"))
    for member in [bo, cy, copy ann] {
      wait(1m)
      member.tell(id, [])
    }

    tab = ann.open_tab("/meteors/{id}?tab=accounts")
    expect tab.texts(css(".account :is(h3, .badge)")) == ["bo #1", "cy #2", "ann #3", "You"]
  })
}

test "an account that's older than its meteor's corrected time says so" with scenarios, test_tabs {
  play(() => {
    admin = signed_in("admin")
    id = open_thread(admin)
    ann = witness("ann", id, [])
    wait(24h)
    correct(admin, id, sighting_over("the Wheatbelt", "2027-03-01"))
    expect ann.open_tab("/meteors/{id}?tab=accounts").texts(css(".byline small"))
      == ["York · written 4 hours before the meteor"]
  })
}
