import tasks
import test_tabs { BrowserTab, css, open_tab }
import server/scenarios { anonymous, becomes_true, wait }
import ./discussion
import ./helpers {
  Member, correct, join_by_form, joined, open_thread, sighting_over, signed_in, witness,
}
import ./main { play }
import ./samples { busy_thread }

test "a visitor is asked to sign in, and a new forum says that it's empty"
    with scenarios, test_tabs {
  play(() => {
    expect anonymous().send(Server.threads.list()) fails e and e.kind is :signed_out
    tab = open_tab("/")
    join_by_form(tab, "ann")
    expect tab.is_visible("No meteors yet")
    open_tab("/").click("Sign out")
    expect tab.is_visible("Sign in") and not tab.is_visible("No meteors yet")
  })
}

test "a coordinator opens a thread, once its time isn't in the future" with scenarios, test_tabs {
  play(() => {
    tab = signed_in("admin").open_tab("/")
    tab.click("Open a thread")
    tab.type(css("input[placeholder]"), "Lake Eyre")
    tab.type("Date", "2027-03-01")
    tab.type("Time", "21:05")
    tab.type("By the clocks in", "Adelaide")
    tab.click("Open it")
    expect tab.has_text(css("dialog"), "That time hasn't come yet in Adelaide.")

    tab.type("Date", "2027-02-28")
    tab.click("Open it")
    expect tab.address() == "/meteors/1"
    expect tab.texts(css(".sky hgroup > *"))
      == ["Meteor over Lake Eyre", "Sunday 28 February 2027, 9:05 pm Adelaide time"]
  })
}

test "the latest meteor is listed first, whenever its thread was opened" with scenarios, test_tabs {
  play(() => {
    admin = signed_in("admin")
    for (place, day) in [("Cue", "10"), ("Eucla", "20"), ("Broome", "05")] {
      _ = open_thread(admin, place, "2027-02-{day}")
    }

    expect joined("ann").open_tab("/").texts(css("li h2"))
      == ["Meteor over Eucla", "Meteor over Cue", "Meteor over Broome"]
  })
}

test "a member's screen follows a correction and a closing" with scenarios, test_tabs {
  play(() => {
    admin = signed_in("admin")
    address: Text = "/meteors/{open_thread(admin)}"
    (office, home) = (admin.open_tab(address), joined("ann").open_tab(address))
    office.click("Correct")
    expect office.texts(css("dialog hgroup p")) == [
      "This is only for the same meteor. Every answer stays, so open a new thread for a different one.",
    ]
    office.type(css("input[placeholder]"), "Merredin")
    office.click("Save")
    office.click("Close the discussion")
    expect becomes_true(2s, () => home.is_visible("Discussion closed"))
    expect home.is_visible("Meteor over Merredin") and not home.is_visible("Correct")

    office.click("Reopen the discussion")
    expect becomes_true(2s, () => not home.is_visible("Discussion closed"))
  })
}

test "a correction doesn't undo another that it hadn't seen" with scenarios {
  play(() => {
    admin = signed_in("admin")
    (id, first) = (open_thread(admin, "Cue"), sighting_over("Cue"))
    correct(admin, id, sighting_over("Eucla"))
    expect admin.send(Server.threads.correct(id, Edit.of(first, sighting_over("Broome")))) fails _
    expect admin.send(Server.threads.one(id)).sighting.place == "Eucla"
  })
}

test "a member can't open, correct or close a thread" with scenarios {
  play(() => {
    (id, ann) = (open_thread(signed_in("admin"), "Cue"), joined("ann"))
    change = Edit.of(sighting_over("Cue"), sighting_over("Eucla"))
    elsewhere = sighting_over("Eucla", "2027-02-20")
    expect ann.send(Server.threads.open(elsewhere)) fails e and e.kind is :forbidden
    expect ann.send(Server.threads.near(none, elsewhere)) fails e and e.kind is :forbidden
    expect ann.send(Server.threads.correct(id, change)) fails e and e.kind is :forbidden
    expect ann.send(Server.threads.set_closed(id, true)) fails e and e.kind is :forbidden
    expect ann.send(Server.threads.one("99")) fails e and e.kind is :not_found
  })
}

test "the list has totals only for the threads that the reader has answered"
    with scenarios, test_tabs {
  play(() => {
    (id, ann) = busy_thread()
    for text in ["One", "Two"] { ann.send(Server.discussion.post(id, text)) }
    ann.send(Server.discussion.remove(id, 0))
    admin = signed_in("admin")
    admin.see_nothing(open_thread(admin))
    sealed = "Sealed until you answer"
    expect ann.open_tab("/").texts(css(".summary"))
      == [sealed, "4 witnesses · 1 post You gave an account"]
    expect admin.open_tab("/").texts(css(".summary"))
      == ["0 witnesses · 0 posts You saw nothing", sealed]
  })
}

fn open_ballarat(coordinator: Member) -> Text {
  coordinator.send(
    Server.threads.open(sighting_over("Ballarat", "2027-01-05", "21:42", :melbourne))
  )
}

fn try_opening(coordinator: Member, place: Str, time_of_day: Str, city: Str) -> BrowserTab {
  tab = coordinator.open_tab("/")
  tab.click("Open a thread")
  tab.type(css("input[placeholder]"), place)
  tab.type("Date", "2027-01-05")
  tab.type("Time", time_of_day)
  tab.type("By the clocks in", city)
  tab.click("Open it")
  tab
}

// The threads that a form warns of.
fn warned_of(tab: BrowserTab) -> List<Text> { tab.texts(css("dialog li")) }

fn places(member: Member) -> List<Text> {
  member.send(Server.threads.list()).map(it => Text(it.heading.sighting.place)).sorted()
}

const different = "This is a different meteor"
const ballarat = "Meteor over Ballarat Tuesday 5 January 2027, 9:42 pm Melbourne time"

test "a thread that's near another waits until it's confirmed" with scenarios, test_tabs {
  play(() => {
    admin = signed_in("admin")
    id = open_ballarat(admin)
    tab = try_opening(admin, "Western Victoria", "21:15", "Adelaide")
    expect places(admin) == ["Ballarat"]
    expect warned_of(tab) == [ballarat]
    expect tab.attribute(css("dialog li a"), "href") == "/meteors/{id}"
    expect tab.value(css("input[placeholder]")) == "Western Victoria"
    expect tab.value("Date") == "2027-01-05" and tab.value("Time") == "21:15"

    tab.click(different)
    expect places(admin) == ["Ballarat", "Western Victoria"] and tab.address() == "/meteors/2"
  })
}

test "a correction waits to be confirmed only if it brings a thread near another"
    with scenarios, test_tabs {
  play(() => {
    admin = signed_in("admin")
    _ = open_ballarat(admin)
    first = sighting_over("Bendigo", "2027-01-04", "21:40", :melbourne)
    id = admin.send(Server.threads.open(first))
    tab = admin.open_tab("/meteors/{id}")
    tab.click("Correct")
    tab.type("Date", "2027-01-05")
    tab.click("Save")
    expect admin.send(Server.threads.one(id)).sighting == first
    expect warned_of(tab) == [ballarat] and tab.value("Date") == "2027-01-05"
    tab.click(different)
    expect admin.send(Server.threads.one(id)).sighting
      == sighting_over("Bendigo", "2027-01-05", "21:40", :melbourne)

    tab.click("Correct")
    tab.type(css("input[placeholder]"), "Castlemaine")
    tab.click("Save")
    expect admin.send(Server.threads.one(id)).sighting
      == sighting_over("Castlemaine", "2027-01-05", "21:40", :melbourne)
    tab.click("Correct")
    tab.type("Time", "21:45")
    tab.click("Save")
    expect admin.send(Server.threads.one(id)).sighting
      == sighting_over("Castlemaine", "2027-01-05", "21:45", :melbourne)
    expect tab.count(css("dialog")) == 0
  })
}

fn replies_to_opening(coordinator: Member, sighting: Sighting) -> (Text, Text) {
  refusal = coordinator.post_call(Server.threads.open(sighting))
  (refusal.body, coordinator.post_call(Server.threads.near(none, sighting)).body)
}

test "a warning is the same however many have answered, and if the thread is closed"
    with scenarios, test_tabs {
  set_time_limit(2m)
  play(() => {
    admin = signed_in("admin")
    (id, second) =
      (open_ballarat(admin), sighting_over("Western Victoria", "2027-01-05", "21:15", :adelaide))
    replies = replies_to_opening(admin, second)
    for number in 0..50 {
      _ = witness("witness{number}", id, [:green])
      wait(10m)
    }

    for is_closed in [false, true] {
      admin.send(Server.threads.set_closed(id, is_closed))
      expect replies_to_opening(admin, second) == replies
      expect warned_of(try_opening(admin, "Western Victoria", "21:15", "Adelaide")) == [ballarat]
    }
  })
}

test "threads are near up to 60 minutes apart, by whichever clocks" with scenarios, test_tabs {
  (time_of_day, city, is_near) = each(
    ("19:42", "Perth", true),
    ("20:42", "Melbourne", true),
    ("19:43", "Perth", false),
    ("20:41", "Melbourne", false),
    ("21:42", "Perth", false),
  )

  play(() => {
    admin = signed_in("admin")
    _ = open_ballarat(admin)
    tab = try_opening(admin, "Cue", time_of_day, city)
    if is_near {
      expect warned_of(tab) == [ballarat] and places(admin) == ["Ballarat"]
    } else {
      expect tab.address() == "/meteors/2" and places(admin) == ["Ballarat", "Cue"]
    }
  })
}

test "a coordinator is asked again about a thread that was opened since their warning"
    with scenarios, test_tabs {
  play(() => {
    (admin, kim) = (signed_in("admin"), joined("kim", :coordinator))
    _ = open_ballarat(admin)
    first = try_opening(admin, "Geelong", "21:50", "Melbourne")
    second = try_opening(kim, "Geelong", "21:50", "Melbourne")
    expect warned_of(first) == [ballarat] and warned_of(second) == [ballarat]
    first.click(different)
    wait(5s)
    expect warned_of(second) == [ballarat]
    second.click(different)
    expect places(admin) == ["Ballarat", "Geelong"]
    geelong = "Meteor over Geelong Tuesday 5 January 2027, 9:50 pm Melbourne time"
    expect warned_of(second) == [ballarat, geelong]

    second.click("Open it")
    expect places(admin) == ["Ballarat", "Geelong"]
    second.click(different)
    expect places(admin) == ["Ballarat", "Geelong", "Geelong"]
  })
}

test "a coordinator is asked again about a thread that was corrected since their warning"
    with scenarios, test_tabs {
  play(() => {
    admin = signed_in("admin")
    id = open_ballarat(admin)
    tab = try_opening(admin, "Geelong", "21:50", "Melbourne")
    correct(admin, id, sighting_over("Lara", "2027-01-05", "21:42", :melbourne))
    tab.click(different)
    expect places(admin) == ["Lara"] and warned_of(tab) == [ballarat.replace("Ballarat", "Lara")]
  })
}

test "only its button confirms a warning, and only for what was typed then"
    with scenarios, test_tabs {
  play(() => {
    admin = signed_in("admin")
    _ = open_ballarat(admin)
    tab = try_opening(admin, "Geelong", "21:50", "Melbourne")
    tab.click("Open it")
    tab.press_in(css("input[placeholder]"), "enter")
    expect places(admin) == ["Ballarat"] and warned_of(tab) == [ballarat]

    // This confirmation never arrives.
    tab.set_network(:offline)
    tab.click(different)
    wait(1m)
    tab.set_network(:ok)
    tab.type("Time", "21:42")
    expect not tab.is_visible(different)
    tab.click("Open it")
    expect places(admin) == ["Ballarat"] and warned_of(tab) == [ballarat]
  })
}

test "a new thread isn't taken for its own neighbor when a reply is lost"
    with scenarios, test_tabs {
  play(() => {
    admin = signed_in("admin")
    _ = open_ballarat(admin)
    tab = try_opening(admin, "Geelong", "21:50", "Melbourne")
    tab.set_network(:lost_reply(1))
    tab.click(different)
    wait(1m)
    expect places(admin) == ["Ballarat", "Geelong"] and tab.address() == "/meteors/2"
  })
}

test "of several changes that would bring threads near at once, just one is saved" with scenarios {
  play(() => {
    (admin, kim) = (signed_in("admin"), joined("kim", :coordinator))
    _ = open_ballarat(admin)
    (early, tonight) = (
      sighting_over("Geelong", "2027-01-04", "21:50", :melbourne),
      sighting_over("Geelong", "2027-01-05", "21:50", :melbourne),
    )
    id = admin.send(Server.threads.open(early))
    shown = admin.send(Server.threads.near(none, tonight))
    simulate(only: [], () => {
      replies = tasks.map_index(3, i => match i {
        0 => admin.post_call(Server.threads.open(tonight, shown))
        1 => kim.post_call(Server.threads.open(tonight, shown))
        else => kim.post_call(Server.threads.correct(id, Edit.of(early, tonight), shown))
      })

      expect replies.count(reply => reply.status() == 200) == 1
      expect admin.send(Server.threads.near(none, tonight)).size == 2
    })
  })
}
