import calls { Edit }
import tasks
import test_tabs { css }
import server/scenarios { becomes_true, kill, move_clock, start, wait }
import ./account { UserName }
import ./decisions
import ./discussion
import ./helpers { joined, room_of, shared_rows, ticking }
import ./main { play }
import ./people
import ./samples { kims_thread }
import ./tour { Stop, crowd }

test "an account keeps its number when the server's clock is set back" with scenarios, test_tabs {
  play(() => {
    (id, kim) = kims_thread()
    (fake, honest) = (joined("fake", name: "Bo"), joined("honest", name: "Bo"))
    fake.tell(id, [], "A prank.")
    kim.send(Server.decisions.set_aside(id, fake.id, :not_genuine))
    move_clock(-1h)
    honest.tell(id, [], "The truth.")

    tab = kim.open_tab("/meteors/{id}?tab=accounts")
    expect tab.texts(css(".account :is(h3, .story)"))
      == ["Bo #1", "A prank.", "Bo #2", "The truth."]
    tab.click("Decisions (1)")
    expect tab.texts(css(".record span")) == ["Set aside Bo #1's account: Not genuine"]
  })
}

test "accounts that are sent at once each keep the number that their witness first saw"
    with scenarios {
  play(() => {
    (id, kim) = kims_thread()
    members = ["ann", "bo", "cy", "di"].map(name => joined(name))
    call = kim.telling(id, ticking([]))
    simulate(only: [], () => {
      first_seen = tasks.map_index(members.size, i => {
        member = members[i]
        member.send(call)
        room_of(member, id).witnesses.filter(it => it.id == member.id).map(it => (it.number, it.id))
      })

      kill()
      start([])
      numbers = room_of(kim, id).witnesses.map(it => (it.number, it.id))
      expect numbers == first_seen.flatten().sorted() and numbers.map(it => it.0) == [1, 2, 3, 4]
    })
  })
}

test "accounts whose names look alike are told apart by their numbers" with scenarios, test_tabs {
  play(() => {
    (id, kim) = kims_thread()
    names = [("ed", "Ed"), ("eddy", "Ed "), ("bo", "Bo"), ("bob", "Bob"), ("boris", "Bo #1")]
    members = names.map(((address, name)) => joined(address, name: name))
    for member in members { member.tell(id, [:green]) }

    // Bob takes Bo's name only after he has answered.
    _ = members[3].send(Server.account.rename(Edit.of("Bob", "Bo")))

    tab = kim.open_tab("/meteors/{id}?tab=accounts")
    expect tab.texts(css(".account h3")) == ["Ed #1", "Ed #2", "Bo #3", "Bo #4", "Bo #1 #5"]
    tab.click("Set aside Ed #2's account")
    tab.click("Not genuine")
    tab.click("Set it aside")
    tab.click("Decisions (1)")
    expect tab.texts(css(".record li > div > span")) == ["Set aside Ed #2's account: Not genuine"]
    expect room_of(kim, id).decisions.map(it => it.act) == [:set_aside(members[1].id, :not_genuine)]
    tab.click("Side by side")
    expect tab.texts(css("tbody td:first-child")) == ["Ed #1", "Bo #3", "Bo #4", "Bo #1 #5"]
    tab.visit("/people?accounts_of={members[1].id}")
    expect tab.texts(css("dialog li")) == [
      "Meteor over the Wheatbelt Sunday 28 February 2027, 9:42 pm Perth time Ed #2 Set aside: Not genuine",
    ]

    tab.visit("/meteors/{id}?tab=accounts")
    tab.click("Hide Bo #3's words")
    _ = kim.send(Server.people.rename(members[0].id, Edit.of(UserName("Ed"), UserName("Zed"))))
    joined("al", name: "Al").tell(id, [])
    kill()
    start([])
    expect kim.open_tab("/meteors/{id}?tab=accounts").texts(css(".account h3"))
      == ["Zed #1", "Ed #2", "Bo #3", "Bo #4", "Bo #1 #5", "Al #6"]
  })
}

test "thirty accounts with one name keep their numbers through pages and a search"
    with scenarios, test_tabs {
  play(() => {
    (id, kim) = kims_thread()
    members = List.filled_by(30, at => joined("bo{at}", name: "Bo"))
    for member in members { member.tell(id, [:green]) }
    kim.send(Server.decisions.set_aside(id, members[1].id, :same_person))

    (tab, names) = (kim.open_tab("/meteors/{id}?tab=grid"), css("tbody td:first-child"))
    first_page = tab.texts(names)
    expect first_page.size == 25 and first_page[..2] == ["Bo #1", "Bo #3"]
    expect first_page[24] == "Bo #26"
    tab.type("Find a witness or a place", "#30")
    expect becomes_true(2s, () => tab.texts(names) == ["Bo #30"])

    rows = shared_rows([kim], id)
    expect rows[0][0].ends_with("Witness")
    expect rows[1..].map(row => row[0]) == List.filled(30, Text("Bo"))
  })
}

test "a timeline numbers a witness's posts, but the discussion and the spreadsheet don't"
    with scenarios, test_tabs {
  play(() => {
    (id, kim) = kims_thread()
    (onlooker, witness) = (joined("bob", name: "Bo"), joined("bo", name: "Bo"))
    onlooker.see_nothing(id)
    onlooker.send(Server.discussion.post(id, "Was it green?"))
    wait(1m)
    witness.tell(id, [:green])
    witness.send(Server.discussion.post(id, "Yes, green"))
    witness.add_later(id, :boom)

    tab = kim.open_tab("/meteors/{id}/details/green")
    expect tab.texts(css(".step p")) == [
      "Bo mentioned it in the discussion.",
      "Bo #1 ticked it before reading anything.",
      "Bo #1 mentioned it in the discussion.",
    ]
    expect shared_rows([kim], id)[1][0] == "Bo"
    tab.visit("/meteors/{id}?tab=discussion")
    expect tab.texts(css(".talk :is(h3, .remembered)")).sorted()
      == ["Bo", "Bo", "Bo remembered A boom"]

    // The posts of an account that's set aside stay, and still say whose they are.
    kim.send(Server.decisions.set_aside(id, witness.id, :not_genuine))
    tab.visit("/meteors/{id}/details/green")
    expect tab.texts(css(".step p"))
      == ["Bo mentioned it in the discussion.", "Bo #1 mentioned it in the discussion."]
  })
}

type Likeness = plain | spaced | numbered | accented | combining

table ending(likeness: Likeness) -> Str {
  :plain     => ""
  :spaced    => " "
  :numbered  => " #1"
  :accented  => "\u{eb}"
  :combining => "e\u{308}"
}

// The stops where a name stands for a member, or where no witness is named.
const unnumbered: List<Stop> = [:meteors, :findings, :discussion, :removing_a_post, :people]

fn check_stops(likenesses: [Likeness; 3], stops: [Stop]) {
  play(() => {
    names = likenesses.map(likeness => Text("Zo{ending(likeness)}"))
    labels = List.filled_by(3, at => Text("{names[at].trim()} #{at + 1}"))
    thread = crowd([names[0], names[1], names[2]])
    tab = thread.kim.open_tab("/")
    for stop in stops {
      if unnumbered.has(stop) { continue }
      thread.go_to(tab, stop)

      // An avatar and the title of a member's list are the member's, and not the account's.
      said = if stop is :members_list { tab.texts(css("dialog li"))[0] } else { tab.screen() }
      mentions = said.replace("(Zo", "").split_text("Zo").list()[1..]
      expect not mentions.is_empty()
      for rest in mentions { expect labels.any(label => "Zo{rest}".starts_with(label)) }
    }
  })
}

test "wherever an account is named, it has its own number" with scenarios, test_tabs {
  set_time_limit(2m)
  check_stops([:plain, :spaced, :numbered], Stop.all)
}

test "it does so however alike the names are" (likenesses: [Likeness; 3], stop: Stop)
    with scenarios, test_tabs {
  set_time_limit(2m)
  check_stops(likenesses, [stop])
}
