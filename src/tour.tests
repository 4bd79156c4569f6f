// Visits every screen and dialog that shows a name or a place, for the tests of what has to be true
// on all of them. Add a stop here for a new one.
import test_tabs { BrowserTab, css }
import ./decisions
import ./discussion
import ./helpers { Member, joined }
import ./samples { kims_thread }

pub data Crowd { id: Text, kim: Member, third_id: Text }

// A thread with every kind of tick, post and decision. The first two witnesses are a party, and the
// third is set aside. They were all at the place that the meteor was over.
pub fn crowd(names: [Text; 3], coordinator_name: Str = "kim", place: Str = "York") -> Crowd {
  (id, kim) = kims_thread(place, coordinator_name)
  var ids = List<Text>()
  for at, name in names {
    member = joined("witness{at}", name: name)
    member.tell(id, [:green], had_heard: if at == 1 { :yes } else { :no }, place: place)
    member.add_later(id, :boom)
    member.send(Server.discussion.post(id, "So green."))
    ids.push(member.id)
  }

  kim.send(Server.decisions.make_party(id, ids[..2]))
  kim.send(Server.decisions.dissolve(id, 1))
  kim.send(Server.decisions.make_party(id, ids[..2]))
  kim.send(Server.decisions.set_aside(id, ids[0], :not_genuine))
  kim.send(Server.decisions.restore(id, ids[0]))
  kim.send(Server.decisions.set_aside(id, ids[2], :same_person))
  Crowd { id, kim, third_id: ids[2] }
}

pub type Stop =
  | meteors
  | findings
  | accounts
  | setting_aside
  | choosing_a_party
  | party_chosen
  | grid
  | discussion
  | removing_a_post
  | decisions
  | first_ticks
  | later_ticks
  | people
  | members_list

pub fn Crowd.go_to(self, tab: BrowserTab, stop: Stop) {
  thread: Text = "/meteors/{@id}"
  tab.visit(match stop {
    :meteors => "/"
    :findings | :accounts | :grid | :discussion | :decisions => "{thread}?tab={stop.name}"
    :setting_aside | :choosing_a_party | :party_chosen => "{thread}?tab=accounts"
    :removing_a_post => "{thread}?tab=discussion"
    :first_ticks => "{thread}/details/green"
    :later_ticks => "{thread}/details/boom"
    :people => "/people"
    :members_list => "/people?accounts_of={@third_id}"
  })

  if stop is :setting_aside {
    tab.click(css(".account:first-child button", text: "Set aside"))
  }

  if stop is :removing_a_post { tab.click("Remove post 1") }
  if stop is :choosing_a_party | :party_chosen {
    tab.click("Make a party")
    tab.press_in("Who watched together?", "down")
    if stop is :party_chosen { tab.click(css("[role=option]")) }
  }
}
