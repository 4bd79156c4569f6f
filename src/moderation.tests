import test_tabs { css }
import server/scenarios { becomes_true, wait }
import ./helpers { joined, onlooker, open_thread, signed_in, witness }
import ./main { play }
import ./room
import ./samples { kims_thread }

test "a hidden account's words are withheld, and its ticks still count" with scenarios, test_tabs {
  play(() => {
    (admin, ann) = (signed_in("admin"), joined("ann"))
    id = open_thread(admin)
    ann.tell(id, [:green], "Rude story", had_heard: :yes)
    ann.add_later(id, :boom, "Rude note")
    admin.see_nothing(id)
    (bo, address) = (onlooker("bo", id), "/meteors/{id}?tab=accounts")
    (office, home) = (admin.open_tab(address), bo.open_tab(address))
    expect not home.is_visible("Hide ann #1's words")

    office.click("Hide ann #1's words")
    expect becomes_true(2s, () => home.is_visible("A coordinator has hidden these words."))
    for reply in [bo.post_call(Server.room.contents(id)), bo.download(id)] {
      expect reply.contains("ann") and not reply.contains("Rude") and not reply.contains("York")
    }

    expect home.texts(css(".tag")) == ["Green", "A boom"]
    expect home.is_visible("Had heard about it: yes")
    expect office.is_visible("Rude story") and ann.open_tab(address).is_visible("Rude note")

    office.click("Show ann #1's words")
    expect becomes_true(2s, () => home.is_visible("Rude story"))
  })
}

test "a hidden account's later detail stays on its timeline, with the note withheld"
    with scenarios, test_tabs {
  play(() => {
    ((id, kim), ann) = (kims_thread(), joined("ann", name: "Ann"))
    ann.tell(id, [])
    bo = onlooker("bo", id)
    wait(10m)
    ann.add_later(id, :boom, "Like a car door.")
    kim.send(Server.moderation.set_hidden(id, ann.id, true))

    added = "Ann #1 added it 10 minutes after being let in."
    steps = [ann, kim, bo].flat_map(
      reader => reader.open_tab("/meteors/{id}/details/boom").texts(css(".step"))
    )
    expect steps == ["{added} Like a car door.", "{added} Like a car door.", added]
  })
}

test "neither a member nor a coordinator who is outside can hide an account" with scenarios {
  play(() => {
    admin = signed_in("admin")
    id = open_thread(admin)
    ann = witness("ann", id, [])
    for (caller, target) in [(onlooker("bo", id), ann.id), (copy admin, ann.id), (admin, "x")] {
      expect caller.send(Server.moderation.set_hidden(id, target, true)) fails e
        and e.kind is :forbidden
    }
  })
}
