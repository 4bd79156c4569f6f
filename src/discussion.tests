import tasks
import test_tabs { css }
import server/scenarios { becomes_true, wait }
import ./helpers { joined, onlooker, open_thread, room_of, signed_in, witness }
import ./main { play }
import ./threads

test "the discussion shows a later detail between the posts around it" with scenarios, test_tabs {
  play(() => {
    id = open_thread(signed_in("admin"))
    (ann, bo) = (witness("ann", id, []), onlooker("bo", id))
    tab = bo.open_tab("/meteors/{id}?tab=discussion")
    tab.type("Join the discussion", "Did anyone hear a bang?")
    tab.click("Post")
    wait(1m)
    ann.add_later(id, :boom)
    wait(1m)
    ann.send(Server.discussion.post(id, "I think I did."))
    expect becomes_true(2s, () => tab.is_visible("Discussion (2)"))
    expect tab.texts(css(".talk .words, .talk .remembered"))
      == ["Did anyone hear a bang?", "ann remembered A boom", "I think I did."]
    expect tab.texts(css(".post h3")) == ["bo", "ann"] and tab.value("Join the discussion") == ""
  })
}

test "a member removes only their own post, and a coordinator anyone's" with scenarios, test_tabs {
  play(() => {
    admin = signed_in("admin")
    id = open_thread(admin)
    (ann, bo) = (witness("ann", id, []), onlooker("bo", id))
    ann.send(Server.discussion.post(id, "One"))
    bo.send(Server.discussion.post(id, "Two"))
    expect bo.send(Server.discussion.remove(id, 0)) fails e and e.message.starts_with("Only its")
    expect admin.send(Server.discussion.remove(id, 0)) fails e and e.message.starts_with("First")

    tab = bo.open_tab("/meteors/{id}?tab=discussion")
    expect not tab.is_visible("Remove post 1")
    tab.click("Remove post 2")
    tab.click("Remove")
    expect tab.texts(css(".talk .words")) == ["One", "This post was removed."]
    expect tab.is_visible("Discussion (1)")

    admin.see_nothing(id)
    admin.send(Server.discussion.remove(id, 0))
    admin.send(Server.discussion.post(id, "Three"))
    expect room_of(ann, id).posts.map(it => (it.text else "", it.is_by_coordinator))
      == [("", false), ("", false), ("Three", true)]
    expect becomes_true(2s, () => tab.is_visible("Three"))
    expect tab.texts(css(".post :is(h3, .badge)")) == ["ann", "bo", "Admin", "Coordinator"]
  })
}

test "a post can still be removed once its thread is closed" with scenarios, test_tabs {
  play(() => {
    admin = signed_in("admin")
    id = open_thread(admin)
    (ann, bo) = (witness("ann", id, []), onlooker("bo", id))
    for text in ["One", "Two", "Three"] { ann.send(Server.discussion.post(id, text)) }
    admin.see_nothing(id)
    admin.send(Server.threads.set_closed(id, true))

    tab = ann.open_tab("/meteors/{id}?tab=discussion")
    tab.click("Remove post 1")
    tab.click("Remove")
    expect bo.send(Server.discussion.remove(id, 1)) fails e and e.message.starts_with("Only its")
    admin.send(Server.discussion.remove(id, 2))
    expect room_of(bo, id).posts.map(it => it.text else "removed") == ["removed", "Two", "removed"]
  })
}

test "nobody posts before answering, or from a screen that missed the closing"
    with scenarios, test_tabs {
  play(() => {
    admin = signed_in("admin")
    id = open_thread(admin)
    expect joined("bo").send(Server.discussion.post(id, "Hi")) fails e and e.kind is :forbidden

    ann = witness("ann", id, [])
    tab = ann.open_tab("/meteors/{id}?tab=discussion")
    tab.type("Join the discussion", "Too late")
    tab.set_network(:late_request(2s))
    tab.click("Post")
    admin.send(Server.threads.set_closed(id, true))
    wait(10s)
    expect tab.is_visible("A coordinator has closed this discussion.")
    expect not tab.is_visible("Post") and not tab.is_visible("Add a detail")
    expect room_of(ann, id).posts.is_empty()
  })
}

test "posts that are sent at once are all kept" with scenarios {
  play(() => {
    id = open_thread(signed_in("admin"))
    people = ["ann", "bo", "cy"].map(name => onlooker(name, id))
    simulate(only: [], () => {
      _ = tasks.map_index(people.size, i => people[i].post_call(Server.discussion.post(id, "Hi")))
      expect room_of(people[0], id).posts.map(it => it.author).sorted() == ["ann", "bo", "cy"]
    })
  })
}

test "one member can't go on posting until the thread is too large to read" with scenarios {
  play(() => {
    admin = signed_in("admin")
    (id, other_id) = (open_thread(admin), open_thread(admin))
    (ann, bo) = (onlooker("ann", id), onlooker("bo", id))
    again = Server.discussion.post(id, "Again")
    for _ in 0..200 { ann.send(again) }
    expect ann.send(again) fails e and e.message == "You've used all 200 of your posts here."

    // A removed post leaves a marker, so it still counts.
    ann.send(Server.discussion.remove(id, 0))
    expect ann.send(again) fails e and e.kind is :forbidden

    // Nobody else is held up, and nor is she in another thread.
    bo.send(again)
    ann.see_nothing(other_id)
    ann.send(Server.discussion.post(other_id, "Hello"))

    // A coordinator may have hundreds of witnesses to reply to.
    admin.see_nothing(id)
    for _ in 0..201 { admin.send(again) }
    expect room_of(bo, id).posts.size == 402
  })
}

test "a half-written post outlasts a look at the accounts" with scenarios, test_tabs {
  play(() => {
    id = open_thread(signed_in("admin"))
    tab = witness("ann", id, []).open_tab("/meteors/{id}?tab=discussion")
    tab.type("Join the discussion", "Half a thought")
    tab.click("Accounts (1)")
    tab.click("Discussion (0)")
    expect tab.value("Join the discussion") == "Half a thought"

    // Once it's posted, no draft is left over.
    tab.click("Post")
    expect tab.texts(css(".talk .words")) == ["Half a thought"]
    tab.click("Accounts (1)")
    tab.reload()
    expect not tab.screen().contains("Half a thought")
  })
}
