import calls { Edit }
import server/access_test { Customer }
import server/request_search
import server/scenarios { Reply, anonymous }
import server/two_worlds
import ../share/sighting { City }
import ./account { UserName }
import ./answers
import ./decisions
import ./discussion
import ./helpers {
  Member, correct, id_of, invited, joined, onlooker, open_thread, sighting_over, signed_in, ticking,
  witness,
}
import ./main { play }
import ./moderation
import ./people
import ./threads

// This fails if a user can see or change what's another's, or use what's only for staff. It finds
// each export by itself. What the forum is meant to share is listed here.
test "each route keeps users apart" with scenarios {
  set_time_limit(5m)
  access_test.run(play, set_up_users, [
    :shared("/_calls/account/join"),
    :shared("/_calls/reset/*"),
    :shared("/_calls/threads/*"),
    :shared("/_calls/answers/*"),
    :shared("/_calls/discussion/post"),
    :shared("/_calls/room/*"),
    :shared("/downloads/*"),
  ])
}

// The test above lets a `:shared` route send anything. This one plays a scene twice, changing only
// a secret, and fails if any route then sends an outsider something different.
test "only staff can tell what a member's email address is" with scenarios {
  set_time_limit(5m)
  two_worlds.run(play, worlds => {
    (admin, bo) = (signed_in("admin"), invited("bo"))
    _ = worlds.secretly_either(
      owner: admin.client,
      outsiders: [bo.client, anonymous()],
      () => admin.post_call(Server.people.invite("Ann", "ann@example.com", :member)),
      () => admin.post_call(Server.people.invite("Ann", "amy@example.com", :member)),
    )

    bo.see_nothing(open_thread(admin))
    correct(admin, open_thread(admin), sighting_over("Merredin"))
  })
}

test "an outsider can't tell whether anyone has answered a thread" with scenarios {
  set_time_limit(5m)
  two_worlds.run(play, worlds => {
    (admin, ann, bo) = (signed_in("admin"), joined("ann"), invited("bo"))
    (id, other_id) = (open_thread(admin), open_thread(admin))
    _ = worlds.secretly(
      owner: ann.client,
      outsiders: [bo.client, admin.client, anonymous()],
      () => { ann.post_call(ann.telling(id, ticking([:green]))) },
    )

    bo.see_nothing(other_id)
    correct(admin, open_thread(admin), sighting_over("Merredin"))
  }, except: ways_in)
}

test "an outsider can't tell what's been said or remembered in a thread" with scenarios {
  set_time_limit(5m)
  two_worlds.run(play, worlds => {
    (admin, bo) = (signed_in("admin"), invited("bo"))
    (id, other_id) = (open_thread(admin), open_thread(admin))
    ann = witness("ann", id, [:green])
    _ = worlds.secretly(
      owner: ann.client,
      outsiders: [bo.client, admin.client, anonymous()],
      () => {
        ann.send(Server.discussion.post(id, "Was there a bang?"))
        ann.post_call(Server.answers.add_later(id, :boom, ""))
      },
    )

    bo.tell(other_id, [])
    bo.send(Server.discussion.post(other_id, "Hello"))
    correct(admin, open_thread(admin), sighting_over("Merredin"))
  }, except: ways_in)
}

type Deed = seeing_nothing | hiding | showing_again | removing

test "an outsider can't tell of a hiding, a removal or someone who saw nothing" with scenarios {
  set_time_limit(5m)
  deed = each(Deed.seeing_nothing, :hiding, :showing_again, :removing)
  two_worlds.run(play, worlds => {
    (admin, ann, kim) = (signed_in("admin"), invited("ann"), invited("kim", :coordinator))
    (id, other_id) = (open_thread(admin), open_thread(admin))
    ann.tell(id, [:green])
    ann.send(Server.discussion.post(id, "Was there a bang?"))
    if deed is not :seeing_nothing { kim.see_nothing(id) }
    if deed is :showing_again { kim.send(Server.moderation.set_hidden(id, ann.id, true)) }

    // The outsiders are inside the other thread, and so is Ann.
    bo = witness("bo", other_id, [])
    admin.see_nothing(other_id)
    ann.tell(other_id, [:green])
    ann.send(Server.discussion.post(other_id, "Another one!"))

    _ = worlds.secretly(
      owner: kim.client,
      outsiders: [bo.client, admin.client, anonymous()],
      () => match deed {
        :seeing_nothing => kim.post_call(kim.seeing_nothing(id))
        :hiding => kim.post_call(Server.moderation.set_hidden(id, ann.id, true))
        :showing_again => kim.post_call(Server.moderation.set_hidden(id, ann.id, false))
        :removing => kim.post_call(Server.discussion.remove(id, 0))
      },
    )

    for outsider in [copy bo, copy admin] {
      _ = outsider.post_call(Server.discussion.remove(id, 0))
      _ = outsider.post_call(Server.moderation.set_hidden(id, ann.id, true))
    }

    correct(admin, open_thread(admin), sighting_over("Merredin"))
  }, except: ways_in)
}

test "an outsider can't tell of a thread's decisions" with scenarios {
  set_time_limit(5m)
  two_worlds.run(play, worlds => {
    (admin, kim, ann, bo) =
      (signed_in("admin"), invited("kim", :coordinator), invited("ann"), invited("bo"))
    (id, other_id) = (open_thread(admin), open_thread(admin))
    kim.see_nothing(id)
    admin.see_nothing(other_id)
    cy = witness("cy", other_id, [])
    for thread_id in [copy id, copy other_id] {
      for member in [copy ann, copy bo] { member.tell(thread_id, [:green]) }
    }

    _ = worlds.secretly(
      owner: kim.client,
      outsiders: [cy.client, admin.client, anonymous()],
      () => {
        kim.send(Server.decisions.make_party(id, [ann.id, bo.id]))
        kim.send(Server.decisions.dissolve(id, 1))
        kim.send(Server.decisions.make_party(id, [ann.id, bo.id]))
        kim.post_call(Server.decisions.set_aside(id, ann.id, :not_genuine))
      },
    )

    // The admin is inside the other thread, where the same people are witnesses.
    for thread_id in [copy id, copy other_id] {
      _ = admin.post_call(Server.decisions.make_party(thread_id, [ann.id, bo.id]))
      _ = admin.post_call(Server.decisions.dissolve(thread_id, 2))
      _ = admin.post_call(Server.decisions.restore(thread_id, ann.id))
      _ = admin.post_call(Server.decisions.set_aside(thread_id, bo.id, :same_person))
    }

    correct(admin, open_thread(admin), sighting_over("Merredin"))
  }, except: ways_in)
}

test "a member can't tell what a hidden account says" with scenarios {
  set_time_limit(5m)
  two_worlds.run(play, worlds => {
    (admin, ann) = (signed_in("admin"), invited("ann"))
    id = open_thread(admin)
    admin.see_nothing(id)
    bo = onlooker("bo", id)
    _ = worlds.secretly_either(
      owner: ann.client,
      outsiders: [bo.client],
      () => hidden_account(admin, ann, id, "Rude"),
      () => hidden_account(admin, ann, id, "Much ruder"),
    )

    expect bo.see_nothing(id) fails _
  })
}

test "a coordinator who is inside can't tell which member saw nothing" with scenarios {
  set_time_limit(5m)
  two_worlds.run(play, worlds => {
    (admin, ann, bo) = (signed_in("admin"), invited("ann"), joined("bo"))
    id = open_thread(admin)
    admin.see_nothing(id)
    _ = worlds.secretly_either(
      owner: ann.client,
      outsiders: [admin.client],
      () => ann.post_call(ann.seeing_nothing(id)),
      () => bo.post_call(bo.seeing_nothing(id)),
    )

    _ = admin.post_call(Server.moderation.set_hidden(id, ann.id, true))
    _ = admin.post_call(Server.decisions.set_aside(id, ann.id, :not_genuine))
    _ = admin.post_call(Server.decisions.restore(id, ann.id))
    _ = admin.post_call(Server.decisions.make_party(id, [ann.id]))
    correct(admin, open_thread(admin), sighting_over("Merredin"))
  })
}

fn hidden_account(coordinator: Member, author: Member, id: Str, words: Str) -> Reply {
  author.tell(id, [:green], words)
  author.add_later(id, :boom, words)
  coordinator.post_call(Server.moderation.set_hidden(id, author.id, true))
}

test "no request breaks a rule or panics" (seed: request_search.Seed) with scenarios {
  set_time_limit(5m)
  request_search.run(play, seed, set_up_users)
}

// Answering a thread is meant to reveal it.
const ways_in: [Str] = ["POST /_calls/answers/send_account", "POST /_calls/answers/saw_nothing"]

// List what a lower role may use after `except`, so that a route that's added later is refused too.
const only_for_admins = """
  /_calls/people/* except /_calls/people/list /_calls/people/invite /_calls/people/withdraw
  /_calls/people/set_disabled /_calls/people/rename
  """

// This is called for each of two users, on one server. If the test can't make an export work, it
// prints a line to add here, and a release waits for that.
fn set_up_users(name: Str) -> Customer {
  (user, signed_out, admin) = (joined(name), joined("old-{name}"), signed_in("admin"))
  expect signed_out.client.post("/_calls/sign_out", "").status() == 204
  (kim, leaver) = (invited("kim-{name}", :coordinator), invited("left-{name}", :coordinator))

  // Each user's threads are on a night of their own, so that both send the same requests.
  night = 1 + (access_test.names.find(name) else panic("not a user's name"))
  sighting = sighting_over("the Wheatbelt", "2027-02-0{night}")
  id = admin.send(Server.threads.open(sighting))
  _ = admin.send(Server.threads.open(sighting, admin.send(Server.threads.near(none, sighting))))

  // The test's own threads, one in each city, would be refused as near one another.
  for i, city in City.all {
    _ = admin.send(Server.threads.open(sighting_over("Cue", "2027-02-{night}{i}", city: city)))
  }

  user.tell(id, [:green], "{name} saw it.")
  user.send(Server.discussion.post(id, "{name} again."))
  user.add_later(id, :boom, "{name} heard it.")
  admin.see_nothing(id)
  admin.send(Server.moderation.set_hidden(id, user.id, true))
  leaver.tell(id, [], "left-{name} saw it too.")
  admin.send(Server.decisions.set_aside(id, user.id, :not_genuine))
  admin.send(Server.decisions.restore(id, user.id))
  admin.send(Server.decisions.make_party(id, [user.id, leaver.id]))
  admin.send(Server.decisions.dissolve(id, 1))

  // This invitation is left for the search to withdraw.
  admin.send(Server.people.invite("asked-{name}", "asked-{name}@example.com", :coordinator))
  admin.send(Server.people.set_role(id_of(admin, "asked-{name}"), :member))

  // Changing it back lets the test send either request again.
  for (was, now) in [("left-{name}", "gone-{name}"), ("gone-{name}", "left-{name}")] {
    _ = admin.send(Server.people.rename(leaver.id, Edit.of(UserName(was), UserName(now))))
  }

  Customer {
    people: [user.client],
    staff: [admin.client, kim.client],  // They may see every user's data.
    staff_only: [
      "/_calls/people/*",
      "/_calls/moderation/*",
      "/_calls/decisions/*",
      "/_calls/rosters/*",
      "/_calls/threads/near",
      "/_calls/threads/open",
      "/_calls/threads/correct",
      "/_calls/threads/set_closed",
    ],
    refused: [(signed_out.client, "/_calls/account/my_name"), (kim.client, only_for_admins)],
    leavers: [(leaver.client, admin.client.new_call(Server.people.set_disabled(leaver.id, true)))],
  }
}
