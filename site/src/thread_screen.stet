// One meteor's thread.
import icons { Icon }
import widgets/tabs
import ../../src/account
import ../../src/room { Room }
import ../../src/threads { Heading }
import ./accounts_tab { AccountsTab }
import ./decisions_tab { DecisionsTab }
import ./discussion_tab { DiscussionTab }
import ./door { Door }
import ./findings_tab { FindingsTab }
import ./grid_tab { GridTab }
import ./layout { Shell }
import ./sky { Sky }
import ./thread_forms { CorrectThreadDialog }
import ./wording
import ./your_part { YourPart }

type Tab = findings | accounts | grid | discussion | decisions

view ThreadScreen(id: Text, edit tab: Tab = :findings) at "/meteors/{id}" in Shell {
  live heading = await Server.threads.one(id)
  live inside = await Server.room.contents(id)
  live is_coordinator = await Server.account.is_coordinator()

  <title>{wording.title(@heading.sighting)}</title>
  <Banner heading={@heading} is_coordinator={@is_coordinator}/>
  if @inside is some(room) {
    <Inside heading={@heading} room={room} is_coordinator={@is_coordinator} tab={edit @tab}/>
  } else {
    <Door heading={@heading}/>
  }
}

view Inside(heading: Heading, room: Room, is_coordinator: Bool, edit tab: Tab) {
  <div class="tab-bar">
    <tabs.Tabs
      id="thread"
      aria-label="Thread"
      items={Tab.all}
      selected={@tab}
      on.select={@tab = value}
    >
      view label(item) {
        match item {
          :findings => "Findings"
          :accounts => "Accounts ({room.witnesses.size})"
          :grid => "Side by side"
          :discussion => "Discussion ({room.posts.count(post => post.text is not none)})"
          :decisions => "Decisions ({room.decisions.size})"
        }
      }
    </tabs.Tabs>
    <YourPart heading={heading} room={room}/>
  </div>
  <tabs.Panel id="thread" class="stack">
    match @tab {
      :findings => <FindingsTab room={room}/>
      :accounts => <AccountsTab heading={heading} room={room} is_coordinator={is_coordinator}/>
      :grid => <GridTab room={room}/>
      :discussion => <DiscussionTab heading={heading} room={room}/>
      :decisions => <DecisionsTab room={room}/>
    }
  </tabs.Panel>
}

view Banner(heading: Heading, is_coordinator: Bool) {
  var is_correcting = false

  <Sky class="stack">
    <hgroup>
      <h1>{wording.title(heading.sighting)}</h1>
      <p>{wording.when(heading.sighting)}</p>
    </hgroup>
    if heading.is_closed or is_coordinator {
      <div class="row">
        if heading.is_closed { <span class="badge">"Discussion closed"</span> }
        if is_coordinator {
          <button class="small" on.click={@is_correcting = true}>
            <Icon name={icons.pencil}/>
            "Correct"
          </button>
          <button
            class="small"
            on.click={await Server.threads.set_closed(heading.id, not heading.is_closed)}
          >
            if heading.is_closed { "Reopen the discussion" } else { "Close the discussion" }
          </button>
        }
      </div>
    }
  </Sky>
  if @is_correcting {
    <CorrectThreadDialog heading={heading} on.close={@is_correcting = false}/>
  }
}
