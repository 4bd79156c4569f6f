// One meteor's thread.
import icons { Icon }
import ../../src/account
import ../../src/room
import ../../src/threads { Heading }
import ./accounts_tab { AccountsTab }
import ./door { Door }
import ./layout { Shell }
import ./sky { Sky }
import ./thread_forms { CorrectThreadDialog }
import ./wording
import ./your_part { YourPart }

view ThreadScreen(id: Text) at "/meteors/{id}" in Shell {
  live heading = await Server.threads.one(id)
  live inside = await Server.room.contents(id)
  live is_coordinator = await Server.account.is_coordinator()

  <title>{wording.title(@heading.sighting)}</title>
  <Banner heading={@heading} is_coordinator={@is_coordinator}/>
  if @inside is some(room) {
    <YourPart heading={@heading} room={room}/>
    <AccountsTab heading={@heading} room={room}/>
  } else {
    <Door heading={@heading}/>
  }
}

view Banner(heading: Heading, is_coordinator: Bool) {
  var is_correcting = false

  <Sky class="stack">
    <hgroup>
      <h1>{wording.title(heading.sighting)}</h1>
      <p>{wording.when(heading.sighting)}</p>
    </hgroup>
    if heading.is_closed or is_coordinator {
      <div class="row">
        if heading.is_closed { <span class="badge">"Discussion closed"</span> }
        if is_coordinator {
          <button class="small" on.click={@is_correcting = true}>
            <Icon name={icons.pencil}/>
            "Correct"
          </button>
          <button
            class="small"
            on.click={await Server.threads.set_closed(heading.id, not heading.is_closed)}
          >
            if heading.is_closed { "Reopen the discussion" } else { "Close the discussion" }
          </button>
        }
      </div>
    }
  </Sky>
  if @is_correcting {
    <CorrectThreadDialog heading={heading} on.close={@is_correcting = false}/>
  }
}
