// The first screen, which lists every meteor.
import icons { Icon }
import ../../src/account
import ../../src/threads { Heading }
import ./layout { Shell }
import ./sky { Sky }
import ./thread_forms { NewThreadDialog }
import ./wording

view ThreadsScreen() at "/" in Shell {
  live listed = await Server.threads.list()
  live is_coordinator = await Server.account.is_coordinator()
  var is_opening = false

  <title>"Meteors"</title>
  <Sky class="stack">
    <h1>"Did you see a meteor?"</h1>
    <p>"Find it below and tell us what you saw. Then you can read what everyone else did."</p>
    if @is_coordinator {
      <div class="row">
        <button class="primary" on.click={@is_opening = true}>
          <Icon name={icons.plus}/>
          "Open a thread"
        </button>
      </div>
    }
  </Sky>
  if @is_opening { <NewThreadDialog on.close={@is_opening = false}/> }
  if @listed.is_empty() {
    <div class="empty">
      <Icon name={icons.telescope}/>
      <h2>"No meteors yet"</h2>
      <p>"A coordinator opens a thread here after each bright one."</p>
    </div>
  }
  <ul class="threads">
    for heading in @listed { <ThreadCard heading={heading}/> }
  </ul>
}

view ThreadCard(heading: Heading) {
  <li class="card">
    <h2><a href="/meteors/{heading.id}">{wording.title(heading.sighting)}</a></h2>
    <p class="muted">{wording.when(heading.sighting)}</p>
  </li>
}
