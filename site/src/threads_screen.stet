// The first screen, which lists every meteor.
import icons { Icon }
import locale
import ../../src/account
import ../../src/threads { Heading, Summary }
import ./layout { Shell }
import ./sky { Sky }
import ./thread_forms { NewThreadDialog }
import ./wording

view ThreadsScreen() at "/" in Shell {
  live listed = await Server.threads.list()
  live is_coordinator = await Server.account.is_coordinator()
  var is_opening = false

  <title>"Meteors"</title>
  <Sky class="stack">
    <hgroup>
      <h1>"Did you see a meteor?"</h1>
      <p>"Find it below and tell us what you saw. Then you can read what everyone else saw."</p>
    </hgroup>
    if @is_coordinator {
      <div class="row">
        <button class="primary" on.click={@is_opening = true}>
          <Icon name={icons.plus}/>
          "Open a thread"
        </button>
      </div>
    }
  </Sky>
  if @is_opening { <NewThreadDialog on.close={@is_opening = false}/> }
  if @listed.is_empty() {
    <div class="empty">
      <Icon name={icons.telescope}/>
      <h2>"No meteors yet"</h2>
      <p>"A coordinator opens a thread here after each bright one."</p>
    </div>
  }
  <ul class="threads">
    for thread in @listed key thread.heading.id {
      <ThreadCard heading={thread.heading} summary={thread.summary}/>
    }
  </ul>
}

view ThreadCard(heading: Heading, summary: Summary?) {
  <li class="card">
    <div class="day" aria-hidden="true">
      <b>"{heading.sighting.date.day}"</b>
      {locale.date(heading.sighting.date, :short_month)}
    </div>
    <div class="about">
      <h2><a href="/meteors/{heading.id}">{wording.title(heading.sighting)}</a></h2>
      <p class="muted">
        {wording.when(heading.sighting)}
        if heading.is_closed { " · Discussion closed" }
      </p>
    </div>
    <div class="summary">
      if summary is some(inside) {
        <span>
          "{inside.witness_count.with_noun("witness", "witnesses")} · {inside.post_count.with_noun("post", "posts")}"
        </span>
        <small class="muted">
          if inside.is_witness { "You gave an account" } else { "You saw nothing" }
        </small>
      } else {
        <span class="sealed"><Icon name={icons.lock}/>"Sealed until you answer"</span>
      }
    </div>
  </li>
}
