// Each witness's account, in the order that they were sent.
import avatar { Avatar }
import ../../src/room { Room, Witness }
import ../../src/threads { Heading }
import ./detail_tag { DetailTag }
import ./wording

pub view AccountsTab(heading: Heading, room: Room) {
  if room.witnesses.is_empty() { <p class="empty">"Nobody has given an account yet."</p> }
  <div class="stack">
    for witness in room.witnesses { <AccountCard heading={heading} witness={witness}/> }
  </div>
}

view AccountCard(heading: Heading, witness: Witness) {
  live delay = wording.span(witness.answered_at - heading.seen_at)

  <article class="card account">
    <div class="stack">
      <header class="byline">
        <Avatar name={witness.name}/>
        <div>
          <h3>{witness.name}</h3>
          <small class="muted">"{witness.first.place} · written {@delay} after the meteor"</small>
        </div>
        if witness.is_me { <span class="badge">"You"</span> }
      </header>
      <p class="words story">{witness.first.story}</p>
    </div>
    <div class="ticks">
      <h4 class="eyebrow">"Before reading"</h4>
      <ul class="tags first-ticks">
        for detail in witness.first.details { <li><DetailTag detail={detail}/></li> }
      </ul>
      if witness.first.details.is_empty() { <p class="muted">"Nothing ticked"</p> }
    </div>
  </article>
}
