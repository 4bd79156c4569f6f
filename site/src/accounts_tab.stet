// Each witness's account, in the order that they were sent.
import avatar { Avatar }
import ../../share/testimony { Witness }
import ../../src/room { Room }
import ../../src/threads { Heading }
import ./detail_tag { DetailTag }
import ./wording

pub view AccountsTab(heading: Heading, room: Room) {
  if room.witnesses.is_empty() { <p class="empty">"Nobody has given an account yet."</p> }
  <div class="stack">
    for witness in room.witnesses {
      <AccountCard heading={heading} witness={witness} is_mine={witness.id == room.my_id}/>
    }
  </div>
}

view AccountCard(heading: Heading, witness: Witness, is_mine: Bool) {
  live delay = wording.span(witness.answered_at - heading.seen_at)

  <article class="card account">
    <div class="stack">
      <header class="byline">
        <Avatar name={witness.name}/>
        <div>
          <h3>{witness.name}</h3>
          <small class="muted">"{witness.first.place} · written {@delay} after the meteor"</small>
        </div>
        if is_mine { <span class="badge">"You"</span> }
      </header>
      <p class="words story">{witness.first.story}</p>
    </div>
    <div class="ticks">
      <h4 class="eyebrow">"Before reading"</h4>
      <ul class="tags first-ticks">
        for detail in witness.first.details { <li><DetailTag detail={detail}/></li> }
      </ul>
      if witness.first.details.is_empty() { <p class="muted">"Nothing ticked"</p> }
      if not witness.additions.is_empty() { <Additions witness={witness}/> }
    </div>
  </article>
}

view Additions(witness: Witness) {
  <h4 class="eyebrow">"Remembered later"</h4>
  <ul class="later-ticks">
    for addition in witness.additions {
      <li>
        <DetailTag detail={addition.detail} is_later={true}/>
        <small class="muted">" {wording.span(addition.at - witness.answered_at)} later"</small>
        if not addition.note.is_blank() { <p class="words note">{addition.note}</p> }
      </li>
    }
  </ul>
}
