// Each witness's account, in the order that they were sent.
import avatar { Avatar }
import ../../share/testimony { Witness }
import ../../src/moderation
import ../../src/room { Room }
import ../../src/threads { Heading }
import ./account_name
import ./decision_forms { Parties, SetAsideButton }
import ./detail_tag { DetailTag }
import ./typed_text { contained }
import ./wording

pub view AccountsTab(heading: Heading, room: Room, is_coordinator: Bool) {
  if room.witnesses.is_empty() { <p class="empty">"Nobody has given an account yet."</p> }
  if is_coordinator and room.witnesses.size >= 2 { <Parties room={room}/> }
  <div class="stack">
    for witness in room.witnesses {
      <AccountCard
        heading={heading}
        witness={witness}
        is_mine={witness.id == room.my_id}
        is_coordinator={is_coordinator}
      />
    }
  </div>
}

view AccountCard(heading: Heading, witness: Witness, is_mine: Bool, is_coordinator: Bool) {
  live delay = wording.from_meteor(witness.answered_at, heading.seen_at)

  <article class="card account">
    <div class="stack">
      <header class="byline">
        <Avatar name={witness.name}/>
        <div>
          <h3>{account_name.of(witness)}</h3>
          <small class="muted">"{contained(witness.first.place)} · written {@delay}"</small>
        </div>
        if witness.standing.party is some(number) {
          <span class="badge primary">"Party {number}"</span>
        }
        if is_mine { <span class="badge">"You"</span> }
        if is_coordinator {
          <div class="row end">
            <HideButton thread_id={heading.id} witness={witness}/>
            <SetAsideButton thread_id={heading.id} witness={witness}/>
          </div>
        }
      </header>
      if witness.standing.set_aside is some(reason) {
        <p class="alert warning set-aside">
          <span><b>"Set aside: {reason.label}."</b>" Its ticks aren't counted."</span>
        </p>
      }
      <p class="words story">{witness.first.story}</p>
      if witness.is_hidden {
        <small class="warning">
          "Only the witness and the coordinators can read this account."
          if witness.is_counted() { " Its ticks still count." }
        </small>
      }
    </div>
    <div class="ticks">
      <p class="had-heard">"Had heard about it: " <b>{witness.first.had_heard.label}</b></p>
      <h4 class="eyebrow">"Before reading"</h4>
      <ul class="tags first-ticks">
        for detail in witness.first.details {
          <li><DetailTag detail={detail} kind={witness.first.tick_kind()}/></li>
        }
      </ul>
      if witness.first.details.is_empty() { <p class="muted">"Nothing ticked"</p> }
      if not witness.additions.is_empty() { <Additions witness={witness}/> }
    </div>
  </article>
}

view Additions(witness: Witness) {
  <h4 class="eyebrow">"Remembered later"</h4>
  <ul class="later-ticks">
    for addition in witness.additions {
      <li>
        <DetailTag detail={addition.detail} kind={:later}/>
        <small class="muted">" {wording.time_to_add(witness, addition)} later"</small>
        if not addition.note.is_blank() { <p class="words note">{addition.note}</p> }
      </li>
    }
  </ul>
}

view HideButton(thread_id: Text, witness: Witness) {
  live verb = if witness.is_hidden { "Show" } else { "Hide" }

  <button
    class="ghost small"
    aria-label="{@verb} {account_name.of(witness)}'s words"
    on.click={await Server.moderation.set_hidden(thread_id, witness.id, not witness.is_hidden)}
  >
    "{@verb} words"
  </button>
}
