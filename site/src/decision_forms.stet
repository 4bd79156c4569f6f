// The coordinator's controls for deciding which accounts count.
import icons { Icon }
import text_search
import widgets/combobox { MultiSelect, Option }
import widgets/dialog
import ../../share/standing { Reason }
import ../../share/testimony { Witness }
import ../../src/decisions
import ../../src/room { Room }
import ./wording

pub view SetAsideButton(thread_id: Text, witness: Witness, label: Text) {
  var is_asking = false

  if witness.is_counted() {
    <button
      class="ghost small"
      aria-label="Set aside {label}'s account"
      on.click={@is_asking = true}
    >
      "Set aside"
    </button>
  } else {
    <button
      class="ghost small"
      aria-label="Restore {label}'s account"
      on.click={await Server.decisions.restore(thread_id, witness.id)}
    >
      "Restore"
    </button>
  }
  if @is_asking {
    <SetAsideDialog
      thread_id={thread_id}
      witness_id={witness.id}
      label={label}
      on.close={@is_asking = false}
    />
  }
}

view SetAsideDialog(thread_id: Text, witness_id: Text, label: Text, on.close) {
  <dialog.Dialog aria-label="Setting an account aside" on.close={on.close()}>
    <hgroup>
      <h2 class="wrapped">"Set aside {label}'s account?"</h2>
      <p>
        "It stays readable, but its ticks won't count until it's restored. Everyone who has answered will see the reason, and your name."
      </p>
    </hgroup>
    <form
      on.submit={
        await Server.decisions.set_aside(thread_id, witness_id, form)
        form.reset()
        on.close()
      }
    >
      <fieldset name="reason" class="stack">
        <legend>"Reason"</legend>
        for reason in Reason.all {
          <label>
            <input type="radio" name="reason" value={reason.name} required/>{reason.label}
          </label>
        }
      </fieldset>
      <footer>
        <button type="button" on.click={on.close()}>"Cancel"</button>
        <button class="primary">"Set it aside"</button>
      </footer>
    </form>
  </dialog.Dialog>
}

pub view Parties(room: Room, labels: Map<Text, Text>) {
  var is_making = false
  live parties = members_by_party(room.witnesses)

  <div class="row">
    <button on.click={@is_making = true}><Icon name={icons.users}/>"Make a party"</button>
    <small class="muted">"Witnesses who watched together count as one source."</small>
  </div>
  if not @parties.is_empty() {
    <ul class="list parties">
      for (number, ids) in @parties key number {
        <li>
          <div class="wrapped">"Party {number}: {wording.members(labels, ids)}"</div>
          <button
            class="ghost small"
            aria-label="Dissolve party {number}"
            on.click={await Server.decisions.dissolve(room.thread_id, number)}
          >
            "Dissolve"
          </button>
        </li>
      }
    </ul>
  }
  if @is_making {
    <PartyDialog room={room} labels={labels} on.close={@is_making = false}/>
  }
}

fn members_by_party(witnesses: [Witness]) -> List<(Int, List<Text>)> {
  var members = Map<Int, List<Text>>()
  for witness in witnesses {
    if witness.standing.party is some(number) { members.get_or_insert(number, []).push(witness.id) }
  }

  members.map((number, ids) => (number, ids)).sorted_by(((number, _)) => number)
}

view PartyDialog(room: Room, labels: Map<Text, Text>, on.close) {
  var chosen = List<Option>()
  var search = ""
  live offered = room.witnesses
    .filter(witness => witness.standing.party is none)
    .map(it => Option {
      value: it.id,
      label: "{wording.label(labels, it.id)}, {wording.contained(it.first.place)}",
    })
    .filter(option => text_search.contains(option.label, @search))

  <dialog.Dialog aria-label="A party" on.close={on.close()}>
    <hgroup>
      <h2>"Make a party"</h2>
      <p>
        "Choose two or more who watched together. They'll count as one source until the party is dissolved. Everyone who has answered will see that, and your name."
      </p>
    </hgroup>
    // allow(unchecked-edit): this only adds, and the saved accounts just decide whom it offers.
    <form
      on.submit={
        await Server.decisions.make_party(room.thread_id, form)
        form.reset()
        on.close()
      }
    >
      <MultiSelect
        aria-label="Who watched together?"
        name="witness_ids"
        placeholder="Find a witness or a place"
        no_options="No witness who isn't in a party matches that."
        chosen={@chosen}
        options={@offered}
        on.search={@search = value}
        on.change={@chosen = value}
      />
      <footer>
        <button type="button" on.click={on.close()}>"Cancel"</button>
        <button class="primary">"Make it"</button>
      </footer>
    </form>
  </dialog.Dialog>
}
