// The coordinator's controls for deciding which accounts count.
import icons { Icon }
import text_search
import widgets/combobox { MultiSelect, Option }
import widgets/dialog
import ../../share/standing { Reason }
import ../../share/testimony { Witness }
import ../../src/decisions
import ../../src/room { Room }
import ./account_name
import ./typed_text { contained }

pub view SetAsideButton(thread_id: Text, witness: Witness) {
  var is_asking = false

  if witness.is_counted() {
    <button
      class="ghost small"
      aria-label="Set aside {account_name.of(witness)}'s account"
      on.click={@is_asking = true}
    >
      "Set aside"
    </button>
  } else {
    <button
      class="ghost small"
      aria-label="Restore {account_name.of(witness)}'s account"
      on.click={await Server.decisions.restore(thread_id, witness.id)}
    >
      "Restore"
    </button>
  }
  if @is_asking {
    <SetAsideDialog thread_id={thread_id} witness={witness} on.close={@is_asking = false}/>
  }
}

view SetAsideDialog(thread_id: Text, witness: Witness, on.close) {
  <dialog.Dialog aria-label="Setting an account aside" on.close={on.close()}>
    <hgroup>
      <h2>"Set aside {account_name.of(witness)}'s account?"</h2>
      <p>
        "It stays readable, but its ticks won't count until it's restored. Everyone who has answered will see the reason, and your name."
      </p>
    </hgroup>
    <form
      on.submit={
        await Server.decisions.set_aside(thread_id, witness.id, form)
        form.reset()
        on.close()
      }
    >
      <fieldset name="reason" class="stack">
        <legend>"Reason"</legend>
        for reason in Reason.all {
          <label>
            <input type="radio" name="reason" value={reason.name} required/>{reason.label}
          </label>
        }
      </fieldset>
      <footer>
        <button type="button" on.click={on.close()}>"Cancel"</button>
        <button class="primary">"Set it aside"</button>
      </footer>
    </form>
  </dialog.Dialog>
}

pub view Parties(room: Room) {
  var is_making = false
  live parties = names_by_party(room.witnesses)

  <div class="row">
    <button on.click={@is_making = true}><Icon name={icons.users}/>"Make a party"</button>
    <small class="muted">"Witnesses who watched together count as one source."</small>
  </div>
  if not @parties.is_empty() {
    <ul class="list parties">
      for (number, names) in @parties key number {
        <li>
          <div>"Party {number}: {account_name.listed(names)}"</div>
          <button
            class="ghost small"
            aria-label="Dissolve party {number}"
            on.click={await Server.decisions.dissolve(room.thread_id, number)}
          >
            "Dissolve"
          </button>
        </li>
      }
    </ul>
  }
  if @is_making {
    <PartyDialog room={room} on.close={@is_making = false}/>
  }
}

fn names_by_party(witnesses: [Witness]) -> List<(Int, List<Text>)> {
  var parties = Map<Int, List<Text>>()
  for witness in witnesses {
    if witness.standing.party is some(number) {
      parties.get_or_insert(number, []).push(account_name.of(witness))
    }
  }

  parties.map((number, names) => (number, names)).sorted_by(((number, _)) => number)
}

view PartyDialog(room: Room, on.close) {
  var chosen = List<Option>()
  var search = ""
  live free = room.witnesses
    .filter(witness => witness.standing.party is none)
    .map(it => Option { value: it.id, label: "{account_name.of(it)}, {contained(it.first.place)}" })
  live offered = @free.filter(option => text_search.contains(option.label, @search))

  <dialog.Dialog aria-label="A party" on.close={on.close()}>
    <hgroup>
      <h2>"Make a party"</h2>
      <p>
        "Choose two or more who watched together. They'll count as one source until the party is dissolved. Everyone who has answered will see that, and your name."
      </p>
    </hgroup>
    // allow(unchecked-edit): this only adds, and the saved accounts just decide whom it offers.
    <form
      on.submit={
        await Server.decisions.make_party(room.thread_id, form)
        form.reset()
        on.close()
      }
    >
      <MultiSelect
        aria-label="Who watched together?"
        name="witness_ids"
        placeholder="Find a witness or a place"
        no_options="No witness who isn't in a party matches that."
        chosen={@chosen}
        options={@offered}
        on.search={@search = value}
        on.change={@chosen = value}
      />
      <footer>
        <button type="button" on.click={on.close()}>"Cancel"</button>
        <button class="primary">"Make it"</button>
      </footer>
    </form>
  </dialog.Dialog>
}
