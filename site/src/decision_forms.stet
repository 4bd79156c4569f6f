// The coordinator's controls for deciding which accounts count.
import widgets/dialog
import ../../share/standing { Reason }
import ../../share/testimony { Witness }
import ../../src/decisions

pub view SetAsideButton(thread_id: Text, witness: Witness, label: Text) {
  var is_asking = false

  if witness.is_counted() {
    <button class="ghost small" aria-label="Set aside {label}'s account" on.click={@is_asking = true}>
      "Set aside"
    </button>
  } else {
    <button
      class="ghost small"
      aria-label="Restore {label}'s account"
      on.click={await Server.decisions.restore(thread_id, witness.id)}
    >
      "Restore"
    </button>
  }
  if @is_asking {
    <SetAsideDialog thread_id={thread_id} witness_id={witness.id} label={label} on.close={@is_asking = false}/>
  }
}

view SetAsideDialog(thread_id: Text, witness_id: Text, label: Text, on.close) {
  <dialog.Dialog aria-label="Setting an account aside" on.close={on.close()}>
    <hgroup>
      <h2 class="wrapped">"Set aside {label}'s account?"</h2>
      <p>
        "It stays readable, but its ticks won't count until it's restored. Everyone who has answered will see the reason, and your name."
      </p>
    </hgroup>
    <form
      on.submit={
        await Server.decisions.set_aside(thread_id, witness_id, form)
        form.reset()
        on.close()
      }
    >
      <fieldset name="reason" class="stack">
        <legend>"Reason"</legend>
        for reason in Reason.all {
          <label><input type="radio" name="reason" value={reason.name} required/>{reason.label}</label>
        }
      </fieldset>
      <footer>
        <button type="button" on.click={on.close()}>"Cancel"</button>
        <button class="primary">"Set it aside"</button>
      </footer>
    </form>
  </dialog.Dialog>
}
