// Reminds the reader how they answered, and lets a witness add what they've remembered since.
import icons { Icon }
import widgets/dialog
import widgets/toasts
import ../../share/details { Detail }
import ../../share/testimony { Witness }
import ../../src/answers
import ../../src/room { Room }
import ../../src/threads { Heading }
import ./detail_tag { Choice }

pub view YourPart(heading: Heading, room: Room) {
  live me = room.witnesses.first_where(witness => witness.id == room.my_id)
  var is_adding = false

  <div class="row your-part">
    if @me is some(witness) {
      <p class="muted">"Your first account is on record."</p>
      if not heading.is_closed and not unreported(witness).is_empty() {
        <button on.click={@is_adding = true}><Icon name={icons.plus}/>"Add a detail"</button>
      }
      if @is_adding {
        <AddDialog id={heading.id} me={witness} on.close={@is_adding = false}/>
      }
    } else {
      <p class="muted">"You said that you saw nothing."</p>
    }
  </div>
}

view AddDialog(id: Text, me: Witness, on.close) {
  <dialog.Dialog aria-label="A later detail" class="roomy" on.close={on.close()}>
    <hgroup>
      <h2>"Remembered something?"</h2>
      <p>"It's recorded beside your first account, as remembered later. It can't be removed."</p>
    </hgroup>
    // allow(unchecked-edit): this only adds, and the saved details just decide what it offers.
    <form
      on.submit={
        await Server.answers.add_later(id, form)
        form.reset()
        toasts.show("Added, as remembered later.", kind: :success)
        on.close()
      }
    >
      <fieldset name="detail" class="choices" aria-label="Detail">
        for detail in unreported(me) {
          <Choice detail={detail}>
            <input
              type="radio"
              name="detail"
              aria-label={detail.label}
              value={detail.name}
              required
            />
          </Choice>
        }
      </fieldset>
      <div><label>"What brought it back? (optional)" <textarea name="note"></textarea></label></div>
      <footer>
        <button type="button" on.click={on.close()}>"Cancel"</button>
        <button class="primary">"Add it"</button>
      </footer>
    </form>
  </dialog.Dialog>
}

fn unreported(witness: Witness) -> List<Detail> {
  Detail.all.filter(detail => witness.tick_kind(detail) is none)
}
