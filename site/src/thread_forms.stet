// The coordinator's forms, which open a thread and correct one.
import calls { CallError }
import editing { Draft }
import router
import widgets/dialog
import ../../share/sighting { City, NearThread, Sighting, near_code }
import ../../src/threads { Heading }
import ./layout { Field }
import ./wording

pub view NewThreadDialog(on.close) {
  var draft = Draft<Sighting>.blank()
  var warning: Warning? = none

  <dialog.Dialog aria-label="New thread" on.close={on.close()}>
    <h2>"Open a thread"</h2>
    <form
      edits={edit @draft}
      key={1}
      on.submit={
        id = await Server.threads.open(
          form,
          different_from: confirmed(@warning, @draft.value()),
        ) catch refusal {
          @warning = await warning_for(refusal, none, @draft.value())
          return
        }

        form.reset()
        router.push("/meteors/{id}")
      }
    >
      <SightingFields sighting={edit @draft}/>
      <NearWarning warning={edit @warning} typed={@draft.value()}/>
      <footer>
        <button type="button" on.click={on.close()}>"Cancel"</button>
        <button class="primary">"Open it"</button>
      </footer>
    </form>
  </dialog.Dialog>
}

pub view CorrectThreadDialog(heading: Heading, on.close) {
  var draft = Draft.of(heading.sighting)
  var warning: Warning? = none

  <dialog.Dialog aria-label="Correction" on.close={on.close()}>
    <hgroup>
      <h2>"Correct the place or time"</h2>
      <p>
        "This is only for the same meteor. Every answer stays, so open a new thread for a different one."
      </p>
    </hgroup>
    <form
      edits={edit @draft}
      key={heading.id}
      on.submit={
        await Server.threads.correct(
          heading.id,
          form,
          different_from: confirmed(@warning, @draft.value()),
        ) catch refusal {
          @warning = await warning_for(refusal, heading.id, @draft.value())
          return
        }

        on.close()
      }
    >
      <SightingFields sighting={edit @draft}/>
      <NearWarning warning={edit @warning} typed={@draft.value()}/>
      <footer>
        <button type="button" on.click={on.close()}>"Cancel"</button>
        <button class="primary">"Save"</button>
      </footer>
    </form>
  </dialog.Dialog>
}

view SightingFields(edit sighting: Draft<Sighting>) {
  <Field
    label="Seen over"
    hint="Name only the place. Witnesses read this first, so don't describe the meteor."
    placeholder="the Wheatbelt, WA"
    value={edit @sighting.place}
    required
  />
  <div class="pair">
    <Field label="Date" type="date" value={edit @sighting.date} required/>
    <Field label="Time" type="time" value={edit @sighting.time_of_day} required/>
  </div>
  <label>
    "By the clocks in"
    <select value={edit @sighting.city} required>
      <option value="">"Choose a city"</option>
      for city in City.all { <option value={city.name}>{city.label}</option> }
    </select>
  </label>
}

// The threads that a sighting was refused for. It doesn't follow later changes, so that the
// coordinator confirms just what they've read, and it lapses if they type another sighting.
data Warning { sighting: Sighting, near: List<NearThread>, is_confirmed: Bool = false }

// Fails with the refusal if it was for anything else, or if those threads have since moved away.
fn warning_for(refusal: CallError, id: Text?, typed: Sighting?) -> Warning {
  if refusal.code != near_code { fail refusal }
  sighting = typed else fail refusal
  near = await Server.threads.near(id, sighting)
  if near.is_empty() { fail refusal }
  Warning { sighting, near }
}

fn confirmed(warning: Warning?, typed: Sighting?) -> List<NearThread> {
  if warning is some(shown) and shown.is_confirmed and shown.sighting == typed {
    shown.near
  } else {
    []
  }
}

view NearWarning(edit warning: Warning?, typed: Sighting?) {
  shown = @warning else return

  if shown.sighting != typed { return }
  <div class="alert warning" role="alert">
    <div class="stack">
      <strong>"Does this meteor already have a thread?"</strong>
      <p>
        "Nothing has been saved. If it gets two, a member can read one before answering the other. Check what else was seen within an hour of it:"
      </p>
      <ul>
        for near in shown.near {
          <li>
            // A new tab leaves the form as it is.
            <a href="/meteors/{near.id}" target="_blank">{wording.title(near.sighting)}</a>
            <div>{wording.when(near.sighting)}</div>
          </li>
        }
      </ul>
      <div>
        // It isn't a submit button, or Enter in a field would press it.
        <button
          type="button"
          on.click={
            @warning = Warning { ..shown, is_confirmed: true }
            form.submit()
          }
        >
          "This is a different meteor"
        </button>
      </div>
    </div>
  </div>
}
