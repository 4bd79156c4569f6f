// The coordinator's forms, which open a thread and correct one.
import editing { Draft }
import router
import widgets/dialog
import ../../share/sighting { City, Sighting }
import ../../src/threads { Heading }
import ./layout { Field }

pub view NewThreadDialog(on.close) {
  var draft = Draft<Sighting>.blank()

  <dialog.Dialog aria-label="New thread" on.close={on.close()}>
    <h2>"Open a thread"</h2>
    <form
      edits={edit @draft}
      key={1}
      on.submit={
        id = await Server.threads.open(form)
        form.reset()
        router.push("/meteors/{id}")
      }
    >
      <SightingFields sighting={edit @draft}/>
      <footer>
        <button type="button" on.click={on.close()}>"Cancel"</button>
        <button class="primary">"Open it"</button>
      </footer>
    </form>
  </dialog.Dialog>
}

pub view CorrectThreadDialog(heading: Heading, on.close) {
  var draft = Draft.of(heading.sighting)

  <dialog.Dialog aria-label="Correction" on.close={on.close()}>
    <h2>"Correct the place or time"</h2>
    <form
      edits={edit @draft}
      key={heading.id}
      on.submit={
        await Server.threads.correct(heading.id, form)
        on.close()
      }
    >
      <SightingFields sighting={edit @draft}/>
      <footer>
        <button type="button" on.click={on.close()}>"Cancel"</button>
        <button class="primary">"Save"</button>
      </footer>
    </form>
  </dialog.Dialog>
}

view SightingFields(edit sighting: Draft<Sighting>) {
  <Field
    label="Seen over"
    hint="Name only the place. Witnesses read this first, so don't describe the meteor."
    placeholder="the Wheatbelt, WA"
    value={edit @sighting.place}
    required
  />
  <div class="pair">
    <Field label="Date" type="date" value={edit @sighting.date} required/>
    <Field label="Time" type="time" value={edit @sighting.time_of_day} required/>
  </div>
  <label>
    "By the clocks in"
    <select value={edit @sighting.city} required>
      <option value="">"Choose a city"</option>
      for city in City.all { <option value={city.name}>{city.label}</option> }
    </select>
  </label>
}
