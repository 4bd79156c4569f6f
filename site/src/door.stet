// What a member sees of a thread until they've answered it.
import calls { CallError }
import drafts
import editing { Draft }
import icons { Icon }
import locale
import widgets/dialog
import ../../share/details { Detail, Sense }
import ../../share/sighting { Sighting }
import ../../share/testimony { FirstAccount }
import ../../src/answers
import ../../src/threads { Heading }
import ./detail_tag { Choice }
import ./layout { Field }
import ./wording

pub view Door(heading: Heading) {
  // The place and time that an answer is sent with. The two answers share it, so that a correction
  // stops only the first that's tried.
  live shown = calls.deciding_on(heading.sighting)
  var was_corrected = false

  // Any other refusal is shown in the usual way.
  fn explain(refusal: CallError) {
    if refusal.code != "changed_elsewhere" { fail refusal }
    @was_corrected = true
    Window.scroll_to("corrected")
  }

  if @was_corrected { <Corrected sighting={heading.sighting}/> }
  <div class="door">
    <aside class="stack">
      <div class="card stack">
        <h2><Icon name={icons.lock}/>"This thread is sealed"</h2>
        <p class="muted">
          "Reading other people's accounts changes what you remember. So nobody sees them, or any totals, until they've answered for themselves."
        </p>
        <button class="primary narrow-only" on.click={Window.focus("where")}>
          "I saw or heard it"
        </button>
      </div>
      <SawNothing heading={heading} shown={@shown} on.refusal={explain(value)}/>
    </aside>
    <AccountForm heading={heading} shown={@shown} on.refusal={explain(value)}/>
  </div>
}

view SawNothing(heading: Heading, shown: calls.deciding_on<Sighting>, on.refusal: CallError) {
  <div class="card stack">
    <h2><Icon name={icons.eye_off}/>"Missed it?"</h2>
    <p class="muted">
      "If you neither saw it nor heard it, say so, and you can still read and join in."
    </p>
    <button
      on.click={
        is_sure = await dialog.confirm(
          "You didn't see or hear it?",
          detail: "You'll be able to read the thread, but never to give an account of this meteor. This can't be undone.",
          accept: "That's right",
        )

        if not is_sure { return }
        await Server.answers.saw_nothing(heading.id, shown.seen) catch refusal {
          await on.refusal(refusal)
        }
      }
    >
      "I saw nothing"
    </button>
  </div>
}

view AccountForm(heading: Heading, shown: calls.deciding_on<Sighting>, on.refusal: CallError) {
  var draft = Draft<FirstAccount>.blank()

  // Returns whether it was sent.
  fn send(account: FirstAccount) -> Bool {
    is_sure = await dialog.confirm(
      "Send your account?",
      detail: last_check(account),
      accept: "Send it",
      decline: "Keep writing",
    )

    if not is_sure { return false }
    await Server.answers.send_account(heading.id, shown.seen, account) catch refusal {
      await on.refusal(refusal)
      return false
    }

    // The findings take this form's place, and should be read from the top.
    Window.scroll_to("top")
    true
  }

  <form edits={edit @draft} key={heading.id} on.submit={if await send(form) { form.reset() }}>
    <hgroup>
      <h2>"Tell us what you saw"</h2>
      <p>"Other members will read this under your name, once they've answered too."</p>
    </hgroup>
    <Field
      id="where"
      label="Where were you?"
      placeholder="The nearest town or suburb is enough"
      value={edit @draft.place}
      required
    />
    <div>
      <label>
        "What happened?"
        <textarea
          placeholder="In your own words: where you were looking, how it moved, and how long it lasted"
          value={edit @draft.story}
          required
        ></textarea>
      </label>
    </div>
    <fieldset name="had_heard" class="had-heard">
      <legend>
        "Had you already seen a video of it, or read or heard anyone else's description?"
      </legend>
      <small class="muted">"Merely knowing that there was a meteor is a no."</small>
      <div class="row">
        <label>
          <input
            type="radio"
            name="had_heard"
            value="yes"
            checked={edit @draft.had_heard}
            required
          />
          "Yes"
        </label>
        <label>
          <input type="radio" name="had_heard" value="no" checked={edit @draft.had_heard} required/>
          "No"
        </label>
      </div>
    </fieldset>
    <hgroup>
      <h3>"Tick what you noticed yourself"</h3>
      <p>"Leave out anything that you've only heard about. It's fine to tick nothing."</p>
      <p class="only-ticks">
        "Only ticks are counted, so tick a detail even if your story describes it."
      </p>
    </hgroup>
    for sense in Sense.all {
      <fieldset class="choices">
        <legend>{sense.label}</legend>
        for detail in Detail.all if detail.sense == sense {
          <Choice detail={detail}>
            <input
              type="checkbox"
              aria-label={detail.label}
              value={detail.name}
              checked={edit @draft.details}
            />
          </Choice>
        }
      </fieldset>
    }
    <drafts.Autosave name="first account"/>
    <footer><button class="primary">"Send my account"</button></footer>
  </form>
}

// This goes above both answers, since either may now be the right one.
view Corrected(sighting: Sighting) {
  <div id="corrected" class="alert warning corrected" role="alert">
    <div>
      <p>"Your answer wasn't taken, because the place or time has been corrected."</p>
      <p><b>{wording.title(sighting)}</b></p>
      <p>{wording.when(sighting)}</p>
      <p>
        "Check whether you saw this one, and then answer again. All that you entered is still here."
      </p>
    </div>
  </div>
}

fn last_check(account: FirstAccount) -> Text {
  names = account.details.map(detail => detail.label.lower_ascii())
  ticks = if names.is_empty() { "nothing" } else { locale.list(names) }
  had = if account.had_heard is :yes { "had" } else { "hadn't" }
  "You ticked {ticks}. You {had} already seen a video or had someone else's description. This can't be changed or taken back. Anything that you add afterward is marked as remembered later."
}
