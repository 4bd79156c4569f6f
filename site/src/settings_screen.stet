// A member's own name and password.
import editing { Draft }
import widgets/toasts
import ../../src/account
import ./layout { Field, Shell }

view SettingsScreen() at "/account" in Shell {
  live name = await Server.account.my_name()

  <title>"Settings"</title>
  <h1>"Settings"</h1>
  <NameForm name={@name}/>
  <PasswordForm/>
}

view NameForm(name: account.UserName) {
  var draft = Draft.of(name)

  <h2>"Your name"</h2>
  <form
    edits={edit @draft}
    key={1}
    on.submit={
      await Server.account.rename(form)
      toasts.show("Your name has been changed.", kind: :success)
    }
  >
    <Field
      label="Name on your accounts and posts"
      value={edit @draft}
      required
      autocomplete="name"
    />
    <div><button>"Change name"</button></div>
  </form>
}

view PasswordForm() {
  var is_changed = false

  <h2>"Your password"</h2>
  <form
    on.submit={
      @is_changed = false
      await Server.account.change_password(form)
      form.reset()
      @is_changed = true
    }
  >
    <Field
      label="Current password"
      name="old_password"
      type="password"
      required
      autocomplete="current-password"
    />
    <Field
      label="New password"
      name="new_password"
      type="password"
      required
      autocomplete="new-password"
    />
    <div><button>"Change password"</button></div>
    <p role="status">
      if @is_changed { "Your password has been changed." }
    </p>
  </form>
}
