// The coordinators' list of members. Anyone else's query is refused, and they get the error page.
import editing { Draft }
import fields
import extra/data_table { DataTable }
import widgets/dialog
import ../../share/history { Counts, Histories, Line }
import ../../src/account
import ../../src/people { Person }
import ../../src/roles { Role }
import ../../src/rosters
import ./account_name
import ./layout { Field, Shell }
import ./typed_text { contained }
import ./wording

data PersonRow { name: Text, email: Text, role: Role, accounts: Int, set_aside: Int }

PersonRow is fields.Fields

const only_answered = "Accounts are counted only in the threads that you've answered."

// `accounts_of` is the id of the member whose list is open, so that Back from a thread returns to
// it.
view PeopleScreen(edit accounts_of: Text = "") at "/people" in Shell {
  live everyone = await Server.people.list()
  live is_admin = await Server.account.is_admin()
  live answered = await Server.rosters.list()
  live histories = Histories(@answered)
  live rows = @everyone.map(it => {
    Counts { accounts, set_aside } = @histories.counts(it.id)
    PersonRow { name: it.name, email: it.email, role: it.role, accounts, set_aside }
  })

  live columns = [
    // A name with no spaces mustn't push its Rename button off the screen.
    data_table.column("name", "Name", cell_class: "wrapped"),
    data_table.column("email", "Email"),
    data_table.column("role", "Role", filter: true),
    data_table.column("accounts", "Accounts", searchable: false),
    data_table.column("set_aside", "Set aside", searchable: false),
    data_table.column("changes", "Change", has_data: false),
  ]
  live table = data_table.table(@rows, row => row.email, @columns, default_sort: "name")
  var renaming_id: Text? = none

  <title>"People"</title>
  <hgroup><h1>"People"</h1><p>{only_answered}</p></hgroup>
  <DataTable table={@table} label="People">
    view cell(row, field) {
      person = @everyone.first_where(it => it.email == row.email) else return
      match field {
        "name" => "{contained(row.name)}"
        "role" => <RoleAndStatus person={person}/>
        "accounts" if row.accounts > 0 => <button
          class="small"
          aria-label="{row.accounts.with_noun("account", "accounts")} by {person.email}"
          on.click={@accounts_of = person.id}
        >
          "{@table.cell_text(row, field)}"
        </button>
        "changes" => <Changes
          person={person}
          is_admin={@is_admin}
          on.rename={@renaming_id = person.id}
        />
        else => "{@table.cell_text(row, field)}"
      }
    }
  </DataTable>
  <InviteForm is_admin={@is_admin}/>
  if @everyone.first_where(it => it.id == @renaming_id) is some(person) {
    <RenameDialog person={person} on.close={@renaming_id = none}/>
  }
  if @everyone.first_where(it => it.id == @accounts_of) is some(person) {
    <AccountsDialog person={person} lines={@histories.of(person.id)} on.close={@accounts_of = ""}/>
  }
}

view AccountsDialog(person: Person, lines: List<Line>, on.close) {
  <dialog.Dialog aria-label="Accounts by {person.email}" on.close={on.close()}>
    <hgroup><h2>{contained(person.name)}</h2><p>{person.email}</p></hgroup>
    <ul class="list">
      for line in lines {
        <li>
          <div>
            <a href="/meteors/{line.thread_id}?tab=accounts">{wording.title(line.sighting)}</a>
            <small>{wording.when(line.sighting)}</small>
            <div>{account_name.numbered(person.name, line.number)}</div>
            if line.set_aside is some(reason) { <b class="warning">"Set aside: {reason.label}"</b> }
          </div>
        </li>
      }
    </ul>
    <p class="muted">{only_answered}</p>
    <footer><button type="button" on.click={on.close()}>"Close"</button></footer>
  </dialog.Dialog>
}

view RoleAndStatus(person: Person) {
  <span class="row">
    {person.role.name}
    if person.is_invited { <span class="badge">"Invited"</span> }
    if person.is_disabled { <span class="badge danger">"Disabled"</span> }
  </span>
}

view Changes(person: Person, is_admin: Bool, on.rename) {
  if not person.may_change { return }
  <div class="row">
    <button class="small" aria-label="Rename {person.email}" on.click={on.rename()}>
      "Rename"
    </button>
    for role in Role.all.filter(it => is_admin and it != person.role) key role {
      <button
        class="small"
        aria-label="Make {person.email} {role.name}"
        on.click={await Server.people.set_role(person.id, role)}
      >
        "Make {role.name}"
      </button>
    }
    verb = if person.is_disabled { "Enable" } else { "Disable" }
    <button
      class="small"
      aria-label="{verb} {person.email}"
      on.click={await Server.people.set_disabled(person.id, not person.is_disabled)}
    >
      {verb}
    </button>
    if person.is_invited {
      <button
        class="small"
        aria-label="Delete {person.email}"
        on.click={await Server.people.withdraw(person.id)}
      >
        "Delete"
      </button>
    }
  </div>
}

view RenameDialog(person: Person, on.close) {
  var draft = Draft.of(account.UserName(person.name))

  <dialog.Dialog aria-label="Rename" on.close={on.close()}>
    <h2>"Rename {person.email}"</h2>
    <form
      edits={edit @draft}
      key={person.id}
      on.submit={
        await Server.people.rename(person.id, form)
        on.close()
      }
    >
      <Field label="New name" value={edit @draft} required autocomplete="off"/>
      <p class="muted">
        "It changes on all that they've written. They can change it again, unless they're disabled."
      </p>
      <footer>
        <button type="button" on.click={on.close()}>"Cancel"</button>
        <button class="primary">"Change name"</button>
      </footer>
    </form>
  </dialog.Dialog>
}

view InviteForm(is_admin: Bool) {
  <h2>"Invite someone"</h2>
  <form
    on.submit={
      await Server.people.invite(form)
      form.reset()
    }
  >
    <Field label="Their name" name="name" required autocomplete="off"/>
    <Field label="Their email" name="email" type="email" required autocomplete="off"/>
    <label>
      "Their role"
      <select name="role">
        for role in Role.all.filter(it => is_admin or it is :member) key role {
          <option value={role}>{role.name}</option>
        }
      </select>
    </label>
    if is_admin {
      <p class="muted">"An admin can demote or disable any other admin, including you."</p>
    }
    <div><button class="primary">"Invite"</button></div>
  </form>
}
