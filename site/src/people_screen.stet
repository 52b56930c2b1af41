// The editor's list of accounts. For anyone else the query is refused, and they get the error page.
import icons { Icon }
import extra/data_table { DataTable }
import widgets/dialog
import widgets/menus
import widgets/toasts
import ../../src/people { Person }
import ./layout { Field, Shell }

view PeopleScreen() at "/people" in Shell {
  live everyone = await Server.people.list()
  live columns = [
    data_table.column("name", "Name"),
    data_table.column("email", "Email"),
    data_table.column("role", "Role"),
    data_table.actions_column("Actions"),
  ]

  live table = data_table.table(@everyone, person => person.id, @columns, default_sort: "name")

  <title>"People"</title>
  <main class="flow">
    <hgroup>
      <h1>"People"</h1>
      <p>"Nobody can join without an editor's invitation."</p>
    </hgroup>
    <div class="with-sidebar">
      <InvitationForm/>
      <div>
        <DataTable table={@table} label="People">
          view cell(person, field) {
            match field {
              "email" => <a href="mailto:{person.email}">{person.email}</a>
              "role" => <RoleBadge person={person}/>
              "actions" => if person.may_change { <PersonMenu person={person}/> }
              else => "{person.name}"
            }
          }
        </DataTable>
      </div>
    </div>
  </main>
}

view InvitationForm() {
  <form
    class="card"
    on.submit={
      await Server.people.invite(form)
      form.reset()
      toasts.show("The invitation is on its way.", kind: :success)
    }
  >
    <h2>"Invite someone"</h2>
    <Field label="Their name" name="name" required autocomplete="off"/>
    <Field label="Their email" name="email" type="email" required autocomplete="off"/>
    <label>
      "Their role"
      <select name="role">
        <option value="author">"Author"</option>
        <option value="editor">"Editor"</option>
      </select>
    </label>
    <small class="muted">{editor_warning}</small>
    <button class="primary">"Invite"</button>
  </form>
}

const editor_warning = "An editor shares your calendar, sees every book, and can disable you."

view RoleBadge(person: Person) {
  if person.role is :editor { "Editor " } else { "Author " }
  if person.is_invited { <span class="badge">"Invited"</span> }
  if person.is_disabled { <span class="badge danger">"Disabled"</span> }
}

view PersonMenu(person: Person) {
  action make_editor() {
    skip if running

    if await dialog.confirm(
      "Make {person.name} an editor?",
      detail: editor_warning,
      accept: "Make editor",
    ) {
      await Server.people.set_role(person.id, :editor)
    }
  }

  <menus.Menu aria-label="Change {person.email}" class="icon ghost small">
    view label() { <Icon name={icons.ellipsis}/> }
    if person.role is :editor {
      <menus.MenuItem on.click={await Server.people.set_role(person.id, :author)}>
        "Make an author"
      </menus.MenuItem>
    } else {
      <menus.MenuItem on.click={make_editor()}>"Make an editor…"</menus.MenuItem>
    }
    <menus.MenuItem on.click={await Server.people.set_disabled(person.id, not person.is_disabled)}>
      if person.is_disabled { "Enable" } else { "Disable" }
    </menus.MenuItem>
    if person.is_invited {
      <menus.MenuItem on.click={await Server.people.withdraw(person.id)}>
        "Withdraw the invitation"
      </menus.MenuItem>
    }
  </menus.Menu>
}
