// The admins' list of accounts. For anyone else the query is refused, and they get the error page.
import avatar { Avatar }
import editing { Draft }
import icons { Icon }
import router
import extra/data_table
import widgets/dialog
import widgets/menus
import widgets/toasts
import ../../src/account
import ../../src/people { Person }
import ../../src/roles { Role }
import ./layout { Field, Shell }

view PeopleScreen() at "/people" in Shell {
  live everyone = await Server.people.list()
  live columns = [
    data_table.column("name", "Name", also_shows: ["email"]),
    data_table.column("role", "Role"),
    data_table.column("supervisor", "Supervisor"),
    data_table.column("deputy", "Deputy"),
    data_table.column("is_set_up", "Leave", searchable: false),
    data_table.actions_column("Account"),
  ]
  live table = data_table.table(@everyone, person => person.id, @columns, default_sort: "name")
  var is_inviting = false
  var renaming_id: Text? = none
  var deputy_for_id: Text? = none

  <title>"People"</title>
  <header>
    <h1>"People"</h1>
    <div class="search"><data_table.Search table={@table}/></div>
    <button class="primary" on.click={@is_inviting = true}>"Invite someone"</button>
  </header>
  <data_table.Table table={@table} label="People">
    view cell(person, field) {
      <PersonCell
        person={person}
        field={field}
        on.rename={@renaming_id = person.id}
        on.choose_deputy={@deputy_for_id = person.id}
      />
    }
  </data_table.Table>
  if @everyone.size > 10 { <data_table.Footer table={@table}/> }
  if @is_inviting { <InviteDialog on.close={@is_inviting = false}/> }
  if @everyone.first_where(it => it.id == @renaming_id) is some(person) {
    <RenameDialog person={person} key={person.id} on.close={@renaming_id = none}/>
  }
  if @everyone.first_where(it => it.id == @deputy_for_id) is some(person) {
    <DeputyDialog
      person={person}
      choices={@everyone.filter(it => can_supervise(it) and it.id != person.id)}
      key={person.id}
      on.close={@deputy_for_id = none}
    />
  }
}

pub fn can_supervise(person: Person) -> Bool {
  person.role is not :employee and not person.is_disabled
}

view PersonCell(person: Person, field: Text, on.rename, on.choose_deputy) {
  match field {
    "name" => <div class="person">
      <Avatar name={person.name}/>
      <span class="who"><b>{person.name}</b><small>{person.email}</small></span>
    </div>
    "role" => <span class="row">
      {person.role.name}
      if person.is_invited { <span class="badge">"Invited"</span> }
      if person.is_disabled { <span class="badge danger">"Disabled"</span> }
    </span>
    "supervisor" => "{person.supervisor else "–"}"
    "deputy" => "{person.deputy else "–"}"
    "is_set_up" => <AllowanceLink person={person}/>
    else => <menus.Menu class="ghost icon" aria-label="Change {person.email}">
      view label() { <Icon name={icons.ellipsis}/> }
      <menus.MenuItem on.click={on.rename()}>"Rename…"</menus.MenuItem>
      if can_supervise(person) {
        <menus.MenuItem on.click={on.choose_deputy()}>"Deputy…"</menus.MenuItem>
      }
      if person.may_change { <AccessItems person={person}/> }
    </menus.Menu>
  }
}

view AllowanceLink(person: Person) {
  if person.is_set_up {
    <a href="/people/{person.id}" aria-label="Allowance for {person.name}">"Allowance"</a>
  } else {
    <a class="button small" href="/people/{person.id}" aria-label="Set up leave for {person.name}">
      "Set up leave"
    </a>
  }
}

view AccessItems(person: Person) {
  for role in Role.all.filter(it => it != person.role) key role {
    <menus.MenuItem on.click={await Server.people.set_role(person.id, role)}>
      "Make {role.name}"
    </menus.MenuItem>
  }
  <menus.MenuItem on.click={await Server.people.set_disabled(person.id, not person.is_disabled)}>
    if person.is_disabled { "Enable" } else { "Disable" }
  </menus.MenuItem>
  if person.is_invited {
    <menus.MenuItem on.click={await Server.people.withdraw(person.id)}>
      "Withdraw invitation"
    </menus.MenuItem>
  }
}

view RenameDialog(person: Person, on.close) {
  var draft = Draft<account.UserName>.of(person.name)

  <dialog.Dialog aria-label="Rename" on.close={on.close()}>
    <form
      edits={edit @draft}
      key={person.id}
      on.submit={
        await Server.people.rename(person.id, form)
        await on.close()
      }
    >
      <hgroup><h2>"Change a name"</h2><p>{person.email}</p></hgroup>
      <Field label="Their name" value={edit @draft} required autocomplete="off"/>
      <footer>
        <button type="button" on.click={on.close()}>"Cancel"</button>
        <button class="primary">"Change name"</button>
      </footer>
    </form>
  </dialog.Dialog>
}

view DeputyDialog(person: Person, choices: List<Person>, on.close) {
  var draft = Draft.of(person.deputy_id)

  <dialog.Dialog aria-label="Choose a deputy" on.close={on.close()}>
    <form
      edits={edit @draft}
      key={person.id}
      on.submit={
        await Server.people.set_deputy(person.id, form)
        await on.close()
      }
    >
      <hgroup><h2>"{person.name}'s deputy"</h2><p>{person.email}</p></hgroup>
      <label>
        "Their deputy"
        <select value={edit @draft}>
          <option value="">"Nobody"</option>
          for other in choices { <option value={other.id}>{other.name}</option> }
        </select>
      </label>
      <p class="muted">
        "A deputy also sees the leave of everyone who reports to {person.name}, is mailed about it, and can decide their requests."
      </p>
      <footer>
        <button type="button" on.click={on.close()}>"Cancel"</button>
        <button class="primary">"Save"</button>
      </footer>
    </form>
  </dialog.Dialog>
}

fn invited_text(kept_role: Role?) -> Text {
  role = kept_role else return "Their invitation is on its way. Now set up their leave."
  article = if role is :supervisor { "a" } else { "an" }
  "They were already invited, and are still {article} {role.name}. A new link is on its way."
}

view InviteDialog(on.close) {
  <dialog.Dialog aria-label="Invitation" on.close={on.close()}>
    <form
      on.submit={
        invitee = await Server.people.invite(form)
        toasts.show(invited_text(invitee.kept_role))
        router.push("/people/{invitee.id}")
      }
    >
      <h2>"Invite someone"</h2>
      <Field label="Their name" name="name" required autocomplete="off"/>
      <Field label="Their email" name="email" type="email" required autocomplete="off"/>
      <label>
        "Their role"
        <select name="role">
          for role in Role.all key role { <option value={role}>{role.name}</option> }
        </select>
      </label>
      <p class="muted">
        "An admin sees every balance, and can demote or disable any other admin, including you."
      </p>
      <footer>
        <button type="button" on.click={on.close()}>"Cancel"</button>
        <button class="primary">"Invite"</button>
      </footer>
    </form>
  </dialog.Dialog>
}
