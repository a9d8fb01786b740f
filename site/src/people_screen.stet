// The manager's list of accounts. For anyone else the query is refused, and they get the error
// page.
import editing { Draft }
import fields
import icons { Icon }
import extra/data_table { DataTable }
import widgets/dialog
import widgets/toasts
import ../../src/account { UserName }
import ../../src/people { Person }
import ../../src/roles { Role }
import ./layout { Field, Shell }

data PersonRow { id: Text, name: Text, email: Text, role: Text, status: Text }
PersonRow is fields.Fields

table role_label(role: Role) -> Str {
  :sponsor => "Sponsor"
  :staff   => "Staff"
  :manager => "Manager"
}

fn row_for(person: Person) -> PersonRow {
  status = if person.is_disabled {
    "Disabled"
  } else if person.is_invited {
    "Invited"
  } else {
    "Active"
  }

  PersonRow {
    id: person.id,
    name: person.name,
    email: person.email,
    role: role_label(person.role),
    status,
  }
}

view PeopleScreen() at "/people" in Shell {
  live everyone = await Server.people.list()
  var is_inviting = false
  var open_id: Text? = none
  live columns = [
    data_table.column("name", "Name"),
    data_table.column("email", "Email"),
    data_table.column("role", "Role", filter: true),
    data_table.column("status", "Status"),
  ]
  live table =
    data_table.table(@everyone.map(row_for), row => row.id, @columns, default_sort: "name")

  <title>"People"</title>
  <header>
    <hgroup>
      <h1>"People"</h1>
      <p>"Sponsors see only their own pledges. Staff see every gift and donor."</p>
    </hgroup>
    <button class="primary" on.click={@is_inviting = true}>
      <Icon name={icons.plus}/>"Invite someone"
    </button>
  </header>
  <DataTable table={@table} label="People">
    view cell(row, field) {
      if field == "name" and @everyone.any(it => it.id == row.id and it.may_change) {
        <button class="link" aria-label="Manage {row.email}" on.click={@open_id = row.id}>
          {row.name}
        </button>
      } else {
        "{@table.cell_text(row, field)}"
      }
    }
  </DataTable>
  if @is_inviting { <InviteDialog on.close={@is_inviting = false}/> }
  if @everyone.first_where(it => it.id == @open_id) is some(person) {
    <PersonDialog person={person} on.close={@open_id = none}/>
  }
}

view InviteDialog(on.close) {
  <dialog.Dialog aria-label="New invitation" on.close={on.close()}>
    <form
      on.submit={
        await Server.people.invite(form)
        toasts.show("Their invitation is on its way.", kind: :success)
        await on.close()
      }
    >
      <h2>"Invite someone"</h2>
      <Field
        label="Their name"
        hint="For a sponsor, use the name that donors should hear."
        name="name"
        required
        autocomplete="off"
      />
      <Field label="Their email" name="email" type="email" required autocomplete="off"/>
      <label>
        "Their role"
        <select name="role">
          for role in Role.all key role { <option value={role}>{role_label(role)}</option> }
        </select>
      </label>
      <small class="muted">
        "A manager can demote or disable any other manager, including you."
      </small>
      <footer>
        <button type="button" on.click={on.close()}>"Cancel"</button>
        <button class="primary">"Invite"</button>
      </footer>
    </form>
  </dialog.Dialog>
}

view PersonDialog(person: Person, on.close) {
  <dialog.Dialog aria-label="Manage an account" on.close={on.close()}>
    <div class="stack">
      <hgroup><h2>{person.name}</h2><p>{person.email}</p></hgroup>
      <div class="segmented" role="group" aria-label="Their role">
        for role in Role.all key role {
          <button
            aria-label="Make {person.email} {role.name}"
            aria-pressed={role == person.role}
            on.click={await Server.people.set_role(person.id, role)}
          >
            {role_label(role)}
          </button>
        }
      </div>
      if person.role is :sponsor {
        if UserName.of(person.name) is some(name) { <SponsorNameForm id={person.id} name={name}/> }
        <SponsorAddressForm person={person}/>
      }
      <div class="row">
        <button on.click={await Server.people.set_disabled(person.id, not person.is_disabled)}>
          if person.is_disabled { "Enable account" } else { "Disable account" }
        </button>
        if person.is_invited {
          <button on.click={await Server.people.withdraw(person.id)}>"Withdraw invitation"</button>
        }
        <button class="primary end" autofocus on.click={on.close()}>"Done"</button>
      </div>
    </div>
  </dialog.Dialog>
}

view SponsorNameForm(id: Str, name: UserName) {
  var draft = Draft.of(name)

  <form
    edits={edit @draft}
    key={id}
    on.submit={
      await Server.people.rename_sponsor(id, form)
      toasts.show("Their name has been changed.", kind: :success)
    }
  >
    <Field
      label="Their name"
      hint="Use the name that donors should hear."
      value={edit @draft}
      required
      autocomplete="off"
    />
    <button>"Change name"</button>
  </form>
}

view SponsorAddressForm(person: Person) {
  var draft = Draft.of(person.email)

  <form
    edits={edit @draft}
    key={person.id}
    on.submit={
      await Server.people.change_address(person.id, form)
      toasts.show("A link is on its way to their new address.", kind: :success)
    }
  >
    <Field
      label="Their email"
      hint="The old address loses its password, sessions and links at once. The new one is mailed a link to this account, which is enabled if it was disabled."
      type="email"
      value={edit @draft}
      required
      autocomplete="off"
    />
    <button>"Change address"</button>
  </form>
}
