// The producers' list of accounts. For anyone else the query is refused, and they get the error
// page.
import fields
import icons { Icon }
import extra/data_table
import widgets/menus
import widgets/toasts
import ../../src/people { Person }
import ../../src/roles { Role }
import ./layout { Field, FormButtons, Modal, Office }

data PersonRow { person: Person, status: Text }

PersonRow is fields.Fields

fn PersonRow.new(person: Person) -> PersonRow {
  status = if person.is_disabled {
    "Disabled"
  } else if person.is_invited {
    "Invited"
  } else {
    "Active"
  }

  PersonRow { person, status }
}

table duties(role: Role) -> Str {
  :announcer => "sees tonight's reads"
  :sales     => "enters promises"
  :producer  => "logs games, and manages people"
}

view PeopleScreen() at "/people" in Office {
  live everyone = await Server.people.list()
  live columns = [
    data_table.column("person.name", "Name"),
    data_table.column("person.email", "Email"),
    data_table.column("person.role", "Role"),
    data_table.column("status", "Status"),
    data_table.actions_column("Change"),
  ]
  live table = data_table.table(@everyone.map(PersonRow.new), row => row.person.id, @columns)
  var is_inviting = false

  <title>"People"</title>
  <header>
    <hgroup>
      <h1>"People"</h1>
      <p>"Only those you invite can sign in."</p>
    </hgroup>
    <button class="primary" on.click={@is_inviting = true}>
      <Icon name={icons.user_plus}/>
      "Invite someone"
    </button>
  </header>
  <data_table.Table table={@table} label="People">
    view cell(row, field) {
      match field {
        "person.role" => <span class="badge">{row.person.role.title}</span>
        "actions" => if row.person.may_change { <PersonMenu person={row.person}/> }
        else => "{@table.cell_text(row, field)}"
      }
    }
  </data_table.Table>
  if @is_inviting { <Invitation on.close={@is_inviting = false}/> }
}

view PersonMenu(person: Person) {
  <menus.Menu aria-label="Change {person.email}" class="ghost icon small">
    view label() { <Icon name={icons.ellipsis}/> }
    for role in Role.all if role != person.role {
      <menus.MenuItem on.click={await Server.people.set_role(person.id, role)}>
        "Change role to {role.title}"
      </menus.MenuItem>
    }
    <menus.MenuItem on.click={await Server.people.set_disabled(person.id, not person.is_disabled)}>
      if person.is_disabled { "Enable" } else { "Disable" }
    </menus.MenuItem>
    if person.is_invited {
      <menus.MenuItem on.click={await Server.people.withdraw(person.id)}>
        "Withdraw invitation"
      </menus.MenuItem>
    }
  </menus.Menu>
}

view Invitation(on.close) {
  <Modal title="Invite someone" on.close={on.close()}>
    <form
      on.submit={
        await Server.people.invite(form)
        toasts.show("They've been sent a link to choose a password.", kind: :success)
        on.close()
      }
    >
      <Field label="Their name" name="name" required autocomplete="off"/>
      <Field label="Their email" name="email" type="email" required autocomplete="off"/>
      <label>
        "Their role"
        <select name="role" value="sales">
          for role in Role.all {
            <option value={role}>"{role.title}: {duties(role)}"</option>
          }
        </select>
      </label>
      <p class="muted">"A producer can demote or disable any other producer, including you."</p>
      <FormButtons submit="Send invitation" on.cancel={on.close()}/>
    </form>
  </Modal>
}
